// These tests run the real main on a simulated machine.
import random
import server/scenarios { CommandResult, read_file, run_command, write_file }
import ./likeness { check_loss }
import ./reader { read_sheet, recount }
import ./shapes { card, rocket, square, sun, tree, walls }
import ./sketches { picture_of, scribble }

fn with_tool(scene: fn()) {
  files = [("kite", "2,0 4,2 2,6 0,2 2,0\n2,6 3,7 2,8\n"), ("bad", "0,0 1,1\n2;2\n"), ("blank", "")]
  scenarios.run(main, autostart: false, files: files.map(x => (x.0, x.1.bytes)), scene)
}

fn refusal(exit_code: u8, message: Str) -> CommandResult {
  CommandResult { exit_code, stderr: "dot-to-dot: {message}\n" }
}

fn report(dots: Str, lifts: Int, crowded: Int, long: Int = 0, grade: Str = "easy") -> Text {
  """
    Dots: {dots}
    Pencil lifts: {lifts}
    Crowded dots: {crowded} (less than 10 mm from another)
    Long jumps: {long} (over 60 mm)
    Grade: {grade}

    """
}

// With these options, the drawing has to give this report, and the pages of the `plain` one.
fn check_same_pages(given: Str, plain: Str, stdout: Str, options: Str = "") {
  with_tool(() => {
    write_file("given.txt", given)
    write_file("plain.txt", plain)
    expect run_command("given.txt out{options}") == CommandResult { stdout }
    wanted = run_command("plain.txt wanted{options}")
    expect wanted.exit_code == 0 and wanted.stdout.lines()[..5] == stdout.lines()[..5]
    expect saved_pages("out") == saved_pages("wanted")
  })
}

test "saves a puzzle of forty dots and its key" with scenarios {
  with_tool(() => {
    expect run_command("kite out") == CommandResult { stdout: report("40, from 1 to 40", 1, 6) }

    expect read_file("out/puzzle.svg")?.count("<line") == 0
    expect read_file("out/key.svg")?.count("<line") == 38
    expect read_file("out/key.svg")?.contains(">Key (easy)<") == true
  })
}

test "counts by twos, fives and letters" with scenarios {
  with_tool(() => {
    expect run_command("kite out --count-by twos").stdout.starts_with("Dots: 40, from 2 to 80\n")
    expect run_command("kite out -c fives -n 12").stdout.starts_with("Dots: 12, from 5 to 60\n")
    expect run_command("kite out -c letters").stdout.starts_with("Dots: 26, from A to Z\n")
    expect run_command("kite out -c letters -n 28").stdout.starts_with("Dots: 28, from A to AB\n")
    write_file("square.txt", square)
    expect run_command("square.txt out -c letters -n 28")
      == CommandResult { stdout: report("28, from A to AB", 0, 0) }
  })
}

test "bad input is refused, and nothing is saved" with scenarios {
  with_tool(() => {
    expect run_command("x out") == refusal(2, "\"x\": no such file or folder")
    expect run_command("bad out")
      == refusal(2, "line 2, point 1: expected two numbers, such as 12,7.5")
    write_file("endings", "# a kite\r\n2,0 4,2 2,6 0,2 2,0\r2,6 3;7 2,8\n")
    expect run_command("endings out")
      == refusal(2, "line 3, point 2: expected two numbers, such as 12,7.5")
    expect run_command("blank out") == refusal(2, "the drawing has no points")
    expect run_command("kite out -n 1").exit_code == 2
    expect run_command("kite out -c threes").exit_code == 2
    expect read_file("out/puzzle.svg") is none
  })
}

test "the drawing is never replaced" with scenarios {
  (drawing, options) = each(
    ("0,0 1,1 2,0", " -n 3"),
    (`<svg xmlns="http://www.w3.org/2000/svg"><rect width="10" height="10"/></svg>`, ""),
  )
  with_tool(() => {
    write_file("key.svg", drawing)
    expect run_command("key.svg .{options}") == refusal(2, "saving there would replace the drawing")
    expect saved_pages(".") == (none, some(drawing))
  })
}

test "a refusal leaves an earlier puzzle as it was" with scenarios {
  with_tool(() => {
    expect run_command("kite out").exit_code == 0
    earlier = saved_pages("out")
    expect run_command("kite out -n 500").exit_code == 1
    expect run_command("bad out").exit_code == 2
    expect saved_pages("out") == earlier
  })
}

fn saved_pages(folder: Str) -> (Text?, Text?) {
  (read_file("{folder}/puzzle.svg"), read_file("{folder}/key.svg"))
}

test "whatever fails, a key is never left beside another puzzle" with scenarios {
  with_tool(() => {
    expect run_command("kite out -n 4").exit_code == 0
    expect run_command("kite new -n 5").exit_code == 0
    (earlier, later) = (saved_pages("out"), saved_pages("new"))
    var exit_code = -1
    simulate(() => { exit_code = run_command("kite out -n 5").exit_code })

    left = saved_pages("out")
    expect [earlier, (earlier.0, none), (later.0, none), later].has(left)
    if exit_code == 0 { expect left == later }
  })
}

test "a folder that can't be made is reported" with scenarios {
  with_tool(() => {
    write_file("square.txt", square)
    write_file("taken", "a file, not a folder\n")
    outcome = run_command("square.txt taken")
    expect outcome.exit_code == 3 and outcome.stdout == "" and outcome.stderr.contains("taken")
    expect read_file("taken") == "a file, not a folder\n"
  })
}

test "says how many dots it could place, and saves nothing" with scenarios {
  with_tool(() => {
    write_file("stick", "0,0 0,1")
    write_file("speck", "3,4")
    write_file("square.txt", square)
    expect run_command("square.txt out --dots 100")
      == refusal(1, "could place only 96 of 100 dots legibly. Try --dots 96.")
    expect run_command("stick out")
      == refusal(1, "could place only 38 of 40 dots legibly. Try --dots 38.")
    expect run_command("speck out") == refusal(
      1,
      "could place only 0 of 40 dots legibly. The drawing's lines are too small or too close together.",
    )
    expect read_file("out/puzzle.svg") is none
    expect run_command("stick out --dots 38").exit_code == 0
  })
}

test "a star that's printed adds no pencil lift, and one with dots does" with scenarios {
  (text, options, dots, lifts) = each(
    (tree, "", "40, from 1 to 40", 0),
    (tree, " --count-by letters", "26, from A to Z", 0),
    (tree, " --count-by fives", "40, from 5 to 200", 0),
    (tree, " --dots 24", "24, from 1 to 24", 0),
    (rocket, " --count-by letters", "26, from A to Z", 0),
    (card, "", "40, from 1 to 40", 1),
  )
  with_tool(() => {
    write_file("drawing", text)
    expect run_command("drawing out{options}") == CommandResult { stdout: report(dots, lifts, 0) }
  })
}

const warning_start = "Warning: some of the drawing's shape is lost. "

// Runs the command, and counts everything in its report again on the key that it saved. Returns
// the grade, or none if the dots don't fit.
fn recounted_grade(text: Str, options: Str) -> Text? {
  write_file("drawing", text)
  outcome = run_command("drawing out {options}")
  if outcome.exit_code == 1 { return none }
  key = read_sheet(read_file("out/key.svg") else panic("the key is saved"))
  tally = recount(key)
  (counts, advice) = outcome.stdout.cut_text(warning_start)
  check_loss(picture_of(text), key, advice is not none)
  dots = "{key.dots.size}, from {key.words[0].text} to {key.words[key.words.size - 1].text}"
  expect CommandResult { ..outcome, stdout: counts } == CommandResult {
    stdout: report(dots, tally.lifts, tally.crowded_dots, tally.long_jumps, tally.grade),
  }

  if advice is some(rest) and rest != "Look at the key.\n" {
    expect (rest.strip_prefix("Try --dots ")?.strip_suffix(".\n")?.to_int() else 0) > key.dots.size
  }

  tally.grade
}

test "the report of each grade is what the saved key shows" with scenarios {
  (count, grade) = each((8, "hard"), (20, "medium"), (40, "easy"))
  with_tool(() => { expect recounted_grade(tree, "-n {count}") == grade })
}

test "any report is what the saved key shows" (seed: u32, counting: Sequence) with scenarios {
  set_time_limit(120s)
  var rng = random.new(seed)
  (text, count) = (scribble(edit rng), rng.between(2, 40))
  with_tool(() => { _ = recounted_grade(text, "-n {count} -c {counting.name}") })
}

test "two runs at once leave a puzzle with its own key" with scenarios {
  with_tool(() => scenarios.check_concurrent("kite out -n 4", "kite out -n 5"))
}

test "a shared side gives the pages that I'd get by leaving it out" with scenarios {
  (given, by_hand, options, dots, lifts, crowded) = each(
    ("{walls}\n0,40 40,0 80,40 0,40", "{walls}\n0,40 40,0 80,40", "", "40, from 1 to 40", 1, 4),
    (
      "0,0 0,100 50,100\n30,100 80,100",
      "0,0 0,100 50,100\n50,100 80,100",
      " --dots 20",
      "20, from 1 to 20",
      0,
      0,
    ),
    (
      "80,30 40,60\n0,90 120,0 120,90 0,90",
      "0,90 120,0 120,90 0,90",
      " --dots 30",
      "30, from 1 to 30",
      0,
      0,
    ),
    (
      "0,100 0,0 70,20 0,40 0,0",
      "0,100 0,0 70,20 0,40",
      " --count-by letters",
      "26, from A to Z",
      0,
      0,
    ),
  )
  check_same_pages(given, by_hand, report(dots, lifts, crowded), options)
}

test "a sun that loses rays is warned of, with a count that keeps them" with scenarios {
  (options, dots, warning) = each(
    ("", "40, from 1 to 40", "{warning_start}Try --dots 48.\n"),
    (" --dots 47 --count-by twos", "47, from 2 to 94", "{warning_start}Try --dots 48.\n"),
    (" --dots 48", "48, from 1 to 48", ""),
  )
  with_tool(() => {
    write_file("sun", sun)
    expect run_command("sun out{options}") == CommandResult { stdout: report(dots, 0, 0) + warning }

    (puzzle, key) = saved_pages("out")
    expect [puzzle, key].all(saved => saved?.contains("Warning") == false)
  })
}

test "if no count keeps the shape, I'm told to look at the key" with scenarios {
  with_tool(() => {
    rays = shapes.ring(120, i => if i % 2 == 0 { 85 } else { 50 })
    write_file("sun", rays.map(p => "{p.x - 1050},{p.y - 1300}").join(" "))
    expect run_command("sun out --dots 86") == CommandResult {
      stdout: report("86, from 1 to 86", 26, 56, grade: "hard")
        + "{warning_start}Look at the key.\n",
    }
  })
}

test "a tiny ball with an arc along it is one line of dots" with scenarios {
  with_tool(() => {
    write_file(
      "ball.svg",
      """
        <svg xmlns="http://www.w3.org/2000/svg" viewBox="0 0 .04 .04">
        <g style="fill:none;stroke:black;stroke-width:.0002">
        <circle cx=".02" cy=".02" r=".01"/>
        <path d="M.02.01a.01.01 0 01.01.01"/>
        <path d="M0 0 .04.04" stroke="none"/>
        <g visibility="hidden"><path d="M0 .04Q.02-.04.04.04"/><text y=".01">Ball</text></g>
        </g>
        </svg>
        """,
    )
    expect run_command("ball.svg out --count-by letters")
      == CommandResult { stdout: report("26, from A to Z", 0, 0) }
  })
}

test "a bad SVG is refused, and nothing is saved" with scenarios {
  with_tool(() => {
    write_file(
      "kite.svg",
      """
        <svg xmlns="http://www.w3.org/2000/svg" viewBox="0 0 60 140">
        <polygon points="30,0 60,35 30,100 0,35"/>
        <path id="ribbon" d="M30 100C40 110 20 120" fill="none" stroke="black"/>
        </svg>
        """,
    )
    expect run_command("kite.svg out") == refusal(2, `line 3: <path id="ribbon"> has bad path data`)
    expect read_file("out/puzzle.svg") is none
  })
}

test "points that aren't UTF-8 are refused" with scenarios {
  with_tool(() => {
    write_file("latin", concat(["0,0 1,1 # ", [0xe9]]))
    expect run_command("latin out") == refusal(2, "\"latin\": it isn't UTF-8 text")
  })
}

test "an SVG gives the pages of its lines as points, whatever its name" with scenarios {
  drawing = """

    <svg xmlns="http://www.w3.org/2000/svg" xmlns:xlink="http://www.w3.org/1999/xlink" viewBox="0 0 140 160">
    <defs><polygon id="star" points="0,0 4,14 20,14 8,22 12,36 0,28 -12,36 -8,22 -20,14 -4,14"/><circle id="spare" r="300"/></defs>
    <g transform="translate(70 30)" fill="green">
    <path d="m0 0 25 30h-13l28 32H22l33 36H10v22h-20V98h-45l33-36h-18l28-32h-13"/>
    <use xlink:href="#star" y="-40" transform="scale(.5)" fill="gold"/>
    </g>
    </svg>
    """
  (start, dots) = each(("", "40, from 5 to 200"), (" --start 0", "40, from 0 to 195"))
  check_same_pages(drawing, tree, report(dots, 0, 0), "{start} --count-by fives")
}

test "the paper and a hidden guide aren't in the puzzle" with scenarios {
  with_tool(() => {
    write_file(
      "house.svg",
      """
        <?xml version="1.0" encoding="UTF-8"?>
        <!-- a house -->
        <!DOCTYPE svg PUBLIC "-//W3C//DTD SVG 1.1//EN" "svg11.dtd">
        <svg xmlns="http://www.w3.org/2000/svg" width="100mm" height="130mm" viewBox="0 0 100 130">
        <title>House</title>
        <style>.wall, .roof \{ fill: #fc9; stroke: #000 } .guide \{ display: none }</style>
        <rect width="100%" height="100%" fill="white"/>
        <rect class="wall" x="10" y="50" width="80" height="70"/>
        <polygon class="roof" points="10,50 50,10 90,50"/>
        <line class="guide" x1="0" y1="0" x2="100" y2="130" stroke="blue"/>
        </svg>
        """,
    )
    expect run_command("house.svg out")
      == CommandResult { stdout: report("40, from 1 to 40", 1, 4) }
    expect run_command("house.svg odd --start 1 --count-by twos")
      == CommandResult { stdout: report("40, from 1 to 79", 1, 4) }
  })
}

test "what's left out is reported after the grade and before a warning" with scenarios {
  (options, dots) = each(("", "40, from 1 to 40"), (" --start 21", "40, from 21 to 60"))
  with_tool(() => {
    write_file(
      "sun.svg",
      """
        <svg xmlns="http://www.w3.org/2000/svg" viewBox="-110 -110 220 260">
        <polygon points="{sun.trim_suffix(" 0,-100")}" fill="gold"/>
        <text x="-100" y="120">Good</text><text x="-100" y="140">morning</text>
        <image x="60" y="105" width="40" height="40" href="bird.png"/>
        </svg>
        """,
    )
    expect run_command("sun.svg out{options}") == CommandResult {
      stdout: report(dots, 0, 0) + "Left out: image, text\n{warning_start}Try --dots 48.\n",
    }
  })
}

test "a photo on paper has no lines" with scenarios {
  with_tool(() => {
    write_file(
      "photo.svg",
      """
        <svg xmlns="http://www.w3.org/2000/svg" width="400" height="300">
        <rect width="400" height="300" fill="white"/>
        <image width="400" height="300" href="photo.png"/>
        </svg>
        """,
    )
    expect run_command("photo.svg out") == refusal(2, "the drawing has no lines. Left out: image")
    expect read_file("out/puzzle.svg") is none
  })
}

test "a box hides part of the one behind it, unless it can be seen through" with scenarios {
  (opacity, crowded) = each(("", 2), (` fill-opacity="0.5"`, 0))
  with_tool(() => {
    write_file(
      "boxes.svg",
      """
        <svg xmlns="http://www.w3.org/2000/svg" viewBox="-5 -5 100 130">
        <g fill="white" stroke="black">
        <rect width="60" height="80"/>
        <rect x="30" y="40" width="60" height="80"{opacity}/>
        </g>
        </svg>
        """,
    )
    expect run_command("boxes.svg out --dots 26")
      == CommandResult { stdout: report("26, from 1 to 26", 1, crowded) }
  })
}

const bear: [u8] = embed "../examples/bear.svg"

test "the sample SVG's report is what the saved key shows" with scenarios {
  with_tool(() => {
    expect recounted_grade(bear.utf8_lossy().replace("<text", "<text display='none'"), "-n 40")
      == "medium"
  })
}

test "the bear gives the same pages when it's clipped to its canvas" with scenarios {
  first_inside = each("<rect width=\"100%\"", "<path class=\"fur\"")
  clip = "<clipPath id='c'><rect width='200' height='240'/></clipPath><g clip-path='url(#c)'>"
  clipped = bear.utf8_lossy().replace(first_inside, clip + first_inside)
  stdout = report("40, from 1 to 40", 2, 8, 2, "medium") + "Left out: text\n"
  check_same_pages(clipped.replace("</svg>", "</g></svg>"), bear.utf8_lossy(), stdout)
}

test "a box in a clipped group hides part of the one behind it" with scenarios {
  with_tool(() => {
    write_file(
      "boxes.svg",
      """
        <svg xmlns="http://www.w3.org/2000/svg" viewBox="-5 -5 100 130">
        <clipPath id="canvas"><rect x="-5" y="-5" width="100" height="130"/></clipPath>
        <g clip-path="url(#canvas)" fill="white" stroke="black">
        <rect width="60" height="80"/>
        <rect x="30" y="40" width="60" height="80"/>
        </g>
        </svg>
        """,
    )
    expect run_command("boxes.svg out --dots 26")
      == CommandResult { stdout: report("26, from 1 to 26", 1, 2) }
  })
}

const cat: [u8] = embed "../examples/cat.txt"

test "the report and both pages count from my number" with scenarios {
  star = "0,-100 22,-31 95,-31 36,12 59,81 0,38 -59,81 -36,12 -95,-31 -22,-31 0,-100"
  (options, first, last, lifts, crowded, long, level) = each(
    ("cat out --start 41", 41, 80, 2, 6, 5, "medium"),
    ("star out --start 1000 --dots 10", 1000, 1009, 0, 0, 9, "hard"),
  )
  with_tool(() => {
    write_file("cat", cat)
    write_file("star", star)
    dots = "{last - first + 1}, from {first} to {last}"
    expect run_command(options)
      == CommandResult { stdout: report(dots, lifts, crowded, long, level) }

    for name in ["puzzle", "key"] {
      sheet = read_sheet(read_file("out/{name}.svg") else panic("it's saved"))
      expect sheet.words.map(word => word.text)
        == List.filled_by(last - first + 1, i => "{first + i}")
      expect sheet.instructions[0] == "Join the dots from {first} to {last}. Count by ones."
    }
  })
}

test "a bad start is named, and nothing is saved" with scenarios {
  (value, message) = each(
    ("3 --count-by letters", "--start can't be used with letters"),
    ("1001", "--start: has to be from 0 to 1000"),
    ("-1", "--start: has to be from 0 to 1000"),
    ("4.5", "--start has to be an integer"),
    ("1,000", "--start has to be an integer"),
    ("A", "--start has to be an integer"),
    ("99999999999999999999", "--start is out of range"),
    ("", "--start needs a value after it: N"),
  )
  with_tool(() => {
    expect run_command("kite out --start {value}") == refusal(2, "{message} (see --help)")
    expect saved_pages("out") == (none, none)
  })
}

test "labels that are too long for the dots are refused, with a count that fits" with scenarios {
  with_tool(() => {
    write_file("stick", "0,0 1,0")
    expect run_command("stick usual --dots 30").exit_code == 0
    expect run_command("stick out --dots 30 --start 1000") == refusal(
      1,
      "could place only 17 of 30 dots legibly. Try --dots 17. All 30 fit without --start.",
    )
    expect run_command("stick out --dots 90 --start 1000")
      == refusal(1, "could place only 17 of 90 dots legibly. Try --dots 17.")
    expect saved_pages("out") == (none, none)
    expect run_command("stick out --dots 17 --start 1000").exit_code == 0
  })
}

fn on_canvas(content: Str, view_box: Str = "0 0 100 100") -> Text {
  "<svg xmlns='http://www.w3.org/2000/svg' viewBox='{view_box}'>{content}</svg>"
}

const ball = "<circle cx='50' cy='50' r='30' fill='none' stroke='black'/>"
const tent = "<path d='M10 90L50 10L90 90z' fill='none' stroke='black'/>"

test "an unseen background gets no dots" with scenarios {
  (background, view_box) = each(
    ("<path d='M0 0h100v100H0z' fill='white'/>", "0 0 100 100"),
    (
      "<rect width='100' height='100' fill='white' stroke='black' stroke-width='0'/>",
      "0 0 100 100",
    ),
    ("<rect width='100%' height='100%' fill='white'/>", "-0.5 -0.5 100 100"),
  )
  check_same_pages(
    on_canvas(background + ball, view_box),
    on_canvas(ball),
    report("40, from 1 to 40", 0, 0),
  )
}

test "a stroke of width 0 gets no dots" with scenarios {
  content = """
    <rect width='100%' height='100%' fill='white' stroke='black' stroke-width='0'/>
    {tent}
    <circle cx='50' cy='60' r='15' fill='none' stroke='red' stroke-width='0'/>
    """
  check_same_pages(
    on_canvas(content, "-0.5 -0.5 100 100"),
    on_canvas(tent),
    report("40, from 1 to 40", 0, 0),
  )
}

test "a tile that leaves a margin of 2% gets dots" with scenarios {
  with_tool(() => {
    write_file("tile.svg", on_canvas("<path d='M2 2h96v96H2z' fill='gold'/>{ball}"))
    expect run_command("tile.svg out") == CommandResult { stdout: report("40, from 1 to 40", 1, 0) }
  })
}

test "a style that isn't followed is reported" with scenarios {
  (content, plain, lifts, left_out) = each(
    (
      "<style>.g circle \{ stroke: black }</style><g class='g'><circle cx='50' cy='60' r='15' fill='none'/></g><text x='10' y='98'>Camp</text>",
      "",
      0,
      "style, text",
    ),
    (
      "<rect x='40' y='60' width='20' height='10' style='translate: 0 10px'/>",
      "<rect x='40' y='60' width='20' height='10'/>",
      1,
      "style",
    ),
  )
  check_same_pages(
    on_canvas(tent + content),
    on_canvas(tent + plain),
    report("40, from 1 to 40", lifts, 0) + "Left out: {left_out}\n",
  )
}

test "a plain rule applies after <!--, and a rule for a cursor says nothing" with scenarios {
  sheet =
    `<style><![CDATA[<!-- .a { stroke: black } svg > circle { cursor: pointer } -->]]></style>`
  circle = "<circle cx='50' cy='60' r='15' class='a' fill='none'/>"
  check_same_pages(
    on_canvas(sheet + tent + circle),
    on_canvas(tent + circle.replace("class='a'", "stroke='black'")),
    report("40, from 1 to 40", 1, 4),
  )
}

test "relative paths that meet give the pages of their points, with no lift" with scenarios {
  check_same_pages(
    """
      <svg xmlns="http://www.w3.org/2000/svg" fill="none" stroke="black">
      <path d="m0,60.1 71,-33.2 -16,39.8"/>
      <path d="m55,66.7 45,9.8 -40.9,-43.2"/>
      </svg>
      """,
    "0,60.1 71,26.9 55,66.7\n55,66.7 100,76.5 59.1,33.3",
    report("40, from 1 to 40", 0, 8),
  )
}

test "a square takes eighty dots, which are 8.5 mm apart all around" with scenarios {
  with_tool(() => {
    write_file("square.txt", square)
    expect run_command("square.txt out --dots 80")
      == CommandResult { stdout: report("80, from 1 to 80", 0, 80, grade: "hard") }

    key = read_sheet(read_file("out/key.svg") else panic("the key is saved"))
    expect key.drawn.size == 79 and key.drawn.all(((from, to)) => geometry.distance(from, to) == 85)
  })
}
