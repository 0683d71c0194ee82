// Runs the real main on a simulated machine. The tests in command/ use these helpers too.
import server/scenarios { CommandResult, read_file, run_command, write_file }
import ./geometry
import ./reader { read_sheet }
import ./shapes { square, walls }

pub fn with_tool(scene: fn()) {
  files = [("kite", "2,0 4,2 2,6 0,2 2,0\n2,6 3,7 2,8\n"), ("bad", "0,0 1,1\n2;2\n"), ("blank", "")]
  scenarios.run(main, autostart: false, files: files.map(x => (x.0, x.1.bytes)), scene)
}

pub fn refusal(exit_code: u8, message: Str) -> CommandResult {
  CommandResult { exit_code, stderr: "dot-to-dot: {message}\n" }
}

pub fn report(dots: Str, lifts: Int, crowded: Int, long: Int = 0, grade: Str = "easy") -> Text {
  """
    Dots: {dots}
    Pencil lifts: {lifts}
    Crowded dots: {crowded} (less than 10 mm from another)
    Long jumps: {long} (over 60 mm)
    Grade: {grade}

    """
}

pub const warning_start = "Warning: some of the drawing's shape is lost. "

pub fn saved_pages(folder: Str) -> (Text?, Text?) {
  (read_file("{folder}/puzzle.svg"), read_file("{folder}/key.svg"))
}

// With these options, the drawing has to give this report, and the pages of the `plain` one.
pub fn check_same_pages(given: Str, plain: Str, stdout: Str, options: Str = "") {
  with_tool(() => {
    write_file("given.txt", given)
    write_file("plain.txt", plain)
    expect run_command("given.txt out{options}") == CommandResult { stdout }
    wanted = run_command("plain.txt wanted{options}")
    expect wanted.exit_code == 0 and wanted.stdout.lines()[..5] == stdout.lines()[..5]
    expect saved_pages("out") == saved_pages("wanted")
  })
}

pub const bear: [u8] = embed "../examples/bear.svg"

test "saves a puzzle of forty dots and its key" with scenarios {
  with_tool(() => {
    expect run_command("kite out") == CommandResult { stdout: report("40, from 1 to 40", 1, 6) }

    expect read_file("out/puzzle.svg")?.count("<line") == 0
    expect read_file("out/key.svg")?.count("<line") == 38
    expect read_file("out/key.svg")?.contains(">Key (easy)<") == true
  })
}

test "counts by twos, fives and letters" with scenarios {
  with_tool(() => {
    expect run_command("kite out --count-by twos").stdout.starts_with("Dots: 40, from 2 to 80\n")
    expect run_command("kite out -c fives -n 12").stdout.starts_with("Dots: 12, from 5 to 60\n")
    expect run_command("kite out -c letters").stdout.starts_with("Dots: 26, from A to Z\n")
    expect run_command("kite out -c letters -n 28").stdout.starts_with("Dots: 28, from A to AB\n")
    write_file("square.txt", square)
    expect run_command("square.txt out -c letters -n 28")
      == CommandResult { stdout: report("28, from A to AB", 0, 0) }
  })
}

test "a shared side gives the pages that I'd get by leaving it out" with scenarios {
  (given, by_hand, options, dots, lifts, crowded) = each(
    ("{walls}\n0,40 40,0 80,40 0,40", "{walls}\n0,40 40,0 80,40", "", "40, from 1 to 40", 1, 4),
    (
      "0,0 0,100 50,100\n30,100 80,100",
      "0,0 0,100 50,100\n50,100 80,100",
      " --dots 20",
      "20, from 1 to 20",
      0,
      0,
    ),
    (
      "80,30 40,60\n0,90 120,0 120,90 0,90",
      "0,90 120,0 120,90 0,90",
      " --dots 30",
      "30, from 1 to 30",
      0,
      0,
    ),
    (
      "0,100 0,0 70,20 0,40 0,0",
      "0,100 0,0 70,20 0,40",
      " --count-by letters",
      "26, from A to Z",
      0,
      0,
    ),
  )
  check_same_pages(given, by_hand, report(dots, lifts, crowded), options)
}

test "a square takes eighty dots, which are 8.5 mm apart all around" with scenarios {
  with_tool(() => {
    write_file("square.txt", square)
    expect run_command("square.txt out --dots 80")
      == CommandResult { stdout: report("80, from 1 to 80", 0, 80, grade: "hard") }

    key = read_sheet(read_file("out/key.svg") else panic("the key is saved"))
    expect key.drawn.size == 79 and key.drawn.all(((from, to)) => geometry.distance(from, to) == 85)
  })
}
