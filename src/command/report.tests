// The report and its warning, against what the saved key shows.
import random
import server/scenarios { CommandResult, read_file, run_command, write_file }
import /src/likeness { check_loss }
import /src/main { bear, report, saved_pages, warning_start, with_tool }
import /src/reader { read_sheet, recount }
import /src/sequence { Sequence }
import /src/shapes { card, rocket, sun, tree }
import /src/sketches { picture_of, scribble }

// Runs the command, and counts everything in its report again on the key that it saved. Returns
// the grade, or none if the dots don't fit.
fn recounted_grade(text: Str, options: Str) -> Text? {
  write_file("drawing", text)
  outcome = run_command("drawing out {options}")
  if outcome.exit_code == 1 { return none }
  key = read_sheet(read_file("out/key.svg") else panic("the key is saved"))
  tally = recount(key)
  (counts, advice) = outcome.stdout.cut_text(warning_start)
  check_loss(picture_of(text), key, advice is not none)
  dots = "{key.dots.size}, from {key.words[0].text} to {key.words[key.words.size - 1].text}"
  expect CommandResult { ..outcome, stdout: counts } == CommandResult {
    stdout: report(dots, tally.lifts, tally.crowded_dots, tally.long_jumps, tally.grade),
  }

  if advice is some(rest) and rest != "Look at the key.\n" {
    expect (rest.strip_prefix("Try --dots ")?.strip_suffix(".\n")?.to_int() else 0) > key.dots.size
  }

  tally.grade
}

test "the report of each grade is what the saved key shows" with scenarios {
  (count, grade) = each((8, "hard"), (20, "medium"), (40, "easy"))
  with_tool(() => { expect recounted_grade(tree, "-n {count}") == grade })
}

test "any report is what the saved key shows" (seed: u32, counting: Sequence) with scenarios {
  set_time_limit(120s)
  var rng = random.new(seed)
  (text, count) = (scribble(edit rng), rng.between(2, 40))
  with_tool(() => { _ = recounted_grade(text, "-n {count} -c {counting.name}") })
}

test "the sample SVG's report is what the saved key shows" with scenarios {
  with_tool(() => {
    expect recounted_grade(bear.utf8_lossy().replace("<text", "<text display='none'"), "-n 40")
      == "medium"
  })
}

test "a star that's printed adds no pencil lift, and one with dots does" with scenarios {
  (text, options, dots, lifts) = each(
    (tree, "", "40, from 1 to 40", 0),
    (tree, " --count-by letters", "26, from A to Z", 0),
    (tree, " --count-by fives", "40, from 5 to 200", 0),
    (tree, " --dots 24", "24, from 1 to 24", 0),
    (rocket, " --count-by letters", "26, from A to Z", 0),
    (card, "", "40, from 1 to 40", 1),
  )
  with_tool(() => {
    write_file("drawing", text)
    expect run_command("drawing out{options}") == CommandResult { stdout: report(dots, lifts, 0) }
  })
}

test "a sun that loses rays is warned of, with a count that keeps them" with scenarios {
  (options, dots, warning) = each(
    ("", "40, from 1 to 40", "{warning_start}Try --dots 48.\n"),
    (" --dots 47 --count-by twos", "47, from 2 to 94", "{warning_start}Try --dots 48.\n"),
    (" --dots 48", "48, from 1 to 48", ""),
  )
  with_tool(() => {
    write_file("sun", sun)
    expect run_command("sun out{options}") == CommandResult { stdout: report(dots, 0, 0) + warning }

    (puzzle, key) = saved_pages("out")
    expect [puzzle, key].all(saved => saved?.contains("Warning") == false)
  })
}

test "if no count keeps the shape, I'm told to look at the key" with scenarios {
  with_tool(() => {
    rays = shapes.ring(120, i => if i % 2 == 0 { 85 } else { 50 })
    write_file("sun", rays.map(p => "{p.x - 1050},{p.y - 1300}").join(" "))
    expect run_command("sun out --dots 86") == CommandResult {
      stdout: report("86, from 1 to 86", 26, 56, grade: "hard")
        + "{warning_start}Look at the key.\n",
    }
  })
}

test "what's left out is reported after the grade and before a warning" with scenarios {
  (options, dots) = each(("", "40, from 1 to 40"), (" --start 21", "40, from 21 to 60"))
  with_tool(() => {
    write_file(
      "sun.svg",
      """
        <svg xmlns="http://www.w3.org/2000/svg" viewBox="-110 -110 220 260">
        <polygon points="{sun.trim_suffix(" 0,-100")}" fill="gold"/>
        <text x="-100" y="120">Good</text><text x="-100" y="140">morning</text>
        <image x="60" y="105" width="40" height="40" href="bird.png"/>
        </svg>
        """,
    )
    expect run_command("sun.svg out{options}") == CommandResult {
      stdout: report(dots, 0, 0) + "Left out: image, text\n{warning_start}Try --dots 48.\n",
    }
  })
}
