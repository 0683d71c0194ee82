// The command with --start.
import server/scenarios { CommandResult, read_file, run_command, write_file }
import /src/main { refusal, report, saved_pages, with_tool }
import /src/reader { read_sheet }

const cat: [u8] = embed "../../examples/cat.txt"

test "the report and both pages count from my number" with scenarios {
  star = "0,-100 22,-31 95,-31 36,12 59,81 0,38 -59,81 -36,12 -95,-31 -22,-31 0,-100"
  (options, first, last, lifts, crowded, long, level) = each(
    ("cat out --start 41", 41, 80, 2, 6, 5, "medium"),
    ("star out --start 1000 --dots 10", 1000, 1009, 0, 0, 9, "hard"),
  )
  with_tool(() => {
    write_file("cat", cat)
    write_file("star", star)
    dots = "{last - first + 1}, from {first} to {last}"
    expect run_command(options)
      == CommandResult { stdout: report(dots, lifts, crowded, long, level) }

    for name in ["puzzle", "key"] {
      sheet = read_sheet(read_file("out/{name}.svg") else panic("it's saved"))
      expect sheet.words.map(word => word.text)
        == List.filled_by(last - first + 1, i => "{first + i}")
      expect sheet.instructions[0] == "Join the dots from {first} to {last}. Count by ones."
    }
  })
}

test "a bad start is named, and nothing is saved" with scenarios {
  (value, message) = each(
    ("3 --count-by letters", "--start can't be used with letters"),
    ("1001", "--start: has to be from 0 to 1000"),
    ("-1", "--start: has to be from 0 to 1000"),
    ("4.5", "--start has to be an integer"),
    ("1,000", "--start has to be an integer"),
    ("A", "--start has to be an integer"),
    ("99999999999999999999", "--start is out of range"),
    ("", "--start needs a value after it: N"),
  )
  with_tool(() => {
    expect run_command("kite out --start {value}") == refusal(2, "{message} (see --help)")
    expect saved_pages("out") == (none, none)
  })
}

test "labels that are too long for the dots are refused, with a count that fits" with scenarios {
  with_tool(() => {
    write_file("stick", "0,0 1,0")
    expect run_command("stick usual --dots 30").exit_code == 0
    expect run_command("stick out --dots 30 --start 1000") == refusal(
      1,
      "could place only 17 of 30 dots legibly. Try --dots 17. All 30 fit without --start.",
    )
    expect run_command("stick out --dots 90 --start 1000")
      == refusal(1, "could place only 17 of 90 dots legibly. Try --dots 17.")
    expect saved_pages("out") == (none, none)
    expect run_command("stick out --dots 17 --start 1000").exit_code == 0
  })
}
