// What's left in the folder, whatever goes wrong.
import server/scenarios { read_file, run_command, write_file }
import /src/main { refusal, saved_pages, with_tool }
import /src/shapes { square }

test "the drawing is never replaced" with scenarios {
  (drawing, options) = each(
    ("0,0 1,1 2,0", " -n 3"),
    (`<svg xmlns="http://www.w3.org/2000/svg"><rect width="10" height="10"/></svg>`, ""),
  )
  with_tool(() => {
    write_file("key.svg", drawing)
    expect run_command("key.svg .{options}") == refusal(2, "saving there would replace the drawing")
    expect saved_pages(".") == (none, some(drawing))
  })
}

test "a refusal leaves an earlier puzzle as it was" with scenarios {
  with_tool(() => {
    expect run_command("kite out").exit_code == 0
    earlier = saved_pages("out")
    expect run_command("kite out -n 500").exit_code == 1
    expect run_command("bad out").exit_code == 2
    expect saved_pages("out") == earlier
  })
}

test "a folder that can't be made is reported" with scenarios {
  with_tool(() => {
    write_file("square.txt", square)
    write_file("taken", "a file, not a folder\n")
    outcome = run_command("square.txt taken")
    expect outcome.exit_code == 3 and outcome.stdout == "" and outcome.stderr.contains("taken")
    expect read_file("taken") == "a file, not a folder\n"
  })
}

test "whatever fails, a key is never left beside another puzzle" with scenarios {
  with_tool(() => {
    expect run_command("kite out -n 4").exit_code == 0
    expect run_command("kite new -n 5").exit_code == 0
    (earlier, later) = (saved_pages("out"), saved_pages("new"))
    var exit_code = -1
    simulate(() => { exit_code = run_command("kite out -n 5").exit_code })

    left = saved_pages("out")
    expect [earlier, (earlier.0, none), (later.0, none), later].has(left)
    if exit_code == 0 { expect left == later }
  })
}

test "two runs at once leave a puzzle with its own key" with scenarios {
  with_tool(() => scenarios.check_concurrent("kite out -n 4", "kite out -n 5"))
}
