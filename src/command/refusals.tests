// What the command says about a bad drawing, a bad option or dots that don't fit.
import server/scenarios { read_file, run_command, write_file }
import /src/main { refusal, with_tool }
import /src/shapes { square }

test "bad input is refused, and nothing is saved" with scenarios {
  with_tool(() => {
    expect run_command("x out") == refusal(2, "\"x\": no such file or folder")
    expect run_command("bad out")
      == refusal(2, "line 2, point 1: expected two numbers, such as 12,7.5")
    write_file("endings", "# a kite\r\n2,0 4,2 2,6 0,2 2,0\r2,6 3;7 2,8\n")
    expect run_command("endings out")
      == refusal(2, "line 3, point 2: expected two numbers, such as 12,7.5")
    expect run_command("blank out") == refusal(2, "the drawing has no points")
    expect run_command("kite out -n 1").exit_code == 2
    expect run_command("kite out -c threes").exit_code == 2
    expect read_file("out/puzzle.svg") is none
  })
}

test "points that aren't UTF-8 are refused" with scenarios {
  with_tool(() => {
    write_file("latin", concat(["0,0 1,1 # ", [0xe9]]))
    expect run_command("latin out") == refusal(2, "\"latin\": it isn't UTF-8 text")
  })
}

test "a bad SVG is refused, and nothing is saved" with scenarios {
  with_tool(() => {
    write_file(
      "kite.svg",
      """
        <svg xmlns="http://www.w3.org/2000/svg" viewBox="0 0 60 140">
        <polygon points="30,0 60,35 30,100 0,35"/>
        <path id="ribbon" d="M30 100C40 110 20 120" fill="none" stroke="black"/>
        </svg>
        """,
    )
    expect run_command("kite.svg out") == refusal(2, `line 3: <path id="ribbon"> has bad path data`)
    expect read_file("out/puzzle.svg") is none
  })
}

test "a photo on paper has no lines" with scenarios {
  with_tool(() => {
    write_file(
      "photo.svg",
      """
        <svg xmlns="http://www.w3.org/2000/svg" width="400" height="300">
        <rect width="400" height="300" fill="white"/>
        <image width="400" height="300" href="photo.png"/>
        </svg>
        """,
    )
    expect run_command("photo.svg out") == refusal(2, "the drawing has no lines. Left out: image")
    expect read_file("out/puzzle.svg") is none
  })
}

test "says how many dots it could place, and saves nothing" with scenarios {
  with_tool(() => {
    write_file("stick", "0,0 0,1")
    write_file("speck", "3,4")
    write_file("square.txt", square)
    expect run_command("square.txt out --dots 100")
      == refusal(1, "could place only 96 of 100 dots legibly. Try --dots 96.")
    expect run_command("stick out")
      == refusal(1, "could place only 38 of 40 dots legibly. Try --dots 38.")
    expect run_command("speck out") == refusal(
      1,
      "could place only 0 of 40 dots legibly. The drawing's lines are too small or too close together.",
    )
    expect read_file("out/puzzle.svg") is none
    expect run_command("stick out --dots 38").exit_code == 0
  })
}
