// The pages and the report that an SVG gives.
import server/scenarios { CommandResult, run_command, write_file }
import /src/main { bear, check_same_pages, report, with_tool }
import /src/shapes { tree }

fn on_canvas(content: Str, view_box: Str = "0 0 100 100") -> Text {
  "<svg xmlns='http://www.w3.org/2000/svg' viewBox='{view_box}'>{content}</svg>"
}

const ball = "<circle cx='50' cy='50' r='30' fill='none' stroke='black'/>"

const tent = "<path d='M10 90L50 10L90 90z' fill='none' stroke='black'/>"

test "an SVG gives the pages of its lines as points, whatever its name" with scenarios {
  drawing = """

    <svg xmlns="http://www.w3.org/2000/svg" xmlns:xlink="http://www.w3.org/1999/xlink" viewBox="0 0 140 160">
    <defs><polygon id="star" points="0,0 4,14 20,14 8,22 12,36 0,28 -12,36 -8,22 -20,14 -4,14"/><circle id="spare" r="300"/></defs>
    <g transform="translate(70 30)" fill="green">
    <path d="m0 0 25 30h-13l28 32H22l33 36H10v22h-20V98h-45l33-36h-18l28-32h-13"/>
    <use xlink:href="#star" y="-40" transform="scale(.5)" fill="gold"/>
    </g>
    </svg>
    """
  (start, dots) = each(("", "40, from 5 to 200"), (" --start 0", "40, from 0 to 195"))
  check_same_pages(drawing, tree, report(dots, 0, 0), "{start} --count-by fives")
}

test "relative paths that meet give the pages of their points, with no lift" with scenarios {
  check_same_pages(
    """
      <svg xmlns="http://www.w3.org/2000/svg" fill="none" stroke="black">
      <path d="m0,60.1 71,-33.2 -16,39.8"/>
      <path d="m55,66.7 45,9.8 -40.9,-43.2"/>
      </svg>
      """,
    "0,60.1 71,26.9 55,66.7\n55,66.7 100,76.5 59.1,33.3",
    report("40, from 1 to 40", 0, 8),
  )
}

test "a tiny ball with an arc along it is one line of dots" with scenarios {
  with_tool(() => {
    write_file(
      "ball.svg",
      """
        <svg xmlns="http://www.w3.org/2000/svg" viewBox="0 0 .04 .04">
        <g style="fill:none;stroke:black;stroke-width:.0002">
        <circle cx=".02" cy=".02" r=".01"/>
        <path d="M.02.01a.01.01 0 01.01.01"/>
        <path d="M0 0 .04.04" stroke="none"/>
        <g visibility="hidden"><path d="M0 .04Q.02-.04.04.04"/><text y=".01">Ball</text></g>
        </g>
        </svg>
        """,
    )
    expect run_command("ball.svg out --count-by letters")
      == CommandResult { stdout: report("26, from A to Z", 0, 0) }
  })
}

test "the paper and a hidden guide aren't in the puzzle" with scenarios {
  with_tool(() => {
    write_file(
      "house.svg",
      """
        <?xml version="1.0" encoding="UTF-8"?>
        <!-- a house -->
        <!DOCTYPE svg PUBLIC "-//W3C//DTD SVG 1.1//EN" "svg11.dtd">
        <svg xmlns="http://www.w3.org/2000/svg" width="100mm" height="130mm" viewBox="0 0 100 130">
        <title>House</title>
        <style>.wall, .roof \{ fill: #fc9; stroke: #000 } .guide \{ display: none }</style>
        <rect width="100%" height="100%" fill="white"/>
        <rect class="wall" x="10" y="50" width="80" height="70"/>
        <polygon class="roof" points="10,50 50,10 90,50"/>
        <line class="guide" x1="0" y1="0" x2="100" y2="130" stroke="blue"/>
        </svg>
        """,
    )
    expect run_command("house.svg out")
      == CommandResult { stdout: report("40, from 1 to 40", 1, 4) }
    expect run_command("house.svg odd --start 1 --count-by twos")
      == CommandResult { stdout: report("40, from 1 to 79", 1, 4) }
  })
}

test "an unseen background gets no dots" with scenarios {
  (background, view_box) = each(
    ("<path d='M0 0h100v100H0z' fill='white'/>", "0 0 100 100"),
    (
      "<rect width='100' height='100' fill='white' stroke='black' stroke-width='0'/>",
      "0 0 100 100",
    ),
    ("<rect width='100%' height='100%' fill='white'/>", "-0.5 -0.5 100 100"),
  )
  check_same_pages(
    on_canvas(background + ball, view_box),
    on_canvas(ball),
    report("40, from 1 to 40", 0, 0),
  )
}

test "a stroke of width 0 gets no dots" with scenarios {
  content = """
    <rect width='100%' height='100%' fill='white' stroke='black' stroke-width='0'/>
    {tent}
    <circle cx='50' cy='60' r='15' fill='none' stroke='red' stroke-width='0'/>
    """
  check_same_pages(
    on_canvas(content, "-0.5 -0.5 100 100"),
    on_canvas(tent),
    report("40, from 1 to 40", 0, 0),
  )
}

test "a tile that leaves a margin of 2% gets dots" with scenarios {
  with_tool(() => {
    write_file("tile.svg", on_canvas("<path d='M2 2h96v96H2z' fill='gold'/>{ball}"))
    expect run_command("tile.svg out") == CommandResult { stdout: report("40, from 1 to 40", 1, 0) }
  })
}

test "a box hides part of the one behind it, unless it can be seen through" with scenarios {
  (opacity, crowded) = each(("", 2), (` fill-opacity="0.5"`, 0))
  with_tool(() => {
    write_file(
      "boxes.svg",
      """
        <svg xmlns="http://www.w3.org/2000/svg" viewBox="-5 -5 100 130">
        <g fill="white" stroke="black">
        <rect width="60" height="80"/>
        <rect x="30" y="40" width="60" height="80"{opacity}/>
        </g>
        </svg>
        """,
    )
    expect run_command("boxes.svg out --dots 26")
      == CommandResult { stdout: report("26, from 1 to 26", 1, crowded) }
  })
}

test "a box in a clipped group hides part of the one behind it" with scenarios {
  with_tool(() => {
    write_file(
      "boxes.svg",
      """
        <svg xmlns="http://www.w3.org/2000/svg" viewBox="-5 -5 100 130">
        <clipPath id="canvas"><rect x="-5" y="-5" width="100" height="130"/></clipPath>
        <g clip-path="url(#canvas)" fill="white" stroke="black">
        <rect width="60" height="80"/>
        <rect x="30" y="40" width="60" height="80"/>
        </g>
        </svg>
        """,
    )
    expect run_command("boxes.svg out --dots 26")
      == CommandResult { stdout: report("26, from 1 to 26", 1, 2) }
  })
}

test "the bear gives the same pages when it's clipped to its canvas" with scenarios {
  first_inside = each("<rect width=\"100%\"", "<path class=\"fur\"")
  clip = "<clipPath id='c'><rect width='200' height='240'/></clipPath><g clip-path='url(#c)'>"
  clipped = bear.utf8_lossy().replace(first_inside, clip + first_inside)
  stdout = report("40, from 1 to 40", 2, 8, 2, "medium") + "Left out: text\n"
  check_same_pages(clipped.replace("</svg>", "</g></svg>"), bear.utf8_lossy(), stdout)
}

test "a style that isn't followed is reported" with scenarios {
  (content, plain, lifts, left_out) = each(
    (
      "<style>.g circle \{ stroke: black }</style><g class='g'><circle cx='50' cy='60' r='15' fill='none'/></g><text x='10' y='98'>Camp</text>",
      "",
      0,
      "style, text",
    ),
    (
      "<rect x='40' y='60' width='20' height='10' style='translate: 0 10px'/>",
      "<rect x='40' y='60' width='20' height='10'/>",
      1,
      "style",
    ),
  )
  check_same_pages(
    on_canvas(tent + content),
    on_canvas(tent + plain),
    report("40, from 1 to 40", lifts, 0) + "Left out: {left_out}\n",
  )
}

test "a plain rule applies after <!--, and a rule for a cursor says nothing" with scenarios {
  sheet =
    `<style><![CDATA[<!-- .a { stroke: black } svg > circle { cursor: pointer } -->]]></style>`
  circle = "<circle cx='50' cy='60' r='15' class='a' fill='none'/>"
  check_same_pages(
    on_canvas(sheet + tent + circle),
    on_canvas(tent + circle.replace("class='a'", "stroke='black'")),
    report("40, from 1 to 40", 1, 4),
  )
}
