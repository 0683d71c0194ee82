import ./ink { Ink }
import ./puzzle { Plan }

fn two_strokes() -> Puzzle {
  plan = Plan {
    runs: [
      [Point { x: 500, y: 900 }, Point { x: 1000, y: 400 }, Point { x: 1500, y: 900 }],
      [Point { x: 1500, y: 1500 }, Point { x: 500, y: 1500 }],
    ],
    printed: [[Point { x: 700, y: 1100 }, Point { x: 720, y: 1120 }], [Point { x: 900, y: 1100 }]],
  }

  Puzzle(:portrait, Ink(:portrait, plan.printed), :twos, plan) else panic("the labels fit")
}

test "the puzzle has the details and the instructions, and not the answer" {
  page = puzzle_page(two_strokes())
  expect page.contains("width='210mm' height='279mm'")
  expect page.contains("<polyline points='700,1100 720,1120'/>")
  expect page.contains("<polyline points='900,1100 900,1100'/>")
  expect page.contains("Join the dots from 2 to 10. Count by twos.")
  expect not page.contains("<line")
}

test "each run starts at a ring and ends at a star, and the legend has one of each" {
  page = puzzle_page(two_strokes())
  expect page.count("r='17'") == 3 and page.count("<polygon") == 3
  expect page.contains("<polygon points='1500,877 ") and page.contains("<polygon points='500,1477 ")
}

test "the key joins the dots of each run" {
  expect key_page(two_strokes()).lines().filter(line => line.starts_with("<line")) == [
    "<line x1='500' y1='900' x2='1000' y2='400'/>",
    "<line x1='1000' y1='400' x2='1500' y2='900'/>",
    "<line x1='1500' y1='1500' x2='500' y2='1500'/>",
  ]
}
