import ./curves { within }

// Each subpath as a line of a drawing's text, with a bar between them.
pub fn flattened_text(subpaths: [Subpath]) -> Text {
  subpaths
    .map(subpath => subpath.flatten(within(0.01)).map(p => "{p.x},{p.y}").join(" "))
    .join(" | ")
}

test "straight sides are read, however they're written" {
  (text, wanted) = each(
    ("", ""),
    ("M1 2", ""),
    ("M1,2 L3,4 5,6 H7 8V9", "1,2 3,4 5,6 7,6 8,6 8,9"),
    (" m1 2 1 1l1-1h.5.5v1e1z\n", "1,2 2,3 3,2 3.5,2 4,2 4,12 1,2"),
    ("M9 9M1 2 3 4,1 2Z", "1,2 3,4 1,2"),
    ("M1 1h2v2zm1 0h5", "1,1 3,1 3,3 1,1 | 2,1 7,1"),
    ("M1 1h2v2zv5", "1,1 3,1 3,3 1,1 | 1,1 1,6"),
  )
  expect parse(text).map(subpaths => flattened_text(subpaths)) == wanted
}

test "a shorthand or a relative curve is the same as the one that it stands for" {
  (short, long) = each(
    (
      "M9 9c0 3 3 6 6 6s6 3 6 6 1 1 2 2",
      "M9 9C9 12 12 15 15 15C18 15 21 18 21 21C21 24 22 22 23 23",
    ),
    ("M9 9q3 0 3 3t3 3T18 18", "M9 9Q12 9 12 12Q12 15 15 15Q18 15 18 18"),
    ("M0 0Q3 3 6 0S9 9 9 0", "M0 0Q3 3 6 0C6 0 9 9 9 0"),
    ("M0 0C1 1 2 1 3 0T9 0", "M0 0C1 1 2 1 3 0Q3 0 9 0"),
    ("M0 0C1 1 2 1 3 0zS4 4 5 0", "M0 0C1 1 2 1 3 0zC0 0 4 4 5 0"),
    ("M0 0Q3 3 6 0", "M0 0C2 2 4 2 6 0"),
    ("M9 9a5 4 30 101 1", "M9 9A5,4 30 1,0 10,10"),
  )
  expect parse(short) == parse(long) and parse(short) is some([_, ..])
}

test "an arc's flags choose its way round" {
  (flags, low, high) =
    each(("0 1", (0, 0), (9, 9)), ("1 1", (0, -9), (18, 9)), ("1 0", (-9, 0), (9, 18)))
  box = try curves.bounds(try parse("M0 0A9 9 0 {flags} 9 9"))
  expect (box.low - vec2(F64(low.0), F64(low.1))).length() < 1e-6
  expect (box.high - vec2(F64(high.0), F64(high.1))).length() < 1e-6
}

test "bad path data is refused" {
  expect parse(
    each(
      "L1 1",
      "M",
      "M1",
      "M,1 1",
      "M1 1,",
      "M1 1 2",
      "M1 1L",
      "M1 1X2 2",
      "M1 1h2z3",
      "M1 1h2,z",
      "M1 1C1 2 3 4",
      "M1 1A1 1 0 2 0 3 3",
      "M1 1h1e999",
      "M1 1é",
    )
  ) is none
}
