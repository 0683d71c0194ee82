import ./numbers { units }

fn read(text: Str) -> Transform? { parse(text, units, units.viewport) }

test "each function moves a point as in a browser, and the last is applied first" {
  (text, x, y) = each(
    ("", 3, 4),
    (" none ", 3, 4),
    ("matrix(1 2 3 4 5 6)", 20, 28),
    ("translate(10)", 13, 4),
    ("translate (10-2)", 13, 2),
    ("translate(10%, 1em)", 23, 14),
    ("translateY(10%)", 3, 14),
    ("scale(2)", 6, 8),
    ("scale(2,-1)", 6, -4),
    ("rotate(90)", -4, 3),
    ("rotate(-.25turn)", 4, -3),
    ("rotate(180 5 5)", 7, 6),
    ("skewX(45)", 7, 4),
    ("skewY(45)", 3, 7),
    ("translate(1,1) , scale(2)rotate(90)", -7, 7),
  )
  expect read(text)?.apply(vec2(3.0, 4.0)) == vec2(F64(x), F64(y))
}

test "a bad transform is refused" {
  expect read(
    each(
      "spin(1)",
      "scale",
      "scale(",
      "scale(1",
      "scale()",
      "scale(1,)",
      "scale(1mm)",
      "scale(1),",
      "rotate(1 2)",
      "matrix(1 2 3 4 5)",
      "scale(1) x",
    )
  ) is none
}

expect read(each("scale(0)", "scale(1 0)", "matrix(1 2 2 4 0 0)"))?.is_flat() == true
expect read(each("scale(1e-200)", "scale(1e200) rotate(30)"))?.is_flat() == false

test "an origin is given by lengths or words" {
  (text, x, y) =
    each(("center", 100, 50), ("top", 100, 0), ("bottom left", 0, 100), ("5 10%", 5, 10))
  expect parse_origin(text, units, units.viewport) == vec2(F64(x), F64(y))
}
