// Each test that needs units uses these.
pub const units = Units { viewport: vec2(200.0, 100.0), font_size: 10.0, root_font_size: 16.0 }

expect list(" 1.5.5-2+3e1,4E-1 , 5.\n") == [1.5, 0.5, -2.0, 30.0, 0.4, 5.0]
expect list("") == []
expect list(each("1,", ",1", "1,,2", "1e", "-", ".", "1 x", "1px", "1e999", "nan", "1é")) is none

test "a length may have a unit" {
  text = each(
    "96",
    " 96px ",
    "1in",
    "2.54cm",
    "25.4MM",
    "101.6Q",
    "72pt",
    "6pc",
    "9.6em",
    "19.2ex",
    "6rem",
    "24%",
    "48vw",
    "9.6e1",
  )
  expect units.length(text, 400)?.is_near(96, 1e-9) == true
}

expect units.length(each("", "mm", "1 mm", "1yd", "1 2", "1e308in"), 400) is none
