// Random drawings for the tests, as the text of a drawing's file.
import math { tau }
import random
import ./drawing
import ./page { Picture }

pub fn picture_of(text: Str) -> Picture { page.fit(drawing.parse(text)) }

// Points on a small grid, so that lines often cross, touch and run along each other.
pub fn scribble(edit rng: random.Rng) -> Text {
  grid = rng.between(2, 40)
  var text = ""
  for _ in 0..rng.between(1, 6) {
    var x = rng.below(grid), y = rng.below(grid)
    start = "{x},{y}"
    stride = rng.between(1, grid)
    text.add(start)
    for _ in 0..rng.below(10) {
      x += rng.between(-stride, stride)
      y += rng.between(-stride, stride)
      text.add(" {x},{y}")
    }

    text.add(if rng.chance(0.4) { " {start}\n" } else { "\n" })
  }

  text
}

// A closed line with `tips` sharp points, as a drawing's text. It starts at one of them.
fn star(edit rng: random.Rng, x: Int, y: Int, radius: Int) -> Text {
  tips = rng.between(3, 8)
  (tilt, waist) = (rng.float(), 0.2 + 0.5 * rng.float())
  List
    .filled_by(2 * tips + 1, i => {
      angle = tau * (tilt + F64(i % (2 * tips)) / F64(2 * tips))
      reach = F64(radius) * if i % 2 == 0 { 1.0 } else { waist }
      "{F64(x) + reach * angle.cos()},{F64(y) + reach * angle.sin()}"
    })
    .join(" ")
}

// A large star or a wand, among stars of about the size where corners run out of room for dots.
pub fn starry(edit rng: random.Rng) -> Text {
  radius = rng.between(7, 25)
  var text = if rng.chance(0.5) {
    star(edit rng, 0, 0, 100)
  } else {
    "0,180 " + star(edit rng, 0, 0, radius)
  }

  for _ in 0..rng.below(4) {
    (x, y, size) = (rng.between(-80, 80), rng.between(-20, 100), rng.between(7, 25))
    text.add("\n" + star(edit rng, x, y, size))
  }

  text
}
