// Random drawings for the tests.
import math { tau }
import random
import ./art/artwork
import ./drawing
import ./geometry { Point, distance, rounded }
import ./page { Picture, Sketch }
import ./sharing

pub fn picture_of(text: Str) -> Picture {
  sharing.draw_once(page.fit(artwork.read(text)?.strokes else drawing.parse(text)))
}

// The picture of lines that are on the page already.
pub fn drawn_once(picture: Picture) -> Picture {
  sharing.draw_once(Sketch {
    page: picture.page,
    lines: picture.lines.map(line => line.map(p => p.vector())),
  })
}

// Points on a small grid, so that lines often cross, touch and run along each other.
pub fn scribble(edit rng: random.Rng) -> Text {
  grid = rng.between(2, 40)
  var text = ""
  for _ in 0..rng.between(1, 6) {
    var x = rng.below(grid), y = rng.below(grid)
    start = "{x},{y}"
    stride = rng.between(1, grid)
    text.add(start)
    for _ in 0..rng.below(10) {
      x += rng.between(-stride, stride)
      y += rng.between(-stride, stride)
      text.add(" {x},{y}")
    }

    text.add(if rng.chance(0.4) { " {start}\n" } else { "\n" })
  }

  text
}

// A closed line with `tips` sharp points, as a drawing's text. It starts at one of them.
fn star(edit rng: random.Rng, x: Int, y: Int, radius: Int) -> Text {
  tips = rng.between(3, 8)
  (tilt, waist) = (rng.float(), 0.2 + 0.5 * rng.float())
  List
    .filled_by(2 * tips + 1, i => {
      angle = tau * (tilt + F64(i % (2 * tips)) / F64(2 * tips))
      reach = F64(radius) * if i % 2 == 0 { 1.0 } else { waist }
      "{F64(x) + reach * angle.cos()},{F64(y) + reach * angle.sin()}"
    })
    .join(" ")
}

// A large star or a wand, among stars of about the size where corners run out of room for dots.
pub fn starry(edit rng: random.Rng) -> Text {
  radius = rng.between(7, 25)
  var text = if rng.chance(0.5) {
    star(edit rng, 0, 0, 100)
  } else {
    "0,180 " + star(edit rng, 0, 0, radius)
  }

  for _ in 0..rng.below(4) {
    (x, y, size) = (rng.between(-80, 80), rng.between(-20, 100), rng.between(7, 25))
    text.add("\n" + star(edit rng, x, y, size))
  }

  text
}

// A smooth flower around a spiral. The spiral is the longer line, but it's wound so tightly that
// only its rim has room for dots.
pub fn rosette(petals: Int, radius: Int) -> Picture {
  spiral = List.filled_by(601, i => polar(middle, F64(radius * i) / 600, tau * F64(i) / 40))
  flower = List.filled_by(361, i => {
    angle = tau * F64(i % 360) / 360
    polar(middle, 700 + 100 * (F64(petals) * angle).sin(), angle)
  })

  Picture { page: :portrait, lines: [spiral[1..], flower] }
}

// Twelve small ovals and arcs, which are well apart. Each has room for only five to ten dots, so
// none can take the dots that the others leave.
pub fn pebbles(edit rng: random.Rng) -> Picture {
  lines = List.filled_by(12, place => {
    center = Point { x: 450 + 600 * (place % 3), y: 450 + 570 * (place / 3) }
    (across, down) = (F64(rng.between(110, 160)), F64(rng.between(110, 160)))
    List.filled_by(if rng.chance(0.7) { 37 } else { rng.between(18, 30) }, i => {
      angle = tau * F64(i % 36) / 36
      Point {
        x: center.x + rounded(across * angle.cos()),
        y: center.y + rounded(down * angle.sin()),
      }
    })
  })

  Picture { page: :portrait, lines }
}

// How a line is drawn between two points. It has a point every `stride`, each up to `shake` from
// where it should be, and its middle bows out by up to `bow` of its length.
pub data Hand { stride: Int, shake: F64, bow: F64 }

// No wobble of these hands is as wide as 1 mm.
pub fn any_hand(edit rng: random.Rng) -> Hand {
  Hand {
    stride: rng.between(5, 30),
    shake: [0.0, 2.0, 4.0][rng.below(3)],
    bow: [0.0, 0.15, 0.3][rng.below(3)],
  }
}

fn polar(center: Point, reach: F64, angle: F64) -> Point {
  Point { x: center.x + rounded(reach * angle.cos()), y: center.y + rounded(reach * angle.sin()) }
}

pub fn Hand.draw(self, edit rng: random.Rng, through: [Point]) -> List<Point> {
  var line = List<Point>()
  for i in 1..through.size {
    (from, to) = (through[i - 1], through[i])
    (dx, dy, bow) = (F64(to.x - from.x), F64(to.y - from.y), @bow * (2 * rng.float() - 1))
    count = max(rounded(distance(from, to)) / @stride, 1)
    for done in 0..count {
      along = F64(done) / F64(count)
      aside = bow * 4 * along * (1 - along)
      meant = Point {
        x: from.x + rounded(dx * along - dy * aside),
        y: from.y + rounded(dy * along + dx * aside),
      }

      line.push(polar(meant, @shake * rng.float(), tau * rng.float()))
    }
  }

  line.push(
    if through[0] == through[through.size - 1] { line[0] } else { through[through.size - 1] }
  )
  line.dedup()
  line
}

// Three to nine points around a center, and often the first one again.
pub fn polygon(edit rng: random.Rng, center: Point, radius: Int) -> List<Point> {
  (count, tilt) = (rng.between(3, 9), rng.float())
  points = List.filled_by(count, i => {
    angle = tau * (tilt + (F64(i) + 0.6 * rng.float()) / F64(count))
    polar(center, F64(radius) * (0.4 + 0.6 * rng.float()), angle)
  })

  if rng.chance(0.6) { points + [points[0]] } else { points }
}

pub const middle = Point { x: 1050, y: 1300 }

// A large shape and up to two small ones, with curved or shaky sides.
pub fn hand_drawn(edit rng: random.Rng) -> Picture {
  hand = any_hand(edit rng)
  large = polygon(edit rng, middle, 750)
  var lines: List<List<Point>> = [hand.draw(edit rng, large)]
  for _ in 0..rng.below(3) {
    center = Point { x: rng.between(600, 1500), y: rng.between(600, 2000) }
    radius = rng.between(80, 300)
    small = polygon(edit rng, center, radius)
    lines.push(hand.draw(edit rng, small))
  }

  Picture { page: :portrait, lines }
}

// A smooth line that waves in and out around the middle of the page, and may close.
pub fn blob(edit rng: random.Rng) -> Picture {
  waves = List.filled_by(3, _ => (F64(rng.between(2, 6)), 110 * rng.float(), tau * rng.float()))
  ring = List.filled_by(241, i => {
    angle = tau * F64(i % 240) / 240
    swell = waves.sum(((lobes, height, phase)) => height * (lobes * angle + phase).sin())
    polar(middle, 500 + swell, angle)
  })

  line = if rng.chance(0.5) { ring } else { copy ring[..rng.between(100, 220)] }
  Picture { page: :portrait, lines: [line] }
}

pub type Manner = by_hand | scribbled | stars

pub fn any_picture(edit rng: random.Rng, manner: Manner) -> Picture {
  match manner {
    :by_hand => hand_drawn(edit rng)
    :scribbled => picture_of(scribble(edit rng))
    :stars => picture_of(starry(edit rng))
  }
}
