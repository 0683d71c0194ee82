// Random piles of shapes, against slow and plain ways of seeing what shows.
import math { tau }
import random
import vectors { Vec2, vec2 }
import /src/geometry { Point }
import ./curves { distance_to_line }
import ./samples { points, sketch_of }

data Cutout { rings: List<List<Point>>, is_opaque: Bool, is_even_odd: Bool }

// Its sides are level, upright or diagonal, between even numbers. So they cross at whole numbers,
// and often run along each other.
fn ring(edit rng: random.Rng) -> List<Point> {
  start = Point { x: 2 * rng.below(6), y: 2 * rng.below(6) }
  var line: List<Point> = [start]
  for _ in 0..rng.between(1, 5) {
    (last, squares) = (line[line.size - 1], 2 * rng.between(1, 3))
    line.push(Point {
      x: last.x + squares * rng.between(-1, 1),
      y: last.y + squares * rng.between(-1, 1),
    })
  }

  line.extend([
    Point { x: start.x + 2, y: line[line.size - 1].y },
    Point { x: start.x + 2, y: start.y },
    start,
  ])
  line.dedup()
  line
}

// Counts the turns that the outline makes around the point.
fn Cutout.hides(self, point: Vec2<F64>) -> Bool {
  var angle = 0.0
  for line in @rings {
    for i in 1..line.size {
      (a, b) = (line[i - 1].vector() - point, line[i].vector() - point)
      angle += a.cross(b).atan2(a.dot(b))
    }
  }

  turns = geometry.rounded(angle / tau)
  @is_opaque and if @is_even_odd { turns % 2 != 0 } else { turns != 0 }
}

// Goes along the line a step at a time, and lifts the pen where one fill lies on both sides.
fn visible_pieces(line: [Point], above: [Cutout]) -> List<List<Point>> {
  var pieces = List<List<Point>>(), is_drawing = false
  for side in 1..line.size {
    step = Point {
      x: (line[side].x - line[side - 1].x).sign(),
      y: (line[side].y - line[side - 1].y).sign(),
    }

    var from = line[side - 1]
    while from != line[side] {
      to = Point { x: from.x + step.x, y: from.y + step.y }
      (middle, aside) = (from.vector().mix(to.vector(), 0.5), step.vector().perpendicular() / 100)
      is_hidden = above.any(shape => shape.hides(middle + aside) and shape.hides(middle - aside))
      if not is_hidden {
        if not is_drawing { pieces.push([from]) }
        edit piece = pieces[pieces.size - 1]
        if is_drawing and from != line[side - 1] { piece.pop() }
        piece.push(to)
      }

      is_drawing = not is_hidden
      from = to
    }
  }

  pieces
}

// Each square is this many hundredths wide.
fn written(line: [Point], square: Int = 100) -> Text {
  line.map(p => cents(Point { x: p.x * square, y: p.y * square })).join(" ")
}

test "straight shapes give exactly the drawing of their visible lines" (seed: u32) {
  set_time_limit(120s)
  var rng = random.new(seed)
  pile = List.filled_by(rng.between(1, 8), _ => Cutout {
    rings: List.filled_by(rng.between(1, 2), _ => ring(edit rng)),
    is_opaque: rng.chance(0.8),
    is_even_odd: rng.chance(0.5),
  })

  square = if rng.chance(0.5) { 100 } else { rng.between(1, 999) }
  var content = "", wanted = List<List<Point>>()
  for i, shape in pile {
    (fill, rule) = (
      if shape.is_opaque { "red" } else { "none" },
      if shape.is_even_odd { "evenodd" } else { "nonzero" },
    )
    content.add(
      "<path d='{shape.rings.map(line => "M{written(line, square)}").join("")}' fill='{fill}' fill-rule='{rule}'/>"
    )
    for line in shape.rings { wanted.extend(visible_pieces(line, pile[i + 1..])) }
  }

  expect sketch_of(content, "stroke='black'")
    == points(wanted.map(line => written(line, square)).join("|"))
}

const effects: List<Text> = ["clip-path='url(#c)'", "mask='url(#m)'", "filter='url(#f)'"]

test "in nested groups, a shape covers only what's in every altered group around it" (seed: u32) {
  set_time_limit(120s)
  var rng = random.new(seed)

  // Each shape comes with the numbers of the altered groups that it's in, from the outermost.
  var content = "", pile = List<(Cutout, List<Int>)>(), groups = List<Int>()
  for i in 0..rng.between(2, 10) {
    while not groups.is_empty() and rng.chance(0.3) {
      groups.pop()
      content.add("</g>")
    }

    if rng.chance(0.4) {
      groups.push(i)
      content.add("<g {effects[rng.below(3)]}>")
    }

    line = ring(edit rng)
    own = if rng.chance(0.2) { effects[rng.below(3)] } else { "" }
    content.add("<path d='M{written(line)}' {own}/>")
    pile.push((Cutout { rings: [line], is_opaque: own == "", is_even_odd: false }, groups))
  }

  var wanted = List<List<Point>>()
  for i, (shape, around) in pile {
    above = pile[i + 1..].filter(later => later.1.all(group => around.has(group)))
    wanted.extend(visible_pieces(shape.rings[0], above.map(later => later.0)))
  }

  expect sketch_of(content + "</g>".repeat(groups.size), "stroke='black'")
    == points(wanted.map(line => written(line)).join("|"))
}

data Disk { center: Vec2<F64>, radius: F64 }

// How far the point is inside the deepest of the disks. It's negative outside them all.
fn depth(point: Vec2<F64>, disks: [Disk]) -> F64 {
  disks.map(disk => disk.radius - (point - disk.center).length()).max_by(each => each) else -1e9
}

test "whatever shows of a pile of disks is drawn, and nothing else" (seed: u32) {
  set_time_limit(120s)
  var rng = random.new(seed)
  pile = List.filled_by(rng.between(2, 12), _ => Disk {
    center: vec2(650 + 800 * rng.float(), 630 + 1350 * rng.float()),
    radius: 5 + 440 * rng.float(),
  })

  // The last line goes from corner to corner, so the drawing's units are the page's.
  content = pile
    .map(disk => "<circle cx='{disk.center.x}' cy='{disk.center.y}' r='{disk.radius}'/>")
    .join("")
  all = sketch_of(content + "<path d='M200 180 1900 2430' stroke='red'/>").lines
  lines = all[..all.size - 1]

  for i, disk in pile {
    for step in 0..40 {
      point = disk.center + vec2(F64(step).cos(), F64(step).sin()) * disk.radius
      if depth(point, pile[i + 1..]) < -2 {
        expect lines.any(line => distance_to_line(point, line) < 0.2)
      }
    }
  }

  for point in lines.flatten() {
    expect any i in 0..pile.size {
      depth(point, pile[i..i + 1]).abs() < 0.2 and depth(point, pile[i + 1..]) < 2.2
    }
  }
}

fn box_ring(edit rng: random.Rng) -> List<Point> {
  (left, top) = (2 * rng.below(4), 2 * rng.below(4))
  (right, bottom) = (left + 2 * rng.between(1, 5), top + 2 * rng.between(1, 5))
  corners = [(left, top), (right, top), (right, bottom), (left, bottom), (left, top)].map(
    ((x, y)) => Point { x, y }
  )
  if rng.chance(0.5) { corners } else { corners.reversed() }
}

// Places from `low` to `high`: just inside each, and at these offsets in every square between.
fn places(low: F64, high: F64, offsets: [F64]) -> List<F64> {
  inner = List.filled_by(12, i => offsets.map(offset => F64(i) + offset)).flatten()
  inner.filter(place => low < place < high) + [low + offsets[0], high - offsets[0]]
}

const no_strokes: List<Text> = [
  "",
  "stroke='red' stroke-width='0'",
  "stroke='red' style='stroke-width: 0.0mm'",
  "stroke='red' stroke-opacity='0'",
]

test "a shape is the paper just if it has no stroke, and leaves only the outer 1% bare" (
  seed: u32,
) {
  set_time_limit(120s)
  var rng = random.new(seed)
  shape = Cutout {
    rings: [box_ring(edit rng)] + List.filled_by(rng.below(4), _ => {
      if rng.chance(0.5) { box_ring(edit rng) } else { ring(edit rng) }
    }),
    is_opaque: true,
    is_even_odd: rng.chance(0.3),
  }

  // The canvas is whole squares, and may stick out from them by just under or over 1%.
  corner = vec2(F64(rng.between(4, 6)), F64(rng.between(4, 6)))
  squares = vec2(F64(rng.between(1, 4)), F64(rng.between(1, 4)))
  beyond = List.filled_by(4, _ => [0.0, 0.0, 0.009, 0.009, 0.012][rng.below(5)])
  low = corner - squares.times(vec2(beyond[0], beyond[1]))
  size = corner + squares + squares.times(vec2(beyond[2], beyond[3])) - low
  (from, to) = (low + size * 0.01, low + size * 0.99)
  is_covered = places(from.x, to.x, [1e-6, 0.3, 0.8])
    .all(x => places(from.y, to.y, [3e-6, 0.1, 0.5, 0.9]).all(y => shape.hides(vec2(x, y))))

  is_stroked = rng.chance(0.1)
  stroke = if is_stroked { "stroke='red' stroke-width='1e-9'" } else { no_strokes[rng.below(4)] }
  rule = if shape.is_even_odd { "evenodd" } else { "nonzero" }
  found = samples.artwork_of(
    "<path d='{shape.rings.map(line => "M{written(line)}").join("")}' fill-rule='{rule}' {stroke}/>{samples.ruler}",
    "viewBox='{low.x} {low.y} {size.x} {size.y}'",
  )
  expect (found.strokes.size == 1) == (is_covered and not is_stroked)
}

// Whole numbers of hundredths, so that the tests' own sums are exact.
fn cents(point: Point) -> Text { "{point.x}e-2,{point.y}e-2" }

fn any_cents(edit rng: random.Rng) -> Point {
  Point { x: rng.between(-9999, 9999), y: rng.between(-9999, 9999) }
}

fn minus(a: Point, b: Point) -> Point { Point { x: a.x - b.x, y: a.y - b.y } }

// Path data for these lines, with any commands that will do.
fn any_spelling(edit rng: random.Rng, lines: [List<Point>]) -> Text {
  var data = "", pen = Point { x: 0, y: 0 }
  for line in lines {
    for i, to in line {
      step = minus(to, pen)
      var ways: List<Text> = if i == 0 {
        ["M{cents(to)}", "m{cents(step)}"]
      } else {
        ["L{cents(to)}", "l{cents(step)}"]
      }

      if i > 0 {
        ways.extend(["c0,0 0,0 {cents(step)}", "q0,0 {cents(step)}", "a0,0 0 0 0 {cents(step)}"])
        if step.y == 0 { ways = ["H{to.x}e-2", "h{step.x}e-2"] }
        if step.x == 0 { ways = ["V{to.y}e-2", "v{step.y}e-2"] }
        if to == line[0] and i == line.size - 1 { ways.push("z") }
      }

      data.add(ways[rng.below(ways.size)])
      pen = to
    }
  }

  data
}

test "straight lines with decimals give exactly their points, however they're written" (seed: u32) {
  set_time_limit(120s)
  var rng = random.new(seed)
  (a, b) = (any_cents(edit rng), any_cents(edit rng))
  (low, high) = (
    Point { x: min(a.x, b.x), y: min(a.y, b.y) },
    Point { x: max(a.x, b.x) + 1, y: max(a.y, b.y) + 1 },
  )
  box = [low, Point { x: high.x, y: low.y }, high, Point { x: low.x, y: high.y }, low].list()
  lines = List.filled_by(rng.between(1, 3), _ => {
    if rng.chance(0.3) { box } else { List.filled_by(rng.between(2, 30), _ => any_cents(edit rng)) }
  })

  size = minus(high, low)
  shapes = """
    <path d='{any_spelling(edit rng, lines)}'/>
    <rect x='{low.x}e-2' y='{low.y}e-2' width='{size.x}e-2' height='{size.y}e-2'/>
    """

  // The shapes are moved, turned by quarters, scaled by tenths and moved again.
  (inner, outer) = (any_cents(edit rng), any_cents(edit rng))
  (quarters, tenths) = (rng.below(4), rng.between(1, 30))
  moves = "translate({cents(outer)}) scale({tenths}e-1) rotate({90 * quarters})"
  moved = "<defs><g id='g'>{shapes}</g></defs><use href='#g' x='{inner.x}e-2' y='{inner.y}e-2' transform='{moves}'/>"
  wanted = (lines + [box]).map(
    line => line
      .map(point => {
        var at = Point { x: point.x + inner.x, y: point.y + inner.y }
        for _ in 0..quarters { at = Point { x: -at.y, y: at.x } }
        "{at.x * tenths + 10 * outer.x}e-3,{at.y * tenths + 10 * outer.y}e-3"
      })
      .join(" ")
  )

  root = "fill='none' stroke='red'"
  expect sketch_of(shapes, root)
    == points((lines + [box]).map(line => line.map(point => cents(point)).join(" ")).join("|"))
  expect sketch_of(moved, root) == points(wanted.join("|"))
}
