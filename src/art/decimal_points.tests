// An SVG's decimals give exactly the points that a parent would write.
import random
import /src/geometry { Point }
import ./cutouts { cents }
import ./svg_helpers { points, sketch_of }

fn any_cents(edit rng: random.Rng) -> Point {
  Point { x: rng.between(-9999, 9999), y: rng.between(-9999, 9999) }
}

fn minus(a: Point, b: Point) -> Point { Point { x: a.x - b.x, y: a.y - b.y } }

// Path data for these lines, with any commands that will do.
fn any_spelling(edit rng: random.Rng, lines: [List<Point>]) -> Text {
  var data = "", pen = Point { x: 0, y: 0 }
  for line in lines {
    for i, to in line {
      step = minus(to, pen)
      var ways: List<Text> = if i == 0 {
        ["M{cents(to)}", "m{cents(step)}"]
      } else {
        ["L{cents(to)}", "l{cents(step)}"]
      }

      if i > 0 {
        ways.extend(["c0,0 0,0 {cents(step)}", "q0,0 {cents(step)}", "a0,0 0 0 0 {cents(step)}"])
        if step.y == 0 { ways = ["H{to.x}e-2", "h{step.x}e-2"] }
        if step.x == 0 { ways = ["V{to.y}e-2", "v{step.y}e-2"] }
        if to == line[0] and i == line.size - 1 { ways.push("z") }
      }

      data.add(ways[rng.below(ways.size)])
      pen = to
    }
  }

  data
}

test "straight lines with decimals give exactly their points, however they're written" (seed: u32) {
  set_time_limit(120s)
  var rng = random.new(seed)
  (a, b) = (any_cents(edit rng), any_cents(edit rng))
  (low, high) = (
    Point { x: min(a.x, b.x), y: min(a.y, b.y) },
    Point { x: max(a.x, b.x) + 1, y: max(a.y, b.y) + 1 },
  )
  box = [low, Point { x: high.x, y: low.y }, high, Point { x: low.x, y: high.y }, low].list()
  lines = List.filled_by(rng.between(1, 3), _ => {
    if rng.chance(0.3) { box } else { List.filled_by(rng.between(2, 30), _ => any_cents(edit rng)) }
  })

  size = minus(high, low)
  shapes = """
    <path d='{any_spelling(edit rng, lines)}'/>
    <rect x='{low.x}e-2' y='{low.y}e-2' width='{size.x}e-2' height='{size.y}e-2'/>
    """

  // The shapes are moved, turned by quarters, scaled by tenths and moved again.
  (inner, outer) = (any_cents(edit rng), any_cents(edit rng))
  (quarters, tenths) = (rng.below(4), rng.between(1, 30))
  moves = "translate({cents(outer)}) scale({tenths}e-1) rotate({90 * quarters})"
  moved = "<defs><g id='g'>{shapes}</g></defs><use href='#g' x='{inner.x}e-2' y='{inner.y}e-2' transform='{moves}'/>"
  wanted = (lines + [box]).map(
    line => line
      .map(point => {
        var at = Point { x: point.x + inner.x, y: point.y + inner.y }
        for _ in 0..quarters { at = Point { x: -at.y, y: at.x } }
        "{at.x * tenths + 10 * outer.x}e-3,{at.y * tenths + 10 * outer.y}e-3"
      })
      .join(" ")
  )

  root = "fill='none' stroke='red'"
  expect sketch_of(shapes, root)
    == points((lines + [box]).map(line => line.map(point => cents(point)).join(" ")).join("|"))
  expect sketch_of(moved, root) == points(wanted.join("|"))
}
