import random
import /src/drawing

fn fill_of(rings: Str, is_even_odd: Bool = false) -> Fill {
  Fill(drawing.parse(rings.replace("|", "\n")).map(stroke => stroke.points), is_even_odd)
}

test "an inner ring is a hole if it runs the other way, or by the even-odd rule" {
  (is_reversed, is_even_odd) = (each(true, false), each(true, false))
  inner = if is_reversed { "3,3 3,6 6,6 6,3" } else { "3,3 6,3 6,6 3,6" }
  fill = fill_of("0,0 9,0 9,9 0,9 | {inner}", is_even_odd)
  expect fill.has(vec2(4.0, 4.0)) == not (is_reversed or is_even_odd)
  expect fill.has(vec2(1.0, 3.0))
    and not fill.has(vec2(-1.0, 3.0))
    and not fill.has(vec2(1.0, 10.0))
}

test "a side is under the fill between its crossings, but not along an edge" {
  (side, wanted) = each(
    ("-5,1 15,1", "0,1 9,1"),
    ("-5,3 15,3", "0,3 3,3"),
    ("1,1 2,2", "1,1 2,2"),
    ("1,1 1,1", "1,1 1,1"),
    ("-1,8 8,-1", "0,7 3,4|4,3 7,0"),
    ("0,-5 0,15", ""),
    ("-1,1 1,-1", ""),
    ("5,5 8,8", ""),
  )
  [from, to] = drawing.parse(side)[0].points else panic("a side has two points")
  parts = fill_of("0,0 9,0 9,3 3,3 3,9 0,9").over(Side { from, to }, 100)
  expect parts.map(part => [part.start.at, part.end.at].map(p => "{p.x},{p.y}").join(" ")).join("|")
    == wanted
}

test "every edge that's near a side is found, once" (seed: u32) {
  var rng = random.new(seed)
  points = List.filled_by(rng.between(3, 60), i => vec2(9 * rng.float(), F64(i) + 5 * rng.float()))
  (fill, side) = (Fill([copy points[2..]], false), Side { from: points[0], to: points[1] })
  box = Bounds.of([side.from, side.to]).grown(2)
  wanted = fill.edges.filter(edge => Bounds.of([edge.from, edge.to]).meets(box))
  expect fill.edges_near(side, 2).sorted_by(edge => edge.from.x)
    == wanted.sorted_by(edge => edge.from.x)
}
