// Which shapes are the paper, and so aren't drawn.
import random
import vectors { vec2 }
import /src/geometry { Point }
import ./cutouts { Cutout, points_text, ring }
import ./svg_helpers { ruler }

test "a shape with no stroke that covers the canvas, or all but 1% at each edge, is the paper" {
  box = "viewBox='10 10 40 20'"
  (root, content, is_paper) = each(
    (box, "<rect x='10' y='10' width='100%' height='100%'/>", true),
    (box, "<rect width='99' height='99' rx='5' fill-opacity='.5'/>", true),
    (box, "<rect x='10' y='-50' width='20' height='40' transform='rotate(90)'/>", true),
    (box, "<rect width='5' height='3' transform='scale(-10 10) translate(-5)'/>", true),
    ("{box} transform='rotate(30)'", "<rect x='10' y='10' width='40' height='20'/>", true),
    (
      "{box} width='1' height='9' preserveAspectRatio='none'",
      "<rect width='50' height='30'/>",
      true,
    ),
    ("width='210mm' height='1in'", "<rect width='793.7' height='96'/>", true),
    ("", "<rect width='100%' height='100%'/>", true),
    ("", "<rect width='900' height='900'/>", false),
    (box, "<rect width='100%' height='100%'/>", false),
    (box, "<rect x='10' y='10' width='39.5' height='20'/>", false),
    (box, "<rect x='10.4' y='10.2' width='39.2' height='19.6'/>", true),
    (box, "<rect x='10' y='10.21' width='40' height='20'/>", false),
    (box, "<rect x='10' y='10' width='40' height='20' rx='.9'/>", true),
    (box, "<rect x='10' y='10' width='40' height='20' rx='1.1'/>", false),
    (box, "<rect x='10' y='10' width='40' height='20' transform='rotate(5 30 20)'/>", false),
    (box, "<rect width='99' height='99' stroke='red'/>", false),
    (box, "<path d='M0 0H99V99H0'/>", true),
    (box, "<path d='M0 0H99V99H40L30 29 20 99H0'/>", false),
    (box, "<path d='M10 10H50V30zM10 10V30H50z'/>", true),
    (box, "<circle cx='30' cy='20' r='22'/>", true),
    (box, "<circle cx='30' cy='20' r='21.8'/>", false),
    (box, "<circle r='1e200'/>", true),
    ("", "<circle r='900' width='100%' height='100%'/>", false),
  )
  expect svg_helpers.artwork_of(content + ruler, root).strokes.size == if is_paper { 1 } else { 2 }
}

fn box_ring(edit rng: random.Rng) -> List<Point> {
  (left, top) = (2 * rng.below(4), 2 * rng.below(4))
  (right, bottom) = (left + 2 * rng.between(1, 5), top + 2 * rng.between(1, 5))
  corners = [(left, top), (right, top), (right, bottom), (left, bottom), (left, top)].map(
    ((x, y)) => Point { x, y }
  )
  if rng.chance(0.5) { corners } else { corners.reversed() }
}

// Places from `low` to `high`: just inside each, and at these offsets in every square between.
fn places(low: F64, high: F64, offsets: [F64]) -> List<F64> {
  inner = List.filled_by(12, i => offsets.map(offset => F64(i) + offset)).flatten()
  inner.filter(place => low < place < high) + [low + offsets[0], high - offsets[0]]
}

const no_strokes: List<Text> = [
  "",
  "stroke='red' stroke-width='0'",
  "stroke='red' style='stroke-width: 0.0mm'",
  "stroke='red' stroke-opacity='0'",
]

test "a shape is the paper just if it has no stroke, and leaves only the outer 1% bare" (
  seed: u32,
) {
  set_time_limit(120s)
  var rng = random.new(seed)
  shape = Cutout {
    rings: [box_ring(edit rng)] + List.filled_by(rng.below(4), _ => {
      if rng.chance(0.5) { box_ring(edit rng) } else { ring(edit rng) }
    }),
    is_opaque: true,
    is_even_odd: rng.chance(0.3),
  }

  // The canvas is whole squares, and may stick out from them by just under or over 1%.
  corner = vec2(F64(rng.between(4, 6)), F64(rng.between(4, 6)))
  squares = vec2(F64(rng.between(1, 4)), F64(rng.between(1, 4)))
  beyond = List.filled_by(4, _ => [0.0, 0.0, 0.009, 0.009, 0.012][rng.below(5)])
  low = corner - squares.times(vec2(beyond[0], beyond[1]))
  size = corner + squares + squares.times(vec2(beyond[2], beyond[3])) - low
  (from, to) = (low + size * 0.01, low + size * 0.99)
  is_covered = places(from.x, to.x, [1e-6, 0.3, 0.8])
    .all(x => places(from.y, to.y, [3e-6, 0.1, 0.5, 0.9]).all(y => shape.hides(vec2(x, y))))

  is_stroked = rng.chance(0.1)
  stroke = if is_stroked { "stroke='red' stroke-width='1e-9'" } else { no_strokes[rng.below(4)] }
  rule = if shape.is_even_odd { "evenodd" } else { "nonzero" }
  found = svg_helpers.artwork_of(
    "<path d='{shape.rings.map(line => "M{points_text(line)}").join("")}' fill-rule='{rule}' {stroke}/>{svg_helpers.ruler}",
    "viewBox='{low.x} {low.y} {size.x} {size.y}'",
  )
  expect (found.strokes.size == 1) == (is_covered and not is_stroked)
}
