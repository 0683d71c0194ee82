// The outline of each kind of shape, which starts and runs as SVG 2 says.
import vectors { Vec2, vec2 }
import ./curves { Arc, Subpath }
import ./decimals
import ./numbers { Units }
import ./path_data
import ./problem { Fault }

pub type Figure = path | line | polyline | polygon | rect | circle | ellipse

// What an element says about its shape.
pub data Measures { values: Map<Text, Text>, units: Units }

// A shape with no size has no subpaths.
pub fn Figure.outline(self, given: Measures) -> List<Subpath> {
  match self {
    :path => path_of(given.values.get("d") else "none")
    :line => [
      Subpath { start: given.point("x1", "y1"), segments: [:straight(given.point("x2", "y2"))] },
    ]
    :polyline => polyline(given, is_closed: false)
    :polygon => polyline(given, is_closed: true)
    :rect => rect(given)
    :circle => {
      radius =
        given.size("r", given.units.viewport.x.hypot(given.units.viewport.y) / 2.0.sqrt()) else 0
      ellipse(given.point("cx", "cy"), vec2(radius, radius))
    }
    :ellipse => ellipse(given.point("cx", "cy"), given.radii())
  }
}

fn path_of(text: Str) -> List<Subpath> {
  if text.trim() == "none" { return [] }

  // A style writes it as path("…").
  inner = text.strip_prefix("path(")?.strip_suffix(")")?.trim_chars(path_quotes) else text
  path_data.parse(inner) else fail Fault { what: "has bad path data" }
}

const path_quotes = ascii_set(" \"'")

fn polyline(given: Measures, is_closed: Bool) -> List<Subpath> {
  values = numbers.list(given.values.get("points") else "")
    else fail Fault { what: "has bad points" }
  if values.size % 2 == 1 { fail Fault { what: "has bad points" } }
  if values.is_empty() { return [] }
  var subpath = Subpath { start: vec2(values[0], values[1]) }
  for pair in values[2..].chunks(2) { subpath.line_to(vec2(pair[0], pair[1])) }
  if is_closed { subpath.close() }
  if subpath.segments.is_empty() { [] } else { [subpath] }
}

fn rect(given: Measures) -> List<Subpath> {
  viewport = given.units.viewport
  size = vec2(given.size("width", viewport.x) else 0, given.size("height", viewport.y) else 0)
  (low, asked) = (given.point("x", "y"), given.radii())
  if size.x == 0 or size.y == 0 { return [] }
  radii = if asked.x == 0 or asked.y == 0 { Vec2.zero() } else { asked.min(size / 2) }
  high = decimals.vector_sum(low, size)
  (near, far) = (low + radii, high - radii)

  var subpath = Subpath { start: vec2(near.x, low.y) }
  for (side_end, corner_end) in [
    (vec2(far.x, low.y), vec2(high.x, near.y)),
    (vec2(high.x, far.y), vec2(far.x, high.y)),
    (vec2(near.x, high.y), vec2(low.x, far.y)),
    (vec2(low.x, near.y), vec2(near.x, low.y)),
  ] {
    subpath.line_to(side_end)
    subpath.arc_to(Arc { radii }, corner_end)
  }

  [subpath]
}

fn ellipse(center: Vec2<F64>, radii: Vec2<F64>) -> List<Subpath> {
  if radii.x == 0 or radii.y == 0 { return [] }
  var subpath = Subpath { start: center + vec2(radii.x, 0.0) }
  for way in [vec2(0.0, 1.0), vec2(-1.0, 0.0), vec2(0.0, -1.0), vec2(1.0, 0.0)] {
    subpath.arc_to(Arc { radii }, center + radii.times(way))
  }

  [subpath]
}

pub fn Measures.point(self, x: Str, y: Str) -> Vec2<F64> {
  vec2(@length(x, @units.viewport.x) else 0, @length(y, @units.viewport.y) else 0)
}

// Either radius stands in for the other.
fn Measures.radii(self) -> Vec2<F64> {
  (x, y) = (@size("rx", @units.viewport.x), @size("ry", @units.viewport.y))
  vec2(x else y else 0, y else x else 0)
}

// A length that can't be negative, or none if it's missing or automatic.
fn Measures.size(self, name: Str, whole: F64) -> F64? {
  if (try @values.get(name)).trim() == "auto" { return none }
  size = try @length(name, whole)
  if size < 0 { fail Fault { what: "has a bad length for {name}" } }
  size
}

fn Measures.length(self, name: Str, whole: F64) -> F64? {
  @units.length(try @values.get(name), whole)
    else fail Fault { what: "has a bad length for {name}" }
}
