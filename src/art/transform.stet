// Moves, turns, scales and skews, as SVG's `transform` does.
import math { tau }
import scan
import vectors { Vec2, vec2 }
import ./decimals { vector_sum, scaled_vector }
import ./numbers { Quantity, Units, any_units }

// Where the two axes point, and where the origin goes.
pub data Transform {
  x: Vec2<F64> = vec2(1.0, 0.0),
  y: Vec2<F64> = vec2(0.0, 1.0),
  origin: Vec2<F64> = vec2(0.0, 0.0),
}

pub fn Transform.apply(self, point: Vec2<F64>) -> Vec2<F64> {
  vector_sum(@turn_as_written(point), @origin)
}

// This is quicker, where the last digit doesn't matter.
pub fn Transform.turn(self, way: Vec2<F64>) -> Vec2<F64> { @x * way.x + @y * way.y }

fn Transform.turn_as_written(self, way: Vec2<F64>) -> Vec2<F64> {
  vector_sum(scaled_vector(@x, way.x), scaled_vector(@y, way.y))
}

// Applies `inner` first.
pub fn Transform.around(self, inner: Transform) -> Transform {
  Transform {
    x: @turn_as_written(inner.x),
    y: @turn_as_written(inner.y),
    origin: @apply(inner.origin),
  }
}

// A browser shows nothing that's squashed to a line or a point.
pub fn Transform.is_flat(self) -> Bool {
  (width, height) = (@x.max_abs_component(), @y.max_abs_component())
  width == 0 or height == 0 or (@x / width).cross(@y / height) == 0
}

// Whether an upright box is no longer upright after it.
pub fn Transform.is_turned(self) -> Bool { (@x.y != 0 or @y.x != 0) and (@x.x != 0 or @y.y != 0) }

pub fn shift(origin: Vec2<F64>) -> Transform { Transform { origin } }
pub fn scale(x: F64, y: F64) -> Transform { Transform { x: vec2(x, 0.0), y: vec2(0.0, y) } }

// The last digit is rounded off, so that a quarter turn is exact.
pub fn rotation(degrees: F64) -> Transform {
  angle = degrees.floor_mod(360).to_radians()
  x = vec2(angle.cos().round_to(15), angle.sin().round_to(15))
  Transform { x, y: vec2(-x.y, x.x) }
}

fn skew(x_degrees: F64, y_degrees: F64) -> Transform {
  slopes =
    vec2(x_degrees, y_degrees).map(each => each.floor_mod(360).to_radians().tan().round_to(15))
  Transform { x: vec2(1.0, slopes.y), y: vec2(slopes.x, 1.0) }
}

pub fn Transform.about(self, pivot: Vec2<F64>) -> Transform {
  shift(pivot).around(self).around(shift(-pivot))
}

// Reads an attribute or a style. Percentages are of `whole`.
pub fn parse(text: Str, units: Units, whole: Vec2<F64>) -> Transform? {
  var input = scan.new(text.trim()), total = Transform {}, has_comma = false
  if input.rest == "none" { return total }
  while has_comma or not input.is_at_end() {
    name = input.eat_until('(').trim_end().lower_ascii()
    if not input.eat("(") { return none }
    values = try numbers.quantities(input.eat_until(')'))
    if not input.eat(")") { return none }
    total = total.around(try function(name, values, units, whole))
    has_comma = numbers.skip_separator(edit input)
  }

  total
}

// Attributes and styles write transforms differently, and `parse` reads any mix of the two. This
// says whether a browser would ignore one for being in the wrong form, or follow it in depth.
pub fn is_set_aside(text: Str, is_attribute: Bool) -> Bool {
  if parse(text, any_units, any_units.viewport) is none {
    lower = text.lower_ascii()
    return not is_attribute
      and ["3d(", "z(", "rotatex(", "rotatey(", "perspective("].any(name => lower.contains(name))
  }

  not text.split(')').all(call => {
    (name, some(inside)) = call.cut('(') else return true
    values = numbers.quantities(inside) else panic("it was parsed")
    if is_attribute {
      name.trim_chars(separators) is "matrix" | "translate" | "scale" | "rotate" | "skewX" | "skewY"
        and values.all(value => value.unit == "")
    } else {
      is_style_call(name.trim_start().lower_ascii(), inside.count(","), values)
    }
  })
}

const separators = ascii_set(", \t\r\n\u{c}")

fn is_style_call(name: Str, commas: Int, values: [Quantity]) -> Bool {
  name.bytes.find_in(separators) is none
    and commas == values.size - 1
    and (name != "rotate" or values.size == 1)
    and (name == "matrix" or name.starts_with("scale") or have_units(values))
}

// A style's lengths and angles need units, unless they're 0.
fn have_units(values: [Quantity]) -> Bool {
  values.all(value => value.unit != "" or value.number == 0)
}

fn function(name: Str, values: [Quantity], units: Units, whole: Vec2<F64>) -> Transform? {
  match (name, values) {
    ("matrix", [a, b, c, d, e, f]) => Transform {
      x: try pair(a, b),
      y: try pair(c, d),
      origin: try pair(e, f),
    }
    ("translate" | "translatex", [x]) => shift(vec2(try units.convert(x, whole.x), 0.0))
    ("translatey", [y]) => shift(vec2(0.0, try units.convert(y, whole.y)))
    ("translate", [x, y]) | ("translate3d", [x, y, _]) =>
      shift(vec2(try units.convert(x, whole.x), try units.convert(y, whole.y)))
    ("scale", [both]) => scale(try plain(both), try plain(both))
    ("scale", [x, y]) => scale(try plain(x), try plain(y))
    ("scalex", [x]) => scale(try plain(x), 1)
    ("scaley", [y]) => scale(1, try plain(y))
    ("rotate", [angle]) => rotation(try degrees(angle))
    ("rotate", [angle, x, y]) => rotation(try degrees(angle)).about(try pair(x, y))
    ("skew" | "skewx", [x]) => skew(try degrees(x), 0)
    ("skewy", [y]) => skew(0, try degrees(y))
    ("skew", [x, y]) => skew(try degrees(x), try degrees(y))
    else => none
  }
}

fn plain(value: Quantity) -> F64? {
  if value.unit == "" { value.number } else { none }
}

fn pair(x: Quantity, y: Quantity) -> Vec2<F64>? { vec2(try plain(x), try plain(y)) }

fn degrees(angle: Quantity) -> F64? {
  match angle.unit {
    "" | "deg" => angle.number
    "grad" => angle.number * 360 / 400
    "rad" => angle.number * 360 / tau
    "turn" => angle.number * 360
    else => none
  }
}

// Reads a `transform-origin`. Percentages are of `whole`.
pub fn parse_origin(text: Str, units: Units, whole: Vec2<F64>) -> Vec2<F64>? {
  lower = text.lower_ascii()
  words = lower.words().list()
  (first, second) = (try words.get(0), words.get(1) else "center")
  is_swapped = first is "top" | "bottom" or second is "left" | "right"
  (x, y) = if is_swapped { (second, first) } else { (first, second) }
  vec2(try units.length(as_length(x), whole.x), try units.length(as_length(y), whole.y))
}

// Whether a browser reads this `transform-origin` as `parse_origin` does.
pub fn is_origin(text: Str, is_attribute: Bool) -> Bool {
  parse_origin(text, any_units, any_units.viewport) is not none
    and (is_attribute or text.words().all(word => have_units(numbers.quantities(word) else [])))
}

fn as_length(word: Str) -> Str {
  match word {
    "left" | "top" => "0"
    "center" => "50%"
    "right" | "bottom" => "100%"
    else => word
  }
}
