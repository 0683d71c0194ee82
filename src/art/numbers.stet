// Reads SVG's numbers and lengths.
import scan { Scanner }
import vectors { Vec2, vec2 }
import ./decimals { product }

pub const spaces = ascii_set(" \t\r\n\u{c}")
pub const letters = ascii_set_where(c => c is 'a'..='z' | 'A'..='Z' | '%')
const digits = ascii_set("0123456789")

// A number ends where it can't go on, so `1.5.5-2` is three of them. This consumes nothing if it
// returns none.
pub fn read(edit input: Scanner) -> F64? {
  text = input.rest
  var end = text.bytes.skip(after_sign(text, 0), digits)
  if text.get(end) == '.' { end = text.bytes.skip(end + 1, digits) }
  if text.get(end) is some('e' | 'E') {
    exponent = after_sign(text, end + 1)
    if text.get(exponent) is some('0'..='9') { end = text.bytes.skip(exponent, digits) }
  }

  number = try text[..end].to_float()
  _ = input.eat(text[..end])
  number
}

fn after_sign(text: Str, at: Size) -> Size {
  if text.get(at) is some('+' | '-') { at + 1 } else { at }
}

// Skips spaces and at most one comma, and returns whether there was one.
pub fn skip_separator(edit input: Scanner) -> Bool {
  input.skip_while(spaces)
  has_comma = input.eat(",")
  input.skip_while(spaces)
  has_comma
}

// A number and what follows it in lower case, such as `mm` or `%`.
pub data Quantity { number: F64, unit: Text }

// Returns none unless the text is all numbers, each with or without a unit.
pub fn quantities(text: Str) -> List<Quantity>? {
  var input = scan.new(text.trim()), found = List<Quantity>(), has_comma = false
  while has_comma or not input.is_at_end() {
    number = try read(edit input)
    found.push(Quantity { number, unit: input.eat_while(letters).lower_ascii() })
    has_comma = skip_separator(edit input)
  }

  found
}

// Returns none unless the text is all plain numbers.
pub fn list(text: Str) -> List<F64>? {
  found = try quantities(text)
  if found.all(each => each.unit == "") { found.map(each => each.number) } else { none }
}

pub const usual_font_size = 16.0

// What the relative units stand for.
pub data Units { viewport: Vec2<F64>, font_size: F64, root_font_size: F64 }

// For a length whose size doesn't matter.
pub const any_units = Units {
  viewport: vec2(1.0, 1.0),
  font_size: usual_font_size,
  root_font_size: usual_font_size,
}

// A length in the drawing's own units, where `whole` is 100%.
pub fn Units.length(self, text: Str, whole: F64) -> F64? {
  [quantity] = try quantities(text) else return none
  @convert(quantity, whole)
}

pub fn Units.convert(self, quantity: Quantity, whole: F64) -> F64? {
  (size, per) = match quantity.unit {
    "" | "px" => (1.0, 1.0)
    "in" => (96.0, 1.0)
    "cm" => (96.0, 2.54)
    "mm" => (96.0, 25.4)
    "q" => (96.0, 101.6)
    "pt" => (96.0, 72.0)
    "pc" => (96.0, 6.0)
    "em" => (@font_size, 1.0)
    "ex" | "ch" => (@font_size, 2.0)
    "rem" => (@root_font_size, 1.0)
    "%" => (whole, 100.0)
    "vw" => (@viewport.x, 100.0)
    "vh" => (@viewport.y, 100.0)
    "vmin" => (min(@viewport.x, @viewport.y), 100.0)
    "vmax" => (max(@viewport.x, @viewport.y), 100.0)
    else => return none
  }

  length = if per == 1 or per == 100 {
    product(product(quantity.number, size), 1 / per)
  } else {
    quantity.number * size / per
  }

  if length.is_finite() { length } else { none }
}
