// The properties that say whether a shape shows, and whether it covers others.
import colors
import html/css_syntax
import ./css { Declaration }
import ./numbers { Units, usual_font_size }

// All that matters about a value. A gradient, or a color that can be seen through, is `partly` on.
// `current` is a paint that follows `color`.
pub type Level = off | partly | on | current

pub table Property | css_name: Str    | initial: Level | is_inherited: Bool {
  display          | "display"        | :on            | false
  visibility       | "visibility"     | :on            | true
  opacity          | "opacity"        | :on            | false
  color            | "color"          | :on            | true
  fill             | "fill"           | :on            | true
  fill_opacity     | "fill-opacity"   | :on            | true
  even_odd         | "fill-rule"      | :off           | true
  stroke           | "stroke"         | :off           | true
  stroke_opacity   | "stroke-opacity" | :on            | true
  stroke_width     | "stroke-width"   | :on            | true
  caps             | "stroke-linecap" | :off           | true
  clip             | "clip-path"      | :off           | false
  mask             | "mask"           | :off           | false
  filter           | "filter"         | :off           | false
  blend            | "mix-blend-mode" | :off           | false
  own_box          | "transform-box"  | :off           | false
}

pub fn property_named(name: Str) -> Property? {
  Property.all.first_where(each => each.css_name == name)
}

// There's a level for each property, in order.
pub type Style { levels: List<Level>, pub readonly font_size: F64 }

pub fn Style.initial() -> Style {
  Style { levels: Property.all.map(property => property.initial), font_size: usual_font_size }
}

pub fn Style.level(self, property: Property) -> Level { @levels[Int(property)] }
pub fn Style.has(self, property: Property) -> Bool { @level(property) != :off }

pub fn Style.fill(self) -> Level { @paint(:fill, :fill_opacity) }

pub fn Style.is_stroked(self) -> Bool {
  @has(:stroke_width) and @paint(:stroke, :stroke_opacity) != :off
}

// Whether a browser paints the element by itself and then alters it, so that it hides nothing.
pub fn Style.is_altered(self) -> Bool {
  @level(:opacity) == :partly or @has(:blend) or @has(:clip) or @has(:mask) or @has(:filter)
}

fn Style.paint(self, paint: Property, opacity: Property) -> Level {
  color = if @level(paint) == :current { @level(:color) } else { @level(paint) }
  if color == :off or @level(opacity) == :on { color } else { @level(opacity) }
}

// The style of an element inside this one. `patterns` has the ids of the gradients and patterns.
pub fn Style.child(self, declared: [Declaration], units: Units, patterns: Set<Text>) -> Style {
  var style = Style {
    levels: Property.all.map(property => @unset(property)),
    font_size: @font_size,
  }

  for Declaration { name, value, .. } in declared {
    if name == "font-size"
        and Units { ..units, font_size: @font_size }.length(value, @font_size) is some(size)
        and size >= 0 {
      style.font_size = size
    }

    property = property_named(name) else continue
    style.levels[Int(property)] = match value.lower_ascii() {
      "inherit" => @level(property)
      "initial" => property.initial
      "unset" | "revert" => @unset(property)
      "currentcolor" if property == :color => @level(:color)
      else => property.read(value, patterns) else continue
    }
  }

  style
}

fn Style.unset(self, property: Property) -> Level {
  if property.is_inherited { @level(property) } else { property.initial }
}

// Whether the level that's taken for this value is surely a browser's, and not a guess.
pub fn Property.follows(self, value: Str) -> Bool {
  word = value.lower_ascii()
  if word is "inherit" | "initial" | "unset" | "revert" { return true }
  not is_computed(word) and match self {
    :display => word == "none" or boxes.has(word.trim_prefix("inline-"))
    :color if word == "currentcolor" => true
    :own_box if word == "stroke-box" => false
    :fill | :stroke if read_url(word) is some(url) => url.address.starts_with("#")
      and (url.fallback.is_blank() or read_plain_paint(url.fallback) is not none)
    else => @read(value, Set()) is not none
  }
}

// The ways to be displayed that all come to the same in a drawing.
const boxes: List<Str> = ["inline", "block", "flex", "grid", "table", "list-item"]

// Whether a value has to be worked out from others.
pub fn is_computed(value: Str) -> Bool {
  lower = value.lower_ascii()
  ["var(", "env(", "attr(", "calc(", "min(", "max(", "clamp(", "color-mix(", "light-dark("].any(
    start => lower.contains(start)
  )
}

// Returns none for a value that can't be read.
fn Property.read(self, value: Str, patterns: Set<Text>) -> Level? {
  if value.is_empty() { return none }
  word = value.lower_ascii()
  match self {
    :display | :clip | :mask | :filter => if word == "none" { :off } else { :on }
    :blend => if word == "normal" { :off } else { :on }
    :visibility => choice(word, off: ["hidden", "collapse"], on: ["visible"])
    :even_odd => choice(word, off: ["nonzero"], on: ["evenodd"])
    :caps => choice(word, off: ["butt"], on: ["round", "square"])
    :own_box => choice(word, off: ["view-box"], on: ["fill-box", "stroke-box"])
    :opacity | :fill_opacity | :stroke_opacity => read_opacity(word)
    :stroke_width => read_width(word)
    :color => read_color(word)
    :fill | :stroke => read_paint(value, patterns)
  }
}

fn choice(word: Str, off: [Str], on: [Str]) -> Level? {
  if off.has(word) { :off } else if on.has(word) { :on } else { none }
}

fn level_of(opacity: F64) -> Level {
  if opacity <= 0 { :off } else if opacity < 1 { :partly } else { :on }
}

fn read_opacity(word: Str) -> Level? {
  level_of(
    if word.strip_suffix("%") is some(percent) {
      (try percent.to_float()) / 100
    } else {
      try word.to_float()
    }
  )
}

// It's 0 or not, whatever its units stand for.
fn read_width(word: Str) -> Level? {
  width = try numbers.any_units.length(word, 100)
  if width < 0 { none } else if width == 0 { :off } else { :on }
}

// A color that has to be worked out is taken to show, and not to cover.
fn read_color(word: Str) -> Level? {
  if word is "canvas" | "canvastext" | "window" | "windowtext" { return :on }
  if ["var(", "color-mix(", "light-dark("].any(start => word.starts_with(start)) { return :partly }
  level_of(F64((try colors.parse(word)).alpha()) / 255)
}

const quotes = ascii_set(" \"'")

// A paint such as `url(#sky) blue`. The `fallback` is blank if it has none.
data PaintUrl { address: Str, fallback: Str }

fn read_url(value: Str) -> PaintUrl? {
  if not value.bytes.starts_with_no_case_ascii("url(") { return none }
  (address, fallback) = css_syntax.cut_outside(value[4..], ")")
  PaintUrl { address: address.trim_chars(quotes), fallback: (fallback else "").trim() }
}

fn read_paint(value: Str, patterns: Set<Text>) -> Level? {
  url = read_url(value) else return read_plain_paint(value)
  if css.unescape(url.address).strip_prefix("#") is some(id)
      and (patterns.has(id) or patterns.has(id.percent_decode() else id)) {
    return :partly
  }

  if url.fallback.is_blank() { :off } else { read_plain_paint(url.fallback) }
}

fn read_plain_paint(value: Str) -> Level? {
  match value.lower_ascii() {
    "none" => :off
    "currentcolor" => :current
    else => read_color(value.lower_ascii())
  }
}
