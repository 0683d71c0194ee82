// Notices the styles that aren't followed, and could change what shows or where.
import ./css { Declaration }
import ./numbers { any_units }
import ./style { Property }
import ./transform

// What a style can change. Any that isn't named here, such as a cursor, can't change the drawing.
type Effect =
  | showing(Property)
  | length
  | attribute_only  // A browser doesn't take these as styles.
  | path
  | transform
  | origin
  | font
  | unknown

fn effect(declared: Declaration) -> Effect? {
  name = declared.name
  if style.property_named(name) is some(property) { return :showing(property) }
  match name {
    "x" | "y" | "cx" | "cy" | "r" | "rx" | "ry" | "width" | "height" => :length
    "x1" | "y1" | "x2" | "y2" => if declared.is_attribute { :length } else { :attribute_only }
    "transform" => :transform
    "transform-origin" => :origin
    "font-size" => :font
    _ if declared.is_attribute => none
    "points" => :attribute_only
    "d" => :path
    "font" => :font
    else => if is_never_followed(name) { :unknown } else { none }
  }
}

fn is_never_followed(name: Str) -> Bool {
  if name.strip_prefix("-webkit-") is some(usual) {
    return usual is "transform" | "transform-origin" | "opacity" | "clip-path" | "mask" | "filter"
      or never_followed.has(usual)
  }

  never_followed.has(name)
}

const never_followed: List<Str> = [
  "all",
  "animation",
  "animation-name",
  "backface-visibility",
  "block-size",
  "content-visibility",
  "inline-size",
  "mask-image",
  "offset",
  "offset-path",
  "rotate",
  "scale",
  "translate",
  "zoom",
]

// Whether a declaration that places a shape has to be left out before it's read. Either a browser
// ignores it, or it's good but has to be worked out. One that's just bad is left to be refused.
pub fn is_set_aside(declared: Declaration) -> Bool {
  Declaration { value, is_attribute, .. } = declared
  match effect(declared) {
    some(:showing(:own_box)) => is_attribute
    some(:length) => is_indirect(value)
    some(:attribute_only) => true
    some(:path) => value != "none" and not value.starts_with("path(")
    some(:transform) => is_indirect(value) or transform.is_set_aside(value, is_attribute)
    some(:origin) => not transform.is_origin(value, is_attribute)
    else => false
  }
}

fn is_indirect(value: Str) -> Bool {
  style.is_computed(value)
    or value.lower_ascii() is "inherit" | "initial" | "unset" | "revert" | "revert-layer"
}

// Many files have font sizes that aren't followed. They matter only if a length goes by the font.
pub type Doubts { is_any: Bool = false, is_font_unsure: Bool = false, is_font_used: Bool = false }

pub fn Doubts.new() -> Doubts { Doubts {} }

pub fn Doubts.could_matter(self) -> Bool { @is_any or (@is_font_unsure and @is_font_used) }

// For what's plainly in doubt, such as a style sheet in another file.
pub fn Doubts.raise(edit self) { @is_any = true }

// Notes a declaration whose rule isn't followed.
pub fn Doubts.skip(edit self, declared: Declaration) {
  match effect(declared) else return {
    :font => @is_font_unsure = true
    :unknown if declared.value.lower_ascii() == "none" => {}
    else => @raise()
  }
}

// Notes a declaration that applies, though its value may not be followed.
pub fn Doubts.apply(edit self, declared: Declaration) {
  value = declared.value
  if value.is_empty() { return }
  is_followed = match effect(declared) else return {
    :showing(property) => property.follows(value)
    :font => declared.name == "font-size" and any_units.length(value, 1) is not none
    :unknown => false
    :length | :transform | :origin => {
      if has_font_unit(value) { @is_font_used = true }
      true
    }
    :attribute_only | :path => true
  }

  if not is_followed or is_set_aside(declared) { @skip(declared) }
}

fn has_font_unit(value: Str) -> Bool {
  lower = value.lower_ascii()
  any at in 1..lower.size {
    lower[at - 1].is_digit()
      and ["em", "ex", "ch", "rem"].any(unit => lower.bytes[at..].starts_with(unit))
  }
}
