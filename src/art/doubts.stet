// Notices the styles that aren't followed, and could change what shows or where. All that gives
// "Left out: style" is decided here.
import ./css { Declaration }
import ./document { Document, Role, is_svg, xhtml }
import ./numbers { any_units }
import ./style { Property }
import ./transform { Transform }

// What a style can change. Any that isn't named here, such as a cursor, can't change the drawing.
type Effect =
  | showing(Property)
  | length
  | attribute_only  // A browser doesn't take these as styles.
  | path
  | transform
  | origin
  | font
  | unknown

fn effect(declared: Declaration) -> Effect? {
  name = declared.name
  if style.property_named(name) is some(property) { return :showing(property) }
  match name {
    "x" | "y" | "cx" | "cy" | "r" | "rx" | "ry" | "width" | "height" => :length
    "x1" | "y1" | "x2" | "y2" => if declared.is_attribute { :length } else { :attribute_only }
    "transform" => :transform
    "transform-origin" => :origin
    "font-size" => :font
    _ if declared.is_attribute => none
    "points" => :attribute_only
    "d" => :path
    "font" => :font
    else => if is_never_followed(name) { :unknown } else { none }
  }
}

fn is_never_followed(name: Str) -> Bool {
  if name.strip_prefix("-webkit-") is some(usual) {
    return usual is "transform" | "transform-origin" | "opacity" | "clip-path" | "mask" | "filter"
      or never_followed.has(usual)
  }

  never_followed.has(name)
}

const never_followed: List<Str> = [
  "all",
  "animation",
  "animation-name",
  "backface-visibility",
  "block-size",
  "content-visibility",
  "inline-size",
  "mask-image",
  "offset",
  "offset-path",
  "rotate",
  "scale",
  "translate",
  "zoom",
]

// Whether a declaration that places a shape has to be left out before it's read. Either a browser
// ignores it, or it's good but has to be worked out. One that's just bad is left to be refused.
fn is_set_aside(declared: Declaration) -> Bool {
  Declaration { value, is_attribute, .. } = declared
  match effect(declared) {
    some(:showing(:own_box)) => is_attribute
    some(:length) => is_indirect(value)
    some(:attribute_only) => true
    some(:path) => value != "none" and not value.starts_with("path(")
    some(:transform) => is_indirect(value) or transform.is_set_aside(value, is_attribute)
    some(:origin) => not transform.is_origin(value, is_attribute)
    else => false
  }
}

fn is_indirect(value: Str) -> Bool {
  style.is_computed(value)
    or value.lower_ascii() is "inherit" | "initial" | "unset" | "revert" | "revert-layer"
}

// Many files have font sizes that aren't followed. They matter only if a length goes by the font.
// `unmeasured` counts what a browser takes into a group's box, where the shapes that were found
// have no such box.
pub type Doubts {
  is_any: Bool = false,
  is_font_unsure: Bool = false,
  is_font_used: Bool = false,
  unmeasured: Int = 0,
}

// The doubts about a file's style sheets and animations. A rule counts whether or not it matches
// anything. The `source` is searched for a sheet in another file, as that isn't an element.
pub fn Doubts.new(source: Str, document: Document) -> Doubts {
  var found = Doubts { is_any: document.sheet.is_partial or source.contains("<?xml-stylesheet") }
  for declared in document.sheet.plain { found.apply(declared) }
  for declared in document.sheet.skipped { found.skip(declared) }
  for element in document.elements {
    if element.namespace == xhtml and element.name == "link" {
      if (element.attributes.get("rel") else "").contains("stylesheet") { found.is_any = true }
    } else if is_svg(element) and element.name is "animateMotion" | "animateTransform" {
      found.is_any = true
    } else if is_svg(element) and element.name is "animate" | "set" {
      found.skip(Declaration { name: element.attributes.get("attributeName") else "", value: "" })
    }
  }

  found
}

pub fn Doubts.could_matter(self) -> Bool { @is_any or (@is_font_unsure and @is_font_used) }

// Notes what an element declares, and returns the declarations that are to be read.
pub fn Doubts.sift(edit self, take declared: List<Declaration>) -> List<Declaration> {
  var kept = declared
  for each in kept { @apply(each) }
  kept.retain(each => not is_set_aside(each))
  kept
}

// Notes an element that's displayed, but isn't wholly among the shapes.
pub fn Doubts.note_undrawn(edit self) { @unmeasured += 1 }

// Notes an element's own transform. A browser measures a turned element by its turned box.
pub fn Doubts.note_transform(edit self, own: Transform) {
  if own.is_flat() or own.is_turned() { @unmeasured += 1 }
}

// How things stood before the inside of an element whose transform goes by its own box.
pub type BoxWatch { unmeasured: Int, is_use: Bool }

pub fn Doubts.watch_box(self, role: Role) -> BoxWatch {
  BoxWatch { unmeasured: @unmeasured, is_use: role == :reuse }
}

// Notes the transform that was worked out from the box of that element's shapes. A browser's box
// differs if anything inside was unmeasured, and it measures a `use` before its x and y.
pub fn Doubts.note_box_used(edit self, watch: BoxWatch, own: Transform) {
  if (@unmeasured > watch.unmeasured or watch.is_use) and own != Transform {} { @is_any = true }
}

// Notes a declaration whose rule isn't followed.
fn Doubts.skip(edit self, declared: Declaration) {
  match effect(declared) else return {
    :font => @is_font_unsure = true
    :unknown if declared.value.lower_ascii() == "none" => {}
    else => @is_any = true
  }
}

// Notes a declaration that applies, though its value may not be followed.
fn Doubts.apply(edit self, declared: Declaration) {
  value = declared.value
  if value.is_empty() { return }
  is_followed = match effect(declared) else return {
    :showing(property) => property.follows(value)
    :font => declared.name == "font-size" and any_units.length(value, 1) is not none
    :unknown => false
    :length | :transform | :origin => {
      if has_font_unit(value) { @is_font_used = true }
      true
    }
    :attribute_only | :path => true
  }

  if not is_followed or is_set_aside(declared) { @skip(declared) }
}

fn has_font_unit(value: Str) -> Bool {
  lower = value.lower_ascii()
  any at in 1..lower.size {
    lower[at - 1].is_digit()
      and ["em", "ex", "ch", "rem"].any(unit => lower.bytes[at..].starts_with(unit))
  }
}
