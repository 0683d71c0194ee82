// What holds for a whole SVG file, and what each of its elements is for.
import html/css_syntax
import ./canvas { Canvas }
import ./css { Declaration, Sheet }
import ./decimals
import ./figures { Figure, Measures }
import ./numbers { Units }
import ./omission { Omission }
import ./problem { Fault, Problem }
import ./style { Style }
import ./xml { Element }

pub const xhtml = "http://www.w3.org/1999/xhtml"

// Others are an editor's own data.
pub fn is_svg(element: Element) -> Bool { element.namespace is "" | "http://www.w3.org/2000/svg" }

// `patterns` has the ids of its gradients and patterns.
pub type Document {
  pub readonly elements: [Element],
  pub readonly sheet: Sheet,
  pub readonly canvas: Canvas,
  ids: Map<Text, Size>,
  patterns: Set<Text>,
  units: Units,
}

pub fn Document.new(elements: [Element]) -> Document {
  if not is_svg(elements[0]) or elements[0].name != "svg" { fail Problem.not_svg }
  var sheet = Sheet(), ids = Map<Text, Size>(), patterns = Set<Text>()
  for index, element in elements {
    if element.attributes.get("id") is some(id) and id != "" { _ = ids.get_or_insert(id, index) }
    if is_sheet(element) {
      sheet.add(element.text, is_svg(element) and is_for_screens(element))
    }

    if not is_svg(element) { continue }
    if element.name is "linearGradient" | "radialGradient" | "pattern"
        and element.attributes.get("id") is some(id) {
      patterns.add(id)
    }
  }

  root = sheet.declared(elements[0])
  canvas = Canvas(css.values(root))
  usual = Units {
    viewport: decimals.size_of(canvas.area),
    font_size: numbers.usual_font_size,
    root_font_size: numbers.usual_font_size,
  }

  units = Units { ..usual, root_font_size: Style.initial().child(root, usual, patterns).font_size }
  Document { elements, sheet, ids, patterns, canvas, units }
}

fn is_sheet(element: Element) -> Bool {
  element.name == "style"
    and (is_svg(element) or element.namespace == xhtml)
    and (element.attributes.get("type") else "").lower_ascii() is "" | "text/css"
}

fn is_for_screens(sheet: Element) -> Bool {
  media = sheet.attributes.get("media") else ""
  media.is_blank() or css_syntax.evaluate_media(media, (_, _) => none) == true
}

// The style of an element that declares this, inside one with the `outer` style.
pub fn Document.style(self, declared: [Declaration], outer: Style) -> Style {
  outer.child(declared, @units, @patterns)
}

pub fn Document.measures(self, declared: [Declaration], style: Style) -> Measures {
  Measures { values: css.values(declared), units: Units { ..@units, font_size: style.font_size } }
}

// What's done with an element. Those with no role, such as definitions, show nothing by themselves.
pub type Role = group | switch | reuse | figure(Figure) | omitted(Omission)

// An element `is_used` if it's the target of a `use`, and `is_in_omitted` inside one that can't be
// drawn.
pub fn Document.role(self, index: Size, is_used: Bool, is_in_omitted: Bool) -> Role? {
  element = @elements[index]
  if not is_svg(element) or not meets_conditions(element) { return none }
  match element.name {
    "svg" if index == 0 => :group
    "g" | "a" => :group
    "switch" => :switch
    "use" => :reuse
    "foreignObject" => :omitted(:foreign_object)
    "image" => :omitted(:image)
    "svg" => :omitted(:svg)
    "symbol" if is_used => :omitted(:symbol)
    "text" => :omitted(:text)
    "tspan" | "textPath" if is_in_omitted => :omitted(:text)
    else => :figure(try Figure.from_name(element.name))
  }
}

// Illustrator hides its own data behind an extension that no browser has.
fn meets_conditions(element: Element) -> Bool {
  extension = element.attributes.get("requiredExtensions") else xhtml
  languages = element.attributes.get("systemLanguage") else "en"
  extension == xhtml and languages.split(',').any(language => language.trim().cut('-').0 == "en")
}

// The element that a `use` leads to.
pub fn Document.target(self, index: Size) -> Size {
  attributes = @elements[index].attributes
  address = attributes.get("href")
    else attributes.get("http://www.w3.org/1999/xlink:href")
    else attributes.get("xlink:href")
    else ""
  (file, fragment) = address.trim().cut('#')
  if not file.is_empty() { fail Fault { what: "leads to another file" } }
  @ids.get(fragment else "")
    else @ids.get(fragment?.percent_decode() else "")
    else fail Fault { what: "leads to nothing" }
}
