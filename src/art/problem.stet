// Why an SVG can't be drawn.
import ./omission { Omission }
import ./xml { Element }

// Each use of an element counts again.
pub const max_elements = 100_000

pub type Problem =
  | broken(xml.Broken)
  | not_svg
  | bad_element(line: Int, name: Text, id: Text?, fault: Text)
  | too_many_elements
  | no_lines(left_out: Set<Omission>)

// What's wrong with an element, as in "has bad points", before it's known which.
pub data Fault { what: Text }

pub fn Problem.in_element(element: Element, fault: Str) -> Problem {
  :bad_element(element.line, element.name, element.attributes.get("id"), fault)
}

pub fn Problem.message(self) -> Text {
  match self {
    :broken(xml.Broken { line, reason }) => "line {line}: broken XML: {reason}"
    :not_svg => "the drawing is XML, but its root isn't an svg element"
    :bad_element(line, name, none, fault) => "line {line}: <{name}> {fault}"
    :bad_element(line, name, some(id), fault) => "line {line}: <{name} id=\"{id}\"> {fault}"
    :too_many_elements =>
      "the drawing has over {max_elements.with_commas()} elements, counting each use"
    :no_lines(left_out) =>
      "the drawing has no lines" + (omission.notice(left_out).map(notice => ". {notice}") else "")
  }
}
