// Finds the shapes that a browser would show, in the order that it would paint them.
import vectors { Vec2 }
import ./canvas { Canvas }
import ./css { Sheet }
import ./curves { Subpath }
import ./figures { Figure, Measures }
import ./numbers { Units }
import ./problem { Problem }
import ./style { Style }
import ./transform { Transform }
import ./xml { Element }

// `element` is the index of the one that it's from.
pub data Shape { element: Size, subpaths: List<Subpath> }

pub data Scene { shapes: List<Shape> }

pub fn Scene.new(elements: [Element]) -> Scene {
  if not is_svg(elements[0]) or elements[0].name != "svg" { fail Problem.not_svg }
  document = Document(elements)
  var walk = Walk { tasks: [:visit(0, Context { style: Style.initial() })] }
  while walk.tasks.pop() is some(task) {
    match take task {
      :visit(index, context) => walk.visit(document, index, context)
    }
  }

  for edit shape in walk.shapes { shape.move(document.canvas.stretch, document) }
  Scene { shapes: take walk.shapes }
}

// Others are an editor's own data.
fn is_svg(element: Element) -> Bool { element.namespace is "" | "http://www.w3.org/2000/svg" }

// What holds for the whole file. `patterns` has the ids of its gradients and patterns.
type Document {
  elements: [Element],
  sheet: Sheet,
  patterns: Set<Text>,
  canvas: Canvas,
  units: Units,
}

fn Document.new(elements: [Element]) -> Document {
  var sheet = Sheet(), patterns = Set<Text>()
  for element in elements {
    if not is_svg(element) { continue }
    if element.name == "style" and is_for_screens(element) { sheet.add(element.text) }
    if element.name is "linearGradient" | "radialGradient" | "pattern"
        and element.attributes.get("id") is some(id) {
      patterns.add(id)
    }
  }

  root = sheet.declared(elements[0])
  canvas = Canvas(css.values(root))
  usual = Units {
    viewport: canvas.area.size(),
    font_size: numbers.usual_font_size,
    root_font_size: numbers.usual_font_size,
  }

  units = Units { ..usual, root_font_size: Style.initial().child(root, usual, patterns).font_size }
  Document { elements, sheet, patterns, canvas, units }
}

fn is_for_screens(sheet: Element) -> Bool {
  media = (sheet.attributes.get("media") else "").lower_ascii()
  (sheet.attributes.get("type") else "") is "" | "text/css"
    and media.split(',').any(medium => medium.trim() is "" | "all" | "screen")
}

// What's done with an element. Those with no role, such as definitions, show nothing by themselves.
type Role = group | switch | figure(Figure)

fn Document.role(self, index: Size) -> Role? {
  element = @elements[index]
  if not is_svg(element) or not meets_conditions(element) { return none }
  match element.name {
    "svg" if index == 0 => :group
    "g" | "a" => :group
    "switch" => :switch
    else => :figure(try Figure.from_name(element.name))
  }
}

// Illustrator hides its own data behind an extension that no browser has.
fn meets_conditions(element: Element) -> Bool {
  extension = element.attributes.get("requiredExtensions") else "http://www.w3.org/1999/xhtml"
  languages = element.attributes.get("systemLanguage") else "en"
  extension == "http://www.w3.org/1999/xhtml"
    and languages.split(',').any(language => language.trim().cut('-').0 == "en")
}

// What an element passes on to those inside it. A bad transform matters only if something is drawn
// with it, so the `problem` waits until then.
data Context { style: Style, transform: Transform = Transform {}, problem: Problem? = none }

type Task = visit(Size, Context)

// The next task is the last. They stand in for recursion, as a file may nest to any depth.
type Walk { tasks: List<Task>, shapes: List<Shape> = [] }

fn Walk.visit(edit self, document: Document, index: Size, parent: Context) {
  role = document.role(index) else return
  declared = document.sheet.declared(document.elements[index])
  style = parent.style.child(declared, document.units, document.patterns)
  if not style.has(:display) or not style.has(:opacity) { return }

  given = Measures {
    values: css.values(declared),
    units: Units { ..document.units, font_size: style.font_size },
  }

  var context = Context { ..parent, style }
  if own_transform(given, document.canvas.area.size()) is some(own) {
    if own.is_flat() { return }
    context.transform = parent.transform.around(own)
  } else {
    context.problem = Problem.in_element(document.elements[index], "has a bad transform")
  }

  match role {
    :group => @visit_later(xml.children(document.elements, index), context)
    :switch => {
      children = xml.children(document.elements, index)
      @visit_later(
        children.filter(child => document.role(child) is not none).first_items(1),
        context,
      )
    }
    :figure(figure) => @draw(document, index, figure, given, context)
  }
}

fn Walk.visit_later(edit self, indexes: [Size], context: Context) {
  for index in reverse indexes { @tasks.push(:visit(index, context)) }
}

// Percentages are of `whole`. Returns none if it's bad.
fn own_transform(given: Measures, whole: Vec2<F64>) -> Transform? {
  text = given.values.get("transform") else return Transform {}
  pivot = transform.parse_origin(given.values.get("transform-origin") else "", given.units, whole)
  (try transform.parse(text, given.units, whole)).about(pivot else Vec2.zero())
}

fn Walk.draw(
  edit self,
  document: Document,
  index: Size,
  figure: Figure,
  given: Measures,
  context: Context,
) {
  style = context.style
  is_filled = style.fill() != :off and figure != :line
  if not style.has(:visibility) or not (is_filled or style.is_stroked()) { return }
  var subpaths = figure.outline(given) catch figures.Bad { what } {
    fail Problem.in_element(document.elements[index], "has {what}")
  }

  subpaths.retain(subpath => shows(subpath, style))
  if subpaths.is_empty() { return }
  if context.problem is some(problem) { fail problem }
  if not style.is_stroked() {
    for edit subpath in subpaths { subpath.close() }
  }

  var shape = Shape { element: index, subpaths }
  shape.move(context.transform, document)
  @shapes.push(shape)
}

// A stroke needs a length or a cap to show, and a fill needs an area.
fn shows(subpath: Subpath, style: Style) -> Bool {
  offsets = subpath.points().map(point => point / 2 - subpath.start / 2)
  farthest = offsets.max_by(offset => offset.max_abs_component()) else panic("it has a start")
  size = farthest.max_abs_component()
  if style.is_stroked() { return size > 0 or style.has(:caps) }
  size > 0 and not offsets.all(offset => (offset / size).cross(farthest / size).abs() < 1e-9)
}

fn Shape.move(edit self, by: Transform, document: Document) {
  for edit subpath in @subpaths {
    subpath = subpath.map(point => by.apply(point))
    if not subpath.points().all(point => point.is_finite()) {
      fail Problem.in_element(document.elements[@element], "has a length that's too large")
    }
  }
}
