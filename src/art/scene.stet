// Finds the shapes that a browser would show, in the order that it would paint them.
import vectors { Vec2 }
import html/css_syntax
import ./canvas { Canvas }
import ./cover { Cover }
import ./css { Declaration, Sheet }
import ./curves { Subpath }
import ./decimals
import ./doubts { Doubts }
import ./figures { Figure, Measures }
import ./numbers { Units }
import ./omission { Omission }
import ./problem { Fault, Problem, max_elements }
import ./style { Style }
import ./transform { Transform }
import ./xml { Element }

// `element` is the index of the one that it's from. Until the walk ends, `is_paper` marks each
// shape that would be the paper if it were large enough.
pub data Shape {
  element: Size,
  subpaths: List<Subpath>,
  is_even_odd: Bool,
  is_paper: Bool,
  cover: Cover?,
}

pub data Scene { shapes: List<Shape>, left_out: Set<Omission> }

pub fn Scene.new(elements: [Element]) -> Scene {
  if not is_svg(elements[0]) or elements[0].name != "svg" { fail Problem.not_svg }
  document = Document(elements)
  var walk = Walk {
    count: elements.size,
    doubts: document.doubts,
    tasks: [:visit(0, Context { style: Style.initial() })],
  }

  while walk.tasks.pop() is some(task) {
    match take task {
      :visit(index, context) => walk.visit(document, index, context)
      :leave(index) => { _ = walk.following.swap_remove(index) }
      :find_paper => walk.find_paper(document.canvas)
      :place(placing) => walk.place(document, placing)
    }
  }

  if walk.doubts.could_matter() { walk.left_out.add(:style) }
  Scene { shapes: take walk.shapes, left_out: take walk.left_out }
}

// Others are an editor's own data.
fn is_svg(element: Element) -> Bool { element.namespace is "" | "http://www.w3.org/2000/svg" }

// What holds for the whole file. `patterns` has the ids of its gradients and patterns, and `doubts`
// are about its style sheets and animations.
type Document {
  elements: [Element],
  sheet: Sheet,
  ids: Map<Text, Size>,
  patterns: Set<Text>,
  canvas: Canvas,
  units: Units,
  doubts: Doubts,
}

fn Document.new(elements: [Element]) -> Document {
  var sheet = Sheet(), ids = Map<Text, Size>(), patterns = Set<Text>()
  for index, element in elements {
    if element.attributes.get("id") is some(id) and id != "" { _ = ids.get_or_insert(id, index) }
    if is_sheet(element) {
      sheet.add(element.text, is_svg(element) and is_for_screens(element))
    }

    if not is_svg(element) { continue }
    if element.name is "linearGradient" | "radialGradient" | "pattern"
        and element.attributes.get("id") is some(id) {
      patterns.add(id)
    }
  }

  root = sheet.declared(elements[0])
  canvas = Canvas(css.values(root))
  usual = Units {
    viewport: canvas.area.size_as_written(),
    font_size: numbers.usual_font_size,
    root_font_size: numbers.usual_font_size,
  }

  units = Units { ..usual, root_font_size: Style.initial().child(root, usual, patterns).font_size }
  Document { elements, sheet, ids, patterns, canvas, units, doubts: doubts_about(sheet, elements) }
}

// A rule counts whether or not it matches anything.
fn doubts_about(sheet: Sheet, elements: [Element]) -> Doubts {
  var found = Doubts()
  if sheet.is_partial { found.raise() }
  for declared in sheet.plain { found.apply(declared) }
  for declared in sheet.skipped { found.skip(declared) }
  for element in elements {
    if element.namespace == xhtml and element.name == "link" {
      if (element.attributes.get("rel") else "").contains("stylesheet") { found.raise() }
    } else if is_svg(element) and element.name is "animateMotion" | "animateTransform" {
      found.raise()
    } else if is_svg(element) and element.name is "animate" | "set" {
      found.skip(Declaration { name: element.attributes.get("attributeName") else "", value: "" })
    }
  }

  found
}

const xhtml = "http://www.w3.org/1999/xhtml"

fn is_sheet(element: Element) -> Bool {
  element.name == "style"
    and (is_svg(element) or element.namespace == xhtml)
    and (element.attributes.get("type") else "").lower_ascii() is "" | "text/css"
}

fn is_for_screens(sheet: Element) -> Bool {
  media = sheet.attributes.get("media") else ""
  media.is_blank() or css_syntax.evaluate_media(media, (_, _) => none) == true
}

// What's done with an element. Those with no role, such as definitions, show nothing by themselves.
type Role = group | switch | reuse | figure(Figure) | omitted(Omission)

fn Document.role(self, index: Size, context: Context) -> Role? {
  element = @elements[index]
  if not is_svg(element) or not meets_conditions(element) { return none }
  match element.name {
    "svg" if index == 0 => :group
    "g" | "a" => :group
    "switch" => :switch
    "use" => :reuse
    "foreignObject" => :omitted(:foreign_object)
    "image" => :omitted(:image)
    "svg" => :omitted(:svg)
    "symbol" if context.is_used => :omitted(:symbol)
    "text" => :omitted(:text)
    "tspan" | "textPath" if context.omitted is not none => :omitted(:text)
    else => :figure(try Figure.from_name(element.name))
  }
}

// Illustrator hides its own data behind an extension that no browser has.
fn meets_conditions(element: Element) -> Bool {
  extension = element.attributes.get("requiredExtensions") else xhtml
  languages = element.attributes.get("systemLanguage") else "en"
  extension == xhtml and languages.split(',').any(language => language.trim().cut('-').0 == "en")
}

// What an element passes on to those inside it. A bad transform matters only if something is drawn
// with it, so the `problem` waits until then. `is_used` is for the target of a `use` alone.
// `omitted` is the outermost element around them that can't be drawn.
//
// A fill in a group that's see-through, blended, clipped, masked or filtered covers only that
// group's shapes, which start at `first_covered`. A shape like that is a group of one.
data Context {
  style: Style,
  transform: Transform = Transform {},
  problem: Problem? = none,
  is_used: Bool = false,
  omitted: Omission? = none,
  first_covered: Size = 0,
}

// All but a visit come after all that's inside an element.
type Task = visit(Size, Context) | leave(Size) | find_paper | place(Placing)

// A transform that's measured from the element's own box, so it has to wait for its shapes. They
// start at `first`, and `unmeasured` is the walk's count before them.
data Placing { element: Size, given: Measures, first: Size, outer: Transform, unmeasured: Int }

// The next task is the last. They stand in for recursion, as a file may nest to any depth.
// `following` has the `use` elements that it's inside, and `count` is of elements. `unmeasured`
// counts what a browser takes into a group's box, where `shapes` has no such box: what isn't drawn,
// and what's turned.
type Walk {
  tasks: List<Task>,
  shapes: List<Shape> = [],
  left_out: Set<Omission> = Set(),
  following: Set<Size> = Set(),
  count: Int,
  doubts: Doubts,
  unmeasured: Int = 0,
}

fn Walk.visit(edit self, document: Document, index: Size, parent: Context) {
  role = document.role(index, parent) else return
  var declared = document.sheet.declared(document.elements[index])
  for each in declared { @doubts.apply(each) }
  declared.retain(each => not doubts.is_set_aside(each))
  style = parent.style.child(declared, document.units, document.patterns)
  if not style.has(:display) { return }
  if not style.has(:opacity) or role is :omitted(_) { @unmeasured += 1 }
  if not style.has(:opacity) { return }

  given = Measures {
    values: css.values(declared),
    units: Units { ..document.units, font_size: style.font_size },
  }

  var context = Context { ..parent, style, is_used: false }
  is_altered = style.has(:blend) or style.has(:clip) or style.has(:mask) or style.has(:filter)
  if is_altered or style.level(:opacity) == :partly { context.first_covered = @shapes.size }

  // The root's transform waits too, as it moves the canvas along with the shapes.
  if index == 0 or style.has(:own_box) {
    @tasks.push(:place(Placing {
      element: index,
      given,
      first: @shapes.size,
      outer: parent.transform,
      unmeasured: @unmeasured,
    }))

    if index == 0 { @tasks.push(:find_paper) }
    context.transform = if index == 0 { document.canvas.stretch } else { Transform {} }
  } else if own_transform(given, Vec2.zero(), document.canvas.area.size_as_written()) is some(own) {
    if own.is_flat() or own.is_turned() { @unmeasured += 1 }
    if own.is_flat() { return }
    context.transform = parent.transform.around(own)
  } else {
    context.problem = Problem.in_element(document.elements[index], "has a bad transform")
  }

  match role {
    :group => @visit_later(xml.children(document.elements, index), context)
    :switch => {
      children = xml.children(document.elements, index)
      @visit_later(
        children.filter(child => document.role(child, context) is not none).first_items(1),
        context,
      )
    }
    :reuse => @follow(document, index, given, context)
    :figure(figure) => @draw(document, index, figure, given, context)
    :omitted(kind) => {
      outermost = parent.omitted else kind
      is_painted = kind != :text or style.fill() != :off or style.is_stroked()
      if style.has(:visibility) and is_painted {
        @left_out.add(outermost)
      } else if kind is not (:image | :foreign_object) {
        // Something inside it may show all the same.
        @visit_later(xml.children(document.elements, index), Context {
          ..context,
          omitted: outermost,
        })
      }
    }
  }
}

fn Walk.visit_later(edit self, indexes: [Size], context: Context) {
  for index in reverse indexes { @tasks.push(:visit(index, context)) }
}

fn Walk.follow(edit self, document: Document, index: Size, given: Measures, context: Context) {
  element = document.elements[index]
  target = @target(document, index) catch Fault { what } {
    if not context.style.has(:visibility) { return }
    fail Problem.in_element(element, what)
  }

  @count += document.elements[target].end - target
  if @count > max_elements { fail Problem.too_many_elements }

  var inner = Context { ..context, is_used: true }
  offset = given.point("x", "y") catch Fault { what } {
    inner.problem = Problem.in_element(element, what)
    Vec2.zero()
  }

  inner.transform = inner.transform.around(transform.shift(offset))
  @following.add(index)
  @tasks.extend([:leave(index), :visit(target, inner)])
}

// The element that a `use` leads to.
fn Walk.target(self, document: Document, index: Size) -> Size {
  attributes = document.elements[index].attributes
  address = attributes.get("href")
    else attributes.get("http://www.w3.org/1999/xlink:href")
    else attributes.get("xlink:href")
    else ""
  (file, fragment) = address.trim().cut('#')
  if not file.is_empty() { fail Fault { what: "leads to another file" } }
  target = document.ids.get(fragment else "")
    else document.ids.get(fragment?.percent_decode() else "")
    else fail Fault { what: "leads to nothing" }
  if @following.has(index) or target <= index < document.elements[target].end {
    fail Fault { what: "leads back to itself" }
  }

  target
}

fn Walk.find_paper(edit self, canvas: Canvas) {
  for edit shape in @shapes {
    shape.is_paper = shape.is_paper and canvas.is_under(shape.subpaths, shape.is_even_odd)
  }
}

fn Walk.place(edit self, document: Document, placing: Placing) {
  box = curves.bounds(@shapes[placing.first..].flat_map(shape => shape.subpaths)) else return
  own = own_transform(placing.given, box.low, box.size_as_written())
    else fail Problem.in_element(document.elements[placing.element], "has a bad transform")

  // A browser measures a `use` before its x and y. The root's box can only move the whole drawing.
  is_box_unsure =
    @unmeasured > placing.unmeasured or document.elements[placing.element].name == "use"
  if is_box_unsure and placing.element != 0 and own != Transform {} { @doubts.raise() }
  if own.is_flat() or own.is_turned() { @unmeasured += 1 }
  if own.is_flat() { @shapes.truncate(placing.first) }
  for edit shape in @shapes[placing.first..] { shape.move(placing.outer.around(own), document) }
}

// It's measured from `corner`, and percentages are of `whole`. Returns none if it's bad.
fn own_transform(given: Measures, corner: Vec2<F64>, whole: Vec2<F64>) -> Transform? {
  text = given.values.get("transform") else return Transform {}
  pivot = transform.parse_origin(given.values.get("transform-origin") else "", given.units, whole)
  (try transform.parse(text, given.units, whole)).about(
    decimals.add(corner, pivot else Vec2.zero())
  )
}

fn Walk.draw(
  edit self,
  document: Document,
  index: Size,
  figure: Figure,
  given: Measures,
  context: Context,
) {
  style = context.style
  is_filled = style.fill() != :off and figure != :line
  if not style.has(:visibility) or not (is_filled or style.is_stroked()) {
    @unmeasured += 1
    return
  }

  if context.omitted is some(kind) {
    @left_out.add(kind)
    return
  }

  var subpaths = figure.outline(given) catch Fault { what } {
    fail Problem.in_element(document.elements[index], what)
  }

  given_count = subpaths.size
  subpaths.retain(subpath => shows(subpath, style))
  @unmeasured += given_count - subpaths.size
  if subpaths.is_empty() { return }
  if context.problem is some(problem) { fail problem }
  if not style.is_stroked() {
    for edit subpath in subpaths { subpath.close() }
  }

  // Only a percentage is sure to reach across a side that's left to the browser.
  is_paper = not style.is_stroked()
    and document.canvas.loose.all(
      side => figure == :rect and given.values.get(side)?.ends_with("%") == true
    )
  is_even_odd = style.has(:even_odd)
  covers = is_filled and style.fill() == :on and context.first_covered < @shapes.size
  cover: Cover? = if covers { Cover { is_even_odd, first: context.first_covered } } else { none }

  var shape = Shape { element: index, subpaths, is_even_odd, is_paper, cover }
  shape.move(context.transform, document)
  @shapes.push(shape)
}

// A stroke needs a length or a cap to show, and a fill needs an area.
fn shows(subpath: Subpath, style: Style) -> Bool {
  offsets = subpath.points().map(point => point / 2 - subpath.start / 2)
  farthest = offsets.max_by(offset => offset.max_abs_component()) else panic("it has a start")
  size = farthest.max_abs_component()
  if style.is_stroked() { return size > 0 or style.has(:caps) }
  size > 0 and not offsets.all(offset => (offset / size).cross(farthest / size).abs() < 1e-9)
}

fn Shape.move(edit self, by: Transform, document: Document) {
  for edit subpath in @subpaths {
    // A closed curve has no end that could miss another's, and couldn't be given as points.
    is_exact = not subpath.is_curved_loop()
    subpath =
      subpath.map(point => if is_exact { by.apply(point) } else { by.turn(point) + by.origin })
    if not subpath.points().all(point => point.is_finite()) {
      fail Problem.in_element(document.elements[@element], "has a length that's too large")
    }
  }
}
