// Finds the shapes that a browser would show, in the order that it would paint them.
import vectors { Vec2 }
import ./canvas { Canvas }
import ./curves { Subpath }
import ./decimals
import ./document { Document, Role }
import ./doubts { BoxWatch, Doubts }
import ./figures { Figure, Measures }
import ./omission { Omission }
import ./problem { Fault, Problem, max_elements }
import ./style { Style }
import ./transform { Transform }
import ./xml { Element }

// An opaque fill covers the shapes from index `covers_from` up to its own.
pub data Shape {
  subpaths: List<Subpath>,
  is_even_odd: Bool,
  covers_from: Size?,
  is_paper: Bool = false,
}

pub data Scene { shapes: List<Shape>, left_out: Set<Omission> }

// The `elements` are those of the `source`.
pub fn Scene.new(source: Str, elements: [Element]) -> Scene {
  document = Document(elements)
  var walk = Walk {
    count: elements.size,
    doubts: Doubts(source, document),
    tasks: [:visit(0, Context { style: Style.initial() })],
  }

  while walk.tasks.pop() is some(task) {
    match take task {
      :visit(index, context) => walk.visit(document, index, context)
      :leave(index) => { _ = walk.following.swap_remove(index) }
      :find_paper => walk.find_paper(document.canvas)
      :place(placing) => walk.place(document, placing)
    }
  }

  if walk.doubts.could_matter() { walk.left_out.add(:style) }
  var shapes = List<Shape>()
  for found in take walk.found { shapes.push(take found.shape) }
  Scene { shapes, left_out: take walk.left_out }
}

// What an element passes on to those inside it. A bad transform matters only if something is drawn
// with it, so the `problem` waits until then. `is_used` is for the target of a `use` alone.
// `omitted` is the outermost element around them that can't be drawn.
//
// A fill in a group that's altered covers only that group's shapes, which start at
// `first_covered`. A shape that's altered is a group of one.
data Context {
  style: Style,
  transform: Transform = Transform {},
  problem: Problem? = none,
  is_used: Bool = false,
  omitted: Omission? = none,
  first_covered: Size = 0,
}

fn Context.role_of(self, document: Document, index: Size) -> Role? {
  document.role(index, @is_used, @omitted is not none)
}

// An element that's displayed.
data Node { index: Size, role: Role, given: Measures }

// A shape, and the index of the `element` that it's from. It `may_be_paper` if it would be when
// large enough, which isn't known until the groups around it have been placed.
data Found { shape: Shape, element: Size, may_be_paper: Bool }

// All but a visit come after all that's inside an element.
type Task = visit(Size, Context) | leave(Size) | find_paper | place(Placing)

// A transform that's measured from the element's own box, so it has to wait for its shapes. They
// start at `first`. The root has no `watch`, as its box can only move the whole drawing.
data Placing { node: Node, first: Size, outer: Transform, watch: BoxWatch? }

// The next task is the last. They stand in for recursion, as a file may nest to any depth.
// `following` has the `use` elements that it's inside, and `count` is of elements.
type Walk {
  tasks: List<Task>,
  found: List<Found> = [],
  left_out: Set<Omission> = Set(),
  following: Set<Size> = Set(),
  count: Int,
  doubts: Doubts,
}

fn Walk.visit(edit self, document: Document, index: Size, parent: Context) {
  role = parent.role_of(document, index) else return
  declared = @doubts.sift(document.sheet.declared(document.elements[index]))
  style = document.style(declared, parent.style)
  if not style.has(:display) { return }
  node = Node { index, role, given: document.measures(declared, style) }
  var context = Context { ..parent, style, is_used: false }
  if style.is_altered() { context.first_covered = @found.size }
  is_all_drawn = style.has(:opacity)
    and @apply_transform(document, node, edit context)
    and @take_in(document, node, context)
  if not is_all_drawn { @doubts.note_undrawn() }
}

// Brings the element's own transform into its context. Returns false if that squashes it flat.
fn Walk.apply_transform(edit self, document: Document, node: Node, edit context: Context) -> Bool {
  if node.index == 0 or context.style.has(:own_box) {
    @place_later(document, node, edit context)
    return true
  }

  own = own_transform(node.given, Vec2.zero(), decimals.size_of(document.canvas.area)) else {
    context.problem = Problem.in_element(document.elements[node.index], "has a bad transform")
    return true
  }

  @doubts.note_transform(own)
  context.transform = context.transform.around(own)
  not own.is_flat()
}

// Has the element's shapes found where they're written, and moved once their box is known. The
// root's transform waits too, as it moves the canvas along with the shapes.
fn Walk.place_later(edit self, document: Document, node: Node, edit context: Context) {
  is_root = node.index == 0
  watch: BoxWatch? = if is_root { none } else { @doubts.watch_box(node.role) }
  @tasks.push(:place(Placing { node, first: @found.size, outer: context.transform, watch }))
  if is_root { @tasks.push(:find_paper) }
  context.transform = if is_root { document.canvas.stretch } else { Transform {} }
}

// Does what the element's role calls for. Returns false if some of the element itself isn't drawn.
fn Walk.take_in(edit self, document: Document, node: Node, context: Context) -> Bool {
  match node.role {
    :group => @visit_later(xml.children(document.elements, node.index), context)
    :switch => @choose_child(document, node, context)
    :reuse => @follow(document, node, context)
    :figure(figure) => return @draw(document, node, figure, context)
    :omitted(kind) => {
      @leave_out(document, node, kind, context)
      return false
    }
  }

  true
}

fn Walk.choose_child(edit self, document: Document, node: Node, context: Context) {
  children = xml.children(document.elements, node.index)
  @visit_later(
    children.filter(child => context.role_of(document, child) is not none).first_items(1),
    context,
  )
}

// Reports an element that can't be drawn, unless it's hidden.
fn Walk.leave_out(edit self, document: Document, node: Node, kind: Omission, context: Context) {
  (style, outermost) = (context.style, context.omitted else kind)
  is_painted = kind != :text or style.fill() != :off or style.is_stroked()
  if style.has(:visibility) and is_painted {
    @left_out.add(outermost)
  } else if kind is not (:image | :foreign_object) {
    // Something inside it may show all the same.
    @visit_later(xml.children(document.elements, node.index), Context {
      ..context,
      omitted: outermost,
    })
  }
}

fn Walk.visit_later(edit self, indexes: [Size], context: Context) {
  for index in reverse indexes { @tasks.push(:visit(index, context)) }
}

fn Walk.follow(edit self, document: Document, node: Node, context: Context) {
  Node { index, given, .. } = node
  element = document.elements[index]
  target = @target(document, index) catch Fault { what } {
    if not context.style.has(:visibility) { return }
    fail Problem.in_element(element, what)
  }

  @count += document.elements[target].end - target
  if @count > max_elements { fail Problem.too_many_elements }

  var inner = Context { ..context, is_used: true }
  offset = given.point("x", "y") catch Fault { what } {
    inner.problem = Problem.in_element(element, what)
    Vec2.zero()
  }

  inner.transform = inner.transform.around(transform.shift(offset))
  @following.add(index)
  @tasks.extend([:leave(index), :visit(target, inner)])
}

// The element that a `use` leads to, which mustn't be one that it's inside.
fn Walk.target(self, document: Document, index: Size) -> Size {
  target = document.target(index)
  if @following.has(index) or target <= index < document.elements[target].end {
    fail Fault { what: "leads back to itself" }
  }

  target
}

fn Walk.find_paper(edit self, canvas: Canvas) {
  for edit found in @found {
    edit shape = found.shape
    shape.is_paper = found.may_be_paper and canvas.is_under(shape.subpaths, shape.is_even_odd)
  }
}

fn Walk.place(edit self, document: Document, placing: Placing) {
  box = curves.bounds(@found[placing.first..].flat_map(found => found.shape.subpaths)) else return
  own = own_transform(placing.node.given, box.low, decimals.size_of(box))
    else fail Problem.in_element(document.elements[placing.node.index], "has a bad transform")

  if placing.watch is some(watch) { @doubts.note_box_used(watch, own) }
  @doubts.note_transform(own)
  if own.is_flat() { @found.truncate(placing.first) }
  for edit found in @found[placing.first..] { found.move(placing.outer.around(own), document) }
}

// It's measured from `corner`, and percentages are of `whole`. Returns none if it's bad.
fn own_transform(given: Measures, corner: Vec2<F64>, whole: Vec2<F64>) -> Transform? {
  text = given.values.get("transform") else return Transform {}
  pivot = transform.parse_origin(given.values.get("transform-origin") else "", given.units, whole)
  (try transform.parse(text, given.units, whole)).about(
    decimals.vector_sum(corner, pivot else Vec2.zero())
  )
}

// Adds a figure's shape. Returns false if any of its subpaths isn't drawn.
fn Walk.draw(edit self, document: Document, node: Node, figure: Figure, context: Context) -> Bool {
  style = context.style
  is_filled = style.fill() != :off and figure != :line
  if not style.has(:visibility) or not (is_filled or style.is_stroked()) { return false }
  if context.omitted is some(kind) {
    @left_out.add(kind)
    return false
  }

  var subpaths = figure.outline(node.given) catch Fault { what } {
    fail Problem.in_element(document.elements[node.index], what)
  }

  given_count = subpaths.size
  subpaths.retain(subpath => shows(subpath, style))
  is_whole = subpaths.size == given_count
  if subpaths.is_empty() { return is_whole }
  if context.problem is some(problem) { fail problem }
  if not style.is_stroked() {
    for edit subpath in subpaths { subpath.close() }
  }

  // Only a percentage is sure to reach across a side that's left to the browser.
  may_be_paper = not style.is_stroked()
    and document.canvas.loose.all(
      side => figure == :rect and node.given.values.get(side)?.ends_with("%") == true
    )
  covers = is_filled and style.fill() == :on and context.first_covered < @found.size
  covers_from: Size? = if covers { context.first_covered } else { none }
  shape = Shape { subpaths, is_even_odd: style.has(:even_odd), covers_from }

  var found = Found { shape, element: node.index, may_be_paper }
  found.move(context.transform, document)
  @found.push(found)
  is_whole
}

// A stroke needs a length or a cap to show, and a fill needs an area.
fn shows(subpath: Subpath, style: Style) -> Bool {
  offsets = subpath.points().map(point => point / 2 - subpath.start / 2)
  farthest = offsets.max_by(offset => offset.max_abs_component()) else panic("it has a start")
  size = farthest.max_abs_component()
  if style.is_stroked() { return size > 0 or style.has(:caps) }
  size > 0 and not offsets.all(offset => (offset / size).cross(farthest / size).abs() < 1e-9)
}

fn Found.move(edit self, by: Transform, document: Document) {
  for edit subpath in @shape.subpaths {
    // A closed curve has no end that could miss another's, and couldn't be given as points.
    is_exact = not subpath.is_curved_loop()
    subpath =
      subpath.map(point => if is_exact { by.apply(point) } else { by.turn(point) + by.origin })
    if not subpath.points().all(point => point.is_finite()) {
      fail Problem.in_element(document.elements[@element], "has a length that's too large")
    }
  }
}
