// Finds the shapes that a browser would show, in the order that it would paint them.
import vectors { Vec2 }
import ./canvas { Canvas }
import ./cover { Cover }
import ./curves { Subpath }
import ./decimals
import ./document { Document, Role }
import ./doubts { BoxWatch, Doubts }
import ./figures { Figure, Measures }
import ./omission { Omission }
import ./problem { Fault, Problem, max_elements }
import ./style { Style }
import ./transform { Transform }
import ./xml { Element }

// `element` is the index of the one that it's from. Until the walk ends, `is_paper` marks each
// shape that would be the paper if it were large enough.
pub data Shape {
  element: Size,
  subpaths: List<Subpath>,
  is_even_odd: Bool,
  is_paper: Bool,
  cover: Cover?,
}

pub data Scene { shapes: List<Shape>, left_out: Set<Omission> }

// The `elements` are those of the `source`.
pub fn Scene.new(source: Str, elements: [Element]) -> Scene {
  document = Document(elements)
  var walk = Walk {
    count: elements.size,
    doubts: Doubts(source, document),
    tasks: [:visit(0, Context { style: Style.initial() })],
  }

  while walk.tasks.pop() is some(task) {
    match take task {
      :visit(index, context) => walk.visit(document, index, context)
      :leave(index) => { _ = walk.following.swap_remove(index) }
      :find_paper => walk.find_paper(document.canvas)
      :place(placing) => walk.place(document, placing)
    }
  }

  if walk.doubts.could_matter() { walk.left_out.add(:style) }
  Scene { shapes: take walk.shapes, left_out: take walk.left_out }
}

// What an element passes on to those inside it. A bad transform matters only if something is drawn
// with it, so the `problem` waits until then. `is_used` is for the target of a `use` alone.
// `omitted` is the outermost element around them that can't be drawn.
//
// A fill in a group that's see-through, blended, clipped, masked or filtered covers only that
// group's shapes, which start at `first_covered`. A shape like that is a group of one.
data Context {
  style: Style,
  transform: Transform = Transform {},
  problem: Problem? = none,
  is_used: Bool = false,
  omitted: Omission? = none,
  first_covered: Size = 0,
}

fn Context.role_of(self, document: Document, index: Size) -> Role? {
  document.role(index, @is_used, @omitted is not none)
}

// All but a visit come after all that's inside an element.
type Task = visit(Size, Context) | leave(Size) | find_paper | place(Placing)

// A transform that's measured from the element's own box, so it has to wait for its shapes. They
// start at `first`. The root has no `watch`, as its box can only move the whole drawing.
data Placing { element: Size, given: Measures, first: Size, outer: Transform, watch: BoxWatch? }

// The next task is the last. They stand in for recursion, as a file may nest to any depth.
// `following` has the `use` elements that it's inside, and `count` is of elements.
type Walk {
  tasks: List<Task>,
  shapes: List<Shape> = [],
  left_out: Set<Omission> = Set(),
  following: Set<Size> = Set(),
  count: Int,
  doubts: Doubts,
}

fn Walk.visit(edit self, document: Document, index: Size, parent: Context) {
  role = parent.role_of(document, index) else return
  declared = @doubts.sift(document.sheet.declared(document.elements[index]))
  style = document.style(declared, parent.style)
  if not style.has(:display) { return }
  if not style.has(:opacity) or role is :omitted(_) { @doubts.note_undrawn() }
  if not style.has(:opacity) { return }

  given = document.measures(declared, style)
  var context = Context { ..parent, style, is_used: false }
  is_altered = style.has(:blend) or style.has(:clip) or style.has(:mask) or style.has(:filter)
  if is_altered or style.level(:opacity) == :partly { context.first_covered = @shapes.size }

  // The root's transform waits too, as it moves the canvas along with the shapes.
  if index == 0 or style.has(:own_box) {
    @tasks.push(:place(Placing {
      element: index,
      given,
      first: @shapes.size,
      outer: parent.transform,
      watch: if index == 0 { none } else { @doubts.watch_box(role) },
    }))

    if index == 0 { @tasks.push(:find_paper) }
    context.transform = if index == 0 { document.canvas.stretch } else { Transform {} }
  } else if own_transform(given, Vec2.zero(), document.canvas.area.size_as_written()) is some(own) {
    @doubts.note_transform(own)
    if own.is_flat() { return }
    context.transform = parent.transform.around(own)
  } else {
    context.problem = Problem.in_element(document.elements[index], "has a bad transform")
  }

  match role {
    :group => @visit_later(xml.children(document.elements, index), context)
    :switch => {
      children = xml.children(document.elements, index)
      @visit_later(
        children.filter(child => context.role_of(document, child) is not none).first_items(1),
        context,
      )
    }
    :reuse => @follow(document, index, given, context)
    :figure(figure) => @draw(document, index, figure, given, context)
    :omitted(kind) => {
      outermost = parent.omitted else kind
      is_painted = kind != :text or style.fill() != :off or style.is_stroked()
      if style.has(:visibility) and is_painted {
        @left_out.add(outermost)
      } else if kind is not (:image | :foreign_object) {
        // Something inside it may show all the same.
        @visit_later(xml.children(document.elements, index), Context {
          ..context,
          omitted: outermost,
        })
      }
    }
  }
}

fn Walk.visit_later(edit self, indexes: [Size], context: Context) {
  for index in reverse indexes { @tasks.push(:visit(index, context)) }
}

fn Walk.follow(edit self, document: Document, index: Size, given: Measures, context: Context) {
  element = document.elements[index]
  target = @target(document, index) catch Fault { what } {
    if not context.style.has(:visibility) { return }
    fail Problem.in_element(element, what)
  }

  @count += document.elements[target].end - target
  if @count > max_elements { fail Problem.too_many_elements }

  var inner = Context { ..context, is_used: true }
  offset = given.point("x", "y") catch Fault { what } {
    inner.problem = Problem.in_element(element, what)
    Vec2.zero()
  }

  inner.transform = inner.transform.around(transform.shift(offset))
  @following.add(index)
  @tasks.extend([:leave(index), :visit(target, inner)])
}

// The element that a `use` leads to, which mustn't be one that it's inside.
fn Walk.target(self, document: Document, index: Size) -> Size {
  target = document.target(index)
  if @following.has(index) or target <= index < document.elements[target].end {
    fail Fault { what: "leads back to itself" }
  }

  target
}

fn Walk.find_paper(edit self, canvas: Canvas) {
  for edit shape in @shapes {
    shape.is_paper = shape.is_paper and canvas.is_under(shape.subpaths, shape.is_even_odd)
  }
}

fn Walk.place(edit self, document: Document, placing: Placing) {
  box = curves.bounds(@shapes[placing.first..].flat_map(shape => shape.subpaths)) else return
  own = own_transform(placing.given, box.low, box.size_as_written())
    else fail Problem.in_element(document.elements[placing.element], "has a bad transform")

  if placing.watch is some(watch) { @doubts.note_box_used(watch, own) }
  @doubts.note_transform(own)
  if own.is_flat() { @shapes.truncate(placing.first) }
  for edit shape in @shapes[placing.first..] { shape.move(placing.outer.around(own), document) }
}

// It's measured from `corner`, and percentages are of `whole`. Returns none if it's bad.
fn own_transform(given: Measures, corner: Vec2<F64>, whole: Vec2<F64>) -> Transform? {
  text = given.values.get("transform") else return Transform {}
  pivot = transform.parse_origin(given.values.get("transform-origin") else "", given.units, whole)
  (try transform.parse(text, given.units, whole)).about(
    decimals.add(corner, pivot else Vec2.zero())
  )
}

fn Walk.draw(
  edit self,
  document: Document,
  index: Size,
  figure: Figure,
  given: Measures,
  context: Context,
) {
  style = context.style
  is_filled = style.fill() != :off and figure != :line
  if not style.has(:visibility) or not (is_filled or style.is_stroked()) {
    @doubts.note_undrawn()
    return
  }

  if context.omitted is some(kind) {
    @left_out.add(kind)
    return
  }

  var subpaths = figure.outline(given) catch Fault { what } {
    fail Problem.in_element(document.elements[index], what)
  }

  given_count = subpaths.size
  subpaths.retain(subpath => shows(subpath, style))
  if subpaths.size < given_count { @doubts.note_undrawn() }
  if subpaths.is_empty() { return }
  if context.problem is some(problem) { fail problem }
  if not style.is_stroked() {
    for edit subpath in subpaths { subpath.close() }
  }

  // Only a percentage is sure to reach across a side that's left to the browser.
  is_paper = not style.is_stroked()
    and document.canvas.loose.all(
      side => figure == :rect and given.values.get(side)?.ends_with("%") == true
    )
  is_even_odd = style.has(:even_odd)
  covers = is_filled and style.fill() == :on and context.first_covered < @shapes.size
  cover: Cover? = if covers { Cover { is_even_odd, first: context.first_covered } } else { none }

  var shape = Shape { element: index, subpaths, is_even_odd, is_paper, cover }
  shape.move(context.transform, document)
  @shapes.push(shape)
}

// A stroke needs a length or a cap to show, and a fill needs an area.
fn shows(subpath: Subpath, style: Style) -> Bool {
  offsets = subpath.points().map(point => point / 2 - subpath.start / 2)
  farthest = offsets.max_by(offset => offset.max_abs_component()) else panic("it has a start")
  size = farthest.max_abs_component()
  if style.is_stroked() { return size > 0 or style.has(:caps) }
  size > 0 and not offsets.all(offset => (offset / size).cross(farthest / size).abs() < 1e-9)
}

fn Shape.move(edit self, by: Transform, document: Document) {
  for edit subpath in @subpaths {
    // A closed curve has no end that could miss another's, and couldn't be given as points.
    is_exact = not subpath.is_curved_loop()
    subpath =
      subpath.map(point => if is_exact { by.apply(point) } else { by.turn(point) + by.origin })
    if not subpath.points().all(point => point.is_finite()) {
      fail Problem.in_element(document.elements[@element], "has a length that's too large")
    }
  }
}
