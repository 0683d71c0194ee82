// The area that a shape fills, and the parts of a straight side that lie under it.
import vectors { Vec2, vec2 }
import /src/exact { Bounds, Line, Side }
import /src/overlap { Overlap, rounding, sliver }
import /src/page
import ./decimals { tidied }

// Each of the level `bands` lists the edges that reach into it.
pub type Fill {
  pub readonly edges: List<Side>,
  pub readonly bounds: Bounds,
  is_even_odd: Bool,
  bands: List<List<Side>>,
  band_zoom: F64,
}

// A ring that's open is filled as if it were closed. There has to be one.
pub fn Fill.new(rings: [Line], is_even_odd: Bool) -> Fill {
  var edges = List<Side>()
  for ring in rings {
    for i, from in ring { edges.push(Side { from, to: ring[(i + 1) % ring.size] }) }
  }

  // Tall edges get fewer bands, so that an edge is in about two of them on average.
  bounds = Bounds.of(rings.flatten())
  heights = edges.sum(edge => (edge.to.y - edge.from.y).abs()) / bounds.size().y
  count = (F64(edges.size) / heights).to_int_clamped(1, edges.size)
  band_zoom = F64(count) / bounds.size().y
  var fill = Fill { edges, bounds, is_even_odd, bands: List.filled(count, []), band_zoom }
  for edge in fill.edges {
    for band in fill.band(min(edge.from.y, edge.to.y))..=fill.band(max(edge.from.y, edge.to.y)) {
      fill.bands[band].push(edge)
    }
  }

  fill
}

fn Fill.band(self, y: F64) -> Size {
  ((y - @bounds.low.y) * @band_zoom).to_int_clamped(0, @bands.size - 1)
}

// A point on an edge may go either way.
pub fn Fill.has(self, point: Vec2<F64>) -> Bool {
  var winding = 0
  for Side { from, to } in @bands[@band(point.y)] {
    if (from.y <= point.y) == (to.y <= point.y) { continue }
    way = if from.y < to.y { 1 } else { -1 }
    if (to - from).cross(point - from) * F64(way) > 0 { winding += way }
  }

  if @is_even_odd { winding % 2 != 0 } else { winding != 0 }
}

// The edges that come within `reach` of the side, and some others.
pub fn Fill.edges_near(self, side: Side, reach: F64) -> List<Side> {
  box = Bounds.of([side.from, side.to]).grown(reach)
  var found = List<Side>()
  if not box.meets(@bounds) { return found }
  found.reserve(8)
  first = @band(box.low.y)
  for band in first..=@band(box.high.y) {
    for edge in @bands[band] {
      if is_beyond(edge.from.x, edge.to.x, box.low.x, box.high.x)
          or is_beyond(edge.from.y, edge.to.y, box.low.y, box.high.y) {
        continue
      }

      if band == first or band == @band(min(edge.from.y, edge.to.y)) { found.push(edge) }
    }
  }

  found
}

fn is_beyond(a: F64, b: F64, low: F64, high: F64) -> Bool {
  (a < low and b < low) or (a > high and b > high)
}

// Whether the two have the same rule, and each point of one is within `reach` of the other's.
pub fn Fill.is_like(self, other: Fill, reach: F64) -> Bool {
  @is_even_odd == other.is_even_odd
    and @edges.size == other.edges.size
    and every i in 0..@edges.size {
      (@edges[i].from - other.edges[i].from).length() <= reach
        and (@edges[i].to - other.edges[i].to).length() <= reach
    }
}

// A point of a side, and how far `along` it that is on the page.
pub data Mark { along: F64, at: Vec2<F64> }

// Following a curve with straight sides can put it this far over one that it only touches.
pub const graze = rounding / 4

// A part `is_deep` if the fill reaches more than a graze past it.
pub data CoveredPart { start: Mark, end: Mark, is_deep: Bool }

pub fn CoveredPart.whole(side: Side, zoom: F64) -> CoveredPart {
  CoveredPart {
    start: Mark { along: 0.0, at: side.from },
    end: Mark { along: side.length() * zoom, at: side.to },
    is_deep: true,
  }
}

// Where the side lies along an edge, on the page.
pub fn Fill.overlaps(self, side: Side, zoom: F64) -> List<Overlap> {
  var edges = @edges_near(side, rounding / zoom)
  for edit edge in edges { edge = Side { from: edge.from * zoom, to: edge.to * zoom } }
  overlap.along(Side { from: side.from * zoom, to: side.to * zoom }, edges)
}

// The parts of the side that have the fill on both sides of them, in order. `zoom` is the size on
// the page of one of the drawing's units. Where the side is `shared` with an edge, the fill has to
// be beyond that edge too.
pub fn Fill.over(self, side: Side, zoom: F64, shared: [Overlap] = []) -> List<CoveredPart> {
  edges = @edges_near(side, sliver / zoom)
  if edges.is_empty() and not @has(side.from) { return [] }
  marks = marks_on(side, edges, shared, zoom)
  across = ((side.to - side.from).normalize() else vec2(1.0, 0.0)).perpendicular() / zoom
  var parts = List<CoveredPart>()
  for i in 1..marks.size {
    (start, end) = (marks[i - 1], marks[i])
    middle = start.at.mix(end.at, 0.5)
    if @has_both(middle, across * (gap_at(shared, (start.along + end.along) / 2) + 2 * sliver)) {
      parts.push(CoveredPart { start, end, is_deep: @has_both(middle, across * graze) })
    }
  }

  parts
}

// Whether all of a box is filled. Any part that isn't would have a border in it, so it's enough to
// look along the box's sides, and along the edges that are inside it.
pub fn Fill.encloses(self, box: Bounds) -> Bool {
  (frame, zoom) = (Fill([box.corners().list()], false), page.zoom_for(box.size()))
  frame.edges.all(side => @is_all_over(side, zoom))
    and @edges.all(edge => frame.over(edge, zoom).all(part => {
      @is_all_over(Side { from: part.start.at, to: part.end.at }, zoom)
    }))
}

fn Fill.is_all_over(self, side: Side, zoom: F64) -> Bool {
  @over(side, zoom).sum(part => part.end.along - part.start.along) >= side.length() * zoom - sliver
}

// The most that a shared edge is from the side here, or 0 if none is shared.
fn gap_at(shared: [Overlap], along: F64) -> F64 {
  next = shared.get(shared.partition_point(each => each.last.along < along)) else return 0
  if next.first.along <= along { max(next.first.gap, next.last.gap) } else { 0 }
}

fn Fill.has_both(self, middle: Vec2<F64>, offset: Vec2<F64>) -> Bool {
  @has(middle + offset) and @has(middle - offset)
}

// The side's ends, and the points between them where an edge meets it or a shared one ends, in
// order.
fn marks_on(side: Side, edges: [Side], shared: [Overlap], zoom: F64) -> List<Mark> {
  way = side.to - side.from
  length = way.length()
  var inner = List<Mark>()
  for edge in edges {
    at = meeting(side, edge, sliver / zoom * length) else continue
    inner.push(Mark { along: (at - side.from).dot(way) / length * zoom, at })
  }

  // An end that has no gap has been met already, and more exactly.
  for end in shared.flat_map(each => [each.first, each.last].list()) {
    if end.gap > sliver {
      inner.push(Mark { along: end.along, at: side.from + way * (end.along / zoom / length) })
    }
  }

  inner.retain(mark => sliver < mark.along < length * zoom - sliver)
  inner.sort_by(mark => mark.along)
  var marks = List<Mark>()
  marks.reserve(inner.size + 2)
  marks.push(Mark { along: 0.0, at: side.from })
  for mark in inner {
    if mark.along > marks[marks.size - 1].along + sliver { marks.push(mark) }
  }

  marks.push(Mark { along: length * zoom, at: side.to })
  marks
}

// Where an edge starts on the side's straight line, or crosses it. It's worked out so that simple
// numbers give exactly the point that a parent would write, as one digit can move a dot.
fn meeting(side: Side, edge: Side, slack: F64) -> Vec2<F64>? {
  way = side.to - side.from
  (before, after) = ((edge.from - side.from).cross(way), (edge.to - side.from).cross(way))
  if before.abs() <= slack { return edge.from }
  if after.abs() <= slack or (before < 0) == (after < 0) { return none }

  ends = [side.from, side.to, edge.from, edge.to]
  var at =
    ((edge.from * after - edge.to * before) / (after - before)).map(part => tidied(part, ends))
  for Side { from, to } in [side, edge] {
    if from.x == to.x { at.x = from.x }
    if from.y == to.y { at.y = from.y }
  }

  at
}
