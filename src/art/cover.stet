// Takes out of each line what the fills of later shapes cover.
import parallel
import vectors { Vec2, vec2 }
import /src/exact { Bounds, Cut, Line, Place, Side, side_of }
import /src/geometry { mm }
import /src/grid { Grid }
import /src/overlap { Overlap, rounding, sliver }
import /src/page { Page }
import /src/sharing { point_size }
import ./fill { Fill, Mark, CoveredPart, graze }

// A shape whose curves have been followed. An opaque fill covers the layers from index
// `covers_from` up to its own.
pub data Layer { lines: List<Line>, is_drawn: Bool, is_even_odd: Bool, covers_from: Size? }

// A side that's this far from an edge on the page surely doesn't meet it.
const touch = 1000 * sliver

// What's left of the lines that are drawn, in order. They're all in `whole`. `zoom` is the size on
// the page of one of the drawing's units.
pub fn uncovered(layers: [Layer], whole: Bounds, zoom: F64) -> List<Line> {
  var above = Above(whole, zoom)
  for index, layer in reverse layers {
    if layer.covers_from is some(first) {
      above.add(layer.lines, layer.is_even_odd, Below { first, own: index })
    }
  }

  parallel
    .filled_by(layers.size, index => {
      Layer { lines, is_drawn, .. } = layers[index]
      if is_drawn { lines.flat_map(line => above.leaves(line, index)) } else { [] }
    })
    .flatten()
}

// The layers from `first` up to a fill's `own`, which are those that it covers.
data Below { first: Size, own: Size }

fn Below.has(self, layer: Size) -> Bool { @first <= layer < @own }

// The fills, from the top down. The `grid` lists those that have an edge near each cell, and
// `edge_grid` lists the `edges` themselves, each of which has its fill's index. Most cells are
// soon deep under some fill, and `hidden` has the layers that can't be seen in each.
type Above {
  zoom: F64,
  fills: List<(Fill, Below)> = [],
  edges: List<(Side, Size)> = [],
  grid: Grid,
  edge_grid: Grid,
  hidden: List<List<Below>>,
  corner: Vec2<F64>,
  grid_zoom: F64,
}

fn Above.new(whole: Bounds, zoom: F64) -> Above {
  grid = Grid(:portrait, mm)
  hidden = List.filled(grid.cell_count(), List<Below>())
  grid_zoom = min(F64(Page.portrait.width) / whole.size().max_abs_component(), zoom)
  Above { zoom, grid, edge_grid: grid, hidden, corner: whole.low, grid_zoom }
}

fn Above.on_grid(self, side: Side) -> Side {
  Side { from: (side.from - @corner) * @grid_zoom, to: (side.to - @corner) * @grid_zoom }
}

fn Above.add(edit self, rings: [Line], is_even_odd: Bool, below: Below) {
  (id, fill) = (@fills.size, Fill(rings, is_even_odd))

  // A pile of copies, or the steps of a blend, would each be compared with all the others. One
  // that's within a graze of another has no more to cover.
  if @any_near(rings[0][0], below.first, other => other.is_like(fill, graze / @zoom)) { return }
  for edge in fill.edges {
    @grid.add(id, @on_grid(edge), rounding + sliver)
    @edge_grid.add(@edges.size, @on_grid(edge), touch)
    @edges.push((edge, id))
  }

  diagonal = @on_grid(Side { from: fill.bounds.low, to: fill.bounds.high })
  for cell in @grid.cells_in(Bounds { low: diagonal.from, high: diagonal.to }) {
    if (@hidden[cell].last()?.first else Int.max_value()) > below.first
        and @grid.ids(cell).last() != id
        and fill.has(@grid.middle(cell) / @grid_zoom + @corner) {
      @hidden[cell].push(below)
    }
  }

  @fills.push((fill, below))
}

// A covered stretch, which goes `from` and `to` these distances along its line, on the page.
data Stretch { cut: Cut, from: F64, to: F64, is_deep: Bool }

// What's left of a line of this layer.
fn Above.leaves(self, line: Line, layer: Size) -> List<Line> {
  cuts = @cuts(line, layer)
  if cuts.is_empty() { return [line] }
  var left = exact.pieces(line, cuts)
  for edit piece in left { piece.dedup() }
  left.filter(piece => not @is_speck(piece, layer))
}

// Whether a piece is left only by rounding, or by a hidden curve that touches a fill's edge.
fn Above.is_speck(self, piece: Line, layer: Size) -> Bool {
  length = exact.length(piece) * @zoom
  if length <= rounding or length >= point_size { return length <= rounding }
  offsets = Bounds.of([Vec2.zero()]).grown(graze / @zoom).corners()
  (piece + [piece[0].mix(piece[1], 0.5)]).all(
    point => offsets.any(offset => @hides(point + offset, layer))
  )
}

fn Above.hides(self, point: Vec2<F64>, layer: Size) -> Bool {
  @any_near(point, layer, fill => fill.has(point))
}

// Whether any fill passes the test, of those that cover this layer and have an edge near the point.
fn Above.any_near(self, point: Vec2<F64>, layer: Size, passes: fn(Fill) -> Bool) -> Bool {
  @grid.at((point - @corner) * @grid_zoom)
    .any(id => @fills[id].1.has(layer) and passes(@fills[id].0))
}

// The stretches of a line of this layer that are covered, and not just grazed, in order.
fn Above.cuts(self, line: Line, layer: Size) -> List<Cut> {
  var stretches = List<Stretch>()
  var trail = Trail { above: @fills.partition_point(((_, below)) => below.own > layer) }
  var offset = 0.0
  for index in 0..line.size - 1 {
    for span in @spans(line, index, layer, edit trail).sorted_by(each => each.start.along) {
      (from, to) = (offset + span.start.along, offset + span.end.along)
      end = Place { side: index, at: span.end.at }
      if edit stretches.last() is some(last) and from <= last.to + rounding {
        if to >= last.to {
          last.cut.end = end
          last.to = to
        }

        if span.is_deep { last.is_deep = true }
      } else {
        cut = Cut { start: Place { side: index, at: span.start.at }, end }
        stretches.push(Stretch { cut, from, to, is_deep: span.is_deep })
      }
    }

    offset += side_of(line, index).length() * @zoom
  }

  shortest = min(rounding, offset - sliver)
  stretches.filter(each => each.is_deep and each.to - each.from > shortest).map(each => each.cut)
}

// What's known as a line is followed. This many fills are `above` it. `over_end` has the fills that
// are over the last one's end, if they were all found. `runs` has the latest for each fill, which
// saves finding it again for each of its sides.
data Trail { above: Size, over_end: List<Size>? = none, runs: Map<Size, Run> = Map() }

// The parts of one side that are covered, which may overlap.
fn Above.spans(self, line: Line, index: Size, layer: Size, edit trail: Trail) -> List<CoveredPart> {
  side = side_of(line, index)
  whole = CoveredPart {
    start: Mark { along: 0.0, at: side.from },
    end: Mark { along: side.length() * @zoom, at: side.to },
    is_deep: true,
  }

  over_start = trail.over_end.take()
  cells = @grid.cells_along(@on_grid(side), 0)
  if cells.all(cell => @hidden[cell].any(below => below.has(layer))) { return [whole] }

  // A side can only be under a fill that it starts under, or whose edge it meets.
  var ids = if over_start is some(known) {
    known + @fills_met(side, cells, trail.above)
  } else {
    @fills_near(cells, trail.above)
  }

  // In a pile, one of the nearest layers is likely to cover all of the side.
  ids.sort_by_int(id => -id)
  ids.dedup()

  var partial = List<(Size, List<CoveredPart>)>()
  for id in ids {
    (fill, below) = @fills[id]
    if not below.has(layer) { continue }
    found = fill.over(side, @zoom)
    if found == [whole] and fill.overlaps(side, @zoom).is_empty() { return found }
    if not found.is_empty() { partial.push((id, found)) }
  }

  trail.over_end = partial.filter_map(((id, found)) => if found[found.size - 1].end.at == side.to {
    id
  } else {
    none
  })

  // Finding what's shared is slow, so it waits until no fill has simply covered the side.
  var spans = List<CoveredPart>()
  for (id, found) in partial {
    fill = @fills[id].0
    if trail.runs.get(id)?.reaches(index) != true { trail.runs[id] = Run(line, index, fill, @zoom) }
    shared = trail.runs[id].shared[index - trail.runs[id].first]
    spans.extend(if shared.is_empty() { found } else { fill.over(side, @zoom, shared) })
  }

  spans
}

// Those of the first `count` fills that have an edge near the cells.
fn Above.fills_near(self, cells: [Size], count: Size) -> List<Size> {
  var near = List<Size>()
  for cell in cells {
    ids = @grid.ids(cell)
    near.extend(ids[..ids.partition_point(id => id < count)])
  }

  near
}

// Of those, the ones that have an edge that meets the side, and some others.
fn Above.fills_met(self, side: Side, cells: [Size], count: Size) -> List<Size> {
  var met = List<Size>()
  way = side.to - side.from
  reach = touch / @zoom
  slack = reach * way.length()
  box = Bounds.of([side.from, side.to]).grown(reach)
  for cell in cells {
    for at in @edge_grid.ids(cell) {
      (edge, id) = @edges[at]
      if id >= count { break }
      (before, after) = ((edge.from - side.from).cross(way), (edge.to - side.from).cross(way))
      if (before > slack and after > slack) or (before < -slack and after < -slack) { continue }
      if Bounds.of([edge.from, edge.to]).meets(box) { met.push(id) }
    }
  }

  met
}

// Sides in a row that lie near a fill's edge, from index `first`, with what each shares with it. It
// takes all of them to tell sharing from a crossing or a touch.
data Run { first: Size, shared: List<List<Overlap>> }

// The run that has this side in it.
fn Run.new(line: Line, index: Size, fill: Fill, zoom: F64) -> Run {
  var found = List<List<Overlap>>(), first = index
  here = fill.overlaps(side_of(line, index), zoom)
  if here.is_empty() { return Run { first, shared: [[]] } }
  while first > 0 and near_edge(line, first - 1, fill, zoom) is some(overlaps) {
    found.push(overlaps)
    first -= 1
  }

  found.reverse()
  found.push(here)
  while first + found.size < line.size - 1
      and near_edge(line, first + found.size, fill, zoom) is some(overlaps) {
    found.push(overlaps)
  }

  points = line[first..first + found.size + 1].map(point => point * zoom)
  Run { first, shared: sharing.shared_overlaps(points, found) }
}

fn Run.reaches(self, index: Size) -> Bool { index < @first + @shared.size }

// A side's overlaps, or none if it ends a run. A point that's given twice doesn't.
fn near_edge(line: Line, index: Size, fill: Fill, zoom: F64) -> List<Overlap>? {
  side = side_of(line, index)
  overlaps = fill.overlaps(side, zoom)
  if overlaps.is_empty() and side.length() * zoom > sliver { none } else { overlaps }
}
