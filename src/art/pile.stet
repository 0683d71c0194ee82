// Finds the fills that lie over a side of a line. A pile can have thousands, so most of this module
// is shortcuts that spare asking them all.
import vectors { Vec2 }
import /src/exact { Bounds, Side }
import /src/geometry { mm }
import /src/grid { Grid }
import /src/overlap { rounding, sliver }
import /src/page { Page }
import ./fill { CoveredPart, Fill, graze }

// A side that's this far from an edge on the page surely doesn't meet it.
const touch = 1000 * sliver

// The layers from `first` up to a fill's `own`, which are those that it covers.
pub data Below { first: Size, own: Size }

fn Below.has(self, layer: Size) -> Bool { @first <= layer < @own }

// The `fills` are from the top down, and a fill's id is its index. Each of the `edges` has its
// fill's id. The last three fields have the same cells, and each serves one shortcut.
pub type Pile {
  pub readonly zoom: F64,
  fills: List<(Fill, Below)> = [],
  edges: List<(Side, Size)> = [],
  corner: Vec2<F64>,
  grid_zoom: F64,
  fill_grid: Grid,            // the fills that have an edge near each cell
  edge_grid: Grid,            // the edges themselves
  buried: List<List<Below>>,  // the layers that are deep under some fill in each cell
}

// The lines are all in `whole`. `zoom` is the size on the page of one of the drawing's units.
pub fn Pile.new(whole: Bounds, zoom: F64) -> Pile {
  grid = Grid(:portrait, mm)
  buried = List.filled(grid.cell_count(), List<Below>())
  grid_zoom = min(F64(Page.portrait.width) / whole.size().max_abs_component(), zoom)
  Pile { zoom, corner: whole.low, grid_zoom, fill_grid: grid, edge_grid: grid, buried }
}

fn Pile.on_grid(self, point: Vec2<F64>) -> Vec2<F64> { (point - @corner) * @grid_zoom }

fn Pile.side_on_grid(self, side: Side) -> Side {
  Side { from: @on_grid(side.from), to: @on_grid(side.to) }
}

// Adds a fill under those that are there.
pub fn Pile.add(edit self, take fill: Fill, below: Below) {
  // A pile of copies, or the steps of a blend, would each be compared with all the others. One
  // that's within a graze of another has no more to cover.
  if @any_near(fill.edges[0].from, below.first, other => other.is_like(fill, graze / @zoom)) {
    return
  }

  id = @fills.size
  for edge in fill.edges {
    @fill_grid.add(id, @side_on_grid(edge), rounding + sliver)
    @edge_grid.add(@edges.size, @side_on_grid(edge), touch)
    @edges.push((edge, id))
  }

  box = Bounds { low: @on_grid(fill.bounds.low), high: @on_grid(fill.bounds.high) }
  for cell in @fill_grid.cells_in(box) {
    if (@buried[cell].last()?.first else Int.max_value()) > below.first
        and @fill_grid.ids(cell).last() != id
        and fill.has(@fill_grid.middle(cell) / @grid_zoom + @corner) {
      @buried[cell].push(below)
    }
  }

  @fills.push((fill, below))
}

pub fn Pile.fill(self, id: Size) -> read Fill { @fills[id].0 }

// Whether a point of this layer is under a fill that has an edge near it.
pub fn Pile.hides_near_edge(self, point: Vec2<F64>, layer: Size) -> Bool {
  @any_near(point, layer, fill => fill.has(point))
}

// Whether any fill passes the test, of those that cover this layer and have an edge near the point.
fn Pile.any_near(self, point: Vec2<F64>, layer: Size, passes: fn(Fill) -> Bool) -> Bool {
  @fill_grid.at(@on_grid(point)).any(id => @fills[id].1.has(layer) and passes(@fills[id].0))
}

// What's known as a line of this `layer` is followed. This many fills are `above` it. `over_end`
// has the fills that are over the last side's end, if they were all found.
pub type Trail { layer: Size, above: Size, over_end: List<Size>? = none }

pub fn Pile.trail(self, layer: Size) -> Trail {
  Trail { layer, above: @fills.partition_point(((_, below)) => below.own > layer) }
}

// The parts of a side that are under the fill with this id.
pub data Under { id: Size, parts: List<CoveredPart> }

// A side is `hidden` if it's surely covered from end to end, with no edge that it could share. That
// spares the slow search for what's shared.
pub type Overhead = hidden | fills(List<Under>)

// What lies over the next side of the trail's line.
pub fn Pile.over(self, side: Side, edit trail: Trail) -> Overhead {
  over_start = trail.over_end.take()
  cells = @fill_grid.cells_along(@side_on_grid(side), 0)
  if @is_buried(cells, trail.layer) { return :hidden }

  whole = CoveredPart.whole(side, @zoom)
  var found = List<Under>()
  for id in @candidates(side, cells, over_start, trail.above) {
    (fill, below) = @fills[id]
    if not below.has(trail.layer) { continue }
    parts = fill.over(side, @zoom)
    if parts == [whole] and fill.overlaps(side, @zoom).is_empty() { return :hidden }
    if not parts.is_empty() { found.push(Under { id, parts }) }
  }

  trail.over_end = found.filter_map(under => {
    if under.parts[under.parts.size - 1].end.at == side.to { under.id } else { none }
  })

  :fills(found)
}

// Most cells are soon deep under some fill, and then none has to be asked.
fn Pile.is_buried(self, cells: [Size], layer: Size) -> Bool {
  cells.all(cell => @buried[cell].any(below => below.has(layer)))
}

// The fills to ask about a side in these cells, of the first `count`. It can only be under one that
// it starts under, or whose edge it meets.
fn Pile.candidates(
  self,
  side: Side,
  cells: [Size],
  over_start: List<Size>?,
  count: Size,
) -> List<Size> {
  var ids = if over_start is some(known) {
    known + @fills_met(side, cells, count)
  } else {
    @fills_near(cells, count)
  }

  // In a pile, one of the nearest layers is likely to cover all of the side.
  ids.sort_by_int(id => -id)
  ids.dedup()
  ids
}

// Those of the first `count` fills that have an edge near the cells.
fn Pile.fills_near(self, cells: [Size], count: Size) -> List<Size> {
  var near = List<Size>()
  for cell in cells {
    ids = @fill_grid.ids(cell)
    near.extend(ids[..ids.partition_point(id => id < count)])
  }

  near
}

// Of those, the ones that have an edge that meets the side, and some others.
fn Pile.fills_met(self, side: Side, cells: [Size], count: Size) -> List<Size> {
  var met = List<Size>()
  way = side.to - side.from
  reach = touch / @zoom
  slack = reach * way.length()
  box = Bounds.of([side.from, side.to]).grown(reach)
  for cell in cells {
    for at in @edge_grid.ids(cell) {
      (edge, id) = @edges[at]
      if id >= count { break }
      (before, after) = ((edge.from - side.from).cross(way), (edge.to - side.from).cross(way))
      if (before > slack and after > slack) or (before < -slack and after < -slack) { continue }
      if Bounds.of([edge.from, edge.to]).meets(box) { met.push(id) }
    }
  }

  met
}
