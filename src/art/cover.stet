// Takes out of each line what the fills of later shapes cover.
import vectors { Vec2, vec2 }
import /src/geometry { mm }
import /src/grid { Grid, Side }
import /src/overlap { rounding }
import /src/page { Page }
import /src/sharing
import ./curves { Bounds }
import ./fill { Fill, Mark, Span }

pub type Line = List<Vec2<F64>>

// An opaque fill. It covers the shapes from index `first` up to its own.
pub data Cover { is_even_odd: Bool, first: Size }

// A shape whose curves have been followed.
pub data Layer { lines: List<Line>, is_drawn: Bool, cover: Cover? }

// What's left of the lines that are drawn, in order. They're all in `whole`. `zoom` is the size on
// the page of one of the drawing's units.
pub fn uncovered(layers: [Layer], whole: Bounds, zoom: F64) -> List<Line> {
  var above = Above(whole, zoom), left = layers.map(_ => List<Line>())
  for index, layer in reverse layers {
    if layer.is_drawn {
      left[index] = layer.lines.flat_map(line => pieces(line, above.cuts(line, index), zoom))
    }

    if layer.cover is some(cover) { above.add(layer.lines, cover) }
  }

  left.flatten()
}

// The fills that are above the layer that's being cut, each with the first layer that it covers.
// The `grid` lists those that have an edge near each cell. Most cells are soon deep under some
// fill, and then `hidden_from` has the first layer that can't be seen there.
type Above {
  zoom: F64,
  fills: List<(Fill, Size)> = [],
  grid: Grid,
  hidden_from: List<Int>,
  corner: Vec2<F64>,
  grid_zoom: F64,
}

fn Above.new(whole: Bounds, zoom: F64) -> Above {
  grid = Grid(:portrait, 2 * mm)
  hidden_from = List.filled(grid.cell_count(), Int.max_value())
  grid_zoom = min(F64(Page.portrait.width) / whole.size().max_abs_component(), zoom)
  Above { zoom, grid, hidden_from, corner: whole.low, grid_zoom }
}

fn Above.on_grid(self, side: Side) -> Side {
  Side { from: (side.from - @corner) * @grid_zoom, to: (side.to - @corner) * @grid_zoom }
}

fn Above.add(edit self, rings: [Line], cover: Cover) {
  (id, fill) = (@fills.size, Fill(rings, cover.is_even_odd))
  for edge in fill.edges { @grid.add(id, @on_grid(edge), 2 * rounding) }
  for cell in @grid.cells_around(@on_grid(Side { from: fill.bounds.low, to: fill.bounds.high })) {
    if @hidden_from[cell] > cover.first
        and @grid.ids(cell).last() != id
        and fill.has(@grid.middle(cell) / @grid_zoom + @corner) {
      @hidden_from[cell] = cover.first
    }
  }

  @fills.push((fill, cover.first))
}

// A point on the side that starts at index `side`. It's `along` the whole line, on the page.
data Place { side: Size, along: F64, at: Vec2<F64> }

data Cut { start: Place, end: Place }

// The stretches of a line of this layer that are covered, in order.
fn Above.cuts(self, line: Line, layer: Size) -> List<Cut> {
  var cuts = List<Cut>(), offset = 0.0
  for index in 0..line.size - 1 {
    side = Side { from: line[index], to: line[index + 1] }
    for span in @spans(side, layer).sorted_by(each => each.start.along) {
      start = Place { side: index, along: offset + span.start.along, at: span.start.at }
      end = Place { side: index, along: offset + span.end.along, at: span.end.at }
      if edit cuts.last() is some(last) and start.along <= last.end.along + rounding {
        if end.along >= last.end.along { last.end = end }
      } else {
        cuts.push(Cut { start, end })
      }
    }

    offset += (side.to - side.from).length() * @zoom
  }

  cuts
}

// The parts of a side that are covered, which may overlap.
fn Above.spans(self, side: Side, layer: Size) -> List<Span> {
  whole = Span {
    start: Mark { along: 0.0, at: side.from },
    end: Mark { along: (side.to - side.from).length() * @zoom, at: side.to },
  }

  cells = @grid.cells_along(@on_grid(side), 0)
  if cells.all(cell => @hidden_from[cell] <= layer) { return [whole] }

  var spans = List<Span>(), seen = Set<Size>()
  for cell in cells {
    for id in @grid.ids(cell) {
      (fill, first) = @fills[id]
      if first > layer or not seen.add(id) { continue }
      found = fill.over(side, @zoom)
      if found == [whole] { return found }
      spans.extend(found)
    }
  }

  spans
}

// What's left of a line between its cuts.
fn pieces(line: Line, cuts: [Cut], zoom: F64) -> List<Line> {
  if cuts.is_empty() { return [line] }
  var left = List<Line>(), from = line[0], next = 1
  for Cut { start, end } in cuts {
    left.push([from] + line[next..start.side + 1] + [start.at])
    from = end.at
    next = end.side + 1
  }

  left.push([from] + line[next..])
  for edit piece in left { piece.dedup() }
  left.filter(piece => sharing.length(piece) * zoom > rounding)
}
