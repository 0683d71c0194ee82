// Takes out of each line what the fills of later shapes cover.
import parallel
import vectors { Vec2 }
import /src/exact { Bounds, Cut, Line, Place, side_of }
import /src/overlap { rounding, sliver }
import /src/sharing { point_size }
import ./fill { CoveredPart, Fill, graze }
import ./pile { Below, Pile, Trail }
import ./shared_edges { SharedEdges }

// A shape whose curves have been followed. An opaque fill covers the layers from index
// `covers_from` up to its own.
pub data Layer { lines: List<Line>, is_drawn: Bool, is_even_odd: Bool, covers_from: Size? }

// What's left of the lines that are drawn, in order. They're all in `whole`. `zoom` is the size on
// the page of one of the drawing's units.
pub fn uncovered(layers: [Layer], whole: Bounds, zoom: F64) -> List<Line> {
  var pile = Pile(whole, zoom)
  for index, layer in reverse layers {
    if layer.covers_from is some(first) {
      pile.add(Fill(layer.lines, layer.is_even_odd), Below { first, own: index })
    }
  }

  parallel
    .filled_by(layers.size, index => {
      Layer { lines, is_drawn, .. } = layers[index]
      if is_drawn { lines.flat_map(line => visible_pieces(pile, line, index)) } else { [] }
    })
    .flatten()
}

// What's left of a line of this layer.
fn visible_pieces(pile: Pile, line: Line, layer: Size) -> List<Line> {
  cuts = covered_stretches(pile, line, layer)
  if cuts.is_empty() { return [line] }
  var left = exact.pieces(line, cuts)
  for edit piece in left { piece.dedup() }
  left.filter(piece => not is_speck(pile, piece, layer))
}

// Whether a piece is left only by rounding, or by a hidden curve that touches a fill's edge.
fn is_speck(pile: Pile, piece: Line, layer: Size) -> Bool {
  length = exact.length(piece) * pile.zoom
  if length <= rounding or length >= point_size { return length <= rounding }
  offsets = Bounds.of([Vec2.zero()]).grown(graze / pile.zoom).corners()
  (piece + [piece[0].mix(piece[1], 0.5)]).all(
    point => offsets.any(offset => pile.hides_near_edge(point + offset, layer))
  )
}

// A covered stretch, which goes `from` and `to` these distances along its line, on the page.
data Stretch { cut: Cut, from: F64, to: F64, is_deep: Bool }

// The stretches of a line of this layer that are covered, and not just grazed, in order.
fn covered_stretches(pile: Pile, line: Line, layer: Size) -> List<Cut> {
  var stretches = List<Stretch>()
  var trail = pile.trail(layer), edges = SharedEdges(pile.zoom)
  var offset = 0.0
  for index in 0..line.size - 1 {
    parts = covered_parts(pile, line, index, edit trail, edit edges)
    for part in parts.sorted_by(each => each.start.along) {
      (from, to) = (offset + part.start.along, offset + part.end.along)
      end = Place { side: index, at: part.end.at }
      if edit stretches.last() is some(last) and from <= last.to + rounding {
        if to >= last.to {
          last.cut.end = end
          last.to = to
        }

        if part.is_deep { last.is_deep = true }
      } else {
        cut = Cut { start: Place { side: index, at: part.start.at }, end }
        stretches.push(Stretch { cut, from, to, is_deep: part.is_deep })
      }
    }

    offset += side_of(line, index).length() * pile.zoom
  }

  shortest = min(rounding, offset - sliver)
  stretches.filter(each => each.is_deep and each.to - each.from > shortest).map(each => each.cut)
}

// The parts of one side that are covered, which may overlap. They're those under any later fill,
// except where the side is shared with that fill's edge.
fn covered_parts(
  pile: Pile,
  line: Line,
  index: Size,
  edit trail: Trail,
  edit edges: SharedEdges,
) -> List<CoveredPart> {
  side = side_of(line, index)
  :fills(found) = pile.over(side, edit trail) else return [CoveredPart.whole(side, pile.zoom)]
  var parts = List<CoveredPart>()
  for under in found {
    fill = pile.fill(under.id)
    shared = edges.at(line, index, under.id, fill)
    parts.extend(if shared.is_empty() { under.parts } else { fill.over(side, pile.zoom, shared) })
  }

  parts
}
