// Finds where a line runs along the edge of a fill, as a line is shared there and not covered.
import /src/exact { Line, side_of }
import /src/overlap { Overlap, sliver }
import /src/sharing
import ./fill { Fill }

// For one line, whose sides are asked about in order. `latest` has a run for each fill, which saves
// finding it again for each of its sides.
pub type SharedEdges { zoom: F64, latest: Map<Size, EdgeRun> = Map() }

pub fn SharedEdges.new(zoom: F64) -> SharedEdges { SharedEdges { zoom } }

// What the side at this index shares with the fill that has this id.
pub fn SharedEdges.at(edit self, line: Line, index: Size, id: Size, fill: Fill) -> List<Overlap> {
  if @latest.get(id)?.reaches(index) != true { @latest[id] = EdgeRun(line, index, fill, @zoom) }
  run = @latest[id]
  run.shared[index - run.first]
}

// Sides in a row that lie near a fill's edge, from index `first`, with what each shares with it. It
// takes all of them to tell sharing from a crossing or a touch.
data EdgeRun { first: Size, shared: List<List<Overlap>> }

// The run that has this side in it.
fn EdgeRun.new(line: Line, index: Size, fill: Fill, zoom: F64) -> EdgeRun {
  var found = List<List<Overlap>>(), first = index
  here = fill.overlaps(side_of(line, index), zoom)
  if here.is_empty() { return EdgeRun { first, shared: [[]] } }
  while first > 0 and near_edge(line, first - 1, fill, zoom) is some(overlaps) {
    found.push(overlaps)
    first -= 1
  }

  found.reverse()
  found.push(here)
  while first + found.size < line.size - 1
      and near_edge(line, first + found.size, fill, zoom) is some(overlaps) {
    found.push(overlaps)
  }

  points = line[first..first + found.size + 1].map(point => point * zoom)
  EdgeRun { first, shared: sharing.shared_overlaps(points, found) }
}

fn EdgeRun.reaches(self, index: Size) -> Bool { index < @first + @shared.size }

// A side's overlaps, or none if it ends a run. A point that's given twice doesn't.
fn near_edge(line: Line, index: Size, fill: Fill, zoom: F64) -> List<Overlap>? {
  side = side_of(line, index)
  overlaps = fill.overlaps(side, zoom)
  if overlaps.is_empty() and side.length() * zoom > sliver { none } else { overlaps }
}
