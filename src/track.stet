// An outline, with what stays the same about it whichever count is tried. A refusal can take
// thousands of layouts, and none of them should have to work these out again.
import ./geometry { mm }
import ./ink { Ink }
import ./labels
import ./outline { Outline }
import ./page { Page }

// A pencil line that stays this close to the drawing still looks like it.
pub const likeness = 3.0 * F64(mm)

// Rounding can put the points of a straight side this far from it.
const straight = 2.0

pub data Track {
  outline: Frozen<Outline>,
  extent: Int,
  dots_needed: Int,        // to follow it within `likeness`
  side_ends: List<Size>,   // where its straight sides start and end, in order
  is_cramped: List<Bool>,  // the places where the drawing leaves no room for any label
  open: List<Size>,        // the other places, in order
}

// A longer label has no room where the shortest has none.
pub fn of(line: Outline, page: Page, ink: Ink, shortest_label: Str) -> Frozen<Track> {
  points = line.points
  is_cramped = points.map(point => not labels.has_open_spot(page, ink, point, shortest_label))
  Frozen.of(Track {
    outline: Frozen.of(line),
    extent: geometry.extent(points),
    dots_needed: outline.skeleton(points, likeness).size - Int(line.is_loop()),
    side_ends: outline.skeleton(points, straight),
    is_cramped,
    open: List.filled_by(points.size, at => Size(at)).filter(at => not is_cramped[at]),
  })
}
