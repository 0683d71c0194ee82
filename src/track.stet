// An outline, with what stays the same about it whichever count is tried. A refusal can take
// thousands of layouts, and none of them should have to work these out again.
import ./geometry
import ./ink { Ink }
import ./labels
import ./outline { Outline }
import ./page { Page }
import ./tolerances { small_miss, straight }

pub data Track {
  outline: Outline,
  extent: Int,
  dots_needed: Int,        // to follow it within `small_miss`
  side_ends: List<Size>,   // where its straight sides start and end, in order
  is_cramped: List<Bool>,  // the places where the drawing leaves no room for any label
  open: List<Size>,        // the other places, in order
}

// A longer label has no room where the shortest has none.
pub fn of(line: Outline, page: Page, ink: Ink, shortest_label: Str) -> Frozen<Track> {
  points = line.points
  is_cramped = points.map(point => not labels.has_open_spot(page, ink, point, shortest_label))
  Frozen.of(Track {
    outline: line,
    extent: geometry.extent(points),
    dots_needed: outline.skeleton(points, small_miss).size - Int(line.is_loop()),
    side_ends: outline.skeleton(points, straight),
    is_cramped,
    open: List.filled_by(points.size, at => Size(at)).filter(at => not is_cramped[at]),
  })
}
