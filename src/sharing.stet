// Leaves out what a drawing has more than once. Otherwise the child would draw it twice.
import ./geometry { Point }
import ./page { Picture, Sketch }

pub fn draw_once(sketch: Sketch) -> Picture {
  whole = sketch.rounded()
  Picture { ..whole, lines: without_repeats(whole.lines).map(index => whole.lines[index]) }
}

// The indexes of all but the lines that only go over what others have drawn, as drawing programs
// often do for a shape's fill and its border. Lines with more points are taken first, so a shape is
// kept and its loose sides are dropped.
fn without_repeats(lines: [List<Point>]) -> List<Size> {
  indexes = List.filled_by(lines.size, index => Size(index))
  var seen = Set<(Point, Point)>(), kept = List<Size>()
  for index in indexes.sorted_by(each => -lines[each].size) {
    line = lines[index]
    seen_before = seen.size
    for at, point in line {
      seen.add((point, point))  // A lone point on another line is a repeat too.
      if at > 0 { seen.extend([(line[at - 1], point), (point, line[at - 1])]) }
    }

    if seen.size > seen_before { kept.push(index) }
  }

  kept.sorted()
}
