// Joins lines that meet end to end. A shape that's given a side at a time then needs no pencil
// lifts, and its short sides aren't taken for details.
import ./geometry { Point }

pub fn join(lines: [List<Point>]) -> List<List<Point>> {
  var loose = LooseLines(lines), joined = List<List<Point>>()
  for index, line in lines {
    if loose.is_used[index] { continue }
    loose.is_used[index] = true
    var chain = line

    // It grows at one end and then at the other, and finishes facing the way that it began.
    for _ in 0..2 {
      while not is_closed(chain) {
        next = lines[loose.take_at(chain[chain.size - 1]) else break]
        chain.extend(
          if next[0] == chain[chain.size - 1] { copy next[1..] } else { next.reversed()[1..] }
        )
      }

      chain.reverse()
    }

    joined.push(chain)
  }

  joined
}

fn is_closed(line: [Point]) -> Bool { line[0] == line[line.size - 1] }

// `by_end` has the lines that end at each point, with the earliest last. Loops have no ends.
type LooseLines { by_end: Map<Point, List<Size>>, is_used: List<Bool> }

fn LooseLines.new(lines: [List<Point>]) -> LooseLines {
  var by_end = Map<Point, List<Size>>()
  for index, line in reverse lines {
    if is_closed(line) { continue }
    for end in [line[0], line[line.size - 1]] { by_end.get_or_insert(end, []).push(index) }
  }

  LooseLines { by_end, is_used: List.filled(lines.size, false) }
}

// Uses up the earliest unused line that ends here.
fn LooseLines.take_at(edit self, end: Point) -> Size? {
  edit waiting = try @by_end.get(end)
  while waiting.pop() is some(index) {
    if not replace(edit @is_used[index], true) { return index }
  }

  none
}
