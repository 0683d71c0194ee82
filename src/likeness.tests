// Lays a key over its drawing, with none of the code that chose the dots.
import ./geometry { Point, distance, distance_squared }
import ./joining
import ./page { Picture }
import ./protractor
import ./reader { Sheet, is_near, missed, segments }
import ./shapes { at }

// A line's own points, and more between them, so that they're about 1 mm apart or closer.
fn finely(line: [Point]) -> List<Point> {
  var points: List<Point> = [line[0]]
  for (from, to) in segments(line) { geometry.walk(from, to, 10, point => points.push(point)) }
  points
}

// One way along a line. It goes twice around a loop, so that a `lap` can start anywhere.
data Track { points: List<Point>, lap: Size }

fn tracks(lines: [List<Point>]) -> List<Track> {
  lines.flat_map(line => {
    once = finely(line)
    points = if distance(line[0], line[line.size - 1]) <= 10 { once + once } else { copy once }
    [Track { points, lap: once.size }, Track { points: points.reversed(), lap: once.size }]
  })
}

// The positions where it passes a dot. A line that meets itself may do so more than once.
fn Track.visits(self, dot: Point) -> List<Size> {
  gaps = @points.map(point => distance_squared(point, dot))
  List.filled_by(gaps.size, i => Size(i)).filter(i => {
    gaps[i] <= 8 * 8
      and gaps[i] <= gaps[max(i - 1, 0)]
      and gaps[i] <= gaps[min(i + 1, gaps.size - 1)]
  })
}

// The stretches that go from a run's first dot to its last, and pass the others in order.
fn Track.stretches(self, run: [Point]) -> List<List<Point>> {
  @visits(run[0]).flat_map(start => {
    var ends: List<Size> = [start]
    for dot in run[1..] {
      reached = ends.first() else break
      ends = @visits(dot).filter(end => reached < end <= start + @lap)
    }

    ends.map(end => copy @points[start..end + 1])
  })
}

// The dots that are joined without lifting the pencil.
fn runs(key: Sheet) -> List<List<Point>> {
  var found = List<List<Point>>()
  for (from, to) in key.drawn {
    if found.last()?.last() != from { found.push([from]) }
    found[found.size - 1].push(to)
  }

  found
}

pub data Differences {
  left_out: List<Point> = [],          // in the drawing, but neither printed nor along a run
  added: List<Point> = [],             // printed, but not in the drawing
  false_runs: List<List<Point>> = [],  // not in the order of any one line
}

pub fn differences(lines: [List<Point>], key: Sheet) -> Differences {
  drawing = Set.of(lines.flat_map(line => finely(line)))
  printed = Set.of(key.printed.flat_map(((from, to)) => finely([from, to])))
  ways = tracks(lines)
  var followed = Set<Point>(), false_runs = List<List<Point>>()
  for run in runs(key) {
    stretches = ways.flat_map(way => way.stretches(run))
    if stretches.is_empty() { false_runs.push(run) }
    for stretch in stretches { followed.extend(stretch) }
  }

  sides = lines.flat_map(line => segments(line))
  Differences {
    left_out: drawing
      .difference(followed)
      .difference(printed)
      .keys()
      .filter(point => not is_near(point, key.printed, 10)),
    added: printed.difference(drawing).keys().filter(point => not is_near(point, sides, 10)),
    false_runs,
  }
}

// How many dots it takes to follow these lines within 2 mm, by always jumping as far as that
// allows.
pub fn dots_by_hand(lines: [List<Point>]) -> Int {
  lines.sum(line => {
    var dots = 2, from = 0
    for to in 2..line.size {
      if line[from..to].all(point => is_near(point, [(line[from], line[to])], 20)) { continue }
      dots += 1
      from = to - 1
    }

    dots
  })
}

// The parts of the drawing that are farther than `reach` from every line of the key.
pub fn strays(lines: [List<Point>], key: Sheet, reach: F64) -> List<Point> {
  inked = key.drawn + key.printed
  lines.flat_map(line => finely(line)).filter(point => not is_near(point, inked, reach))
}

// The shape is said to be lost just when it is. The margins allow for this measuring at every
// millimeter, and for a turn that's at the limit. Ends that all but meet may make a corner too.
pub fn check_loss(picture: Picture, key: Sheet, is_lost: Bool) {
  lines = joining.join(picture.lines)
  if is_lost {
    closed = lines
      .filter(line => distance(line[0], line[line.size - 1]) <= 10)
      .map(line => line + [line[0]])
    corners = (lines + closed).flat_map(line => protractor.corners(line, -0.01))
    expect missed(corners, key) != [] or strays(lines, key, 54) != []
  } else {
    expect missed(lines.flat_map(line => protractor.corners(line, 0.01)), key) == []
    expect strays(lines, key, 61) == []
  }
}

fn key_of(run: [(Int, Int)], printed: [(Int, Int)]) -> Sheet {
  drawn = copy segments(shapes.line(run))[1..]
  Sheet { dots: [], words: [], printed: segments(shapes.line(printed)), drawn, instructions: [] }
}

test "notices a side that's left out, a line that's added, and dots that are out of order" {
  square: List<List<Point>> = [shapes.line([(0, 0), (40, 0), (40, 40), (0, 40), (0, 0)])]
  (around, closing) = ([(40, 0), (0, 0), (0, 40), (40, 40)], [(40, 40), (40, 0)])
  expect differences(square, key_of(around, closing)) == Differences {}
  expect differences(square, key_of(around, [])).left_out.has(at(40, 20))
  expect differences(square, key_of(around, [(0, 20), (40, 20), (40, 0)])).added.has(at(20, 20))
  crossed = [(40, 0), (0, 40), (0, 0), (40, 40)]
  expect differences(square, key_of(crossed, closing)).false_runs == [shapes.line(crossed)]
}

test "a side strays where the pencil cuts its corner" {
  roof: List<List<Point>> = [shapes.line([(0, 0), (20, 0), (40, 0), (40, 40)])]
  expect dots_by_hand(roof) == 3
  expect strays(roof, key_of([(0, 0), (40, 0), (40, 40)], []), 1) == []
  expect strays(roof, key_of([(0, 0), (40, 40)], []), 280) == [at(40, 0)]
}
