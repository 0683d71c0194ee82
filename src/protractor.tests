// Finds a drawing's corners as NOTES.md defines them, slowly, and with none of the maker's code.
import ./geometry { Point }

// The direction from the start of a path to where it first gets `reach` away.
fn heading(path: [Point], reach: F64) -> F64? {
  out = try path.find_where(p => geometry.distance(p, path[0]) >= reach)
  var near = path[out - 1].vector() - path[0].vector(), far = path[out].vector() - path[0].vector()
  for _ in 0..30 {
    half = (near + far) / 2
    if half.length() < reach { near = half } else { far = half }
  }

  far.y.atan2(far.x).to_degrees()
}

fn turn(behind: [Point], ahead: [Point], reach: F64) -> F64 {
  back = heading(behind, reach) else return 0.0
  forth = heading(ahead, reach) else return 0.0
  (180 - (back - forth).abs()).abs()
}

// The points that turn by 25 degrees over 3 mm, and aren't wobbles: they stand 1 mm out, which is a
// turn of 38.94 degrees, or they turn by 25 over 6 mm too. Each limit is raised by `margin`
// degrees.
pub fn corners(line: [Point], margin: F64) -> List<Point> {
  is_closed = line[0] == line[line.size - 1]
  path = if is_closed { line + line[1..] } else { copy line }
  backward = path.reversed()
  var found = List<Point>()
  for i, point in line {
    (behind, ahead) = (backward[line.size - 1 - i..], path[i..])
    sharpness = turn(behind, ahead, 30) - margin
    if sharpness >= 38.9424 or (sharpness >= 25 and turn(behind, ahead, 60) - margin >= 25) {
      found.push(point)
    }
  }

  found
}

test "finds a blunt corner and a spike, and not a wobble" {
  line = [
    (0, 0),
    (300, 0),
    (330, 9),
    (360, 0),
    (600, 0),
    (630, 20),
    (660, 0),
    (900, 0),
    (1200, 150),
  ]
  expect corners(line.map(((x, y)) => Point { x, y }), 0).map(p => p.x) == [630, 900]
}
