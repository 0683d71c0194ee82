// The lines of a key, drawn or printed, in boxes that spare a search most of their sides.
import vectors { Vec2 }
import ./exact { Side }
import ./geometry { Point, Rect }

// The sides in a piece, and the pieces in a bundle.
const batch = 16

data Piece { points: [Point], box: Rect }

// Each of the `bundles` is the box around a batch of `pieces`.
pub type Key { pieces: List<Piece>, bundles: List<Rect> }

// Each line has one point or more.
pub fn Key.new(lines: [[Point]]) -> Key {
  var pieces = List<Piece>()
  for line in lines {
    for first in 0..max(line.size - 1, 1) by batch {
      points = line[first..min(first + batch + 1, line.size)]
      pieces.push(Piece { points, box: geometry.bounds(points) })
    }
  }

  var bundles = List<Rect>()
  for at, piece in pieces {
    if at % batch == 0 { bundles.push(piece.box) }
    bundles[at / batch] = bundles[at / batch].joined(piece.box)
  }

  Key { pieces, bundles }
}

// Whether one side of the key is within `reach` of both points, and so of all that's between them.
pub fn Key.passes(self, a: Vec2<F64>, b: Vec2<F64>, reach: F64) -> Bool {
  for at, bundle in @bundles {
    if not is_near(bundle, a, reach) { continue }
    for piece in @pieces[at * batch..].first_items(batch) {
      if is_near(piece.box, a, reach) and piece.passes(a, b, reach) { return true }
    }
  }

  false
}

fn is_near(box: Rect, point: Vec2<F64>, reach: F64) -> Bool {
  F64(box.left) - reach <= point.x <= F64(box.right) + reach
    and F64(box.top) - reach <= point.y <= F64(box.bottom) + reach
}

fn Piece.passes(self, a: Vec2<F64>, b: Vec2<F64>, reach: F64) -> Bool {
  for i, point in @points {
    side = Side { from: @points[max(i - 1, 0)].vector(), to: point.vector() }
    if side.distance_to(a) <= reach and side.distance_to(b) <= reach { return true }
  }

  false
}
