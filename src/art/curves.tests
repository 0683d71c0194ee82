import random

// How far a point is from a line of two points or more.
pub fn distance_to_line(point: Vec2<F64>, line: [Vec2<F64>]) -> F64 {
  var least = F64.infinity()
  for i in 1..line.size {
    least = min(least, Side { from: line[i - 1], to: line[i] }.distance_to(point))
  }

  least
}

pub fn within(tolerance: F64) -> Precision {
  Precision { fine: tolerance, coarse: tolerance, window: Bounds.of([Vec2.zero()]) }
}

// Checks the points and the box against a curve that's worked out by its formula.
fn check_follows(subpath: Subpath, formula: fn(F64) -> Vec2<F64>) {
  (line, truth) = (subpath.flatten(within(0.05)), List.filled_by(501, i => formula(F64(i) / 500)))
  expect truth.all(point => distance_to_line(point, line) <= 0.051)
  expect line.all(point => distance_to_line(point, truth) <= 0.01)

  (found, wanted) = (bounds([subpath]) else panic("it has a point"), Bounds.of(truth))
  expect (found.low - wanted.low).length() < 0.01 and (found.high - wanted.high).length() < 0.01
}

test "any curve is followed, even one with a loop or a cusp" (seed: u32) {
  var rng = random.new(seed)
  p = List.filled_by(4, _ => vec2(F64(rng.below(5)), F64(rng.below(5))) * 25)
  check_follows(Subpath { start: p[0], segments: [:curve(p[1], p[2], p[3])] }, t => {
    s = 1 - t
    p[0] * (s * s * s) + p[1] * (3 * s * s * t) + p[2] * (3 * s * t * t) + p[3] * (t * t * t)
  })
}

fn on_ellipse(arc: Arc, angle: F64) -> Vec2<F64> {
  (x, y, tilt) = (arc.radii.x * angle.cos(), arc.radii.y * angle.sin(), arc.degrees.to_radians())
  vec2(x * tilt.cos() - y * tilt.sin(), x * tilt.sin() + y * tilt.cos())
}

test "any arc is followed" (seed: u32) {
  var rng = random.new(seed)
  (start, sweep) = (tau * rng.float(), (F64(rng.between(-360, 359)) + 0.5).to_radians())
  arc = Arc {
    radii: vec2(1 + 99 * rng.float(), 1 + 99 * rng.float()),
    degrees: F64(rng.between(-400, 400)),
    is_large: sweep.abs() > tau / 2,
    is_clockwise: sweep > 0,
  }

  var subpath = Subpath { start: on_ellipse(arc, start) }
  subpath.arc_to(arc, on_ellipse(arc, start + sweep))
  check_follows(subpath, t => on_ellipse(arc, start + sweep * t))
}

test "radii that are too small grow, and huge ones or none make a straight side" {
  (radius, height) = each((1.0, 50.0), (-1.0, 50.0), (0.0, 0.0), (1e30, 0.0))
  var subpath = Subpath { start: vec2(50.0, 0.0) }
  subpath.arc_to(Arc { radii: vec2(radius, radius) }, vec2(-50.0, 0.0))
  check_follows(subpath, t => vec2(50 * (t * tau / 2).cos(), height * (t * tau / 2).sin()))
}

test "a curve is followed closely only in the window" {
  var subpath = Subpath { start: vec2(0.0, 0.0) }
  subpath.arc_to(Arc { radii: vec2(1e9, 1e9) }, vec2(2e9, 0.0))
  window = Bounds.of([Vec2.zero()]).grown(1e4)
  line = subpath.flatten(Precision { fine: 0.01, coarse: 1e5, window })
  expect line.size < 500 and (line[1] - line[0]).length() < 1e4
}
