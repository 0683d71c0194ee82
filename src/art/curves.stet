// Outlines that are made of straight sides and curves, and the points that follow them.
import math { tau }
import vectors { Vec2, vec2 }
import /src/exact { Bounds, Line, Side }
import /src/geometry
import ./transform

// A curve is a cubic one, with its two handles and then its end.
pub type Segment = straight(Vec2<F64>) | curve(Vec2<F64>, Vec2<F64>, Vec2<F64>)

pub data Subpath { start: Vec2<F64>, segments: List<Segment> = [] }

fn Segment.end(self) -> Vec2<F64> {
  match self {
    :straight(to) | :curve(_, _, to) => to
  }
}

pub fn Subpath.end(self) -> Vec2<F64> { @segments.last()?.end() else @start }

pub fn Subpath.is_curved_loop(self) -> Bool {
  @end() == @start and @segments.any(segment => segment is :curve(_, _, _))
}

pub fn Subpath.line_to(edit self, to: Vec2<F64>) { @segments.push(:straight(to)) }

pub fn Subpath.close(edit self) {
  if @segments.is_empty() or @end() != @start { @line_to(@start) }
}

// Part of an ellipse, as path data gives it. It's clockwise as it's seen, with y growing downward.
pub data Arc {
  radii: Vec2<F64>,
  degrees: F64 = 0.0,
  is_large: Bool = false,
  is_clockwise: Bool = true,
}

// A curve that turns this far is within a ten millionth of the radius of a true arc.
const arc_step = tau / 16

// This works from the chord, as the center of a nearly straight arc is too far off to be exact.
pub fn Subpath.arc_to(edit self, arc: Arc, to: Vec2<F64>) {
  from = @end()
  if from == to { return }
  if arc.radii.x == 0 or arc.radii.y == 0 { return @line_to(to) }

  // Half the chord, where the ellipse is a circle of radius 1. Radii that are too small grow.
  half = transform.rotation(-arc.degrees).turn((to - from) / 2).over(arc.radii.abs())
  reach = half.x.hypot(half.y)
  if not reach.is_finite() or reach == 0 { return @line_to(to) }
  radii = arc.radii.abs() * max(reach, 1.0)
  ellipse = transform.rotation(arc.degrees).around(transform.scale(radii.x, radii.y))
  small = 2 * min(reach, 1.0).asin()
  angle = if arc.is_large { tau - small } else { small }
  way = if arc.is_clockwise { 1.0 } else { -1.0 }

  count = geometry.rounded((angle / arc_step - 1e-9).ceil().max_ignoring_nan(1))
  step = angle / F64(count)
  handle = 4.0 / 3 * (step / 4).tan()
  for i in 1..=count {
    turned = step * F64(i)
    leaving = ellipse.turn(turned_by(half / reach, way * (turned - step - angle / 2)))
    arriving = ellipse.turn(turned_by(half / reach, way * (turned - angle / 2)))
    chord = turned_by(half / reach, way * (turned - angle) / 2) * (2 * (turned / 2).sin())
    end = if i == count { to } else { from + ellipse.turn(chord) }
    @segments.push(:curve(@end() + leaving * handle, end - arriving * handle, end))
  }
}

fn turned_by(way: Vec2<F64>, radians: F64) -> Vec2<F64> {
  way.rotate(vec2(radians.cos(), radians.sin()))
}

pub fn Subpath.map(self, move: fn(Vec2<F64>) -> Vec2<F64>) -> Subpath {
  Subpath {
    start: move(@start),
    segments: @segments.map(segment => match segment {
      :straight(to) => Segment.straight(move(to))
      :curve(first, second, to) => Segment.curve(move(first), move(second), move(to))
    }),
  }
}

// Every end and handle.
pub fn Subpath.points(self) -> List<Vec2<F64>> {
  var points: List<Vec2<F64>> = [@start]
  for segment in @segments {
    if segment is :curve(first, second, _) { points.extend([first, second]) }
    points.push(segment.end())
  }

  points
}

// The smallest box around the subpaths, or none if there are none.
pub fn bounds(subpaths: [Subpath]) -> Bounds? {
  var corners = List<Vec2<F64>>()
  for subpath in subpaths {
    var points: List<Vec2<F64>> = [subpath.start]
    for segment in subpath.segments {
      if segment is :curve(first, second, to) {
        points.extend(Cubic { from: points[points.size - 1], first, second, to }.extremes())
      }

      points.push(segment.end())
    }

    box = Bounds.of(points)
    corners.extend([box.low, box.high])
  }

  if corners.is_empty() { none } else { Bounds.of(corners) }
}

// Curves are followed within `fine` where they're in the `window`, and within `coarse` elsewhere.
pub data Precision { fine: F64, coarse: F64, window: Bounds }

pub fn Subpath.flatten(self, precision: Precision) -> Line {
  var line: Line = [@start]
  for segment in @segments {
    match segment {
      :straight(to) => line.push(to)
      :curve(first, second, to) =>
        Cubic { from: line[line.size - 1], first, second, to }.follow(precision, edit line)
    }
  }

  line
}

data Cubic { from: Vec2<F64>, first: Vec2<F64>, second: Vec2<F64>, to: Vec2<F64> }

fn Cubic.split(self, t: F64) -> (Cubic, Cubic) {
  (a, b, c) = (@from.mix(@first, t), @first.mix(@second, t), @second.mix(@to, t))
  (before, after) = (a.mix(b, t), b.mix(c, t))
  at = before.mix(after, t)
  (
    Cubic { from: @from, first: a, second: before, to: at },
    Cubic { from: at, first: after, second: c, to: @to },
  )
}

// Adds points after the curve's start. A curve strays at most three quarters as far from its chord
// as its handles do.
fn Cubic.follow(self, precision: Precision, edit line: Line) {
  hull = Bounds.of([@from, @first, @second, @to])
  wanted = if hull.meets(precision.window) { precision.fine } else { precision.coarse }
  noise = 8 * F64.epsilon() * max(hull.low.max_abs_component(), hull.high.max_abs_component())
  chord = Side { from: @from, to: @to }
  stray = 0.75 * max(chord.distance_to(@first), chord.distance_to(@second))
  if stray > max(wanted, noise) {
    (before, after) = @split(0.5)
    before.follow(precision, edit line)
    after.follow(precision, edit line)
  } else {
    line.push(@to)
  }
}

// The points at which it turns back, in x or in y.
fn Cubic.extremes(self) -> List<Vec2<F64>> {
  var found = List<Vec2<F64>>()
  for axis in 0..2 {
    (p, q, r) = (
      (@first - @from).component(axis),
      (@second - @first).component(axis),
      (@to - @second).component(axis),
    )

    // Its speed along this axis is a t² + 2 b t + c. A root that doesn't exist isn't a number.
    size = max(p.abs(), max(q.abs(), r.abs()))
    (a, b, c) = ((p - 2 * q + r) / size, (q - p) / size, p / size)
    part = -(b + (b * b - a * c).sqrt().copysign(b))
    for t in [part / a, c / part] {
      if 0 < t < 1 { found.push(@split(t).0.to) }
    }
  }

  found
}
