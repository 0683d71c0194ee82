// Lines for the tests. They're given in millimeters.
import math { tau }
import ./geometry { Point, mm, rounded }

pub fn at(x: Int, y: Int) -> Point { Point { x: x * mm, y: y * mm } }

pub fn line(points: [(Int, Int)]) -> List<Point> { points.map(((x, y)) => at(x, y)) }

// A closed line around the middle of the page, with `radius(i)` for its point i.
pub fn ring(count: Int, radius: fn(Int) -> Int) -> List<Point> {
  List.filled_by(count + 1, i => {
    angle = tau * F64(i % count) / F64(count)
    reach = F64(radius(i % count) * mm)
    Point { x: 1050 + rounded(reach * angle.cos()), y: 1300 + rounded(reach * angle.sin()) }
  })
}
