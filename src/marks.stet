// The sizes of the marks that show a dot: a spot, a spot in a ring, or a star.
import math { pi }
import ./geometry { Point, rounded }

// No mark's ink goes farther than this from its center.
pub const reach = 24

pub const spot_radius = 9
pub const ring_radius = 17
pub const ring_width = 4

// The corners of a star around the origin, from its top tip.
pub const star: List<Point> = List.filled_by(10, i => {
  radius = if i % 2 == 0 { 23.0 } else { 10.0 }
  angle = F64(i) * pi / 5
  Point { x: rounded(radius * angle.sin()), y: -rounded(radius * angle.cos()) }
})

const star_is_within_reach: Bool = star.all(p => p.x * p.x + p.y * p.y <= reach * reach)

pub proof fn marks_are_within_reach() {
  claim spot_radius <= reach
  claim 2 * ring_radius + ring_width <= 2 * reach
  claim star_is_within_reach
}
