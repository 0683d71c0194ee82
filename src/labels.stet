// Where a dot's label may go. A label's box has to lie wholly in the part of the page that's
// nearest to its own dot. Those parts never overlap, so each label can be placed by itself.
import ./geometry { Point, Rect, are_apart, distance_squared }
import ./ink { Ink }
import ./marks
import ./page { Page }

// 12 points. The sizes below hold a character of any common sans-serif font at this size.
pub const font_size = 42
pub const text_height = 32
const digit_width = 28
const letter_width = 44

// The blank space around the text in a box, which keeps two labels from reading as one.
const padding = 6

// How far a box stands from its dot. Even the first leaves room for a star or a ring.
const gaps = [20, 32]

// Where a box is beside its dot: from 0, for wholly left of it or above it, to 4, for wholly right
// of it or below it. These go once around the dot.
const bearings = [
  (2, 0),
  (3, 0),
  (4, 0),
  (4, 1),
  (4, 2),
  (4, 3),
  (4, 4),
  (3, 4),
  (2, 4),
  (1, 4),
  (0, 4),
  (0, 3),
  (0, 2),
  (0, 1),
  (0, 0),
  (1, 0),
]

pub data Spot { box: Rect, gap: Int }

// Whether the text in a box is clear of the mark at `dot`. A star's tip may reach into the padding.
pub spec fn clears_mark(box: Rect, dot: Point) -> Bool {
  every p: Point {
    if box.left + padding <= p.x <= box.right - padding
        and box.top + padding <= p.y <= box.bottom - padding {
      are_apart(p, dot, marks.reach + 1)
    }
  }
}

// The places around a dot for this label. Each lies inside the matching place for a longer label,
// so a dot that has room for the last label of a puzzle has room for any of them.
fn spots_around(dot: Point, label: Str) -> List<Spot> {
  claim every spot in result { clears_mark(spot.box, dot) }

  width = label.bytes.sum(c => if c.is_digit() { digit_width } else { letter_width }) + 2 * padding
  var spots = List<Spot>()
  for gap in gaps {
    for (across, down) in bearings {
      spots.push(Spot { box: box_beside(dot, width, across, down, gap), gap })
    }
  }

  spots
}

fn box_beside(dot: Point, width: Int, across: Int, down: Int, gap: Int) -> Rect {
  proved require gap >= 20
    and (across is 0 | 4 or down is 0 | 4)
    and 0 <= across <= 4
    and 0 <= down <= 4
  claim clears_mark(result, dot)

  height = text_height + 2 * padding
  is_diagonal = across % 4 == 0 and down % 4 == 0
  reach = if is_diagonal { gap * 3 / 4 } else { gap }
  left = dot.x + start(across, width, reach)
  top = dot.y + start(down, height, reach)
  box = Rect { left, top, right: left + width, bottom: top + height }
  proof standing_off_clears_mark(box, dot)
  box
}

// It's enough for a box to stand 2 mm from a dot along one axis, or 1.5 mm along both.
proof fn standing_off_clears_mark(box: Rect, dot: Point) {
  spec across = max(box.left - dot.x, dot.x - box.right)
  spec down = max(box.top - dot.y, dot.y - box.bottom)
  claim if max(across, down) >= 20 or min(across, down) >= 15 { clears_mark(box, dot) }

  prove every p: Point {
    if (p.x - dot.x).abs() >= 26
        or (p.y - dot.y).abs() >= 26
        or ((p.x - dot.x).abs() >= 21 and (p.y - dot.y).abs() >= 21) {
      are_apart(p, dot, marks.reach + 1)
    }
  }
}

// Where a box of this size starts along one axis, measured from its dot.
fn start(bearing: Int, size: Int, reach: Int) -> Int {
  match bearing {
    0 => -size - reach
    4 => reach
    else => -size * (4 - bearing) / 4
  }
}

// The places for a label that are inside the margins and clear of the drawing's lines.
pub fn open_spots(page: Page, ink: Ink, dot: Point, label: Str) -> List<Spot> {
  claim every spot in result { page.label_area().encloses(spot.box) }
  claim every spot in result { clears_mark(spot.box, dot) }

  spots_around(dot, label).filter(spot => {
    page.label_area().encloses(spot.box) and not ink.touches(spot.box)
  })
}

pub spec fn is_closer(p: Point, own: Point, other: Point) -> Bool {
  (p.x - own.x) * (p.x - own.x) + (p.y - own.y) * (p.y - own.y)
    < (p.x - other.x) * (p.x - other.x) + (p.y - other.y) * (p.y - other.y)
}

// Whether every point of the box is closer to `own` than to `other`.
pub fn belongs(box: Rect, own: Point, other: Point) -> Bool {
  claim if result {
    every p: Point {
      if box.has(p) { is_closer(p, own, other) }
    }
  }

  // No point of the box does worse than the corner that leans most toward the other dot.
  corner = Point {
    x: if other.x > own.x { box.right } else { box.left },
    y: if other.y > own.y { box.bottom } else { box.top },
  }

  distance_squared(corner, own) < distance_squared(corner, other)
}
