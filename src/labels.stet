// Where a dot's label may go. A label's box has to lie wholly in the part of the page that's
// nearest to its own dot. Those parts never overlap, so each label can be placed by itself.
import ./geometry { Point, Rect, are_apart, distance_squared }
import ./ink { Ink }
import ./marks
import ./page { Page }

// 12 points. The sizes below hold a character of any common sans-serif font at this size.
pub const font_size = 42
pub const text_height = 32
const digit_width = 28
const letter_width = 44

// The blank space around the text in a box, which keeps two labels from reading as one.
const padding = 6
const box_height = text_height + 2 * padding

// How far a box stands from its dot. Even the first leaves room for a star or a ring.
const gaps = [20, 32]

// A label that fits in none of the usual places is tried every 0.2 mm, as far as 6 mm from its dot.
// Any farther, and a child wouldn't take it for that dot's.
const spare_stride = 2
const max_gap = 60

// Where a box is beside its dot: from 0, for wholly left of it or above it, to 4, for wholly right
// of it or below it. These go once around the dot.
const bearings = [
  (2, 0),
  (3, 0),
  (4, 0),
  (4, 1),
  (4, 2),
  (4, 3),
  (4, 4),
  (3, 4),
  (2, 4),
  (1, 4),
  (0, 4),
  (0, 3),
  (0, 2),
  (0, 1),
  (0, 0),
  (1, 0),
]

pub data Spot { box: Rect, gap: Int }

// Whether the text in a box is clear of the mark at `dot`. A star's tip may reach into the padding.
pub spec fn clears_mark(box: Rect, dot: Point) -> Bool {
  every p: Point {
    if box.left + padding <= p.x <= box.right - padding
        and box.top + padding <= p.y <= box.bottom - padding {
      are_apart(p, dot, marks.reach + 1)
    }
  }
}

// The places around a dot for this label. Each lies inside the matching place for a longer label,
// so a dot that has room for the last label of a puzzle has room for any of them.
fn spots_around(dot: Point, label: Str) -> List<Spot> {
  claim every spot in result { clears_mark(spot.box, dot) }

  width = box_width(label)
  var spots = List<Spot>()
  for gap in gaps {
    for (across, down) in bearings {
      spots.push(Spot { box: box_beside(dot, width, across, down, gap), gap })
    }
  }

  spots
}

fn box_width(label: Str) -> Int {
  label.bytes.sum(c => if c.is_digit() { digit_width } else { letter_width }) + 2 * padding
}

// All the places near a dot for this label, of which there are thousands.
fn spots_near(dot: Point, label: Str) -> List<Spot> {
  claim every spot in result { clears_mark(spot.box, dot) }

  width = box_width(label)
  var spots = List<Spot>()
  for left in dot.x - width - max_gap..=dot.x + max_gap by spare_stride {
    for top in dot.y - box_height - max_gap..=dot.y + max_gap by spare_stride {
      box = Rect { left, top, right: left + width, bottom: top + box_height }
      if spot_at(box, dot) is some(spot) { spots.push(spot) }
    }
  }

  spots
}

// Returns none if the box is too close to its dot, or too far from it.
fn spot_at(box: Rect, dot: Point) -> Spot? {
  claim if result is some(spot) { clears_mark(spot.box, dot) }

  across = max(max(box.left - dot.x, dot.x - box.right), 0)
  down = max(max(box.top - dot.y, dot.y - box.bottom), 0)
  gap = (across * across + down * down).isqrt()
  if (max(across, down) < 20 and min(across, down) < 15) or gap > max_gap { return none }
  proof standing_off_clears_mark(box, dot)
  Spot { box, gap }
}

fn box_beside(dot: Point, width: Int, across: Int, down: Int, gap: Int) -> Rect {
  proved require gap >= 20
    and (across is 0 | 4 or down is 0 | 4)
    and 0 <= across <= 4
    and 0 <= down <= 4
  claim clears_mark(result, dot)

  is_diagonal = across % 4 == 0 and down % 4 == 0
  reach = if is_diagonal { gap * 3 / 4 } else { gap }
  left = dot.x + start(across, width, reach)
  top = dot.y + start(down, box_height, reach)
  box = Rect { left, top, right: left + width, bottom: top + box_height }
  proof standing_off_clears_mark(box, dot)
  box
}

// It's enough for a box to stand 2 mm from a dot along one axis, or 1.5 mm along both.
proof fn standing_off_clears_mark(box: Rect, dot: Point) {
  spec across = max(box.left - dot.x, dot.x - box.right)
  spec down = max(box.top - dot.y, dot.y - box.bottom)
  claim if max(across, down) >= 20 or min(across, down) >= 15 { clears_mark(box, dot) }

  prove every p: Point {
    if (p.x - dot.x).abs() >= 26
        or (p.y - dot.y).abs() >= 26
        or ((p.x - dot.x).abs() >= 21 and (p.y - dot.y).abs() >= 21) {
      are_apart(p, dot, marks.reach + 1)
    }
  }
}

// Where a box of this size starts along one axis, measured from its dot.
fn start(bearing: Int, size: Int, reach: Int) -> Int {
  match bearing {
    0 => -size - reach
    4 => reach
    else => -size * (4 - bearing) / 4
  }
}

// The usual places for a label that are inside the margins and clear of the drawing's lines.
pub fn open_spots(page: Page, ink: Ink, dot: Point, label: Str) -> List<Spot> {
  claim every spot in result { page.label_area().encloses(spot.box) }
  claim every spot in result { clears_mark(spot.box, dot) }

  spots_around(dot, label).filter(spot => is_open(page, ink, spot.box))
}

pub fn has_open_spot(page: Page, ink: Ink, dot: Point, label: Str) -> Bool {
  spots_around(dot, label).any(spot => is_open(page, ink, spot.box))
}

// The same of all the places near the dot, for a label that's longer than the dot kept room for.
pub fn spare_spots(page: Page, ink: Ink, dot: Point, label: Str) -> List<Spot> {
  claim every spot in result { page.label_area().encloses(spot.box) }
  claim every spot in result { clears_mark(spot.box, dot) }

  spots_near(dot, label).filter(spot => is_open(page, ink, spot.box))
}

fn is_open(page: Page, ink: Ink, box: Rect) -> Bool {
  page.label_area().encloses(box) and not ink.touches(box)
}

pub spec fn is_closer(p: Point, own: Point, other: Point) -> Bool {
  (p.x - own.x) * (p.x - own.x) + (p.y - own.y) * (p.y - own.y)
    < (p.x - other.x) * (p.x - other.x) + (p.y - other.y) * (p.y - other.y)
}

// Whether every point of the box is closer to `own` than to `other`.
pub fn belongs(box: Rect, own: Point, other: Point) -> Bool {
  claim if result {
    every p: Point {
      if box.has(p) { is_closer(p, own, other) }
    }
  }

  // No point of the box does worse than the corner that leans most toward the other dot.
  corner = Point {
    x: if other.x > own.x { box.right } else { box.left },
    y: if other.y > own.y { box.bottom } else { box.top },
  }

  distance_squared(corner, own) < distance_squared(corner, other)
}
