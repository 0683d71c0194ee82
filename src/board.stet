// The dots that have been placed so far. It takes a new one only if all of them stay legible.
import ./geometry { Point, Rect, are_apart, distance_squared, mm }
import ./ink { Ink }
import ./labels { Spot, belongs }
import ./page { Page }

pub const min_gap = 6 * mm

// `box` is one of the `spots` that still belongs to this dot.
data Dot { at: Point, spots: List<Spot>, box: Rect }

// Which label a dot gets isn't known until all are placed, so each keeps room for the longest.
pub type Board { page: Page, ink: read Ink, longest_label: Text, dots: List<Dot> }
  claim every i, dot in @dots {
    every j, other in @dots { i == j or are_apart(dot.at, other.at, min_gap) }
  }

pub fn Board.new(page: Page, ink: Ink, longest_label: Str) -> Board {
  Board { page, ink, longest_label, dots: [] }
}

pub fn Board.count(self) -> Size { @dots.size }

// Whether a dot here would be clear of the others, have room for its label, and leave them theirs.
pub fn Board.has_room(self, at: Point) -> Bool {
  @dots.all(dot => distance_squared(dot.at, at) >= min_gap * min_gap)
    and @new_dot(at) is not none
    and @dots.all(dot => @box_beside(dot, at) is not none)
}

// Returns false, and changes nothing, if there's no room.
pub fn Board.add(edit self, at: Point) -> Bool {
  if not @has_room(at) { return false }
  for i in 0..@dots.size {
    @dots[i].box = @box_beside(@dots[i], at) else panic("there's room")
  }

  @dots.push(@new_dot(at) else panic("there's room"))
  true
}

// Takes back the dots that were added since there were `count`. None may have been moved since.
pub fn Board.undo_to(edit self, count: Size) { @dots.truncate(count) }

pub fn Board.remove(edit self, at: Point) { @dots.retain(dot => dot.at != at) }

// Returns false, and leaves the dot where it was, if there's no room.
pub fn Board.move(edit self, from: Point, to: Point) -> Bool {
  index = @dots.find_where(dot => dot.at == from) else panic("only a placed dot is moved")
  dot = @dots.swap_remove(index)
  if @add(to) { return true }
  @dots.push(dot)
  false
}

fn Board.new_dot(self, at: Point) -> Dot? {
  spots = labels.open_spots(@page, @ink, at, @longest_label)
  box = try spots.first_where(spot => @is_nearest(spot.box, at))?.box
  Dot { at, spots, box }
}

// Where a dot's label could go once there's another dot at `newcomer`.
fn Board.box_beside(self, dot: Dot, newcomer: Point) -> Rect? {
  if belongs(dot.box, dot.at, newcomer) { return dot.box }
  dot.spots.first_where(
    spot => belongs(spot.box, dot.at, newcomer) and @is_nearest(spot.box, dot.at)
  )?.box
}

fn Board.is_nearest(self, box: Rect, own: Point) -> Bool {
  @dots.all(other => other.at == own or belongs(box, own, other.at))
}
