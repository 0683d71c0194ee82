import random
import ./reader { comes_near }

test "a box touches a line that crosses it, and not one that passes by" {
  ink = Ink(:portrait, [[Point { x: 100, y: 100 }, Point { x: 900, y: 900 }]])
  expect ink.touches(Rect { left: 480, top: 500, right: 540, bottom: 540 })
  expect not ink.touches(Rect { left: 520, top: 460, right: 580, bottom: 500 })
}

// The map is coarse, so a line may cut the very corner of a box. A label's padding allows for that.
test "a box touches any line that goes 0.2 mm into it, and none that's 0.7 mm away" (seed: u32) {
  var rng = random.new(seed)
  [from, to] = List.filled_by(2, _ => Point { x: rng.below(300), y: rng.below(300) })
    else panic("a line has two ends")
  ink = Ink(:portrait, [[from, to]])
  for _ in 0..100 {
    (left, top) = (rng.below(260), rng.below(260))
    box = Rect { left, top, right: left + 40, bottom: top + 44 }
    inner = Rect { left: left + 2, top: top + 2, right: box.right - 2, bottom: box.bottom - 2 }
    if comes_near(inner, from, to, 0) { expect ink.touches(box) }
    if not comes_near(box, from, to, 7) { expect not ink.touches(box) }

    corner = Point { x: left, y: top }
    if ink.is_at(corner) { expect geometry.distance_to_side(corner, from, to) <= 7 }
  }
}
