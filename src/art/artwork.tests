import math { tau }
import random
import vectors { Vec2, vec2 }
import /src/sharing
import ./curves { distance_to_line }
import ./svg_helpers { points, sketch_of }

test "a curve is followed within 0.1 mm on the page, at any scale" {
  size = each("1e-200", ".004", "1", "7e5", "1e200")
  content = each(
    "<circle r='{size}'/>",
    "<ellipse rx='4' ry='1' transform='scale({size}) rotate(20) scale(1 4)'/>",
  )
  [line] = sketch_of(content).rounded().lines else panic("there's one line")

  // It fills the width of an upright page, or just as much of one that's turned.
  box = geometry.bounds(line)
  expect box.width() == 1700 and box.height() == 1700
  middle = vec2(F64(box.left + box.right), F64(box.top + box.bottom)) / 2
  printed = line.map(point => point.vector())
  expect printed.all(point => ((point - middle).length() - 850).abs() < 1) and printed.size < 600
  for i in 0..1000 {
    angle = tau * F64(i) / 1000
    expect distance_to_line(middle + vec2(angle.cos(), angle.sin()) * 850, printed) < 1
  }
}

test "a curve that two shapes share is drawn once, however each gives it" {
  (whole, part) = each(
    ("<circle r='50'/>", "M30 40A50 50 0 0 0 14-48"),
    ("<circle r='50' transform='rotate(7)'/>", "M50 0C50 27.61 27.61 50 0 50"),
    ("<path d='M0 0C0 80 80 80 80 0'/>", "M40 60C20 60 0 40 0 0"),
    ("<path d='M0 0Q40 80 80 0'/>", "M20 30Q40 50 60 30"),
  )
  root = "fill='none' stroke='red'"
  expect sharing.draw_once(sketch_of("<path d='{part}'/>{whole}", root))
    == sharing.draw_once(sketch_of(whole, root))
}

expect sketch_of("<path d='M0 0C1 0 5 0 9 0V9' stroke='red'/>") == points("0,0 9,0 9,9")

fn with_two_decimals(p: [Vec2<F64>]) -> Text {
  p.map(each => "{each.x.to_fixed(2)},{each.y.to_fixed(2)}").join(" ")
}

test "two filled shapes that meet along any curve draw it once, and all of it" (seed: u32) {
  set_time_limit(120s)
  var rng = random.new(seed)
  (height, t) = (F64(rng.between(10, 100)), 0.1 + 0.8 * rng.float())
  p = List.filled_by(
    4,
    i => vec2(if i is 1 | 2 { height * (rng.float() - 0.5) } else { 0.0 }, height * F64(i) / 3),
  )

  // The shape on the right gives the curve backward, in two parts, with two decimals.
  (a, b, c) = (p[0].mix(p[1], t), p[1].mix(p[2], t), p[2].mix(p[3], t))
  (d, e) = (a.mix(b, t), b.mix(c, t))
  left = "<path d='M0 0C{with_two_decimals(p[1..])}H-60V0z'/>"
  right =
    "<path d='M0 {height}C{with_two_decimals([c, e, d.mix(e, t), d, a, p[0]])}H60V{height}z'/>"
  both = sharing.draw_once(sketch_of(if rng.chance(0.5) { left + right } else { right + left }))
  once = sketch_of("{left}<path d='M0 0H60V{height}H0' fill='none' stroke='red'/>").rounded()
  (found, wanted) =
    (both.lines.sum(line => geometry.length(line)), once.lines.sum(line => geometry.length(line)))
  expect both.lines.size == 2 and found.is_near(wanted, 10)
}

test "a lone point on rounded paper is quick" {
  content = "<rect x='-9' y='-9' width='30' height='30' rx='5'/><path d='M1 1z' stroke='red' stroke-linecap='round'/>"
  expect sketch_of(content, "viewBox='0 0 9 9'") == points("1,1 1,1")
}
