// Random piles of shapes, against slow and plain ways of seeing what shows.
import random
import vectors { Vec2, vec2 }
import /src/geometry { Point }
import ./curves { distance_to_line }
import ./cutouts { Cutout, points_text, ring, visible_pieces }
import ./svg_helpers { points, sketch_of }

test "straight shapes give exactly the drawing of their visible lines" (seed: u32) {
  set_time_limit(120s)
  var rng = random.new(seed)
  pile = List.filled_by(rng.between(1, 8), _ => Cutout {
    rings: List.filled_by(rng.between(1, 2), _ => ring(edit rng)),
    is_opaque: rng.chance(0.8),
    is_even_odd: rng.chance(0.5),
  })

  square = if rng.chance(0.5) { 100 } else { rng.between(1, 999) }
  var content = "", wanted = List<List<Point>>()
  for i, shape in pile {
    (fill, rule) = (
      if shape.is_opaque { "red" } else { "none" },
      if shape.is_even_odd { "evenodd" } else { "nonzero" },
    )
    content.add(
      "<path d='{shape.rings.map(line => "M{points_text(line, square)}").join("")}' fill='{fill}' fill-rule='{rule}'/>"
    )
    for line in shape.rings { wanted.extend(visible_pieces(line, pile[i + 1..])) }
  }

  expect sketch_of(content, "stroke='black'")
    == points(wanted.map(line => points_text(line, square)).join("|"))
}

const effects: List<Text> = ["clip-path='url(#c)'", "mask='url(#m)'", "filter='url(#f)'"]

test "in nested groups, a shape covers only what's in every altered group around it" (seed: u32) {
  set_time_limit(120s)
  var rng = random.new(seed)

  // Each shape comes with the numbers of the altered groups that it's in, from the outermost.
  var content = "", pile = List<(Cutout, List<Int>)>(), groups = List<Int>()
  for i in 0..rng.between(2, 10) {
    while not groups.is_empty() and rng.chance(0.3) {
      groups.pop()
      content.add("</g>")
    }

    if rng.chance(0.4) {
      groups.push(i)
      content.add("<g {effects[rng.below(3)]}>")
    }

    line = ring(edit rng)
    own = if rng.chance(0.2) { effects[rng.below(3)] } else { "" }
    content.add("<path d='M{points_text(line)}' {own}/>")
    pile.push((Cutout { rings: [line], is_opaque: own == "", is_even_odd: false }, groups))
  }

  var wanted = List<List<Point>>()
  for i, (shape, around) in pile {
    above = pile[i + 1..].filter(later => later.1.all(group => around.has(group)))
    wanted.extend(visible_pieces(shape.rings[0], above.map(later => later.0)))
  }

  expect sketch_of(content + "</g>".repeat(groups.size), "stroke='black'")
    == points(wanted.map(line => points_text(line)).join("|"))
}

data Disk { center: Vec2<F64>, radius: F64 }

// How far the point is inside the deepest of the disks. It's negative outside them all.
fn depth(point: Vec2<F64>, disks: [Disk]) -> F64 {
  disks.map(disk => disk.radius - (point - disk.center).length()).max_by(each => each) else -1e9
}

test "whatever shows of a pile of disks is drawn, and nothing else" (seed: u32) {
  set_time_limit(120s)
  var rng = random.new(seed)
  pile = List.filled_by(rng.between(2, 12), _ => Disk {
    center: vec2(650 + 800 * rng.float(), 630 + 1350 * rng.float()),
    radius: 5 + 440 * rng.float(),
  })

  // The last line goes from corner to corner, so the drawing's units are the page's.
  content = pile
    .map(disk => "<circle cx='{disk.center.x}' cy='{disk.center.y}' r='{disk.radius}'/>")
    .join("")
  all = sketch_of(content + "<path d='M200 180 1900 2430' stroke='red'/>").lines
  lines = all[..all.size - 1]

  for i, disk in pile {
    for step in 0..40 {
      point = disk.center + vec2(F64(step).cos(), F64(step).sin()) * disk.radius
      if depth(point, pile[i + 1..]) < -2 {
        expect lines.any(line => distance_to_line(point, line) < 0.2)
      }
    }
  }

  for point in lines.flatten() {
    expect any i in 0..pile.size {
      depth(point, pile[i..i + 1]).abs() < 0.2 and depth(point, pile[i + 1..]) < 2.2
    }
  }
}
