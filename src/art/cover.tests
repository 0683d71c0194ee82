import vectors { vec2 }
import ./svg_helpers { points, refusal, sketch_of }

const wire = "<path d='M0 5H30' stroke='red'/>"
const block = "d='M10 0H20V10H10z'"
const block_points = "10,0 20,0 20,10 10,10 10,0"

test "a later fill covers a line, whose pieces take its place" {
  (content, wanted) = each(
    ("{wire}<path {block}/>", "0,5 10,5 | 20,5 30,5 | {block_points}"),
    ("<path {block}/>{wire}", "{block_points} | 0,5 30,5"),
    ("<circle cx='15' cy='5' r='4'/><path {block}/>", block_points),
    ("<path d='M15 5z' stroke='red' stroke-linecap='round'/><path {block}/>", block_points),
    (
      "{wire}<path d='M10 0H20V10H10' stroke='red'/>",
      "0,5 10,5 | 20,5 30,5 | 10,0 20,0 20,10 10,10",
    ),
    ("<path d='M0 2H15V8H0z'/><path {block}/>", "0,2 10,2 | 10,8 0,8 0,2 | {block_points}"),
    ("<path d='M0 0H9V9H0zM3 3H6V6H3z'/>", "0,0 9,0 9,9 0,9 0,0 | 3,3 6,3 6,6 3,6 3,3"),
    (
      "{wire}<path d='M10 0H20V10H10zM12 2H18V8H12z' fill-rule='evenodd'/>",
      "0,5 10,5 | 12,5 18,5 | 20,5 30,5 | {block_points} | 12,2 18,2 18,8 12,8 12,2",
    ),
  )
  expect sketch_of(content) == points(wanted)
}

test "only a plain, opaque color covers" {
  attribute = each(
    "fill='none' stroke='red'",
    "fill='#fff8'",
    "fill='url(#sky)'",
    "fill-opacity='.99'",
    "opacity='.99'",
    "clip-path='url(#c)'",
    "mask='url(#m)'",
    "style='filter: blur(1px)'",
    "style='mix-blend-mode: multiply'",
  )
  front = each("<path {block} {attribute}/>", "<g {attribute}><g><path {block}/></g></g>")
  expect sketch_of("{wire}{front}<linearGradient id='sky'/>") == points("0,5 30,5 | {block_points}")
}

const effects: List<Text> = [
  "opacity='.5'",
  "clip-path='url(#c)'",
  "mask='url(#m)'",
  "style='filter: blur(1px)'",
]

test "a see-through, clipped, masked or filtered group covers only its own shapes" {
  (effect, inside) = (each(effects), "{wire}<path {block}/>")
  group = each(
    "<g {effect}>{inside}</g>",
    "<g {effect}><g>{wire}</g><g><path {block}/></g></g>",
    "<defs><g id='g'>{inside}</g></defs><use href='#g' {effect}/>",
  )
  expect sketch_of("<path d='M12 2H18' stroke='red'/>{group}")
    == points("12,2 18,2 | 0,5 10,5 | 20,5 30,5 | {block_points}")
}

test "the root may be such a group" {
  expect sketch_of("{wire}<path {block}/>", each(effects))
    == points("0,5 10,5 | 20,5 30,5 | {block_points}")
}

test "a shape with an effect of its own covers nothing, even in such a group" {
  expect sketch_of("<g {each(effects)}>{wire}<path {block} {each(effects)}/></g>")
    == points("0,5 30,5 | {block_points}")
}

test "the paper covers what came before it, and only what remains fills the page" {
  size = each("1e3", "1e9")
  paper = "<rect x='-{size}' y='-{size}' width='2{size}' height='2{size}'/>"
  drawing = "<circle r='1'/><circle cx='1' r='.5'/>"
  expect sketch_of(
    "<circle r='{size}' transform='scale(.9)'/>{paper}{drawing}",
    "viewBox='0 0 1 1'",
  ).rounded() == sketch_of(drawing).rounded()
  expect refusal(drawing + paper, "viewBox='0 0 1 1'") == "the drawing has no lines"
}

test "a curve that only just shows beyond the paper is followed closely" {
  // The cap is 200 wide and 1 high, so it's drawn 239 mm wide.
  [line] = sketch_of(
    "<circle cx='6000' cy='4999.5' r='5000.5'/><rect width='2e4' height='2e4'/>",
    "viewBox='0 0 9 9'",
  ).lines else panic("the cap is one line")
  (radius, top) = (5000.5 * 11.95, 960 - 11.95 / 2)
  for i in 1..line.size {
    point = line[i].mix(line[i - 1], 0.5)
    expect ((point - vec2(1395.0, top + radius)).length() - radius).abs() < 0.29
  }
}

test "a line along a fill's edge is shared, even if rounding puts it just inside" {
  (y, slope) = (each("0", ".01", "-.01", ".02"), each("", "skewY(10)"))
  content = "<g transform='{slope}'><path d='M0 {y}H30' stroke='red'/><path {block} FILL/></g>"
  expect sketch_of(content.replace("FILL", ""))
    == sketch_of(content.replace("FILL", "fill-opacity='.5'"))
}

test "a line that follows an edge is cut where it goes under the fill" {
  y = each("5", "5.01")
  expect sketch_of("<path d='M0 {y}H30' stroke='red'/><path d='M5 5H15V0H25V10H5'/>").rounded()
    == points("0,{y} 15,{y} | 25,{y} 30,{y} | 5,5 15,5 15,0 25,0 25,10 5,10 5,5").rounded()
}

test "a line along an edge that has the fill on both sides is covered" {
  expect sketch_of("{wire}<path d='M10 0H20V10H10zM12 5H18V8H12z'/>")
    == points("0,5 10,5 | 20,5 30,5 | {block_points} | 12,5 18,5 18,8 12,8 12,5")
}

test "a line that crosses an edge at a slight angle is cut just where it crosses" {
  expect sketch_of("<path d='M0-1 100 1' stroke='red'/><path d='M0 0H100V9H0'/>")
    == points("0,-1 50,0 | 0,0 100,0 100,9 0,9 0,0")
}

test "a curve along a fill's edge isn't covered, however each is given" {
  content = "<circle r='50' transform='rotate({each(0, 7, 100)})'/><path d='M30 40A50 50 0 0 0 14-48V-90' fill='none' stroke='red'/>"
  front = "<circle r='50' transform='rotate(-3)' FILL/>"
  expect sketch_of(content + front.replace("FILL", ""))
    == sketch_of(content + front.replace("FILL", "fill-opacity='.5'"))
}

test "shapes that only touch a circle don't cut it, and leave nothing if they're behind it" {
  (degrees, radius) = (each(0..40) * 7, each(2, 10, 30, 45))
  shape = each("<circle cx='{50 - radius}' r='{radius}'/>", "<path d='M50 0 0 9V-{radius}'/>")
  (small, large) = ("<g transform='rotate({degrees})'>{shape}</g>", "<circle r='50'/>")
  expect sketch_of(large + small).lines[..1] == sketch_of(large).lines
  expect sharing.draw_once(sketch_of(small + large)) == sharing.draw_once(sketch_of(large))
}

test "thin strips cover a line between them, and a slit shows it" {
  strips =
    List.filled_by(200, i => "<rect x='{10 + F64(i) / 100}' width='.01' height='10'/>").join("")
  [before, slit, after, ..] = svg_helpers.artwork_of(
    "{wire}{strips}<rect x='12.1' width='9' height='10'/>"
  ).strokes else panic("there are many lines")
  (start, end) = (before.points[0].x, after.points[1].x)
  ends = [before.points[1], slit.points[0], slit.points[1], after.points[0]]
  expect ends.list().map(point => (point.x / (end - start) * 30).round_to(6))
    == [10.0, 12.0, 12.1, 21.1]
}

test "a fill that's given again covers no more, but one with another rule or group does" {
  holed = "<path d='M10 0H20V10H10zM12 2H18V8H12z' fill-rule='evenodd'/>"
  content = each(
    "{wire}{holed.replace("evenodd", "nonzero")}{holed}",
    "{wire}<path {block}/><g opacity='.5'><circle cx='15' cy='5' r='1'/><path {block}/></g>",
    wire + "<path {block}/>".repeat(50),
  )
  [before, after, ..] = sketch_of(content).lines else panic("the wire is in two pieces")
  expect [before, after].list() == points("0,5 10,5 | 20,5 30,5 | {block_points}").lines[..2]
}
