// Draws a puzzle, and its key, as SVG. One unit is a tenth of a millimeter.
import markup
import ./geometry { Point, mm }
import ./grade
import ./labels
import ./marks { ring_radius, ring_width, spot_radius, star }
import ./puzzle { Label, Puzzle, Stop }

pub fn puzzle_page(puzzle: Puzzle) -> Text { sheet(puzzle, "Dot to dot", "") }

// The key is drawn from the puzzle's marks, so it's just what a child who follows them will get.
pub fn key_page(puzzle: Puzzle) -> Text {
  var lines = List<Html>()
  for (from, to) in puzzle.jumps() {
    lines.push("<line x1='{from.x}' y1='{from.y}' x2='{to.x}' y2='{to.y}'/>\n")
  }

  sheet(
    puzzle,
    "Key",
    """
      <g id='answer' stroke='#2f7de1' stroke-width='7' stroke-linecap='round'>
      {lines}</g>
      """,
  )
}

fn sheet(puzzle: Puzzle, title: Str, answer: Html) -> Text {
  page = puzzle.page
  printed = puzzle.printed.map(line => printed_line(line))
  dots = puzzle.stops.map(stop => mark(stop))
  texts = puzzle.labels.map(label => label_text(label))
  document: Html = """
    <svg xmlns='http://www.w3.org/2000/svg' width='{page.width / mm}mm' height='{page.height / mm}mm' viewBox='0 0 {page.width} {page.height}' font-family='Helvetica, Arial, sans-serif' font-size='{labels.font_size}'>
    <title>{title}</title>
    <rect width='{page.width}' height='{page.height}' fill='white'/>
    <g id='printed' fill='none' stroke='#444' stroke-width='5' stroke-linecap='round' stroke-linejoin='round'>
    {printed}</g>
    {answer}
    <g id='dots'>
    {dots}</g>
    <g id='labels' text-anchor='middle'>
    {texts}</g>
    {footer(puzzle, title)}
    </svg>

    """
  document.xml()
}

fn coordinates(points: [Point]) -> Text { points.map(p => "{p.x},{p.y}").join(" ") }

fn printed_line(line: [Point]) -> Html {
  // A line of one point shows nothing unless the point is repeated.
  points = if line is [only] { coordinates([only, only]) } else { coordinates(line) }
  "<polyline points='{points}'/>\n"
}

fn mark(stop: Stop) -> Html {
  Point { x, y } = stop.at
  match stop.pencil {
    :passes => "<circle cx='{x}' cy='{y}' r='{spot_radius}'/>\n"
    :lands => "<circle cx='{x}' cy='{y}' r='{ring_radius}' fill='white' stroke='black' stroke-width='{ring_width}'/><circle cx='{x}' cy='{y}' r='{spot_radius}'/>\n"
    :lifts => "<polygon points='{coordinates(star_at(stop.at))}'/>\n"
  }
}

fn star_at(center: Point) -> List<Point> {
  star.map(p => Point { x: center.x + p.x, y: center.y + p.y })
}

fn label_text(label: Label) -> Html {
  center = label.box.center()
  baseline = center.y + labels.text_height / 2 - 1  // Round characters dip below the baseline.
  "<text x='{center.x}' y='{baseline}'>{label.text}</text>\n"
}

fn footer(puzzle: Puzzle, title: Str) -> Html {
  left = 15 * mm
  right = puzzle.page.width - left
  rule = puzzle.page.height - 25 * mm
  upper = rule + 7 * mm
  lower = rule + 14 * mm
  first = puzzle.labels[0].text
  last = puzzle.labels[puzzle.labels.size - 1].text
  """
    <g id='instructions'>
    <path d='M{left} {rule}H{right}' stroke='#bbb' stroke-width='3'/>
    <text x='{left}' y='{upper}'>Join the dots from {first} to {last}. {puzzle.sequence.instruction}</text>
    <text x='{right}' y='{upper}' text-anchor='end' font-weight='bold'>{title} ({grade.of(puzzle).level.name})</text>
    {mark(Stop { at: Point { x: left + 2 * mm, y: lower - 15 }, pencil: :lands })}
    <text x='{left + 6 * mm}' y='{lower}'>Put your pencil down here.</text>
    {mark(Stop { at: Point { x: left + 70 * mm, y: lower - 15 }, pencil: :lifts })}
    <text x='{left + 74 * mm}' y='{lower}'>Lift your pencil here.</text>
    </g>
    """
}
