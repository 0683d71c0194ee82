// The sheet of paper, and how a drawing is scaled to fill it.
import vectors { Vec2, vec2 }
import ./drawing { Drawing }
import ./exact { Line }
import ./geometry { Point, Rect, mm, rounded_line }

// The sheet is as narrow as A4 and as short as US Letter, so that it prints whole on both.
pub table Page | width: Int | height: Int {
  portrait     | 2100       | 2790
  landscape    | 2790       | 2100
}

// Where labels may go: inside a printer's margins, and above the instructions.
pub fn Page.label_area(self) -> Rect {
  Rect { left: 8 * mm, top: 8 * mm, right: @width - 8 * mm, bottom: @height - 26 * mm }
}

// Where the drawing goes, which leaves room for labels all around it.
pub fn Page.drawing_area(self) -> Rect {
  Rect { left: 20 * mm, top: 18 * mm, right: @width - 20 * mm, bottom: @height - 36 * mm }
}

// A drawing as it lies on the page. No line has the same point twice in a row.
pub data Picture { page: Page, lines: List<List<Point>> }

// The same, before its points are rounded.
pub data Sketch { page: Page, lines: List<Line> }

pub fn Sketch.rounded(self) -> Picture {
  Picture { page: @page, lines: @lines.map(line => rounded_line(line)) }
}

// Scales the drawing to fill the page, keeps its proportions and centers it.
pub fn fit(strokes: Drawing) -> Sketch {
  // Coordinates are halved, so that the difference of any two is finite.
  var low = strokes[0].points[0] / 2, high = low
  for stroke in strokes {
    for point in stroke.points {
      low = low.min(point / 2)
      high = high.max(point / 2)
    }
  }

  size = high - low
  longest = max(size.x, size.y)
  to_unit = if longest > 0 { longest } else { 1.0 }  // A lone point has no size to divide by.
  shape = size / to_unit
  page: Page = if scale(:landscape, shape) > scale(:portrait, shape) {
    :landscape
  } else {
    :portrait
  }

  zoom = if longest > 0 { scale(page, shape) } else { 0.0 }
  area = page.drawing_area()

  center = vec2(F64(area.left + area.right), F64(area.top + area.bottom)) / 2
  lines = strokes.map(stroke => {
    stroke.points.map(point => center + ((point / 2 - low) / to_unit - shape / 2) * zoom)
  })

  Sketch { page, lines }
}

// How much `fit` enlarges a drawing of this width and height, which aren't both 0.
pub fn zoom_for(size: Vec2<F64>) -> F64 { max(scale(:portrait, size), scale(:landscape, size)) }

// The most that a drawing of this width and height can be enlarged.
fn scale(page: Page, shape: Vec2<F64>) -> F64 {
  area = page.drawing_area()
  min(F64(area.width()) / shape.x, F64(area.height()) / shape.y)
}

test "a tall drawing is centered on an upright page" {
  expect fit(drawing.parse("0,0 0,0 1,9")).rounded()
    == Picture { page: :portrait, lines: [[Point { x: 925, y: 180 }, Point { x: 1175, y: 2430 }]] }
}

test "a wide drawing turns the page" {
  expect fit(drawing.parse("-5,3 5,3")).rounded()
    == Picture { page: :landscape, lines: [[Point { x: 200, y: 960 }, Point { x: 2590, y: 960 }]] }
}

test "a drawing of any size stays on the page" {
  text =
    each("7,7", "-1.7e308,1.7e308 1.7e308,-1.7e308", "0,0 5e-324,1e-320", "1e300,0 1e300,1e-300")
  picture = fit(drawing.parse(text)).rounded()
  for p in picture.lines[0] {
    expect picture.page.drawing_area()
      .encloses(Rect { left: p.x, top: p.y, right: p.x, bottom: p.y })
  }
}

type Coordinate = Int where -1000 <= it <= 1000

// The tests of likeness start from the picture, so this covers the step before.
test "a drawing is only enlarged and centered" (given: List<(Coordinate, Coordinate)>) {
  points = [Point { x: 0, y: 0 }, Point { x: 3, y: 1 }] + given.map(((x, y)) => Point { x, y })
  picture = fit(drawing.parse(points.map(p => "{p.x},{p.y}\n").join(""))).rounded()
  expect picture.lines.map(line => line.size) == points.map(_ => 1)

  (box, area) = (geometry.bounds(points), picture.page.drawing_area())
  zoom = min(F64(area.width()) / F64(box.width()), F64(area.height()) / F64(box.height()))
  middle = Point { x: box.left + box.right, y: box.top + box.bottom }.vector() / 2
  for i, point in points {
    expected = area.center().vector() + (point.vector() - middle) * zoom
    expect (picture.lines[i][0].vector() - expected).length() < 0.71  // Each axis is rounded.
  }
}
