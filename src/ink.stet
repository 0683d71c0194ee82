// A coarse map of where lines run on the page, for keeping labels off them.
import ./geometry { Point, Rect, walk }
import ./page { Page }

const cell = 5

pub type Ink { columns: Int, is_inked: List<Bool> }

pub fn Ink.new(page: Page, lines: [List<Point>]) -> Ink {
  columns = page.width / cell + 1
  var ink = Ink { columns, is_inked: List.filled(columns * (page.height / cell + 1), false) }
  for line in lines {
    for at, point in line {
      ink.mark(point)
      if at > 0 {
        walk(line[at - 1], point, F64(cell) / 2, step => ink.mark(step))
      }
    }
  }

  ink
}

fn Ink.mark(edit self, point: Point) {
  @is_inked[point.y / cell * @columns + point.x / cell] = true
}

// The box has to be on the page.
pub fn Ink.touches(self, box: Rect) -> Bool {
  for row in box.top / cell..=box.bottom / cell {
    for column in box.left / cell..=box.right / cell {
      if @is_inked[row * @columns + column] { return true }
    }
  }

  false
}

// If this is true, a line passes within 0.7 mm of the point, which has to be on the page.
pub fn Ink.is_at(self, point: Point) -> Bool {
  @is_inked[point.y / cell * @columns + point.x / cell]
}
