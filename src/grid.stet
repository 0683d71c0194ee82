// Finds the straight sides that are near a place on the page, without looking at all the others.
import vectors { Vec2, vec2 }
import ./exact { Bounds, Side }
import ./page { Page }

// Each square cell lists the ids that were put in it. Those at the edge take in what's off the
// page.
pub type Grid { cell: F64, columns: Size, rows: Size, cells: List<List<Size>> }

pub fn Grid.new(page: Page, cell: Int) -> Grid {
  (columns, rows) = (page.width / cell + 1, page.height / cell + 1)
  Grid { cell: F64(cell), columns, rows, cells: List.filled(columns * rows, []) }
}

// Makes `at` list this id for every point within `reach` of the side, and for some others. Sides
// that are added in a row with the same id list it once.
pub fn Grid.add(edit self, id: Size, side: Side, reach: F64) {
  for index in @cells_along(side, reach) {
    if @cells[index].last() != id { @cells[index].push(id) }
  }
}

pub fn Grid.at(self, point: Vec2<F64>) -> [Size] {
  @cells[@column(point.x) * @rows + @row(point.y)]
}

// Visits the ids that `at` lists for every point within `reach` of the side, and some others.
pub fn Grid.visit_along(self, side: Side, reach: F64, visit: fn(Size)) {
  for index in @cells_along(side, reach) {
    for id in @cells[index] { visit(id) }
  }
}

pub fn Grid.cell_count(self) -> Size { @cells.size }
pub fn Grid.ids(self, cell: Size) -> [Size] { @cells[cell] }

pub fn Grid.middle(self, cell: Size) -> Vec2<F64> {
  vec2(F64(cell / @rows) + 0.5, F64(cell % @rows) + 0.5) * @cell
}

pub fn Grid.cells_in(self, box: Bounds) -> List<Size> {
  var found = List<Size>()
  for column in @column(box.low.x)..=@column(box.high.x) {
    for row in @row(box.low.y)..=@row(box.high.y) { found.push(column * @rows + row) }
  }

  found
}

fn Grid.column(self, x: F64) -> Int { (x / @cell).to_int_clamped(0, @columns - 1) }
fn Grid.row(self, y: F64) -> Int { (y / @cell).to_int_clamped(0, @rows - 1) }

pub fn Grid.cells_along(self, side: Side, reach: F64) -> List<Size> {
  (left, right) = if side.from.x <= side.to.x { (side.from, side.to) } else { (side.to, side.from) }
  width = right.x - left.x
  var found = List<Size>()
  for column in @column(left.x - reach)..=@column(right.x + reach) {
    // The heights at which the side comes within reach of this column, and goes out again.
    (start, end) = (F64(column) * @cell - reach, F64(column + 1) * @cell + reach)
    enters = if start > left.x { left.mix(right, (start - left.x) / width).y } else { left.y }
    leaves = if end < right.x { left.mix(right, (end - left.x) / width).y } else { right.y }
    for row in @row(min(enters, leaves) - reach)..=@row(max(enters, leaves) + reach) {
      found.push(column * @rows + row)
    }
  }

  found
}
