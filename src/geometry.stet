// Points and boxes on the page. Every length is a whole number of tenths of a millimeter, so the
// positions that the rules judge are exactly those that are printed. y grows downward.

pub const mm = 10

pub data Point { x: Int, y: Int }

// Includes its edges.
pub data Rect { left: Int, top: Int, right: Int, bottom: Int }

pub fn Rect.width(self) -> Int { @right - @left }
pub fn Rect.height(self) -> Int { @bottom - @top }

pub fn Rect.encloses(self, inner: Rect) -> Bool {
  @left <= inner.left and inner.right <= @right and @top <= inner.top and inner.bottom <= @bottom
}

// Rounds a length that was worked out from others on the page.
pub fn rounded(length: F64) -> Int { length.round().to_int() else panic("a length is finite") }
