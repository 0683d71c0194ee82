// The area that an SVG says its picture takes up.
import vectors { Vec2, vec2 }
import /src/exact { Bounds }
import ./curves { Precision, Subpath }
import ./decimals
import ./fill { Fill }
import ./numbers { Units, usual_font_size }
import ./transform { Transform }

// `stretch` is how a browser distorts the picture to fit its size. The `loose` sides, "width" or
// "height", are those that the file leaves to the browser.
pub data Canvas { area: Bounds, stretch: Transform = Transform {}, loose: List<Text> = [] }

// What a browser gives a picture that has no size.
const usual_size = vec2(300.0, 150.0)

// The paper may fall short of each edge by this share of the width or the height.
const margin = 0.01

// A shape that falls short by just the margin may seem to miss it in the last few digits.
const slack = 1e-6

// `root` is what the root element declares.
pub fn Canvas.new(root: Map<Text, Text>) -> Canvas {
  (width, height) = (fixed_size(root, "width"), fixed_size(root, "height"))
  if numbers.list(root.get("viewBox") else "") is some([x, y, across, down])
      and across > 0
      and down > 0 {
    area = Bounds { low: vec2(x, y), high: decimals.vector_sum(vec2(x, y), vec2(across, down)) }
    is_stretched = (root.get("preserveAspectRatio") else "").words().has("none")
    if is_stretched and (width, height) is (some(wide), some(high)) {
      return Canvas { area, stretch: transform.scale(wide / across, high / down) }
    }

    return Canvas { area }
  }

  Canvas {
    area: Bounds {
      low: Vec2.zero(),
      high: vec2(width else usual_size.x, height else usual_size.y),
    },
    loose: [Text("width"), Text("height")].filter(name => fixed_size(root, name) is none),
  }
}

// A percentage is of the browser's window, so it comes to nothing here.
fn fixed_size(root: Map<Text, Text>, name: Str) -> F64? {
  units = Units {
    viewport: Vec2.zero(),
    font_size: usual_font_size,
    root_font_size: usual_font_size,
  }

  size = try units.length(try root.get(name), 0)
  if size > 0 { size } else { none }
}

// Whether a shape's fill has all of the canvas under it, apart from the margin.
pub fn Canvas.is_under(self, subpaths: [Subpath], is_even_odd: Bool) -> Bool {
  // Here the canvas is a square of size 1.
  (low, size) = (@stretch.apply(@area.low), @stretch.turn(@area.size()))
  inner = Bounds { low: vec2(0.0, 0.0), high: vec2(1.0, 1.0) }.grown(-margin - slack)
  outline = subpaths.map(subpath => subpath.map(point => (point - low).over(size)))

  // Most shapes are plainly too small, which saves following their curves.
  hull = Bounds.of(outline.flat_map(subpath => subpath.points()))
  if not inner.corners().all(corner => hull.meets(Bounds.of([corner]))) { return false }
  precision = Precision { fine: slack, coarse: F64.infinity(), window: inner }
  Fill(outline.map(subpath => subpath.flatten(precision)), is_even_odd).encloses(inner)
}
