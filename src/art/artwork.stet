// Turns an SVG file into the drawing that its outlines would give as points.
import vectors { Vec2 }
import /src/drawing { Drawing, Stroke }
import /src/geometry { mm }
import /src/page
import ./curves { Precision }
import ./omission { Omission }
import ./problem { Problem, max_elements }
import ./scene { Scene, Shape }
import ./xml

pub data Artwork { strokes: Drawing, left_out: Set<Omission> = Set() }

// How closely curves are followed on the page. Rounding to the page takes up the rest of 0.1 mm.
const tolerance = F64(mm) / 80

// Returns none if the file doesn't begin like an SVG.
pub fn read(file: [u8]) -> Artwork? {
  elements = xml.parse(try xml.decode(file), max_elements) catch e {
    fail match e {
      xml.Broken(broken) => Problem.broken(broken)
      xml.TooManyElements(_) => Problem.too_many_elements
    }
  }

  scene = Scene(elements)
  strokes = lines(near_unit_size(scene.shapes)).map(points => Stroke { points })
  if strokes.is_empty() { fail Problem.no_lines(scene.left_out) }
  Artwork { strokes, left_out: scene.left_out }
}

// At this size no product overflows or vanishes. Scaling by a power of two changes no digit, so it
// doesn't change the pages either.
fn near_unit_size(take shapes: List<Shape>) -> List<Shape> {
  var largest = 0.0
  for shape in shapes {
    if shape.is_paper { continue }
    for point in shape.subpaths.flat_map(subpath => subpath.points()) {
      largest = max(largest, point.max_abs_component())
    }
  }

  (_, exponent) = largest.frexp()
  var scaled = shapes
  for edit shape in scaled {
    for edit subpath in shape.subpaths {
      subpath = subpath.map(point => point.map(x => x.ldexp(-exponent)))
    }
  }

  scaled
}

fn lines(shapes: [Shape]) -> List<List<Vec2<F64>>> {
  subpaths = shapes.filter(shape => not shape.is_paper).flat_map(shape => shape.subpaths)
  window = curves.bounds(subpaths) else return []
  fine = tolerance / page.zoom_for(window.size())
  subpaths.map(subpath => subpath.flatten(Precision { fine, coarse: fine, window }))
}
