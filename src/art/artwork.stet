// Turns an SVG file into the drawing that its outlines would give as points.
import vectors { vec2 }
import /src/drawing { Drawing, Stroke }
import /src/exact { Bounds, Line }
import /src/geometry { mm }
import /src/page
import ./cover { Layer }
import ./curves { Precision }
import ./omission { Omission }
import ./problem { Problem, max_elements }
import ./scene { Scene, Shape }
import ./xml

pub data Artwork { strokes: Drawing, left_out: Set<Omission> = Set() }

// How closely curves are followed on the page. Rounding to the page takes up the rest of 0.1 mm.
const tolerance = F64(mm) / 80

// The scale is settled once the drawing's corners move less than this on the page. Each round finds
// them some ten thousand times more exactly, so a few rounds use up every digit.
const margin = 1.0 * F64(mm)
const max_rounds = 8

// Returns none if the file doesn't begin like an SVG.
pub fn read(file: [u8]) -> Artwork? {
  text = try (xml.decode(file) catch broken { fail Problem.broken(broken) })
  elements = xml.parse(text, max_elements) catch e {
    fail match e {
      xml.Broken(broken) => Problem.broken(broken)
      xml.TooManyElements(_) => Problem.too_many_elements
    }
  }

  scene = Scene(text, elements)
  strokes = lines(near_unit_size(scene.shapes)).map(points => Stroke { points })
  if strokes.is_empty() { fail Problem.no_lines(scene.left_out) }
  Artwork { strokes, left_out: scene.left_out }
}

// At this size no product overflows or vanishes. Scaling by a power of two changes no digit, so it
// doesn't change the pages either. It does spoil decimals, so a drawing of any usual size is left
// as it is.
fn near_unit_size(take shapes: List<Shape>) -> List<Shape> {
  var largest = 0.0
  for shape in shapes {
    if shape.is_paper { continue }
    for point in shape.subpaths.flat_map(subpath => subpath.points()) {
      largest = max(largest, point.max_abs_component())
    }
  }

  (_, exponent) = largest.frexp()
  if exponent.abs() <= 32 { return shapes }
  var scaled = shapes
  for edit shape in scaled {
    for edit subpath in shape.subpaths {
      subpath = subpath.map(point => point.map(x => x.ldexp(-exponent)))
    }
  }

  scaled
}

// What's left of the outlines. Only that is scaled to fill the page, so if the paper has covered
// some of them, the rest have to be followed again more closely.
fn lines(shapes: [Shape]) -> List<Line> {
  drawn = shapes.filter(shape => not shape.is_paper).flat_map(shape => shape.subpaths)
  whole = curves.bounds(drawn) else return []
  var window = whole, left = List<Line>()
  for _ in 0..max_rounds {
    zoom = zoom_for(window)
    layers = shapes.map(shape => {
      // The paper may be far larger than all the rest.
      extent = if shape.is_paper {
        Bounds.of(shape.subpaths.flat_map(subpath => subpath.points()))
      } else {
        whole
      }

      precision = Precision {
        fine: tolerance / zoom,
        coarse: tolerance / zoom_for(extent),
        window: window.grown(margin / zoom),
      }

      Layer {
        lines: shape.subpaths.map(subpath => subpath.flatten(precision)),
        is_drawn: not shape.is_paper,
        is_even_odd: shape.is_even_odd,
        covers_from: shape.covers_from,
      }
    })

    left = cover.uncovered(layers, whole, zoom)
    if left.is_empty() { break }
    found = Bounds.of(left.flatten())
    moved = max((found.low - window.low).length(), (found.high - window.high).length())
    if moved * zoom <= margin { break }
    window = found
  }

  left
}

// A lone point has no size to scale by, so it's given a little.
fn zoom_for(window: Bounds) -> F64 { page.zoom_for(window.size().max(vec2(1e-100, 1e-100))) }
