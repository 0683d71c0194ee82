// Helps the tests to compare an SVG with a list of points.
import /src/drawing
import /src/page { Sketch }
import ./artwork { Artwork }

pub fn artwork_of(content: Str, root: Str = "") -> Artwork {
  artwork.read("<svg xmlns='http://www.w3.org/2000/svg' {root}>{content}</svg>")
    else panic("it begins with <")
}

// The lines are on the page but not yet rounded, so any difference that could matter is there.
pub fn sketch_of(content: Str, root: Str = "") -> Sketch {
  page.fit(artwork_of(content, root).strokes)
}

// The lines have a bar between them.
pub fn points(lines: Str) -> Sketch { page.fit(drawing.parse(lines.replace("|", "\n"))) }

// The message, or "" if it isn't refused.
pub fn refusal(content: Str, root: Str = "") -> Text {
  _ = artwork_of(content, root) catch e { return e.message() }
  ""
}

// A line that fixes the scale, so that a shape beside it can't move or grow unnoticed.
pub const ruler = "<path d='M-100 0H-90' stroke='red'/>"
pub const ruler_points = "-100,0 -90,0"
