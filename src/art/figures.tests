import ./numbers { units }
import ./path_data { flattened_text }
import ./xml

fn outline_of(tag: Str) -> List<Subpath> {
  element = xml.parse("<{tag}/>")[0]
  figure = Figure.from_name(element.name) else panic("it's a shape")
  figure.outline(Measures { values: element.attributes, units })
}

test "straight shapes start and run as SVG 2 says" {
  (tag, wanted) = each(
    (`line x2="50%" y1="1in" y2="50%"`, "0,96 100,50"),
    (`polyline points="1,2 3 4,5-6"`, "1,2 3,4 5,-6"),
    (`polygon points="1,2 3,4 5,0"`, "1,2 3,4 5,0 1,2"),
    (`rect x="1" y="2" width="10%" height="10%"`, "1,2 21,2 21,12 1,12 1,2"),
    (`rect width="4" height="3" rx="1" ry="0"`, "0,0 4,0 4,3 0,3 0,0"),
    (`path d="path('M1 2 3 4')"`, "1,2 3,4"),
  )
  expect flattened_text(outline_of(tag)) == wanted
}

test "round shapes are the paths that SVG 2 gives for them" {
  (tag, path) = each(
    (
      `circle cx="9" cy="8" r="5"`,
      "M14 8A5 5 0 0 1 9 13 5 5 0 0 1 4 8 5 5 0 0 1 9 3 5 5 0 0 1 14 8",
    ),
    (`ellipse rx="2%" ry="2%"`, "M4 0A4 2 0 0 1 0 2 4 2 0 0 1-4 0 4 2 0 0 1 0-2 4 2 0 0 1 4 0"),
    (`ellipse rx="auto" ry="1"`, "M1 0A1 1 0 0 1 0 1 1 1 0 0 1-1 0 1 1 0 0 1 0-1 1 1 0 0 1 1 0"),
    (
      `rect width="9" height="4" rx="3"`,
      "M3 0H6a3 2 0 0 1 3 2v0a3 2 0 0 1-3 2H3a3 2 0 0 1-3-2v0a3 2 0 0 1 3-2",
    ),
  )
  expect outline_of(tag) == path_data.parse(path)
}

expect outline_of(`circle r="10%"`)[0].start.x.is_near(15.811, 0.001)

test "a shape with no size has no outline" {
  expect outline_of(
    each(
      "path",
      "circle",
      "polygon",
      `polyline points="1 1"`,
      `rect width="5"`,
      `ellipse rx="0" ry="5"`,
    )
  ) == []
}

test "says what's bad" {
  (tag, what) = each(
    (`path d="M1"`, "bad path data"),
    (`polygon points="1 2 3"`, "bad points"),
    (`polyline points="1 2 3 x"`, "bad points"),
    (`circle r="-1"`, "a bad length for r"),
    (`rect x="left" width="1" height="1"`, "a bad length for x"),
  )
  expect outline_of(tag) fails Fault { what: found } and found == "has {what}"
}
