import ./samples { points, refusal, ruler, ruler_points, sketch_of }

const wedge = "<path d='M0 0H4V3'/>"

test "each shape or subpath is a line, and one with only a fill is closed" {
  (content, wanted) = each(
    ("<path d='M0 0H4V3M9 9h1v1'/>", "0,0 4,0 4,3 0,0 | 9,9 10,9 10,10 9,9"),
    ("<path d='M0 0H4V3' stroke='red'/><line x2='9' stroke='red'/>", "0,0 4,0 4,3 | 0,0 9,0"),
    ("<polyline points='0 0 4 0 4 3' stroke='red' stroke-opacity='0'/>", "0,0 4,0 4,3 0,0"),
    ("<path d='M5 5z' stroke='red' stroke-linecap='round'/>", "5,5 5,5"),
    ("<g visibility='hidden'><path d='M0 0H4V3' visibility='visible'/></g>", "0,0 4,0 4,3 0,0"),
    ("<a><path class='b' d='M0 0H4'/></a><defs><style>.b\{stroke:red}</style></defs>", "0,0 4,0"),
    (
      "<switch><title/><g requiredExtensions='ai'/>{wedge}<circle r='1'/></switch>",
      "0,0 4,0 4,3 0,0",
    ),
    ("<s:path xmlns:s='http://www.w3.org/2000/svg' d='M0 0H4V3'/>", "0,0 4,0 4,3 0,0"),
    ("<g font-size='2'><line x2='2em' y2='1in' stroke='red'/></g>", "0,0 4,96"),
  )
  expect sketch_of(ruler + content) == points("{ruler_points} | {wanted}")
}

test "what a browser wouldn't show isn't drawn, and needn't be right" {
  shape = each(wedge, "<path d='M0'/>", "<path d='M0 0H4V3' transform='bad'/>")
  (start, end) = each(
    ("<defs>", "</defs>"),
    ("<clipPath>", "</clipPath>"),
    ("<symbol>", "</symbol>"),
    ("<flowRoot>", "</flowRoot>"),
    ("<editor:g xmlns:editor='mine'>", "</editor:g>"),
    ("<g xmlns='mine'>", "</g>"),
    ("<g display='none'><g display='inline'>", "</g></g>"),
    ("<g opacity='0'><g opacity='1'>", "</g></g>"),
    ("<g style='visibility: collapse'>", "</g>"),
    ("<g fill='none' transform='bad'>", "</g>"),
    ("<g transform='scale(0)'>", "</g>"),
    ("<g systemLanguage='fr'>", "</g>"),
    ("<style>path \{ display: none } #ruler \{ display: inline }</style>", ""),
  )
  expect sketch_of(ruler.replace("/>", " id='ruler'/>{start}{shape}{end}")) == points(ruler_points)
}

test "a fill with no area or a stroke with no length shows nothing" {
  content = each("<line x2='9'/>", "<path d='M0 0 .1.3.3.9z'/>", "<path d='M1 1z' stroke='red'/>")
  expect sketch_of(ruler + content) == points(ruler_points)
}

test "transforms nest, and may be styles" {
  (outer, inner, wanted) = each(
    ("transform='translate(10 20)'", "transform='scale(2)'", "12,22 16,22"),
    ("transform='scale(2)'", "transform='translate(10 20)'", "22,42 26,42"),
    ("", "transform='scale(2)' style='transform: rotate(90deg)'", "-1,1 -1,3"),
    ("transform='scale(2)' transform-origin='center'", "", "-8,-3 -4,-3"),
  )
  expect sketch_of(
    "{ruler}<g {outer}><path d='M1 1H3' stroke='red' {inner}/></g>",
    "viewBox='0 0 20 10'",
  ) == points("{ruler_points} | {wanted}")
}

test "percentages are of the viewBox, or else the size" {
  (root, wanted) = each(
    ("viewBox='5 5 40 20' width='1' height='1'", "20,10"),
    ("width='1in' height='8'", "48,4"),
    ("width='100%'", "150,75"),
  )
  expect sketch_of("{ruler}<line x2='50%' y2='50%' stroke='red'/>", root)
    == points("{ruler_points} | 0,0 {wanted}")
}

expect sketch_of(wedge, "viewBox='0 0 5 5' width='10' height='5' preserveAspectRatio='none'")
  == points("0,0 8,0 8,3 0,0")

test "a refusal names the element" {
  (content, message) = each(
    ("\n<path id='a' d='M0'/>", `line 2: <path id="a"> has bad path data`),
    ("<rect width='x'/>", "line 1: <rect> has a bad length for width"),
    ("<g id='b' transform='x'><g>{wedge}</g></g>", `line 1: <g id="b"> has a bad transform`),
    ("<path d='M0 0h1e308h1e308' stroke='red'/>", "line 1: <path> has a length that's too large"),
    ("<g>", "line 1: broken XML: <g> is closed by </svg>"),
    ("", "the drawing has no lines"),
  )
  expect refusal(content) == message
}

expect Scene(xml.parse(each("<html/>", "<svg xmlns='other'/>"))) fails Problem.not_svg
