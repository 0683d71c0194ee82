import ./artwork
import ./omission
import ./svg_helpers { points, refusal, ruler, ruler_points, sketch_of }

const wedge = "<path d='M0 0H4V3'/>"

test "each shape or subpath is a line, and one with only a fill is closed" {
  (content, wanted) = each(
    ("<path d='M0 0H4V3M9 9h1v1'/>", "0,0 4,0 4,3 0,0 | 9,9 10,9 10,10 9,9"),
    ("<path d='M0 0H4V3' stroke='red'/><line x2='9' stroke='red'/>", "0,0 4,0 4,3 | 0,0 9,0"),
    ("<polyline points='0 0 4 0 4 3' stroke='red' stroke-opacity='0'/>", "0,0 4,0 4,3 0,0"),
    ("<path d='M5 5z' stroke='red' stroke-linecap='round'/>", "5,5 5,5"),
    ("<g visibility='hidden'><path d='M0 0H4V3' visibility='visible'/></g>", "0,0 4,0 4,3 0,0"),
    ("<a><path class='b' d='M0 0H4'/></a><defs><style>.b\{stroke:red}</style></defs>", "0,0 4,0"),
    (
      "<switch><title/><g requiredExtensions='ai'/>{wedge}<circle r='1'/></switch>",
      "0,0 4,0 4,3 0,0",
    ),
    ("<s:path xmlns:s='http://www.w3.org/2000/svg' d='M0 0H4V3'/>", "0,0 4,0 4,3 0,0"),
    ("<g font-size='2'><line x2='2em' y2='1in' stroke='red'/></g>", "0,0 4,96"),
  )
  expect sketch_of(ruler + content) == points("{ruler_points} | {wanted}")
}

test "what a browser wouldn't show isn't drawn, and needn't be right" {
  shape = each(wedge, "<path d='M0'/>", "<path d='M0 0H4V3' transform='bad'/>")
  (start, end) = each(
    ("<defs>", "</defs>"),
    ("<clipPath>", "</clipPath>"),
    ("<symbol>", "</symbol>"),
    ("<flowRoot>", "</flowRoot>"),
    ("<editor:g xmlns:editor='mine'>", "</editor:g>"),
    ("<g xmlns='mine'>", "</g>"),
    ("<g display='none'><g display='inline'>", "</g></g>"),
    ("<g opacity='0'><g opacity='1'>", "</g></g>"),
    ("<g style='visibility: collapse'>", "</g>"),
    ("<g fill='none' transform='bad'>", "</g>"),
    ("<g transform='scale(0)'>", "</g>"),
    ("<g systemLanguage='fr'>", "</g>"),
    ("<style>path \{ display: none } #ruler \{ display: inline }</style>", ""),
  )
  expect sketch_of(ruler.replace("/>", " id='ruler'/>{start}{shape}{end}")) == points(ruler_points)
}

test "a fill with no area or a stroke with no length shows nothing" {
  content = each("<line x2='9'/>", "<path d='M0 0 .1.3.3.9z'/>", "<path d='M1 1z' stroke='red'/>")
  expect sketch_of(ruler + content) == points(ruler_points)
}

test "transforms nest, and may be styles" {
  (outer, inner, wanted) = each(
    ("transform='translate(10 20)'", "transform='scale(2)'", "12,22 16,22"),
    ("transform='scale(2)'", "transform='translate(10 20)'", "22,42 26,42"),
    ("", "transform='scale(2)' style='transform: rotate(90deg)'", "-1,1 -1,3"),
    ("transform='scale(2)' transform-origin='center'", "", "-8,-3 -4,-3"),
  )
  expect sketch_of(
    "{ruler}<g {outer}><path d='M1 1H3' stroke='red' {inner}/></g>",
    "viewBox='0 0 20 10'",
  ) == points("{ruler_points} | {wanted}")
}

test "percentages are of the viewBox, or else the size" {
  (root, wanted) = each(
    ("viewBox='5 5 40 20' width='1' height='1'", "20,10"),
    ("width='1in' height='8'", "48,4"),
    ("width='100%'", "150,75"),
  )
  expect sketch_of("{ruler}<line x2='50%' y2='50%' stroke='red'/>", root)
    == points("{ruler_points} | 0,0 {wanted}")
}

expect sketch_of(wedge, "viewBox='0 0 5 5' width='10' height='5' preserveAspectRatio='none'")
  == points("0,0 8,0 8,3 0,0")

test "a refusal names the element" {
  (content, message) = each(
    ("\n<path id='a' d='M0'/>", `line 2: <path id="a"> has bad path data`),
    ("<rect width='x'/>", "line 1: <rect> has a bad length for width"),
    ("<g id='b' transform='x'><g>{wedge}</g></g>", `line 1: <g id="b"> has a bad transform`),
    ("<path d='M0 0h1e308h1e308' stroke='red'/>", "line 1: <path> has a length that's too large"),
    ("<g>", "line 1: broken XML: <g> is closed by </svg>"),
    ("", "the drawing has no lines"),
  )
  expect refusal(content) == message
}

expect artwork.read(each("<html/>", "<svg xmlns='other'/>")) fails Problem.not_svg

test "a transform may be measured from the element's own box" {
  style = "transform='scale(2)' style='transform-box: fill-box; transform-origin: center'"
  content = each("<path d='M10 10H14V12' {style}/>", "<g {style}><path d='M10 10H14V12'/></g>")
  expect sketch_of("{ruler}<g transform='translate(1)'>{content}</g>")
    == points("{ruler_points} | 9,9 17,9 17,13 9,9")
}

test "a use draws its target there, with the use's styles and not its parent's" {
  (content, wanted) = each(
    ("<use href='#a' stroke='red'/>", "0,0 4,0 4,3"),
    ("<use xlink:href='#a' x='1' y='2' transform='scale(2)'/>", "2,4 10,4 10,10 2,4"),
    ("<use xmlns:l='http://www.w3.org/1999/xlink' l:href='#b'/>", "5,0 9,0 9,3 5,0"),
    (
      "<use href='#%61' xlink:href='#b'/><use href='#a' x='9'/>",
      "0,0 4,0 4,3 0,0 | 9,0 13,0 13,3 9,0",
    ),
    (
      "<use href='#b' stroke='red'/><use href='#b' y='5' stroke='red'/>",
      "5,0 9,0 9,3 | 5,5 9,5 9,8",
    ),
    ("<use href='#a' fill='none'/><use href='#hidden'/><use href='#x' display='none'/>", ""),
    ("<use href='#x' visibility='hidden'/><defs><use href='#x'/></defs>", ""),
  )
  definitions = """
    <g id='hidden' display='none' fill='none' transform='scale(9)'>
    <path id='a' d='M0 0H4V3'/><g id='b'><use href='#a' x='5'/></g><circle id='a' r='1'/>
    </g>
    """
  expect sketch_of(ruler + content + definitions) == points("{ruler_points} | {wanted}")
}

test "a use has to lead to another element of this file" {
  (content, fault) = each(
    ("<use id='u' href='#u'/>", "leads back to itself"),
    ("<g id='g'><use id='u' href='#g'/></g>", "leads back to itself"),
    ("<use id='u' href='#v'/><use id='v' href='#u'/>", "leads back to itself"),
    ("<use id='u' href='#x'/>", "leads to nothing"),
    ("<use id='u'/>", "leads to nothing"),
    ("<use id='u' href='other.svg#u'/>", "leads to another file"),
    ("<use id='u' href='#w' x='far'/><g id='w'>{wedge}</g>", "has a bad length for x"),
  )
  expect refusal(ruler + content) == "line 1: <use id=\"u\"> {fault}"
}

const too_many = "the drawing has over 100,000 elements, counting each use"

test "there may be 100,000 elements, counting each use" {
  set_time_limit(120s)

  // The root, the ruler and a group of 1,000 come to 1,002. Each use adds itself and the group.
  content =
    "{ruler}<g id='a'>{"<g/>".repeat(999)}</g>" + "<use href='#a'/>".repeat(98) + "<g/>".repeat(900)
  expect refusal(content) == ""
  expect refusal(each(content + "<desc/>", ruler + "<g/>".repeat(99_999))) == too_many
}

test "uses that multiply are refused before they fill the memory" {
  set_time_limit(120s)
  var content = "<g id='0'/>"
  for i in 1..=50 {
    content.add("<g id='{i}'>{"<use href='#{i - 1}'/>".repeat(10)}</g>")
  }

  expect refusal("<defs>{content}</defs><use href='#50'/>") == too_many
}

test "what can't be drawn is named, unless it's hidden" {
  (content, wanted) = each(
    ("<text>a</text><image/><text>b</text><foreignObject/>", "foreignObject, image, text"),
    ("<svg><text>a</text><path d='bad'/></svg>", "svg"),
    ("<symbol id='s'>{wedge}</symbol><use href='#s'/>", "symbol"),
    ("<defs><text id='t'>a</text></defs><use href='#t'/>", "text"),
    ("<text visibility='hidden'><tspan visibility='visible'>a</tspan></text>", "text"),
    ("<text fill='none'><tspan fill='red'>a</tspan></text>", "text"),
    ("<svg visibility='hidden'><g visibility='visible'>{wedge}</g></svg>", "svg"),
    ("<g fill='none'><image/></g>", "image"),
    ("<symbol>{wedge}</symbol><defs><image/></defs><tspan>a</tspan>", ""),
    ("<defs><g id='g'><symbol/></g></defs><use href='#g'/>", ""),
    ("<text fill='none'>a</text><image opacity='0'/><svg display='none'/>", ""),
    ("<g visibility='hidden'><text><tspan>a</tspan></text><svg>{wedge}</svg></g>", ""),
    ("<switch><foreignObject requiredExtensions='ai'/><g/></switch>", ""),
  )
  found = svg_helpers.artwork_of(ruler + content)
  expect found.strokes.size == 1
  expect (omission.notice(found.left_out) else "").trim_prefix("Left out: ") == wanted
}
