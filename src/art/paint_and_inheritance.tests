// How an element's fill, stroke and font size follow from its own styles and its parent's.
import ./css
import ./numbers { units }
import ./style { Level, Style }
import ./xml

// The style of an element inside a group, given the attributes of each.
fn style_of(outer: Str, inner: Str) -> Style {
  var style = Style.initial()
  for element in xml.parse("<g {outer}><path {inner}/></g>") {
    style = style.child(css.Sheet().declared(element), units, Set.of([Text("Sky")]))
  }

  style
}

test "a fill is solid, can be seen through, or doesn't show" {
  (outer, inner, wanted) = each(
    ("", "", Level.on),
    ("fill='none'", "", Level.off),
    ("fill='none'", "fill='#FC9'", Level.on),
    ("fill='none'", "fill='bluish'", Level.off),
    ("fill='none'", "fill='red' style='fill: bluish'", Level.on),
    ("fill='none'", "fill='red' style='fill: inherit'", Level.off),
    ("fill='none'", "fill='initial'", Level.on),
    ("", "fill='transparent'", Level.off),
    ("", "fill='rgba(0, 0, 0, .5)'", Level.partly),
    ("", "fill='#0008'", Level.partly),
    ("fill-opacity='50%'", "", Level.partly),
    ("fill-opacity='0'", "", Level.off),
    ("fill-opacity='0'", "fill-opacity='2'", Level.on),
    ("fill-opacity='.5'", "fill='NONE'", Level.off),
    ("fill='currentColor'", "", Level.on),
    ("fill='currentColor'", "color='#0000'", Level.off),
    ("", "fill='url(#Sky) red'", Level.partly),
    ("", `fill='url( "#Sky" )'`, Level.partly),
    ("", "fill='url(#missing)'", Level.off),
    ("", "fill='url(#missing) red'", Level.on),
  )
  expect style_of(outer, inner).fill() == wanted
}

test "a stroke of width 0 is none, and any other width is a stroke" {
  (outer, inner, is_stroked) = each(
    ("stroke-width='0'", "", false),
    ("stroke-width='2'", "style='stroke-width: 0%'", false),
    ("stroke-width='0px'", "stroke-width='-1'", false),
    ("stroke-width='0'", "stroke-width='.001em'", true),
    ("stroke-width='0'", "stroke-width='initial'", true),
    ("", "stroke-width='-1'", true),
  )
  expect style_of("stroke='red' {outer}", inner).is_stroked() == is_stroked
}

expect not style_of(each("", "stroke='red' stroke-opacity='0'"), "").is_stroked()

test "visibility is inherited, and a mask isn't" {
  style = style_of("visibility='hidden' mask='url(#m)'", "")
  expect not style.has(:visibility) and not style.has(:mask)
  expect style_of("visibility='hidden'", "visibility='visible'").has(:visibility)
}

expect style_of("font-size='20'", each("font-size='150%'", "font-size='1.5em'")).font_size == 30
