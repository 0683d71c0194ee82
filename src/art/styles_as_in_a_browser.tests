// Each kind of style, given in each way, against what a browser shows for it.
import random
import ./omission { Omission }
import ./svg_helpers { artwork_of, ruler, sketch_of }

// A style, what the bar has besides, and plain attributes that look the same in a browser.
data Effect { style: Str, base: Str = "", same: Str }

const followed: List<Effect> = [
  Effect { style: "stroke: red", base: "fill='none'", same: "stroke='red'" },
  Effect { style: `\73 troke: red`, base: "fill='none'", same: "stroke='red'" },
  Effect { style: "stroke-width: 0", base: "fill='none' stroke='red'", same: "fill='none'" },
  Effect { style: "display: none", same: "fill='none'" },
  Effect { style: "display: block", base: "display='none'", same: "" },
  Effect { style: "visibility: hidden !important", same: "fill='none'" },
  Effect { style: "opacity: 1", base: "opacity='0'", same: "" },
  Effect { style: "fill: url(#%C3%A9.1)", same: "" },
  Effect { style: `fill: url(#é\.1)`, same: "" },
  Effect {
    style: "transform: translate(5px, 0) rotate(90deg)",
    same: "transform='translate(5) rotate(90)'",
  },
  Effect {
    style: "transform-origin: 5px 0",
    base: "transform='scale(2)'",
    same: "transform='matrix(2 0 0 2 -5 0)'",
  },
  Effect { style: "x: 5px", same: "x='5'" },
  Effect { style: "font-size: 5px", base: "x='1em'", same: "x='5'" },
]

const unusual: List<Effect> = [
  Effect { style: "translate: 20px 20px", same: "x='20' y='20'" },
  Effect { style: "rotate: 90deg", same: "transform='rotate(90)'" },
  Effect { style: "scale: 2", same: "transform='scale(2)'" },
  Effect { style: "-webkit-transform: scale(2)", same: "transform='scale(2)'" },
  Effect { style: "offset-path: path('M20 5h1')", same: "x='20' y='5'" },
  Effect { style: "all: initial", same: "fill='none'" },
  Effect { style: "stroke: ButtonText", base: "fill='none'", same: "stroke='red'" },
  Effect { style: "--paint: none; fill: var(--paint)", same: "fill='none'" },
  Effect { style: "--show: none; display: var(--show)", same: "fill='none'" },
  Effect { style: "display: contents", same: "fill='none'" },
  Effect { style: "opacity: calc(1)", base: "opacity='0'", same: "" },
  Effect {
    style: "stroke-width: calc(0px)",
    base: "fill='none' stroke='red'",
    same: "fill='none'",
  },
  Effect { style: "x: calc(2px + 3px)", same: "x='5'" },
  Effect { style: "font: 5px serif", base: "x='1em'", same: "x='5'" },
  Effect { style: "font-size: large", base: "x='1em'", same: "x='18'" },
  Effect { style: "transform: rotateZ(90deg)", same: "transform='rotate(90)'" },
  Effect { style: "transform: initial", base: "transform='scale(2)'", same: "" },
  Effect { style: "transform: rotate(90 50 50)", same: "" },
  Effect {
    style: "transform: translate(5, 5)",
    base: "transform='scale(2)'",
    same: "transform='scale(2)'",
  },
  Effect {
    style: "transform-origin: 5 5",
    base: "transform='scale(2)'",
    same: "transform='scale(2)'",
  },
  Effect {
    style: "transform-origin: calc(5px) 0",
    base: "transform='scale(2)'",
    same: "transform='matrix(2 0 0 2 -5 0)'",
  },
]

const harmless: List<Str> = [
  "cursor: pointer",
  "--fur: tan; stroke-linejoin: round; stroke-dasharray: 1 2",
  "font: 9px serif; font-size: medium; -inkscape-font-specification: Sans",
  "translate: none; animation: none; enable-background: new",
]

// The style goes in place of STYLE, and reaches the bar in a browser. The first is its own.
const plain_ways: List<Str> = [
  "",
  `<style>rect { STYLE }</style>`,
  `<style>circle, .a{STYLE}</style>`,
  `<style>#\31 b { STYLE }</style>`,
  `<style>.c\.d { STYLE</style>`,
  `<style><![CDATA[<!-- .a { STYLE } -->]]></style>`,
  `<style><![CDATA[<!-- .z { fill: red } --> @charset "x"; .a { STYLE }]]></style>`,
  `<style>.a { &amp;:hover { cursor: help } STYLE }</style>`,
  `<style>@font-face { src: url(a;b) } /* } */ .a { content: "}"; STYLE }</style>`,
  `<style media='print, only screen' type='Text/CSS'>.a { STYLE }</style>`,
]

const other_ways: List<Str> = [
  `<style>.g rect { STYLE }</style>`,
  `<style>.z, g > .a { STYLE }</style>`,
  `<style>rect.a:first-child { STYLE }</style>`,
  `<style>[class~=a] { STYLE }</style>`,
  `<style>.g { .a { STYLE } }</style>`,
  `<style>@media screen { .a { STYLE } }</style>`,
  `<style>@layer one { @supports (fill: red) { .a { STYLE } } }</style>`,
  `<style media='(min-width: 1px)'>.a { STYLE }</style>`,
  `<style xmlns='http://www.w3.org/1999/xhtml'>.a { STYLE }</style>`,
]

fn bar(attributes: Str) -> Text {
  "{ruler}<linearGradient id='é.1'/><g class='g'><rect id='1b' class='a c.d' width='30' height='10' {attributes}/></g>"
}

fn styled(way: Str, style: Str, base: Str) -> Text {
  if way == "" { bar("{base} style=\"{style}\"") } else { way.replace("STYLE", style) + bar(base) }
}

fn is_reported(content: Str) -> Bool { not artwork_of(content).left_out.is_empty() }

test "a usual style applies by any plain rule, and nothing is reported" {
  effect = each(followed)
  content = styled(each(plain_ways), effect.style, effect.base)
  expect sketch_of(content) == sketch_of(bar(effect.same)) and not is_reported(content)
}

test "any style gives what a browser shows, or is reported" {
  effect = each(followed + unusual)
  content = styled(each(plain_ways + other_ways), effect.style, effect.base)
  expect is_reported(content) or sketch_of(content) == sketch_of(bar(effect.same))
}

test "a style that can't change what shows says nothing, however it's given" {
  content = styled(each(plain_ways + other_ways), each(harmless), "")
  expect sketch_of(content) == sketch_of(bar("")) and not is_reported(content)
}

test "a style that isn't followed is reported, though it may match nothing" {
  content = each(
    `<style>.z .y { fill: red }</style>`,
    `<style>.z { rotate: 5deg }</style>`,
    `<style>.a { animation: vanish 1s }</style>`,
    `<style>#1b { display: none }</style>`,
    `<style>@import "other.css";</style>`,
    `<style media='print'>.a { display: none }</style>`,
    `<style>.z { content: 'open } .a { display: none }</style>`,
    `<?xml-stylesheet href='other.css'?>`,
    `<link xmlns='http://www.w3.org/1999/xhtml' rel='stylesheet' href='other.css'/>`,
    `<set href='#1b' attributeName='opacity' to='0'/>`,
    `<animateTransform href='#1b' attributeName='transform' type='scale' to='2'/>`,
    `<circle r='1' fill='url(other.svg#g)'/>`,
    `<circle r='1' fill='none' stroke='bluish'/>`,
    `<circle r='var(--size)'/>`,
  )
  expect artwork_of(content + bar("")).left_out == Set.of([Omission.style])
  expect sketch_of(content + bar("")) == sketch_of(bar(""))
}

test "what a browser would ignore where it's written is ignored, and reported" {
  (given, same) = each(
    ("transform='{each("rotate(20deg)", "translate(5px)", "translateX(5)", "Scale(2)")}'", ""),
    ("style='transform: {each("scale(2 2)", "scale (2)", "scale(2), scale(2)", "rotate(9)")}'", ""),
    ("x='5' transform='scale(2)' transform-box='fill-box'", "x='5' transform='scale(2)'"),
  )
  expect sketch_of(bar(given)) == sketch_of(bar(same)) and is_reported(bar(given))
}

test "an attribute isn't taken for the style of that name, nor is an unused definition looked at" {
  content = each(
    bar("rotate='5' scale='2' translate='no' offset='1' fill=''"),
    bar("") + "<marker><path d='M0 0H1V1' fill='context-stroke'/></marker>",
    bar("") + "<style>@font-face \{ font-family: x; src: url(x.ttf) }</style>",
    bar("") + "<animate attributeName='stop-color' to='red'/>",
  )
  expect sketch_of(content) == sketch_of(bar("")) and not is_reported(content)
}

test "a transform from a group's own box is reported, unless all that's in the box is drawn" {
  (inside, is_unsure) = each(
    ("", false),
    ("<rect width='40' height='40' transform='rotate(90)'/><circle r='90' display='none'/>", false),
    ("<rect width='40' height='40' fill='none'/>", true),
    ("<rect width='40' height='40' visibility='hidden'/>", true),
    ("<g opacity='0'><rect width='40' height='40'/></g>", true),
    ("<path d='M0 0H90'/>", true),
    ("<text visibility='hidden'>a</text>", true),
    ("<circle r='40' transform='rotate(45)'/>", true),
  )
  style = "style='transform-box: fill-box; transform-origin: center'"
  expect is_reported("<g transform='rotate(180)' {style}>{bar("")}{inside}</g>") == is_unsure
  expect not is_reported("<g {style}>{bar("")}{inside}</g>")
}

const scraps =
  `.a { } ; : ( ) " \ \31 é # @import <!-- --> /* */ ! , fill: transform: rotate( 1em url( x:`

test "any jumble of style is read to its end, and is at worst refused as a bad value" (seed: u32) {
  var rng = random.new(seed)
  words = scraps.words().list() + [" "]
  jumble = List.filled_by(rng.below(30), _ => words[rng.below(words.size)]).join("")
  escaped = jumble.replace("<", "&lt;").replace(">", "&gt;")
  message =
    svg_helpers.refusal(each("<style>{escaped}</style>" + bar(""), bar("style='{escaped}'")))
  expect message == "" or message.contains("has a bad ")
}
