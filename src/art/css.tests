fn fill_of(attributes: Str, source: Str) -> Text? {
  var sheet = Sheet()
  sheet.add(source)
  values(sheet.declared(xml.parse("<rect id='i' class='a  b' {attributes}/>")[0])).get("fill")
}

test "the strongest declaration wins" {
  (attributes, source) = each(
    ("fill=' won '", ""),
    ("fill='lost'", `rect { FILL : won }`),
    ("", `.a { fill: won } rect { fill: lost }`),
    ("", `.b { fill: lost } g, .a { fill: lost; fill: won; }`),
    ("", `#i { fill: won } .b { fill: lost }`),
    ("style='fill: /* ; */ won; fill:'", `#i { fill: lost }`),
    ("style='fill: lost'", `rect { fill: won ! important } #i { fill: lost }`),
    ("style='fill: won!important'", `#i { fill: lost !important }`),
  )
  expect fill_of(attributes, source) == "won"
}

test "other rules are passed over" {
  other = each(
    `g .a, .a:hover, rect.a, .ab, #a, i { fill: lost }`,
    `.1, #-1, .a\ b, \.a, .a.b { fill: lost }`,
    `.a { .b { fill: lost } }`,
    `/* .a { fill: lost } */`,
    `@import url("a;b.css");`,
    `@media print { .b { fill: lost } .a { fill: lost } }`,
    `@font-face { src: url(data:a;b) } .c { content: "}" }`,
  )
  expect fill_of("", other + ` rect { fill: won`) == "won"
}
