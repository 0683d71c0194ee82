test "elements are listed in order, each with where its descendants end" {
  elements = parse(`<?xml version="1.0"?> <!-- <x> --><a><b><c/></b>` + "\n<d ></d ></a>\n<!---->")
  expect elements.map(element => (element.name, element.line, element.end))
    == [("a", 1, 4), ("b", 1, 3), ("c", 1, 3), ("d", 2, 4)]
  expect children(elements, 0) == [1, 3]
}

test "references and CDATA are read" {
  [root] = parse(`<a b = 'x"&lt;&#65;&#xe9;>'>1&amp;<!-- no --><![CDATA[<&]]>2</a>`)
    else panic("there's one element")
  expect root.attributes["b"] == `x"<Aé>` and root.text == "1&<&2"
}

test "a prefix means what the nearest element declares" {
  elements = parse(`<a xmlns="one" xmlns:p="two"><p:b xmlns:p="three" p:k="1"/><p:c/><q:d/></a>`)
  expect elements.map(element => "{element.namespace} {element.name}")
    == ["one a", "three b", "two c", "q d"]
  expect elements[1].attributes["three:k"] == "1"
}

test "broken XML is refused" {
  text = each(
    "<",
    "<a",
    "<a>",
    "<a></b>",
    "<a><b></a></b>",
    "<a/><a/>",
    "<a/>b",
    "</a>",
    "<a/></a>",
    "<1/>",
    "<a b/>",
    "<a b=1/>",
    "<a b='1/>",
    "<a b='1' b='2'/>",
    "<a b='1'c='2'/>",
    "<a b='<'/>",
    "<a>&</a>",
    "<a>&b;</a>",
    "<a>&#0;</a>",
    "<a>&#xd800;</a>",
    "<a b='&'/>",
    "<a>]]></a>",
    "<a><![CDATA[</a>",
    "<a><!-- -- --></a>",
    "<!-- <a/>",
    "<!---->",
    "<a>\u{1}</a>",
  )
  expect parse(text) fails Broken { .. }
}

expect parse("<a>\n<b>\n</a>") fails Broken { line: 3, reason: "<b> is closed by </a>" }

test "nesting may be as deep as it likes" {
  expect parse("<a>".repeat(50_000) + "</a>".repeat(50_000)).size == 50_000
}
