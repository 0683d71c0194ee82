test "elements are listed in order, each with where its descendants end" {
  elements = parse(`<?xml version="1.0"?> <!-- <x> --><a><b><c/></b>` + "\n<d ></d ></a>\n<!---->")
  expect elements.map(element => (element.name, element.line, element.end))
    == [("a", 1, 4), ("b", 1, 3), ("c", 1, 3), ("d", 2, 4)]
  expect children(elements, 0) == [1, 3]
}

test "references and CDATA are read" {
  [root] = parse(`<a b = 'x"&lt;&#65;&#xe9;>'>1&amp;<!-- no --><![CDATA[<&]]>2</a>`)
    else panic("there's one element")
  expect root.attributes["b"] == `x"<Aé>` and root.text == "1&<&2"
}

test "a prefix means what the nearest element declares" {
  elements = parse(`<a xmlns="one" xmlns:p="two"><p:b xmlns:p="three" p:k="1"/><p:c/><q:d/></a>`)
  expect elements.map(element => "{element.namespace} {element.name}")
    == ["one a", "three b", "two c", "q d"]
  expect elements[1].attributes["three:k"] == "1"
}

test "broken XML is refused" {
  text = each(
    "<",
    "<a",
    "<a>",
    "<a></b>",
    "<a><b></a></b>",
    "<a/><a/>",
    "<a/>b",
    "</a>",
    "<a/></a>",
    "<1/>",
    "<a b/>",
    "<a b=1/>",
    "<a b='1/>",
    "<a b='1' b='2'/>",
    "<a b='1'c='2'/>",
    "<a b='<'/>",
    "<a>&</a>",
    "<a>&b;</a>",
    "<a>&#0;</a>",
    "<a>&#xd800;</a>",
    "<a b='&'/>",
    "<a>]]></a>",
    "<a><![CDATA[</a>",
    "<a><!-- -- --></a>",
    "<!-- <a/>",
    "<!---->",
    "<a>\u{1}</a>",
  )
  expect parse(text) fails Broken { .. }
}

expect parse("<a>\n<b>\n</a>") fails Broken { line: 3, reason: "<b> is closed by </a>" }

test "nesting may be as deep as it likes" {
  expect parse("<a>".repeat(50_000) + "</a>".repeat(50_000)).size == 50_000
}

test "a DOCTYPE's entities are expanded, in values and among elements" {
  elements = parse("""
    <!DOCTYPE a PUBLIC "-//>" 'a.dtd' [
      <!-- it's ] --> <!ATTLIST a k CDATA "]>"> <!ENTITY % part "x"> %part;
      <!ENTITY space "one"> <!ENTITY space "two"> <!ENTITY b "&#60;b k='&space;'/>">
    ]>
    <a xmlns="&space;">&b;&b;</a>
    """)
  expect elements.map(element => "{element.namespace} {element.name}")
    == ["one a", "one b", "one b"]
  expect elements[2].attributes["k"] == "one"
}

test "an entity in another file is empty" {
  doctype = each(`<!DOCTYPE a [<!ENTITY b SYSTEM "b.txt">]>`, `<!DOCTYPE a SYSTEM "a.dtd">`)
  expect parse("{doctype}<a>1&b;2</a>")[0].text == "12"
}

test "an entity has to end, and to hold whole elements" {
  value = each("&b;", "<c>", "</a>", "</a><a>", "<c k='&b;'/>", "&other;")
  expect parse("<!DOCTYPE a [<!ENTITY b \"{value}\">]><a>&b;</a>") fails Broken { .. }
}

test "entities that would fill the memory are refused" {
  var doctype = "<!ENTITY e0 '{"x".repeat(1000)}'>"
  for i in 1..=20 { doctype.add("<!ENTITY e{i} '{"&e{i - 1};".repeat(10)}'>") }
  expect parse("<!DOCTYPE a [{doctype}]>{each("<a>&e20;</a>", "<a k='&e20;'/>")}") fails Broken {
    line: 1,
    reason: "its entities expand too far",
  }
}

test "a file is XML if it begins with <, in any of its encodings" {
  text = " \r\n<a>é</a>"
  units = "\u{feff}{text}".to_utf16()
  expect decode(text) == text and decode("\u{feff}{text}") == text
  expect decode(units.flat_map(unit => unit.be_bytes().list())) == text
  expect decode(units.flat_map(unit => unit.le_bytes().list())) == text

  declaration = "<?xml version='1.0' encoding='ISO-8859-1'?>"
  expect decode(concat([declaration, [0xe9]])) == "{declaration}é"
  expect decode(concat(["<a>", [0xe9]])) fails Broken { .. }
  expect decode(each("", "0,0 <", "# <a/>", "\u{feff}1,1")) is none
}
