// Finds what an element's attributes, its `style` and the style sheets say about it.
import scan { Scanner }
import html/css_syntax
import ./xml { Element }

pub data Declaration { name: Text, value: Text, is_important: Bool = false }

type Selector = tag(Text) | class(Text) | id(Text)

// Each declaration is kept under its selector, with its place in the order of them all. Only a
// plain class, id or element name counts as a selector.
pub type Sheet { rules: Map<Selector, List<(Int, Declaration)>> = Map(), count: Int = 0 }

pub fn Sheet.new() -> Sheet { Sheet {} }

// A rule such as @import has no block.
const at_rule_stops = ascii_set("\{;")
const block_stops = ascii_set("\{;}")

pub fn Sheet.add(edit self, source: Str) {
  text = css_syntax.strip_comments(source)
  var rest = text.trim(), depth = 0, selectors = List<Selector>()
  while not rest.is_empty() {
    // These once hid a sheet from browsers that had no styles.
    if depth == 0 and (rest.strip_prefix("<!--") else rest.strip_prefix("-->")) is some(after) {
      rest = after.trim_start()
      continue
    }

    is_at_rule = rest.starts_with("@")
    stops = if depth > 0 { block_stops } else if is_at_rule { at_rule_stops } else { "\{" }
    end = css_syntax.find_outside(rest, stops)
    if rest.get(end) == '{' {
      if depth == 0 {
        selectors = if is_at_rule { [] } else { plain_selectors(rest[..end]) }
      }

      depth += 1
    } else if depth > 0 {
      if depth == 1 and declaration(rest[..end]) is some(found) { @keep(found, selectors) }
      if rest.get(end) == '}' { depth -= 1 }
    }

    rest = rest[min(end + 1, rest.size)..].trim_start()
  }
}

fn Sheet.keep(edit self, found: Declaration, selectors: [Selector]) {
  for selector in selectors { @rules.get_or_insert(selector, []).push((@count, found)) }
  @count += 1
}

fn plain_selectors(list: Str) -> List<Selector> {
  css_syntax.split_outside(list, ",").filter_map(written => plain_selector(written))
}

fn plain_selector(written: Str) -> Selector? {
  if written.strip_prefix(".") is some(name) { return :class(try identifier(name)) }
  if written.strip_prefix("#") is some(name) { return :id(try identifier(name)) }
  :tag(try identifier(written))
}

// Returns none unless the text is one name, which can't begin with a digit.
fn identifier(written: Str) -> Text? {
  if written.trim_prefix("-").get(0) is none | some('0'..='9') { return none }
  var input = scan.new(written), name = ""
  while input.next() is some(letter) {
    if letter != '\\' and Int(letter) < 128 and not css_syntax.is_ident_byte(u8(Int(letter))) {
      return none
    }

    name.push_char(if letter == '\\' { try escaped(edit input) } else { letter })
  }

  name
}

const hex_digits = ascii_set("0123456789abcdefABCDEF")

// The text that's meant, where `\.` is a dot and `\31 ` is a 1.
pub fn unescape(written: Str) -> Text {
  var input = scan.new(written), text = ""
  loop {
    text.add(input.eat_until('\\'))
    if not input.eat("\\") { return text }
    text.push_char(escaped(edit input) else '\u{fffd}')
  }
}

// Reads what follows a backslash.
fn escaped(edit input: Scanner) -> Char? {
  digits = input.rest[..min(input.rest.bytes.skip(0, hex_digits), 6)]
  code = digits.parse_digits(16) else return input.next()
  _ = input.eat(digits)
  if input.peek_byte()?.is_space() == true { _ = input.next() }
  Char.of(u32(code))
}

fn declaration(written: Str) -> Declaration? {
  (name, rest) = css_syntax.cut_outside(written, ":")
  (value, mark) = css_syntax.cut_outside(try rest, "!")
  if value.is_blank() { return none }
  Declaration {
    name: unescape(name.trim()).lower_ascii(),
    value: value.trim(),
    is_important: mark is not none,
  }
}

// The weakest come first, so each overrides those before it, unless it can't be understood.
pub fn Sheet.declared(self, element: Element) -> List<Declaration> {
  var found = element.attributes.map((name, value) => Declaration { name, value: value.trim() })
  classes = (element.attributes.get("class") else "").words().map(name => Selector.class(name))
  id = Selector.id(element.attributes.get("id") else "")
  for selectors in [[Selector.tag(element.name)].list(), classes, [id]] {
    var matches = List<(Int, Declaration)>()
    for selector in selectors {
      if @rules.get(selector) is some(rules) { matches.extend(rules) }
    }

    found.extend(matches.sorted_by(each => each.0).map(each => each.1))
  }

  own = css_syntax.strip_comments(element.attributes.get("style") else "")
  found.extend(css_syntax.split_outside(own, ";").filter_map(part => declaration(part)))
  found.sort_by(each => each.is_important)
  found
}

// The strongest value of each name.
pub fn values(declared: [Declaration]) -> Map<Text, Text> {
  var found = Map<Text, Text>()
  for each in declared { found[each.name] = each.value }
  found
}
