// Finds what an element's attributes, its `style` and the style sheets say about it.
import scan { Scanner }
import html/css_syntax
import ./xml { Element }

pub data Declaration {
  name: Text,
  value: Text,
  is_important: Bool = false,
  is_attribute: Bool = false,
}

type Selector = tag(Text) | class(Text) | id(Text)

// Only a plain class, id or element name counts as a selector. `rules` has the places in `plain` of
// each one's declarations, and those for any other selector are `skipped`. A sheet `is_partial` if
// some of its rules couldn't be read at all.
pub type Sheet {
  rules: Map<Selector, List<Size>> = Map(),
  pub readonly plain: List<Declaration> = [],
  pub readonly skipped: List<Declaration> = [],
  pub readonly is_partial: Bool = false,
}

pub fn Sheet.new() -> Sheet { Sheet {} }

// A rule such as @import has no block.
const at_rule_stops = ascii_set("\{;")
const block_stops = ascii_set("\{;}")

// All the rules are skipped unless the sheet `applies`.
pub fn Sheet.add(edit self, source: Str, applies: Bool = true) {
  text = css_syntax.strip_comments(source)
  var rest = text.trim(), depth = 0, selectors = List<Selector?>()
  while not rest.is_empty() {
    // These once hid a sheet from browsers that had no styles.
    if depth == 0 and (rest.strip_prefix("<!--") else rest.strip_prefix("-->")) is some(after) {
      rest = after.trim_start()
      continue
    }

    is_at_rule = rest.starts_with("@")
    stops = if depth > 0 { block_stops } else if is_at_rule { at_rule_stops } else { "\{" }
    end = css_syntax.find_outside(rest, stops)
    piece = rest[..end]

    // A quote or a bracket that's left open takes in the rules after it.
    if (end == rest.size and piece.has('{')) or piece.bytes.starts_with_no_case_ascii("@import") {
      @is_partial = true
    }

    if rest.get(end) == '{' {
      if depth == 0 {
        selectors = css_syntax.split_outside(piece, ",").map(written => plain_selector(written))
      }

      depth += 1
    } else if depth > 0 {
      if declaration(piece) is some(found) {
        if applies and depth == 1 { @keep(found, selectors) } else { @skipped.push(found) }
      }

      if rest.get(end) == '}' { depth -= 1 }
    }

    rest = rest[min(end + 1, rest.size)..].trim_start()
  }
}

// A selector that isn't plain is none.
fn Sheet.keep(edit self, found: Declaration, selectors: [Selector?]) {
  if selectors.has(none) { @skipped.push(found) }
  for each in selectors {
    if each is some(selector) { @rules.get_or_insert(selector, []).push(@plain.size) }
  }

  @plain.push(found)
}

fn plain_selector(written: Str) -> Selector? {
  if written.strip_prefix(".") is some(name) { return :class(try identifier(name)) }
  if written.strip_prefix("#") is some(name) { return :id(try identifier(name)) }
  :tag(try identifier(written))
}

// Returns none unless the text is one name, which can't begin with a digit.
fn identifier(written: Str) -> Text? {
  if written.trim_prefix("-").get(0) is none | some('0'..='9') { return none }
  var input = scan.new(written), name = ""
  while input.next() is some(letter) {
    if letter != '\\' and Int(letter) < 128 and not css_syntax.is_ident_byte(u8(Int(letter))) {
      return none
    }

    name.push_char(if letter == '\\' { try escaped(edit input) } else { letter })
  }

  name
}

const hex_digits = ascii_set("0123456789abcdefABCDEF")

// The text that's meant, where `\.` is a dot and `\31 ` is a 1.
pub fn unescape(written: Str) -> Text {
  var input = scan.new(written), text = ""
  loop {
    text.add(input.eat_until('\\'))
    if not input.eat("\\") { return text }
    text.push_char(escaped(edit input) else '\u{fffd}')
  }
}

// Reads what follows a backslash.
fn escaped(edit input: Scanner) -> Char? {
  digits = input.rest[..min(input.rest.bytes.skip(0, hex_digits), 6)]
  code = digits.parse_digits(16) else return input.next()
  _ = input.eat(digits)
  if input.peek_byte()?.is_space() == true { _ = input.next() }
  Char.of(u32(code))
}

fn declaration(written: Str) -> Declaration? {
  (name, rest) = css_syntax.cut_outside(written, ":")
  (value, mark) = css_syntax.cut_outside(try rest, "!")
  if value.is_blank() { return none }
  Declaration {
    name: unescape(name.trim()).lower_ascii(),
    value: value.trim(),
    is_important: mark is not none,
  }
}

// The weakest come first, so each overrides those before it, unless it can't be understood.
pub fn Sheet.declared(self, element: Element) -> List<Declaration> {
  var found = element.attributes.map((name, value) => Declaration {
    name,
    value: value.trim(),
    is_attribute: true,
  })

  classes = (element.attributes.get("class") else "").words().map(name => Selector.class(name))
  id = Selector.id(element.attributes.get("id") else "")
  for selectors in [[Selector.tag(element.name)].list(), classes, [id]] {
    var matches = List<Size>()
    for selector in selectors {
      if @rules.get(selector) is some(rules) { matches.extend(rules) }
    }

    found.extend(matches.sorted().map(place => @plain[place]))
  }

  own = css_syntax.strip_comments(element.attributes.get("style") else "")
  found.extend(css_syntax.split_outside(own, ";").filter_map(part => declaration(part)))
  found.sort_by(each => each.is_important)
  found
}

// The strongest value of each name.
pub fn values(declared: [Declaration]) -> Map<Text, Text> {
  var found = Map<Text, Text>()
  for each in declared { found[each.name] = each.value }
  found
}
