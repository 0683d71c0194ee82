// Reads XML into a flat list of elements, so that no depth of nesting takes any recursion.
import scan { Scanner }

// An element's descendants come straight after it in the list, and stop before `end`. `text` is
// what's directly inside it. A declared prefix in an attribute's name is replaced by its namespace.
pub data Element {
  namespace: Text,
  name: Text,
  attributes: Map<Text, Text>,
  text: Text = "",
  line: Int,
  end: Size,
}

pub data Broken { line: Int, reason: Text }

pub data TooManyElements {}

// A reason that has no line yet.
data Flaw { reason: Text }

const spaces = ascii_set(" \t\r\n")
const markup_starts = ascii_set("<&")
const declaration_stops = ascii_set("\"'[>")

// A few entities that refer to each other can stand for more text than any machine holds.
const max_entity_depth = 40
fn max_entity_bytes(text: Str) -> Int { max(10_000_000, 100 * text.size) }

// The text of a file that begins with <, after any white space or byte order mark, or else none.
pub fn decode(file: [u8]) -> Text? {
  if file.be16(0) is some(0xfeff | 0xfffe) { return decode_utf16(file) }
  var bytes = file
  while bytes.trim_start().strip_prefix("\u{feff}") is some(rest) { bytes = rest }
  if not bytes.trim_start().starts_with("<") { return none }
  if bytes.utf8() is some(text) { return text }
  if declares_other_encoding(bytes) { return Text.from_latin1(bytes) }
  fail Broken { line: 1, reason: "it isn't UTF-8, and declares no other encoding" }
}

fn decode_utf16(file: [u8]) -> Text? {
  units = List.filled_by(file.size / 2, i => {
    (if file[0] == 0xfe { file.be16(2 * i) } else { file.le16(2 * i) })
      else panic("it's in the file")
  })

  text = Text.from_utf16(units[1..])
  if text.trim_start().starts_with("<") { text } else { none }
}

fn declares_other_encoding(bytes: [u8]) -> Bool {
  declaration = bytes.trim_start().cut('>').0.lower_ascii()
  declaration.starts_with("<?xml")
    and declaration.contains("encoding")
    and not declaration.contains("utf-8")
}

// The first element is the root.
pub fn parse(text: Str, max_elements: Int = Int.max_value()) -> List<Element> {
  var input = scan.new(text), reader = Reader { max_elements, spare_bytes: max_entity_bytes(text) }
  lines = scan.LineIndex(text)
  if text.bytes.find_where(byte => byte < ' ' and not spaces.has(byte)) is some(at) {
    fail Broken { line: lines.line_at(at), reason: "it has a control character" }
  }

  reader.document(edit input, lines) catch Flaw { reason } {
    fail Broken { line: lines.line_at(input.offset()), reason }
  }

  take reader.elements
}

// The indexes of the elements that are directly inside this one.
pub fn children(elements: [Element], parent: Size) -> List<Size> {
  var found = List<Size>(), next = parent + 1
  while next < elements[parent].end {
    found.push(next)
    next = elements[next].end
  }

  found
}

// An element that isn't closed yet, with its name as it was written and the prefixes it declared.
data Open { index: Size, tag: Text, prefixes: List<Text> }

// `namespaces` has each prefix's meanings, with the innermost last. `expanding` has, for each
// entity that's being read, how many elements were open when it began.
type Reader {
  elements: List<Element> = [],
  open: List<Open> = [],
  namespaces: Map<Text, List<Text>> = Map(),
  line: Int = 1,
  entities: Map<Text, Text> = Map(),
  has_outside_entities: Bool = false,
  expanding: List<Size> = [],
  max_elements: Int,
  spare_bytes: Int,
}

fn Reader.document(edit self, edit input: Scanner, lines: scan.LineIndex) {
  skip_remarks(edit input)
  if input.eat("<!DOCTYPE") { @doctype(edit input) }
  skip_remarks(edit input)
  @line = lines.line_at(input.offset())
  expect_text(edit input, "<")
  @start_tag(edit input)
  while @open.last() is some(open) {
    if input.is_at_end() { fail Flaw { reason: "<{open.tag}> isn't closed" } }
    @line = lines.line_at(input.offset())
    @node(edit input)
  }

  skip_remarks(edit input)
  if not input.is_at_end() { fail Flaw { reason: "there's more after the root element" } }
}

// Only the entities matter. Illustrator keeps its namespaces and styles in them.
fn Reader.doctype(edit self, edit input: Scanner) {
  @has_outside_entities = skip_declaration(edit input)
  if input.eat("[") {
    skip_remarks(edit input)
    while not input.eat("]") {
      @declaration(edit input)
      skip_remarks(edit input)
    }
  }

  input.skip_while(spaces)
  expect_text(edit input, ">")
}

fn Reader.declaration(edit self, edit input: Scanner) {
  if input.eat("%") {
    _ = read_reference(edit input)
    @has_outside_entities = true
    return
  }

  expect_text(edit input, "<!")
  if input.eat("ENTITY") and not input.eat_token("%") {
    name = read_name(edit input)
    input.skip_while(spaces)

    // An entity that names another file is left empty.
    value = if input.peek_byte() is some('"' | '\'') { read_quoted(edit input) } else { "" }
    _ = @entities.get_or_insert(name, with_characters(value))
  }

  _ = skip_declaration(edit input)
  expect_text(edit input, ">")
}

// Skips to the next [ or > that isn't in quotes, and returns whether anything was.
fn skip_declaration(edit input: Scanner) -> Bool {
  var has_quotes = false
  loop {
    _ = input.eat_until_one_of(declaration_stops)
    if input.peek_byte() is none | some('[' | '>') { return has_quotes }
    _ = read_quoted(edit input)
    has_quotes = true
  }
}

// Replaces the references that are by number, and leaves those to other entities.
fn with_characters(value: Str) -> Text {
  var input = scan.new(value), replaced = ""
  loop {
    replaced.add(input.eat_until_text("&#"))
    if not input.eat("&") { return replaced }
    replaced.add(character(read_reference(edit input)) else panic("it's by number"))
  }
}

// Starts on an entity, and returns its text. `leave_entity` has to follow.
fn Reader.enter_entity(edit self, name: Str) -> Text {
  if not @entities.has(name) and not @has_outside_entities {
    fail Flaw { reason: "&{name}; isn't defined" }
  }

  value: Text = @entities.get(name) else ""
  @spare_bytes -= value.size
  if @spare_bytes < 0 or @expanding.size == max_entity_depth {
    fail Flaw { reason: "its entities expand too far" }
  }

  @expanding.push(@open.size)
  value
}

fn Reader.leave_entity(edit self) {
  if @expanding.pop() != @open.size { fail Flaw { reason: "an entity leaves an element open" } }
}

// Reads the next thing inside an element.
fn Reader.node(edit self, edit input: Scanner) {
  if skip_remark(edit input) { return }
  if input.eat("<![CDATA[") {
    @add_text(read_until(edit input, "]]>"))
  } else if input.eat("</") {
    @end_tag(edit input)
  } else if input.eat("<") {
    @start_tag(edit input)
  } else if input.eat("&") {
    reference = read_reference(edit input)
    if character(reference) is some(text) { return @add_text(text) }
    value = @enter_entity(reference)
    var inner = scan.new(value)
    while not inner.is_at_end() { @node(edit inner) }
    @leave_entity()
  } else {
    text = input.eat_until_one_of(markup_starts)
    if text.contains("]]>") { fail Flaw { reason: "]]> closes nothing" } }
    @add_text(text)
  }
}

fn Reader.add_text(edit self, text: Str) { @elements[@open[@open.size - 1].index].text.add(text) }

fn Reader.start_tag(edit self, edit input: Scanner) {
  if @elements.size >= @max_elements { fail TooManyElements {} }
  tag = read_name(edit input)
  written = @attributes(edit input)
  var prefixes = List<Text>()
  for key, value in written {
    prefix = if key == "xmlns" { "" } else { key.strip_prefix("xmlns:") else continue }
    @namespaces.get_or_insert(prefix, []).push(value)
    prefixes.push(prefix)
  }

  var attributes = Map<Text, Text>()
  for key, value in written {
    (space, local) = @resolve(key)
    attributes[if key.has(':') { "{space}:{local}" } else { key }] = value
  }

  (namespace, name) = @resolve(tag)
  @open.push(Open { index: @elements.size, tag, prefixes })
  @elements.push(Element { namespace, name, attributes, line: @line, end: @elements.size + 1 })
  if input.eat("/") { @close(tag) }
  expect_text(edit input, ">")
}

fn Reader.attributes(edit self, edit input: Scanner) -> Map<Text, Text> {
  var found = Map<Text, Text>()
  while not input.eat_while(spaces).is_empty() and input.peek_byte() is not some('/' | '>') {
    key = read_name(edit input)
    if found.has(key) { fail Flaw { reason: "{key} is given twice" } }
    input.skip_while(spaces)
    expect_text(edit input, "=")
    input.skip_while(spaces)
    found[key] = @attribute_value(read_quoted(edit input))
  }

  found
}

fn Reader.attribute_value(edit self, written: Str) -> Text {
  var input = scan.new(written), value = ""
  loop {
    value.add(input.eat_until_one_of(markup_starts))
    if input.is_at_end() { return value }
    if not input.eat("&") { fail Flaw { reason: "an attribute has a < in it" } }
    reference = read_reference(edit input)
    if character(reference) is some(text) {
      value.add(text)
    } else {
      value.add(@attribute_value(@enter_entity(reference)))
      @leave_entity()
    }
  }
}

// A name's namespace and the rest of it. A prefix that wasn't declared stands for itself.
fn Reader.resolve(self, name: Str) -> (Text, Text) {
  (prefix, local) = if name.cut(':') is (before, some(after)) {
    (before, after)
  } else {
    ("", name)
  }

  (if @namespaces.get(prefix)?.last() is some(namespace) { namespace } else { prefix }, local)
}

fn Reader.end_tag(edit self, edit input: Scanner) {
  if @expanding.last() == @open.size {
    fail Flaw { reason: "an entity closes what it didn't open" }
  }

  @close(read_name(edit input))
  input.skip_while(spaces)
  expect_text(edit input, ">")
}

fn Reader.close(edit self, tag: Str) {
  open = @open.pop() else panic("tags are only read inside the root")
  if open.tag != tag { fail Flaw { reason: "<{open.tag}> is closed by </{tag}>" } }
  for prefix in open.prefixes { @namespaces[prefix].pop() }
  @elements[open.index].end = @elements.size
}

// What a reference such as `amp` or `#x41` stands for, or none if it's to a DOCTYPE's entity.
fn character(reference: Str) -> Text? {
  number = match reference {
    "lt" => return "<"
    "gt" => return ">"
    "amp" => return "&"
    "quot" => return "\""
    "apos" => return "'"
    else => try reference.strip_prefix("#")
  }

  code = if number.strip_prefix("x") is some(hex) {
    hex.parse_digits(16)
  } else {
    number.parse_digits(10)
  }

  if code is some(n) and n is 9 | 10 | 13 | 32..=0x10ffff and Char.of(u32(n)) is some(found) {
    return "{found}"
  }

  fail Flaw { reason: "&{reference}; isn't a character" }
}

// Reads what's between an & and its semicolon.
fn read_reference(edit input: Scanner) -> Text {
  reference = (if input.eat("#") { "#" } else { "" }) + input.eat_chars_while(c => is_in_name(c))
  if not input.eat(";") { fail Flaw { reason: "an & has to be written as &amp;" } }
  reference
}

fn is_in_name(c: Char) -> Bool {
  c is 'a'..='z' | 'A'..='Z' | '0'..='9' | '_' | ':' | '-' | '.' or Int(c) > 127
}

fn read_name(edit input: Scanner) -> Text {
  name = input.eat_chars_while(c => is_in_name(c))
  if name.get(0) is none | some('0'..='9' | '-' | '.') { fail Flaw { reason: "expected a name" } }
  name
}

fn read_quoted(edit input: Scanner) -> Str {
  if input.eat("\"") { return read_until(edit input, "\"") }
  if input.eat("'") { return read_until(edit input, "'") }
  fail Flaw { reason: "expected a value in quotes" }
}

// Consumes `end` too.
fn read_until(edit input: Scanner, end: Str) -> Str {
  from input

  inside = input.eat_until_text(end)
  expect_text(edit input, end)
  inside
}

fn expect_text(edit input: Scanner, text: Str) {
  if not input.eat(text) { fail Flaw { reason: "expected {text}" } }
}

// Skips a comment, or an instruction such as the XML declaration. Returns false if neither is next.
fn skip_remark(edit input: Scanner) -> Bool {
  if input.eat("<!--") {
    _ = read_until(edit input, "--")
    if not input.eat(">") { fail Flaw { reason: "a comment has -- in it" } }
  } else if input.eat("<?") {
    _ = read_until(edit input, "?>")
  } else {
    return false
  }

  true
}

fn skip_remarks(edit input: Scanner) {
  input.skip_while(spaces)
  while skip_remark(edit input) { input.skip_while(spaces) }
}
