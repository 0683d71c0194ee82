// Reads XML into a flat list of elements, so that no depth of nesting takes any recursion.
import scan { Scanner }

// An element's descendants come straight after it in the list, and stop before `end`. `text` is
// what's directly inside it. A declared prefix in an attribute's name is replaced by its namespace.
pub data Element {
  namespace: Text,
  name: Text,
  attributes: Map<Text, Text>,
  text: Text = "",
  line: Int,
  end: Size,
}

pub data Broken { line: Int, reason: Text }

// A reason that has no line yet.
data Flaw { reason: Text }

const spaces = ascii_set(" \t\r\n")
const markup_starts = ascii_set("<&")

// The first element is the root.
pub fn parse(text: Str) -> List<Element> {
  var input = scan.new(text), reader = Reader {}
  lines = scan.LineIndex(text)
  if text.bytes.find_where(byte => byte < ' ' and not spaces.has(byte)) is some(at) {
    fail Broken { line: lines.line_at(at), reason: "it has a control character" }
  }

  reader.document(edit input, lines) catch Flaw { reason } {
    fail Broken { line: lines.line_at(input.offset()), reason }
  }

  take reader.elements
}

// The indexes of the elements that are directly inside this one.
pub fn children(elements: [Element], parent: Size) -> List<Size> {
  var found = List<Size>(), next = parent + 1
  while next < elements[parent].end {
    found.push(next)
    next = elements[next].end
  }

  found
}

// An element that isn't closed yet, with its name as it was written and the prefixes it declared.
data Open { index: Size, tag: Text, prefixes: List<Text> }

// `namespaces` has each prefix's meanings, with the innermost last.
type Reader {
  elements: List<Element> = [],
  open: List<Open> = [],
  namespaces: Map<Text, List<Text>> = Map(),
  line: Int = 1,
}

fn Reader.document(edit self, edit input: Scanner, lines: scan.LineIndex) {
  skip_remarks(edit input)
  @line = lines.line_at(input.offset())
  expect_text(edit input, "<")
  @start_tag(edit input)
  while @open.last() is some(open) {
    if input.is_at_end() { fail Flaw { reason: "<{open.tag}> isn't closed" } }
    @line = lines.line_at(input.offset())
    @node(edit input)
  }

  skip_remarks(edit input)
  if not input.is_at_end() { fail Flaw { reason: "there's more after the root element" } }
}

// Reads the next thing inside an element.
fn Reader.node(edit self, edit input: Scanner) {
  if skip_remark(edit input) { return }
  if input.eat("<![CDATA[") {
    @add_text(read_until(edit input, "]]>"))
  } else if input.eat("</") {
    @end_tag(edit input)
  } else if input.eat("<") {
    @start_tag(edit input)
  } else if input.eat("&") {
    @add_text(character(read_reference(edit input)))
  } else {
    text = input.eat_until_one_of(markup_starts)
    if text.contains("]]>") { fail Flaw { reason: "]]> closes nothing" } }
    @add_text(text)
  }
}

fn Reader.add_text(edit self, text: Str) { @elements[@open[@open.size - 1].index].text.add(text) }

fn Reader.start_tag(edit self, edit input: Scanner) {
  tag = read_name(edit input)
  written = @attributes(edit input)
  var prefixes = List<Text>()
  for key, value in written {
    prefix = if key == "xmlns" { "" } else { key.strip_prefix("xmlns:") else continue }
    @namespaces.get_or_insert(prefix, []).push(value)
    prefixes.push(prefix)
  }

  var attributes = Map<Text, Text>()
  for key, value in written {
    (space, local) = @resolve(key)
    attributes[if key.has(':') { "{space}:{local}" } else { key }] = value
  }

  (namespace, name) = @resolve(tag)
  @open.push(Open { index: @elements.size, tag, prefixes })
  @elements.push(Element { namespace, name, attributes, line: @line, end: @elements.size + 1 })
  if input.eat("/") { @close(tag) }
  expect_text(edit input, ">")
}

fn Reader.attributes(edit self, edit input: Scanner) -> Map<Text, Text> {
  var found = Map<Text, Text>()
  while not input.eat_while(spaces).is_empty() and input.peek_byte() is not some('/' | '>') {
    key = read_name(edit input)
    if found.has(key) { fail Flaw { reason: "{key} is given twice" } }
    input.skip_while(spaces)
    expect_text(edit input, "=")
    input.skip_while(spaces)
    found[key] = @attribute_value(read_quoted(edit input))
  }

  found
}

fn Reader.attribute_value(self, written: Str) -> Text {
  var input = scan.new(written), value = ""
  loop {
    value.add(input.eat_until_one_of(markup_starts))
    if input.is_at_end() { return value }
    if not input.eat("&") { fail Flaw { reason: "an attribute has a < in it" } }
    value.add(character(read_reference(edit input)))
  }
}

// A name's namespace and the rest of it. A prefix that wasn't declared stands for itself.
fn Reader.resolve(self, name: Str) -> (Text, Text) {
  (prefix, local) = if name.cut(':') is (before, some(after)) {
    (before, after)
  } else {
    ("", name)
  }

  (if @namespaces.get(prefix)?.last() is some(namespace) { namespace } else { prefix }, local)
}

fn Reader.end_tag(edit self, edit input: Scanner) {
  @close(read_name(edit input))
  input.skip_while(spaces)
  expect_text(edit input, ">")
}

fn Reader.close(edit self, tag: Str) {
  open = @open.pop() else panic("tags are only read inside the root")
  if open.tag != tag { fail Flaw { reason: "<{open.tag}> is closed by </{tag}>" } }
  for prefix in open.prefixes { @namespaces[prefix].pop() }
  @elements[open.index].end = @elements.size
}

// What a reference such as `amp` or `#x41` stands for.
fn character(reference: Str) -> Text {
  code = match reference {
    "lt" => 60
    "gt" => 62
    "amp" => 38
    "quot" => 34
    "apos" => 39
    else => reference.strip_prefix("#x")?.parse_digits(16)
      else reference.strip_prefix("#")?.parse_digits(10)
      else fail Flaw { reason: "&{reference}; isn't defined" }
  }

  if u32.of(code) is some(number)
      and Char.of(number) is some(found)
      and (code >= 32 or code is 9 | 10 | 13) {
    return "{found}"
  }

  fail Flaw { reason: "&{reference}; isn't a character" }
}

// Reads what's between an & and its semicolon.
fn read_reference(edit input: Scanner) -> Text {
  reference = (if input.eat("#") { "#" } else { "" }) + input.eat_chars_while(c => is_in_name(c))
  if not input.eat(";") { fail Flaw { reason: "an & has to be written as &amp;" } }
  reference
}

fn is_in_name(c: Char) -> Bool {
  c is 'a'..='z' | 'A'..='Z' | '0'..='9' | '_' | ':' | '-' | '.' or Int(c) > 127
}

fn read_name(edit input: Scanner) -> Text {
  name = input.eat_chars_while(c => is_in_name(c))
  if name.get(0) is none | some('0'..='9' | '-' | '.') { fail Flaw { reason: "expected a name" } }
  name
}

fn read_quoted(edit input: Scanner) -> Str {
  if input.eat("\"") { return read_until(edit input, "\"") }
  if input.eat("'") { return read_until(edit input, "'") }
  fail Flaw { reason: "expected a value in quotes" }
}

// Consumes `end` too.
fn read_until(edit input: Scanner, end: Str) -> Str {
  from input

  inside = input.eat_until_text(end)
  expect_text(edit input, end)
  inside
}

fn expect_text(edit input: Scanner, text: Str) {
  if not input.eat(text) { fail Flaw { reason: "expected {text}" } }
}

// Skips a comment, or an instruction such as the XML declaration. Returns false if neither is next.
fn skip_remark(edit input: Scanner) -> Bool {
  if input.eat("<!--") {
    _ = read_until(edit input, "--")
    if not input.eat(">") { fail Flaw { reason: "a comment has -- in it" } }
  } else if input.eat("<?") {
    _ = read_until(edit input, "?>")
  } else {
    return false
  }

  true
}

fn skip_remarks(edit input: Scanner) {
  input.skip_while(spaces)
  while skip_remark(edit input) { input.skip_while(spaces) }
}
