// Finds what an element's attributes, its `style` and the style sheets say about it.
import html/css_syntax
import ./xml { Element }

pub data Declaration { name: Text, value: Text, is_important: Bool = false }

// Each declaration is kept under its selector, with its place in the order of them all. Only a
// plain class, id or element name counts as a selector.
pub type Sheet { rules: Map<Text, List<(Int, Declaration)>> = Map(), count: Int = 0 }

pub fn Sheet.new() -> Sheet { Sheet {} }

const rule_stops = ascii_set("\{;")

pub fn Sheet.add(edit self, source: Str) {
  text = css_syntax.strip_comments(source)
  var rest = text.trim()
  while not rest.is_empty() {
    // A rule such as @import has no block. Those that have one, such as @media, are skipped too.
    end = css_syntax.find_outside(rest, if rest.starts_with("@") { rule_stops } else { "\{" })
    if end == rest.size { return }
    if rest[end] == ';' {
      rest = rest[end + 1..].trim_start()
      continue
    }

    (block, after) = css_syntax.cut_outside(rest[end + 1..], "}")
    if not rest.starts_with("@") { @add_rule(rest[..end], block) }
    rest = (after else "").trim_start()
  }
}

fn Sheet.add_rule(edit self, selectors: Str, block: Str) {
  plain = css_syntax.split_outside(selectors, ",").filter(selector => is_plain(selector))
  for declaration in declarations(block) {
    for selector in plain {
      @rules.get_or_insert(selector, []).push((@count, declaration))
    }

    @count += 1
  }
}

fn is_plain(selector: Str) -> Bool {
  name = selector.strip_prefix(".") else selector.trim_prefix("#")
  not name.is_empty() and name.bytes.all(byte => css_syntax.is_ident_byte(byte))
}

fn declarations(block: Str) -> List<Declaration> {
  css_syntax.split_outside(block, ";").filter_map(part => {
    (name, rest) = css_syntax.cut_outside(part, ":")
    (value, mark) = css_syntax.cut_outside(rest else "", "!")
    if value.is_blank() {
      none
    } else {
      Declaration {
        name: name.trim().lower_ascii(),
        value: value.trim(),
        is_important: mark is not none,
      }
    }
  })
}

// The weakest come first, so each overrides those before it, unless it can't be understood.
pub fn Sheet.declared(self, element: Element) -> List<Declaration> {
  var found = element.attributes.map((name, value) => Declaration { name, value: value.trim() })
  classes = (element.attributes.get("class") else "").words().map(name => ".{name}")
  id = element.attributes.get("id") else ""
  for selectors in [[element.name].list(), classes, ["#{id}"]] {
    var matches = List<(Int, Declaration)>()
    for selector in selectors {
      if @rules.get(selector) is some(rules) { matches.extend(rules) }
    }

    for (_, declaration) in matches.sorted_by(each => each.0) { found.push(declaration) }
  }

  found.extend(declarations(css_syntax.strip_comments(element.attributes.get("style") else "")))
  found.sort_by(declaration => declaration.is_important)
  found
}

// The strongest value of each name.
pub fn values(declared: [Declaration]) -> Map<Text, Text> {
  var found = Map<Text, Text>()
  for each in declared { found[each.name] = each.value }
  found
}
