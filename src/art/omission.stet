// The kinds of element that show in a browser but can't be drawn here, and styles that aren't
// followed.

// They're in alphabetical order.
pub table Omission | tag: Str {
  foreign_object   | "foreignObject"
  image            | "image"
  style            | "style"
  svg              | "svg"
  symbol           | "symbol"
  text             | "text"
}

// The report's line, or none if nothing was left out. It names each kind once.
pub fn notice(left_out: Set<Omission>) -> Text? {
  tags = Omission.all.filter(kind => left_out.has(kind)).map(kind => kind.tag)
  if tags.is_empty() { none } else { "Left out: {tags.join(", ")}" }
}

expect notice(Set()) is none

expect notice(Set.of(Omission.all.reversed()))
  == "Left out: foreignObject, image, style, svg, symbol, text"
