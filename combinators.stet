// Common shapes, built from the basic documents.

part of pretty

// Puts `separator` between each part and the next.
pub fn join<A: Owned>(parts: [Doc<A>], separator: Doc<A>) -> Doc<A> {
  var joined = List<Doc<A>>()
  for at, part in parts {
    if at > 0 { joined.push(separator) }
    joined.push(part)
  }

  concat(joined)
}

// Puts the parts on one line with spaces between them if that fits, and otherwise one on each line.
pub fn spread<A: Owned>(parts: [Doc<A>]) -> Doc<A> { group(join(parts, line())) }

// Puts as many parts on each line as fit, with spaces between them. A part that doesn't fit whole
// starts a new line, and only breaks if it doesn't fit there either. Each part is a group, so put a
// trailing comma after the `fill`, and not in its last part.
pub fn fill<A: Owned>(parts: [Doc<A>]) -> Doc<A> {
  var filled = List<Doc<A>>()
  for at, part in parts {
    filled.push(if at == 0 { group(part) } else { group(concat([line(), group(part)])) })
  }

  concat(filled)
}

// Wraps prose. Each run of ASCII whitespace, U+0085, U+2028 and U+2029 between two words becomes a
// space or a line break. Any at its ends is dropped, so put `group(line())` between two paragraphs
// to keep their words apart.
pub fn paragraph<A: Owned>(prose: Str) -> Doc<A> {
  fill(with_ascii_gaps(prose).words().map(word => text<A>(word)))
}

// Indents the lines that start inside `doc` by `spaces` from the column where it begins.
pub fn hang<A: Owned>(spaces: Int, doc: Doc<A>) -> Doc<A> { align(nest(spaces, doc)) }

// Puts `body` between brackets on one line if that fits, and otherwise indents it on lines of its
// own.
pub fn bracket<A: Owned>(open: Doc<A>, body: Doc<A>, close: Doc<A>, spaces: Int = 2) -> Doc<A> {
  group(concat([open, nest(spaces, concat([soft_line(), body])), soft_line(), close]))
}

// Prints `[a, b]` if that fits, and otherwise one item on each line. An empty list never breaks.
// An item with a comment and no text isn't an element, so it has a line of its own and no comma.
pub fn comma_list<A: Owned>(
  open: Str,
  items: [Doc<A>],
  close: Str,
  spaces: Int = 2,
  trailing_comma: Bool = false,
) -> Doc<A> {
  if items.is_empty() { return concat([text(open), text(close)]) }

  last_element = items.find_last_where(item => is_element(item))
  gap: Doc<A> = line()
  comma_and_gap: Doc<A> = concat([text(","), gap])
  var body = List<Doc<A>>()
  for at, item in items {
    body.push(item)
    if at == last_element and trailing_comma { body.push(if_broken(",")) }
    if at < items.size - 1 {
      body.push(if is_element(item) and at != last_element { comma_and_gap } else { gap })
    }
  }

  // One of the bracket's lines comes after each item, so a comment in any of them breaks it.
  bracket(text(open), concat(body), text(close), spaces)
}

fn is_element<A: Owned>(item: Doc<A>) -> Bool {
  claim result == (has_text(item.tokens()) or not has_comment(item.tokens()))

  proof summary_is_true(item.root.tree.value, [], 1, false)
  item.root.summary.has_text or not item.root.summary.has_comment()
}
