// Comments among the items of a comma list.

import pretty {
  Doc, annotate, comma_list, comment, concat, empty, group, hard_line, if_broken, text,
  wrapped_comment,
}

fn listed(items: [Doc], trailing_comma: Bool = false) -> Text {
  comma_list("[", items, "]", trailing_comma: trailing_comma).render(80)
}

test "a list of just a comment has no comma" {
  expect listed([comment("// none")], each(false, true)) == "[\n  // none\n]"
}

test "a comment among the items has its own line, and only the elements get commas" {
  items: List<Doc> = [
    comment("// first"),
    text("a"),
    comment("// mid"),
    text("b"),
    comment("// last"),
  ]
  expect listed(items, true) == "[\n  // first\n  a,\n  // mid\n  b,\n  // last\n]"
  expect listed(items, false) == "[\n  // first\n  a,\n  // mid\n  b\n  // last\n]"
}

test "lines, groups, annotations and empty text don't make comments an element" {
  notes: Doc = concat([text(""), comment("// y"), hard_line(), wrapped_comment("//", "z")])
  items: List<Doc> = [concat([text("a"), comment("// x")]), annotate((), group(notes))]
  expect listed(items, true) == "[\n  a, // x\n  // y\n  // z\n]"
  expect listed(items, false) == "[\n  a // x\n  // y\n  // z\n]"
}

test "an empty item with no comment is still an element" {
  expect listed([text("a"), empty(), comment(""), text("b")]) == "[a, , , b]"
}

test "any text makes an element, even a space, a newline or a side that isn't printed" {
  expect listed([concat([text(" "), comment("# c")])], true) == "[\n   , # c\n]"
  expect listed([concat([text("\n"), comment("# c")])], true) == "[\n\n, # c\n]"
  expect listed([concat([if_broken("", "a"), comment("# c")])], true) == "[\n  , # c\n]"
  expect listed([concat([if_broken("", ""), comment("# c")])], true) == "[\n  # c\n]"
}
