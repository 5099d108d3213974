import pretty { Doc, align, concat, empty, hard_line, nest, text }

fn shown(doc: Doc) -> Text { doc.render() }

test "parts are printed in order" {
  expect shown(empty()) == ""
  expect shown(concat([text("a"), empty(), text(""), concat([text("b"), text("c")])])) == "abc"
  expect shown(concat([text("a"), hard_line(), text("b")])) == "a\nb"
}

test "text is printed exactly as it is" (content: Text) {
  expect shown(text(content)) == content
  expect shown(text("\n{content}\r\n\n")) == "\n{content}\r\n\n"
}

fn two_lines() -> Doc { concat([text("a"), hard_line(), text("b")]) }

test "nesting indents the lines that start inside it" {
  expect shown(concat([nest(2, two_lines()), hard_line(), text("c")])) == "a\n  b\nc"
  expect shown(nest(2, nest(3, two_lines()))) == "a\n     b"
}

test "negative nesting outdents, as far as the margin" {
  expect shown(nest(4, nest(-1, two_lines()))) == "a\n   b"
  expect shown(nest(-4, two_lines())) == "a\nb"
  expect shown(nest(-4, nest(5, two_lines()))) == "a\n b"
}

test "alignment indents to the column where it begins" {
  expect shown(nest(9, concat([text("f("), align(two_lines())]))) == "f(a\n  b"
  expect shown(concat([text("f("), align(nest(1, two_lines()))])) == "f(a\n   b"
  expect shown(concat([text("日本("), align(two_lines())])) == "日本(a\n     b"
}

test "a newline in text isn't indented, and columns count from it" {
  expect shown(nest(4, concat([text("long\nx"), align(two_lines())]))) == "long\nxa\n b"
}
