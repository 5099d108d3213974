import pretty { Doc, concat, empty, hard_line, text }

fn shown(doc: Doc) -> Text { doc.render() }

test "parts are printed in order" {
  expect shown(empty()) == ""
  expect shown(concat([text("a"), empty(), text(""), concat([text("b"), text("c")])])) == "abc"
  expect shown(concat([text("a"), hard_line(), text("b")])) == "a\nb"
}

test "text is printed exactly as it is" (content: Text) {
  expect shown(text(content)) == content
  expect shown(text("\n{content}\r\n\n")) == "\n{content}\r\n\n"
}
