import pretty { Doc, comma_list, concat, group, line, text }

// The first events of a layout, as text.
fn beginning(doc: Doc, width: Int, event_count: Int, take measure: fn(Str) -> Int) -> Text {
  var events = doc.layout(width, measure), out = ""
  for _ in 0..event_count {
    match events.next() else panic("the layout ended early") {
      :text(content) => out.add(content)
      :new_line(_) => out.add("\n")
      :begin(_) | :end(_) => {}
    }
  }

  out
}

fn size_unless_too_far(content: Str) -> Int {
  if content == "too far" { panic("looked past the end of the line") }
  content.size
}

test "a group that fits is decided without looking past the next possible break" {
  first: Doc = group(concat([text("a"), line(), text("b")]))
  doc = concat([first, group(concat([text(";"), line(), text("too far")]))])
  expect beginning(doc, 80, 3, size_unless_too_far) == "a b"
}

test "a group that doesn't fit is decided without looking past the width" {
  doc = group(concat([text("a"), line(), text("bcd"), text("too far")]))
  expect beginning(doc, 4, 3, size_unless_too_far) == "a\nbcd"
}

test "a document too large ever to print still gives its first lines" {
  var doc: Doc = text("x")
  for _ in 0..100 { doc = comma_list("[", [doc, doc], "]") }
  expect beginning(doc, 80, 5, size_unless_too_far) == "[\n[\n["
}
