import pretty { Doc, annotate, comma_list, comment, concat, group, line, text, wrapped_comment }
import ./helpers { event_text }

// The first events of a layout, as text. It's asked for no others.
fn beginning(doc: Doc<Int>, width: Int, event_count: Int, take measure: fn(Str) -> Int) -> Text {
  var layout = doc.layout(width, measure), out = ""
  for _ in 0..event_count {
    out.add(event_text(layout.next() else panic("the layout ended early")))
  }

  out
}

fn size_unless_too_far(content: Str) -> Int {
  if content == "too far" { panic("looked past the end of the line") }
  content.size
}

test "a group that fits is decided without looking past the next possible break" {
  first: Doc<Int> = group(concat([text("a"), line(), text("b")]))
  doc: Doc<Int> = concat([first, group(concat([text(";"), line(), text("too far")]))])
  expect beginning(doc, 80, 3, size_unless_too_far) == "a b"
}

test "a group that doesn't fit is decided without looking past the width" {
  doc: Doc<Int> = group(concat([text("a"), line(), text("bcd"), text("too far")]))
  expect beginning(doc, 4, 3, size_unless_too_far) == "a\nbcd"
}

test "a space is printed or dropped without looking past the end of its line" {
  space: Doc<Int> = group(line())
  printed: Doc<Int> = concat([text("a"), space, text("b"), line(), text("too far")])
  expect beginning(printed, 80, 3, size_unless_too_far) == "a b"

  dropped: Doc<Int> = concat([annotate(1, concat([text("a"), space])), line(), text("too far")])
  expect beginning(dropped, 80, 3, size_unless_too_far) == "<1>a</1>"
}

test "a document too large ever to print still gives its first lines" {
  var doc: Doc<Int> = text("x")
  for _ in 0..100 { doc = comma_list("[", [doc, doc], "]") }
  expect beginning(doc, 80, 5, size_unless_too_far) == "[\n  [\n    ["
}

test "a group is decided without measuring the comment after it" {
  doc: Doc<Int> = group(concat([text("a"), line(), comment("too far"), text("b")]))
  expect beginning(doc, 80, 3, size_unless_too_far) == "a b"
}

fn size_unless(content: Str, forbidden: Text) -> Int {
  if content == forbidden { panic("measured a text too soon") }
  content.size
}

test "a wrapped comment is measured a word at a time" {
  doc: Doc<Int> = wrapped_comment("#", "a b c")
  expect beginning(doc, 3, 7, size_unless(_, "c")) == "# a\n# b"
}

test "a comment breaks a group that's too large ever to read" {
  var doc: Doc<Int> = concat([text("x"), comment("# c")])
  for _ in 0..100 { doc = comma_list("[", [doc, doc], "]") }
  expect beginning(doc, Int.max_value(), 5, size_unless_too_far) == "[\n  [\n    ["
}

test "a layout that has ended gives no event, however often it's asked" {
  doc: Doc<Int> = text("a")
  var events = doc.layout(80)
  expect events.next() is some(:text("a"))
  for _ in 0..3 { expect events.next() is none }
}
