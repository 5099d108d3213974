import pretty {
  Doc, Span, annotate, comment, concat, empty, group, if_broken, line, nest, text, wrapped_comment,
}
import ./helpers { tagged }

test "annotations nest around their text, across line breaks" {
  inner: Doc<Text> = annotate("b", text("x"))
  doc: Doc<Text> = annotate("a", group(nest(2, concat([text("f"), line(), inner]))))
  expect tagged(doc, 3) == "<a>f <b>x</b></a>"
  expect tagged(doc, 2) == "<a>f\n  <b>x</b></a>"
}

test "an annotation around nothing still comes out" {
  expect tagged(annotate("a", empty()), 80) == "<a></a>"
  expect tagged<Text>(group(annotate("a", if_broken(","))), 80) == "<a></a>"
}

test "indentation comes before an annotation, and an empty one leaves its line blank" {
  expect tagged<Text>(nest(2, concat([line(), annotate("a", text("x"))])), 80) == "\n  <a>x</a>"
  expect tagged(nest(2, concat([line(), annotate("a", empty()), line()])), 80) == "\n<a></a>\n"
}

unique type Handle { id: Int }

test "an annotation needn't be copyable, even if its document is used twice" {
  doc: Doc<Handle> = annotate(Handle { id: 7 }, text("x"))
  twice = concat([doc, doc])
  var ids = List<Int>()
  for event in twice.layout(80) {
    if event is :begin(handle) { ids.push(handle.id) }
  }

  expect ids == [7, 7]
}

test "spans give each annotation's bytes, and find the terms under a click" {
  left: Doc<Int> = annotate(2, text("α"))
  doc: Doc<Int> =
    annotate(1, nest(2, concat([left, line(), annotate(3, text("y")), annotate(4, empty())])))
  shown = doc.render_annotated(80)
  expect shown.text == "α\n  y"
  expect shown.spans == [
    Span { annotation: 1, start: 0, end: 6 },
    Span { annotation: 2, start: 0, end: 2 },
    Span { annotation: 3, start: 5, end: 6 },
    Span { annotation: 4, start: 6, end: 6 },
  ]

  expect shown.spans_at(5).map(span => span.annotation) == [1, 3]
  expect shown.spans_at(2).map(span => span.annotation) == [1]
  expect shown.spans_at(each(-1, 6)).is_empty()
}

test "annotations follow their comment, and don't gain the text that it waited past" {
  first: Doc<Int> = annotate(1, concat([text("a"), annotate(2, comment("// c"))]))
  second: Doc<Int> = annotate(3, concat([text(","), line(), text("b")]))
  shown = group(concat([first, second])).render_annotated(80)
  expect shown.text == "a, // c\nb"
  expect shown.spans_at(0).map(span => span.annotation) == [1]
  expect shown.spans_at(each(1, 7, 8)).map(span => span.annotation) == [3]
  expect shown.spans_at(2).is_empty()
  expect shown.spans_at(each(3..7)).map(span => span.annotation) == [1, 2]
  expect shown.spans.filter(span => span.annotation == 2)
    == [Span { annotation: 2, start: 3, end: 7 }]
}

test "an annotation around just a comment has one span, whatever else prints nothing there" {
  note: Doc<Text> = group(nest(2, concat([text(""), comment("# c"), comment(""), text("")])))
  doc: Doc<Text> = annotate("a", annotate("b", note))
  expect tagged<Text>(concat([doc, text("x"), doc]), 80)
    == "x <a><b># c</b></a>\n  <a><b># c</b></a>"
}

test "conditional text that prints nothing leaves an empty span beside a comment's" {
  x: Doc<Int> = text("x")
  conditional: Doc<Int> = annotate(1, concat([if_broken("", ""), comment("// c")]))
  split = concat([conditional, x]).render_annotated(80)
  expect split.text == "x // c"
  expect split.spans
    == [Span { annotation: 1, start: 0, end: 0 }, Span { annotation: 1, start: 2, end: 6 }]

  plain: Doc<Int> = annotate(1, concat([text(""), comment("// c")]))
  whole = concat([plain, x]).render_annotated(80)
  expect whole.text == "x // c"
  expect whole.spans == [Span { annotation: 1, start: 2, end: 6 }]
}

test "only an annotation around two comments covers the line break between them" {
  notes: Doc<Int> = concat([annotate(2, comment("# a")), annotate(3, comment("# b"))])
  doc: Doc<Int> = concat([text("x"), annotate(1, notes)])
  shown = doc.render_annotated(80)
  expect shown.text == "x # a\n  # b"
  expect shown.spans == [
    Span { annotation: 1, start: 2, end: 11 },
    Span { annotation: 2, start: 2, end: 5 },
    Span { annotation: 3, start: 8, end: 11 },
  ]
}

test "an annotation around a wrapped comment has one span for all of its lines" {
  doc: Doc<Text> = concat([annotate("a", wrapped_comment("#", "b c")), text("x"), line()])
  expect tagged(doc, 0) == "x <a># b\n  # c</a>\n"
}

test "an annotation around a comment and its break has one span" {
  doc: Doc<Text> = annotate("a", concat([comment("# c"), text("x"), line(), text("y")]))
  expect tagged(doc, 80) == "<a>x # c\ny</a>"
}

test "an annotation around nothing comes out once while a comment waits" {
  doc: Doc<Text> = concat([comment("# c"), annotate("a", empty()), annotate("b", line())])
  expect tagged(doc, 80) == "<a></a># c<b>\n</b>"
}

test "an annotation that's split needn't be copyable" {
  doc: Doc<Handle> = annotate(Handle { id: 7 }, concat([text("x"), comment("# c")]))
  whole: Doc<Handle> = concat([doc, text(";")])
  expect whole.layout(80).filter(event => event is :begin(handle) and handle.id == 7).size == 2
}
