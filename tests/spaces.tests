// The spaces at the ends of lines.

import pretty {
  Doc, Span, align, annotate, comment, concat, empty, fill, group, hard_line, if_broken, line, nest,
  spread, text, wrapped_comment,
}
import random
import ./helpers { events, shown }
import ./shapes { Width, busy_shape, doc_of, with_comments }

fn space<A: Owned>() -> Doc<A> { group(line()) }

test "a space at the end of a line is dropped, but counts toward fitting" {
  parts: List<Doc> = [spread([text("class A"), empty()]), hard_line(), text("end")]
  expect shown(parts, each(80, 8)) == "class A\nend"
  expect shown(parts, 7) == "class A\n\nend"
}

test "spaces are dropped from the end of the last line, and not from its middle" {
  doc: Doc<Int> = spread([text("a"), empty(), text("b"), empty(), empty()])
  expect doc.render(80) == "a  b"
  expect events(doc) == ["a", " ", " ", "b"]
}

test "an empty filled part leaves no space at the end of its line" {
  doc: Doc = fill([text("aaa"), empty(), text("bbb")])
  expect doc.render(80) == "aaa  bbb"
  expect doc.render(5) == "aaa\nbbb"
}

test "a line that's left with nothing isn't indented" {
  body: Doc<Int> = concat([hard_line(), spread([empty(), empty()]), hard_line(), text("x")])
  doc: Doc<Int> = concat([text("\{"), nest(2, body), hard_line(), text("}")])
  expect doc.render(80) == "\{\n\n  x\n}"
  expect events(doc) == ["\{", "\n", "\n  ", "x", "\n", "}"]
}

test "a dropped space counts toward the column of an alignment" {
  expect shown([spread([text("do"), empty()]), align(concat([hard_line(), text("x")]))])
    == "do\n   x"
}

test "spans and events leave out a dropped space" {
  first: Doc<Int> = annotate(1, spread([text("a"), empty()]))
  doc: Doc<Int> = concat([first, hard_line(), annotate(2, text("b"))])
  annotated = doc.render_annotated(80)
  expect annotated.text == "a\nb"
  expect annotated.spans
    == [Span { annotation: 1, start: 0, end: 1 }, Span { annotation: 2, start: 2, end: 3 }]
  expect events(doc) == ["<1>", "a", "</1>", "\n", "<2>", "b", "</2>"]
}

test "an annotation around or after dropped spaces is empty, at the end of its line" {
  spaces: Doc<Int> = group(concat([annotate(1, line()), line(), annotate(2, empty())]))
  doc: Doc<Int> = concat([text("a"), spaces, hard_line(), text("b")])
  annotated = doc.render_annotated(80)
  expect annotated.text == "a\nb"
  expect annotated.spans
    == [Span { annotation: 1, start: 1, end: 1 }, Span { annotation: 2, start: 1, end: 1 }]
}

test "spaces that stay keep their indentation and their annotations" {
  doc: Doc<Int> = nest(2, concat([hard_line(), space(), annotate(1, space()), text("a")]))
  expect events(doc) == ["\n  ", " ", "<1>", " ", "</1>", "a"]
}

test "a space is dropped before empty text, and before a newline in text" {
  expect shown([text("a"), space(), text(""), space(), if_broken(""), comment("")]) == "a"
  expect shown([text("a"), space(), text("\nb")]) == "a\nb"
}

test "spaces stay before a comment, and before any text" {
  expect shown([text("a"), space(), comment("# c"), hard_line()]) == "a  # c\n"

  content = each("\t", "\r\n", "\u{a0}", " ")
  expect shown([text("a"), space(), text(content), space()]) == "a {content}"
}

test "the user's own spaces are never dropped" {
  expect shown([text("\"p  \n \nq\" "), space()]) == "\"p  \n \nq\" "
  expect shown([text("a"), if_broken(", "), space()]) == "a, "
  expect shown([text("a"), group(if_broken("", " ")), space()]) == "a "
  expect shown([comment("# c "), wrapped_comment("# ", "")]) == "# c \n# "
}

test "no line ends with a space, if no text or comment does" (seed: u32, width: Width) {
  var rng = random.new(seed)
  out = doc_of(with_comments(busy_shape(edit rng), edit rng)).render(width)
  expect not out.contains(" \n") and not out.ends_with(" ")
}
