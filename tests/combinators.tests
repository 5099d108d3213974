import pretty {
  Doc, Span, annotate, bracket, comma_list, comment, concat, empty, fill, group, hang, hard_line,
  if_broken, join, line, paragraph, spread, text,
}
import random
import ./shapes { Shape, Width, busy_shape, doc_of, with_comments }

fn words(all: Str) -> List<Doc> { all.words().map(word => text(word)) }

expect join(words("a b c"), text("+")).render(0) == "a+b+c"
expect join(words("a"), text("+")).render(0) == "a"
expect join(words(""), text("+")).render(0) == ""

expect spread(words("a b c")).render(5) == "a b c"
expect spread(words("a b c")).render(4) == "a\nb\nc"

expect concat([text("> "), hang(1, spread(words("a b")))]).render(4) == "> a\n   b"

expect bracket(text("("), spread(words("a b c")), text(")")).render(7) == "(a b c)"
expect bracket(text("("), spread(words("a b c")), text(")"), 1).render(6) == "(\n a b c\n)"

test "a paragraph has as many words on each line as fit" {
  doc: Doc = paragraph(" one two\n\tthree   a interminable b ")
  expect doc.render(7) == "one two\nthree a\ninterminable\nb"
  expect doc.render(6) == "one\ntwo\nthree\na\ninterminable\nb"
  expect paragraph(" ").render(6) == ""
}

test "whitespace at a paragraph's ends is dropped, even beside another" {
  doc: Doc =
    concat([paragraph("see "), annotate((), paragraph("this term")), paragraph(" for more\n")])
  expect doc.render(80) == "seethis termfor more"
}

test "a group of a line keeps an annotated phrase apart from its neighbours" {
  gap: Doc<Int> = group(line())
  doc: Doc<Int> = concat([
    paragraph("see "),
    gap,
    annotate(1, paragraph("this term")),
    gap,
    paragraph(" for more"),
  ])
  expect doc.render(80) == "see this term for more"
  expect doc.render(10) == "see this\nterm for\nmore"
  expect doc.render_annotated(each(80, 10)).spans == [Span { annotation: 1, start: 4, end: 13 }]
}

test "fill moves a part to a new line before it breaks it" {
  doc = fill([text("abc"), spread(words("d e f")), text("g")])
  expect doc.render(9) == "abc d e f\ng"
  expect doc.render(7) == "abc\nd e f g"
  expect doc.render(4) == "abc\nd\ne\nf g"
}

test "a forced line in one part doesn't stop the others from filling" {
  doc = fill(words("a b") + [join(words("c d"), hard_line())] + words("e f"))
  expect doc.render(80) == "a b\nc\nd e f"
}

test "each part that's filled is a group of its own" (shapes: List<Shape>, width: Width) {
  parts = shapes.map(shape => doc_of(shape))
  expect fill(parts).render(width) == fill(parts.map(part => group(part))).render(width)
}

test "conditional text in a filled part follows that part, and not the brackets around it" {
  inside: Doc = fill([text("aaa,"), concat([text("bbb"), if_broken(",")])])
  after: Doc = concat([fill(words("aaa, bbb")), if_broken(",")])
  expect bracket(text("["), inside, text("]")).render(6) == "[\n  aaa,\n  bbb\n]"
  expect bracket(text("["), after, text("]")).render(6) == "[\n  aaa,\n  bbb,\n]"
}

test "an empty part keeps its separators" {
  parts: List<Doc> = [text("a"), empty(), text("b")]
  expect join(parts, text("+")).render(80) == "a++b"
  expect spread(parts).render(80) == "a  b"
  expect fill(parts).render(80) == "a  b"
}

test "a part of only a comment keeps its separators" {
  parts: List<Doc> = [text("a"), comment("// c"), text("b")]
  expect join(parts, text("+")).render(80) == "a++b // c"
  expect spread(parts).render(80) == "a\n// c\nb"
  expect fill(parts).render(80) == "a  // c\nb"
}

test "a list has its trailing comma only when it breaks" {
  expect comma_list("[", words("a b"), "]", trailing_comma: true).render(6) == "[a, b]"
  expect comma_list("[", words("a b"), "]", trailing_comma: true).render(5) == "[\n  a,\n  b,\n]"
  expect comma_list("[", words("a b"), "]", spaces: 1).render(5) == "[\n a,\n b\n]"
  expect comma_list("[", words(""), "]", trailing_comma: true).render(0) == "[]"
}

type Length = Int where 1 <= it <= 6

// Words of these lengths, in which neighbours differ.
fn sample_words(lengths: [Length]) -> List<Text> {
  var all = List<Text>()
  for at, length in lengths { all.push("{at % 10}".repeat(length)) }
  all
}

test "a paragraph is wrapped as a plain loop wraps it" (lengths: List<Length>, width: Width) {
  all = sample_words(lengths)
  var lines = List<Text>()
  for word in all {
    if edit lines.last() is some(last) and last.size + 1 + word.size <= width {
      last.add(" {word}")
    } else {
      lines.push(word)
    }
  }

  expect paragraph(all.join(" \n")).render(width) == lines.join("\n")
}

test "paragraphs with a group of a line between them wrap as one, whatever is around them" {
  var rng = random.new(each(0..200))
  phrases = List.filled_by(1 + rng.below(4), _ => {
    " {sample_words(List.filled_by(1 + rng.below(3), _ => Length(1 + rng.below(6)))).join(" ")}\n"
  })

  apart: Doc<Int> = join(phrases.map(phrase => annotate(1, paragraph<Int>(phrase))), group(line()))
  whole: Doc<Int> = paragraph(phrases.join(""))
  before = doc_of(with_comments(busy_shape(edit rng, 2), edit rng))
  after = doc_of(with_comments(busy_shape(edit rng, 2), edit rng))
  for width in -1..24 {
    expect apart.render(width) == whole.render(width)
    expect group(hang(1, concat([before, apart, after]))).render(width)
      == group(hang(1, concat([before, whole, after]))).render(width)
  }
}

test "a list has every item in order, on one line if it fits" (
  lengths: List<Length>,
  width: Width,
  trailing_comma: Bool,
) {
  all = sample_words(lengths)
  flat = "[{all.join(", ")}]"
  broken = "[\n  {all.join(",\n  ")}{if trailing_comma { "," } else { "" }}\n]"
  doc: Doc = comma_list("[", all.map(word => text(word)), "]", trailing_comma: trailing_comma)
  expect doc.render(width) == if flat.size <= width or all.is_empty() { flat } else { broken }
}
