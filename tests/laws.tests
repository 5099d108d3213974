// The rules that compare one printing with another, tried through the public interface.

import pretty { Doc, bracket, comma_list, concat, empty, fill, hang, join, spread }
import random
import ./helpers { tagged }
import ./shapes { Shape, Width, busy_shape, doc_of, rewritten, with_comments }

// What `tagged` has to give at every width, apart from whitespace and conditional text.
fn fixed_content(shape: Shape) -> Text {
  match shape {
    :word(word) => word.text
    :if_broken(_, _) | :line | :soft_line | :hard_line => ""
    :comment(_) | :wrapped_comment(_) => panic("comments move, so coverage.tests checks those")
    :concat(parts) => parts.map(part => fixed_content(part)).join("")
    :nest(_, inner) | :align(inner) | :group(inner) => fixed_content(inner)
    :annotate(label, inner) => "<{label}>{fixed_content(inner)}</{label}>"
  }
}

fn without_whitespace(text: Str) -> Text { text.words().list().join("") }

fn without_conditionals(shape: Shape) -> Shape {
  rewritten(shape, part => if part is :if_broken(_, _) { :line } else { part })
}

fn without_annotations(shape: Shape) -> Shape {
  rewritten(shape, part => if part is :annotate(_, inner) { inner } else { part })
}

test "at every width, the same text comes out inside the same annotations" (
  seed: u32,
  width: Width,
) {
  var rng = random.new(seed)
  shape = without_conditionals(busy_shape(edit rng))
  expect without_whitespace(tagged(doc_of(shape), width))
    == without_whitespace(fixed_content(shape))
}

test "annotations don't affect the layout" (seed: u32, width: Width) {
  var rng = random.new(seed)
  code = busy_shape(edit rng)
  shape = if each(false, true) { with_comments(code, edit rng) } else { code }
  bare = without_annotations(shape)
  covered = rewritten(shape, part => :annotate(0, part))
  expect doc_of(bare).render(width) == doc_of(shape).render(width)
  expect doc_of(covered).render(width) == doc_of(shape).render(width)
}

test "a concatenation can be regrouped" (seed: u32, width: Width) {
  var rng = random.new(seed)
  a = doc_of(busy_shape(edit rng, 2))
  b = doc_of(busy_shape(edit rng, 2))
  c = doc_of(busy_shape(edit rng, 2))
  expected = tagged(concat([a, b, c]), width)
  expect tagged(concat([concat([a, b]), c]), width) == expected
  expect tagged(concat([a, concat([b, c])]), width) == expected
  expect tagged(concat([empty(), a, concat([b]), c, empty()]), width) == expected
}

// Each combinator that takes documents, given these parts. Any that are missing are empty.
fn combinations(shapes: [Shape], change: fn(Shape) -> Shape) -> List<Doc<Int>> {
  parts = shapes.map(shape => doc_of(change(shape)))
  missing = doc_of(change(:concat([])))
  (a, b, c) = (parts.get(0) else missing, parts.get(1) else missing, parts.get(2) else missing)
  [
    join(parts, a),
    spread(parts),
    fill(parts),
    hang(1, a),
    bracket(a, b, c),
    comma_list("(", parts, ")"),
    comma_list("(", parts, ")", trailing_comma: true),
  ]
}

// The proved laws start from what a combinator built. They'd still hold of one that looked inside
// its parts, as by skipping those that are empty.
test "a combinator lays out its parts alike, however they're annotated or regrouped" (
  shapes: List<Shape>,
  width: Width,
) {
  given = combinations(shapes, shape => shape)
  annotated = combinations(shapes, shape => :annotate(0, shape))
  regrouped = combinations(shapes, shape => :concat([:concat([]), shape]))
  for at, doc in given {
    expect annotated[at].render(width) == doc.render(width)
    expect tagged(regrouped[at], width) == tagged(doc, width)
  }
}

// What each annotation covers, in the order that they begin.
fn covered_text(shape: Shape) -> List<(Int, Text)> {
  match shape {
    :concat(parts) => parts.flat_map(part => covered_text(part))
    :nest(_, inner) | :align(inner) | :group(inner) => covered_text(inner)
    :annotate(label, inner) =>
      [(label, without_whitespace(fixed_content(without_annotations(inner))))] + covered_text(inner)
    else => []
  }
}

test "each span covers the text that its annotation was given" (seed: u32, width: Width) {
  var rng = random.new(seed)
  shape = without_conditionals(busy_shape(edit rng))
  shown = doc_of(shape).render_annotated(width)
  found =
    shown.spans.map(span => (span.annotation, without_whitespace(shown.text[span.start..span.end])))
  expect found == covered_text(shape)
  expect shown.text == doc_of(shape).render(width)
}
