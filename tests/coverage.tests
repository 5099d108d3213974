// Checks on generated documents where comments land, and which annotations cover what. None of
// what's expected here depends on the width.

import random
import ./shapes {
  Shape, Width, busy_shape, doc_of, fully_annotated, is_comment, marker, prose_of, rewritten,
  with_comments,
}

// A word of the output, and the annotations around it, outermost first.
data Piece { text: Text, labels: List<Int>, is_optional: Bool = false, ends_line: Bool = false }

type Expected {
  pieces: List<Piece> = [],
  waiting: List<Piece> = [],
  // The annotations that have to have one span.
  unsplit: List<Int> = [],
  // Those of them that are around just a comment.
  around_comments: List<Int> = [],
}

fn Expected.of(shape: Shape) -> Expected {
  var expected = Expected {}
  expected.add(:concat([shape, :hard_line]), [])
  expected
}

fn Expected.add(edit self, shape: Shape, labels: [Int]) {
  match shape {
    :word(word) => for text in word.text.words() { @pieces.push(Piece { text, labels }) }
    :if_broken(word, _) => @add(:word(word), labels)
    :line | :soft_line | :hard_line => @pieces.append(replace(edit @waiting, []))
    :comment(word) => if is_comment(shape) { @waiting.push(Piece { text: word.text, labels }) }
    :wrapped_comment(words) => {
      @waiting.push(Piece { text: marker, labels })
      for at, text in prose_of(words).words().list() {
        if at > 0 {
          @waiting.push(Piece { text: marker, labels, is_optional: true })
        }

        @waiting.push(Piece { text, labels })
      }
    }
    :concat(parts) => for part in parts { @add(part, labels) }
    :nest(_, inner) | :align(inner) | :group(inner) => @add(inner, labels)
    :annotate(label, inner) => {
      began_clear = @waiting.is_empty()
      @add(inner, labels + [label])
      if is_comment(inner) or (began_clear and @waiting.is_empty()) { @unsplit.push(label) }
      if is_comment(inner) { @around_comments.push(label) }
    }
  }

  if is_comment(shape) { @waiting[@waiting.size - 1].ends_line = true }
}

// Both sides of its conditional text are the same, so its words are the same at every width.
fn sample(seed: u32) -> Shape {
  var rng = random.new(seed)
  code = rewritten(busy_shape(edit rng), part => if part is :if_broken(word, _) {
    :if_broken(word, word)
  } else {
    part
  })

  fully_annotated(with_comments(code, edit rng))
}

test "each word comes out once, in its own annotations, and a comment ends its line" (
  seed: u32,
  width: Width,
) {
  shape = sample(seed)
  shown = doc_of(shape).render_annotated(width)
  var rest: Str = shown.text
  for piece in Expected.of(shape).pieces {
    rest = rest.trim_start()
    if piece.is_optional and not rest.starts_with(piece.text) { continue }

    expect rest.starts_with(piece.text)
    start = shown.text.size - rest.size
    for at in start..start + piece.text.size {
      expect shown.spans_at(at).map(span => span.annotation) == piece.labels
    }

    rest = rest[piece.text.size..]
    if piece.ends_line { expect rest.is_empty() or rest.starts_with("\n") }
  }

  expect rest.is_blank()
}

test "an annotation is only split if it begins or ends while a comment waits" (
  seed: u32,
  width: Width,
) {
  shape = sample(seed)
  shown = doc_of(shape).render_annotated(width)
  expected = Expected.of(shape)
  for label in expected.unsplit {
    expect shown.spans.count(span => span.annotation == label) == 1
  }

  for span in shown.spans {
    // It's split at most once where it begins, and once where it ends.
    expect shown.spans.count(other => other.annotation == span.annotation) <= 3
    covered = shown.text[span.start..span.end]
    if expected.around_comments.has(span.annotation) { expect covered == covered.trim() }
  }
}
