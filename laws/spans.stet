// The laws of what annotations cover.

part of proved

// Each `:end` is for the latest annotation that's still open, and none is left open.
pub proof fn annotations_are_properly_nested(doc: Doc<Int>, paper: Paper) {
  claim if doc.layout(paper.width, paper.measure) returns layout {
    are_nested(layout.remaining(), [])
  }

  tree_is_balanced(doc.root.tree.value, [], [])
  placing_keeps_balance(doc.tokens())
  printing_follows_tokens(placed(doc.tokens()), Page {}, paper.width, paper.measure)
  printing_keeps_nesting(
    layout_of(doc.tokens(), paper.width, paper.measure),
    placed(doc.tokens()),
    [],
  )
}

// `open` has the annotations that have begun, innermost first.
spec fn are_nested(outputs: [Output<Int>], open: [Int]) -> Bool {
  output = outputs.first() else return open.is_empty()
  match output {
    :begin(annotation) => are_nested(outputs[1..], [annotation] + open)
    :end(annotation) =>
      open.size > 0 and open[0] == annotation and are_nested(outputs[1..], open[1..])
    :text(_) | :space | :new_line(_) => are_nested(outputs[1..], open)
  }
}

// Each annotation has a span, which is exactly what's printed between its `:begin` and its `:end`.
pub proof fn a_span_covers_just_its_own_text(
  doc: Doc<Int>,
  paper: Paper,
  before: [Output<Int>],
  annotation: Int,
  inside: [Output<Int>],
  after: [Output<Int>],
) {
  require are_nested(inside, [])
  require identical(
    layout_of(doc.tokens(), paper.width, paper.measure),
    before + [:begin(annotation)] + inside + [:end(annotation)] + after,
  )

  claim if doc.render_annotated(paper.width, paper.measure) returns shown {
    shown.spans.get(before.count(output => output is :begin(_))) is some(span)
      and span.annotation == annotation
      and span.start == text_of(before, paper.measure).size
      and span.start <= span.end <= shown.text.size
      and shown.text.bytes[span.start..span.end] == text_of(inside, paper.measure)
  }

  spec closing: [Output<Int>] = [:end(annotation)] + after
  spec rest: [Output<Int>] = [:begin(annotation)] + (inside + closing)
  extents_after(before, rest, 0, paper.measure)
  size_of_nested(inside, [], closing, paper.measure)
  text_splits(before, rest, paper.measure)
  text_splits(inside, closing, paper.measure)
}
