// The laws that neither annotating a document nor regrouping its parts changes its layout.

part of proved

// Two documents that nothing can tell apart, or that differ only in their annotations.
spec fn are_alike(a: Doc<Int>, b: Doc<Int>, ignoring_annotations: Bool) -> Bool {
  a.choice() == b.choice()
    and if ignoring_annotations {
      identical(bare_tokens(a.tokens()), bare_tokens(b.tokens()))
    } else {
      identical(a.tokens(), b.tokens())
    }
}

spec fn bare_tokens(tokens: [Token<Int>]) -> [Token<Int>] {
  tokens.filter(token => token is not :begin(_) | :end(_))
}

pub proof fn annotating_leaves_a_document_alike(annotation: Int, doc: Doc<Int>) {
  claim are_alike(annotate(annotation, doc), doc, true)
}

// A run of parts can be made into one part, wherever it is and even if it's empty.
pub proof fn regrouping_leaves_a_document_alike(
  before: [Doc<Int>],
  run: [Doc<Int>],
  after: [Doc<Int>],
) {
  require before.size + run.size + after.size < 1 << 48
  claim are_alike(concat(before + [concat(run)] + after), concat(before + run + after), false)

  joining_splits_in_three(before, [concat(run)], after)
  joining_splits_in_three(before, run, after)
}

// So those two laws hold at any depth in a larger document.
pub proof fn alike_parts_make_alike_wholes(
  a: Doc<Int>,
  b: Doc<Int>,
  ignoring_annotations: Bool,
  number: Int,
  before: [Doc<Int>],
  after: [Doc<Int>],
) {
  require are_alike(a, b, ignoring_annotations), before.size + after.size < 1 << 48
  claim are_alike(group(a), group(b), ignoring_annotations)
  claim are_alike(nest(number, a), nest(number, b), ignoring_annotations)
  claim are_alike(align(a), align(b), ignoring_annotations)
  claim are_alike(annotate(number, a), annotate(number, b), ignoring_annotations)
  claim are_alike(concat(before + [a] + after), concat(before + [b] + after), ignoring_annotations)

  tokens_around(before, a, after)
  tokens_around(before, b, after)
}

pub proof fn alike_documents_give_the_same_events(a: Doc<Int>, b: Doc<Int>, paper: Paper) {
  require are_alike(a, b, false)
  claim if a.layout(paper.width, paper.measure) returns first
      and b.layout(paper.width, paper.measure) returns second {
    identical(first.remaining(), second.remaining())
  }
}

pub proof fn annotations_never_affect_the_layout(a: Doc<Int>, b: Doc<Int>, paper: Paper) {
  require are_alike(a, b, true)
  claim if a.render(paper.width, paper.measure) returns first
      and b.render(paper.width, paper.measure) returns second {
    first == second
  }

  // Each document has the text of its bare tokens, and those are the same.
  placing_ignores_annotations(a.tokens())
  events_ignore_annotations(placed(a.tokens()), Page {}, paper.width, paper.measure)
  text_ignores_annotations(layout_of(a.tokens(), paper.width, paper.measure), paper.measure)
  placing_ignores_annotations(b.tokens())
  events_ignore_annotations(placed(b.tokens()), Page {}, paper.width, paper.measure)

  // As for the first document, the text depends only on the bare events.
  text_ignores_annotations(layout_of(b.tokens(), paper.width, paper.measure), paper.measure)
}

// Nor do they change the other events, whose indentation `render` may have rounded.
pub proof fn annotations_never_affect_other_events(a: Doc<Int>, b: Doc<Int>, paper: Paper) {
  require are_alike(a, b, true)
  claim if a.layout(paper.width, paper.measure) returns first
      and b.layout(paper.width, paper.measure) returns second {
    identical(bare_outputs(first.remaining()), bare_outputs(second.remaining()))
  }

  // The same two steps apply to each document.
  placing_ignores_annotations(a.tokens())
  events_ignore_annotations(placed(a.tokens()), Page {}, paper.width, paper.measure)
  placing_ignores_annotations(b.tokens())
  events_ignore_annotations(placed(b.tokens()), Page {}, paper.width, paper.measure)
}

spec fn bare_outputs(outputs: [Output<Int>]) -> [Output<Int>] {
  output = outputs.first() else return []
  rest = bare_outputs(outputs[1..])
  if output is :begin(_) | :end(_) { rest } else { [output] + rest }
}
