// The laws that users rely on, stated about the real functions. This file is only here for its
// proofs, and can't be imported.

part comment_laws
part definitions/as_written
part proofs/bare
part proofs/comments
part proofs/groups
part proofs/landings, proofs/laws
part proofs/recipes
part proofs/spaces
part space_laws

import ./definitions/placing {
  Wait, covers_comment, crossing, landing, moved, placed, released, spelled, spelled_words,
  wait_after, without_broken_groups,
}
import ./definitions/rules {
  Output, Page, columns_needed, extents_of, is_flat_at, layout_of, output_of, page_after, printed,
  size_inside, size_of, starts_blank, text_of, text_output, text_width, token_width, tokens_of_text,
  trimmed,
}
import ./definitions/tokens {
  has_comment, is_break, lands_within, tokens_of, tokens_of_all, waits_after,
}
import ./engine/line_ends { is_one_line, with_ascii_gaps }
import ./engine/summary { Choice }
import ./engine/tree { Token, Tree }
import ./pretty {
  Doc, align, annotate, comment, concat, empty, group, hard_line, if_broken, joined_tokens, line,
  nest, soft_line, text, wrapped_comment,
}

// Only a stored function can be passed on to `layout`.
pub data Paper { width: Int, measure: fn(Str) -> Int }

// At every width, the events are the document's own text and annotations, in order. All that's left
// to choose is the whitespace at each line, and which side of each conditional text is printed.
// Comments are placed first, in the same way at every width, and that leaves a document with none
// as it is.
pub proof fn only_whitespace_and_conditional_text_vary(doc: Doc<Int>, paper: Paper) {
  claim if doc.layout(paper.width, paper.measure) returns layout {
    is_a_printing(layout.remaining(), placed(doc.tokens()))
  }

  printing_follows_tokens(placed(doc.tokens()), Page {}, paper.width, paper.measure)
}

// A flat line prints its space exactly when text follows it on its line.
spec fn is_a_printing(outputs: [Output<Int>], tokens: [Token<Int>]) -> Bool {
  decreases tokens.size

  token = tokens.first() else return outputs.is_empty()
  is_stray_space = token is :line(:space) and starts_blank(outputs)
  ((may_print_nothing(token) or is_stray_space) and is_a_printing(outputs, tokens[1..]))
    or (outputs.size > 0
      and may_print(token, outputs[0])
      and not (token is :line(:space) and outputs[0] is :text(_) and starts_blank(outputs[1..]))
      and is_a_printing(outputs[1..], tokens[1..]))
}

spec fn may_print(token: Token<Int>, output: Output<Int>) -> Bool {
  match (token, output) {
    (:text(given) | :marker(given), :text(text)) => text == given
    (:conditional(broken, flat), :text(text)) => text == broken or text == flat
    (:line(:space | :end_of_code), :text(text)) => text == " "
    (:line(:space | :soft | :hard), :new_line(_)) | (:line(:verbatim), :new_line(0)) => true
    (:begin(given), :begin(annotation)) | (:end(given), :end(annotation)) => annotation == given
    else => false
  }
}

spec fn may_print_nothing(token: Token<Int>) -> Bool {
  match token {
    :text(text) => text.is_empty()
    :conditional(broken, flat) => broken.is_empty() or flat.is_empty()
    :line(line) => line is :soft | :end_of_code
    :comment(_, _) | :begin(_) | :end(_) => false
    :marker(_) | :indent(_) | :end_indent | :group | :end_group => true
  }
}

// So a text's newlines come out as they are too, wherever it is in a document and at every width.
pub proof fn text_comes_out_exactly(content: Str, outputs: [Output<Int>], paper: Paper) {
  require is_a_printing(outputs, text<Int>(content).tokens())
  claim text_of(outputs, paper.measure) == content.bytes
  claim every output in outputs {
    if output is :text(piece) { not piece.has('\n') }
  }

  printing_spells_text(content, outputs, paper.measure)
}

// Each `:end` is for the latest annotation that's still open, and none is left open.
pub proof fn annotations_are_properly_nested(doc: Doc<Int>, paper: Paper) {
  claim if doc.layout(paper.width, paper.measure) returns layout {
    are_nested(layout.remaining(), [])
  }

  tree_is_balanced(doc.root.tree.value, [], [])
  placing_keeps_balance(doc.tokens())
  printing_follows_tokens(placed(doc.tokens()), Page {}, paper.width, paper.measure)
  printing_keeps_nesting(
    layout_of(doc.tokens(), paper.width, paper.measure),
    placed(doc.tokens()),
    [],
  )
}

// `open` has the annotations that have begun, innermost first.
spec fn are_nested(outputs: [Output<Int>], open: [Int]) -> Bool {
  output = outputs.first() else return open.is_empty()
  match output {
    :begin(annotation) => are_nested(outputs[1..], [annotation] + open)
    :end(annotation) =>
      open.size > 0 and open[0] == annotation and are_nested(outputs[1..], open[1..])
    :text(_) | :space | :new_line(_) => are_nested(outputs[1..], open)
  }
}

// Each annotation has a span, which is exactly what's printed between its `:begin` and its `:end`.
pub proof fn a_span_covers_just_its_own_text(
  doc: Doc<Int>,
  paper: Paper,
  before: [Output<Int>],
  annotation: Int,
  inside: [Output<Int>],
  after: [Output<Int>],
) {
  require are_nested(inside, [])
  require identical(
    layout_of(doc.tokens(), paper.width, paper.measure),
    before + [:begin(annotation)] + inside + [:end(annotation)] + after,
  )

  claim if doc.render_annotated(paper.width, paper.measure) returns shown {
    shown.spans.get(before.count(output => output is :begin(_))) is some(span)
      and span.annotation == annotation
      and span.start == text_of(before, paper.measure).size
      and span.start <= span.end <= shown.text.size
      and shown.text.bytes[span.start..span.end] == text_of(inside, paper.measure)
  }

  spec closing: [Output<Int>] = [:end(annotation)] + after
  spec rest: [Output<Int>] = [:begin(annotation)] + (inside + closing)
  extents_after(before, rest, 0, paper.measure)
  size_of_nested(inside, [], closing, paper.measure)
  text_splits(before, rest, paper.measure)
  text_splits(inside, closing, paper.measure)
}

// However a document was built, each group that was written is flat exactly when it fits, and one
// with a forced line or a comment's break never does. So it makes no difference that `group` and
// the placer drop some.
pub proof fn every_written_group_is_flat_if_it_fits(recipe: Recipe, paper: Paper) {
  claim if built(recipe).layout(paper.width, paper.measure) returns layout {
    identical(
      layout.remaining(),
      trimmed(
        printed_as_written(placed_as_written(written(recipe)), Page {}, paper.width, paper.measure)
      ),
    )
  }

  steps_are_as_written(recipe)
  choices_are_true(recipe, [], [])
  dropping_groups_around_comments_changes_nothing(steps_of(recipe), paper.width, paper.measure)
}

// Keeping a group on one line never makes that line overflow, whatever comes after the group.
// Only a comment may.
pub proof fn a_flat_group_never_overflows(
  tokens: [Token<Int>],
  page: Page,
  width: Int,
  measure: fn(Str) -> Int,
) {
  require page.flat_depth == 0 and is_flat_at(tokens, page, width, measure)
  claim page.column + first_line_width(printed_code(tokens, page, width, measure), measure) <= width

  a_line_that_can_fit_does(tokens, page, width, measure)
}

// What's printed before the next comment, or the next line of one.
spec fn printed_code(
  tokens: [Token<Int>],
  page: Page,
  width: Int,
  measure: fn(Str) -> Int,
) -> [Output<Int>] {
  claim result.size <= printed(tokens, page, width, measure).size
    and identical(result, printed(tokens, page, width, measure)[..result.size])

  token = tokens.first() else return []
  is_flat = is_flat_at(tokens, page, width, measure)
  if token is :line(:end_of_code) or (token is :marker(_) and not is_flat) { return [] }
  output_of(token, is_flat, page)
    + printed_code(tokens[1..], page_after(token, is_flat, page, measure), width, measure)
}

spec fn first_line_width(outputs: [Output<Int>], measure: fn(Str) -> Int) -> Int {
  output = outputs.first() else return 0
  match output {
    :new_line(_) => 0
    :text(text) => text_width(text, measure) + first_line_width(outputs[1..], measure)
    :space => text_width(" ", measure) + first_line_width(outputs[1..], measure)
    :begin(_) | :end(_) => first_line_width(outputs[1..], measure)
  }
}

// Two documents that nothing can tell apart, or that differ only in their annotations.
spec fn are_alike(a: Doc<Int>, b: Doc<Int>, ignoring_annotations: Bool) -> Bool {
  a.choice() == b.choice()
    and if ignoring_annotations {
      identical(bare_tokens(a.tokens()), bare_tokens(b.tokens()))
    } else {
      identical(a.tokens(), b.tokens())
    }
}

spec fn bare_tokens(tokens: [Token<Int>]) -> [Token<Int>] {
  tokens.filter(token => token is not :begin(_) | :end(_))
}

pub proof fn annotating_leaves_a_document_alike(annotation: Int, doc: Doc<Int>) {
  claim are_alike(annotate(annotation, doc), doc, true)
}

// A run of parts can be made into one part, wherever it is and even if it's empty.
pub proof fn regrouping_leaves_a_document_alike(
  before: [Doc<Int>],
  run: [Doc<Int>],
  after: [Doc<Int>],
) {
  require before.size + run.size + after.size < 1 << 48
  claim are_alike(concat(before + [concat(run)] + after), concat(before + run + after), false)

  joining_splits_in_three(before, [concat(run)], after)
  joining_splits_in_three(before, run, after)
}

// So those two laws hold at any depth in a larger document.
pub proof fn alike_parts_make_alike_wholes(
  a: Doc<Int>,
  b: Doc<Int>,
  ignoring_annotations: Bool,
  number: Int,
  before: [Doc<Int>],
  after: [Doc<Int>],
) {
  require are_alike(a, b, ignoring_annotations), before.size + after.size < 1 << 48
  claim are_alike(group(a), group(b), ignoring_annotations)
  claim are_alike(nest(number, a), nest(number, b), ignoring_annotations)
  claim are_alike(align(a), align(b), ignoring_annotations)
  claim are_alike(annotate(number, a), annotate(number, b), ignoring_annotations)
  claim are_alike(concat(before + [a] + after), concat(before + [b] + after), ignoring_annotations)

  tokens_around(before, a, after)
  tokens_around(before, b, after)
}

pub proof fn alike_documents_give_the_same_events(a: Doc<Int>, b: Doc<Int>, paper: Paper) {
  require are_alike(a, b, false)
  claim if a.layout(paper.width, paper.measure) returns first
      and b.layout(paper.width, paper.measure) returns second {
    identical(first.remaining(), second.remaining())
  }
}

pub proof fn annotations_never_affect_the_layout(a: Doc<Int>, b: Doc<Int>, paper: Paper) {
  require are_alike(a, b, true)
  claim if a.render(paper.width, paper.measure) returns first
      and b.render(paper.width, paper.measure) returns second {
    first == second
  }

  // Each document has the text of its bare tokens, and those are the same.
  placing_ignores_annotations(a.tokens())
  events_ignore_annotations(placed(a.tokens()), Page {}, paper.width, paper.measure)
  text_ignores_annotations(layout_of(a.tokens(), paper.width, paper.measure), paper.measure)
  placing_ignores_annotations(b.tokens())
  events_ignore_annotations(placed(b.tokens()), Page {}, paper.width, paper.measure)

  // As for the first document, the text depends only on the bare events.
  text_ignores_annotations(layout_of(b.tokens(), paper.width, paper.measure), paper.measure)
}

// Nor do they change the other events, whose indentation `render` may have rounded.
pub proof fn annotations_never_affect_other_events(a: Doc<Int>, b: Doc<Int>, paper: Paper) {
  require are_alike(a, b, true)
  claim if a.layout(paper.width, paper.measure) returns first
      and b.layout(paper.width, paper.measure) returns second {
    identical(bare_outputs(first.remaining()), bare_outputs(second.remaining()))
  }

  // The same two steps apply to each document.
  placing_ignores_annotations(a.tokens())
  events_ignore_annotations(placed(a.tokens()), Page {}, paper.width, paper.measure)
  placing_ignores_annotations(b.tokens())
  events_ignore_annotations(placed(b.tokens()), Page {}, paper.width, paper.measure)
}

spec fn bare_outputs(outputs: [Output<Int>]) -> [Output<Int>] {
  output = outputs.first() else return []
  rest = bare_outputs(outputs[1..])
  if output is :begin(_) | :end(_) { rest } else { [output] + rest }
}

// A generic function's claims are only proved for the calls that something makes.
pub fn render_both_ways(doc: Doc<Int>, paper: Paper) -> (Text, Text) {
  claim terminates
  claim result.0 == result.1

  (doc.render(paper.width, paper.measure), doc.render_annotated(paper.width, paper.measure).text)
}
