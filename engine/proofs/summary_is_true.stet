// Shows that a tree's summary is true of its tokens.

import ../../definitions/summaries { summary_of, summary_of_all }
import ../../definitions/tokens {
  has_comment, has_forced_line, has_text, lands_within, tokens_of, tokens_of_all,
}
import ../summary { Summary }
import ../tree { Token, Tree }

pub proof fn summary_is_true<A: Owned>(
  tree: Tree<A>,
  rest: [Token<A>],
  depth: Int,
  is_waiting: Bool,
) {
  require depth > 0
  claim is_summary(summary_of(tree), tokens_of(tree), rest, depth, is_waiting)

  if tree is :sequence(trees) { summaries_are_true(trees, rest, depth, is_waiting) }
  if tree is :indented(_, inner) {
    summary_is_true(inner.value, [:end_indent] + rest, depth, is_waiting)
  }

  if tree is :group(_, inner) {
    summary_is_true(inner.value, [:end_group] + rest, depth + 1, is_waiting)
  }

  if tree is :annotated(annotation, inner) {
    summary_is_true(inner.value, [:end(annotation)] + rest, depth, is_waiting)
  }
}

proof fn summaries_are_true<A: Owned>(
  trees: [Frozen<Tree<A>>],
  rest: [Token<A>],
  depth: Int,
  is_waiting: Bool,
) {
  require depth > 0
  claim is_summary(summary_of_all(trees), tokens_of_all(trees), rest, depth, is_waiting)

  if not trees.is_empty() {
    summary_is_true(trees[0].value, tokens_of_all(trees[1..]) + rest, depth, is_waiting)
    summaries_are_true(trees[1..], rest, depth, summary_of(trees[0].value).waits_after(is_waiting))
  }
}

spec fn is_summary<A: Owned>(
  summary: Summary,
  tokens: [Token<A>],
  rest: [Token<A>],
  depth: Int,
  is_waiting: Bool,
) -> Bool {
  summary.has_comment() == has_comment(tokens)
    and summary.has_forced_line == has_forced_line(tokens)
    and summary.has_text == has_text(tokens)
    and lands_within(tokens + rest, depth, is_waiting)
      == (summary.has_landing(is_waiting)
        or lands_within(rest, depth, summary.waits_after(is_waiting)))
}
