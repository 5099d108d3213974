// What a tree's summary has to be. None of this runs, and `Root` is proved to agree with it.

import ../engine/summary { Summary }
import ../engine/tree { Tree }

pub spec fn summary_of<A: Owned>(tree: Tree<A>) -> Summary {
  match tree {
    :text(text) => Summary { has_text: not text.is_empty() }
    :conditional(broken, flat) => Summary {
      has_undecided: true,
      has_text: not (broken.is_empty() and flat.is_empty()),
    }
    :line(:space | :soft) => Summary { has_undecided: true, has_break: true }
    :line(:hard) => Summary { has_forced_line: true, has_break: true }
    :line(:verbatim) => Summary { has_forced_line: true, has_text: true }
    :line(:end_of_code) => Summary { has_forced_line: true }
    :comment(_, _) => Summary { ends_waiting: true }
    :sequence(trees) => summary_of_all(trees)
    :indented(_, inner) | :annotated(_, inner) => summary_of(inner.value)
    :group(_, inner) => Summary { ..summary_of(inner.value), has_undecided: false }
  }
}

pub spec fn summary_of_all<A: Owned>(trees: [Frozen<Tree<A>>]) -> Summary {
  if trees.is_empty() { return Summary {} }
  summary_of(trees[0].value).followed_by(summary_of_all(trees[1..]))
}

// Whether each group holds the summary of what's inside it.
pub spec fn has_true_summaries<A: Owned>(tree: Tree<A>) -> Bool {
  match tree {
    :text(_) | :conditional(_, _) | :line(_) | :comment(_, _) => true
    :sequence(trees) => have_true_summaries(trees)
    :indented(_, inner) | :annotated(_, inner) => has_true_summaries(inner.value)
    :group(summary, inner) => summary == summary_of(inner.value) and has_true_summaries(inner.value)
  }
}

pub spec fn have_true_summaries<A: Owned>(trees: [Frozen<Tree<A>>]) -> Bool {
  trees.is_empty() or (has_true_summaries(trees[0].value) and have_true_summaries(trees[1..]))
}
