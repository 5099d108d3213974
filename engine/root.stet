// Builds trees, and works out each one's summary from those of its parts.

import ../definitions/summaries {
  has_true_summaries, have_true_summaries, summary_of, summary_of_all,
}
import ../definitions/tokens { tokens_of }
import ./summary { Summary }
import ./tree { Indent, Line, Token, Tree }

// A whole tree, and its summary. The functions below are the only ways to build one.
pub type Root<A: Owned> { pub readonly tree: Frozen<Tree<A>>, pub readonly summary: Summary }
  claim @summary == summary_of(@tree.value)
  claim has_true_summaries(@tree.value)

pub spec fn Root.tokens(self) -> [Token<A>] { tokens_of(@tree.value) }

pub fn Root.empty() -> Root<A> { Root { tree: Frozen.of(:sequence([])), summary: Summary {} } }

pub fn Root.text(content: Str) -> Root<A> {
  Root { tree: Frozen.of(:text(content)), summary: Summary { has_text: not content.is_empty() } }
}

pub fn Root.conditional(broken: Str, flat: Str) -> Root<A> {
  has_text = not (broken.is_empty() and flat.is_empty())
  summary = Summary { has_undecided: true, has_text }
  Root { tree: Frozen.of(:conditional(broken, flat)), summary }
}

pub fn Root.line(line: Line) -> Root<A> {
  summary = Summary {
    has_forced_line: line.is_forced,
    has_undecided: not line.is_forced,
    has_break: line.takes_comments,
    has_text: line is :verbatim,
  }

  Root { tree: Frozen.of(:line(line)), summary }
}

pub fn Root.comment(marker: Str, take prose: Text) -> Root<A> {
  Root { tree: Frozen.of(:comment(marker, prose)), summary: Summary { ends_waiting: true } }
}

// This finds each part's root with `root_of`, so that its caller needn't make a list of them.
pub fn Root.sequence<A: Owned, P>(parts: [P], root_of: pure fn(P) -> read Root<A>) -> Root<A> {
  claim result.tree.value is :sequence(trees)
    and identical(trees, parts.map(part => root_of(part).tree))

  var summary = Summary {}
  for at, part in reverse parts {
    invariant summary == summary_of_all(parts[at..].map(each => root_of(each).tree))
    invariant have_true_summaries(parts[at..].map(each => root_of(each).tree))

    summary = root_of(part).summary.followed_by(summary)
  }

  Root { tree: Frozen.of(:sequence(parts.map(part => root_of(part).tree))), summary }
}

pub fn Root.indented(self, indent: Indent) -> Root<A> {
  Root { tree: Frozen.of(:indented(indent, @tree)), summary: @summary }
}

pub fn Root.grouped(self) -> Root<A> {
  summary = Summary { ..@summary, has_undecided: false }
  Root { tree: Frozen.of(:group(@summary, @tree)), summary }
}

pub fn Root.annotated(self, take annotation: A) -> Root<A> {
  Root { tree: Frozen.of(:annotated(annotation, @tree)), summary: @summary }
}
