// How a document is stored, and the walk that turns it into a stream of tokens.

part proofs/tree

import ./summary { Summary }

// A place where a line may end. The placer puts `end_of_code` before a line's comment, and the
// groups before it take the line to end there.
pub table Line | is_forced: Bool | takes_comments: Bool {
  space        | false           | true
  soft         | false           | true
  hard         | true            | true
  verbatim     | true            | false
  end_of_code  | true            | false
}

pub type Indent = by(Int) | to_column

pub type Tree<A: Owned> =
  | text(Text)
  // The text for a broken group, and the text for a flat one.
  | conditional(Text, Text)
  | line(Line)
  // A marker and its prose. A kept comment is a marker with no prose.
  | comment(Text, Text)
  | sequence(List<Frozen<Tree<A>>>)
  | indented(Indent, Frozen<Tree<A>>)
  // The summary is that of what's inside, so the placer needn't read it to see if a comment lands.
  | group(Summary, Frozen<Tree<A>>)
  | annotated(A, Frozen<Tree<A>>)

// Sequences leave no token of their own, so nothing after the walk can tell how they were grouped.
pub type Token<A: Owned> =
  | text(Str)
  | conditional(Str, Str)
  | line(Line)
  | comment(Str, Str)
  // A comment's marker, which is printed again if its group breaks. Unlike conditional text, it's
  // only measured then, or a long one would be measured for every word. The placer makes these.
  | marker(Str)
  | indent(Indent)
  | end_indent
  | group
  | end_group
  | begin(read A)
  | end(read A)

// What a tree means. The claims describe every document by its tokens.
pub spec fn tokens_of<A: Owned>(tree: Tree<A>) -> [Token<A>] {
  match tree {
    :text(text) => [:text(text)]
    :conditional(broken, flat) => [:conditional(broken, flat)]
    :line(line) => [:line(line)]
    :comment(marker, prose) => [:comment(marker, prose)]
    :sequence(trees) => tokens_of_all(trees)
    :indented(indent, inner) => [:indent(indent)] + tokens_of(inner.value) + [:end_indent]
    :group(_, inner) => [:group] + tokens_of(inner.value) + [:end_group]
    :annotated(annotation, inner) =>
      [:begin(annotation)] + tokens_of(inner.value) + [:end(annotation)]
  }
}

pub spec fn tokens_of_all<A: Owned>(trees: [Frozen<Tree<A>>]) -> [Token<A>] {
  if trees.is_empty() { [] } else { tokens_of(trees[0].value) + tokens_of_all(trees[1..]) }
}

pub spec fn has_comment<A: Owned>(tokens: [Token<A>]) -> Bool {
  any token in tokens { token is :comment(_, _) }
}

pub spec fn has_forced_line<A: Owned>(tokens: [Token<A>]) -> Bool {
  any token in tokens { token is :line(:hard | :verbatim | :end_of_code) }
}

// A verbatim line is a newline in the user's text.
pub spec fn has_text<A: Owned>(tokens: [Token<A>]) -> Bool {
  any token in tokens {
    match token {
      :text(text) => text.size > 0
      :conditional(broken, flat) => broken.size + flat.size > 0
      else => token is :line(:verbatim)
    }
  }
}

pub spec fn is_break<A: Owned>(token: Token<A>) -> Bool { token is :line(:space | :soft | :hard) }

// Whether a comment is waiting after a token, given whether one was before it.
pub spec fn waits_after<A: Owned>(token: Token<A>, is_waiting: Bool) -> Bool {
  token is :comment(_, _) or (is_waiting and not is_break(token))
}

// Whether a comment finds its break before the end of the `depth` innermost groups.
pub spec fn lands_within<A: Owned>(tokens: [Token<A>], depth: Int, is_waiting: Bool) -> Bool {
  token = tokens.first() else return false
  inner = depth + Int(token is :group) - Int(token is :end_group)
  depth > 0
    and ((is_waiting and is_break(token))
      or lands_within(tokens[1..], inner, waits_after(token, is_waiting)))
}

pub spec fn summary_of<A: Owned>(tree: Tree<A>) -> Summary {
  match tree {
    :text(text) => Summary { has_text: not text.is_empty() }
    :conditional(broken, flat) => Summary {
      has_undecided: true,
      has_text: not (broken.is_empty() and flat.is_empty()),
    }
    :line(:space | :soft) => Summary { has_undecided: true, has_break: true }
    :line(:hard) => Summary { has_forced_line: true, has_break: true }
    :line(:verbatim) => Summary { has_forced_line: true, has_text: true }
    :line(:end_of_code) => Summary { has_forced_line: true }
    :comment(_, _) => Summary { ends_waiting: true }
    :sequence(trees) => summary_of_all(trees)
    :indented(_, inner) | :annotated(_, inner) => summary_of(inner.value)
    :group(_, inner) => Summary { ..summary_of(inner.value), has_undecided: false }
  }
}

pub spec fn summary_of_all<A: Owned>(trees: [Frozen<Tree<A>>]) -> Summary {
  if trees.is_empty() { return Summary {} }
  summary_of(trees[0].value).followed_by(summary_of_all(trees[1..]))
}

// Whether each group holds the summary of what's inside it.
pub spec fn has_true_summaries<A: Owned>(tree: Tree<A>) -> Bool {
  match tree {
    :text(_) | :conditional(_, _) | :line(_) | :comment(_, _) => true
    :sequence(trees) => have_true_summaries(trees)
    :indented(_, inner) | :annotated(_, inner) => has_true_summaries(inner.value)
    :group(summary, inner) => summary == summary_of(inner.value) and has_true_summaries(inner.value)
  }
}

pub spec fn have_true_summaries<A: Owned>(trees: [Frozen<Tree<A>>]) -> Bool {
  trees.is_empty() or (has_true_summaries(trees[0].value) and have_true_summaries(trees[1..]))
}

// A whole tree, and its summary. The functions below are the only ways to build one.
pub type Root<A: Owned> { pub readonly tree: Frozen<Tree<A>>, pub readonly summary: Summary }
  claim @summary == summary_of(@tree.value)
  claim has_true_summaries(@tree.value)

pub spec fn Root.tokens(self) -> [Token<A>] { tokens_of(@tree.value) }

pub fn Root.text(content: Str) -> Root<A> {
  Root { tree: Frozen.of(:text(content)), summary: Summary { has_text: not content.is_empty() } }
}

pub fn Root.conditional(broken: Str, flat: Str) -> Root<A> {
  has_text = not (broken.is_empty() and flat.is_empty())
  summary = Summary { has_undecided: true, has_text }
  Root { tree: Frozen.of(:conditional(broken, flat)), summary }
}

pub fn Root.line(line: Line) -> Root<A> {
  summary = Summary {
    has_forced_line: line.is_forced,
    has_undecided: not line.is_forced,
    has_break: line.takes_comments,
    has_text: line is :verbatim,
  }

  Root { tree: Frozen.of(:line(line)), summary }
}

pub fn Root.comment(marker: Str, take prose: Text) -> Root<A> {
  Root { tree: Frozen.of(:comment(marker, prose)), summary: Summary { ends_waiting: true } }
}

// This finds each part's root with `root_of`, so that its caller needn't make a list of them.
pub fn Root.sequence<A: Owned, P>(parts: [P], root_of: pure fn(P) -> read Root<A>) -> Root<A> {
  claim result.tree.value is :sequence(trees)
    and identical(trees, parts.map(part => root_of(part).tree))

  var summary = Summary {}
  for at, part in reverse parts {
    invariant summary == summary_of_all(parts[at..].map(each => root_of(each).tree))
    invariant have_true_summaries(parts[at..].map(each => root_of(each).tree))

    summary = root_of(part).summary.followed_by(summary)
  }

  Root { tree: Frozen.of(:sequence(parts.map(part => root_of(part).tree))), summary }
}

pub fn Root.indented(self, indent: Indent) -> Root<A> {
  Root { tree: Frozen.of(:indented(indent, @tree)), summary: @summary }
}

pub fn Root.grouped(self) -> Root<A> {
  summary = Summary { ..@summary, has_undecided: false }
  Root { tree: Frozen.of(:group(@summary, @tree)), summary }
}

pub fn Root.annotated(self, take annotation: A) -> Root<A> {
  Root { tree: Frozen.of(:annotated(annotation, @tree)), summary: @summary }
}

// The walk keeps its own stack, since a document can be deeper than the call stack allows.
pub type Walk<A: Owned> {
  steps: List<Step<A>>,
  // The summary of the last group that began.
  pub readonly latest_group: Summary = Summary {},
}
  claim every step in @steps {
    match step {
      :visit(tree) => has_true_summaries(tree)
      :visit_all(trees) => have_true_summaries(trees)
      :emit(token) => token is not :group
    }
  }

type Step<A: Owned> = visit(read Tree<A>) | visit_all([Frozen<Tree<A>>]) | emit(Token<A>)

pub fn Walk.new(root: Root<A>) -> Walk<A> {
  claim identical(result.remaining(), root.tokens())

  Walk { steps: [:visit(root.tree.value)] }
}

pub fn Walk.next(edit self) -> Token<A>? {
  claim identical(
    (old self).remaining(),
    if result is some(token) { [token] + @remaining() } else { [] },
  )
  claim if result is none { @remaining().is_empty() }
  claim if result is some(:group) {
    every is_waiting: Bool {
      @latest_group.has_landing(is_waiting) == lands_within(@remaining(), 1, is_waiting)
    }
  }

  while @steps.pop() is some(step) {
    decreases work_left(@steps)
    invariant identical(@remaining(), (old self).remaining())

    match step {
      :emit(token) => return token
      :visit_all(trees) => {
        if trees.size > 1 { @steps.push(:visit_all(trees[1..])) }
        if trees.size > 0 { @steps.push(:visit(trees[0].value)) }
      }
      :visit(tree) => match tree {
        :text(text) => return :text(text)
        :conditional(broken, flat) => return :conditional(broken, flat)
        :line(line) => return :line(line)
        :comment(marker, prose) => return :comment(marker, prose)
        :sequence(trees) => @steps.push(:visit_all(trees))
        :indented(indent, inner) => {
          @steps.extend([:emit(:end_indent), :visit(inner.value)])
          return :indent(indent)
        }
        :group(summary, inner) => {
          proof summary_is_true(inner.value, [:end_group] + @remaining(), 1, false)
          proof summary_is_true(inner.value, [:end_group] + @remaining(), 1, true)
          @latest_group = summary
          @steps.extend([:emit(:end_group), :visit(inner.value)])
          return :group
        }
        :annotated(annotation, inner) => {
          @steps.extend([:emit(:end(annotation)), :visit(inner.value)])
          return :begin(annotation)
        }
      }
    }
  }

  none
}

// This is true once `next` has returned none, and may be sooner if no token is left.
pub fn Walk.is_finished(self) -> Bool {
  claim if result { @remaining().is_empty() }

  @steps.is_empty()
}

pub spec fn Walk.remaining(self) -> [Token<A>] { tokens_of_steps(@steps) }

spec fn tokens_of_steps<A: Owned>(steps: [Step<A>]) -> [Token<A>] {
  step = steps.last() else return []
  tokens: [Token<A>] = match step {
    :visit(tree) => tokens_of(tree)
    :visit_all(trees) => tokens_of_all(trees)
    :emit(token) => [token]
  }

  tokens + tokens_of_steps(steps[..steps.size - 1])
}

// A bound on the steps that a walk can take before it next returns.
spec fn work_left<A: Owned>(steps: [Step<A>]) -> Int {
  claim result >= 0

  step = steps.last() else return 0
  work_left(steps[..steps.size - 1]) + match step {
    :visit(tree) => work_in(tree)
    :visit_all(trees) => work_in_all(trees)
    :emit(_) => 1
  }
}

spec fn work_in<A: Owned>(tree: Tree<A>) -> Int {
  claim result > 0

  if tree is :sequence(trees) { 1 + work_in_all(trees) } else { 1 }
}

spec fn work_in_all<A: Owned>(trees: [Frozen<Tree<A>>]) -> Int {
  claim result > 0

  if trees.is_empty() { 1 } else { 1 + work_in(trees[0].value) + work_in_all(trees[1..]) }
}
