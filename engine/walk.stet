// Turns a tree into a stream of tokens.

import ../definitions/summaries { has_true_summaries, have_true_summaries }
import ../definitions/tokens { lands_within, tokens_of, tokens_of_all }
import ./proofs/summary_is_true { summary_is_true }
import ./root { Root }
import ./summary { Summary }
import ./tree { Token, Tree }

// The walk keeps its own stack, since a document can be deeper than the call stack allows.
pub type Walk<A: Owned> {
  stack: List<Pending<A>>,
  // The summary of the last group that began.
  pub readonly latest_group: Summary = Summary {},
}
  claim every pending in @stack {
    match pending {
      :visit(tree) => has_true_summaries(tree)
      :visit_all(trees) => have_true_summaries(trees)
      :emit(token) => token is not :group
    }
  }

// What the walk has yet to do.
type Pending<A: Owned> = visit(read Tree<A>) | visit_all([Frozen<Tree<A>>]) | emit(Token<A>)

pub fn Walk.new(root: Root<A>) -> Walk<A> {
  claim identical(result.remaining(), root.tokens())

  Walk { stack: [:visit(root.tree.value)] }
}

pub fn Walk.next(edit self) -> Token<A>? {
  claim identical(
    (old self).remaining(),
    if result is some(token) { [token] + @remaining() } else { [] },
  )
  claim if result is none { @remaining().is_empty() }
  claim if result is some(:group) {
    every is_waiting: Bool {
      @latest_group.has_landing(is_waiting) == lands_within(@remaining(), 1, is_waiting)
    }
  }

  while @stack.pop() is some(pending) {
    decreases work_left(@stack)
    invariant identical(@remaining(), (old self).remaining())

    match pending {
      :emit(token) => return token
      :visit_all(trees) => {
        if trees.size > 1 { @stack.push(:visit_all(trees[1..])) }
        if trees.size > 0 { @stack.push(:visit(trees[0].value)) }
      }
      :visit(tree) => match tree {
        :text(text) => return :text(text)
        :conditional(broken, flat) => return :conditional(broken, flat)
        :line(line) => return :line(line)
        :comment(marker, prose) => return :comment(marker, prose)
        :sequence(trees) => @stack.push(:visit_all(trees))
        :indented(indent, inner) => {
          @stack.extend([:emit(:end_indent), :visit(inner.value)])
          return :indent(indent)
        }
        :group(summary, inner) => {
          proof summary_is_true(inner.value, [:end_group] + @remaining(), 1, false)
          proof summary_is_true(inner.value, [:end_group] + @remaining(), 1, true)
          @latest_group = summary
          @stack.extend([:emit(:end_group), :visit(inner.value)])
          return :group
        }
        :annotated(annotation, inner) => {
          @stack.extend([:emit(:end(annotation)), :visit(inner.value)])
          return :begin(annotation)
        }
      }
    }
  }

  none
}

// This is true once `next` has returned none, and may be sooner if no token is left.
pub fn Walk.is_finished(self) -> Bool {
  claim if result { @remaining().is_empty() }

  @stack.is_empty()
}

pub spec fn Walk.remaining(self) -> [Token<A>] { tokens_of_stack(@stack) }

spec fn tokens_of_stack<A: Owned>(stack: [Pending<A>]) -> [Token<A>] {
  pending = stack.last() else return []
  tokens: [Token<A>] = match pending {
    :visit(tree) => tokens_of(tree)
    :visit_all(trees) => tokens_of_all(trees)
    :emit(token) => [token]
  }

  tokens + tokens_of_stack(stack[..stack.size - 1])
}

// A bound on the steps that a walk can take before it next returns.
spec fn work_left<A: Owned>(stack: [Pending<A>]) -> Int {
  claim result >= 0

  pending = stack.last() else return 0
  work_left(stack[..stack.size - 1]) + match pending {
    :visit(tree) => work_in(tree)
    :visit_all(trees) => work_in_all(trees)
    :emit(_) => 1
  }
}

spec fn work_in<A: Owned>(tree: Tree<A>) -> Int {
  claim result > 0

  if tree is :sequence(trees) { 1 + work_in_all(trees) } else { 1 }
}

spec fn work_in_all<A: Owned>(trees: [Frozen<Tree<A>>]) -> Int {
  claim result > 0

  if trees.is_empty() { 1 } else { 1 + work_in(trees[0].value) + work_in_all(trees[1..]) }
}
