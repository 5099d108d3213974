// What a tree means, and the terms in which the claims talk about its tokens. None of this runs.

import ../engine/tree { Token, Tree }

// The claims describe every document by its tokens.
pub spec fn tokens_of<A: Owned>(tree: Tree<A>) -> [Token<A>] {
  match tree {
    :text(text) => [:text(text)]
    :conditional(broken, flat) => [:conditional(broken, flat)]
    :line(line) => [:line(line)]
    :comment(marker, prose) => [:comment(marker, prose)]
    :sequence(trees) => tokens_of_all(trees)
    :indented(indent, inner) => [:indent(indent)] + tokens_of(inner.value) + [:end_indent]
    :group(_, inner) => [:group] + tokens_of(inner.value) + [:end_group]
    :annotated(annotation, inner) =>
      [:begin(annotation)] + tokens_of(inner.value) + [:end(annotation)]
  }
}

pub spec fn tokens_of_all<A: Owned>(trees: [Frozen<Tree<A>>]) -> [Token<A>] {
  if trees.is_empty() { [] } else { tokens_of(trees[0].value) + tokens_of_all(trees[1..]) }
}

pub spec fn has_comment<A: Owned>(tokens: [Token<A>]) -> Bool {
  any token in tokens { token is :comment(_, _) }
}

pub spec fn has_forced_line<A: Owned>(tokens: [Token<A>]) -> Bool {
  any token in tokens { token is :line(:hard | :verbatim | :end_of_code) }
}

// A verbatim line is a newline in the user's text, and a flat line's space isn't text.
pub spec fn has_text<A: Owned>(tokens: [Token<A>]) -> Bool {
  any token in tokens {
    match token {
      :text(text) => text.size > 0
      :conditional(broken, flat) => broken.size + flat.size > 0
      else => token is :line(:verbatim)
    }
  }
}

pub spec fn is_break<A: Owned>(token: Token<A>) -> Bool { token is :line(:space | :soft | :hard) }

// Whether a comment is waiting after a token, given whether one was before it.
pub spec fn waits_after<A: Owned>(token: Token<A>, is_waiting: Bool) -> Bool {
  token is :comment(_, _) or (is_waiting and not is_break(token))
}

// Whether a comment finds its break before the end of the `depth` innermost groups.
pub spec fn lands_within<A: Owned>(tokens: [Token<A>], depth: Int, is_waiting: Bool) -> Bool {
  token = tokens.first() else return false
  inner = depth + Int(token is :group) - Int(token is :end_group)
  depth > 0
    and ((is_waiting and is_break(token))
      or lands_within(tokens[1..], inner, waits_after(token, is_waiting)))
}
