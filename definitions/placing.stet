// The rules that place comments, over a list of tokens. None of this runs, and the placer is proved
// to agree with it.

import ../engine/tree { Token }
import ./tokens { has_comment, lands_within, waits_after }

// The tokens that rules.stet lays out.
pub spec fn placed<A: Owned>(tokens: [Token<A>]) -> [Token<A>] {
  if has_comment(tokens) {
    spelled(moved(without_broken_groups(tokens, false, 0), Wait<A> {}))
  } else {
    tokens
  }
}

// Drops each group that a comment lands in, since a broken group is the same as none. The tokens
// start inside `depth` groups that no comment breaks.
pub spec fn without_broken_groups<A: Owned>(
  tokens: [Token<A>],
  is_waiting: Bool,
  depth: Int,
) -> [Token<A>] {
  token = tokens.first() else return []
  rest = tokens[1..]
  match token {
    :group if lands_within(rest, 1, is_waiting) => without_broken_groups(rest, is_waiting, depth)
    :group => [token] + without_broken_groups(rest, is_waiting, depth + 1)
    :end_group if depth == 0 => without_broken_groups(rest, is_waiting, depth)
    :end_group => [token] + without_broken_groups(rest, is_waiting, depth - 1)
    else => [token] + without_broken_groups(rest, waits_after(token, is_waiting), depth)
  }
}

// The comments that wait between two tokens, and the annotations there. See `Placer`'s fields.
pub spec data Wait<A: Owned> {
  held: List<Token<A>> = [],
  open: List<read A> = [],
  shown_depth: Int = 0,
  held_depth: Int = 0,
  shared_depth: Int = 0,
}

// Moves each comment, with its annotations, to just before its break.
pub spec fn moved<A: Owned>(tokens: [Token<A>], wait: Wait<A>) -> [Token<A>] {
  token = tokens.first() else return if wait.held.is_empty() { [] } else { landing(wait) }
  released(token, wait) + moved(tokens[1..], wait_after(token, wait))
}

pub spec fn released<A: Owned>(token: Token<A>, wait: Wait<A>) -> [Token<A>] {
  match token {
    :text(text) if text.is_empty() => []
    :begin(_) | :comment(_, _) => []
    :end(_) if covers_comment(wait) and wait.shown_depth < wait.open.size => []
    :line(line) if line.takes_comments and not wait.held.is_empty() =>
      landing(wait) + [:line(:hard)]
    :indent(_) | :end_indent | :group | :end_group => [token]
    else => crossing(wait.open, wait.shown_depth, wait.open.size) + [token]
  }
}

pub spec fn wait_after<A: Owned>(token: Token<A>, wait: Wait<A>) -> Wait<A> {
  depth = wait.open.size
  match token {
    :text(text) if text.is_empty() => wait
    :begin(annotation) => Wait { ..wait, open: wait.open + [annotation] }
    :end(annotation) => wait_after_end(annotation, wait)
    :comment(_, _) if wait.held.is_empty() => Wait {
      ..wait,
      held: [token],
      held_depth: depth,
      shared_depth: depth,
    }
    :comment(_, _) => Wait {
      ..wait,
      held: wait.held + [:line(:hard)] + crossing(wait.open, wait.held_depth, depth) + [token],
      held_depth: depth,
    }
    :line(line) if line.takes_comments => Wait { ..wait, held: [], shown_depth: depth }
    :indent(_) | :end_indent | :group | :end_group => wait
    else => Wait { ..wait, shown_depth: depth }
  }
}

pub spec fn wait_after_end<A: Owned>(annotation: A, wait: Wait<A>) -> Wait<A> {
  depth = max(wait.open.size - 1, 0)
  outside = Wait {
    ..wait,
    open: wait.open[..depth],
    shown_depth: if covers_comment(wait) { min(wait.shown_depth, depth) } else { depth },
  }

  if not covers_comment(wait) { return outside }

  begin: [Token<A>] = if wait.shared_depth > depth { [:begin(annotation)] } else { [] }
  Wait {
    ..outside,
    held: begin + wait.held + [:end(annotation)],
    held_depth: depth,
    shared_depth: min(wait.shared_depth, depth),
  }
}

// Whether the innermost annotation is around a comment that's waiting.
pub spec fn covers_comment<A: Owned>(wait: Wait<A>) -> Bool {
  not wait.held.is_empty() and wait.held_depth == wait.open.size
}

// The comments, each on its own line in the first one's column.
pub spec fn landing<A: Owned>(wait: Wait<A>) -> [Token<A>] {
  crossing(wait.open, wait.shown_depth, wait.shared_depth)
    + [:line(:end_of_code), :indent(:to_column)]
    + wait.held
    + crossing(wait.open, wait.held_depth, wait.open.size)
    + [:end_indent]
}

// The tokens that go from inside the first `from` of these annotations to inside the first `to`.
pub spec fn crossing<A: Owned>(open: [read A], from: Int, to: Int) -> [Token<A>] {
  decreases max(to - from, from - to)
  claim every token in result { token is :begin(_) | :end(_) }

  if 0 <= from < to <= open.size { return [:begin(open[from])] + crossing(open, from + 1, to) }
  if 0 <= to < from <= open.size {
    [:end(open[from - 1])] + crossing(open, from - 1, to)
  } else {
    []
  }
}

// Replaces each comment with its marker and its words.
pub spec fn spelled<A: Owned>(tokens: [Token<A>]) -> [Token<A>] {
  claim not has_comment(result)

  token = tokens.first() else return []
  :comment(marker, prose) = token else return [token] + spelled(tokens[1..])
  [:text(marker)] + spelled_words<A>(marker, prose.word_list(), true) + spelled(tokens[1..])
}

// Each word comes after a space. If it isn't the first and doesn't fit, it starts another line.
pub spec fn spelled_words<A: Owned>(marker: Str, words: [List<u8>], is_first: Bool) -> [Token<A>] {
  claim not has_comment(result)

  word = words.first() else return []
  wrap: [Token<A>] = if is_first { [] } else { [:group, :line(:soft), :marker(marker), :end_group] }
  wrap + [:text(" "), :text(as_text(word))] + spelled_words<A>(marker, words[1..], false)
}

// A claim knows a word by its bytes. They're always text, so the rest only gives this a value.
spec fn as_text(word: [u8]) -> Str {
  if word.size <= 1 << 48 and word.utf8() is some(text) { text } else { "" }
}
