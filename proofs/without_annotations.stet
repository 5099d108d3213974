// Shows that annotations make no difference to where comments are placed, to what fits or to what's
// printed, for laws/alike.stet.

part of proved

proof fn placing_ignores_annotations(tokens: [Token<Int>]) {
  claim identical(bare_tokens(placed(tokens)), placed(bare_tokens(tokens)))

  dropping_groups_ignores_annotations(tokens, false, 0)
  moving_ignores_annotations(without_broken_groups(tokens, false, 0), Wait<Int> {}, Wait<Int> {})
  spelling_ignores_annotations(moved(without_broken_groups(tokens, false, 0), Wait<Int> {}))
}

proof fn finding_a_break_ignores_annotations(tokens: [Token<Int>], depth: Int, is_waiting: Bool) {
  claim lands_within(bare_tokens(tokens), depth, is_waiting)
    == lands_within(tokens, depth, is_waiting)

  if tokens.first() is some(token) {
    inner = depth + Int(token is :group) - Int(token is :end_group)
    finding_a_break_ignores_annotations(tokens[1..], inner, waits_after(token, is_waiting))
  }
}

proof fn dropping_groups_ignores_annotations(tokens: [Token<Int>], is_waiting: Bool, depth: Int) {
  claim identical(
    bare_tokens(without_broken_groups(tokens, is_waiting, depth)),
    without_broken_groups(bare_tokens(tokens), is_waiting, depth),
  )
  claim has_comment(bare_tokens(tokens)) == has_comment(tokens)

  if tokens.first() is some(token) {
    bare_tokens_step(tokens)
    finding_a_break_ignores_annotations(tokens[1..], 1, is_waiting)
    dropping_groups_ignores_annotations(tokens[1..], waits_after(token, is_waiting), depth)
    if token is :group {
      dropping_groups_ignores_annotations(tokens[1..], is_waiting, depth + 1)
    }

    if token is :end_group {
      dropping_groups_ignores_annotations(tokens[1..], is_waiting, depth - 1)
    }
  }
}

// Whether `bare` is `wait` without its annotations.
spec fn is_bare_wait(bare: Wait<Int>, wait: Wait<Int>) -> Bool {
  bare.open.is_empty()
    and identical(bare.held, bare_tokens(wait.held))
    and bare.held.is_empty() == wait.held.is_empty()
}

proof fn a_crossing_is_all_annotations(open: [read Int], from: Int, to: Int) {
  claim bare_tokens(crossing(open, from, to)).is_empty()
}

proof fn landed_comments_ignore_annotations(wait: Wait<Int>, bare: Wait<Int>) {
  require is_bare_wait(bare, wait)
  claim identical(bare_tokens(landing(wait)), landing(bare))

  a_crossing_is_all_annotations(wait.open, wait.shown_depth, wait.shared_depth)
  a_crossing_is_all_annotations(wait.open, wait.held_depth, wait.open.size)
}

proof fn moving_a_token_ignores_annotations(token: Token<Int>, wait: Wait<Int>, bare: Wait<Int>) {
  require is_bare_wait(bare, wait)

  spec is_annotation = token is :begin(_) | :end(_)
  claim identical(
    bare_tokens(released(token, wait)),
    if is_annotation { [] } else { released(token, bare) },
  )
  claim is_bare_wait(
    if is_annotation { bare } else { wait_after(token, bare) },
    wait_after(token, wait),
  )

  landed_comments_ignore_annotations(wait, bare)
  a_crossing_is_all_annotations(wait.open, wait.shown_depth, wait.open.size)
  a_crossing_is_all_annotations(wait.open, wait.held_depth, wait.open.size)
}

proof fn moving_ignores_annotations(tokens: [Token<Int>], wait: Wait<Int>, bare: Wait<Int>) {
  require is_bare_wait(bare, wait)
  claim identical(bare_tokens(moved(tokens, wait)), moved(bare_tokens(tokens), bare))

  if tokens.first() is some(token) {
    moving_a_token_ignores_annotations(token, wait, bare)
    if token is :begin(_) | :end(_) {
      moving_ignores_annotations(tokens[1..], wait_after(token, wait), bare)
    } else {
      moving_ignores_annotations(tokens[1..], wait_after(token, wait), wait_after(token, bare))
    }
  } else {
    landed_comments_ignore_annotations(wait, bare)
  }
}

proof fn spelling_ignores_annotations(tokens: [Token<Int>]) {
  claim identical(bare_tokens(spelled(tokens)), spelled(bare_tokens(tokens)))

  if tokens.first() is some(token) {
    bare_tokens_step(tokens)
    if token is :comment(marker, prose) { words_are_bare(marker, prose.word_list(), true) }
    spelling_ignores_annotations(tokens[1..])
  }
}

proof fn words_are_bare(marker: Str, words: [List<u8>], is_first: Bool) {
  spec tokens = spelled_words<Int>(marker, words, is_first)
  claim identical(bare_tokens(tokens), tokens)

  if not words.is_empty() { words_are_bare(marker, words[1..], false) }
}

proof fn fitting_ignores_annotations(
  tokens: [Token<Int>],
  flat_depth: Int,
  measure: fn(Str) -> Int,
) {
  claim columns_needed(bare_tokens(tokens), flat_depth, measure)
    == columns_needed(tokens, flat_depth, measure)

  if not tokens.is_empty() {
    fitting_ignores_annotations(tokens[1..], flat_depth - 1, measure)
    fitting_ignores_annotations(tokens[1..], flat_depth, measure)
    fitting_ignores_annotations(tokens[1..], flat_depth + 1, measure)
    fitting_ignores_annotations(tokens[1..], 0, measure)
    fitting_ignores_annotations(tokens[1..], 1, measure)
  }
}

proof fn bare_tokens_step(tokens: [Token<Int>]) {
  require not tokens.is_empty()
  claim if tokens[0] is :begin(_) | :end(_) {
    identical(bare_tokens(tokens), bare_tokens(tokens[1..]))
  } else {
    identical(bare_tokens(tokens), [tokens[0]] + bare_tokens(tokens[1..]))
  }
}

proof fn events_ignore_annotations(
  tokens: [Token<Int>],
  page: Page,
  width: Int,
  measure: fn(Str) -> Int,
) {
  spec whole = printed(tokens, page, width, measure)
  spec bare = printed(bare_tokens(tokens), page, width, measure)
  claim starts_blank(whole) == starts_blank(bare)
  claim identical(bare_outputs(trimmed(whole)), trimmed(bare))

  if tokens.first() is some(token) {
    bare_tokens_step(tokens)
    fitting_ignores_annotations(tokens[1..], 1, measure)
    after = page_after(token, is_flat_at(tokens, page, width, measure), page, measure)
    events_ignore_annotations(tokens[1..], after, width, measure)
  }
}

proof fn text_ignores_annotations(outputs: [Output<Int>], measure: fn(Str) -> Int) {
  claim text_of(bare_outputs(outputs), measure) == text_of(outputs, measure)

  if not outputs.is_empty() { text_ignores_annotations(outputs[1..], measure) }
}
