// Shows that the groups which the placer drops are just more of those in proofs/groups.stet.
//
// The first `depth` of the groups around a step are those that no comment lands in. The rest have
// to break.

part of proved

// Places the comments among these steps, and gives each group the choice that it then has.
spec fn placed_steps(steps: [Step], wait: Wait<Int>, depth: Int) -> [Step] {
  step = steps.first() else return plain_steps(spelled(moved([], wait)))
  inner = unbroken_depth_after(steps, wait, depth)
  own: [Step] = if step.token is :group | :end_group {
    [if depth == 0 and inner == 0 { Step { ..step, choice: :must_break } } else { step }]
  } else {
    plain_steps(spelled(released(step.token, wait)))
  }

  own + placed_steps(steps[1..], wait_after(step.token, wait), inner)
}

spec fn unbroken_depth_after(steps: [Step], wait: Wait<Int>, depth: Int) -> Int {
  step = steps.first() else return depth
  match step.token {
    :group if not lands_in(steps[1..], 1, wait) => depth + 1
    :end_group if depth > 0 => depth - 1
    else => depth
  }
}

spec fn lands_in(steps: [Step], depth: Int, wait: Wait<Int>) -> Bool {
  lands_within(all_tokens(steps), depth, not wait.held.is_empty())
}

spec fn has_no_groups(tokens: [Token<Int>]) -> Bool {
  every token in tokens { token is not :group | :end_group }
}

proof fn spelling_splits(first: [Token<Int>], second: [Token<Int>]) {
  claim identical(spelled(first + second), spelled(first) + spelled(second))

  if not first.is_empty() { spelling_splits(first[1..], second) }
}

proof fn plain_steps_have_all_their_tokens(tokens: [Token<Int>], rest: [Step]) {
  claim identical(all_tokens(plain_steps(tokens) + rest), tokens + all_tokens(rest))
  claim identical(built_tokens(plain_steps(tokens) + rest), tokens + built_tokens(rest))

  if not tokens.is_empty() { plain_steps_have_all_their_tokens(tokens[1..], rest) }
}

proof fn plain_steps_split(first: [Token<Int>], second: [Token<Int>]) {
  claim identical(plain_steps(first + second), plain_steps(first) + plain_steps(second))

  if not first.is_empty() { plain_steps_split(first[1..], second) }
}

proof fn placed_steps_are_as_written(steps: [Step], wait: Wait<Int>, depth: Int) {
  claim identical(
    all_tokens(placed_steps(steps, wait, depth)),
    spelled(moved(all_tokens(steps), wait)),
  )

  if steps.first() is some(step) {
    after = wait_after(step.token, wait)
    inner = unbroken_depth_after(steps, wait, depth)
    spelling_splits(released(step.token, wait), moved(all_tokens(steps[1..]), after))
    plain_steps_have_all_their_tokens(
      spelled(released(step.token, wait)),
      placed_steps(steps[1..], after, inner),
    )
    placed_steps_are_as_written(steps[1..], after, inner)
  } else {
    plain_steps_have_all_their_tokens(spelled(moved([], wait)), [])
  }
}

proof fn no_comment_is_dropped(steps: [Step]) {
  claim has_comment(built_tokens(steps)) == has_comment(all_tokens(steps))

  if not steps.is_empty() { no_comment_is_dropped(steps[1..]) }
}

proof fn a_landing_is_in_outer_groups(
  tokens: [Token<Int>],
  depth: Int,
  more: Int,
  is_waiting: Bool,
) {
  claim if more >= 0 and lands_within(tokens, depth, is_waiting) {
    lands_within(tokens, depth + more, is_waiting)
  }

  if tokens.first() is some(token) {
    inner = depth + Int(token is :group) - Int(token is :end_group)
    a_landing_is_in_outer_groups(tokens[1..], inner, more, waits_after(token, is_waiting))
  }
}

proof fn landing_ignores_dropped_groups(
  steps: [Step],
  open: [Choice],
  depth: Int,
  is_waiting: Bool,
) {
  require has_true_choices(steps, open) and 0 <= depth <= open.size
  require depth == 0 or open[depth - 1] is :flat_or_broken
  claim lands_within(built_tokens(steps), built_depth(open, depth), is_waiting)
    == lands_within(all_tokens(steps), depth, is_waiting)

  if steps.first() is some(step) and depth > 0 {
    inner = depth + Int(step.token is :group) - Int(step.token is :end_group)
    landing_ignores_dropped_groups(
      steps[1..],
      open_after(step, open),
      inner,
      waits_after(step.token, is_waiting),
    )
  }
}

// Whether the open groups, the waiting comments and `depth` agree with the steps that are left. The
// inductions below keep this true.
spec fn is_consistent(steps: [Step], open: [Choice], wait: Wait<Int>, depth: Int) -> Bool {
  has_true_choices(steps, open)
    and 0 <= depth <= open.size
    and not lands_in(steps, depth, wait)
    and has_no_groups(wait.held)
}

proof fn the_next_step_stays_consistent(
  steps: [Step],
  open: [Choice],
  wait: Wait<Int>,
  depth: Int,
) {
  require steps.size > 0 and is_consistent(steps, open, wait, depth)

  spec inner = unbroken_depth_after(steps, wait, depth)
  claim is_consistent(
    steps[1..],
    open_after(steps[0], open),
    wait_after(steps[0].token, wait),
    inner,
  )
  claim if steps[0].token is :group and depth > 0 { inner == depth + 1 }

  a_landing_is_in_outer_groups(all_tokens(steps[1..]), 1, depth, not wait.held.is_empty())
}

// The tokens that `moved` is given, once `group` and the placer have each dropped their groups.
spec fn tokens_to_move(steps: [Step], open: [Choice], wait: Wait<Int>, depth: Int) -> [Token<Int>] {
  without_broken_groups(built_tokens(steps), not wait.held.is_empty(), built_depth(open, depth))
}

proof fn the_next_token_is_moved_unless_dropped(
  steps: [Step],
  open: [Choice],
  wait: Wait<Int>,
  depth: Int,
) {
  require steps.size > 0 and is_consistent(steps, open, wait, depth)

  spec token = steps[0].token
  spec inner = unbroken_depth_after(steps, wait, depth)
  spec rest = tokens_to_move(steps[1..], open_after(steps[0], open), wait_after(token, wait), inner)
  spec is_gone =
    is_dropped(steps[0]) or (token is :group | :end_group and depth == 0 and inner == 0)
  claim identical(
    tokens_to_move(steps, open, wait, depth),
    if is_gone { rest } else { [token] + rest },
  )

  the_next_step_stays_consistent(steps, open, wait, depth)
  if token is :group and not is_dropped(steps[0]) {
    landing_ignores_dropped_groups(
      steps[1..],
      open_after(steps[0], open),
      1,
      not wait.held.is_empty(),
    )
  }
}

proof fn placed_steps_are_built(steps: [Step], open: [Choice], wait: Wait<Int>, depth: Int) {
  require is_consistent(steps, open, wait, depth)
  claim identical(
    built_tokens(placed_steps(steps, wait, depth)),
    spelled(moved(tokens_to_move(steps, open, wait, depth), wait)),
  )

  if steps.first() is some(step) {
    after = wait_after(step.token, wait)
    inner = unbroken_depth_after(steps, wait, depth)
    the_next_step_stays_consistent(steps, open, wait, depth)
    the_next_token_is_moved_unless_dropped(steps, open, wait, depth)
    spelling_splits(
      released(step.token, wait),
      moved(tokens_to_move(steps[1..], open_after(step, open), after, inner), after),
    )
    plain_steps_have_all_their_tokens(
      spelled(released(step.token, wait)),
      placed_steps(steps[1..], after, inner),
    )
    placed_steps_are_built(steps[1..], open_after(step, open), after, inner)
  } else {
    plain_steps_have_all_their_tokens(spelled(moved([], wait)), [])
  }
}

// Whether these tokens can go before `rest`, inside groups that have to break.
spec fn may_precede(tokens: [Token<Int>], rest: [Step], open: [Choice], depth: Int) -> Bool {
  steps = plain_steps(tokens) + rest
  (if is_forced_within(rest, depth) { is_forced_within(steps, depth) })
    and if may_hold(open, :must_break) and has_true_choices(rest, open) {
      has_true_choices(steps, open)
    }
}

proof fn words_may_precede(
  marker: Str,
  words: [List<u8>],
  is_first: Bool,
  rest: [Step],
  open: [Choice],
  depth: Int,
) {
  decreases (words.size, Int(not is_first))
  claim may_precede(spelled_words<Int>(marker, words, is_first), rest, open, depth)

  if not words.is_empty() {
    words_may_precede(
      marker,
      if is_first { words[1..] } else { words },
      not is_first,
      rest,
      open,
      depth,
    )
  }
}

proof fn comments_may_precede(tokens: [Token<Int>], rest: [Step], open: [Choice], depth: Int) {
  require has_no_groups(tokens)
  claim may_precede(spelled(tokens), rest, open, depth)
  claim if depth > 0 and tokens.last() is some(:line(:hard | :verbatim)) {
    is_forced_within(plain_steps(spelled(tokens)) + rest, depth)
  }

  if tokens.first() is some(token) {
    comments_may_precede(tokens[1..], rest, open, depth)
    if token is :comment(marker, prose) {
      later = spelled(tokens[1..])
      plain_steps_split(spelled_words<Int>(marker, prose.word_list(), true), later)
      words_may_precede(marker, prose.word_list(), true, plain_steps(later) + rest, open, depth)
    }
  }
}

proof fn a_landing_is_a_forced_line(steps: [Step], wait: Wait<Int>, depth: Int, within: Int) {
  require has_no_groups(wait.held)
  claim if is_forced_within(steps, within) or lands_in(steps, within, wait) {
    is_forced_within(placed_steps(steps, wait, depth), within)
  }

  if steps.first() is some(step) {
    after = wait_after(step.token, wait)
    inner = unbroken_depth_after(steps, wait, depth)
    change = Int(step.token is :group) - Int(step.token is :end_group)
    a_landing_is_a_forced_line(steps[1..], after, inner, within + change)
    if change == 0 {
      comments_may_precede(
        released(step.token, wait),
        placed_steps(steps[1..], after, inner),
        [],
        within,
      )
    }
  }
}

proof fn annotations_have_no_choice(
  annotations: [Token<Int>],
  token: Token<Int>,
  rest: [Step],
  open: [Choice],
) {
  require token is not :comment(_, _)
  require every annotation in annotations { annotation is :begin(_) | :end(_) }
  claim has_true_choices(plain_steps(spelled(annotations + [token])) + rest, open)
    == has_true_choices(plain_steps([token]) + rest, open)

  if not annotations.is_empty() {
    annotations_have_no_choice(annotations[1..], token, rest, open)
  }
}

// `now` has the choices of the groups in `open`, once the comments are placed.
proof fn placed_choices_are_true(
  steps: [Step],
  open: [Choice],
  now: [Choice],
  wait: Wait<Int>,
  depth: Int,
) {
  require is_consistent(steps, open, wait, depth) and now.size == open.size
  require every i, choice in now {
    choice == if i < depth { open[i] } else { :must_break }
  }

  claim has_true_choices(placed_steps(steps, wait, depth), now)

  if steps.first() is some(step) {
    after = wait_after(step.token, wait)
    inner = unbroken_depth_after(steps, wait, depth)
    rest = placed_steps(steps[1..], after, inner)
    own = if inner == 0 { Step { ..step, choice: :must_break } } else { step }
    the_next_step_stays_consistent(steps, open, wait, depth)
    placed_choices_are_true(steps[1..], open_after(step, open), open_after(own, now), after, inner)
    if step.token is :group {
      a_landing_is_a_forced_line(steps[1..], after, inner, 1)
    } else if step.token is not :end_group {
      released_choices_are_true(step, wait, rest, now)
    }
  } else {
    comments_may_precede(moved([], wait), [], now, 0)
  }
}

proof fn released_choices_are_true(step: Step, wait: Wait<Int>, rest: [Step], open: [Choice]) {
  require step.token is not :group | :end_group, has_no_groups(wait.held)
  require has_true_choices([step] + rest, open)
  require if is_break(step.token) and not wait.held.is_empty() { may_hold(open, :must_break) }
  claim has_true_choices(plain_steps(spelled(released(step.token, wait))) + rest, open)

  if is_break(step.token) and not wait.held.is_empty() {
    comments_may_precede(released(step.token, wait), rest, open, 0)
  } else if step.token is not :comment(_, _) {
    annotations_have_no_choice(
      crossing(wait.open, wait.shown_depth, wait.open.size),
      step.token,
      rest,
      open,
    )
  }
}

proof fn dropping_groups_around_comments_changes_nothing(
  steps: [Step],
  width: Int,
  measure: fn(Str) -> Int,
) {
  require has_true_choices(steps, [])
  claim identical(
    printed_as_written(placed_as_written(all_tokens(steps)), Page {}, width, measure),
    printed(placed(built_tokens(steps)), Page {}, width, measure),
  )

  no_comment_is_dropped(steps)
  if has_comment(all_tokens(steps)) {
    placed_steps_are_as_written(steps, Wait<Int> {}, 0)
    placed_steps_are_built(steps, [], Wait<Int> {}, 0)
    placed_choices_are_true(steps, [], [], Wait<Int> {}, 0)
    dropping_groups_changes_nothing(
      placed_steps(steps, Wait<Int> {}, 0),
      [],
      Page {},
      width,
      measure,
    )
  } else {
    dropping_groups_changes_nothing(steps, [], Page {}, width, measure)
  }
}
