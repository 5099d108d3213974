// Shows that the groups which `group` drops make no difference, for laws/groups.stet.
//
// A recipe's tokens are listed with the choice of each group, so that one induction can follow the
// tokens as they were written and those that are built. In it, `open` has the choices of the
// groups around the next token, innermost first, and the first `flat_depth` of those are flat.

part of proved

// `choice` only matters at the start and the end of a group.
spec data Step { token: Token<Int>, choice: Choice = :nothing }

spec fn is_dropped(step: Step) -> Bool {
  step.token is :group | :end_group and step.choice is not :flat_or_broken
}

spec fn all_tokens(steps: [Step]) -> [Token<Int>] {
  step = steps.first() else return []
  [step.token] + all_tokens(steps[1..])
}

// The tokens of the document that's built, which lacks the groups that `group` drops.
spec fn built_tokens(steps: [Step]) -> [Token<Int>] {
  step = steps.first() else return []
  if is_dropped(step) { built_tokens(steps[1..]) } else { [step.token] + built_tokens(steps[1..]) }
}

// Whether a forced line comes before the end of the `depth` innermost groups.
spec fn is_forced_within(steps: [Step], depth: Int) -> Bool {
  step = steps.first() else return false
  depth > 0 and match step.token {
    :line(:hard | :verbatim) => true
    :group => is_forced_within(steps[1..], depth + 1)
    :end_group => is_forced_within(steps[1..], depth - 1)
    else => is_forced_within(steps[1..], depth)
  }
}

// Whether a part with this choice can be directly inside these groups.
spec fn may_hold(open: [Choice], choice: Choice) -> Bool {
  match choice {
    :nothing => true
    :flat_or_broken => open.is_empty() or open[0] is not :nothing
    :must_break => every outer in open { outer is :must_break }
  }
}

// Whether each group's choice is true of what's in it.
spec fn has_true_choices(steps: [Step], open: [Choice]) -> Bool {
  step = steps.first() else return open.is_empty()
  rest = steps[1..]
  match step.token {
    :group => (step.choice is not :must_break or is_forced_within(rest, 1))
      and has_true_choices(rest, [step.choice] + open)
    :end_group => open.size > 0 and open[0] == step.choice and has_true_choices(rest, open[1..])
    :line(:hard | :verbatim | :end_of_code) =>
      may_hold(open, :must_break) and has_true_choices(rest, open)
    :line(_) | :conditional(_, _) | :marker(_) =>
      may_hold(open, :flat_or_broken) and has_true_choices(rest, open)
    else => has_true_choices(rest, open)
  }
}

// How many of the flat groups `group` doesn't drop.
spec fn built_depth(open: [Choice], flat_depth: Int) -> Int {
  claim result >= 0
  claim if 0 < flat_depth <= open.size and open[flat_depth - 1] is :flat_or_broken { result > 0 }

  if flat_depth <= 0 or open.is_empty() { return 0 }
  Int(open[0] is :flat_or_broken) + built_depth(open[1..], flat_depth - 1)
}

spec fn may_be_flat(open: [Choice], flat_depth: Int) -> Bool {
  0 <= flat_depth <= open.size and every i in 0..flat_depth { open[i] is not :must_break }
}

spec fn open_after(step: Step, open: [Choice]) -> [Choice] {
  if step.token is :group { return [step.choice] + open }
  if step.token is :end_group and open.size > 0 { open[1..] } else { open }
}

proof fn a_forced_group_never_fits(
  room: Int,
  steps: [Step],
  depth: Int,
  flat_depth: Int,
  measure: fn(Str) -> Int,
) {
  decreases steps.size
  claim if is_forced_within(steps, depth) and depth <= flat_depth {
    not can_end_within(room, all_tokens(steps), flat_depth, measure)
  }

  if steps.first() is some(step) {
    change = Int(step.token is :group) - Int(step.token is :end_group)
    left = room - token_width(step.token, true, measure)
    a_forced_group_never_fits(left, steps[1..], depth + change, flat_depth + change, measure)
  }
}

proof fn what_fits_as_written_fits(
  room: Int,
  steps: [Step],
  open: [Choice],
  flat_depth: Int,
  measure: fn(Str) -> Int,
) {
  require has_true_choices(steps, open) and may_be_flat(open, flat_depth)
  require can_end_within(room, all_tokens(steps), flat_depth, measure)
  decreases steps.size
  claim columns_needed(built_tokens(steps), built_depth(open, flat_depth), measure) <= room

  if steps.first() is some(step) {
    rest = steps[1..]
    inner = open_after(step, open)
    if step.token is :group {
      a_forced_group_never_fits(room, rest, 1, flat_depth + 1, measure)
      if can_end_within(room, all_tokens(rest), flat_depth + 1, measure) {
        what_fits_as_written_fits(room, rest, inner, flat_depth + 1, measure)
      } else {
        what_fits_as_written_fits(room, rest, inner, 0, measure)
      }
    } else if step.token is :end_group {
      what_fits_as_written_fits(room, rest, inner, max(flat_depth - 1, 0), measure)
    } else if step.token is not :line(_) or flat_depth > 0 {
      left = room - token_width(step.token, flat_depth > 0, measure)
      what_fits_as_written_fits(left, rest, open, flat_depth, measure)
    }
  }
}

// A dropped group is taken to be broken, unless it's inside a flat one.
proof fn what_fits_fits_as_written(
  room: Int,
  steps: [Step],
  open: [Choice],
  flat_depth: Int,
  measure: fn(Str) -> Int,
) {
  require has_true_choices(steps, open) and 0 <= flat_depth <= open.size
  require flat_depth == 0 or open[flat_depth - 1] is :flat_or_broken
  require columns_needed(built_tokens(steps), built_depth(open, flat_depth), measure) <= room
  decreases steps.size
  claim can_end_within(room, all_tokens(steps), flat_depth, measure)

  if steps.first() is some(step) {
    rest = steps[1..]
    inner = open_after(step, open)
    if step.token is :group {
      if flat_depth > 0
          or (not is_dropped(step) and columns_needed(built_tokens(rest), 1, measure) <= room) {
        what_fits_fits_as_written(room, rest, inner, flat_depth + 1, measure)
      } else {
        what_fits_fits_as_written(room, rest, inner, 0, measure)
      }
    } else if step.token is :end_group {
      what_fits_fits_as_written(room, rest, inner, max(flat_depth - 1, 0), measure)
    } else if step.token is not :line(_) or flat_depth > 0 {
      left = room - token_width(step.token, flat_depth > 0, measure)
      what_fits_fits_as_written(left, rest, open, flat_depth, measure)
    }
  }
}

proof fn dropping_groups_changes_nothing(
  steps: [Step],
  open: [Choice],
  page: Page,
  width: Int,
  measure: fn(Str) -> Int,
) {
  require has_true_choices(steps, open) and may_be_flat(open, page.flat_depth)
  require page.flat_depth == 0
    or can_end_within(width - page.column, all_tokens(steps), page.flat_depth, measure)
  decreases steps.size

  spec built_page = Page { ..page, flat_depth: built_depth(open, page.flat_depth) }
  claim identical(
    printed_as_written(all_tokens(steps), page, width, measure),
    printed(built_tokens(steps), built_page, width, measure),
  )

  if steps.first() is some(step) {
    rest = steps[1..]
    inner = open_after(step, open)
    room = width - page.column
    is_flat = page.flat_depth > 0
      or (step.token is :group and can_end_within(room, all_tokens(rest), 1, measure))
    if step.token is :group {
      a_forced_group_never_fits(room, rest, 1, page.flat_depth + 1, measure)
      if is_flat {
        what_fits_as_written_fits(room, rest, inner, page.flat_depth + 1, measure)
      } else if not is_dropped(step) and columns_needed(built_tokens(rest), 1, measure) <= room {
        what_fits_fits_as_written(room, rest, inner, 1, measure)
      }
    }

    after = page_after(step.token, is_flat, page, measure)
    built_after = Page { ..after, flat_depth: built_depth(inner, after.flat_depth) }
    is_built_flat = is_flat_at(built_tokens(steps), built_page, width, measure)
    if is_dropped(step) {
      prove identical(built_after, built_page)
    } else {
      prove identical(page_after(step.token, is_built_flat, built_page, measure), built_after)
      prove identical(
        output_of(step.token, is_built_flat, built_page),
        output_of(step.token, is_flat, page),
      )
    }

    dropping_groups_changes_nothing(rest, inner, after, width, measure)
  }
}
