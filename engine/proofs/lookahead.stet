// The terms and lemmas that show that the lookahead's answers are those of `columns_needed`.

part of lookahead

// The flat width of the tokens before a position.
spec fn offset_at<A: Owned>(all: [Token<A>], at: Int, ruler: Ruler) -> Int {
  if at <= 0 or at > all.size { return 0 }
  offset_at(all, at - 1, ruler) + token_width(all[at - 1], true, ruler.measure)
}

// Their broken width.
spec fn broken_offset_at<A: Owned>(all: [Token<A>], at: Int, ruler: Ruler) -> Int {
  if at <= 0 or at > all.size { return 0 }
  broken_offset_at(all, at - 1, ruler) + token_width(all[at - 1], false, ruler.measure)
}

// Whether a group begins between the last line and a position.
spec fn follows_new_group<A: Owned>(all: [Token<A>], at: Int) -> Bool {
  if at <= 0 or at > all.size or all[at - 1] is :line(_) { return false }
  all[at - 1] is :group or follows_new_group(all, at - 1)
}

// The position of the first stop from a position on, or the end of the document.
spec fn next_stop<A: Owned>(all: [Token<A>], at: Int) -> Int {
  decreases all.size - at
  claim at <= result

  if at < 0 or at >= all.size or all[at] is :line(_) { return at }
  if all[at] is :conditional(_, _) and follows_new_group(all, at) { return at }
  next_stop(all, at + 1)
}

// Whether these are ends of groups, with no stop between them and the position `unread`.
spec fn are_recent<A: Owned>(ends: [Int], all: [Token<A>], unread: Int) -> Bool {
  opaque

  every end in ends {
    0 <= end < unread <= all.size
      and all[end] is :end_group
      and next_stop(all, end + 1) == next_stop(all, unread)
  }
}

spec fn is_set_if<A: Owned>(is_set: Bool, entry: Entry<A>, before: Entry<A>, target: Int) -> Bool {
  identical(entry, if is_set { Entry { ..before, skip_to: target } } else { before })
}

// The position just past the end of the `depth` innermost groups around a position.
spec fn groups_end<A: Owned>(all: [Token<A>], at: Int, depth: Int) -> Int {
  decreases all.size - at
  claim at <= result and (at > all.size or result <= all.size)

  if depth <= 0 or at < 0 or at >= all.size { return at }
  match all[at] {
    :group => groups_end(all, at + 1, depth + 1)
    :end_group => groups_end(all, at + 1, depth - 1)
    else => groups_end(all, at + 1, depth)
  }
}

spec fn group_end<A: Owned>(all: [Token<A>], at: Int) -> Int { groups_end(all, at, 1) }

spec fn fits_from<A: Owned>(
  place: Place,
  flat_depth: Int,
  all: [Token<A>],
  width: Int,
  ruler: Ruler,
) -> Bool {
  0 <= place.at <= all.size
    and place.column + columns_needed(all[place.at..], flat_depth, ruler.measure) <= width
}

// The fewest columns in which the line can end, from a position that's outside every flat group.
spec fn needed_at<A: Owned>(all: [Token<A>], at: Int, ruler: Ruler) -> Int {
  if 0 <= at <= all.size { columns_needed(all[at..], 0, ruler.measure) } else { 0 }
}

// Whether these hold at the position `last`, at the one before it, and so on.
spec fn are_bounds<A: Owned>(bounds: [Bounds], last: Int, all: [Token<A>], ruler: Ruler) -> Bool {
  opaque

  every i, known in bounds { known.hold(needed_at(all, last - i, ruler)) }
}

// Whether an entry is right for the token at `at`, once the tokens before `unread` have been read.
spec fn describes<A: Owned>(
  entry: Entry<A>,
  all: [Token<A>],
  at: Int,
  unread: Int,
  ruler: Ruler,
) -> Bool {
  0 <= at < all.size
    and entry.item.measures(all[at], ruler)
    and entry.offset == offset_at(all, at, ruler)
    and entry.broken_offset == broken_offset_at(all, at, ruler)
    and if entry.skip_to is some(to) { at < to < unread <= all.size and skips(all, at, to) }
}

spec fn skips<A: Owned>(all: [Token<A>], at: Int, to: Int) -> Bool {
  opaque

  0 <= at < to < all.size
    and if all[at] is :end_group {
      next_stop(all, at + 1) == to
    } else {
      all[to] is :end_group and group_end(all, at + 1) == to + 1
    }
}

// Whether these are the groups around the position `unread`, outermost first.
spec fn are_open<A: Owned>(groups: [Int], all: [Token<A>], unread: Int) -> Bool {
  opaque

  every i, group in groups {
    0 <= group < unread <= all.size
      and all[group] is :group
      and group_end(all, group + 1) == groups_end(all, unread, groups.size - i)
  }
}

// Whether each of these groups is directly inside the one before.
spec fn are_nested<A: Owned>(groups: [Place], all: [Token<A>]) -> Bool {
  every i in 1..groups.size {
    group_end(all, groups[i].at) == group_end(all, groups[i - 1].at + 1)
  }
}

// Whether the line fits if one of these groups is flat.
spec fn one_fits_flat<A: Owned>(
  groups: [Place],
  all: [Token<A>],
  width: Int,
  ruler: Ruler,
) -> Bool {
  group = groups.last() else return false
  one_fits_flat(groups[..groups.size - 1], all, width, ruler)
    or (0 <= group.at < all.size
      and group.column + columns_needed(all[group.at + 1..], 1, ruler.measure) <= width)
}

proof fn offsets_grow<A: Owned>(all: [Token<A>], from: Int, to: Int, ruler: Ruler) {
  require 0 <= from <= to <= all.size
  decreases to
  claim offset_at(all, from, ruler) <= offset_at(all, to, ruler)

  if from < to { offsets_grow(all, from, to - 1, ruler) }
}

// Flat groups can be stepped over, at the cost of their flat width.
proof fn skip_flat_group<A: Owned>(all: [Token<A>], at: Int, depth: Int, ruler: Ruler) {
  require 0 <= at <= all.size, depth >= 0
  decreases all.size - at

  spec end = groups_end(all, at, depth)
  claim columns_needed(all[at..], depth, ruler.measure)
    == offset_at(all, end, ruler)
      - offset_at(all, at, ruler)
      + columns_needed(all[end..], 0, ruler.measure)

  if depth > 0 and at < all.size {
    skip_flat_group(all, at + 1, depth - 1, ruler)
    skip_flat_group(all, at + 1, depth, ruler)
    skip_flat_group(all, at + 1, depth + 1, ruler)
  }
}

// Groups end one at a time, innermost first.
proof fn leave_inner_groups<A: Owned>(all: [Token<A>], at: Int, depth: Int) {
  require 0 <= at <= all.size, depth >= 0
  decreases all.size - at
  claim groups_end(all, at, depth + 1) == group_end(all, groups_end(all, at, depth))

  if depth > 0 and at < all.size {
    leave_inner_groups(all, at + 1, depth - 1)
    leave_inner_groups(all, at + 1, depth)
    leave_inner_groups(all, at + 1, depth + 1)
  }
}

// Tokens with no stop among them take their broken width, whichever later groups are flat.
proof fn run_has_one_width<A: Owned>(
  all: [Token<A>],
  from: Int,
  to: Int,
  flat_depth: Int,
  ruler: Ruler,
) {
  require 0 <= from <= to <= all.size and to <= next_stop(all, from)
  require flat_depth == 0 or (flat_depth > 0 and follows_new_group(all, from))
  decreases to - from

  spec run = broken_offset_at(all, to, ruler) - broken_offset_at(all, from, ruler)
  spec needed = columns_needed(all[from..], flat_depth, ruler.measure)
  claim needed >= run
  claim if flat_depth == 0 { needed <= run + columns_needed(all[to..], 0, ruler.measure) }

  if from < to {
    run_has_one_width(all, from + 1, to, flat_depth, ruler)
    if all[from] is :group { run_has_one_width(all, from + 1, to, flat_depth + 1, ruler) }
    if flat_depth > 0 { run_has_one_width(all, from + 1, to, flat_depth - 1, ruler) }
  }
}

// One step of `columns_needed` and of `group_end`, outside every flat group.
proof fn pass_one_token<A: Owned>(all: [Token<A>], at: Int, ruler: Ruler) {
  require 0 <= at < all.size and all[at] is not :line(_)

  spec rest = columns_needed(all[at + 1..], 0, ruler.measure)
  claim columns_needed(all[at..], 0, ruler.measure)
    == if all[at] is :group {
      min(columns_needed(all[at + 1..], 1, ruler.measure), rest)
    } else {
      token_width(all[at], false, ruler.measure) + rest
    }

  claim if all[at] is not :group {
    group_end(all, at) == if all[at] is :end_group { at + 1 } else { group_end(all, at + 1) }
  }
}
