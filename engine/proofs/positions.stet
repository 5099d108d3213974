// The terms in which the lookahead's claims talk about positions among a document's tokens, and the
// lemmas that tie them to `columns_needed`.

import ../../definitions/rules { columns_needed, token_width }
import ../ruler { Ruler }
import ../tree { Token }

// The flat width of the tokens before a position.
pub spec fn flat_total_at<A: Owned>(all: [Token<A>], at: Int, ruler: Ruler) -> Int {
  if at <= 0 or at > all.size { return 0 }
  flat_total_at(all, at - 1, ruler) + token_width(all[at - 1], true, ruler.measure)
}

// Their broken width.
pub spec fn broken_total_at<A: Owned>(all: [Token<A>], at: Int, ruler: Ruler) -> Int {
  if at <= 0 or at > all.size { return 0 }
  broken_total_at(all, at - 1, ruler) + token_width(all[at - 1], false, ruler.measure)
}

// Whether a group begins between the last line and a position.
pub spec fn follows_new_group<A: Owned>(all: [Token<A>], at: Int) -> Bool {
  if at <= 0 or at > all.size or all[at - 1] is :line(_) { return false }
  all[at - 1] is :group or follows_new_group(all, at - 1)
}

// The position of the first stop from a position on, or the end of the document.
pub spec fn next_stop<A: Owned>(all: [Token<A>], at: Int) -> Int {
  decreases all.size - at
  claim at <= result

  if at < 0 or at >= all.size or all[at] is :line(_) { return at }
  if all[at] is :conditional(_, _) and follows_new_group(all, at) { return at }
  next_stop(all, at + 1)
}

// The position just past the end of the `depth` innermost groups around a position.
pub spec fn groups_end<A: Owned>(all: [Token<A>], at: Int, depth: Int) -> Int {
  decreases all.size - at
  claim at <= result and (at > all.size or result <= all.size)

  if depth <= 0 or at < 0 or at >= all.size { return at }
  match all[at] {
    :group => groups_end(all, at + 1, depth + 1)
    :end_group => groups_end(all, at + 1, depth - 1)
    else => groups_end(all, at + 1, depth)
  }
}

pub spec fn group_end<A: Owned>(all: [Token<A>], at: Int) -> Int { groups_end(all, at, 1) }

// The fewest columns in which the line can end, from a position that's outside every flat group.
pub spec fn needed_at<A: Owned>(all: [Token<A>], at: Int, ruler: Ruler) -> Int {
  if 0 <= at <= all.size { columns_needed(all[at..], 0, ruler.measure) } else { 0 }
}

// Whether the group that starts at `at` ends with the token at `to`.
pub spec fn is_group_end<A: Owned>(all: [Token<A>], at: Int, to: Int) -> Bool {
  opaque

  0 <= at < to < all.size and all[to] is :end_group and group_end(all, at + 1) == to + 1
}

pub proof fn flat_totals_grow<A: Owned>(all: [Token<A>], from: Int, to: Int, ruler: Ruler) {
  require 0 <= from <= to <= all.size
  decreases to
  claim flat_total_at(all, from, ruler) <= flat_total_at(all, to, ruler)

  if from < to { flat_totals_grow(all, from, to - 1, ruler) }
}

// Flat groups can be stepped over, at the cost of their flat width.
pub proof fn skip_flat_group<A: Owned>(all: [Token<A>], at: Int, depth: Int, ruler: Ruler) {
  require 0 <= at <= all.size, depth >= 0
  decreases all.size - at

  spec end = groups_end(all, at, depth)
  claim columns_needed(all[at..], depth, ruler.measure)
    == flat_total_at(all, end, ruler)
      - flat_total_at(all, at, ruler)
      + columns_needed(all[end..], 0, ruler.measure)

  if depth > 0 and at < all.size {
    skip_flat_group(all, at + 1, depth - 1, ruler)
    skip_flat_group(all, at + 1, depth, ruler)
    skip_flat_group(all, at + 1, depth + 1, ruler)
  }
}

// Groups end one at a time, innermost first.
pub proof fn leave_inner_groups<A: Owned>(all: [Token<A>], at: Int, depth: Int) {
  require 0 <= at <= all.size, depth >= 0
  decreases all.size - at
  claim groups_end(all, at, depth + 1) == group_end(all, groups_end(all, at, depth))

  if depth > 0 and at < all.size {
    leave_inner_groups(all, at + 1, depth - 1)
    leave_inner_groups(all, at + 1, depth)
    leave_inner_groups(all, at + 1, depth + 1)
  }
}

// Tokens with no stop among them take their broken width, whichever later groups are flat.
pub proof fn run_has_one_width<A: Owned>(
  all: [Token<A>],
  from: Int,
  to: Int,
  flat_depth: Int,
  ruler: Ruler,
) {
  require 0 <= from <= to <= all.size and to <= next_stop(all, from)
  require flat_depth == 0 or (flat_depth > 0 and follows_new_group(all, from))
  decreases to - from

  spec run = broken_total_at(all, to, ruler) - broken_total_at(all, from, ruler)
  spec needed = columns_needed(all[from..], flat_depth, ruler.measure)
  claim needed >= run
  claim if flat_depth == 0 { needed <= run + columns_needed(all[to..], 0, ruler.measure) }

  if from < to {
    run_has_one_width(all, from + 1, to, flat_depth, ruler)
    if all[from] is :group { run_has_one_width(all, from + 1, to, flat_depth + 1, ruler) }
    if flat_depth > 0 { run_has_one_width(all, from + 1, to, flat_depth - 1, ruler) }
  }
}

// One step of `columns_needed` and of `group_end`, outside every flat group.
pub proof fn pass_one_token<A: Owned>(all: [Token<A>], at: Int, ruler: Ruler) {
  require 0 <= at < all.size and all[at] is not :line(_)

  spec rest = columns_needed(all[at + 1..], 0, ruler.measure)
  claim columns_needed(all[at..], 0, ruler.measure)
    == if all[at] is :group {
      min(columns_needed(all[at + 1..], 1, ruler.measure), rest)
    } else {
      token_width(all[at], false, ruler.measure) + rest
    }

  claim if all[at] is not :group {
    group_end(all, at) == if all[at] is :end_group { at + 1 } else { group_end(all, at + 1) }
  }
}
