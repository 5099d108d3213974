// The terms and lemmas that show that the lookahead's answers are those of `columns_needed`.

part of lookahead

// Whether these are ends of groups, with no stop between them and the position `unread`.
spec fn are_recent<A: Owned>(ends: [Int], all: [Token<A>], unread: Int) -> Bool {
  opaque

  every end in ends {
    0 <= end < unread <= all.size
      and all[end] is :end_group
      and next_stop(all, end + 1) == next_stop(all, unread)
  }
}

spec fn fits_from<A: Owned>(
  place: Place,
  flat_depth: Int,
  all: [Token<A>],
  width: Int,
  ruler: Ruler,
) -> Bool {
  0 <= place.at <= all.size
    and place.column + columns_needed(all[place.at..], flat_depth, ruler.measure) <= width
}

// Whether these hold at the position `last`, at the one before it, and so on.
spec fn are_bounds<A: Owned>(bounds: [Bounds], last: Int, all: [Token<A>], ruler: Ruler) -> Bool {
  opaque

  every i, known in bounds { known.hold(needed_at(all, last - i, ruler)) }
}

// Whether these are the groups around the position `unread`, outermost first.
spec fn are_open<A: Owned>(groups: [Int], all: [Token<A>], unread: Int) -> Bool {
  opaque

  every i, group in groups {
    0 <= group < unread <= all.size
      and all[group] is :group
      and group_end(all, group + 1) == groups_end(all, unread, groups.size - i)
  }
}

// Whether each of these groups is directly inside the one before.
spec fn are_nested<A: Owned>(groups: [Place], all: [Token<A>]) -> Bool {
  every i in 1..groups.size {
    group_end(all, groups[i].at) == group_end(all, groups[i - 1].at + 1)
  }
}

// Whether the line fits if one of these groups is flat.
spec fn one_fits_flat<A: Owned>(
  groups: [Place],
  all: [Token<A>],
  width: Int,
  ruler: Ruler,
) -> Bool {
  group = groups.last() else return false
  one_fits_flat(groups[..groups.size - 1], all, width, ruler)
    or (0 <= group.at < all.size
      and group.column + columns_needed(all[group.at + 1..], 1, ruler.measure) <= width)
}
