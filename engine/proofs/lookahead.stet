// The terms and lemmas that show that the lookahead's answers are those of `columns_needed`.

part of lookahead

spec fn fits_from<A: Owned>(
  place: Place,
  flat_depth: Int,
  all: [Token<A>],
  width: Int,
  ruler: Ruler,
) -> Bool {
  0 <= place.at <= all.size
    and place.column + columns_needed(all[place.at..], flat_depth, ruler.measure) <= width
}

// Whether each of these groups is directly inside the one before.
spec fn each_is_inside_the_last<A: Owned>(groups: [Place], all: [Token<A>]) -> Bool {
  every i in 1..groups.size {
    group_end(all, groups[i].at) == group_end(all, groups[i - 1].at + 1)
  }
}

// Whether the line fits if one of these groups is flat.
spec fn one_fits_flat<A: Owned>(
  groups: [Place],
  all: [Token<A>],
  width: Int,
  ruler: Ruler,
) -> Bool {
  group = groups.last() else return false
  one_fits_flat(groups[..groups.size - 1], all, width, ruler)
    or (0 <= group.at < all.size
      and group.column + columns_needed(all[group.at + 1..], 1, ruler.measure) <= width)
}
