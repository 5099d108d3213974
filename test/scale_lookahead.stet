// Prints documents of a million groups, which would be quadratic if each group's decision read the
// rest of its line again.

import pretty { Doc, annotate, concat, empty, group, if_broken, line, nest, soft_line, text }
import ./scale/checking { check, count, repeated, wrapped }

fn main() {
  check_groups_with_no_width()
  check_zigzags()
  check_conditional_groups()
}

fn too_long() -> Doc<Int> { text("y".repeat(100)) }

// A decision before this has to search, and then finds that it overflows either way.
fn too_long_either_way() -> Doc<Int> { group(if_broken("y".repeat(100), "z".repeat(100))) }

// A line can hold any number of these.
fn check_groups_with_no_width() {
  x: Doc<Int> = text("x")
  check("empty groups", repeated(group(empty())), width: 80, bytes: 0, lines: 1)

  around_one = wrapped(group(concat([x, line(), x])), doc => group(annotate(1, doc)))
  check(
    "groups around one group",
    concat([around_one, too_long()]),
    width: 80,
    bytes: 103,
    lines: 2,
  )

  soft_lines = wrapped(x, doc => group(concat([soft_line(), doc])))
  check(
    "groups of soft lines",
    concat([soft_lines, too_long()]),
    width: 80,
    bytes: count + 101,
    lines: count + 1,
  )
  check(
    "groups of soft lines, before a search",
    concat([soft_lines, too_long_either_way()]),
    width: 80,
    bytes: count + 101,
    lines: count + 1,
  )
}

// Each group is asked whether it fits at another column than the one before, with all of the ends
// of the groups around it still to come.
fn check_zigzags() {
  x: Doc<Int> = text("x")
  var spaces = 1
  zigzag = wrapped(x, doc => {
    spaces = -spaces
    group(nest(spaces, concat([soft_line(), doc])))
  })

  check(
    "a zigzag of groups",
    concat([zigzag, too_long()]),
    width: 80,
    bytes: count + 101,
    lines: count + 1,
  )
  check(
    "a zigzag before a search",
    concat([zigzag, too_long_either_way()]),
    width: 80,
    bytes: count + 101,
    lines: count + 1,
  )

  opening = wrapped(too_long(), doc => group(concat([doc, soft_line()])))
  check(
    "a zigzag before nested groups",
    concat([zigzag, opening]),
    width: 80,
    bytes: 2 * count + 101,
    lines: 2 * count + 1,
  )
}

// In these, each decision depends on the conditional text of later groups.
fn check_conditional_groups() {
  labels = repeated(group(if_broken("yes", "y")))
  check("conditional groups on one line", labels, width: Int.max_value(), bytes: count, lines: 1)

  commas = repeated(group(if_broken(",")))
  check("conditional groups with no width", commas, width: 80, bytes: 0, lines: 1)
}
