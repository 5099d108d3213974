// Prints documents of a million parts, in the shapes that make a pretty printer overflow its stack
// or take quadratic time.

import pretty {
  Doc, align, annotate, comma_list, comment, concat, empty, fill, group, if_broken, line, nest,
  soft_line, text, wrapped_comment,
}
import tasks

const count = 1_000_000

// Each shape should take under a second, and would take many minutes if it were quadratic.
const time_limit = 20s

data WrongOutput { name: Text, bytes: Int, lines: Int }
data WrongSpans { count: Int }

fn check(name: Str, doc: Doc<Int>, width: Int, bytes: Int, lines: Int) {
  Console.print(name)
  start = Clock.monotonic()
  out = tasks.isolated(limits: tasks.Limits { cpu: :total(time_limit) }, () => doc.render(width))
  Console.print("  {Clock.monotonic() - start}")
  found = WrongOutput { name, bytes: out.size, lines: out.count("\n") + 1 }
  if found.bytes != bytes or found.lines != lines { fail found }
}

fn wrapped(core: Doc<Int>, wrap: fn(Doc<Int>) -> Doc<Int>, depth: Int = count) -> Doc<Int> {
  var doc = core
  for _ in 0..depth { doc = wrap(doc) }
  doc
}

// Each group is asked whether it fits at another column than the one before, with all of the ends
// of the groups around it still to come.
fn zigzag(core: Doc<Int>) -> Doc<Int> {
  var spaces = 1
  wrapped(core, doc => {
    spaces = -spaces
    group(nest(spaces, concat([soft_line(), doc])))
  })
}

fn main() {
  x: Doc<Int> = text("x")
  xs = List.filled(count, x)
  check("a long list", comma_list("[", xs, "]"), 80, 5 * count + 2, count + 2)
  check("a long list on one line", comma_list("[", xs, "]"), Int.max_value(), 3 * count, 1)
  check("filled words", fill(xs), 80, 2 * count - 1, count / 40)
  check("appended one at a time", wrapped(empty(), doc => concat([doc, x])), 80, count, 1)
  check("nested annotations", wrapped(x, doc => annotate(1, nest(1, doc))), 80, 1, 1)

  to_left = wrapped(x, doc => group(concat([doc, line(), x])))
  check("groups nested to the left", to_left, 80, 2 * count + 1, count - 38)
  check("the same, on a very wide page", to_left, count, 2 * count + 1, count / 2 + 2)
  to_right = wrapped(x, doc => group(concat([x, line(), doc])))
  check("groups nested to the right", to_right, 80, 2 * count + 1, count - 38)
  check("the same, on a very wide page", to_right, count, 2 * count + 1, count / 2 + 2)

  // These have no width, so a line can hold any number of them.
  too_long: Doc<Int> = text("y".repeat(100))
  check("empty groups", concat(List.filled(count, group<Int>(empty()))), 80, 0, 1)
  around_x = wrapped(group(concat([x, line(), x])), doc => group(annotate(1, doc)))
  check("groups around one group", concat([around_x, too_long]), 80, 103, 2)
  only_soft_lines = wrapped(x, doc => group(concat([soft_line(), doc])))
  check("groups of soft lines", concat([only_soft_lines, too_long]), 80, count + 101, count + 1)
  wide_group: Doc<Int> = group(if_broken("y".repeat(100), "z".repeat(100)))
  check(
    "the same, before a search",
    concat([only_soft_lines, wide_group]),
    80,
    count + 101,
    count + 1,
  )

  // In these, much of what follows one group on its line follows the groups inside it too.
  check("groups that zigzag", concat([zigzag(x), too_long]), 80, count + 101, count + 1)
  opening = wrapped(too_long, doc => group(concat([doc, soft_line()])))
  check(
    "the same, before nested groups",
    concat([zigzag(x), opening]),
    80,
    2 * count + 101,
    2 * count + 1,
  )
  calls = wrapped(x, doc => group(concat([text("(x"), line(), doc, text(")")])))
  check("brackets that close together", calls, 2 * count, 4 * count + 1, 2 * count / 3 + 2)
  with_commas =
    wrapped(x, doc => group(concat([text("(x"), line(), doc, if_broken(","), text(")")])))
  check(
    "the same, with trailing commas",
    with_commas,
    3 * count,
    4 * count + count / 2 + 2,
    count / 2 + 2,
  )

  // In these, a decision depends on the conditional text of later groups.
  labels = concat(List.filled(count, group<Int>(if_broken("yes", "y"))))
  check("conditional groups on one line", labels, Int.max_value(), count, 1)
  commas = concat(List.filled(count, group<Int>(if_broken(","))))
  check("conditional groups with no width", commas, 80, 0, 1)
  check(
    "a zigzag before one such group",
    concat([zigzag(x), wide_group]),
    80,
    count + 101,
    count + 1,
  )

  spans = wrapped(x, doc => annotate(1, align(doc))).render_annotated(80).spans_at(0)
  if spans.size != count { fail WrongSpans { count: spans.size } }

  check_comments()
  check_comment_items()
  check_spaces()
}

fn check_comments() {
  x: Doc<Int> = text("x")
  note: Doc<Int> = comment("#")
  check(
    "comments before one break",
    concat(List.filled(count, note) + [x, line()]),
    80,
    4 * count,
    count + 1,
  )
  items = List.filled(count, concat([x, note]))
  check("a comment on each item", comma_list("[", items, "]"), 80, 7 * count + 2, count + 2)
  to_left = wrapped(concat([x, line(), x]), doc => group(concat([doc, if_broken(",")])))
  check("a comment that breaks every group", concat([note, to_left]), Int.max_value(), count + 5, 2)

  prose = "x ".repeat(count)
  check("a long wrapped comment", wrapped_comment("#", prose), 81, 82 * count / 40 - 1, count / 40)
  broken_prose = "x\u{85}\u{2028}\u{2029}".repeat(count)
  check(
    "the same, with line ends",
    wrapped_comment("#", broken_prose),
    81,
    82 * count / 40 - 1,
    count / 40,
  )
  check("a long marker", wrapped_comment("#".repeat(count), prose), Int.max_value(), 3 * count, 1)

  // These would be quadratic if each comment began all of its annotations again.
  nested = wrapped(empty(), doc => annotate(1, concat([x, note, doc])))
  check(
    "a comment in each nested annotation",
    concat([nested, text("\n")]),
    80,
    3 * count,
    count + 1,
  )
  lines = concat(List.filled(count, concat([annotate(2, concat([x, note])), line()])))
  check(
    "comments deep in annotations",
    wrapped(lines, doc => annotate(1, doc)),
    80,
    4 * count,
    count + 1,
  )
}

// These would be quadratic if a list read through its items, or looked ahead from each one for an
// element. That would happen as it's built, so the time limit is on building too.
fn check_comment_items() {
  x: Doc<Int> = text("x")
  note: Doc<Int> = comment("#")
  depth = 100_000
  (long, nested, only_comments) = tasks.isolated(
    limits: tasks.Limits { cpu: :total(time_limit) },
    () => (
      comma_list("[", [x] + List.filled(count, note), "]", trailing_comma: true),
      wrapped(x, doc => comma_list("[", [note, doc], "]", 0, trailing_comma: true), depth),
      wrapped(note, doc => comma_list("", [doc], "", 0, trailing_comma: true), depth),
    ),
  )

  check("comments after a list's last element", long, 80, 4 * count + 8, count + 3)
  check("a comment in each nested list", nested, 80, 7 * depth + 1, 3 * depth + 1)
  check("nested lists with no text", only_comments, 80, 2 * depth + 1, 2 * depth + 1)
}

// These would be quadratic if each space looked through the others for the end of its line.
fn check_spaces() {
  x: Doc<Int> = text("x")
  space: Doc<Int> = group(line())
  spaces = concat(List.filled(count, space))
  check("spaces that end a line", concat([x, spaces, line(), x]), count + 1, 3, 2)
  check("spaces that end the output", concat([x, spaces]), count + 1, 1, 1)
  check("spaces before text", concat([x, spaces, x]), count + 2, count + 2, 1)

  annotated = wrapped(empty(), doc => annotate(1, concat([space, doc])))
  check("a line of annotated spaces", nest(2, concat([line(), annotated])), count + 2, 1, 2)
  lines = concat(List.filled(count, concat([x, space, line()])))
  check("a space at the end of each line", lines, 80, 2 * count, count + 1)
}
