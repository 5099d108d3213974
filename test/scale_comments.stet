// Prints documents of a million comments or words, and lists with comments nested 100,000 deep.

import pretty {
  Doc, annotate, comma_list, comment, concat, empty, group, if_broken, line, text, wrapped_comment,
}
import tasks
import ./scale/checking { check, count, repeated, time_limit, wrapped }

// A list has many parts, so a million of them take too long to build.
const list_depth = 100_000

fn main() {
  check_waiting_comments()
  check_wrapped_comments()
  check_annotated_comments()
  check_comment_items()
}

fn check_waiting_comments() {
  x: Doc<Int> = text("x")
  note: Doc<Int> = comment("#")
  waiting = concat(List.filled(count, note) + [x, line()])
  check("comments before one break", waiting, width: 80, bytes: 4 * count, lines: count + 1)

  list = comma_list("[", List.filled(count, concat([x, note])), "]")
  check("a comment on each item", list, width: 80, bytes: 7 * count + 2, lines: count + 2)

  groups = wrapped(concat([x, line(), x]), doc => group(concat([doc, if_broken(",")])))
  check(
    "a comment that breaks every group",
    concat([note, groups]),
    width: Int.max_value(),
    bytes: count + 5,
    lines: 2,
  )
}

fn check_wrapped_comments() {
  // At a width of 81, each line has the marker and 40 words.
  lines = count / 40
  prose = "x ".repeat(count)
  check(
    "a long wrapped comment",
    wrapped_comment("#", prose),
    width: 81,
    bytes: 82 * lines - 1,
    lines: lines,
  )

  with_line_ends: Doc<Int> = wrapped_comment("#", "x\u{85}\u{2028}\u{2029}".repeat(count))
  check(
    "a long wrapped comment with line ends",
    with_line_ends,
    width: 81,
    bytes: 82 * lines - 1,
    lines: lines,
  )

  long_marker: Doc<Int> = wrapped_comment("#".repeat(count), prose)
  check("a long marker", long_marker, width: Int.max_value(), bytes: 3 * count, lines: 1)
}

// These would be quadratic if each comment began all of its annotations again.
fn check_annotated_comments() {
  x: Doc<Int> = text("x")
  note: Doc<Int> = comment("#")
  nested = wrapped(empty(), doc => annotate(1, concat([x, note, doc])))
  check(
    "a comment in each nested annotation",
    concat([nested, text("\n")]),
    width: 80,
    bytes: 3 * count,
    lines: count + 1,
  )

  rows = repeated(concat([annotate(2, concat([x, note])), line()]))
  deep = wrapped(rows, doc => annotate(1, doc))
  check("comments deep in annotations", deep, width: 80, bytes: 4 * count, lines: count + 1)
}

// These would be quadratic if a list read through its items, or looked ahead from each one for an
// element. That would happen as it's built, so the time limit is on building too.
fn check_comment_items() {
  x: Doc<Int> = text("x")
  note: Doc<Int> = comment("#")
  (long, nested, only_comments) = tasks.isolated(
    limits: tasks.Limits { cpu: :total(time_limit) },
    () => (
      comma_list("[", [x] + List.filled(count, note), "]", trailing_comma: true),
      wrapped(x, doc => comma_list("[", [note, doc], "]", 0, trailing_comma: true), list_depth),
      wrapped(note, doc => comma_list("", [doc], "", 0, trailing_comma: true), list_depth),
    ),
  )

  check(
    "comments after a list's last element",
    long,
    width: 80,
    bytes: 4 * count + 8,
    lines: count + 3,
  )
  check(
    "a comment in each nested list",
    nested,
    width: 80,
    bytes: 7 * list_depth + 1,
    lines: 3 * list_depth + 1,
  )
  check(
    "nested lists with no text",
    only_comments,
    width: 80,
    bytes: 2 * list_depth + 1,
    lines: 2 * list_depth + 1,
  )
}
