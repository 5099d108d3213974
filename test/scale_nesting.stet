// Prints long and deeply nested documents, each of a million parts.

import pretty {
  Doc, align, annotate, comma_list, concat, empty, fill, group, if_broken, line, nest, text,
}
import ./scale/checking { check, count, repeated, wrapped }

data WrongSpans { count: Int }

fn main() {
  check_long_documents()
  check_annotations()
  check_nested_groups()
  check_brackets()
  check_spaces()
}

fn check_long_documents() {
  x: Doc<Int> = text("x")
  xs = List.filled(count, x)
  list = comma_list("[", xs, "]")
  check("a long list", list, width: 80, bytes: 5 * count + 2, lines: count + 2)
  check("a long list on one line", list, width: Int.max_value(), bytes: 3 * count, lines: 1)
  check("filled words", fill(xs), width: 80, bytes: 2 * count - 1, lines: count / 40)

  appended = wrapped(empty(), doc => concat([doc, x]))
  check("parts appended one at a time", appended, width: 80, bytes: count, lines: 1)
}

fn check_annotations() {
  x: Doc<Int> = text("x")
  nested = wrapped(x, doc => annotate(1, nest(1, doc)))
  check("nested annotations", nested, width: 80, bytes: 1, lines: 1)

  spans = wrapped(x, doc => annotate(1, align(doc))).render_annotated(80).spans_at(0)
  if spans.size != count { fail WrongSpans { count: spans.size } }
}

fn check_nested_groups() {
  x: Doc<Int> = text("x")
  to_left = wrapped(x, doc => group(concat([doc, line(), x])))
  check("groups nested to the left", to_left, width: 80, bytes: 2 * count + 1, lines: count - 38)
  check(
    "groups nested to the left, on a very wide page",
    to_left,
    width: count,
    bytes: 2 * count + 1,
    lines: count / 2 + 2,
  )

  to_right = wrapped(x, doc => group(concat([x, line(), doc])))
  check("groups nested to the right", to_right, width: 80, bytes: 2 * count + 1, lines: count - 38)
  check(
    "groups nested to the right, on a very wide page",
    to_right,
    width: count,
    bytes: 2 * count + 1,
    lines: count / 2 + 2,
  )
}

// The closing brackets of all the groups around one follow it on its line.
fn check_brackets() {
  x: Doc<Int> = text("x")
  calls = wrapped(x, doc => group(concat([text("(x"), line(), doc, text(")")])))
  check(
    "brackets that close together",
    calls,
    width: 2 * count,
    bytes: 4 * count + 1,
    lines: 2 * count / 3 + 2,
  )

  with_commas =
    wrapped(x, doc => group(concat([text("(x"), line(), doc, if_broken(","), text(")")])))
  check(
    "brackets that close together, with trailing commas",
    with_commas,
    width: 3 * count,
    bytes: 4 * count + count / 2 + 2,
    lines: count / 2 + 2,
  )
}

// These would be quadratic if each space looked through the others for the end of its line.
fn check_spaces() {
  x: Doc<Int> = text("x")
  space: Doc<Int> = group(line())
  spaces = repeated(space)
  check(
    "spaces that end a line",
    concat([x, spaces, line(), x]),
    width: count + 1,
    bytes: 3,
    lines: 2,
  )
  check("spaces that end the output", concat([x, spaces]), width: count + 1, bytes: 1, lines: 1)
  check("spaces before text", concat([x, spaces, x]), width: count + 2, bytes: count + 2, lines: 1)

  annotated = nest(2, concat([line(), wrapped(empty(), doc => annotate(1, concat([space, doc])))]))
  check("a line of annotated spaces", annotated, width: count + 2, bytes: 1, lines: 2)

  rows = repeated(concat([x, space, line()]))
  check("a space at the end of each line", rows, width: 80, bytes: 2 * count, lines: count + 1)
}
