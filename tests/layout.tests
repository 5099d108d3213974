import pretty {
  Doc, align, concat, empty, group, hard_line, if_broken, line, nest, soft_line, text,
}
import sim
import tasks
import ./helpers { pair, shown }

test "parts are printed in order" {
  expect shown([empty()]) == ""
  expect shown([text("a"), empty(), text(""), concat([text("b"), text("c")])]) == "abc"
  expect shown([text("a"), hard_line(), text("b")]) == "a\nb"
}

test "text is printed exactly as it is" (content: Text) {
  expect shown([text(content)]) == content
  expect shown([text("\n{content}\r\n\n")]) == "\n{content}\r\n\n"
}

fn two_lines() -> Doc { concat([text("a"), hard_line(), text("b")]) }

test "nesting indents the lines that start inside it" {
  expect shown([nest(2, two_lines()), hard_line(), text("c")]) == "a\n  b\nc"
  expect shown([nest(2, nest(3, two_lines()))]) == "a\n     b"
}

test "negative nesting outdents, as far as the margin" {
  expect shown([nest(4, nest(-1, two_lines()))]) == "a\n   b"
  expect shown([nest(-4, two_lines())]) == "a\nb"
  expect shown([nest(-4, nest(5, two_lines()))]) == "a\n b"
}

test "nesting may reach the limit of an Int, and panics when it's rendered past that" {
  expect nest(Int.max_value(), text("a")).render(80) == "a"

  too_deep: Doc = nest(Int.max_value(), nest(1, text("a")))
  sim.allow_panics(1)
  expect tasks.isolated(() => too_deep.render(80)) fails tasks.StopReport { .. }
}

test "alignment indents to the column where it begins" {
  expect shown([nest(9, concat([text("f("), align(two_lines())]))]) == "f(a\n  b"
  expect shown([text("f("), align(nest(1, two_lines()))]) == "f(a\n   b"
  expect shown([text("日本("), align(two_lines())]) == "日本(a\n     b"
}

test "a newline in text isn't indented, and columns count from it" {
  expect shown([nest(4, concat([text("long\nx"), align(two_lines())]))]) == "long\nxa\n b"
}

test "a group is flat exactly when it fits" {
  expect pair("ab", "cd").render(each(5, 6, Int.max_value())) == "ab cd"
  expect pair("ab", "cd").render(each(4, 0, Int.min_value())) == "ab\ncd"
}

test "a group that starts past the width breaks, even if it has no width when flat" {
  doc: Doc = concat([text("abcd"), group(if_broken("!"))])
  expect doc.render(4) == "abcd"
  expect doc.render(3) == "abcd!"
}

test "a soft line leaves nothing in a flat group" {
  doc: Doc = group(concat([text("ab"), soft_line(), text("cd")]))
  expect doc.render(4) == "abcd" and doc.render(3) == "ab\ncd"
}

test "a line outside every group breaks" {
  expect shown([text("a"), line(), text("b"), soft_line(), text("c")]) == "a\nb\nc"
}

test "the outer group breaks first" {
  doc = group(concat([pair("a", "b"), line(), pair("ccc", "d")]))
  expect doc.render(9) == "a b ccc d"
  expect doc.render(8) == "a b\nccc d"
  expect doc.render(4) == "a b\nccc\nd"
}

test "text that has to follow a group counts toward its line" {
  doc = concat([pair("a", "b"), text(";;"), line(), text("the next line doesn't count")])
  expect doc.render(5).lines()[0] == "a b;;"
  expect doc.render(4).lines()[0] == "a"
}

test "layout is greedy, even where that takes more lines" {
  rest: Doc = group(concat([text("("), line(), text("x"), line(), text("y)")]))
  expect shown([pair("aaaa", "b"), rest], 8) == "aaaa b(\nx\ny)"
}

test "a forced line breaks the groups around it, and no others" {
  forced: Doc = if each(true, false) { hard_line() } else { text("\n") }
  doc = group(concat([text("a"), line(), group(nest(0, forced)), pair("b", "c")]))
  expect doc.render(80) == "a\n\nb c"
}

fn list_of(items: Doc) -> Doc {
  inside: Doc = nest(2, concat([soft_line(), items, if_broken(",")]))
  group(concat([text("["), inside, soft_line(), text("]")]))
}

test "conditional text follows its own group" {
  doc = list_of(concat([list_of(text("a")), text(","), line(), text("bcd")]))
  expect doc.render(10) == "[[a], bcd]"
  expect doc.render(9) == "[\n  [a],\n  bcd,\n]"
}

test "conditional text is broken outside every group, and beside a forced line" {
  expect shown([if_broken("broken", "flat")]) == "broken"
  expect shown([group(if_broken("broken", "flat"))]) == "flat"
  expect shown([group(concat([if_broken("broken", "flat"), hard_line()]))]) == "broken\n"
}

test "conditional text with a newline is refused" {
  (broken, flat) = each(("a\nb", ""), ("", "a\nb"))
  sim.allow_panics(1)
  expect tasks.isolated(() => shown([if_broken(broken, flat)])) fails tasks.StopReport { .. }
}

test "a trailing comma counts toward the last item's line" {
  expect list_of(pair("aaa", "b")).render(6) == "[\n  aaa\n  b,\n]"
  expect list_of(concat([text("zz"), line(), pair("aaa", "b")])).render(8) == "[\n  zz\n  aaa b,\n]"
  expect list_of(concat([text("zz"), line(), pair("aaa", "b")])).render(7)
    == "[\n  zz\n  aaa\n  b,\n]"
}

test "a group stays flat if the next one only fits when it's flat too" {
  next: Doc = group(concat([if_broken("begin", "("), soft_line(), text("x)")]))
  expect shown([pair("a", "b"), next], 6) == "a b(x)"
  expect shown([pair("a", "b"), next], 5) == "a\nb(x)"
}

test "a group stays flat if the next two fit with one flat and one broken" {
  narrow_when_flat: Doc = group(if_broken("wide", "f"))
  narrow_when_broken: Doc = group(if_broken("b", "wide"))
  expect shown([pair("x", "y"), narrow_when_flat, narrow_when_broken], 5) == "x yfb"
}

test "a blank line isn't indented" {
  expect shown([nest(2, concat([text("a"), hard_line(), hard_line(), text("b")]))]) == "a\n\n  b"
  expect shown([nest(2, concat([text("a"), hard_line(), text(""), if_broken("")]))]) == "a\n"
}

test "whitespace in text is kept, even at the end of a line" {
  expect shown([nest(2, concat([text("a "), hard_line(), text(" ")]))]) == "a \n   "
}
