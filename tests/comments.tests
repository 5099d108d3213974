import pretty {
  Doc, comma_list, comment, concat, fill, group, hard_line, if_broken, line, nest, soft_line, text,
  wrapped_comment,
}
import random
import sim
import tasks
import ./helpers { pair, shown }
import ./shapes { Width, busy_shape, doc_of }

fn arguments(items: [Doc]) -> Doc { comma_list("(", items, ")", trailing_comma: true) }

test "a comment lands after the comma, and breaks its list" {
  items: List<Doc> = [
    concat([text("a"), comment("// first")]),
    concat([text("b"), comment("// last")]),
  ]
  expect comma_list("[", items, "]", trailing_comma: true).render(each(80, 1, Int.max_value()))
    == "[\n  a, // first\n  b, // last\n]"
}

test "a comment doesn't count toward whether a group fits" {
  call = concat([text("f"), arguments([text("a"), text("b")])])
  doc = group(concat([call, comment("// runs past the margin"), text(";")]))
  expect doc.render(8) == "f(a, b); // runs past the margin"
  expect doc.render(7) == "f(\n  a,\n  b,\n); // runs past the margin"
}

test "a comment breaks a later group that has its break" {
  call = concat([text("g"), arguments([text("x")])])
  expect shown([text("f"), comment("// why"), arguments([call, text("y")])])
    == "f( // why\n  g(x),\n  y,\n)"
}

test "comments that wait for one break line up" {
  second: Doc = concat([text("2"), comment("# two"), text(","), comment("# even")])
  expect fill([text("1,"), second, text("3,"), text("4")]).render(80)
    == "1, 2, # two\n      # even\n3, 4"
}

test "a comment never lands inside text" {
  expect shown([
    text("s = "),
    comment("// raw"),
    text("\"p\nq\""),
    text(";"),
    hard_line(),
    text("t"),
  ]) == "s = \"p\nq\"; // raw\nt"
}

// README.md warns of these two traps, and gives the way round in the next test.
test "a comment lands at the next break, even after a here-document or a line continuation" {
  expect shown([text("cat <<EOF"), comment("# c"), text("\nbody\nEOF"), hard_line(), text("ls")])
    == "cat <<EOF\nbody\nEOF # c\nls"

  command: Doc = concat([text("echo a"), comment("# c"), if_broken(" \\"), line(), text("pwd")])
  expect shown([group(command)]) == "echo a \\ # c\npwd"
}

test "a comment and a hard line before a statement leave it whole" {
  command: Doc = group(concat([text("echo a"), if_broken(" \\"), line(), text("pwd")]))
  expect shown([comment("# c"), hard_line(), command]) == "# c\necho a pwd"
  expect shown([comment("# c"), hard_line(), command], 8) == "# c\necho a \\\npwd"
}

test "a comment and a hard line before any document leave it as it prints alone" (
  seed: u32,
  width: Width,
) {
  var rng = random.new(seed)
  statement = doc_of(busy_shape(edit rng))
  commented: Doc<Int> = concat([comment("# c"), hard_line(), statement])
  expect commented.render(width) == "# c\n{statement.render(width)}"
}

test "a group around a comment, but not around its break, may stay flat" {
  doc: Doc = group(concat([text("a"), line(), text("b"), comment("# c"), if_broken("!", "?")]))
  expect shown([doc, line(), text("d")], 4) == "a b? # c\nd"
  expect shown([doc, line(), text("d")], 3) == "a\nb! # c\nd"
}

test "a group that's used twice breaks only where a comment waits" {
  shared = pair("a", "b")
  expect shown([shared, comment("# c"), shared, shared]) == "a ba # c\nba b"
}

test "an earlier group can't count on a group that a comment breaks being flat" {
  next: Doc = group(concat([if_broken("begin", "("), soft_line(), text("x")]))
  expect shown([pair("a", "b"), comment("# c"), next], 8) == "a bbegin # c\nx"
  expect shown([pair("a", "b"), comment("# c"), next], 7) == "a\nbbegin # c\nx"
}

test "no space goes before a comment on a line with no text" {
  expect shown([comment("# a"), comment("# b")]) == "# a\n# b"
  expect shown([text("x"), nest(2, concat([line(), text(""), comment("# a"), comment("# b")]))])
    == "x\n  # a\n  # b"
  expect shown([comment("# a"), text("x\n")]) == "x\n# a"
}

test "a space goes before a comment after a tab, or after a flat line's space" {
  expect shown([text("\t"), comment("# a")]) == "\t # a"
  expect shown([group(line()), comment("# a")]) == "  # a"
}

test "a tab has no width, and comments after one are lined up with spaces" {
  expect shown([text("\ta;"), wrapped_comment("//", "one two")], 9) == "\ta; // one\n   // two"
}

test "an empty comment is the empty document" {
  expect shown([group(concat([text("x"), comment(""), line(), text("y")]))]) == "x y"
}

test "a wrapped comment has as many words on each line as fit, and at least one" {
  parts: List<Doc> = [
    text("x;"),
    wrapped_comment("//", "one two three four"),
    hard_line(),
    text("y;"),
  ]
  expect shown(parts, each(24, Int.max_value())) == "x; // one two three four\ny;"
  expect shown(parts, 23) == "x; // one two three\n   // four\ny;"
  expect shown(parts, 13) == "x; // one two\n   // three\n   // four\ny;"
  expect shown(parts, each(0, Int.min_value()))
    == "x; // one\n   // two\n   // three\n   // four\ny;"
}

test "a wrapped comment may have lines of its own, or no words" {
  things: List<Doc> = [
    wrapped_comment("#", "aa bb cc"),
    wrapped_comment("#", each("", " \n")),
    group(concat([text("x"), comment(""), line(), text("y")])),
  ]
  body: Doc = nest(2, concat(things.map(thing => concat([hard_line(), thing]))))
  expect shown([text("\{"), body, hard_line(), text("}")], 9)
    == "\{\n  # aa bb\n  # cc\n  #\n  x y\n}"
}

test "prose is split as a paragraph is, and a kept comment isn't" {
  expect shown([wrapped_comment("#", " a\r\n\tb  c\u{a0}d ")]) == "# a b c\u{a0}d"
  expect shown([comment(" # a \tb ")], 0) == " # a \tb "
}

test "a marker that's empty or has a newline is refused" {
  sim.allow_panics(1)
  (marker, prose) = (each("", "#\n"), each("", "a"))
  expect tasks.isolated(() => shown([wrapped_comment(marker, prose)])) fails tasks.StopReport { .. }
}
