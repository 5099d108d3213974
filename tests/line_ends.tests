// The characters that end a line comment in some language, and so mustn't be printed inside one.

import pretty { Doc, comment, concat, group, if_broken, line, paragraph, text, wrapped_comment }
import sim
import tasks

const line_ends: List<Text> = ["\n", "\r", "\u{85}", "\u{2028}", "\u{2029}"]

fn shown(parts: [Doc], width: Int = 80) -> Text { concat(parts).render(width) }

test "a line end in a kept comment or a marker is refused, even at its end" {
  sim.allow_panics(3)
  end = line_ends[each(0..5)]
  expect tasks.isolated(() => shown([comment("// c{end}drop()")])) fails tasks.StopReport { .. }
  expect tasks.isolated(() => shown([comment("// c{end}")])) fails tasks.StopReport { .. }
  expect tasks.isolated(() => shown([wrapped_comment("//{end}", "c")])) fails tasks.StopReport {
    ..,
  }
}

test "a line end in prose is whitespace between words" {
  prose = "one\u{2028}two\u{2029}\u{85}three"
  expect shown([paragraph(prose)]) == "one two three"
  expect shown([text("a;"), wrapped_comment("//", prose)]) == "a; // one two three"
  expect shown([text("a;"), wrapped_comment("//", prose)], 13) == "a; // one two\n   // three"
}

test "in text and conditional text, only LF is a newline" {
  end = line_ends[each(1..5)]
  expect shown([group(concat([text("a{end}"), line(), if_broken(end, "{end}b")]))])
    == "a{end} {end}b"
}
