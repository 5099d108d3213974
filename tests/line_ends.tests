// The characters that end a line comment in some language, and so mustn't be printed inside one.

import pretty { comment, concat, fill, group, if_broken, line, paragraph, text, wrapped_comment }
import random
import sim
import tasks
import ./helpers { shown }
import ./shapes { Width, one_of }

const line_ends: List<Text> = ["\n", "\r", "\u{85}", "\u{2028}", "\u{2029}"]

test "a line end in a kept comment or a marker is refused, even at its end" {
  sim.allow_panics(4)
  end = each(line_ends)
  expect tasks.isolated(() => shown([comment(end)])) fails tasks.StopReport { .. }
  expect tasks.isolated(() => shown([comment("// c{end}drop()")])) fails tasks.StopReport { .. }
  expect tasks.isolated(() => shown([comment("// c{end}")])) fails tasks.StopReport { .. }
  expect tasks.isolated(() => shown([wrapped_comment("//{end}", "c")])) fails tasks.StopReport {
    ..,
  }
}

test "a line end in prose is whitespace between words" {
  prose = "one\u{2028}two\u{2029}\u{85}three"
  expect shown([paragraph(prose)]) == "one two three"
  expect shown([text("a;"), wrapped_comment("//", prose)]) == "a; // one two three"
  expect shown([text("a;"), wrapped_comment("//", prose)], 13) == "a; // one two\n   // three"
}

test "in text and conditional text, only LF is a newline" {
  end = each(line_ends.filter(other => other != "\n"))
  expect shown([group(concat([text("a{end}"), line(), if_broken(end, "{end}b")]))])
    == "a{end} {end}b"
}

// These are all part of a word, though they're spaces or have bytes in common with a line end.
const lookalikes: List<Text> = [
  "\u{a0}",
  "\u{b}",
  "\u{84}",
  "\u{145}",
  "\u{2027}",
  "\u{202a}",
  "\u{3028}",
]

// A text with line ends of every kind, and the same text with LF for each.
fn mixed_text(edit rng: random.Rng, most: Int) -> (Text, Text) {
  pieces = List.filled_by(rng.below(most + 1), _ => match rng.below(4) {
    0 => one_of(line_ends, edit rng)
    1 => one_of(lookalikes, edit rng)
    else => ["a", "bc", " "][rng.below(3)]
  })

  (pieces.join(""), pieces.map(piece => if line_ends.has(piece) { "\n" } else { piece }).join(""))
}

test "prose prints the words between its line ends, and a comment has a marker on each line" (
  seed: u32,
  width: Width,
) {
  var rng = random.new(seed)
  (prose, with_lf) = mixed_text(edit rng, 20)
  words = with_lf.words().list()
  printed = shown([wrapped_comment("#", prose)], width)
  expect printed.replace("\n#", "") == (["#"] + words).join(" ")
  expect printed == shown([wrapped_comment("#", with_lf)], width)
  expect shown([paragraph(prose)], width) == fill(words.map(word => text<()>(word))).render(width)
}

test "a kept comment or a marker is refused if it has a line end, and else is printed as it is" (
  seed: u32,
) {
  var rng = random.new(seed)
  (content, with_lf) = mixed_text(edit rng, 4)
  sim.allow_panics(2)
  if with_lf.has('\n') {
    expect tasks.isolated(() => shown([comment(content)])) fails tasks.StopReport { .. }
    expect tasks.isolated(() => shown([wrapped_comment(content, "a")])) fails tasks.StopReport {
      ..,
    }
  } else {
    expect shown([comment(content)]) == content
    expect shown([wrapped_comment("{content}#", "a")]) == "{content}# a"
  }
}
