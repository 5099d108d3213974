import pretty { Doc, align, comment, concat, hard_line, nest, text, wrapped_comment }
import random
import sim
import tasks
import unicode
import ./helpers { pair }
import ./shapes { Width, busy_shape, doc_of, with_comments }

fn bytes(content: Str) -> Int { content.size }
fn scaled(content: Str, factor: Int) -> Int { unicode.display_width(content) * factor }

// A proportional font, in pixels.
fn pixels(content: Str) -> Int {
  content.bytes.sum(byte => match byte {
    ' ' => 4
    'i' => 3
    else => 10
  })
}

test "by default, width is a terminal's columns" {
  expect pair("日本", "e\u{301}").render(6) == "日本 e\u{301}"
  expect pair("日本", "e\u{301}").render(5) == "日本\ne\u{301}"
}

// The claims are about whichever measure is passed, so they say nothing of the defaults.
test "events are measured in a terminal's columns by default too" {
  doc = concat([text("日本e\u{301}"), align(pair("a", "b"))])
  expect doc.layout(0).any(event => event is :new_line(5))
}

test "the user's function decides what fits" {
  expect pair("日本", "e").render(8, bytes) == "日本 e"
  expect pair("日本", "e").render(7, bytes) == "日本\ne"
  expect pair("ii", "i").render(13, pixels) == "ii i"
  expect pair("ii", "i").render(12, pixels) == "ii\ni"
}

test "alignment is exact in events, and rounded down to spaces in text" {
  doc = concat([text("mi"), align(pair("a", "b"))])
  expect doc.layout(0, pixels).any(event => event is :new_line(13))
  expect doc.render(0, pixels) == "mia\n   b"
}

test "comments are wrapped and lined up by the user's measure" {
  doc: Doc = concat([text("mi"), wrapped_comment("#", "ii i"), comment("#")])
  expect doc.render(44, pixels) == "mi # ii i\n    #"
  expect doc.render(43, pixels) == "mi # ii\n    # i\n    #"
  expect doc.layout(43, pixels).filter(event => event is :new_line(17)).size == 2
}

test "nesting is in spaces, however wide they measure" {
  doc = nest(2, concat([text("a"), hard_line(), text("b")]))
  expect doc.render(80, scaled(_, each(0, 1, 7))) == "a\n  b"
}

test "an event's indentation is in the measure's units, or in spaces if those have no width" {
  doc = nest(2, concat([text("a"), hard_line(), text("b")]))
  expect doc.layout(80, scaled(_, 4)).any(event => event is :new_line(8))
  expect doc.layout(80, scaled(_, 0)).any(event => event is :new_line(2))
  expect doc.render(80, scaled(_, each(4, 0))) == "a\n  b"
}

test "scaling the measure and the width together changes nothing" (seed: u32, width: Width) {
  var rng = random.new(seed)
  code = busy_shape(edit rng)
  doc = doc_of(if each(false, true) { with_comments(code, edit rng) } else { code })
  expect doc.render(width * 7, scaled(_, 7)) == doc.render(width)
  expect doc.render_annotated(width * 7, scaled(_, 7)) == doc.render_annotated(width)
}

test "a negative measurement is refused" {
  sim.allow_panics(1)
  expect tasks.isolated(() => pair("a", "b").render(80, scaled(_, -1))) fails tasks.StopReport {
    ..,
  }
}

test "a measurement may be 2^56, and no more" {
  doc: Doc = text("a")
  expect doc.render(80, scaled(_, 1 << 56)) == "a"

  sim.allow_panics(1)
  expect tasks.isolated(() => doc.render(80, scaled(_, (1 << 56) + 1))) fails tasks.StopReport {
    ..,
  }
}
