// Prints documents that repeat small random patterns, to find the shapes that take quadratic time
// and that nobody thought to put in the scale_ scripts.

import pretty { Doc, annotate, concat, empty, group, if_broken, line, nest, soft_line, text }
import random
import tasks

const document_count = 150
const repeat_count = 30_000

// A document should take about 30 ms, and would take ten seconds or more if it were quadratic.
const time_limit = 3s

type Wrapper = plain | group | nested_group(Int) | annotation

fn Wrapper.around(self, doc: Doc) -> Doc {
  match self {
    :plain => doc
    :group => group(doc)
    :nested_group(spaces) => group(nest(spaces, doc))
    :annotation => annotate((), doc)
  }
}

// Half of these have no width, since a line can hold any number of those.
fn word(edit rng: random.Rng) -> Text { "x".repeat([0, 0, 0, 1, 2, 100][rng.below(6)]) }

fn small_doc(edit rng: random.Rng, depth: Size = 2) -> Doc {
  var parts = List<Doc>()
  for _ in 0..rng.below(3) {
    parts.push(match rng.below(if depth > 0 { 8 } else { 5 }) {
      0 => text(word(edit rng))
      1 => line()
      2 => soft_line()
      3 | 4 => if_broken(word(edit rng), word(edit rng))
      // allow(may-not-terminate): It only recurses while `depth` is positive.
      else => group(small_doc(edit rng, depth - 1))
    })
  }

  concat(parts)
}

fn repeated_pattern(edit rng: random.Rng) -> Doc {
  // These take turns. Their nesting cancels out, or the output itself would be quadratic.
  wrappers: [Wrapper; 2] = match rng.below(5) {
    0 | 1 => [:plain, :annotation]
    2 => [:plain, :group]
    3 => [:group, :group]
    else => [:nested_group(1), :nested_group(-1)]
  }

  before = small_doc(edit rng)
  after = small_doc(edit rng)
  var doc: Doc = empty()
  for at in 0..repeat_count { doc = wrappers[at % 2].around(concat([before, doc, after])) }
  doc
}

fn main() {
  for seed in 0..document_count {
    var rng = random.new(seed)
    doc = concat([repeated_pattern(edit rng), repeated_pattern(edit rng), small_doc(edit rng)])
    for width in [80, Int.max_value()] {
      Console.print("seed {seed} at width {width}")
      _ = tasks.isolated(limits: tasks.Limits { cpu: :total(time_limit) }, () => doc.render(width))
    }
  }
}
