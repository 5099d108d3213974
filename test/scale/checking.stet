// What the scripts test/scale_*.stet share. They print very large documents, in the shapes that
// make a pretty printer overflow its stack or take quadratic time.

import pretty { Doc, concat }
import tasks

// How many times a shape repeats its part, unless it says otherwise.
pub const count = 1_000_000

// Each shape should take under a second, and would take many minutes if it were quadratic.
pub const time_limit = 20s

data WrongOutput { name: Text, bytes: Int, lines: Int }

// Fails unless the document prints within the time limit, as this many bytes on this many lines.
pub fn check(name: Str, doc: Doc<Int>, width: Int, bytes: Int, lines: Int) {
  Console.print(name)
  start = Clock.monotonic()
  out = tasks.isolated(limits: tasks.Limits { cpu: :total(time_limit) }, () => doc.render(width))
  Console.print("  {Clock.monotonic() - start}")
  found = WrongOutput { name, bytes: out.size, lines: out.count("\n") + 1 }
  if found.bytes != bytes or found.lines != lines { fail found }
}

pub fn repeated(part: Doc<Int>) -> Doc<Int> { concat(List.filled(count, part)) }

pub fn wrapped(core: Doc<Int>, wrap: fn(Doc<Int>) -> Doc<Int>, depth: Int = count) -> Doc<Int> {
  var doc = core
  for _ in 0..depth { doc = wrap(doc) }
  doc
}
