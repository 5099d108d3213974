// A pretty printer. Describe a document once, and print it at any width.

pub module

part combinators, output

import unicode
import ./printer
import ./ruler { Ruler }
import ./tree { Line, Tree }

// A document, whose annotations have the type A. It never changes, and a copy shares its memory.
pub type Doc<A: Owned = ()> { tree: Frozen<Tree<A>>, has_forced_line: Bool }

fn Doc.of(take tree: Tree<A>, has_forced_line: Bool = false) -> Doc<A> {
  Doc { tree: Frozen.of(tree), has_forced_line }
}

fn Doc.of_line(kind: Line) -> Doc<A> { Doc.of(:line(kind), kind.is_forced) }

// Prints nothing.
pub fn empty<A: Owned>() -> Doc<A> { Doc.of(:sequence([])) }

// Prints `content` exactly as it is. A newline in it starts a line with no indentation, and breaks
// every group around it.
pub fn text<A: Owned>(content: Str) -> Doc<A> {
  if not content.has('\n') { return Doc.of(:text(content)) }

  var parts = List<Doc<A>>()
  for piece in content.split('\n') {
    if not parts.is_empty() { parts.push(Doc.of_line(:verbatim)) }
    parts.push(Doc.of(:text(piece)))
  }

  concat(parts)
}

// A space if its group stays on one line, and otherwise a line break.
pub fn line<A: Owned>() -> Doc<A> { Doc.of_line(:space) }

// Nothing if its group stays on one line, and otherwise a line break.
pub fn soft_line<A: Owned>() -> Doc<A> { Doc.of_line(:soft) }

// Always starts a new line, and breaks every group around it.
pub fn hard_line<A: Owned>() -> Doc<A> { Doc.of_line(:hard) }

// Prints `broken` if its group breaks and `flat` if it doesn't, as for a trailing comma.
pub fn if_broken<A: Owned>(broken: Str, flat: Str = "") -> Doc<A> {
  require not broken.has('\n'), not flat.has('\n')

  Doc.of(:conditional(broken, flat))
}

// Prints the parts one after another.
pub fn concat<A: Owned>(parts: [Doc<A>]) -> Doc<A> {
  Doc.of(:sequence(parts.map(part => part.tree)), parts.any(part => part.has_forced_line))
}

// Indents the lines that start inside `doc` by `spaces` more. A negative number indents them less.
pub fn nest<A: Owned>(spaces: Int, doc: Doc<A>) -> Doc<A> {
  Doc.of(:indented(:by(spaces), doc.tree), doc.has_forced_line)
}

// Indents the lines that start inside `doc` to the column where it begins.
pub fn align<A: Owned>(doc: Doc<A>) -> Doc<A> {
  Doc.of(:indented(:to_column, doc.tree), doc.has_forced_line)
}

// Keeps `doc` on one line if it fits there, along with whatever has to follow it on that line.
// Otherwise all of its own lines break, and each group inside it decides for itself. Whatever is
// outside every group counts as broken.
pub fn group<A: Owned>(doc: Doc<A>) -> Doc<A> {
  // A forced line breaks this group and all those around it, which is the same as having none.
  if doc.has_forced_line { doc } else { Doc.of(:group(doc.tree)) }
}

// Attaches `annotation` to whatever `doc` prints. It has no effect on the layout.
pub fn annotate<A: Owned>(take annotation: A, doc: Doc<A>) -> Doc<A> {
  Doc.of(:annotated(annotation, doc.tree), doc.has_forced_line)
}
