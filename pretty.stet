// A pretty printer. Describe a document once, and print it at any width.

pub module

part output

import ./printer
import ./tree { Tree }

// A document, whose annotations have the type A. It never changes, and a copy shares its memory.
pub type Doc<A: Owned = ()> { tree: Frozen<Tree<A>> }

fn Doc.of(take tree: Tree<A>) -> Doc<A> { Doc { tree: Frozen.of(tree) } }

// Prints nothing.
pub fn empty<A: Owned>() -> Doc<A> { Doc.of(:sequence([])) }

// Prints `content` exactly as it is. A newline in it starts a line with no indentation.
pub fn text<A: Owned>(content: Str) -> Doc<A> {
  if not content.has('\n') { return Doc.of(:text(content)) }

  var parts = List<Doc<A>>()
  for piece in content.split('\n') {
    if not parts.is_empty() { parts.push(Doc.of(:line(:verbatim))) }
    parts.push(Doc.of(:text(piece)))
  }

  concat(parts)
}

// Always starts a new line.
pub fn hard_line<A: Owned>() -> Doc<A> { Doc.of(:line(:hard)) }

// Prints the parts one after another.
pub fn concat<A: Owned>(parts: [Doc<A>]) -> Doc<A> {
  Doc.of(:sequence(parts.map(part => part.tree)))
}

// Indents the lines that start inside `doc` by `spaces` more. A negative number indents them less.
pub fn nest<A: Owned>(spaces: Int, doc: Doc<A>) -> Doc<A> {
  Doc.of(:indented(:by(spaces), doc.tree))
}

// Indents the lines that start inside `doc` to the column where it begins.
pub fn align<A: Owned>(doc: Doc<A>) -> Doc<A> { Doc.of(:indented(:to_column, doc.tree)) }
