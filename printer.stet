// Turns a document's tokens into the events of one layout.

import ./tree { Tree, Walk }

pub type Event =
  // Text to print, which is never empty and has no newline.
  | text(Str)
  // The end of a line.
  | new_line

pub type Printer<A: Owned> { walk: Walk<A> }

pub fn Printer.new(tree: Tree<A>) -> Printer<A> { Printer { walk: Walk.new(tree) } }

pub fn Printer.next(edit self) -> Event? {
  loop {
    match try @walk.next() {
      :text(text) => if not text.is_empty() { return :text(text) }
      :line(_) => return :new_line
    }
  }
}
