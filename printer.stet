// Turns a document's tokens into the events of one layout.

import unicode
import ./tree { Tree, Walk }

pub type Event =
  // Text to print, which is never empty and has no newline.
  | text(Str)
  // The end of a line, and the indentation of the next one.
  | new_line(Int)

pub type Printer<A: Owned> {
  walk: Walk<A>,
  column: Int = 0,
  // This may be negative, so that nesting by -2 and then by 2 leaves it as it was.
  indent: Int = 0,
  outer_indents: List<Int> = [],
}

pub fn Printer.new(tree: Tree<A>) -> Printer<A> { Printer { walk: Walk.new(tree) } }

pub fn Printer.next(edit self) -> Event? {
  loop {
    match try @walk.next() {
      :text(text) => if not text.is_empty() {
        @column += unicode.display_width(text)
        return :text(text)
      }
      :line(line) => {
        @column = if line is :verbatim { 0 } else { max(@indent, 0) }
        return :new_line(@column)
      }
      :indent(indent) => {
        @outer_indents.push(@indent)
        @indent = match indent {
          :by(spaces) => @indent + spaces
          :to_column => @column
        }
      }
      :end_indent => @indent = @outer_indents.pop() else panic("an indent ended twice")
    }
  }
}
