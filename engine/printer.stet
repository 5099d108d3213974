// Turns a document's tokens into the events of one layout.

import ../definitions/placing { placed }
import ../definitions/rules { Output, Page, output_of, page_after, printed }
import ./lookahead { Lookahead }
import ./lookahead/queue { Measured }
import ./root { Root }
import ./ruler { Ruler }

pub type Event<A: Owned> =
  // Text to print, which is never empty and has no newline.
  | text(Str)
  // The end of a line, and the indentation of the next one, in the measure's units.
  | new_line(Int)
  // An annotation covers the events between these two, which nest like brackets.
  | begin(read A)
  | end(read A)

pub spec fn Event.output(self) -> Output<A> {
  match self {
    :text(text) => :text(text)
    :new_line(indent) => :new_line(indent)
    :begin(annotation) => :begin(annotation)
    :end(annotation) => :end(annotation)
  }
}

// An event, or a flat line's space, which only becomes one if text follows it on its line.
pub type Draft<A: Owned> = event(Event<A>) | space

pub spec fn Draft.output(self) -> Output<A> {
  if self is :event(event) { event.output() } else { :space }
}

pub type Printer<A: Owned> { tokens: Lookahead<A>, cursor: Cursor = Cursor {} }

type Cursor {
  column: Int = 0,
  // Whether the current line has any text or flat line's space yet, even of no width.
  has_text_or_space: Bool = false,
  // This may be negative, so that nesting by -2 and then by 2 leaves it as it was.
  indent: Int = 0,
  outer_indents: List<Int> = [],
  // How many flat groups are around the next token.
  flat_depth: Int = 0,
}

pub fn Printer.new(root: Root<A>, width: Int, take ruler: Ruler) -> Printer<A> {
  claim identical(
    result.remaining(),
    printed(placed(root.tokens()), Page {}, width, old ruler.measure),
  )

  Printer { tokens: Lookahead.new(root, width, ruler) }
}

pub spec fn Printer.remaining(self) -> [Output<A>] {
  printed(@tokens.remaining(), @cursor.page(), @tokens.width, @tokens.queue.ruler.measure)
}

spec fn Cursor.page(self) -> Page {
  Page {
    column: @column,
    has_text_or_space: @has_text_or_space,
    indent: @indent,
    outer_indents: @outer_indents,
    flat_depth: @flat_depth,
  }
}

pub fn Printer.next(edit self) -> Draft<A>? {
  claim identical(
    (old self).remaining(),
    if result is some(draft) { [draft.output()] + @remaining() } else { [] },
  )
  claim if result is none { @remaining().is_empty() }

  loop {
    decreases @tokens.remaining().size
    invariant identical(@remaining(), (old self).remaining())

    item = try @tokens.peek()
    is_flat =
      @cursor.flat_depth > 0 or (item.token is :group and @tokens.group_fits(@cursor.column))
    @tokens.advance()
    if @cursor.print(item, is_flat, @tokens.queue.ruler) is some(draft) { return draft }
  }
}

// Moves past one token, and returns what it prints, if anything.
fn Cursor.print<A: Owned>(edit self, item: Measured<A>, is_flat: Bool, ruler: Ruler) -> Draft<A>? {
  from item
  claim if item.measures(item.token, ruler) {
    identical(@page(), page_after(item.token, is_flat, (old self).page(), ruler.measure))
  }

  claim identical(
    output_of(item.token, is_flat, (old self).page()),
    if result is some(draft) { [draft.output()] } else { [] },
  )

  @column += if is_flat { item.flat } else { item.broken }
  match item.token {
    :text(text) => return @write(text)
    :conditional(broken, flat) => return @write(if is_flat { flat } else { broken })
    :line(:end_of_code) => if @has_text_or_space {
      @column += ruler.space
      return :event(:text(" "))
    }
    :line(:space) if is_flat => {
      @has_text_or_space = true
      return :space
    }
    :line(:soft) if is_flat => {}
    :line(line) => {
      @column = if line is :verbatim { 0 } else { max(@indent, 0) }
      @has_text_or_space = false
      return :event(:new_line(@column))
    }
    :marker(marker) => if not is_flat {
      @column += ruler.width_of(marker)
      return @write(marker)
    }
    :comment(_, _) => panic("a comment wasn't placed")
    :indent(indent) => {
      @outer_indents.push(@indent)
      @indent = match indent {
        :by(spaces) => @indent + spaces * ruler.indent_unit()
        :to_column => @column
      }
    }
    :end_indent => @indent = @outer_indents.pop() else panic("an indent ended twice")
    :group => if is_flat { @flat_depth += 1 }
    :end_group => if is_flat { @flat_depth -= 1 }
    :begin(annotation) => return :event(:begin(annotation))
    :end(annotation) => return :event(:end(annotation))
  }

  none
}

fn Cursor.write<A: Owned>(edit self, text: Str) -> Draft<A>? {
  from text

  if text.is_empty() { return none }
  @has_text_or_space = true
  :event(:text(text))
}
