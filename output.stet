// The ways to print a document.

part of pretty

// One piece of output. It's `:text(Str)`, `:new_line(indentation)`, or the `:begin(annotation)` or
// `:end(annotation)` of an annotated part.
pub type Event<A: Owned = ()> = printer.Event<A>

// A document's events at one width. Each is worked out when it's asked for.
pub type Layout<A: Owned = ()> {
  printer: printer.Printer<A>,
  // The events that were read to find out whether the current line is blank.
  held: Deque<Event<A>> = Deque(),
}

pub Layout<A: Owned> is Iterator {
  fn next(edit self) -> Event<A>? {
    event = @held.pop_front() else try @printer.next()

    // A blank line isn't indented, since that would be trailing whitespace.
    if event is :new_line(_) and @line_is_blank() { :new_line(0) } else { event }
  }
}

// Holds the events of a new line up to its first text, or up to its end if it has none.
fn Layout.line_is_blank(edit self) -> Bool {
  while @printer.next() is some(event) {
    @held.push_back(event)
    match event {
      :text(_) => return false
      :new_line(_) => return true
      :begin(_) | :end(_) => {}
    }
  }

  true
}

// Returns the events to loop over, for output of your own such as colours or HTML.
//
// `measure` gives the width of a text that has no newline, and must not be negative. The default
// counts a terminal's columns. `width` and each `:new_line`'s indentation are in the same units.
pub fn Doc.layout(
  self,
  width: Int,
  take measure: fn(Str) -> Int = unicode.display_width,
) -> Layout<A> {
  Layout { printer: printer.Printer.new(@tree.value, width, Ruler.new(measure)) }
}

// Returns the document as plain text, with no newline added at the end. Indentation is rounded
// down to whole spaces.
pub fn Doc.render(self, width: Int, take measure: fn(Str) -> Int = unicode.display_width) -> Text {
  indent_unit = Ruler.new(measure).indent_unit()
  var out = ""
  for event in @layout(width, measure) {
    match event {
      :text(content) => out.add(content)
      :new_line(indent) => {
        out.push('\n')
        for _ in 0..indent / indent_unit { out.push(' ') }
      }
      :begin(_) | :end(_) => {}
    }
  }

  out
}
