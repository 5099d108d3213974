// The ways to print a document.

part of pretty

// One piece of output. It's `:text(Str)`, `:new_line(indentation)`, or the `:begin(annotation)` or
// `:end(annotation)` of an annotated part.
pub type Event<A: Owned = ()> = printer.Event<A>

// A document's events at one width. Each is worked out when it's asked for.
pub type Layout<A: Owned = ()> { printer: printer.Printer<A> }

pub Layout<A: Owned> is Iterator {
  fn next(edit self) -> Event<A>? { @printer.next() }
}

// Returns the events to loop over, for output of your own such as colours or HTML.
//
// `measure` gives the width of a text that has no newline, and must not be negative. The default
// counts a terminal's columns. `width` and each `:new_line`'s indentation are in the same units.
pub fn Doc.layout(
  self,
  width: Int,
  take measure: fn(Str) -> Int = unicode.display_width,
) -> Layout<A> {
  Layout { printer: printer.Printer.new(@tree.value, width, Ruler.new(measure)) }
}

// Returns the document as plain text, with no newline added at the end. Indentation is rounded
// down to whole spaces.
pub fn Doc.render(self, width: Int, take measure: fn(Str) -> Int = unicode.display_width) -> Text {
  indent_unit = Ruler.new(measure).indent_unit()
  var out = ""
  for event in @layout(width, measure) {
    match event {
      :text(content) => out.add(content)
      :new_line(indent) => {
        out.push('\n')
        for _ in 0..indent / indent_unit { out.push(' ') }
      }
      :begin(_) | :end(_) => {}
    }
  }

  out
}
