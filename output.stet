// The ways to print a document.

part of pretty

// One piece of output. It's `:text(Str)`, `:new_line(indentation)`, or the `:begin(annotation)` or
// `:end(annotation)` of an annotated part.
pub type Event<A: Owned = ()> = printer.Event<A>

// A document's events at one width. Each is worked out when it's asked for.
pub type Layout<A: Owned = ()> { printer: printer.Printer<A> }

pub Layout<A: Owned> is Iterator {
  fn next(edit self) -> Event<A>? { @printer.next() }
}

// Returns the events to loop over, for output of your own such as colours or HTML.
pub fn Doc.layout(self, width: Int) -> Layout<A> {
  Layout { printer: printer.Printer.new(@tree.value, width) }
}

// Returns the document as plain text, with no newline added at the end.
pub fn Doc.render(self, width: Int) -> Text {
  var out = ""
  for event in @layout(width) {
    match event {
      :text(content) => out.add(content)
      :new_line(indent) => {
        out.push('\n')
        for _ in 0..indent { out.push(' ') }
      }
      :begin(_) | :end(_) => {}
    }
  }

  out
}
