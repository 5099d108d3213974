// The ways to print a document.

part of pretty

// Returns the document as plain text, with no newline added at the end.
pub fn Doc.render(self, width: Int) -> Text {
  var out = "", events = printer.Printer.new(@tree.value, width)
  while events.next() is some(event) {
    match event {
      :text(content) => out.add(content)
      :new_line(indent) => {
        out.push('\n')
        for _ in 0..indent { out.push(' ') }
      }
    }
  }

  out
}
