// Prints one expression at three widths in colour, and then finds the terms under a click.

import pretty { Doc, annotate, comma_list, concat, fill, hang, text }

type Term = number(Int) | name(Text) | sum(List<Term>) | call(Text, List<Term>)

table Kind | colour: Int | title: Str {
  number   | 36          | "the number"
  name     | 33          | "the name"
  sum      | 39          | "the sum"
  call     | 39          | "the call"
}

fn doc_of(term: Term) -> Doc<Kind> {
  // allow(deep-input): The only term is the one in main.
  claim terminates

  match term {
    :number(value) => annotate(:number, text("{value}"))
    :name(name) => annotate(:name, text(name))
    :sum(terms) => {
      var parts = List<Doc<Kind>>()
      for at, inner in terms {
        parts.push(concat([text(if at > 0 { "+ " } else { "" }), doc_of(inner)]))
      }

      annotate(:sum, hang(2, fill(parts)))
    }
    :call(name, terms) => {
      arguments = comma_list("(", terms.map(inner => doc_of(inner)), ")", trailing_comma: true)
      annotate(:call, concat([annotate(:name, text(name)), arguments]))
    }
  }
}

// A terminal's colours don't nest, so the end of an annotation restores the one around it.
fn coloured(doc: Doc<Kind>, width: Int) -> Text {
  var out = "", kinds = List<Kind>()
  for event in doc.layout(width) {
    match event {
      :text(content) => out.add(content)
      :new_line(indent) => out.add("\n" + " ".repeat(indent))
      :begin(kind) => {
        kinds.push(kind)
        out.add("\u{1b}[{kind.colour}m")
      }
      :end(_) => {
        _ = kinds.pop()
        out.add("\u{1b}[{kinds.last()?.colour else 0}m")
      }
    }
  }

  out
}

fn main() {
  total = Term.sum([:name("price"), :name("shipping"), :call("tax", [:name("price"), :number(20)])])
  doc = doc_of(:call("clamp", [total, :number(0), :number(9999)]))
  for width in [60, 40, 20] {
    Console.print("-".repeat(width))
    Console.print(coloured(doc, width))
  }

  shown = doc.render_annotated(60)
  Console.print("\nA click on byte 36 of the widest layout is inside:")
  for span in shown.spans_at(36) {
    Console.print("  {span.annotation.title} {shown.text[span.start..span.end]}")
  }
}
