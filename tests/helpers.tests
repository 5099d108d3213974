// Small documents, and ways to look at what they print.

import pretty { Doc, Event, concat, group, line, text }

pub fn shown(parts: [Doc], width: Int = 80) -> Text { concat(parts).render(width) }
pub fn pair(first: Str, second: Str) -> Doc { group(concat([text(first), line(), text(second)])) }

// What an event prints, with an annotation as a tag.
pub fn event_text<A: Owned + Shown>(event: Event<A>) -> Text {
  match event {
    :text(content) => content
    :new_line(indent) => "\n" + " ".repeat(indent)
    :begin(tag) => "<{tag}>"
    :end(tag) => "</{tag}>"
  }
}

pub fn events<A: Owned + Shown>(doc: Doc<A>, width: Int = 80) -> List<Text> {
  doc.layout(width).map(event => event_text(event))
}

pub fn tagged<A: Owned + Shown>(doc: Doc<A>, width: Int) -> Text { events(doc, width).join("") }
