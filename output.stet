// The ways to print a document.

part of pretty

// Callers have no use for this. Stet requires it to be exported, since `Event.output` returns it.
pub type Output<A> = rules.Output<A>

// One piece of output. It's `:text(Str)`, `:new_line(indentation)`, or the `:begin(annotation)` or
// `:end(annotation)` of an annotated part.
pub type Event<A: Owned = ()> = printer.Event<A>

// A document's events at one width. Each is worked out when it's asked for.
pub type Layout<A: Owned = ()> {
  printer: printer.Printer<A>,
  // What was read to find out whether the rest of the current line is blank.
  held: Deque<printer.Draft<A>> = Deque(),
}
  claim every i, draft in @held {
    if draft is :event(:text(_) | :new_line(_)) { i == @held.size - 1 }
  }

// The events that are still to come.
internal spec fn Layout.remaining(self) -> [rules.Output<A>] { rules.trimmed(@unread()) }

spec fn Layout.unread(self) -> [rules.Output<A>] {
  @held.items().map(draft => draft.output()) + @printer.remaining()
}

pub Layout<A: Owned> is Iterator {
  fn next(edit self) -> Event<A>? {
    claim identical(
      (old self).remaining(),
      if result is some(event) { [event.output()] + @remaining() } else { [] },
    )
    claim if result is none { @remaining().is_empty() }

    loop {
      decreases @unread().size
      invariant identical(@remaining(), (old self).remaining())

      spec before = @unread()
      draft = @held.pop_front() else try @printer.next()

      // Without these steps the search is too long for an importer, which has no proofs/found.
      prove identical(before, [draft.output()] + @unread())
      proof first_output_comes_off(draft.output(), @unread())

      // A space or indentation with no text after it would be trailing whitespace.
      match draft {
        :space => if not @rest_is_blank() { return :text(" ") }
        :event(:new_line(indent)) => return :new_line(if @rest_is_blank() { 0 } else { indent })
        :event(event) => return event
      }
    }
  }
}

proof fn first_output_comes_off<A: Owned>(first: rules.Output<A>, rest: [rules.Output<A>]) {
  claim identical(
    rules.trimmed([first] + rest),
    rules.trimmed_output(first, rules.starts_blank(rest)) + rules.trimmed(rest),
  )
}

// Holds the rest of the line up to its next text, or up to its end if it has none. Only the last
// thing that's held can settle that, so a run of spaces is read just once.
fn Layout.rest_is_blank(edit self) -> Bool {
  claim identical(@unread(), (old self).unread()) and result == rules.starts_blank(@unread())

  loop {
    decreases @printer.remaining().size

    proof last_held_settles_it(@held.items(), @printer.remaining())
    match @held.last() {
      some(:event(:text(_))) => return false
      some(:event(:new_line(_))) => return true
      else => @held.push_back(@printer.next() else return true)
    }
  }
}

proof fn last_held_settles_it<A: Owned>(held: [printer.Draft<A>], rest: [rules.Output<A>]) {
  require every i, draft in held {
    if draft is :event(:text(_) | :new_line(_)) { i == held.size - 1 }
  }

  claim rules.starts_blank(held.map(draft => draft.output()) + rest) == match held.last() {
    some(:event(:text(_))) => false
    some(:event(:new_line(_))) => true
    else => rules.starts_blank(rest)
  }

  if not held.is_empty() { last_held_settles_it(held[1..], rest) }
}

// Returns the events to loop over, for output of your own such as colours or HTML.
//
// `measure` gives the width of a text that has no newline, and must not be negative. The default
// counts a terminal's columns. `width` and each `:new_line`'s indentation are in the same units.
pub fn Doc.layout(
  self,
  width: Int,
  take measure: fn(Str) -> Int = unicode.display_width,
) -> Layout<A> {
  claim identical(result.remaining(), rules.layout_of(@tokens(), width, old measure))

  Layout { printer: printer.Printer.new(@root, width, Ruler.new(measure)) }
}

// Returns the document as plain text, with no newline added at the end. Indentation is rounded
// down to whole spaces.
pub fn Doc.render(self, width: Int, take measure: fn(Str) -> Int = unicode.display_width) -> Text {
  spec expected = rules.text_of(rules.layout_of(@tokens(), width, old measure), old measure)
  claim result.bytes == expected

  indent_unit = Ruler.new(measure).indent_unit()
  var out = ""
  for event in @layout(width, measure) {
    decreases _rest.remaining().size
    invariant out.bytes + rules.text_of(_rest.remaining(), old measure) == expected

    write(edit out, event, indent_unit)
  }

  out
}

// An annotation, and the bytes `start..end` of the output that it covers.
pub data Span<A: Owned> { annotation: A, start: Size, end: Size }

// Text and its annotations. The spans are in the order that they begin, outermost first.
pub data Annotated<A: Owned> { text: Text, spans: List<Span<A>> }

// Returns the same text as `render`, along with where each annotation ended up.
pub fn Doc.render_annotated<A: Owned + Copy>(
  self,
  width: Int,
  take measure: fn(Str) -> Int = unicode.display_width,
) -> Annotated<A> {
  spec expected = rules.text_of(rules.layout_of(@tokens(), width, old measure), old measure)
  spec extents = rules.extents_of(rules.layout_of(@tokens(), width, old measure), 0, old measure)
  claim result.text.bytes == expected
  claim result.spans.size == extents.size
  claim every i, span in result.spans { span.starts_as(extents[i]) and span.end == extents[i].end }

  indent_unit = Ruler.new(measure).indent_unit()
  var out = "", spans = List<Span<A>>(), open_spans = List<Int>()
  for event in @layout(width, measure) {
    decreases _rest.remaining().size
    invariant out.bytes + rules.text_of(_rest.remaining(), old measure) == expected
    invariant spans.size <= extents.size
    invariant identical(
      extents[spans.size..],
      rules.extents_of(_rest.remaining(), out.size, old measure),
    )
    invariant every i, span in spans {
      span.starts_as(extents[i]) and (span.end == extents[i].end or open_spans.has(i))
    }

    invariant every at, i in open_spans {
      0 <= i < spans.size
        and extents[i].end
          == out.size + rules.size_inside(_rest.remaining(), open_spans.size - at, old measure)
    }

    write(edit out, event, indent_unit)
    if event is :begin(annotation) {
      open_spans.push(spans.size)
      spans.push(Span { annotation, start: out.size, end: out.size })
    } else if event is :end(_) {
      spans[open_spans.pop() else panic("an annotation ended twice")].end = out.size
    }
  }

  if not open_spans.is_empty() { panic("an annotation never ended") }
  Annotated { text: out, spans }
}

spec fn Span.starts_as(self, extent: rules.Extent<A>) -> Bool {
  identical(@annotation, extent.annotation) and @start == extent.start
}

// Returns the spans that cover the byte at `offset`, outermost first, as for a click on it.
pub fn Annotated.spans_at<A: Owned + Copy>(self, offset: Int) -> List<Span<A>> {
  @spans.filter(span => span.start <= offset < span.end)
}

fn write<A: Owned>(edit out: Text, event: Event<A>, indent_unit: Int) {
  require indent_unit > 0
  claim out.bytes == (old out).bytes + rules.bytes_of(event.output(), indent_unit)

  match event {
    :text(content) => out.add(content)
    :new_line(indent) => {
      out.push('\n')
      for _ in 0..indent / indent_unit { out.push(' ') }
    }
    :begin(_) | :end(_) => {}
  }
}
