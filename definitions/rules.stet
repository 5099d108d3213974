// The rules of layout, stated plainly over a list of tokens. None of this runs. The printer and its
// lookahead are proved to agree with it.

import ../engine/tree { Token }
import ./placing { placed }

// An event, with no limit on its indentation, or a flat line's space that has yet to be `trimmed`.
pub spec type Output<A: Owned> = text(Str) | space | new_line(Int) | begin(read A) | end(read A)

// The state of the page between two tokens.
pub spec data Page {
  column: Int = 0,
  has_text_or_space: Bool = false,
  indent: Int = 0,
  outer_indents: List<Int> = [],
  flat_depth: Int = 0,
}

// What `text` is given becomes its lines, with a forced and unindented break between them.
pub spec fn tokens_of_text<A: Owned>(content: Str) -> [Token<A>] {
  decreases content.size

  at = content.bytes.find('\n') else return [:text(content)]
  [:text(content[..at]), :line(:verbatim)] + tokens_of_text<A>(content[at + 1..])
}

// The package panics if a measure is negative, so the `max` only gives this a value everywhere.
pub spec fn text_width(text: Str, measure: fn(Str) -> Int) -> Int {
  if text.is_empty() { 0 } else { max(measure(text), 0) }
}

// The width of what a token prints in a flat group, or in a broken one. A comment's space and
// its repeated markers don't count.
pub spec fn token_width<A: Owned>(token: Token<A>, is_flat: Bool, measure: fn(Str) -> Int) -> Int {
  claim result >= 0

  match token {
    :text(text) => text_width(text, measure)
    // With the `if` inside one call, Stet fails any importer that has a claim of its own.
    :conditional(broken, flat) => if is_flat {
      text_width(flat, measure)
    } else {
      text_width(broken, measure)
    }
    :line(:space) => if is_flat { text_width(" ", measure) } else { 0 }
    else => 0
  }
}

// The fewest columns in which the current line can end, when the tokens start inside `flat_depth`
// flat groups. A group that hasn't begun may be flat or broken.
pub spec fn columns_needed<A: Owned>(
  tokens: [Token<A>],
  flat_depth: Int,
  measure: fn(Str) -> Int,
) -> Int {
  claim result >= 0

  token = tokens.first() else return 0
  rest = tokens[1..]
  is_flat = flat_depth > 0
  match token {
    :line(_) if not is_flat => 0
    :group if is_flat => columns_needed(rest, flat_depth + 1, measure)
    :group => min(columns_needed(rest, 1, measure), columns_needed(rest, 0, measure))
    :end_group if is_flat => columns_needed(rest, flat_depth - 1, measure)
    else => token_width(token, is_flat, measure) + columns_needed(rest, flat_depth, measure)
  }
}

// The whole layout of a document's tokens.
pub spec fn layout_of<A: Owned>(
  tokens: [Token<A>],
  width: Int,
  measure: fn(Str) -> Int,
) -> [Output<A>] {
  trimmed(printed(placed(tokens), Page {}, width, measure))
}

// A group is flat if it's inside a flat one, or if the line can then end within the width.
pub spec fn is_flat_at<A: Owned>(
  tokens: [Token<A>],
  page: Page,
  width: Int,
  measure: fn(Str) -> Int,
) -> Bool {
  page.flat_depth > 0
    or (tokens.first() is some(:group)
      and page.column + columns_needed(tokens[1..], 1, measure) <= width)
}

pub spec fn printed<A: Owned>(
  tokens: [Token<A>],
  page: Page,
  width: Int,
  measure: fn(Str) -> Int,
) -> [Output<A>] {
  token = tokens.first() else return []
  is_flat = is_flat_at(tokens, page, width, measure)
  output_of(token, is_flat, page)
    + printed(tokens[1..], page_after(token, is_flat, page, measure), width, measure)
}

pub spec fn output_of<A: Owned>(token: Token<A>, is_flat: Bool, page: Page) -> [Output<A>] {
  match token {
    :text(text) => text_output(text)
    :conditional(broken, flat) => text_output(if is_flat { flat } else { broken })
    :marker(marker) => if is_flat { [] } else { text_output(marker) }
    :line(:space) if is_flat => [:space]
    :line(:soft) if is_flat => []
    :line(:end_of_code) => if page.has_text_or_space { [:text(" ")] } else { [] }
    :line(:verbatim) => [:new_line(0)]
    :line(_) => [:new_line(max(page.indent, 0))]
    :begin(annotation) => [:begin(annotation)]
    :end(annotation) => [:end(annotation)]
    :comment(_, _) | :indent(_) | :end_indent | :group | :end_group => []
  }
}

pub spec fn text_output<A: Owned>(text: Str) -> [Output<A>] {
  if text.is_empty() { [] } else { [:text(text)] }
}

pub spec fn page_after<A: Owned>(
  token: Token<A>,
  is_flat: Bool,
  page: Page,
  measure: fn(Str) -> Int,
) -> Page {
  outer = page.outer_indents
  match token {
    :group if is_flat => Page { ..page, flat_depth: page.flat_depth + 1 }
    :end_group if is_flat => Page { ..page, flat_depth: page.flat_depth - 1 }
    :indent(:by(spaces)) => Page {
      ..page,
      indent: page.indent + spaces * max(text_width(" ", measure), 1),
      outer_indents: outer + [page.indent],
    }
    :indent(:to_column) => Page {
      ..page,
      indent: page.column,
      outer_indents: outer + [page.indent],
    }
    :end_indent if outer.size > 0 => Page {
      ..page,
      indent: outer[outer.size - 1],
      outer_indents: outer[..outer.size - 1],
    }
    else => match output_of(token, is_flat, page).first() {
      some(:new_line(indent)) => Page { ..page, column: indent, has_text_or_space: false }
      some(:text(text)) => Page {
        ..page,
        column: page.column + text_width(text, measure),
        has_text_or_space: true,
      }
      some(:space) => Page {
        ..page,
        column: page.column + text_width(" ", measure),
        has_text_or_space: true,
      }
      else => page
    }
  }
}

// Drops the indentation and the flat lines' spaces that have no text after them on their line.
// The user's own text is never trimmed, since its spaces may be part of a string literal.
pub spec fn trimmed<A: Owned>(outputs: [Output<A>]) -> [Output<A>] {
  claim starts_blank(result) == starts_blank(outputs)

  output = outputs.first() else return []
  trimmed_output(output, starts_blank(outputs[1..])) + trimmed(outputs[1..])
}

pub spec fn trimmed_output<A: Owned>(output: Output<A>, rest_is_blank: Bool) -> [Output<A>] {
  match output {
    :space => if rest_is_blank { [] } else { [:text(" ")] }
    :new_line(_) if rest_is_blank => [:new_line(0)]
    else => [output]
  }
}

pub spec fn starts_blank<A: Owned>(outputs: [Output<A>]) -> Bool {
  output = outputs.first() else return true
  match output {
    :text(_) => false
    :new_line(_) => true
    :space | :begin(_) | :end(_) => starts_blank(outputs[1..])
  }
}

// A layout as plain text.
pub spec fn text_of<A: Owned>(outputs: [Output<A>], measure: fn(Str) -> Int) -> [u8] {
  output = outputs.first() else return []
  bytes_of(output, max(text_width(" ", measure), 1)) + text_of(outputs[1..], measure)
}

pub spec fn bytes_of<A: Owned>(output: Output<A>, indent_unit: Int) -> [u8] {
  require indent_unit > 0

  match output {
    :text(text) => text.bytes
    :space => [' ']
    :new_line(indent) => ['\n'] + repeated_byte(' ', max(indent / indent_unit, 0))
    :begin(_) | :end(_) => []
  }
}

// An annotation, and where it starts and ends among the bytes of `text_of`.
pub spec data Extent<A: Owned> { annotation: read A, start: Int, end: Int }

// The annotations of a layout that starts at the byte `offset`, in the order that they begin.
pub spec fn extents_of<A: Owned>(
  outputs: [Output<A>],
  offset: Int,
  measure: fn(Str) -> Int,
) -> [Extent<A>] {
  output = outputs.first() else return []
  later = extents_of(outputs[1..], offset + size_of(output, measure), measure)
  :begin(annotation) = output else return later
  [Extent { annotation, start: offset, end: offset + size_inside(outputs[1..], 1, measure) }]
    + later
}

// How many bytes are printed before the `depth` innermost annotations have ended.
pub spec fn size_inside<A: Owned>(
  outputs: [Output<A>],
  depth: Int,
  measure: fn(Str) -> Int,
) -> Int {
  if depth <= 0 or outputs.is_empty() { return 0 }
  match outputs[0] {
    :begin(_) => size_inside(outputs[1..], depth + 1, measure)
    :end(_) => size_inside(outputs[1..], depth - 1, measure)
    :text(_) | :space | :new_line(_) =>
      size_of(outputs[0], measure) + size_inside(outputs[1..], depth, measure)
  }
}

pub spec fn size_of<A: Owned>(output: Output<A>, measure: fn(Str) -> Int) -> Int {
  bytes_of(output, max(text_width(" ", measure), 1)).size
}
