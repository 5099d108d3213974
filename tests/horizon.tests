// Checks on generated documents that a decision looks no further than the end of the current line.
//
// A group's horizon is the first token that settles whether it fits: a place where its line could
// end within the width, or the text by which every way of going on has overflowed. Each text is
// given a number, and a measure that panics at any number past the horizon shows what's been read.

import pretty { Doc }
import random
import unicode
import ./shapes { Shape, Width, busy_shape, doc_of, is_comment, with_comments }

// A text has its widths when broken and when flat, and a line has its width when flat.
type Token =
  | text(Int, Int)
  | line(Int)
  | hard_line
  | newline_in_text
  | comment
  | nest(Int)
  | align
  | end_indent
  | group
  | end_group

// Adds the shape's tokens to the list, and returns its document with each text as "position:word".
fn numbered(shape: Shape, edit tokens: List<Token>) -> Doc<Int> {
  match shape {
    :word(word) => {
      var lines = List<Text>()
      for piece in word.text.split('\n') {
        if not lines.is_empty() { tokens.push(:newline_in_text) }
        lines.push("{tokens.size}:{piece}")
        tokens.push(:text(columns(piece), columns(piece)))
      }

      pretty.text(lines.join("\n"))
    }
    :if_broken(broken, flat) => {
      at = tokens.size
      tokens.push(:text(columns(broken.text), columns(flat.text)))
      pretty.if_broken("{at}:{broken.text}", "{at}:{flat.text}")
    }
    :line => {
      tokens.push(if is_waiting(tokens) { :hard_line } else { :line(1) })
      pretty.line()
    }
    :soft_line => {
      tokens.push(if is_waiting(tokens) { :hard_line } else { :line(0) })
      pretty.soft_line()
    }
    :hard_line => {
      tokens.push(:hard_line)
      pretty.hard_line()
    }
    :comment(_) | :wrapped_comment(_) => {
      if is_comment(shape) { tokens.push(:comment) }
      doc_of(shape)
    }
    :concat(parts) => pretty.concat(parts.map(part => numbered(part, edit tokens)))
    :nest(spaces, inner) =>
      pretty.nest(spaces, between(:nest(spaces), inner, :end_indent, edit tokens))
    :align(inner) => pretty.align(between(:align, inner, :end_indent, edit tokens))
    :group(inner) => pretty.group(between(:group, inner, :end_group, edit tokens))
    :annotate(label, inner) => pretty.annotate(label, numbered(inner, edit tokens))
  }
}

fn is_waiting(tokens: [Token]) -> Bool {
  tokens.last_where(token => token is :comment | :line(_) | :hard_line) is some(:comment)
}

fn between(first: Token, inner: Shape, last: Token, edit tokens: List<Token>) -> Doc<Int> {
  tokens.push(first)
  doc = numbered(inner, edit tokens)
  tokens.push(last)
  doc
}

fn columns(text: Str) -> Int { unicode.display_width(text) }
fn position_of(content: Str) -> Int? { content.cut(':').0.to_int() }

fn columns_up_to(content: Str, horizon: Int) -> Int {
  if position_of(content) is some(at) and at > horizon {
    panic("read token {at}, when nothing past {horizon} was needed")
  }

  columns(content.cut(':').1 else content)
}

// One way of going on along a line.
data Way { flat_depth: Int, column: Int }
data Decision { fits: Bool, horizon: Int }

// Follows every way at once, from a group that's printed flat.
fn decide(tokens: [Token], group: Int, column: Int, width: Int) -> Decision {
  var ways: List<Way> = [Way { flat_depth: 1, column }]
  for at in group + 1..tokens.size {
    ways.retain(way => way.column <= width)
    if ways.is_empty() { return Decision { fits: false, horizon: at - 1 } }
    if tokens[at] is :line(_) | :hard_line | :newline_in_text
        and ways.any(way => way.flat_depth == 0) {
      return Decision { fits: true, horizon: at }
    }

    var next = List<Way>()
    for way in ways {
      for after in ways_past(tokens[at], way) { next.push_unique(after) }
    }

    ways = next
  }

  Decision { fits: ways.any(way => way.column <= width), horizon: tokens.size }
}

fn ways_past(token: Token, way: Way) -> List<Way> {
  is_flat = way.flat_depth > 0
  deeper = Way { ..way, flat_depth: way.flat_depth + 1 }
  match token {
    :text(broken, flat) => [Way { ..way, column: way.column + if is_flat { flat } else { broken } }]
    :line(flat) => [Way { ..way, column: way.column + flat }]
    :hard_line | :newline_in_text => []
    :group => if is_flat { [deeper] } else { [deeper, way] }
    :end_group => [Way { ..way, flat_depth: max(way.flat_depth - 1, 0) }]
    :comment | :nest(_) | :align | :end_indent => [way]
  }
}

// Each text's position, and the furthest horizon of any decision that comes before it.
fn horizons(tokens: [Token], width: Int) -> List<(Int, Int)> {
  var found = List<(Int, Int)>(), horizon = 0, column = 0, flat_depth = 0, indents: List<Int> = [0]
  for at, token in tokens {
    indent = indents[indents.size - 1]
    match token {
      :text(broken, flat) => {
        found.push((at, max(at, horizon)))
        column += if flat_depth > 0 { flat } else { broken }
      }
      :line(flat) if flat_depth > 0 => column += flat
      :line(_) | :hard_line => column = max(indent, 0)
      :newline_in_text => column = 0
      :comment => {}
      :nest(spaces) => indents.push(indent + spaces)
      :align => indents.push(column)
      :end_indent => _ = indents.pop()
      :group if flat_depth > 0 => flat_depth += 1
      :group => {
        decision = decide(tokens, at, column, width)
        horizon = max(horizon, decision.horizon)
        flat_depth = Int(decision.fits)
      }
      :end_group => flat_depth = max(flat_depth - 1, 0)
    }
  }

  found
}

fn reads_no_further_than_it_must(shape: Shape, width: Int) -> Bool {
  var tokens = List<Token>()
  doc = numbered(shape, edit tokens)
  horizons(tokens, width).all(((at, horizon)) => {
    doc.layout(width, columns_up_to(_, horizon))
      .any(event => event is :text(content) and position_of(content) == at)
  })
}

test "a generated document is read no further than its horizons" (shape: Shape, width: Width) {
  expect reads_no_further_than_it_must(shape, width)
}

test "a busy document is read no further than its horizons" (seed: u32, width: Width) {
  var rng = random.new(seed)
  expect reads_no_further_than_it_must(busy_shape(edit rng), width)
}

test "comments don't make it read past its horizons" (seed: u32, width: Width) {
  var rng = random.new(seed)
  expect reads_no_further_than_it_must(with_comments(busy_shape(edit rng), edit rng), width)
}
