// The laws of the spaces at the ends of lines. They're about the rendered bytes, and are stated
// without `trimmed`, so that they don't share a mistake in it.

part of proved

// Compared with a layout that has all of its spaces and indentation, lines break in the same
// places, and nothing is gone but spaces from their ends.
pub proof fn only_spaces_at_the_ends_of_lines_are_dropped(doc: Doc<Int>, paper: Paper) {
  spec whole = printed(placed(doc.tokens()), Page {}, paper.width, paper.measure)
  claim if doc.render(paper.width, paper.measure) returns out {
    lacks_only_trailing_spaces(out.bytes, text_of(whole, paper.measure))
  }

  trimming_drops_only_trailing_spaces(whole, paper.measure)
}

spec fn lacks_only_trailing_spaces(part: [u8], whole: [u8]) -> Bool {
  decreases whole.size

  byte = whole.first() else return part.is_empty()
  if byte == ' ' and is_end_of_line(part) { return lacks_only_trailing_spaces(part, whole[1..]) }
  part.size > 0 and part[0] == byte and lacks_only_trailing_spaces(part[1..], whole[1..])
}

spec fn is_end_of_line(rest: [u8]) -> Bool { rest.is_empty() or rest[0] == '\n' }

// In a document with no comments, a line only ends with a space if a line of the user's text does.
pub proof fn no_line_ends_with_a_stray_space(doc: Doc<Int>, paper: Paper) {
  require every token in doc.tokens() { is_tidy_code(token) }
  claim if doc.render(paper.width, paper.measure) returns out { not has_trailing_space(out.bytes) }

  tidy_code_prints_tidy_text(doc.tokens(), Page {}, paper.width, paper.measure)
  trimming_leaves_no_space(
    printed(doc.tokens(), Page {}, paper.width, paper.measure),
    paper.measure,
  )
}

spec fn is_tidy_code(token: Token<Int>) -> Bool {
  match token {
    :text(text) => is_tidy_piece(text)
    :conditional(broken, flat) => is_tidy_piece(broken) and is_tidy_piece(flat)
    :comment(_, _) | :marker(_) | :line(:end_of_code) => false
    else => true
  }
}

// No piece has a newline, since `text` splits at those and `if_broken` refuses them.
spec fn is_tidy_piece(piece: Str) -> Bool {
  not piece.has('\n') and not has_trailing_space(piece.bytes)
}

spec fn has_trailing_space(bytes: [u8]) -> Bool {
  byte = bytes.first() else return false
  (byte == ' ' and is_end_of_line(bytes[1..])) or has_trailing_space(bytes[1..])
}
