// The laws of comments. By `only_whitespace_and_conditional_text_vary`, the events at every width
// are a printing of the same placed tokens. These laws say what those tokens are.

part of proved

// A token that prints, and the annotations around it, innermost first.
spec data Piece { token: Token<Int>, annotations: List<Int> = [] }

// The pieces of tokens that start inside the annotations `open`.
spec fn pieces_of(tokens: [Token<Int>], open: [Int]) -> [Piece] {
  token = tokens.first() else return []
  piece_of(token, open) + pieces_of(tokens[1..], annotations_after(token, open))
}

// The whitespace that layout adds isn't the user's text, so its annotations are left out.
spec fn piece_of(token: Token<Int>, open: [Int]) -> [Piece] {
  match token {
    :text(text) if text.is_empty() => []
    :text(_) | :conditional(_, _) | :comment(_, _) | :marker(_) | :line(:verbatim) => [
      Piece { token, annotations: open },
    ]
    :line(_) => [Piece { token }]
    :begin(_) | :end(_) | :indent(_) | :end_indent | :group | :end_group => []
  }
}

spec fn annotations_after(token: Token<Int>, open: [Int]) -> [Int] {
  if token is :begin(annotation) { return [annotation] + open }
  if token is :end(_) and open.size > 0 { open[1..] } else { open }
}

// Each comment waits for the next break, which becomes a hard line, or else for the end. The first
// follows the code, and each later one has a line of its own.
spec fn in_landing_order(pieces: [Piece], waiting: [Piece]) -> [Piece] {
  piece = pieces.first() else return waiting
  if piece.token is :comment(_, _) {
    before = Piece { token: :line(if waiting.is_empty() { :end_of_code } else { :hard }) }
    in_landing_order(pieces[1..], waiting + [before, piece])
  } else if is_break(piece.token) and not waiting.is_empty() {
    waiting + [Piece { token: :line(:hard) }] + in_landing_order(pieces[1..], [])
  } else {
    [piece] + in_landing_order(pieces[1..], waiting)
  }
}

// The placed tokens, before each comment is spelled out as its marker and words.
spec fn with_comments_moved(tokens: [Token<Int>]) -> [Token<Int>] {
  claim if has_comment(tokens) { identical(placed(tokens), spelled(result)) }

  moved(without_broken_groups(tokens, false, 0), Wait<Int> {})
}

// Every text and comment keeps exactly the annotations that were written around it, in order.
pub proof fn comments_land_at_their_breaks_in_their_own_annotations(doc: Doc<Int>) {
  claim identical(
    pieces_of(with_comments_moved(doc.tokens()), []),
    in_landing_order(pieces_of(doc.tokens(), []), []),
  )

  tree_is_balanced(doc.root.tree.value, [], [])
  dropping_groups_leaves_pieces(doc.tokens(), false, 0, [])
  moving_leaves_pieces(without_broken_groups(doc.tokens(), false, 0), Wait<Int> {})
}

// A comment is the last thing that's printed, or else a hard line comes straight after it.
pub proof fn a_comment_never_swallows_code(doc: Doc<Int>) {
  claim comments_end_lines(pieces_of(with_comments_moved(doc.tokens()), []))

  comments_land_at_their_breaks_in_their_own_annotations(doc)
  landing_ends_lines(pieces_of(doc.tokens(), []), [])
}

spec fn comments_end_lines(pieces: [Piece]) -> Bool {
  every i in 1..pieces.size {
    if pieces[i - 1].token is :comment(_, _) { pieces[i].token is :line(:hard) }
  }
}

// Nor does a comment end early. None of the text that it's spelled out as has a line end in it.
pub proof fn a_comment_never_prints_a_line_end(doc: Doc<Int>, marker: Str, prose: Str) {
  require any token in doc.tokens() { identical(token, :comment(marker, prose)) }
  claim has_only_one_line_text(spelled<Int>([:comment(marker, prose)]))

  words_are_spelled_as_they_are(marker, prose.word_list(), true)
}

spec fn has_only_one_line_text(tokens: [Token<Int>]) -> Bool {
  every token in tokens {
    if token is :text(text) | :marker(text) { is_one_line(text) }
  }
}

// No comment or text is lost or repeated, and neither passes another of its kind.
pub proof fn nothing_is_lost_or_repeated(doc: Doc<Int>) {
  spec written = pieces_of(doc.tokens(), [])
  spec landed = pieces_of(with_comments_moved(doc.tokens()), [])
  claim identical(comments_among(landed), comments_among(written))
  claim identical(text_among(landed), text_among(written))

  comments_land_at_their_breaks_in_their_own_annotations(doc)
  landing_loses_nothing(written, [])
}

spec fn comments_among(pieces: [Piece]) -> [Piece] {
  pieces.filter(piece => piece.token is :comment(_, _))
}

spec fn text_among(pieces: [Piece]) -> [Piece] {
  pieces.filter(piece => piece.token is :text(_) | :conditional(_, _) | :line(:verbatim))
}
