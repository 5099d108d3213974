// The inductions behind laws/comments.stet.

part of proved

// The first `depth` of a wait's annotations, innermost first.
spec fn outermost(open: [read Int], depth: Int) -> [Int] {
  if 0 < depth <= open.size { [open[depth - 1]] + outermost(open, depth - 1) } else { [] }
}

proof fn outermost_stay(open: [read Int], other: [read Int], depth: Int) {
  decreases depth
  claim if 0 <= depth <= min(open.size, other.size) and identical(open[..depth], other[..depth]) {
    outermost(open, depth) == outermost(other, depth)
  }

  if depth > 0 { outermost_stay(open, other, depth - 1) }
}

// Whether the tokens lead, properly nested, from inside the annotations `from` to inside `to`.
spec fn leads(tokens: [Token<Int>], from: [Int], to: [Int]) -> Bool {
  token = tokens.first() else return from == to
  (if token is :end(annotation) { from.size > 0 and from[0] == annotation })
    and leads(tokens[1..], annotations_after(token, from), to)
}

proof fn pieces_split(
  first: [Token<Int>],
  second: [Token<Int>],
  from: [Int],
  middle: [Int],
  to: [Int],
) {
  require leads(first, from, middle)
  claim leads(first + second, from, to) == leads(second, middle, to)
  claim are_balanced(first + second, from) == are_balanced(second, middle)
  claim identical(
    pieces_of(first + second, from),
    pieces_of(first, from) + pieces_of(second, middle),
  )

  if first.first() is some(token) {
    pieces_split(first[1..], second, annotations_after(token, from), middle, to)
  }
}

proof fn crossing_leads(open: [read Int], from: Int, to: Int, rest: [Token<Int>], last: [Int]) {
  require 0 <= from <= open.size, 0 <= to <= open.size
  decreases max(to - from, from - to)

  spec tokens = crossing(open, from, to) + rest
  claim leads(tokens, outermost(open, from), last) == leads(rest, outermost(open, to), last)
  claim identical(pieces_of(tokens, outermost(open, from)), pieces_of(rest, outermost(open, to)))

  if from < to { crossing_leads(open, from + 1, to, rest, last) }
  if to < from { crossing_leads(open, from - 1, to, rest, last) }
}

spec fn around_walk(wait: Wait<Int>) -> [Int] { outermost(wait.open, wait.open.size) }
spec fn around_code(wait: Wait<Int>) -> [Int] { outermost(wait.open, wait.shown_depth) }
spec fn before_held(wait: Wait<Int>) -> [Int] { outermost(wait.open, wait.shared_depth) }
spec fn after_held(wait: Wait<Int>) -> [Int] { outermost(wait.open, wait.held_depth) }

spec fn has_true_depths(wait: Wait<Int>) -> Bool {
  0 <= wait.shown_depth <= wait.open.size
    and if not wait.held.is_empty() {
      0 <= wait.shared_depth <= wait.held_depth <= wait.open.size
        and leads(wait.held, before_held(wait), after_held(wait))
    }
}

spec fn waiting_pieces(wait: Wait<Int>) -> [Piece] {
  if wait.held.is_empty() { return [] }
  [Piece { token: :line(:end_of_code) }] + pieces_of(wait.held, before_held(wait))
}

proof fn landing_leads(wait: Wait<Int>) {
  require has_true_depths(wait) and not wait.held.is_empty()
  claim leads(landing(wait), around_code(wait), around_walk(wait))
  claim identical(pieces_of(landing(wait), around_code(wait)), waiting_pieces(wait))

  spec closing: [Token<Int>] = crossing(wait.open, wait.held_depth, wait.open.size) + [:end_indent]
  spec rest: [Token<Int>] = [:line(:end_of_code), :indent(:to_column)] + (wait.held + closing)
  crossing_leads(wait.open, wait.held_depth, wait.open.size, [:end_indent], around_walk(wait))
  pieces_split(wait.held, closing, before_held(wait), after_held(wait), around_walk(wait))
  crossing_leads(wait.open, wait.shown_depth, wait.shared_depth, rest, around_walk(wait))
}

// Whether moving one token releases the pieces `shown`, and leaves those in `waiting`.
spec fn moves_as(token: Token<Int>, wait: Wait<Int>, shown: [Piece], waiting: [Piece]) -> Bool {
  after = wait_after(token, wait)
  has_true_depths(after)
    and around_walk(after) == annotations_after(token, around_walk(wait))
    and leads(released(token, wait), around_code(wait), around_code(after))
    and identical(pieces_of(released(token, wait), around_code(wait)), shown)
    and identical(waiting_pieces(after), waiting)
}

proof fn moving_a_beginning(token: Token<Int>, wait: Wait<Int>) {
  require has_true_depths(wait) and token is :begin(_)
  claim moves_as(token, wait, [], waiting_pieces(wait))

  spec open = wait_after(token, wait).open
  outermost_stay(wait.open, open, wait.open.size)
  outermost_stay(wait.open, open, wait.shown_depth)
  outermost_stay(wait.open, open, wait.shared_depth)
  outermost_stay(wait.open, open, wait.held_depth)
}

proof fn moving_an_end(token: Token<Int>, wait: Wait<Int>) {
  require has_true_depths(wait) and wait.open.size > 0
  require identical(token, :end(wait.open[wait.open.size - 1]))
  claim moves_as(token, wait, [], waiting_pieces(wait))

  spec after = wait_after(token, wait)
  outermost_stay(wait.open, after.open, after.open.size)
  outermost_stay(wait.open, after.open, after.shown_depth)
  outermost_stay(wait.open, after.open, after.shared_depth)
  outermost_stay(wait.open, after.open, after.held_depth)
  crossing_leads(wait.open, wait.shown_depth, wait.open.size, [token], around_walk(after))
  if covers_comment(wait) {
    pieces_split(wait.held, [token], before_held(wait), after_held(wait), around_walk(after))
  }
}

proof fn moving_a_comment(token: Token<Int>, wait: Wait<Int>) {
  require has_true_depths(wait) and token is :comment(_, _)

  spec before = Piece { token: :line(if wait.held.is_empty() { :end_of_code } else { :hard }) }
  claim moves_as(
    token,
    wait,
    [],
    waiting_pieces(wait) + [before] + piece_of(token, around_walk(wait)),
  )

  if not wait.held.is_empty() {
    spec added: [Token<Int>] =
      [:line(:hard)] + (crossing(wait.open, wait.held_depth, wait.open.size) + [token])
    crossing_leads(wait.open, wait.held_depth, wait.open.size, [token], around_walk(wait))
    pieces_split(wait.held, added, before_held(wait), after_held(wait), around_walk(wait))
  }
}

proof fn moving_code(token: Token<Int>, wait: Wait<Int>) {
  require has_true_depths(wait) and token is not :comment(_, _) | :begin(_) | :end(_)
  claim if is_break(token) and not wait.held.is_empty() {
    moves_as(token, wait, waiting_pieces(wait) + [Piece { token: :line(:hard) }], [])
  } else {
    moves_as(token, wait, piece_of(token, around_walk(wait)), waiting_pieces(wait))
  }

  if is_break(token) and not wait.held.is_empty() {
    landing_leads(wait)
    pieces_split(
      landing(wait),
      [:line(:hard)],
      around_code(wait),
      around_walk(wait),
      around_walk(wait),
    )
  } else {
    crossing_leads(wait.open, wait.shown_depth, wait.open.size, [token], around_walk(wait))
  }
}

proof fn moving_leaves_pieces(tokens: [Token<Int>], wait: Wait<Int>) {
  require has_true_depths(wait) and are_balanced(tokens, around_walk(wait))
  claim are_balanced(moved(tokens, wait), around_code(wait))
  claim identical(
    pieces_of(moved(tokens, wait), around_code(wait)),
    in_landing_order(pieces_of(tokens, around_walk(wait)), waiting_pieces(wait)),
  )

  if tokens.first() is some(token) {
    match token {
      :begin(_) => moving_a_beginning(token, wait)
      :end(_) => moving_an_end(token, wait)
      :comment(_, _) => moving_a_comment(token, wait)
      else => moving_code(token, wait)
    }

    after = wait_after(token, wait)
    pieces_split(
      released(token, wait),
      moved(tokens[1..], after),
      around_code(wait),
      around_code(after),
      [],
    )
    moving_leaves_pieces(tokens[1..], after)
  } else if not wait.held.is_empty() {
    landing_leads(wait)
    pieces_split(landing(wait), [], around_code(wait), [], [])
  }
}

proof fn dropping_groups_leaves_pieces(
  tokens: [Token<Int>],
  is_waiting: Bool,
  depth: Int,
  open: [Int],
) {
  claim are_balanced(without_broken_groups(tokens, is_waiting, depth), open)
    == are_balanced(tokens, open)
  claim identical(
    pieces_of(without_broken_groups(tokens, is_waiting, depth), open),
    pieces_of(tokens, open),
  )

  if tokens.first() is some(token) {
    dropping_groups_leaves_pieces(
      tokens[1..],
      waits_after(token, is_waiting),
      depth,
      annotations_after(token, open),
    )
    if token is :group {
      dropping_groups_leaves_pieces(tokens[1..], is_waiting, depth + 1, open)
    }

    if token is :end_group {
      dropping_groups_leaves_pieces(tokens[1..], is_waiting, depth - 1, open)
    }
  }
}

proof fn spelling_keeps_balance(tokens: [Token<Int>], open: [Int]) {
  claim are_balanced(spelled(tokens), open) == are_balanced(tokens, open)

  if tokens.first() is some(token) {
    spelling_keeps_balance(tokens[1..], annotations_after(token, open))
    if token is :comment(marker, prose) {
      words_are_balanced(marker, prose.word_list(), true, spelled(tokens[1..]), open)
    }
  }
}

proof fn words_are_balanced(
  marker: Str,
  words: [List<u8>],
  is_first: Bool,
  rest: [Token<Int>],
  open: [Int],
) {
  claim are_balanced(spelled_words<Int>(marker, words, is_first) + rest, open)
    == are_balanced(rest, open)

  if not words.is_empty() { words_are_balanced(marker, words[1..], false, rest, open) }
}

proof fn placing_keeps_balance(tokens: [Token<Int>]) {
  require are_balanced(tokens, [])
  claim are_balanced(placed(tokens), [])

  dropping_groups_leaves_pieces(tokens, false, 0, [])
  moving_leaves_pieces(without_broken_groups(tokens, false, 0), Wait<Int> {})
  spelling_keeps_balance(with_comments_moved(tokens), [])
}

proof fn landing_ends_lines(pieces: [Piece], waiting: [Piece]) {
  require comments_end_lines(waiting)
  claim comments_end_lines(in_landing_order(pieces, waiting))

  if pieces.first() is some(piece) {
    landing_ends_lines(pieces[1..], waiting_after(piece, waiting))
  }
}

proof fn landing_loses_nothing(pieces: [Piece], waiting: [Piece]) {
  require text_among(waiting).is_empty()

  spec landed = in_landing_order(pieces, waiting)
  claim identical(comments_among(landed), comments_among(waiting) + comments_among(pieces))
  claim identical(text_among(landed), text_among(pieces))

  if pieces.first() is some(piece) {
    landing_loses_nothing(pieces[1..], waiting_after(piece, waiting))
  }
}

spec fn waiting_after(piece: Piece, waiting: [Piece]) -> [Piece] {
  if is_break(piece.token) { return [] }
  if piece.token is not :comment(_, _) { return waiting }
  waiting + [Piece { token: :line(if waiting.is_empty() { :end_of_code } else { :hard }) }, piece]
}

proof fn words_are_spelled_as_they_are(marker: Str, words: [List<u8>], is_first: Bool) {
  require is_one_line(marker), every word in words { is_one_line(word) }
  claim has_only_one_line_text(spelled_words<Int>(marker, words, is_first))

  if not words.is_empty() { words_are_spelled_as_they_are(marker, words[1..], false) }
}
