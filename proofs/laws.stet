// The inductions behind proved.stet.

part of proved

proof fn printing_follows_tokens(
  tokens: [Token<Int>],
  page: Page,
  width: Int,
  measure: fn(Str) -> Int,
) {
  require not has_comment(tokens)
  claim is_a_printing(trimmed(printed(tokens, page, width, measure)), tokens)

  if tokens.first() is some(token) {
    after = page_after(token, is_flat_at(tokens, page, width, measure), page, measure)
    printing_follows_tokens(tokens[1..], after, width, measure)
  }
}

proof fn printing_spells_text(content: Str, outputs: [Output<Int>], measure: fn(Str) -> Int) {
  require is_a_printing(outputs, tokens_of_text<Int>(content))
  decreases content.size
  claim text_of(outputs, measure) == content.bytes
  claim every output in outputs {
    if output is :text(piece) { not piece.has('\n') }
  }

  if content.bytes.find('\n') is some(at) {
    spec rest = tokens_of_text<Int>(content[at + 1..])
    if is_a_printing(outputs, [:line(:verbatim)] + rest) and at == 0 {
      printing_spells_text(content[at + 1..], outputs[1..], measure)
    } else {
      printing_spells_text(content[at + 1..], outputs[2..], measure)
    }
  }
}

// `are_nested`, for tokens.
spec fn are_balanced(tokens: [Token<Int>], open: [Int]) -> Bool {
  token = tokens.first() else return open.is_empty()
  match token {
    :begin(annotation) => are_balanced(tokens[1..], [annotation] + open)
    :end(annotation) =>
      open.size > 0 and open[0] == annotation and are_balanced(tokens[1..], open[1..])
    else => are_balanced(tokens[1..], open)
  }
}

proof fn tree_is_balanced(tree: Tree<Int>, rest: [Token<Int>], open: [Int]) {
  claim are_balanced(tokens_of(tree) + rest, open) == are_balanced(rest, open)

  if tree is :sequence(trees) { trees_are_balanced(trees, rest, open) }
  if tree is :indented(_, inner) { tree_is_balanced(inner.value, [:end_indent] + rest, open) }
  if tree is :group(_, inner) { tree_is_balanced(inner.value, [:end_group] + rest, open) }
  if tree is :annotated(annotation, inner) {
    tree_is_balanced(inner.value, [:end(annotation)] + rest, [annotation] + open)
  }
}

proof fn trees_are_balanced(trees: [Frozen<Tree<Int>>], rest: [Token<Int>], open: [Int]) {
  claim are_balanced(tokens_of_all(trees) + rest, open) == are_balanced(rest, open)

  if not trees.is_empty() {
    tree_is_balanced(trees[0].value, tokens_of_all(trees[1..]) + rest, open)
    trees_are_balanced(trees[1..], rest, open)
  }
}

proof fn printing_keeps_nesting(outputs: [Output<Int>], tokens: [Token<Int>], open: [Int]) {
  decreases tokens.size
  claim if is_a_printing(outputs, tokens) and are_balanced(tokens, open) {
    are_nested(outputs, open)
  }

  if tokens.first() is some(token) {
    printing_keeps_nesting(outputs, tokens[1..], open)
    if not outputs.is_empty() {
      printing_keeps_nesting(outputs[1..], tokens[1..], open)
      if token is :begin(annotation) {
        printing_keeps_nesting(outputs[1..], tokens[1..], [annotation] + open)
      }

      if not open.is_empty() { printing_keeps_nesting(outputs[1..], tokens[1..], open[1..]) }
    }
  }
}

proof fn text_splits(first: [Output<Int>], second: [Output<Int>], measure: fn(Str) -> Int) {
  claim text_of(first + second, measure) == text_of(first, measure) + text_of(second, measure)

  if not first.is_empty() { text_splits(first[1..], second, measure) }
}

proof fn extents_after(
  before: [Output<Int>],
  rest: [Output<Int>],
  offset: Int,
  measure: fn(Str) -> Int,
) {
  spec skipped = before.count(output => output is :begin(_))
  spec whole = extents_of(before + rest, offset, measure)
  claim skipped <= whole.size
    and identical(
      whole[skipped..],
      extents_of(rest, offset + text_of(before, measure).size, measure),
    )

  if before.first() is some(output) {
    extents_after(before[1..], rest, offset + size_of(output, measure), measure)
  }
}

proof fn size_of_nested(
  inside: [Output<Int>],
  open: [Int],
  rest: [Output<Int>],
  measure: fn(Str) -> Int,
) {
  require are_nested(inside, open)
  claim size_inside(inside + rest, open.size + 1, measure)
    == text_of(inside, measure).size + size_inside(rest, 1, measure)

  if inside.first() is some(output) {
    match output {
      :begin(annotation) => size_of_nested(inside[1..], [annotation] + open, rest, measure)
      :end(_) => size_of_nested(inside[1..], open[1..], rest, measure)
      :text(_) | :space | :new_line(_) => size_of_nested(inside[1..], open, rest, measure)
    }
  }
}

proof fn a_line_that_can_fit_does(
  tokens: [Token<Int>],
  page: Page,
  width: Int,
  measure: fn(Str) -> Int,
) {
  require page.flat_depth >= 0
  require page.column + columns_needed(tokens, page.flat_depth, measure) <= width
  claim page.column + first_line_width(printed_code(tokens, page, width, measure), measure) <= width

  if tokens.first() is some(token) {
    is_flat = is_flat_at(tokens, page, width, measure)
    if output_of(token, is_flat, page).first() is not some(:new_line(_))
        and token is not :line(:end_of_code)
        and (is_flat or token is not :marker(_)) {
      a_line_that_can_fit_does(
        tokens[1..],
        page_after(token, is_flat, page, measure),
        width,
        measure,
      )
    }
  }
}

proof fn tokens_around(before: [Doc<Int>], doc: Doc<Int>, after: [Doc<Int>]) {
  spec whole = joined_tokens(before + [doc] + after)
  claim identical(whole, joined_tokens(before) + doc.tokens() + joined_tokens(after))
  claim identical(
    bare_tokens(whole),
    bare_tokens(joined_tokens(before))
      + bare_tokens(doc.tokens())
      + bare_tokens(joined_tokens(after)),
  )
}

proof fn joining_splits_in_three(first: [Doc<Int>], second: [Doc<Int>], third: [Doc<Int>]) {
  claim identical(
    joined_tokens(first + second + third),
    joined_tokens(first) + joined_tokens(second) + joined_tokens(third),
  )
}

proof fn fitting_ignores_annotations(
  tokens: [Token<Int>],
  flat_depth: Int,
  measure: fn(Str) -> Int,
) {
  claim columns_needed(bare_tokens(tokens), flat_depth, measure)
    == columns_needed(tokens, flat_depth, measure)

  if not tokens.is_empty() {
    fitting_ignores_annotations(tokens[1..], flat_depth - 1, measure)
    fitting_ignores_annotations(tokens[1..], flat_depth, measure)
    fitting_ignores_annotations(tokens[1..], flat_depth + 1, measure)
    fitting_ignores_annotations(tokens[1..], 0, measure)
    fitting_ignores_annotations(tokens[1..], 1, measure)
  }
}

proof fn bare_tokens_step(tokens: [Token<Int>]) {
  require not tokens.is_empty()
  claim if tokens[0] is :begin(_) | :end(_) {
    identical(bare_tokens(tokens), bare_tokens(tokens[1..]))
  } else {
    identical(bare_tokens(tokens), [tokens[0]] + bare_tokens(tokens[1..]))
  }
}

proof fn events_ignore_annotations(
  tokens: [Token<Int>],
  page: Page,
  width: Int,
  measure: fn(Str) -> Int,
) {
  spec whole = printed(tokens, page, width, measure)
  spec bare = printed(bare_tokens(tokens), page, width, measure)
  claim starts_blank(whole) == starts_blank(bare)
  claim identical(bare_outputs(trimmed(whole)), trimmed(bare))

  if tokens.first() is some(token) {
    bare_tokens_step(tokens)
    fitting_ignores_annotations(tokens[1..], 1, measure)
    after = page_after(token, is_flat_at(tokens, page, width, measure), page, measure)
    events_ignore_annotations(tokens[1..], after, width, measure)
  }
}

proof fn text_ignores_annotations(outputs: [Output<Int>], measure: fn(Str) -> Int) {
  claim text_of(bare_outputs(outputs), measure) == text_of(outputs, measure)

  if not outputs.is_empty() { text_ignores_annotations(outputs[1..], measure) }
}
