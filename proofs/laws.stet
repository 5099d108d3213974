// The inductions behind proved.stet.

part of proved

proof fn printing_follows_tokens(
  tokens: [Token<Int>],
  page: Page,
  width: Int,
  measure: fn(Str) -> Int,
) {
  claim is_a_printing(with_bare_blank_lines(printed(tokens, page, width, measure)), tokens)

  if tokens.first() is some(token) {
    after = page_after(token, is_flat_at(tokens, page, width, measure), page, measure)
    printing_follows_tokens(tokens[1..], after, width, measure)
  }
}

proof fn a_line_that_can_fit_does(
  tokens: [Token<Int>],
  page: Page,
  width: Int,
  measure: fn(Str) -> Int,
) {
  require page.flat_depth >= 0
  require page.column + columns_needed(tokens, page.flat_depth, measure) <= width
  claim page.column + first_line_width(printed(tokens, page, width, measure), measure) <= width

  if tokens.first() is some(token) {
    is_flat = is_flat_at(tokens, page, width, measure)
    if output_of(token, is_flat, page).first() is not some(:new_line(_)) {
      a_line_that_can_fit_does(
        tokens[1..],
        page_after(token, is_flat, page, measure),
        width,
        measure,
      )
    }
  }
}
