// Shows that a line which can end within the width does, for laws/groups.stet.

part of proved

proof fn a_line_that_can_fit_does(
  tokens: [Token<Int>],
  page: Page,
  width: Int,
  measure: fn(Str) -> Int,
) {
  require page.flat_depth >= 0
  require page.column + columns_needed(tokens, page.flat_depth, measure) <= width
  claim page.column + first_line_width(printed_code(tokens, page, width, measure), measure) <= width

  if tokens.first() is some(token) {
    is_flat = is_flat_at(tokens, page, width, measure)
    if output_of(token, is_flat, page).first() is not some(:new_line(_))
        and token is not :line(:end_of_code)
        and (is_flat or token is not :marker(_)) {
      a_line_that_can_fit_does(
        tokens[1..],
        page_after(token, is_flat, page, measure),
        width,
        measure,
      )
    }
  }
}
