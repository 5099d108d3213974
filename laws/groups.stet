// The laws of when a group is flat.

part of proved

// However a document was built, each group that was written is flat exactly when it fits, and one
// with a forced line or a comment's break never does. So it makes no difference that `group` and
// the placer drop some.
pub proof fn every_written_group_is_flat_if_it_fits(recipe: Recipe, paper: Paper) {
  claim if built(recipe).layout(paper.width, paper.measure) returns layout {
    identical(
      layout.remaining(),
      trimmed(
        printed_as_written(placed_as_written(written(recipe)), Page {}, paper.width, paper.measure)
      ),
    )
  }

  steps_are_as_written(recipe)
  choices_are_true(recipe, [], [])
  dropping_groups_around_comments_changes_nothing(steps_of(recipe), paper.width, paper.measure)
}

// Keeping a group on one line never makes that line overflow, whatever comes after the group.
// Only a comment may.
pub proof fn a_flat_group_never_overflows(
  tokens: [Token<Int>],
  page: Page,
  width: Int,
  measure: fn(Str) -> Int,
) {
  require page.flat_depth == 0 and is_flat_at(tokens, page, width, measure)
  claim page.column + first_line_width(printed_code(tokens, page, width, measure), measure) <= width

  a_line_that_can_fit_does(tokens, page, width, measure)
}

// What's printed before the next comment, or the next line of one.
spec fn printed_code(
  tokens: [Token<Int>],
  page: Page,
  width: Int,
  measure: fn(Str) -> Int,
) -> [Output<Int>] {
  claim result.size <= printed(tokens, page, width, measure).size
    and identical(result, printed(tokens, page, width, measure)[..result.size])

  token = tokens.first() else return []
  is_flat = is_flat_at(tokens, page, width, measure)
  if token is :line(:end_of_code) or (token is :marker(_) and not is_flat) { return [] }
  output_of(token, is_flat, page)
    + printed_code(tokens[1..], page_after(token, is_flat, page, measure), width, measure)
}

spec fn first_line_width(outputs: [Output<Int>], measure: fn(Str) -> Int) -> Int {
  output = outputs.first() else return 0
  match output {
    :new_line(_) => 0
    :text(text) => text_width(text, measure) + first_line_width(outputs[1..], measure)
    :space => text_width(" ", measure) + first_line_width(outputs[1..], measure)
    :begin(_) | :end(_) => first_line_width(outputs[1..], measure)
  }
}
