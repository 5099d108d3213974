// The layout of a document just as its user wrote it, with every group in place. `group` drops some
// groups, so rules.stet never sees those, or a forced line inside one. These rules see both.

part of proved

// The calls that build a document.
pub type Recipe =
  | empty
  | text(Text)
  | if_broken(Text, Text)
  | line
  | soft_line
  | hard_line
  | comment(Text)
  | wrapped_comment(Text, Text)
  | concat(List<Recipe>)
  | nest(Int, Recipe)
  | align(Recipe)
  | group(Recipe)
  | annotate(Int, Recipe)

// Makes those calls.
pub fn built(recipe: Recipe) -> Doc<Int> {
  claim is_built_from(result, steps_of(recipe), choice_of(recipe))

  proof pruning_a_recipe(recipe)
  match recipe {
    :empty => empty()
    :text(content) => text(content)
    :if_broken(broken, flat) => if_broken(broken, flat)
    :line => line()
    :soft_line => soft_line()
    :hard_line => hard_line()
    :comment(content) => comment(content)
    :wrapped_comment(marker, prose) => wrapped_comment(marker, prose)
    :concat(parts) => {
      var docs = List<Doc<Int>>()
      for part in parts { docs.push(built(part)) }

      proof joining_built_parts(docs, parts)
      concat(docs)
    }
    :nest(spaces, inner) => nest(spaces, built(inner))
    :align(inner) => align(built(inner))
    :group(inner) => group(built(inner))
    :annotate(label, inner) => annotate(label, built(inner))
  }
}

spec fn written(recipe: Recipe) -> [Token<Int>] {
  match recipe {
    :empty => []
    :text(content) => tokens_of_text<Int>(content)
    :if_broken(broken, flat) => [:conditional(broken, flat)]
    :line => [:line(:space)]
    :soft_line => [:line(:soft)]
    :hard_line => [:line(:hard)]
    :comment(content) => if content.is_empty() { [] } else { [:comment(content, "")] }
    :wrapped_comment(marker, prose) => [:comment(marker, with_ascii_gaps(prose))]
    :concat(parts) => all_written(parts)
    :nest(spaces, inner) => [:indent(:by(spaces))] + written(inner) + [:end_indent]
    :align(inner) => [:indent(:to_column)] + written(inner) + [:end_indent]
    :group(inner) => [:group] + written(inner) + [:end_group]
    :annotate(label, inner) => [:begin(label)] + written(inner) + [:end(label)]
  }
}

spec fn all_written(parts: [Recipe]) -> [Token<Int>] {
  if parts.is_empty() { [] } else { written(parts[0]) + all_written(parts[1..]) }
}

// Moves each comment to its break, which becomes a hard line, and drops no group.
spec fn placed_as_written(tokens: [Token<Int>]) -> [Token<Int>] {
  if has_comment(tokens) { spelled(moved(tokens, Wait<Int> {})) } else { tokens }
}

// Whether the line can end within `room` more columns, when the tokens start inside `flat_depth`
// flat groups. A group that hasn't begun may go either way, and a flat one can't have a forced
// line.
spec fn can_end_within(
  room: Int,
  tokens: [Token<Int>],
  flat_depth: Int,
  measure: fn(Str) -> Int,
) -> Bool {
  decreases tokens.size

  if room < 0 { return false }
  token = tokens.first() else return true
  rest = tokens[1..]
  is_flat = flat_depth > 0
  match token {
    :line(_) if not is_flat => true
    :line(:hard | :verbatim | :end_of_code) => false
    :group => can_end_within(room, rest, flat_depth + 1, measure)
      or (not is_flat and can_end_within(room, rest, 0, measure))
    :end_group if is_flat => can_end_within(room, rest, flat_depth - 1, measure)
    else => can_end_within(room - token_width(token, is_flat, measure), rest, flat_depth, measure)
  }
}

// Every group is flat if it's inside a flat one or if it fits, and is broken otherwise.
spec fn printed_as_written(
  tokens: [Token<Int>],
  page: Page,
  width: Int,
  measure: fn(Str) -> Int,
) -> [Output<Int>] {
  token = tokens.first() else return []
  is_flat = page.flat_depth > 0
    or (token is :group and can_end_within(width - page.column, tokens[1..], 1, measure))
  output_of(token, is_flat, page)
    + printed_as_written(tokens[1..], page_after(token, is_flat, page, measure), width, measure)
}
