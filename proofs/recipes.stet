// Shows that a recipe's steps are what proofs/groups.stet needs, and are what `built` builds.

part of proved

spec fn choice_of(recipe: Recipe) -> Choice {
  match recipe {
    :empty | :comment(_) | :wrapped_comment(_, _) => :nothing
    :text(content) => if content.has('\n') { :must_break } else { :nothing }
    :if_broken(_, _) | :line | :soft_line => :flat_or_broken
    :hard_line => :must_break
    :concat(parts) => choice_of_parts(parts)
    :nest(_, inner) | :align(inner) | :annotate(_, inner) => choice_of(inner)
    :group(inner) => if choice_of(inner) is :must_break { :must_break } else { :nothing }
  }
}

spec fn choice_of_parts(parts: [Recipe]) -> Choice {
  if parts.is_empty() { return :nothing }
  first = choice_of(parts[0])
  rest = choice_of_parts(parts[1..])
  if first is :nothing or rest is :must_break { rest } else { first }
}

spec fn steps_of(recipe: Recipe) -> [Step] {
  match recipe {
    :concat(parts) => steps_of_parts(parts)
    :nest(spaces, inner) => enclosed(:indent(:by(spaces)), steps_of(inner), :end_indent, :nothing)
    :align(inner) => enclosed(:indent(:to_column), steps_of(inner), :end_indent, :nothing)
    :group(inner) => enclosed(:group, steps_of(inner), :end_group, choice_of(inner))
    :annotate(label, inner) => enclosed(:begin(label), steps_of(inner), :end(label), :nothing)
    else => plain_steps(written(recipe))
  }
}

spec fn steps_of_parts(parts: [Recipe]) -> [Step] {
  if parts.is_empty() { [] } else { steps_of(parts[0]) + steps_of_parts(parts[1..]) }
}

spec fn enclosed(first: Token<Int>, inner: [Step], last: Token<Int>, choice: Choice) -> [Step] {
  [Step { token: first, choice }] + inner + [Step { token: last, choice }]
}

// No group among these tokens is dropped.
spec fn plain_steps(tokens: [Token<Int>]) -> [Step] {
  token = tokens.first() else return []
  [Step { token, choice: :flat_or_broken }] + plain_steps(tokens[1..])
}

spec fn is_built_from(doc: Doc<Int>, steps: [Step], choice: Choice) -> Bool {
  identical(doc.tokens(), built_tokens(steps)) and doc.choice() == choice
}

proof fn steps_split(first: [Step], second: [Step]) {
  claim identical(all_tokens(first + second), all_tokens(first) + all_tokens(second))
  claim identical(built_tokens(first + second), built_tokens(first) + built_tokens(second))

  if not first.is_empty() { steps_split(first[1..], second) }
}

proof fn enclosed_tokens(first: Token<Int>, inner: [Step], last: Token<Int>, choice: Choice) {
  spec steps = enclosed(first, inner, last, choice)
  claim identical(all_tokens(steps), [first] + all_tokens(inner) + [last])
  claim identical(
    built_tokens(steps),
    built_tokens([Step { token: first, choice }])
      + built_tokens(inner)
      + built_tokens([Step { token: last, choice }]),
  )

  steps_split([Step { token: first, choice }] + inner, [Step { token: last, choice }])
}

proof fn text_steps(content: Str, rest: [Step], open: [Choice], depth: Int) {
  decreases content.size

  spec steps = plain_steps(tokens_of_text<Int>(content))
  claim identical(all_tokens(steps), tokens_of_text<Int>(content))
  claim identical(built_tokens(steps), tokens_of_text<Int>(content))
  claim if depth > 0 and (content.has('\n') or is_forced_within(rest, depth)) {
    is_forced_within(steps + rest, depth)
  }

  claim if has_true_choices(rest, open) and (not content.has('\n') or may_hold(open, :must_break)) {
    has_true_choices(steps + rest, open)
  }

  if content.bytes.find('\n') is some(at) { text_steps(content[at + 1..], rest, open, depth) }
}

// How the tokens of a recipe's steps follow from those of its parts.
proof fn pruning_a_recipe(recipe: Recipe) {
  spec tokens = built_tokens(steps_of(recipe))
  claim match recipe {
    :concat(_) => true
    :nest(spaces, inner) =>
      identical(tokens, [:indent(:by(spaces))] + built_tokens(steps_of(inner)) + [:end_indent])
    :align(inner) =>
      identical(tokens, [:indent(:to_column)] + built_tokens(steps_of(inner)) + [:end_indent])
    :group(inner) if choice_of(inner) is :flat_or_broken =>
      identical(tokens, [:group] + built_tokens(steps_of(inner)) + [:end_group])
    :group(inner) => identical(tokens, built_tokens(steps_of(inner)))
    :annotate(label, inner) =>
      identical(tokens, [:begin(label)] + built_tokens(steps_of(inner)) + [:end(label)])
    else => identical(tokens, written(recipe))
  }

  match recipe {
    :text(content) => text_steps(content, [], [], 0)
    :nest(spaces, inner) =>
      enclosed_tokens(:indent(:by(spaces)), steps_of(inner), :end_indent, :nothing)
    :align(inner) => enclosed_tokens(:indent(:to_column), steps_of(inner), :end_indent, :nothing)
    :group(inner) => enclosed_tokens(:group, steps_of(inner), :end_group, choice_of(inner))
    else => {}
  }
}

proof fn joining_built_parts(docs: [Doc<Int>], parts: [Recipe]) {
  require docs.size == parts.size
  require every i, doc in docs { is_built_from(doc, steps_of(parts[i]), choice_of(parts[i])) }
  claim identical(joined_tokens(docs), built_tokens(steps_of_parts(parts)))
  claim (choice_of_parts(parts) is :must_break) == docs.any(doc => doc.choice() is :must_break)
  claim (choice_of_parts(parts) is not :nothing) == docs.any(doc => doc.choice() is not :nothing)

  if not parts.is_empty() {
    steps_split(steps_of(parts[0]), steps_of_parts(parts[1..]))
    joining_built_parts(docs[1..], parts[1..])
  }
}

proof fn steps_are_as_written(recipe: Recipe) {
  claim identical(all_tokens(steps_of(recipe)), written(recipe))

  if recipe is :nest(_, inner) | :align(inner) | :group(inner) | :annotate(_, inner) {
    steps_are_as_written(inner)
  }

  match recipe {
    :text(content) => text_steps(content, [], [], 0)
    :concat(parts) => parts_are_as_written(parts)
    :nest(spaces, inner) =>
      enclosed_tokens(:indent(:by(spaces)), steps_of(inner), :end_indent, :nothing)
    :align(inner) => enclosed_tokens(:indent(:to_column), steps_of(inner), :end_indent, :nothing)
    :group(inner) => enclosed_tokens(:group, steps_of(inner), :end_group, choice_of(inner))
    :annotate(label, inner) =>
      enclosed_tokens(:begin(label), steps_of(inner), :end(label), :nothing)
    else => {}
  }
}

proof fn parts_are_as_written(parts: [Recipe]) {
  claim identical(all_tokens(steps_of_parts(parts)), all_written(parts))

  if not parts.is_empty() {
    steps_split(steps_of(parts[0]), steps_of_parts(parts[1..]))
    steps_are_as_written(parts[0])
    parts_are_as_written(parts[1..])
  }
}

// The step that ends a recipe which has one inner part.
spec fn last_step(recipe: Recipe) -> Step {
  match recipe {
    :group(inner) => Step { token: :end_group, choice: choice_of(inner) }
    :annotate(label, _) => Step { token: :end(label) }
    else => Step { token: :end_indent }
  }
}

proof fn forced_lines_are_found(recipe: Recipe, rest: [Step], depth: Int) {
  require depth > 0
  claim if choice_of(recipe) is :must_break or is_forced_within(rest, depth) {
    is_forced_within(steps_of(recipe) + rest, depth)
  }

  if recipe is :concat(parts) { forced_parts_are_found(parts, rest, depth) }
  if recipe is :nest(_, inner) | :align(inner) | :group(inner) | :annotate(_, inner) {
    after = [last_step(recipe)] + rest
    forced_lines_are_found(inner, after, depth + Int(recipe is :group(_)))
  }
}

proof fn forced_parts_are_found(parts: [Recipe], rest: [Step], depth: Int) {
  require depth > 0
  claim if choice_of_parts(parts) is :must_break or is_forced_within(rest, depth) {
    is_forced_within(steps_of_parts(parts) + rest, depth)
  }

  if not parts.is_empty() {
    forced_lines_are_found(parts[0], steps_of_parts(parts[1..]) + rest, depth)
    forced_parts_are_found(parts[1..], rest, depth)
  }
}

proof fn choices_are_true(recipe: Recipe, rest: [Step], open: [Choice]) {
  require may_hold(open, choice_of(recipe)) and has_true_choices(rest, open)
  claim has_true_choices(steps_of(recipe) + rest, open)

  if recipe is :text(content) { text_steps(content, rest, open, 0) }
  if recipe is :concat(parts) { choices_of_parts_are_true(parts, rest, open) }
  if recipe is :nest(_, inner) | :align(inner) | :group(inner) | :annotate(_, inner) {
    after = [last_step(recipe)] + rest
    if recipe is :group(_) {
      forced_lines_are_found(inner, after, 1)
      choices_are_true(inner, after, [choice_of(inner)] + open)
    } else {
      choices_are_true(inner, after, open)
    }
  }
}

proof fn choices_of_parts_are_true(parts: [Recipe], rest: [Step], open: [Choice]) {
  require may_hold(open, choice_of_parts(parts)) and has_true_choices(rest, open)
  claim has_true_choices(steps_of_parts(parts) + rest, open)

  if not parts.is_empty() {
    choices_of_parts_are_true(parts[1..], rest, open)
    choices_are_true(parts[0], steps_of_parts(parts[1..]) + rest, open)
  }
}
