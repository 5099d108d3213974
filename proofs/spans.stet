// The inductions behind laws/spans.stet.

part of proved

// `are_nested`, for tokens.
spec fn are_balanced(tokens: [Token<Int>], open: [Int]) -> Bool {
  token = tokens.first() else return open.is_empty()
  match token {
    :begin(annotation) => are_balanced(tokens[1..], [annotation] + open)
    :end(annotation) =>
      open.size > 0 and open[0] == annotation and are_balanced(tokens[1..], open[1..])
    else => are_balanced(tokens[1..], open)
  }
}

proof fn tree_is_balanced(tree: Tree<Int>, rest: [Token<Int>], open: [Int]) {
  claim are_balanced(tokens_of(tree) + rest, open) == are_balanced(rest, open)

  if tree is :sequence(trees) { trees_are_balanced(trees, rest, open) }
  if tree is :indented(_, inner) { tree_is_balanced(inner.value, [:end_indent] + rest, open) }
  if tree is :group(_, inner) { tree_is_balanced(inner.value, [:end_group] + rest, open) }
  if tree is :annotated(annotation, inner) {
    tree_is_balanced(inner.value, [:end(annotation)] + rest, [annotation] + open)
  }
}

proof fn trees_are_balanced(trees: [Frozen<Tree<Int>>], rest: [Token<Int>], open: [Int]) {
  claim are_balanced(tokens_of_all(trees) + rest, open) == are_balanced(rest, open)

  if not trees.is_empty() {
    tree_is_balanced(trees[0].value, tokens_of_all(trees[1..]) + rest, open)
    trees_are_balanced(trees[1..], rest, open)
  }
}

proof fn printing_keeps_nesting(outputs: [Output<Int>], tokens: [Token<Int>], open: [Int]) {
  decreases tokens.size
  claim if is_a_printing(outputs, tokens) and are_balanced(tokens, open) {
    are_nested(outputs, open)
  }

  if tokens.first() is some(token) {
    printing_keeps_nesting(outputs, tokens[1..], open)
    if not outputs.is_empty() {
      printing_keeps_nesting(outputs[1..], tokens[1..], open)
      if token is :begin(annotation) {
        printing_keeps_nesting(outputs[1..], tokens[1..], [annotation] + open)
      }

      if not open.is_empty() { printing_keeps_nesting(outputs[1..], tokens[1..], open[1..]) }
    }
  }
}

proof fn text_splits(first: [Output<Int>], second: [Output<Int>], measure: fn(Str) -> Int) {
  claim text_of(first + second, measure) == text_of(first, measure) + text_of(second, measure)

  if not first.is_empty() { text_splits(first[1..], second, measure) }
}

proof fn extents_after(
  before: [Output<Int>],
  rest: [Output<Int>],
  offset: Int,
  measure: fn(Str) -> Int,
) {
  spec skipped = before.count(output => output is :begin(_))
  spec whole = extents_of(before + rest, offset, measure)
  claim skipped <= whole.size
    and identical(
      whole[skipped..],
      extents_of(rest, offset + text_of(before, measure).size, measure),
    )

  if before.first() is some(output) {
    extents_after(before[1..], rest, offset + size_of(output, measure), measure)
  }
}

proof fn size_of_nested(
  inside: [Output<Int>],
  open: [Int],
  rest: [Output<Int>],
  measure: fn(Str) -> Int,
) {
  require are_nested(inside, open)
  claim size_inside(inside + rest, open.size + 1, measure)
    == text_of(inside, measure).size + size_inside(rest, 1, measure)

  if inside.first() is some(output) {
    match output {
      :begin(annotation) => size_of_nested(inside[1..], [annotation] + open, rest, measure)
      :end(_) => size_of_nested(inside[1..], open[1..], rest, measure)
      :text(_) | :space | :new_line(_) => size_of_nested(inside[1..], open, rest, measure)
    }
  }
}
