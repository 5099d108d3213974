// Shows that a tree's outline is true of its tokens.

part of tree

pub proof fn outline_is_true<A: Owned>(
  tree: Tree<A>,
  rest: [Token<A>],
  depth: Int,
  is_waiting: Bool,
) {
  require depth > 0
  claim is_outline(outline_of(tree), tokens_of(tree), rest, depth, is_waiting)

  if tree is :sequence(trees) { outlines_are_true(trees, rest, depth, is_waiting) }
  if tree is :indented(_, inner) {
    outline_is_true(inner.value, [:end_indent] + rest, depth, is_waiting)
  }

  if tree is :group(doc) {
    outline_is_true(doc.tree.value, [:end_group] + rest, depth + 1, is_waiting)
  }

  if tree is :annotated(annotation, inner) {
    outline_is_true(inner.value, [:end(annotation)] + rest, depth, is_waiting)
  }
}

proof fn outlines_are_true<A: Owned>(
  trees: [Frozen<Tree<A>>],
  rest: [Token<A>],
  depth: Int,
  is_waiting: Bool,
) {
  require depth > 0
  claim is_outline(outline_of_all(trees), tokens_of_all(trees), rest, depth, is_waiting)

  if not trees.is_empty() {
    outline_is_true(trees[0].value, tokens_of_all(trees[1..]) + rest, depth, is_waiting)
    outlines_are_true(trees[1..], rest, depth, outline_of(trees[0].value).waits_after(is_waiting))
  }
}

spec fn is_outline<A: Owned>(
  outline: Outline,
  tokens: [Token<A>],
  rest: [Token<A>],
  depth: Int,
  is_waiting: Bool,
) -> Bool {
  outline.has_comment() == has_comment(tokens)
    and outline.has_text == has_text(tokens)
    and lands_within(tokens + rest, depth, is_waiting)
      == (outline.must_break(is_waiting)
        or lands_within(rest, depth, outline.waits_after(is_waiting)))
}
