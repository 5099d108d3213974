// Comments among the items of a comma list.

import pretty {
  Doc, annotate, comma_list, comment, concat, empty, group, hard_line, if_broken, nest, text,
  wrapped_comment,
}
import random
import ./shapes {
  Shape, Width, busy_shape, doc_of, is_comment, leaves_of, rewritten, with_comments,
}

fn listed(items: [Doc], trailing_comma: Bool = false) -> Text {
  comma_list("[", items, "]", trailing_comma: trailing_comma).render(80)
}

test "a list of just a comment has no comma" {
  expect listed([comment("// none")], each(false, true)) == "[\n  // none\n]"
}

test "a comment among the items has its own line, and only the elements get commas" {
  items: List<Doc> = [
    comment("// first"),
    text("a"),
    comment("// mid"),
    text("b"),
    comment("// last"),
  ]
  expect listed(items, true) == "[\n  // first\n  a,\n  // mid\n  b,\n  // last\n]"
  expect listed(items, false) == "[\n  // first\n  a,\n  // mid\n  b\n  // last\n]"
}

test "lines, groups, annotations and empty text don't make comments an element" {
  notes: Doc = concat([text(""), comment("// y"), hard_line(), wrapped_comment("//", "z")])
  items: List<Doc> = [concat([text("a"), comment("// x")]), annotate((), group(notes))]
  expect listed(items, true) == "[\n  a, // x\n  // y\n  // z\n]"
  expect listed(items, false) == "[\n  a // x\n  // y\n  // z\n]"
}

test "a hard line beside an item's comment leaves a blank line" {
  expect listed([concat([comment("// c"), hard_line()]), text("a")]) == "[\n  // c\n\n  a\n]"
  expect listed([concat([hard_line(), comment("// c")]), text("a")]) == "[\n\n  // c\n  a\n]"
}

test "an empty item with no comment is still an element" {
  expect listed([text("a"), empty(), comment(""), text("b")]) == "[a, , , b]"
}

test "any text makes an element, even a space, a newline or a side that isn't printed" {
  expect listed([concat([text(" "), comment("# c")])], true) == "[\n   , # c\n]"
  expect listed([concat([text("\n"), comment("# c")])], true) == "[\n\n, # c\n]"
  expect listed([concat([if_broken("", "a"), comment("# c")])], true) == "[\n  , # c\n]"
  expect listed([concat([if_broken("", ""), comment("# c")])], true) == "[\n  # c\n]"
}

fn list_of(items: [Shape], trailing_comma: Bool) -> Doc<Int> {
  comma_list("[", items.map(item => doc_of(item)), "]", trailing_comma: trailing_comma)
}

// Any shape at all, with its text emptied and a comment on one side.
fn only_comments(edit rng: random.Rng) -> Shape {
  blank = rewritten(with_comments(busy_shape(edit rng, 2), edit rng), part => match part {
    :word(_) => :word(:blank)
    :if_broken(_, _) => :if_broken(:blank, :blank)
    else => part
  })

  :concat(if rng.below(2) == 0 { [blank, :comment(:short)] } else { [:wrapped_comment([]), blank] })
}

// Some of these are empty, some have comments beside their text, and a few have only comments.
fn some_items(edit rng: random.Rng) -> List<Shape> {
  List.filled_by(rng.below(5), _ => with_comments(busy_shape(edit rng, rng.below(3)), edit rng))
}

fn with_comment_items(take items: List<Shape>, edit rng: random.Rng) -> List<Shape> {
  for _ in 0..=rng.below(3) {
    items.insert(rng.below(items.size + 1), only_comments(edit rng))
  }

  items
}

const comment_label = -1

// What a list prints, apart from its comments and whitespace.
fn code_of(items: [Shape], trailing_comma: Bool, width: Int) -> Text {
  labeled = items.map(item => rewritten(item, part => {
    if is_comment(part) { :annotate(comment_label, part) } else { part }
  }))

  var code = "", is_in_comment = false
  for event in list_of(labeled, trailing_comma).layout(width) {
    match event {
      :text(content) => if not is_in_comment { code.add(content.trim()) }
      :begin(label) => if label == comment_label { is_in_comment = true }
      :end(label) => if label == comment_label { is_in_comment = false }
      :new_line(_) => {}
    }
  }

  code
}

test "adding items of only comments never changes a broken list's text or commas" {
  var rng = random.new(each(0..300))
  trailing_comma = each(false, true)
  items = some_items(edit rng)
  commented = with_comment_items(items, edit rng)
  for width in 0..24 {
    if items.is_empty() or list_of(items, trailing_comma).render(width).has('\n') {
      expect code_of(commented, trailing_comma, width) == code_of(items, trailing_comma, width)
    }
  }
}

fn is_element(item: Shape) -> Bool {
  leaves = leaves_of(item)
  not leaves.any(is_comment) or leaves.any(leaf => match leaf {
    :word(word) => word is not :blank
    :if_broken(broken, flat) => broken is not :blank or flat is not :blank
    else => false
  })
}

test "a list with an item of only comments is one item to a line, with commas after elements" (
  seed: u32,
  width: Width,
  trailing_comma: Bool,
) {
  var rng = random.new(seed), lines = List<Doc<Int>>()
  items = with_comment_items(some_items(edit rng), edit rng)
  for at, item in items {
    has_comma = is_element(item) and (trailing_comma or items[at + 1..].any(is_element))
    lines.extend([hard_line(), doc_of(item), text(if has_comma { "," } else { "" })])
  }

  expected: Doc<Int> = concat([text("["), nest(2, concat(lines)), hard_line(), text("]")])
  for page_width in [width, Int.max_value()] {
    expect list_of(items, trailing_comma).render_annotated(page_width)
      == expected.render_annotated(page_width)
  }
}
