// Documents that a test can generate and take apart.

import pretty { Doc }
import random

pub type Spaces = Int where -2 <= it <= 4
pub type Width = Int where -1 <= it <= 16

pub table Word | text: Str {
  blank        | ""
  short        | "a"
  medium       | "bc"
  long         | "defgh"
  wide         | "日本"
  two_lines    | "i\njk"
  spaced       | " l "
  only_spaces  | "  "
}

pub type OneLine = Word where it is not :two_lines

// What the generators draw from. None of these words has a space, though `with_gaps` adds some.
const narrow_words: List<OneLine> = [:blank, :short, :medium]
const one_line_words: List<OneLine> = [:blank, :short, :medium, :long, :wide]
const prose_words: List<Word> = [:blank, :short, :medium, :long, :wide, :two_lines]

pub fn one_of<T: Owned + Copy>(choices: [T], edit rng: random.Rng) -> T {
  choices[rng.below(choices.size)]
}

pub type Shape =
  | word(Word)
  | if_broken(OneLine, OneLine)
  | line
  | soft_line
  | hard_line
  | comment(OneLine)
  | wrapped_comment(List<Word>)
  | concat(List<Shape>)
  | nest(Spaces, Shape)
  | align(Shape)
  | group(Shape)
  | annotate(Int, Shape)

pub const marker = "//"

pub fn prose_of(words: [Word]) -> Text { words.map(word => word.text).join(" ") }

pub fn doc_of(shape: Shape) -> Doc<Int> {
  match shape {
    :word(word) => pretty.text(word.text)
    :if_broken(broken, flat) => pretty.if_broken(broken.text, flat.text)
    :line => pretty.line()
    :soft_line => pretty.soft_line()
    :hard_line => pretty.hard_line()
    :comment(word) => pretty.comment(word.text)
    :wrapped_comment(words) => pretty.wrapped_comment(marker, prose_of(words))
    :concat(parts) => pretty.concat(parts.map(part => doc_of(part)))
    :nest(spaces, inner) => pretty.nest(spaces, doc_of(inner))
    :align(inner) => pretty.align(doc_of(inner))
    :group(inner) => pretty.group(doc_of(inner))
    :annotate(label, inner) => pretty.annotate(label, doc_of(inner))
  }
}

// Rebuilds a shape from the leaves up, with `change` applied to each part.
pub fn rewritten(shape: Shape, change: fn(Shape) -> Shape) -> Shape {
  rebuilt: Shape = match shape {
    :concat(parts) => :concat(parts.map(part => rewritten(part, change)))
    :nest(spaces, inner) => :nest(spaces, rewritten(inner, change))
    :align(inner) => :align(rewritten(inner, change))
    :group(inner) => :group(rewritten(inner, change))
    :annotate(label, inner) => :annotate(label, rewritten(inner, change))
    else => shape
  }

  change(rebuilt)
}

pub fn leaves_of(shape: Shape) -> List<Shape> {
  match shape {
    :concat(parts) => parts.flat_map(part => leaves_of(part))
    :nest(_, inner) | :align(inner) | :group(inner) | :annotate(_, inner) => leaves_of(inner)
    else => [shape]
  }
}

pub fn is_comment(shape: Shape) -> Bool {
  shape is :comment(_) | :wrapped_comment(_) and shape is not :comment(:blank)
}

pub fn is_break(shape: Shape) -> Bool { shape is :line | :soft_line | :hard_line }

// Puts a comment before or after some of the parts.
pub fn with_comments(shape: Shape, edit rng: random.Rng) -> Shape {
  rewritten(shape, part => {
    words = List.filled_by(rng.below(5), _ => one_of(prose_words, edit rng))
    comment: Shape = if rng.below(2) == 0 {
      :comment(one_of(one_line_words, edit rng))
    } else {
      :wrapped_comment(words)
    }

    match rng.below(12) {
      0 => :concat([comment, part])
      1 => :concat([part, comment])
      else => part
    }
  })
}

// Empties most words and puts spaces in others, so that many lines end with spaces of either kind.
pub fn with_gaps(shape: Shape, edit rng: random.Rng) -> Shape {
  rewritten(shape, part => {
    if part is not :word(_) | :if_broken(_, _) { return part }

    match rng.below(12) {
      0..=2 => :word(:blank)
      3..=6 => :group(:line)
      7 => :word(:spaced)
      8 => :if_broken(:spaced, :only_spaces)
      else => part
    }
  })
}

// Annotates every part, each with a label of its own.
pub fn fully_annotated(shape: Shape) -> Shape {
  var label = 0
  rewritten(shape, part => {
    label += 1
    :annotate(label, if part is :annotate(_, inner) { inner } else { part })
  })
}

// Stet's own generated shapes are mostly tiny. These have several groups to a line, and few forced
// lines, so that most of their groups have a real decision to make.
pub fn busy_shape(edit rng: random.Rng, depth: Int = 4) -> Shape {
  if depth == 0 or rng.below(4) == 0 { return leaf(edit rng) }

  var parts = List<Shape>()
  for _ in 0..=rng.below(4) { parts.push(busy_shape(edit rng, depth - 1)) }
  inner = Shape.concat(parts)
  match rng.below(10) {
    0 => inner
    1 => :nest(rng.below(7) - 2, inner)
    2 => :align(inner)
    3 | 4 => :annotate(rng.below(100), inner)
    else => :group(inner)
  }
}

fn leaf(edit rng: random.Rng) -> Shape {
  match rng.below(60) {
    0 => :hard_line
    1 => :word(:two_lines)
    2..=11 => :line
    12..=19 => :soft_line
    20..=31 => :if_broken(one_of(one_line_words, edit rng), one_of(narrow_words, edit rng))
    else => :word(one_of(one_line_words, edit rng))
  }
}
