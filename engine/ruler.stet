// Measures text with the user's function.

import ../definitions/rules { text_width }

pub type Ruler { pub readonly measure: fn(Str) -> Int, pub readonly space: Size }
  claim @space == text_width(" ", @measure)

pub fn Ruler.new(take measure: fn(Str) -> Int) -> Ruler {
  claim identical(result.measure, old measure)

  space = checked(measure(" "))
  Ruler { measure, space }
}

pub fn Ruler.width_of(self, text: Str) -> Size {
  claim result == text_width(text, @measure)

  if text.is_empty() { 0 } else { checked(@measure(text)) }
}

// The width of one space of indentation. If spaces measure 0, nesting still has to indent.
pub fn Ruler.indent_unit(self) -> Int { max(@space, 1) }

// The lookahead stops at the first overflow, which is only right if no text moves the column back.
fn checked(width: Int) -> Size {
  Size.of(width) else panic("a measured width is negative or huge")
}
