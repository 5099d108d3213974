// Measures text with the user's function.

pub type Ruler { measure: fn(Str) -> Int, pub readonly space: Size }

pub fn Ruler.new(take measure: fn(Str) -> Int) -> Ruler {
  space = checked(measure(" "))
  Ruler { measure, space }
}

pub fn Ruler.width_of(self, text: Str) -> Size {
  claim result == @text_width(text)

  if text.is_empty() { 0 } else { checked(@measure(text)) }
}

// What `width_of` returns, with a value even where that would panic.
pub spec fn Ruler.text_width(self, text: Str) -> Int {
  if text.is_empty() { 0 } else { max(@measure(text), 0) }
}

// The width of one space of indentation. If spaces measure 0, nesting still has to indent.
pub fn Ruler.indent_unit(self) -> Int { max(@space, 1) }

// The lookahead stops at the first overflow, which is only right if no text moves the column back.
fn checked(width: Int) -> Size {
  Size.of(width) else panic("a measured width is negative or huge")
}
