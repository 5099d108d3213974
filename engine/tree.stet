// How a document is stored, and the tokens that it's read as.

import ./summary { Summary }

// A place where a line may end. A forced one breaks every group around it. `verbatim` is a newline
// in the user's text.
//
// The placer puts `end_of_code` before a line's comment. It counts as forced, and the groups before
// it take the line to end there, but it starts no new line. It prints a space, or nothing if its
// line is still empty.
pub table Line | is_forced: Bool | takes_comments: Bool {
  space        | false           | true
  soft         | false           | true
  hard         | true            | true
  verbatim     | true            | false
  end_of_code  | true            | false
}

pub type Indent = by(Int) | to_column

pub type Tree<A: Owned> =
  | text(Text)
  // The text for a broken group, and the text for a flat one.
  | conditional(Text, Text)
  | line(Line)
  // A marker and its prose. A kept comment is a marker with no prose.
  | comment(Text, Text)
  | sequence(List<Frozen<Tree<A>>>)
  | indented(Indent, Frozen<Tree<A>>)
  // The summary is that of what's inside, so the placer needn't read it to see if a comment lands.
  | group(Summary, Frozen<Tree<A>>)
  | annotated(A, Frozen<Tree<A>>)

// Sequences leave no token of their own, so nothing after the walk can tell how they were grouped.
pub type Token<A: Owned> =
  | text(Str)
  | conditional(Str, Str)
  | line(Line)
  | comment(Str, Str)
  // A comment's marker, which is printed again if its group breaks. Unlike conditional text, it's
  // only measured then, or a long one would be measured for every word. The placer makes these.
  | marker(Str)
  | indent(Indent)
  | end_indent
  | group
  | end_group
  | begin(read A)
  | end(read A)
