# Notes

## Open questions about the spec
- **What does "fits" count?** Taken to be the group on one line, and whatever has to follow it on
  that line, such as a closing bracket. Later groups on the line may be flat or broken, whichever
  lets it fit. That needs a search, which can be slow on a very wide page. Taking later groups as
  broken would need none, but would break some groups that could have stayed on one line.
- **What does a newline inside text mean?** Taken to be part of the text, as in a multi-line string
  literal. It's printed as it is, with no indentation after it, and the groups around it break.
- **How wide is a tab?** Taken to be 0 by default, so a line with tabs can overflow on a terminal,
  and `align` after one is off. It could count to the next tab stop instead, which a user's measure
  can't do, since it isn't told the column.

## Rules that must always hold
1. Changing the width changes only whitespace and conditional text. None of my text is lost,
   repeated or moved.
2. A group stays on one line if it fits, and breaks otherwise. Its conditional text follows that
   choice.
3. Adding or removing annotations never changes the layout.
4. My annotations come out properly nested, around the text that I gave them.
5. Regrouping a concatenation never changes the result.
6. A decision looks no further than the end of the current line.
7. A long or deeply nested document prints without overflowing the stack.

## Other rules
- A line with no text isn't indented. Whitespace is never trimmed otherwise, so a flat `line` just
  before a break leaves a space at the end of its line.
- Conditional text follows the nearest group around it, and is broken outside every group.
- A group that starts past the width breaks. Any width is allowed, even a negative one.
- Indentation stops at the left margin, but nesting by -2 and then by 2 still cancels out.
- An annotation that covers nothing still comes out, as an empty span. One that begins a line
  begins after the indentation.
- An empty part keeps its separators in `join`, `spread`, `fill` and `comma_list`.
- Lines end with LF, and none is added at the end of the output.
- With a measure whose space is wider than 1, `render` rounds alignment down to whole spaces.
