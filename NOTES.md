# Notes

## Open questions about the spec
None.

## Rules that must always hold
1. Changing the width changes only whitespace and conditional text, which includes a wrapped
   comment's repeated markers. None of my text is lost or repeated, and only comments move.
2. A group stays on one line if it fits, and breaks otherwise. Its conditional text follows that
   choice. A comment and the space before it never count toward fitting.
3. Adding or removing annotations never changes the layout.
4. My annotations come out properly nested, and every character of my text and comments is covered
   by exactly those that I wrote around it. Each has one span, unless it begins or ends while a
   comment waits. One around just a comment has one span, exactly that comment.
5. Regrouping a concatenation never changes the result.
6. A decision looks no further than the end of the current line.
7. A long or deeply nested document prints without overflowing the stack.
8. A comment waits for the first line, soft line or hard line after it, or else for the end of the
   output. That break is always taken, and every group around it breaks.
9. Nothing ever follows a comment on its line, at any width.
10. No comment is lost or repeated, and each comes between the same two pieces of my unconditional
    text at every width.
11. Time is in proportion to the document and its output, however many comments wait for one break.
    The one exception is the slow case in README.md.
12. A flat `line`'s space is dropped if no text or comment follows it on its line, even the last.
    That changes nothing else: it still counts toward fitting and alignment, lines break in the same
    places, and no span is added, removed or reordered.
13. Plain text, annotated text and events all describe the same output.
14. Adding items that hold only comments to a list leaves its text and commas just as they are when
    it breaks without them.
15. No LF, CR, U+0085, U+2028 or U+2029 that I put in a comment ever reaches the output.

## Other rules
- "Fits" counts the group on one line, and whatever has to follow it on that line. Later groups on
  the line may be flat or broken, whichever lets it fit. The slow search that this can take is
  accepted.
- A newline inside text is part of that text, as in a multi-line string literal.
- Spaces that I wrote in text, conditional text, a kept comment or a marker stay at a line's end.
- In text and conditional text only LF is a newline. A CR there is text, so a flat `line`'s space
  stays before a CR LF.
- A tab has no width by default, and indentation is only spaces. So comments after a tab line up as
  if it weren't there.
- Each filled part is its own group.
- A measurement above 2^56 panics, and so does nesting or a total width past the limit of an Int.
- Text of mine that's only spaces, or has no width, is still text. So the indentation and the flat
  `line`s before it on its line stay.
- Conditional text follows the nearest group around it, and is broken outside every group.
- A group that starts past the width breaks. Any width is allowed, even a negative one.
- Indentation stops at the left margin, but nesting by -2 and then by 2 still cancels out.
- An annotation that covers nothing still comes out, as an empty span. One that begins a line
  begins after the indentation.
- An empty part keeps its separators in `join`, `spread`, `fill` and `comma_list`. A part of only
  comments keeps them too, except in `comma_list`.
- A space, a newline in text, or either side of conditional text makes a list's item an element.
- A list's item of only comments still prints its own lines and nesting, so a hard line before or
  after its comments leaves a blank line.
- Lines end with LF, and none is added at the end of the output.
- With a measure whose space is wider than 1, `render` rounds alignment down to whole spaces.
- A flat `line`'s space stays before a comment, which still gets its own space.
- The space before a comment is covered only by the annotations that are around both that comment
  and its break. The line break between two comments is covered by those around both.
- An annotation around a comment leaves no empty span where it was written, unless it also holds
  conditional text that prints nothing, or an annotation that covers nothing.
