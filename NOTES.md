# Notes

## Rules that must always hold
1. Changing the width changes only whitespace and conditional text, which includes a wrapped
   comment's repeated markers. None of my text or comments is lost or repeated. Only comments move,
   and each comes between the same two pieces of my unconditional text at every width.
2. A group stays on one line if it fits, and breaks otherwise. Its conditional text follows that
   choice. A comment and the space before it never count toward fitting.
3. Adding or removing annotations, or regrouping a concatenation, never changes the layout.
   Regrouping changes no span or event either.
4. My annotations come out properly nested, and every character of my text and comments is covered
   by exactly those that I wrote around it. Each has one span, unless it begins or ends while a
   comment waits. One around just a comment has one span, exactly that comment.
5. A decision looks no further than the end of the current line.
6. A long or deeply nested document prints without overflowing the stack, in time that's in
   proportion to the document and its output, however many comments wait for one break. The one
   exception to that time is the slow case in README.md.
7. A comment waits for the first line, soft line or hard line after it, or else for the end of the
   output. That break is always taken and every group around it breaks, so nothing ever follows a
   comment on its line, at any width.
8. No LF, CR, U+0085, U+2028 or U+2029 that I put in a comment ever reaches the output.
9. Adding items that hold only comments to a list leaves its text and commas just as they are when
   it breaks without them.
10. A flat `line`'s space is dropped if no text or comment follows it on its line, even the last.
    That changes nothing else: it still counts toward fitting and alignment, lines break in the same
    places, and no span is added, removed or reordered.
11. Plain text, annotated text and events all describe the same output.

## Other rules
- "Fits" counts the group on one line, and whatever has to follow it on that line. Later groups on
  the line may be flat or broken, whichever lets it fit.
- A group that starts past the width breaks. Any width is allowed, even a negative one.
- Conditional text follows the nearest group around it, and is broken outside every group.
- In text and conditional text only LF is a newline. A CR there is text, so a flat `line`'s space
  stays before a CR LF.
- Text of mine that has no width is still text, unless it's empty. So the indentation and the flat
  `line`s before it on its line stay.
- Indentation stops at the left margin, but nesting by -2 and then by 2 still cancels out.
- Indentation is only spaces, so by default comments after a tab line up as if it weren't there.
- With a measure whose space is wider than 1, `render` rounds alignment down to whole spaces. With
  one whose space has no width, each space of nesting counts as 1.
- An empty part keeps its separators in `join`, `spread` and `fill`, and so does one of only
  comments.
- A list's item of only comments still prints its own lines and nesting, so a hard line before or
  after its comments leaves a blank line.
- A comment after a flat `line`'s space still gets a space of its own.
- An annotation that covers nothing still comes out, as an empty span. One that begins a line
  begins after the indentation.
- The space before a comment is covered only by the annotations that are around both that comment
  and its break. The line break between two comments is covered by those around both.
- An annotation around a comment leaves no empty span where it was written, unless it also holds
  conditional text that prints nothing, or an annotation that covers nothing.
