# Reviews

## 2027-01-06, at e4bc940
No bug found. In the outputs below, ¶ stands for a newline.

### For the owner to decide
README.md or NOTES.md names each of these gaps. I tried them, and they could hurt a user.
1. **The user's own spaces still end lines,** though the ticket's rule 1 says that they always go.
   It doesn't take a string literal: `text("x = ")` and then a group of a soft line and `value`,
   nested by 2, prints `x = ¶  value` at width 6. A commit check would reject that. This is the open
   question in NOTES.md.
2. **Only LF counts as a newline.** `comment("// c\rdrop()")` is accepted and printed as it is, and
   so is U+2028 in a wrapped comment's prose. JavaScript ends a comment at either, so the rest would
   be code. Also, `spread([text("a"), empty()])` and then `text("\r\nb")` keeps the printer's space
   before the CR LF.
3. **A tab has no width,** so comments after one don't line up. `text("\ta;")` with the wrapped
   comment `one two`, at width 9, indents the second marker by 3 spaces and no tab.
4. **The slow case is as described.** With 16,000 nested groups, each a column further left, before
   32,000 of `group(if_broken("y", "y"))`, it takes 10 s at width 16,000, and 34 ms with no limit.
   Only documents that were built for it were slow.

### What I tried
All of it ran from a separate program that added the package, with `Text` annotations.
- 20,000 generated documents at 8 widths each, against a model of my own. They mixed both kinds of
  comment, empty parts, negative nesting, combinators, and wide, combining and multi-line text. The
  widths included 0, -1 and both limits of an Int, and the three measures had spaces of width 0, 1
  and 3. Text, events, the annotations on every byte, and the spans that can't be split all agreed.
- About 4,500 documents of random patterns repeated up to 8,000 times, with comments and conditional
  text, each timed at four widths. None was slow.
- A million nested groups and annotations, newlines in one text, words, and annotated empty parts.
  Each took under a second.
- Nesting at and past the limit of an Int, an empty marker, and newlines where they're refused. It
  panics just as README.md says.
- `stet prove` lists six invariants in output.stet as "Not proved, since this program doesn't build
  their code". That's no gap: in a copy, a slip in either loop failed its proof.
