# Reviews

## 2027-01-06, at e4bc940
No bug found. In the outputs below, ¶ stands for a newline.

### For the owner to decide
README.md or NOTES.md names each of these gaps. I tried them, and they could hurt a user.
1. **The user's own spaces still end lines,** though the ticket's rule 1 says that they always go.
   It doesn't take a string literal: `text("x = ")` and then a group of a soft line and `value`,
   nested by 2, prints `x = ¶  value` at width 6. A commit check would reject that. This is the open
   question in NOTES.md.
2. **Only LF counts as a newline.** `comment("// c\rdrop()")` is accepted and printed as it is, and
   so is U+2028 in a wrapped comment's prose. JavaScript ends a comment at either, so the rest would
   be code. Also, `spread([text("a"), empty()])` and then `text("\r\nb")` keeps the printer's space
   before the CR LF.
3. **A tab has no width,** so comments after one don't line up. `text("\ta;")` with the wrapped
   comment `one two`, at width 9, indents the second marker by 3 spaces and no tab.
4. **The slow case is as described.** With 16,000 nested groups, each a column further left, before
   32,000 of `group(if_broken("y", "y"))`, it takes 10 s at width 16,000, and 34 ms with no limit.
   Only documents that were built for it were slow.

### What I tried
All of it ran from a separate program that added the package, with `Text` annotations.
- 20,000 generated documents at 8 widths each, against a model of my own. They mixed both kinds of
  comment, empty parts, negative nesting, combinators, and wide, combining and multi-line text. The
  widths included 0, -1 and both limits of an Int, and the three measures had spaces of width 0, 1
  and 3. Text, events, the annotations on every byte, and the spans that can't be split all agreed.
- About 4,500 documents of random patterns repeated up to 8,000 times, with comments and conditional
  text, each timed at four widths. None was slow.
- A million nested groups and annotations, newlines in one text, words, and annotated empty parts.
  Each took under a second.
- Nesting at and past the limit of an Int, an empty marker, and newlines where they're refused. It
  panics just as README.md says.
- `stet prove` lists six invariants in output.stet as "Not proved, since this program doesn't build
  their code". That's no gap: in a copy, a slip in either loop failed its proof.

## 2027-01-06, at 554b38f
No bug found. This review looked where the one above didn't, and that one's four gaps still stand.

### For the owner to decide
Each of these follows the written rules. In the first three, a comment changes what the printed code
does, which I saw by running the output.
1. **A comment lands after a line continuation.** A group of `text("echo a")`, `comment("# c")`,
   `if_broken(" \\")`, `line()` and `text("pwd")` prints `echo a \ # c¶pwd` at width 80. The shell
   echoes the comment, and runs the argument `pwd` as a command.
2. **A comment can land in a here-document,** though README.md says that one "never lands in a
   string literal". `text("cat <<EOF")`, `comment("# c")`, `text("\nbody\nEOF")`, `hard_line()` and
   `text("ls")` print `cat <<EOF¶body¶EOF # c¶ls`. The terminator no longer matches, so the shell
   takes the comment and the rest of the script as text.
3. **A list that holds only a comment gets a comma.** `comma_list("[", [comment("// none")], "]",
   trailing_comma: true)` prints `[¶  , // none¶]`, which in JavaScript has a length of 1.
4. **Paragraphs side by side run together,** as when one phrase is annotated. `paragraph("see ")`,
   `annotate(1, paragraph("this term"))` and `paragraph(" for more")` print `seethis termfor more`.
   Neither README.md nor NOTES.md says that whitespace at a paragraph's ends is dropped.

### What I tried
All of it ran from separate programs that added the package.
- JavaScript and Wasm builds. On 5,000 generated documents at 7 widths, text and spans hashed the
  same as in the native build. Documents 50,000 deep overflowed neither's stack.
- Annotating and regrouping every document passed to a combinator in those 5,000, rendering one
  document from several threads, copying a `Layout` partway, and reading past its end. All agreed.
- Annotations that are `()`, NaN, none, tuples, recursive, hold a Map, are documents themselves or
  can't be copied. An importer with those passes `stet release`, and so does one whose claim uses a
  measure that carries a font table.
- The default measure on flags, keycaps, joined emoji, Hangul, Thai and Devanagari. Colour codes in
  `text` count as columns: a red `x` measures 8.
- The slow case in a formatter's shapes, with optional parentheses and a leading `| `: 200,000 parts
  took about 0.2 s or less at widths 80, 10,000 and no limit. So did a reused 10 MB annotation.
- Stopping early in a shared document of 2^100 parts: its first 10,000 events took 1 ms.
- 200,000 comments that wait along one line of 200,000 columns ran out of memory. That's no bug,
  since lining them up as the rules ask takes 40 GB of output.
