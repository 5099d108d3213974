# pretty

This is a pretty printer for Stet. You describe a document once, as text with places where its lines
may break, and the package prints it to suit any width. It's for programs that show structured text
to people, such as a code formatter with syntax colours, or a proof assistant with long formulas
whose terms can be clicked.

## Printing a first document
Add the package from your program's folder. If you have no program yet, `stet new app tool empty`
makes one in the folder app.
```sh
stet add PATH/TO/THIS/FOLDER local/pretty
```
Then put this in src/main.stet, and run it with `stet run`. It prints one document at a width of 80
columns, where the list fits on a line, and again at 12, where it doesn't.

```stet
import local/pretty { Doc, comma_list, concat, text }

fn main() {
  items: List<Doc> = [text("apples"), text("pears")]
  doc = concat([text("buy"), comma_list("(", items, ")", trailing_comma: true)])
  Console.print(doc.render(80))
  Console.print(doc.render(12))
}
```
```text
buy(apples, pears)
buy(
  apples,
  pears,
)
```

## Building a document
A document is made of text, possible line breaks and *groups*. A group that fits on its line is
*flat*, and none of its possible breaks is taken. Otherwise it's *broken*: all of its own breaks are
taken, and each group inside it decides for itself.

| Call | What it prints |
|-|-|
| `text(s)`, `empty()` | The text exactly as it is, or nothing |
| `concat(docs)` | One after another |
| `group(doc)` | `doc` on one line if it fits, and otherwise with all of its own lines broken |
| `line()`, `soft_line()` | A line break, or in a flat group a space or nothing |
| `hard_line()` | A line break always, which breaks every group around it |
| `if_broken(broken, flat = "")` | One text or the other, as its group went. Neither may have a newline |
| `comment(s)` | A line comment, kept as it is, at the next possible line break |
| `wrapped_comment(marker, prose)` | The same, with its words wrapped and the marker on each line |
| `nest(spaces, doc)` | New lines indented by that much more, or less if it's negative |
| `align(doc)`, `hang(spaces, doc)` | New lines indented to, or from, the column where `doc` begins |
| `annotate(value, doc)` | `doc`, with a value of your own type attached |
| `join(docs, separator)` | The separator between each and the next |
| `spread(docs)` | All on one line, or one on each |
| `fill(docs)`, `paragraph(prose)` | As many parts, or words, on each line as fit. Each part is a group of its own |
| `bracket(open, body, close)` | On one line, or with the body indented on lines of its own |
| `comma_list(open, docs, close)` | The same with commas, and a `trailing_comma` if you ask |

A line that's outside every group breaks. Layout is greedy, so it may use more lines than it has
to, and text that can't break still overflows. Documents never change, and are cheap to reuse.

## Getting the output
| Call | What it returns |
|-|-|
| `doc.render(width)` | Plain text. Its lines end with LF, and none is added at its end |
| `doc.render_annotated(width)` | That `text`, and `spans` with the bytes that each annotation covers. `spans_at(offset)` finds those under a click |
| `doc.layout(width)` | Events to loop over. Each is worked out when you ask for it, so you can stop early |

An *annotation* is a value of your own, such as a colour or a term's id, that you attach to a part
of a document. It never changes the layout. This program turns its annotations into tags.

```stet
import local/pretty { Doc, annotate, spread, text }

type Style = keyword | name

fn main() {
  // A variable that holds an annotated document needs its type written out.
  doc: Doc<Style> = spread([annotate(:keyword, text("let")), annotate(:name, text("x"))])
  var out = ""
  for event in doc.layout(80) {
    match event {
      :text(content) => out.add(content)
      :new_line(indent) => out.add("\n" + " ".repeat(indent))
      :begin(style) => out.add("<{style}>")
      :end(style) => out.add("</{style}>")
    }
  }

  Console.print(out)
}
```
```text
<keyword>let</keyword> <name>x</name>
```
demo/main.stet prints an expression in colour, and finds the terms under a click.

Width is counted in a terminal's columns, where a tab or other control character has none. To count
another way, such as in pixels, pass a named `fn(Str) -> Int` after the width. The width and each
`:new_line`'s indentation are then in its units, while `nest` still counts spaces. Each piece of
text is measured separately, so don't split an emoji or a ligature between two.

## Comments
Write a comment beside the code that it's about. It waits for the next `line`, `soft_line` or
`hard_line`, so a comma or a semicolon prints first, and nothing ever follows it on its line.

```stet
import local/pretty { Doc, comma_list, comment, concat, text, wrapped_comment }

fn call(name: Str, arguments: [Doc]) -> Doc {
  concat([text(name), comma_list("(", arguments, ")", trailing_comma: true)])
}

fn main() {
  host = concat([call("env", [text("HOST")]), comment("// never empty")])
  retries: Doc = concat([text("3"), wrapped_comment("//", "any more and the server locks us out")])
  statement = concat([call("connect", [host, retries]), comment("// blocks"), text(";")])
  Console.print(statement.render(30))
}
```
```text
connect(
  env(HOST), // never empty
  3, // any more and the
     // server locks us out
); // blocks
```
- That break is always taken, and every group around it breaks. Other groups decide as usual, and a
  comment never counts toward whether one fits.
- A newline inside `text` isn't such a break, so a comment waits past it. With no break left, the
  comment ends the output.
- One space goes before a comment, unless its line has no text. Several that wait for one break
  each get a line, in the first one's column.
- Each line of a wrapped comment has as many words as fit, and at least one. With no words, its
  marker prints alone. `comment("")` is the empty document.
- LF, CR, U+0085, U+2028 and U+2029 are *line ends*, since each ends a comment in some language. One
  anywhere in a `comment` or a marker panics. In the prose of a `wrapped_comment` or a `paragraph`,
  they separate words as ASCII whitespace does, but a no-break space is part of a word.
- The annotations around a comment cover it where it lands, and not the text that it waited past.
  So one that begins or ends while a comment waits may come out as several spans, each with its own
  `:begin` and `:end`. One around just a comment has one span, which is exactly that comment.
- An item of a `comma_list` isn't an element if it has a comment, and no text or conditional text
  but empty strings. It starts a line of its own, breaks the list and gets no comma. A trailing
  comma goes after the last element, before any such items. Every other item is an element, even an
  empty one.

If a comment or a marker is computed, or isn't ASCII, Stet may give your program a `slow-guard`
warning. It only means that the check for line ends is made as the program runs, and it doesn't stop
a build or a proof.

### Where a comment isn't safe
The printer can't know your language's syntax. It only promises that a comment lands at the next
break, and not that a comment is allowed there. A shell script, for example, has two traps.
- **A here-document.** A comment that's written before its body waits past the terminator, as in
  `EOF # c`. That no longer ends the here-document, so the rest of the script becomes text.
- **A line continuation.** A comment lands after `if_broken(" \\")`, as in `echo a \ # c`. The line
  is no longer continued, so the next argument runs as a command.

To avoid both, put the comment and a hard line before the statement.

```stet
import local/pretty { Doc, comment, concat, group, hard_line, if_broken, line, text }

fn commented(note: Str, statement: Doc) -> Doc { concat([comment(note), hard_line(), statement]) }

fn main() {
  here_document: Doc = text("cat <<EOF\nbody\nEOF")
  command: Doc = group(concat([text("echo a"), if_broken(" \\"), line(), text("pwd")]))
  Console.print(commented("# a here-document", here_document).render(8))
  Console.print(commented("# one command", command).render(8))
}
```
```text
# a here-document
cat <<EOF
body
EOF
# one command
echo a \
pwd
```

## Annotating a phrase
`paragraph` drops the whitespace at both of its ends, since prose often ends in a newline that means
nothing. So two paragraphs side by side run their words together. Put `group(line())` between them,
and they wrap exactly as one paragraph of all their words does.

```stet
import local/pretty { Doc, annotate, group, join, line, paragraph }

fn main() {
  phrase: Doc<Int> = annotate(1, paragraph("this term"))
  doc: Doc<Int> = join([paragraph("see "), phrase, paragraph(" for more")], group(line()))
  Console.print(doc.render(80))
  Console.print(doc.render(10))
}
```
```text
see this term for more
see this
term for
more
```
Leave out a paragraph that has no words, or the lines on both sides of it will each print.

## Spaces at the ends of lines
The printer never leaves a space of its own at the end of a line, even the last one. A flat `line`'s
space is dropped if no text or comment follows it on its line, and a line that's left with nothing
isn't indented. So `spread([text("class A"), empty()])` prints `class A`, with no space after it.
- A dropped space still counts toward whether a group fits, and toward the column of an `align`.
- It has no event, and spans give positions in what's really printed. An annotation around only
  dropped spaces comes out as an empty span at the end of its line.
- Spaces that you write in `text`, `if_broken`, `comment` or a marker are never dropped, since they
  may be part of a string literal. They count as text, so whatever comes before them stays too.

## Speed
Time is in proportion to the size of the document and of its output, however deeply it's nested, and
a million parts take under a second. The exception is a group with conditional text before its first
line, or with conditional text and no line. A line with one is searched again whenever a decision
has to read further along it. At worst that multiplies the time by the width, so it can be slow when
thousands of groups overflow a page that's thousands of columns wide. A trailing comma comes after a
line, and needs no search.

Only the current line is read ahead. A `:new_line` belongs to the line that it starts, and reads
enough of that line to tell whether it's blank. A flat `line`'s space reads on in the same way, to
the next text or the end of its line. A wrapped comment is measured a word at a time.

## What's proved
Stet's prover has checked that `layout`, `render` and `render_annotated` all give exactly the layout
that a set of plain definitions describes. It has also checked these laws of that layout, for every
document and every width.

**Text and groups**
- Your text comes out complete and in order, and so do the annotations of a document with no
  comments. The width only changes whitespace, the side of an `if_broken` that's printed, and how
  often a wrapped comment's marker is repeated.
- A newline inside `text` comes out as it is, with no indentation after it.
- A group always breaks if it holds a `hard_line`, a newline or the break that a comment waits for.
  Any other group is flat exactly when its line can then end within the width, counting dropped
  spaces but not comments. So only a comment can overflow a flat group's line.
- It makes no difference to the output how the parts of a `concat` are gathered into smaller ones.
- Rendering always ends, so long as the function that measures text does.

**Annotations**
- Adding or removing annotations never changes the rendered text, or any event but their own.
- Each text and comment is inside exactly the annotations that you wrote around it, in that order.
- Annotations come out properly nested. Each `:begin` has a span, whose bytes are just what's
  printed up to its `:end`.

**Comments**
- Each comment comes out once, in order, just before the break that it waits for or at the end.
  Nothing follows it on its line. This law takes a wrapped comment as a whole.
- No line end that you put in a comment is printed. For a `comment` or a marker, that's because it's
  checked on every call.

**Spaces**
- A flat `line` prints its space exactly when text or a comment follows it on its line. Dropping
  spaces moves no line break, and takes nothing from the text but spaces at the ends of lines.
- The printer leaves no space of its own at the end of a line. This law only covers documents that
  have no comments, and no text or conditional text with a space at its end or before a newline. One
  `text("x = ")` anywhere puts a document outside it.

**Where the proofs stop.** They're checked here for `Int` annotations and the default measure, whose
widths are taken as right. A line's width is taken to be the sum of its pieces' widths. The proofs
cover calls that return, and don't show that a call won't panic. If a claim of yours relies on one
of the package's, Stet proves that again for your own types and measure.

**Checked at run time.** A measurement below 0 or above 2^56 panics, and so does an LF in
`if_broken`, a line end in `comment` or a marker, and an empty marker. Indexes and overflow are
checked too, so it panics if the nesting, or the total width of all the text, passes the limit of an
Int.

## What's only tested
- The printer reads no further ahead than it must. On generated documents, it measures no text past
  the first place that settles whether a group fits.
- It's fast, and copes with very deep documents. Scripts print a million parts, comments or spaces
  in many shapes. Another prints generated documents, without comments, at a width of 80 and with no
  limit. Their time limits catch quadratic time but not a small slowdown.
- In a document with comments, an annotation is only split into several spans as described above,
  and those cover the right whitespace.
- No space of the printer's ends a line, even in the documents that the law above leaves out.
- Comments line up, and a wrapped one has all of its words, a marker on each line and as many words
  as fit. The definitions say how they're built, but no law checks that.
- Prose is split into words at each line end, and not at a no-break space.
- The right items of a list get commas, and adding items of only comments changes none of a broken
  list's text or commas. Telling those items from elements is proved.
- Paragraphs with `group(line())` between them wrap as one.
- `spans_at` finds the right spans, and `join`, `spread`, `fill`, `paragraph`, `hang`, `bracket` and
  `comma_list` build the right documents. The laws hold of whatever those build, but it's only
  tested that annotating or regrouping their arguments leaves the layout alone.
- Another program can add the package, run the examples above and pass its own proofs.

Text and spans are also compared with a separate, slow model on generated documents.

## Where things are
| Where | What's there |
|-|-|
| pretty.stet, combinators.stet, output.stet | All that you can call |
| engine/ | The rest of the code that runs, with its own lemmas in engine/proofs/ |
| definitions/ | What the layout has to be, stated plainly. None of it runs |
| laws/ | The laws above, which proved.stet gathers. The lemmas behind them are in proofs/ |
| tests/ | The tests, and their slow models |
| test/ | Scripts that print very large documents, and that use the package from another program |

`stet prove` checks the proofs, and `stet test --scripts` runs the tests and the scripts.
