// A pretty printer. Describe a document once, and print it at any width.

pub module

part combinators, output

import unicode
import ./definitions/rules
import ./definitions/summaries { summary_of_all }
import ./definitions/tokens { has_comment, has_forced_line, has_text, tokens_of_all }
import ./engine/line_ends { has_line_end, is_safe_comment, with_ascii_gaps }
import ./engine/printer
import ./engine/proofs/summary_is_true { summary_is_true }
import ./engine/root { Root }
import ./engine/ruler { Ruler }
import ./engine/summary { Choice }
import ./engine/tree { Line, Token }

// A document, whose annotations have the type A. It never changes, and a copy shares its memory.
pub type Doc<A: Owned = ()> { internal readonly root: Root<A> }
  claim @root.summary.has_forced_line == has_forced_line(@root.tokens())
  claim has_safe_comments(@root.tokens())

internal fn Doc.choice(self) -> Choice { @root.summary.choice() }

// What the claims know a document by. definitions/rules.stet says how tokens are laid out.
internal spec fn Doc.tokens(self) -> [Token<A>] { @root.tokens() }

internal spec fn joined_tokens<A: Owned>(parts: [Doc<A>]) -> [Token<A>] {
  if parts.is_empty() { [] } else { parts[0].tokens() + joined_tokens(parts[1..]) }
}

spec fn choice_of_all<A: Owned>(parts: [Doc<A>]) -> Choice {
  if parts.any(part => part.choice() is :must_break) { return :must_break }
  if parts.any(part => part.choice() is :flat_or_broken) { :flat_or_broken } else { :nothing }
}

spec fn has_safe_comments<A: Owned>(tokens: [Token<A>]) -> Bool {
  every token in tokens {
    if token is :comment(marker, prose) { is_safe_comment(marker, prose) }
  }
}

fn Doc.of_text(content: Str) -> Doc<A> { Doc { root: Root.text(content) } }
fn Doc.of_line(kind: Line) -> Doc<A> { Doc { root: Root.line(kind) } }

// Prints nothing.
pub fn empty<A: Owned>() -> Doc<A> {
  claim result.tokens().is_empty() and result.choice() is :nothing

  Doc { root: Root.empty() }
}

// Prints `content` exactly as it is. A newline in it starts a line with no indentation, and breaks
// every group around it.
pub fn text<A: Owned>(content: Str) -> Doc<A> {
  claim identical(result.tokens(), rules.tokens_of_text<A>(content))
  claim result.choice() == if content.has('\n') { :must_break } else { :nothing }

  if not content.has('\n') { return Doc.of_text(content) }

  var parts = List<Doc<A>>(), rest = content
  while rest.find('\n') is some(at) {
    decreases rest.size
    invariant identical(
      joined_tokens(parts) + rules.tokens_of_text<A>(rest),
      rules.tokens_of_text<A>(content),
    )

    parts.extend([Doc<A>.of_text(rest[..at]), Doc<A>.of_line(:verbatim)])
    rest = rest[at + 1..]
  }

  last = Doc<A>.of_text(rest)
  proof joining_splits(parts, [last])
  parts.push(last)
  concat(parts)
}

// A space if its group stays on one line, and otherwise a line break. The space is dropped if no
// text or comment follows it on its line, but it still counts toward fitting and alignment.
pub fn line<A: Owned>() -> Doc<A> {
  claim identical(result.tokens(), [:line(:space)]) and result.choice() is :flat_or_broken

  Doc.of_line(:space)
}

// Nothing if its group stays on one line, and otherwise a line break.
pub fn soft_line<A: Owned>() -> Doc<A> {
  claim identical(result.tokens(), [:line(:soft)]) and result.choice() is :flat_or_broken

  Doc.of_line(:soft)
}

// Always starts a new line, and breaks every group around it.
pub fn hard_line<A: Owned>() -> Doc<A> {
  claim identical(result.tokens(), [:line(:hard)])

  Doc.of_line(:hard)
}

// Prints `broken` if its group breaks and `flat` if it doesn't, as for a trailing comma.
pub fn if_broken<A: Owned>(broken: Str, flat: Str = "") -> Doc<A> {
  require not broken.has('\n'), not flat.has('\n')
  claim identical(result.tokens(), [:conditional(broken, flat)])
  claim result.choice() is :flat_or_broken

  Doc { root: Root.conditional(broken, flat) }
}

// A line comment, such as "// why", which is printed as it is. It waits for the first `line`,
// `soft_line` or `hard_line` after it, which then always breaks, along with every group around that
// line. It never counts toward whether a group fits. It can't have a line end in it, which is an
// LF, CR, U+0085, U+2028 or U+2029.
pub fn comment<A: Owned>(content: Str) -> Doc<A> {
  require not has_line_end(content)
  claim identical(result.tokens(), if content.is_empty() { [] } else { [:comment(content, "")] })
  claim result.choice() is :nothing

  if content.is_empty() { empty() } else { wrapped_comment(content, "") }
}

// A line comment that waits as `comment` does, and whose prose is wrapped as a paragraph is. Each
// of its lines has `marker`, in the same column, and then at least one word. The marker can't have
// a line end in it.
pub fn wrapped_comment<A: Owned>(marker: Str, prose: Str) -> Doc<A> {
  require not marker.is_empty(), not has_line_end(marker)
  claim identical(result.tokens(), [:comment(marker, with_ascii_gaps(prose))])
    and result.choice() is :nothing

  Doc { root: Root.comment(marker, with_ascii_gaps(prose)) }
}

// Prints the parts one after another.
pub fn concat<A: Owned>(parts: [Doc<A>]) -> Doc<A> {
  claim identical(result.tokens(), joined_tokens(parts))
  claim result.choice() == choice_of_all(parts)

  proof joining_trees(parts)
  Doc { root: Root.sequence(parts, part => part.root) }
}

proof fn joining_trees<A: Owned>(parts: [Doc<A>]) {
  claim identical(tokens_of_all(parts.map(part => part.root.tree)), joined_tokens(parts))
  claim has_forced_line(joined_tokens(parts)) == parts.any(part => part.choice() is :must_break)
  claim summary_of_all(parts.map(part => part.root.tree)).choice() == choice_of_all(parts)
  claim has_safe_comments(joined_tokens(parts))

  if not parts.is_empty() { joining_trees(parts[1..]) }
}

proof fn joining_splits<A: Owned>(first: [Doc<A>], second: [Doc<A>]) {
  claim identical(joined_tokens(first + second), joined_tokens(first) + joined_tokens(second))
}

// Indents the lines that start inside `doc` by `spaces` more. A negative number indents them less.
pub fn nest<A: Owned>(spaces: Int, doc: Doc<A>) -> Doc<A> {
  claim identical(result.tokens(), [:indent(:by(spaces))] + doc.tokens() + [:end_indent])
  claim result.choice() == doc.choice()

  Doc { root: doc.root.indented(:by(spaces)) }
}

// Indents the lines that start inside `doc` to the column where it begins.
pub fn align<A: Owned>(doc: Doc<A>) -> Doc<A> {
  claim identical(result.tokens(), [:indent(:to_column)] + doc.tokens() + [:end_indent])
  claim result.choice() == doc.choice()

  Doc { root: doc.root.indented(:to_column) }
}

// Keeps `doc` on one line if it fits there, along with whatever has to follow it on that line.
// Otherwise all of its own lines break, and each group inside it decides for itself. Whatever is
// outside every group counts as broken.
pub fn group<A: Owned>(doc: Doc<A>) -> Doc<A> {
  claim if doc.choice() is :flat_or_broken {
    identical(result.tokens(), [:group] + doc.tokens() + [:end_group])
      and result.choice() is :nothing
  } else {
    identical(result, doc)
  }

  // A group that has to break is the same as none. So is one with nothing of its own to decide,
  // since if it fits on one line, then so does each group inside it. See laws/groups.stet.
  if doc.choice() is :flat_or_broken { Doc { root: doc.root.grouped() } } else { doc }
}

// Attaches `annotation` to whatever `doc` prints. It has no effect on the layout.
pub fn annotate<A: Owned>(take annotation: A, doc: Doc<A>) -> Doc<A> {
  claim identical(result.tokens(), [:begin(old annotation)] + doc.tokens() + [:end(old annotation)])
  claim result.choice() == doc.choice()

  Doc { root: doc.root.annotated(annotation) }
}
