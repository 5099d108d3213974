// Shows that replacing the wide line ends leaves none in any word.

part of line_ends

// Replacing `part` with a space leaves none of it, and doesn't make any other that wasn't there.
proof fn replacing_leaves_none(bytes: [u8], part: [u8], other: [u8]) {
  require part.size > 0, other.size > 0, not other.has(' ')
  require other == part or not bytes.contains(other)
  decreases bytes.size
  claim not bytes.replace(part, " ").contains(other)

  if bytes.find_bytes(part) is some(at) {
    replacing_leaves_none(bytes[at + part.size..], part, other)
  }
}

proof fn gaps_leave_no_wide_line_end(prose: [u8]) {
  spec first = prose.replace("\u{85}", " ")
  spec second = first.replace("\u{2028}", " ")
  spec third = second.replace("\u{2029}", " ")
  claim not (third.contains("\u{85}") or third.contains("\u{2028}") or third.contains("\u{2029}"))

  // Each replacement removes its own line end, and brings back none of the earlier ones.
  replacing_leaves_none(prose, "\u{85}", "\u{85}")
  replacing_leaves_none(first, "\u{2028}", "\u{85}")
  replacing_leaves_none(first, "\u{2028}", "\u{2028}")
  replacing_leaves_none(second, "\u{2029}", "\u{85}")
  replacing_leaves_none(second, "\u{2029}", "\u{2028}")
  replacing_leaves_none(second, "\u{2029}", "\u{2029}")
}

proof fn words_are_one_line(prose: [u8]) {
  require not (prose.contains("\u{85}") or prose.contains("\u{2028}") or prose.contains("\u{2029}"))
  claim every word in prose.word_list() { is_one_line(word) }
}
