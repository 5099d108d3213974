// Shows that replacing the wide line ends leaves none in any word.

part of line_ends

proof fn replacing_leaves_none(bytes: [u8], part: [u8], other: [u8]) {
  require part.size > 0, other.size > 0, not other.has(' ')
  require other == part or not bytes.contains(other)
  decreases bytes.size
  claim not bytes.replace(part, " ").contains(other)

  if bytes.find_bytes(part) is some(at) {
    if other != part {
      slices_have_none(bytes, 0, at, other)
      slices_have_none(bytes, at + part.size, bytes.size, other)
    }

    replacing_leaves_none(bytes[at + part.size..], part, other)
    a_space_keeps_apart(bytes[..at], bytes[at + part.size..].replace(part, " "), other)
  }
}

proof fn a_space_keeps_apart(before: [u8], after: [u8], part: [u8]) {
  require not part.has(' '), not before.contains(part), not after.contains(part)

  spec whole = before + [' '] + after
  claim not whole.contains(part)

  prove every at in 0..whole.size + 1 { not appears_at(whole, part, at) } by {
    prove not appears_at(before, part, at)
    prove not appears_at(after, part, at - before.size - 1)
    prove if at <= before.size < at + part.size { part[before.size - at] != whole[before.size] }
  }
}

proof fn slices_have_none(bytes: [u8], start: Int, end: Int, part: [u8]) {
  require 0 <= start <= end <= bytes.size, not bytes.contains(part)
  claim not bytes[start..end].contains(part)

  prove every at in 0..end - start + 1 { not appears_at(bytes[start..end], part, at) } by {
    prove not appears_at(bytes, part, start + at)
  }
}

proof fn words_have_none(bytes: [u8], part: [u8]) {
  require not bytes.contains(part)
  decreases bytes.size
  claim every word in bytes.word_list() { not word.contains(part) }

  start = bytes.word_start(0)
  if start < bytes.size {
    end = bytes.word_end(start + 1)
    slices_have_none(bytes, start, end, part)
    slices_have_none(bytes, end, bytes.size, part)
    words_have_none(bytes[end..], part)
  }
}

proof fn gaps_leave_no_wide_line_end(prose: [u8]) {
  spec first = prose.replace("\u{85}", " ")
  spec second = first.replace("\u{2028}", " ")
  spec third = second.replace("\u{2029}", " ")
  claim not (third.contains("\u{85}") or third.contains("\u{2028}") or third.contains("\u{2029}"))

  replacing_leaves_none(prose, "\u{85}", "\u{85}")
  replacing_leaves_none(first, "\u{2028}", "\u{85}")
  replacing_leaves_none(first, "\u{2028}", "\u{2028}")
  replacing_leaves_none(second, "\u{2029}", "\u{85}")
  replacing_leaves_none(second, "\u{2029}", "\u{2028}")
  replacing_leaves_none(second, "\u{2029}", "\u{2029}")
}

proof fn words_are_one_line(prose: [u8]) {
  require not (prose.contains("\u{85}") or prose.contains("\u{2028}") or prose.contains("\u{2029}"))
  claim every word in prose.word_list() { is_one_line(word) }

  words_have_none(prose, "\u{85}")
  words_have_none(prose, "\u{2028}")
  words_have_none(prose, "\u{2029}")
}
