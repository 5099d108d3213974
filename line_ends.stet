// The characters at which some language ends a line comment, and runs what follows as code.

// Whether no line end is printed for a comment, which prints its marker and its prose's words.
pub spec fn is_safe_comment(marker: [u8], prose: [u8]) -> Bool {
  is_one_line(marker) and every word in prose.word_list() { is_one_line(word) }
}

spec fn is_one_line(bytes: [u8]) -> Bool {
  not (bytes.has('\n')
    or bytes.has('\r')
    or bytes.contains("\u{85}")
    or bytes.contains("\u{2028}")
    or bytes.contains("\u{2029}"))
}
