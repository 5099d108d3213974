// The characters at which some language ends a line comment, and runs what follows as code.

part proofs/line_ends

pub fn has_line_end(content: Str) -> Bool {
  content.has('\n') or content.has('\r') or has_wide_line_end(content)
}

// `words` doesn't split at these, as it does at LF and CR.
fn has_wide_line_end(content: Str) -> Bool {
  not content.is_ascii()
    and (content.contains("\u{85}") or content.contains("\u{2028}") or content.contains("\u{2029}"))
}

// Returns prose whose `words` end at every line end.
pub fn with_ascii_gaps(prose: Str) -> Text {
  claim every word in result.word_list() { is_one_line(word) }
  claim if not has_wide_line_end(prose) { result == prose }

  proof gaps_leave_no_wide_line_end(prose)
  spaced: Text = if has_wide_line_end(prose) {
    prose.replace("\u{85}", " ").replace("\u{2028}", " ").replace("\u{2029}", " ")
  } else {
    prose
  }

  proof words_are_one_line(spaced)
  spaced
}

// Whether no line end is printed for a comment, which prints its marker and its prose's words.
pub spec fn is_safe_comment(marker: [u8], prose: [u8]) -> Bool {
  is_one_line(marker) and every word in prose.word_list() { is_one_line(word) }
}

pub spec fn is_one_line(bytes: [u8]) -> Bool {
  not (bytes.has('\n')
    or bytes.has('\r')
    or bytes.contains("\u{85}")
    or bytes.contains("\u{2028}")
    or bytes.contains("\u{2029}"))
}
