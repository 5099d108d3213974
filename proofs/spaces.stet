// The inductions behind laws/spaces.stet.

part of proved

proof fn trimming_drops_only_trailing_spaces(outputs: [Output<Int>], measure: fn(Str) -> Int) {
  spec bytes = text_of(trimmed(outputs), measure)
  claim lacks_only_trailing_spaces(bytes, text_of(outputs, measure))
  claim if starts_blank(outputs) { is_end_of_line(bytes) }

  if outputs.first() is some(output) {
    spec part = text_of(trimmed(outputs[1..]), measure)
    spec whole = text_of(outputs[1..], measure)
    spec first = text_of([output], measure)
    trimming_drops_only_trailing_spaces(outputs[1..], measure)
    keeping_bytes(first, part, whole)
    if output is :new_line(_) and starts_blank(outputs[1..]) {
      dropping_spaces(first[1..], part, whole)
    }
  }
}

proof fn keeping_bytes(bytes: [u8], part: [u8], whole: [u8]) {
  require lacks_only_trailing_spaces(part, whole)
  claim lacks_only_trailing_spaces(bytes + part, bytes + whole)

  if not bytes.is_empty() { keeping_bytes(bytes[1..], part, whole) }
}

proof fn dropping_spaces(spaces: [u8], part: [u8], whole: [u8]) {
  require lacks_only_trailing_spaces(part, whole), is_end_of_line(part)
  require every byte in spaces { byte == ' ' }
  claim lacks_only_trailing_spaces(part, spaces + whole)

  if not spaces.is_empty() { dropping_spaces(spaces[1..], part, whole) }
}

spec fn are_tidy(outputs: [Output<Int>]) -> Bool {
  output = outputs.first() else return true
  are_tidy(outputs[1..])
    and if output is :text(text) {
      not is_end_of_line(text.bytes) and not has_trailing_space(text.bytes)
    }
}

proof fn tidy_code_prints_tidy_text(
  tokens: [Token<Int>],
  page: Page,
  width: Int,
  measure: fn(Str) -> Int,
) {
  require every token in tokens { is_tidy_code(token) }
  claim are_tidy(printed(tokens, page, width, measure))

  if tokens.first() is some(token) {
    after = page_after(token, is_flat_at(tokens, page, width, measure), page, measure)
    tidy_code_prints_tidy_text(tokens[1..], after, width, measure)
  }
}

proof fn trimming_leaves_no_space(outputs: [Output<Int>], measure: fn(Str) -> Int) {
  require are_tidy(outputs)

  spec bytes = text_of(trimmed(outputs), measure)
  claim not has_trailing_space(bytes)
  claim starts_blank(outputs) or not is_end_of_line(bytes)

  if outputs.first() is some(output) {
    spec rest = text_of(trimmed(outputs[1..]), measure)
    spec first = text_of([output], measure)
    trimming_leaves_no_space(outputs[1..], measure)
    joining_leaves_no_space(first, rest)
    if output is :new_line(_) { joining_leaves_no_space(first[1..], rest) }
  }
}

proof fn joining_leaves_no_space(first: [u8], rest: [u8]) {
  require not has_trailing_space(rest)
  claim if not has_trailing_space(first) or not (first.has('\n') or is_end_of_line(rest)) {
    not has_trailing_space(first + rest)
  }

  if not first.is_empty() { joining_leaves_no_space(first[1..], rest) }
}
