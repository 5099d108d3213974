// The inductions behind laws/text.stet.

part of proved

proof fn printing_follows_tokens(
  tokens: [Token<Int>],
  page: Page,
  width: Int,
  measure: fn(Str) -> Int,
) {
  require not has_comment(tokens)
  claim is_a_printing(trimmed(printed(tokens, page, width, measure)), tokens)

  if tokens.first() is some(token) {
    after = page_after(token, is_flat_at(tokens, page, width, measure), page, measure)
    printing_follows_tokens(tokens[1..], after, width, measure)
  }
}

proof fn printing_spells_text(content: Str, outputs: [Output<Int>], measure: fn(Str) -> Int) {
  require is_a_printing(outputs, tokens_of_text<Int>(content))
  decreases content.size
  claim text_of(outputs, measure) == content.bytes
  claim every output in outputs {
    if output is :text(piece) { not piece.has('\n') }
  }

  if content.bytes.find('\n') is some(at) {
    spec rest = tokens_of_text<Int>(content[at + 1..])
    if is_a_printing(outputs, [:line(:verbatim)] + rest) and at == 0 {
      printing_spells_text(content[at + 1..], outputs[1..], measure)
    } else {
      printing_spells_text(content[at + 1..], outputs[2..], measure)
    }
  }
}
