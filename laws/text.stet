// The laws of text: changing the width changes only whitespace and conditional text.

part of proved

// At every width, the events are the document's own text and annotations, in order. All that's left
// to choose is the whitespace at each line, and which side of each conditional text is printed.
// Comments are placed first, in the same way at every width, and that leaves a document with none
// as it is.
pub proof fn only_whitespace_and_conditional_text_vary(doc: Doc<Int>, paper: Paper) {
  claim if doc.layout(paper.width, paper.measure) returns layout {
    is_a_printing(layout.remaining(), placed(doc.tokens()))
  }

  printing_follows_tokens(placed(doc.tokens()), Page {}, paper.width, paper.measure)
}

// A flat line prints its space exactly when text follows it on its line.
spec fn is_a_printing(outputs: [Output<Int>], tokens: [Token<Int>]) -> Bool {
  decreases tokens.size

  token = tokens.first() else return outputs.is_empty()
  is_stray_space = token is :line(:space) and starts_blank(outputs)
  ((may_print_nothing(token) or is_stray_space) and is_a_printing(outputs, tokens[1..]))
    or (outputs.size > 0
      and may_print(token, outputs[0])
      and not (token is :line(:space) and outputs[0] is :text(_) and starts_blank(outputs[1..]))
      and is_a_printing(outputs[1..], tokens[1..]))
}

spec fn may_print(token: Token<Int>, output: Output<Int>) -> Bool {
  match (token, output) {
    (:text(given) | :marker(given), :text(text)) => text == given
    (:conditional(broken, flat), :text(text)) => text == broken or text == flat
    (:line(:space | :end_of_code), :text(text)) => text == " "
    (:line(:space | :soft | :hard), :new_line(_)) | (:line(:verbatim), :new_line(0)) => true
    (:begin(given), :begin(annotation)) | (:end(given), :end(annotation)) => annotation == given
    else => false
  }
}

spec fn may_print_nothing(token: Token<Int>) -> Bool {
  match token {
    :text(text) => text.is_empty()
    :conditional(broken, flat) => broken.is_empty() or flat.is_empty()
    :line(line) => line is :soft | :end_of_code
    :comment(_, _) | :begin(_) | :end(_) => false
    :marker(_) | :indent(_) | :end_indent | :group | :end_group => true
  }
}

// So a text's newlines come out as they are too, wherever it is in a document and at every width.
pub proof fn text_comes_out_exactly(content: Str, outputs: [Output<Int>], paper: Paper) {
  require is_a_printing(outputs, text<Int>(content).tokens())
  claim text_of(outputs, paper.measure) == content.bytes
  claim every output in outputs {
    if output is :text(piece) { not piece.has('\n') }
  }

  printing_spells_text(content, outputs, paper.measure)
}
