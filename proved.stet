// The laws that users rely on, stated about the real functions. They're this file's parts in laws/,
// and the lemmas behind them are in proofs/. None of this runs, and it can't be imported.

part definitions/as_written
part laws/alike, laws/comments, laws/groups, laws/spaces, laws/spans, laws/text
part proofs/comments, proofs/fitting, proofs/groups, proofs/landings, proofs/recipes
part proofs/regrouping, proofs/spaces, proofs/spans, proofs/text, proofs/without_annotations

import ./definitions/placing {
  Wait, covers_comment, crossing, landing, moved, placed, released, spelled, spelled_words,
  wait_after, without_broken_groups,
}
import ./definitions/rules {
  Output, Page, columns_needed, extents_of, is_flat_at, layout_of, output_of, page_after, printed,
  size_inside, size_of, starts_blank, text_of, text_width, token_width, tokens_of_text, trimmed,
}
import ./definitions/tokens {
  has_comment, is_break, lands_within, tokens_of, tokens_of_all, waits_after,
}
import ./engine/line_ends { is_one_line, with_ascii_gaps }
import ./engine/summary { Choice }
import ./engine/tree { Token, Tree }
import ./pretty {
  Doc, align, annotate, comment, concat, empty, group, hard_line, if_broken, joined_tokens, line,
  nest, soft_line, text, wrapped_comment,
}

// Only a stored function can be passed on to `layout`.
pub data Paper { width: Int, measure: fn(Str) -> Int }

// A generic function's claims are only proved for the calls that something makes.
pub fn render_both_ways(doc: Doc<Int>, paper: Paper) -> (Text, Text) {
  claim terminates
  claim result.0 == result.1

  (doc.render(paper.width, paper.measure), doc.render_annotated(paper.width, paper.measure).text)
}
