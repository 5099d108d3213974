// Shows how a concatenation's tokens follow from those of its parts, for laws/alike.stet.

part of proved

proof fn tokens_around(before: [Doc<Int>], doc: Doc<Int>, after: [Doc<Int>]) {
  spec whole = joined_tokens(before + [doc] + after)
  claim identical(whole, joined_tokens(before) + doc.tokens() + joined_tokens(after))
  claim identical(
    bare_tokens(whole),
    bare_tokens(joined_tokens(before))
      + bare_tokens(doc.tokens())
      + bare_tokens(joined_tokens(after)),
  )
}

proof fn joining_splits_in_three(first: [Doc<Int>], second: [Doc<Int>], third: [Doc<Int>]) {
  claim identical(
    joined_tokens(first + second + third),
    joined_tokens(first) + joined_tokens(second) + joined_tokens(third),
  )
}
