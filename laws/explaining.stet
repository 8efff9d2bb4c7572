// Putting a result into words never panics, and takes the right number of lines.

part of proved

// Explaining a result doesn't panic, given the lists that were resolved.
pub fn resolve_and_explain(
  signatures: [Signature<Int>],
  arguments: [Argument<Int>],
  rank: fn(Int, Int) -> Int?,
  tie_rules: [TieRule],
) -> Text {
  claim never panics
  claim terminates

  resolve(signatures, arguments, rank, tie_rules).explain(signatures, arguments)
}

// Explaining why a call doesn't fit one signature doesn't panic, given that signature and call.
pub fn bind_and_explain(
  signature: Signature<Int>,
  arguments: [Argument<Int>],
  rank: fn(Int, Int) -> Int?,
) -> Text? {
  claim never panics
  claim terminates

  :misfit(misfit) = bind(signature, arguments, rank) else return none
  misfit.explain(signature, arguments)
}

// Explaining a result under a subtype test doesn't panic, given the lists that were resolved.
pub fn resolve_with_subtypes_and_explain(
  signatures: [Signature<Int>],
  arguments: [Argument<Int>],
  rank: fn(Int, Int) -> Int?,
  is_as_narrow: fn(Int, Int) -> Bool,
  tie_rules: [TieRule],
) -> Text {
  claim never panics
  claim terminates

  resolve_with_subtypes(signatures, arguments, rank, is_as_narrow, tie_rules)
    .explain(signatures, arguments)
}

// Explaining a comparison doesn't panic, and its words are one line whatever the types contain.
pub fn compare_and_explain(
  first: Signature<Text>,
  second: Signature<Text>,
  arguments: [Argument<Text>],
  rank: fn(Text, Text) -> Int?,
  is_as_narrow: fn(Text, Text) -> Bool,
  tie_rules: [TieRule],
) -> Text? {
  claim never panics
  claim terminates
  claim if result is some(words) { has_only_line_feeds(words, 0) }

  answer = try compare(first, second, arguments, rank, is_as_narrow, tie_rules)
  answer.explain(first, second, arguments)
}

// Whatever the names and types contain, an explanation is one line, plus one for each rival or each
// signature that doesn't fit. Here the types are texts, since an Int prints nothing to escape.
pub fn explain_with_any_types(
  signatures: [Signature<Text>],
  arguments: [Argument<Text>],
  rank: fn(Text, Text) -> Int?,
  tie_rules: [TieRule],
) -> (Resolution, Text) {
  claim has_only_line_feeds(result.1, match result.0 {
    :chosen(_) => 0
    :ambiguous(rivals) => rivals.size
    :no_match(_) => signatures.size
  })

  resolution = resolve(signatures, arguments, rank, tie_rules)
  (resolution, resolution.explain(signatures, arguments))
}
