// Laws about more than one call. This file is only here for its proofs, and users can't import it.
import ./overloads {
  Argument, Candidate, Resolution, Signature, TieRule, bind, has_only_line_feeds, resolve,
}

// Says whether the signature at `at` is the winner.
pub spec fn has_won(resolution: Resolution, at: Int) -> Bool {
  resolution is :chosen(winner) and winner.signature == at
}

// Says whether the signature at `at` is one of the tied rivals.
pub spec fn is_tied(resolution: Resolution, at: Int) -> Bool {
  resolution is :ambiguous(rivals) and any rival in rivals { rival.signature == at }
}

// Says whether `shuffled` is `declared` in another order. Its item i is `declared[origins[i]]`, and
// `places` is the inverse of `origins`.
pub spec fn is_shuffle(
  declared: [Signature<Int>],
  shuffled: [Signature<Int>],
  origins: [Size],
  places: [Size],
) -> Bool {
  declared.size == shuffled.size == origins.size == places.size
    and every at, origin in origins {
      origin < declared.size and places[origin] == at and identical(shuffled[at], declared[origin])
    }
    and every at, place in places {
      place < declared.size and origins[place] == at and identical(shuffled[place], declared[at])
    }
}

// Shuffling the declarations changes neither the winner nor the set of tied rivals.
pub fn resolve_in_both_orders(
  declared: [Signature<Int>],
  shuffled: [Signature<Int>],
  origins: [Size],
  places: [Size],
  arguments: [Argument<Int>],
  rank: fn(Int, Int) -> Int?,
  tie_rules: [TieRule],
) -> (Resolution, Resolution) {
  proved require is_shuffle(declared, shuffled, origins, places)
  claim every at, origin in origins { has_won(result.0, origin) == has_won(result.1, at) }
  claim every at, origin in origins { is_tied(result.0, origin) == is_tied(result.1, at) }

  (resolve(declared, arguments, rank, tie_rules), resolve(shuffled, arguments, rank, tie_rules))
}

// Explaining a result doesn't panic, given the lists that were resolved.
pub fn resolve_and_explain(
  signatures: [Signature<Int>],
  arguments: [Argument<Int>],
  rank: fn(Int, Int) -> Int?,
  tie_rules: [TieRule],
) -> Text {
  claim never panics
  claim terminates

  resolve(signatures, arguments, rank, tie_rules).explain(signatures, arguments)
}

// Nor does explaining why a call doesn't fit one signature.
pub fn bind_and_explain(
  signature: Signature<Int>,
  arguments: [Argument<Int>],
  rank: fn(Int, Int) -> Int?,
) -> Text? {
  claim never panics
  claim terminates

  :misfit(misfit) = bind(signature, arguments, rank) else return none
  misfit.explain(signature, arguments)
}

// Whatever the names and types contain, an explanation is one line, plus one for each rival or each
// signature that doesn't fit. Here the types are texts, since an Int prints nothing to escape.
pub fn explain_with_any_types(
  signatures: [Signature<Text>],
  arguments: [Argument<Text>],
  rank: fn(Text, Text) -> Int?,
  tie_rules: [TieRule],
) -> (Resolution, Text) {
  claim has_only_line_feeds(result.1, match result.0 {
    :chosen(_) => 0
    :ambiguous(rivals) => rivals.size
    :no_match(_) => signatures.size
  })

  resolution = resolve(signatures, arguments, rank, tie_rules)
  (resolution, resolution.explain(signatures, arguments))
}
