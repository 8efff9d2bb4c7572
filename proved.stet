// Laws about more than one call. This file is only here for its proofs, and users can't import it.
import ./overloads {
  Argument, Candidate, Resolution, Signature, TieRule, beats, bind, compare, has_only_line_feeds,
  is_better, outranks, resolve, resolve_with_subtypes, usual_tie_rules, Binding, Comparison,
}

// Says whether the signature at `at` is the winner.
pub spec fn has_won(resolution: Resolution, at: Int) -> Bool {
  resolution is :chosen(winner) and winner.signature == at
}

// Says whether the signature at `at` is one of the tied rivals.
pub spec fn is_tied(resolution: Resolution, at: Int) -> Bool {
  resolution is :ambiguous(rivals) and any rival in rivals { rival.signature == at }
}

// Says whether `shuffled` is `declared` in another order. Its item i is `declared[origins[i]]`, and
// `places` is the inverse of `origins`.
pub spec fn is_shuffle(
  declared: [Signature<Int>],
  shuffled: [Signature<Int>],
  origins: [Size],
  places: [Size],
) -> Bool {
  declared.size == shuffled.size == origins.size == places.size
    and every at, origin in origins {
      origin < declared.size and places[origin] == at and identical(shuffled[at], declared[origin])
    }
    and every at, place in places {
      place < declared.size and origins[place] == at and identical(shuffled[place], declared[at])
    }
}

// Shuffling the declarations changes neither the winner nor the set of tied rivals.
pub fn resolve_in_both_orders(
  declared: [Signature<Int>],
  shuffled: [Signature<Int>],
  origins: [Size],
  places: [Size],
  arguments: [Argument<Int>],
  rank: fn(Int, Int) -> Int?,
  tie_rules: [TieRule],
) -> (Resolution, Resolution) {
  proved require is_shuffle(declared, shuffled, origins, places)
  claim every at, origin in origins { has_won(result.0, origin) == has_won(result.1, at) }
  claim every at, origin in origins { is_tied(result.0, origin) == is_tied(result.1, at) }

  before = resolve(declared, arguments, rank, tie_rules)
  after = resolve(shuffled, arguments, rank, tie_rules)
  prove if before is :chosen(winner) { has_won(after, places[winner.signature]) }
  prove if after is :chosen(winner) { has_won(before, origins[winner.signature]) }
  prove (before is :no_match(_)) == (after is :no_match(_))

  prove if after is :ambiguous(rivals) {
    every rival in rivals { is_tied(before, origins[rival.signature]) }
  }

  (before, after)
}

// Nor does it under a subtype test, whatever that answers.
pub fn resolve_with_subtypes_in_both_orders(
  declared: [Signature<Int>],
  shuffled: [Signature<Int>],
  origins: [Size],
  places: [Size],
  arguments: [Argument<Int>],
  rank: fn(Int, Int) -> Int?,
  is_as_narrow: fn(Int, Int) -> Bool,
  tie_rules: [TieRule],
) -> (Resolution, Resolution) {
  proved require is_shuffle(declared, shuffled, origins, places)
  claim every at, origin in origins { has_won(result.0, origin) == has_won(result.1, at) }

  // No rival is lost. Undoing a shuffle is a shuffle too, so none is gained either.
  claim every at, place in places {
    if is_tied(result.0, at) { is_tied(result.1, place) }
  }

  before = resolve_with_subtypes(declared, arguments, rank, is_as_narrow, tie_rules)
  after = resolve_with_subtypes(shuffled, arguments, rank, is_as_narrow, tie_rules)
  prove if before is :chosen(winner) { has_won(after, places[winner.signature]) }
  prove if after is :chosen(winner) { has_won(before, origins[winner.signature]) }
  prove (before is :no_match(_)) == (after is :no_match(_))
  :ambiguous(rivals) = before else return (before, after)
  :ambiguous(others) = after else return (before, after)

  // Only an unbeaten signature can put a rival out, and whatever beats a rival is beaten in any
  // order.
  prove every rival in rivals { is_tied(after, places[rival.signature]) } by {
    spec own = declared[rival.signature]
    prove identical(shuffled[places[rival.signature]], own)
    prove bind(shuffled[places[rival.signature]], arguments, rank) == :fits(rival.binding)
    prove every leader in others {
      if beats(
        shuffled[leader.signature],
        leader.binding,
        own,
        rival.binding,
        is_as_narrow,
        tie_rules,
      ) {
        any third in shuffled {
          bind(third, arguments, rank) is :fits(fit)
            and beats(
              third,
              fit,
              shuffled[leader.signature],
              leader.binding,
              is_as_narrow,
              tie_rules,
            )
        }
      }
    } by {
      prove identical(shuffled[leader.signature], declared[origins[leader.signature]])
      prove any at, third in declared {
        identical(shuffled[places[at]], third)
          and bind(third, arguments, rank) is :fits(fit)
          and beats(third, fit, shuffled[leader.signature], leader.binding, is_as_narrow, tie_rules)
      }
    }
  }

  (before, after)
}

// With equal priorities and no list of tie rules, only the bindings decide.
pub proof fn usual_rules_need_only_bindings(
  a: Signature<Int>,
  a_fit: Binding,
  b: Signature<Int>,
  b_fit: Binding,
) {
  require a.priority == b.priority
  claim outranks(a, a_fit, b, b_fit, usual_tie_rules) == is_better(a_fit, b_fit)
}

// Without a subtype test, `compare` says that one wins exactly when it does for `resolve`.
pub fn compare_without_a_test(
  first: Signature<Int>,
  second: Signature<Int>,
  arguments: [Argument<Int>],
  rank: fn(Int, Int) -> Int?,
  tie_rules: [TieRule],
) -> Comparison? {
  claim if result is some(answer)
      and bind(first, arguments, rank) is :fits(a)
      and bind(second, arguments, rank) is :fits(b) {
    (answer.winner() == :first) == outranks(first, a, second, b, tie_rules)
      and (answer.winner() == :second) == outranks(second, b, first, a, tie_rules)
  }

  compare(first, second, arguments, rank, tie_rules: tie_rules)
}

// Explaining a result doesn't panic, given the lists that were resolved.
pub fn resolve_and_explain(
  signatures: [Signature<Int>],
  arguments: [Argument<Int>],
  rank: fn(Int, Int) -> Int?,
  tie_rules: [TieRule],
) -> Text {
  claim never panics
  claim terminates

  resolve(signatures, arguments, rank, tie_rules).explain(signatures, arguments)
}

// Nor does explaining why a call doesn't fit one signature.
pub fn bind_and_explain(
  signature: Signature<Int>,
  arguments: [Argument<Int>],
  rank: fn(Int, Int) -> Int?,
) -> Text? {
  claim never panics
  claim terminates

  :misfit(misfit) = bind(signature, arguments, rank) else return none
  misfit.explain(signature, arguments)
}

// Nor does explaining a result under a subtype test.
pub fn resolve_with_subtypes_and_explain(
  signatures: [Signature<Int>],
  arguments: [Argument<Int>],
  rank: fn(Int, Int) -> Int?,
  is_as_narrow: fn(Int, Int) -> Bool,
  tie_rules: [TieRule],
) -> Text {
  claim never panics
  claim terminates

  resolve_with_subtypes(signatures, arguments, rank, is_as_narrow, tie_rules)
    .explain(signatures, arguments)
}

// Nor does explaining a comparison, whose words are one line whatever the types contain.
pub fn compare_and_explain(
  first: Signature<Text>,
  second: Signature<Text>,
  arguments: [Argument<Text>],
  rank: fn(Text, Text) -> Int?,
  is_as_narrow: fn(Text, Text) -> Bool,
  tie_rules: [TieRule],
) -> Text? {
  claim never panics
  claim terminates
  claim if result is some(words) { has_only_line_feeds(words, 0) }

  answer = try compare(first, second, arguments, rank, is_as_narrow, tie_rules)
  answer.explain(first, second, arguments)
}

// Whatever the names and types contain, an explanation is one line, plus one for each rival or each
// signature that doesn't fit. Here the types are texts, since an Int prints nothing to escape.
pub fn explain_with_any_types(
  signatures: [Signature<Text>],
  arguments: [Argument<Text>],
  rank: fn(Text, Text) -> Int?,
  tie_rules: [TieRule],
) -> (Resolution, Text) {
  claim has_only_line_feeds(result.1, match result.0 {
    :chosen(_) => 0
    :ambiguous(rivals) => rivals.size
    :no_match(_) => signatures.size
  })

  resolution = resolve(signatures, arguments, rank, tie_rules)
  (resolution, resolution.explain(signatures, arguments))
}
