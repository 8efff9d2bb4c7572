// Laws about more than one call. This file is only here for its proofs, and users can't import it.
import ./overloads {
  Argument, Candidate, Resolution, Signature, TieRule, beats_with_subtypes, bind, candidate_at,
  compare, has_only_line_feeds, collected_count, default_count, variadic_count, ranks_no_worse,
  beats_without_subtypes, resolve, resolve_with_subtypes, usual_tie_rules, Binding, Comparison, Fit,
  Misfit, answers_to, fills_each, is_placement, is_reason, is_true_of, keeps_call_order,
  starts_placement, uses_each_once,
}

part proofs/renaming

// Says whether the signature at `at` is the winner.
pub spec fn has_won(resolution: Resolution, at: Int) -> Bool {
  resolution is :chosen(winner) and winner.signature == at
}

// Says whether the signature at `at` is one of the tied rivals.
pub spec fn is_tied(resolution: Resolution, at: Int) -> Bool {
  resolution is :ambiguous(rivals) and any rival in rivals { rival.signature == at }
}

// Says whether `shuffled` is `declared` in another order. Its item i is `declared[origins[i]]`, and
// `places` is the inverse of `origins`.
pub spec fn is_shuffle(
  declared: [Signature<Int>],
  shuffled: [Signature<Int>],
  origins: [Size],
  places: [Size],
) -> Bool {
  declared.size == shuffled.size == origins.size == places.size
    and every at, origin in origins {
      origin < declared.size and places[origin] == at and identical(shuffled[at], declared[origin])
    }
    and every at, place in places {
      place < declared.size and origins[place] == at and identical(shuffled[place], declared[at])
    }
}

// The same candidate, once each signature has gone to its position in `places`.
spec fn moved(candidate: Candidate, places: [Size]) -> Candidate {
  place = places.get(candidate.signature) else return candidate
  Candidate { ..candidate, signature: place }
}

// Shuffling the declarations changes neither the winner nor the set of tied rivals.
pub fn resolve_in_both_orders(
  declared: [Signature<Int>],
  shuffled: [Signature<Int>],
  origins: [Size],
  places: [Size],
  arguments: [Argument<Int>],
  rank: fn(Int, Int) -> Int?,
  tie_rules: [TieRule],
) -> (Resolution, Resolution) {
  proved require is_shuffle(declared, shuffled, origins, places)
  claim every at, origin in origins { has_won(result.0, origin) == has_won(result.1, at) }
  claim every at, origin in origins { is_tied(result.0, origin) == is_tied(result.1, at) }

  before = resolve(declared, arguments, rank, tie_rules)
  after = resolve(shuffled, arguments, rank, tie_rules)
  prove if before is :chosen(winner) { has_won(after, places[winner.signature]) }
  prove if after is :chosen(winner) { has_won(before, origins[winner.signature]) }
  prove (before is :no_match(_)) == (after is :no_match(_))
  :ambiguous(rivals) = before else return (before, after)
  :ambiguous(others) = after else return (before, after)

  // A rival is unbeaten, so none of the rivals in the other order can put it out.
  prove every rival in rivals {
    candidate_at(places[rival.signature], shuffled, arguments, rank) == moved(rival, places)
  }

  prove every other in others {
    candidate_at(origins[other.signature], declared, arguments, rank) == moved(other, origins)
  }

  prove every rival in rivals { is_tied(after, places[rival.signature]) } by {
    prove every other in others {
      not other.beats_without_subtypes(moved(rival, places), shuffled, tie_rules)
    } by {
      prove not moved(other, origins).beats_without_subtypes(rival, declared, tie_rules)
    }
  }

  prove every other in others { is_tied(before, origins[other.signature]) } by {
    prove every rival in rivals {
      not rival.beats_without_subtypes(moved(other, origins), declared, tie_rules)
    } by {
      prove not moved(rival, places).beats_without_subtypes(other, shuffled, tie_rules)
    }
  }

  (before, after)
}

// Nor does it under a subtype test, whatever that answers.
pub fn resolve_with_subtypes_in_both_orders(
  declared: [Signature<Int>],
  shuffled: [Signature<Int>],
  origins: [Size],
  places: [Size],
  arguments: [Argument<Int>],
  rank: fn(Int, Int) -> Int?,
  is_as_narrow: fn(Int, Int) -> Bool,
  tie_rules: [TieRule],
) -> (Resolution, Resolution) {
  proved require is_shuffle(declared, shuffled, origins, places)
  claim every at, origin in origins { has_won(result.0, origin) == has_won(result.1, at) }

  // No rival is lost. Undoing a shuffle is a shuffle too, so none is gained either.
  claim every at, place in places {
    if is_tied(result.0, at) { is_tied(result.1, place) }
  }

  before = resolve_with_subtypes(declared, arguments, rank, is_as_narrow, tie_rules)
  after = resolve_with_subtypes(shuffled, arguments, rank, is_as_narrow, tie_rules)
  prove if before is :chosen(winner) { has_won(after, places[winner.signature]) }
  prove if after is :chosen(winner) { has_won(before, origins[winner.signature]) }
  prove (before is :no_match(_)) == (after is :no_match(_))
  :ambiguous(rivals) = before else return (before, after)
  :ambiguous(others) = after else return (before, after)

  // Only an unbeaten signature can put a rival out, and whatever beats a rival is beaten in any
  // order.
  prove every rival in rivals { is_tied(after, places[rival.signature]) } by {
    spec same = moved(rival, places)
    prove candidate_at(same.signature, shuffled, arguments, rank) == same
    prove every leader in others {
      if leader.beats_with_subtypes(same, shuffled, is_as_narrow, tie_rules) {
        leader.is_beaten_with_subtypes(shuffled, arguments, rank, is_as_narrow, tie_rules)
      }
    } by {
      spec original = moved(leader, origins)
      prove candidate_at(original.signature, declared, arguments, rank) == original
      prove original.beats_with_subtypes(rival, declared, is_as_narrow, tie_rules)
      prove original.is_beaten_with_subtypes(declared, arguments, rank, is_as_narrow, tie_rules)
      prove any place in places {
        candidate_at(place, shuffled, arguments, rank) is some(third)
          and third.beats_with_subtypes(leader, shuffled, is_as_narrow, tie_rules)
      }
    }
  }

  (before, after)
}

// Says whether two signatures, with a call to each, differ only in their names, and each named
// argument means the same parameter in both. One that no parameter answers to keeps its name.
pub spec fn is_renaming(
  a: Signature<Int>,
  a_call: [Argument<Int>],
  b: Signature<Int>,
  b_call: [Argument<Int>],
) -> Bool {
  a.priority == b.priority
    and a.parameters.size == b.parameters.size
    and a_call.size == b_call.size
    and every p in 0..a.parameters.size {
      a.parameters[p].kind == b.parameters[p].kind
        and a.parameters[p].wants == b.parameters[p].wants
    }
    and every at in 0..a_call.size {
      a_call[at].given == b_call[at].given
        and means_the_same(a, a_call[at].name, b, b_call[at].name)
    }
}

spec fn means_the_same(a: Signature<Int>, a_name: Text?, b: Signature<Int>, b_name: Text?) -> Bool {
  x = a_name else return b_name is none
  y = b_name else return false
  a.parameters.size == b.parameters.size
    and every p in 0..a.parameters.size {
      answers_to(a.parameters[p], x) == answers_to(b.parameters[p], y)
    }
    and (x == y or any p in 0..a.parameters.size { answers_to(a.parameters[p], x) })
}

// Renaming changes neither a binding nor the reason why there's none.
pub fn bind_under_both_names(
  a: Signature<Int>,
  a_call: [Argument<Int>],
  b: Signature<Int>,
  b_call: [Argument<Int>],
  rank: fn(Int, Int) -> Int?,
) -> (Fit, Fit) {
  proved require is_renaming(a, a_call, b, b_call)
  claim result.0 == bind(a, a_call, rank) and result.1 == bind(b, b_call, rank)
  claim result.0 == result.1

  before = bind(a, a_call, rank)
  after = bind(b, b_call, rank)
  proof renaming_keeps_placements(a, a_call, b, b_call)
  proof renaming_keeps_placements(b, b_call, a, a_call)
  match (before, after) {
    (:fits(x), :fits(y)) => {
      proof placements_agree(a, a_call, x.targets, y.targets, a_call.size)
      proof targets_settle_sources(a, b, x, y)
    }
    (:misfit(x), :misfit(y)) => {
      proof renaming_keeps_reason(b, b_call, a, a_call, y)
      proof reasons_agree(a, a_call, x, y)
    }
    (:fits(x), :misfit(_)) => {
      // This can't happen, as the call that's refused has the other's placement.
      prove is_placement(b.parameters, b_call, x.targets)
    }
    (:misfit(_), :fits(y)) => {
      // Nor can this, for the same reason.
      prove is_placement(a.parameters, a_call, y.targets)
    }
  }

  (before, after)
}

// So arguments that are passed by other names are bound as if they had used the parameters' own.
pub fn bind_by_own_names_too(
  signature: Signature<Int>,
  typed: [Argument<Int>],
  rewritten: [Argument<Int>],
  rank: fn(Int, Int) -> Int?,
) -> (Fit, Fit) {
  proved require typed.size == rewritten.size
  proved require every at, argument in typed {
    rewritten[at].given == argument.given
      and (rewritten[at].name == argument.name or any parameter in signature.parameters {
        argument.name is some(word)
          and answers_to(parameter, word)
          and rewritten[at].name == parameter.name
      })
  }

  claim result.0 == result.1

  bind_under_both_names(signature, typed, signature, rewritten, rank)
}

// Says whether each signature in `b` is a renaming of the one in `a`.
pub spec fn renames_each(
  a: [Signature<Int>],
  a_call: [Argument<Int>],
  b: [Signature<Int>],
  b_call: [Argument<Int>],
) -> Bool {
  a.size == b.size and every at in 0..a.size { is_renaming(a[at], a_call, b[at], b_call) }
}

// Renaming changes none of a call's candidates.
fn bind_each_under_both_names(
  a: [Signature<Int>],
  a_call: [Argument<Int>],
  b: [Signature<Int>],
  b_call: [Argument<Int>],
  rank: fn(Int, Int) -> Int?,
) {
  proved require renames_each(a, a_call, b, b_call)
  claim every at in 0..a.size {
    candidate_at(at, a, a_call, rank) == candidate_at(at, b, b_call, rank)
  }

  for at in 0..a.size {
    invariant every done in 0..at {
      candidate_at(done, a, a_call, rank) == candidate_at(done, b, b_call, rank)
    }

    _ = bind_under_both_names(a[at], a_call, b[at], b_call, rank)
  }
}

// A candidate is neither better nor worse for the names by which its arguments reached it.
pub fn compare_under_both_names(
  a: [Signature<Int>],
  a_call: [Argument<Int>],
  b: [Signature<Int>],
  b_call: [Argument<Int>],
  rank: fn(Int, Int) -> Int?,
  is_as_narrow: fn(Int, Int) -> Bool,
  tie_rules: [TieRule],
) -> (Comparison?, Comparison?) {
  proved require a.size == 2, renames_each(a, a_call, b, b_call)
  claim result.0 == result.1

  _ = bind_under_both_names(a[0], a_call, b[0], b_call, rank)
  _ = bind_under_both_names(a[1], a_call, b[1], b_call, rank)
  (
    compare(a[0], a[1], a_call, rank, is_as_narrow, tie_rules),
    compare(b[0], b[1], b_call, rank, is_as_narrow, tie_rules),
  )
}

// So renaming changes neither the winner nor the set of tied rivals.
pub fn resolve_under_both_names(
  a: [Signature<Int>],
  a_call: [Argument<Int>],
  b: [Signature<Int>],
  b_call: [Argument<Int>],
  rank: fn(Int, Int) -> Int?,
  tie_rules: [TieRule],
) -> (Resolution, Resolution) {
  proved require renames_each(a, a_call, b, b_call)
  claim every at in 0..a.size { has_won(result.0, at) == has_won(result.1, at) }
  claim every at in 0..a.size { is_tied(result.0, at) == is_tied(result.1, at) }

  bind_each_under_both_names(a, a_call, b, b_call, rank)
  (resolve(a, a_call, rank, tie_rules), resolve(b, b_call, rank, tie_rules))
}

// Nor does it under a subtype test.
pub fn resolve_with_subtypes_under_both_names(
  a: [Signature<Int>],
  a_call: [Argument<Int>],
  b: [Signature<Int>],
  b_call: [Argument<Int>],
  rank: fn(Int, Int) -> Int?,
  is_as_narrow: fn(Int, Int) -> Bool,
  tie_rules: [TieRule],
) -> (Resolution, Resolution) {
  proved require renames_each(a, a_call, b, b_call)
  claim every at in 0..a.size { has_won(result.0, at) == has_won(result.1, at) }

  // No rival is lost. Undoing a renaming is a renaming too, so none is gained either.
  claim every at in 0..a.size {
    if is_tied(result.0, at) { is_tied(result.1, at) }
  }

  bind_each_under_both_names(a, a_call, b, b_call, rank)
  prove every i in 0..a.size {
    every j in 0..a.size {
      if bind(a[i], a_call, rank) is :fits(x) and bind(a[j], a_call, rank) is :fits(y) {
        beats_with_subtypes(a[i], x, a[j], y, is_as_narrow, tie_rules)
          == beats_with_subtypes(b[i], x, b[j], y, is_as_narrow, tie_rules)
      }
    }
  }

  before = resolve_with_subtypes(a, a_call, rank, is_as_narrow, tie_rules)
  after = resolve_with_subtypes(b, b_call, rank, is_as_narrow, tie_rules)
  :ambiguous(rivals) = before else return (before, after)
  :ambiguous(others) = after else return (before, after)

  // As under a shuffle, whatever beats a rival is beaten under either set of names.
  prove every rival in rivals { is_tied(after, rival.signature) } by {
    prove candidate_at(rival.signature, b, b_call, rank) == rival
    prove every leader in others {
      if leader.beats_with_subtypes(rival, b, is_as_narrow, tie_rules) {
        leader.is_beaten_with_subtypes(b, b_call, rank, is_as_narrow, tie_rules)
      }
    } by {
      prove candidate_at(leader.signature, a, a_call, rank) == leader
      prove leader.is_beaten_with_subtypes(a, a_call, rank, is_as_narrow, tie_rules)
    }
  }

  (before, after)
}

// With `usual_tie_rules`, equal priorities and no subtype test, only the bindings decide. Ranks
// come first, then fewer collected arguments, then fewer variadic parameters, and then fewer
// defaults.
pub proof fn usual_rules_need_only_bindings(
  a: Signature<Int>,
  a_fit: Binding,
  b: Signature<Int>,
  b_fit: Binding,
) {
  require a.priority == b.priority
  claim beats_without_subtypes(a, a_fit, b, b_fit, usual_tie_rules)
    == (ranks_no_worse(a_fit, b_fit)
      and (not ranks_no_worse(b_fit, a_fit) or tie_counts(a_fit) < tie_counts(b_fit)))
}

pub spec fn tie_counts(fit: Binding) -> (Int, Int, Int) {
  (collected_count(fit.sources), variadic_count(fit.sources), default_count(fit.sources))
}

// Without a subtype test, `compare` says that one wins exactly when it does for `resolve`.
pub fn compare_without_a_test(
  first: Signature<Int>,
  second: Signature<Int>,
  arguments: [Argument<Int>],
  rank: fn(Int, Int) -> Int?,
  tie_rules: [TieRule],
) -> Comparison? {
  claim if result is some(answer)
      and bind(first, arguments, rank) is :fits(a)
      and bind(second, arguments, rank) is :fits(b) {
    (answer.winner() == :first) == beats_without_subtypes(first, a, second, b, tie_rules)
      and (answer.winner() == :second) == beats_without_subtypes(second, b, first, a, tie_rules)
  }

  compare(first, second, arguments, rank, tie_rules: tie_rules)
}

// Stands for whatever a caller's functions fail with.
pub data Failure { code: Int }

// Whether asking why fails never depends on the order of the two signatures. These calls also get
// the claims of `compare` proved for a ranking function and a subtype test that can fail.
pub fn compare_in_both_orders(
  a: Signature<Int>,
  b: Signature<Int>,
  arguments: [Argument<Int>],
  rank: fn(Int, Int) -> Int? fails Failure,
  is_as_narrow: fn(Int, Int) -> Bool fails Failure,
  tie_rules: [TieRule],
) -> (Bool, Bool) {
  claim result.0 == result.1

  var fails_forward = false, fails_backward = false
  _ = compare(a, b, arguments, rank, is_as_narrow, tie_rules) catch _ { fails_forward = true }
  _ = compare(b, a, arguments, rank, is_as_narrow, tie_rules) catch _ { fails_backward = true }
  (fails_forward, fails_backward)
}

// Explaining a result doesn't panic, given the lists that were resolved.
pub fn resolve_and_explain(
  signatures: [Signature<Int>],
  arguments: [Argument<Int>],
  rank: fn(Int, Int) -> Int?,
  tie_rules: [TieRule],
) -> Text {
  claim never panics
  claim terminates

  resolve(signatures, arguments, rank, tie_rules).explain(signatures, arguments)
}

// Nor does explaining why a call doesn't fit one signature.
pub fn bind_and_explain(
  signature: Signature<Int>,
  arguments: [Argument<Int>],
  rank: fn(Int, Int) -> Int?,
) -> Text? {
  claim never panics
  claim terminates

  :misfit(misfit) = bind(signature, arguments, rank) else return none
  misfit.explain(signature, arguments)
}

// Nor does explaining a result under a subtype test.
pub fn resolve_with_subtypes_and_explain(
  signatures: [Signature<Int>],
  arguments: [Argument<Int>],
  rank: fn(Int, Int) -> Int?,
  is_as_narrow: fn(Int, Int) -> Bool,
  tie_rules: [TieRule],
) -> Text {
  claim never panics
  claim terminates

  resolve_with_subtypes(signatures, arguments, rank, is_as_narrow, tie_rules)
    .explain(signatures, arguments)
}

// Nor does explaining a comparison, whose words are one line whatever the types contain.
pub fn compare_and_explain(
  first: Signature<Text>,
  second: Signature<Text>,
  arguments: [Argument<Text>],
  rank: fn(Text, Text) -> Int?,
  is_as_narrow: fn(Text, Text) -> Bool,
  tie_rules: [TieRule],
) -> Text? {
  claim never panics
  claim terminates
  claim if result is some(words) { has_only_line_feeds(words, 0) }

  answer = try compare(first, second, arguments, rank, is_as_narrow, tie_rules)
  answer.explain(first, second, arguments)
}

// Whatever the names and types contain, an explanation is one line, plus one for each rival or each
// signature that doesn't fit. Here the types are texts, since an Int prints nothing to escape.
pub fn explain_with_any_types(
  signatures: [Signature<Text>],
  arguments: [Argument<Text>],
  rank: fn(Text, Text) -> Int?,
  tie_rules: [TieRule],
) -> (Resolution, Text) {
  claim has_only_line_feeds(result.1, match result.0 {
    :chosen(_) => 0
    :ambiguous(rivals) => rivals.size
    :no_match(_) => signatures.size
  })

  resolution = resolve(signatures, arguments, rank, tie_rules)
  (resolution, resolution.explain(signatures, arguments))
}
