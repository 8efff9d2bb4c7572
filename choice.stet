// Picks the best of the candidates that a call fits, when there's no subtype test.

part of overloads

// Says which of the two beats the other, if either does. Ranks are compared argument by argument
// and never added up, so a gain on one argument can't pay for a loss on another.
inline fn better_of<Wanted: Owned>(
  first: Candidate,
  second: Candidate,
  signatures: [Signature<Wanted>],
  tie_rules: [TieRule],
) -> Side? {
  proved require first.signature < signatures.size, second.signature < signatures.size
  proved require first.binding.ranks.size == second.binding.ranks.size
  proved require collects_no_extra(first.binding.sources, first.binding.targets)
  proved require collects_no_extra(second.binding.sources, second.binding.targets)
  claim (result == :first) == is_ahead(first, second, signatures, tie_rules)
  claim (result == :second) == is_ahead(second, first, signatures, tie_rules)

  var first_gains = false, second_gains = false
  for at, rank in first.binding.ranks {
    if rank < second.binding.ranks[at] { first_gains = true }
    if rank > second.binding.ranks[at] { second_gains = true }
    if first_gains and second_gains { return none }
  }

  if first_gains { return :first }
  if second_gains { return :second }
  (side, _) = try break_tie(
    signatures[first.signature],
    first.binding,
    signatures[second.signature],
    second.binding,
    tie_rules,
  )
  side
}

// Returns the candidates that no other beats, in their order. Each is only compared with those that
// are unbeaten so far, since whatever beat a dropped one also beats all that it did.
fn unbeaten<Wanted: Owned>(
  take candidates: List<Candidate>,
  signatures: [Signature<Wanted>],
  tie_rules: [TieRule],
) -> List<Candidate> {
  spec all = old candidates
  proved require every a in candidates {
    every b in candidates { a.binding.ranks.size == b.binding.ranks.size }
  }

  proved require every a in candidates {
    a.signature < signatures.size and collects_no_extra(a.binding.sources, a.binding.targets)
  }

  proved require is_in_order(candidates)
  claim is_in_order(result)
  claim every kept in result { all.has(kept) }
  claim every kept in result {
    every other in all { not is_ahead(other, kept, signatures, tie_rules) }
  }

  claim every other in all { has_or_beats(result, other, signatures, tie_rules) }

  var best = List<Candidate>()
  for at, candidate in take candidates {
    invariant is_in_order(best)
    invariant every kept in best { all[..at].has(kept) }
    invariant every kept in best {
      every other in all[..at] { not is_ahead(other, kept, signatures, tie_rules) }
    }

    invariant every other in all[..at] { has_or_beats(best, other, signatures, tie_rules) }

    // No rival beats another, so the first that the candidate beats or loses to settles its place.
    var side: Side? = none
    for rival in best {
      side = better_of(rival, candidate, signatures, tie_rules)
      if side is not none { break }
    }

    if side == :first { continue }
    spec before = best
    if side == :second {
      best.retain(rival => better_of(rival, candidate, signatures, tie_rules) != :second)
    }

    prove every kept in before {
      best.has(kept) or is_ahead(all[at], kept, signatures, tie_rules)
    }

    best.push(candidate)
    prove best.has(all[at])
    prove every kept in before {
      best.has(kept) or is_ahead(all[at], kept, signatures, tie_rules)
    }

    prove every other in all[..at] { has_or_beats(best, other, signatures, tie_rules) } by {
      still_beaten(before, best, all[at], other, signatures, tie_rules)
    }
  }

  best
}

spec fn is_ahead<Wanted: Owned>(
  a: Candidate,
  b: Candidate,
  signatures: [Signature<Wanted>],
  rules: [TieRule],
) -> Bool {
  a.signature < signatures.size
    and b.signature < signatures.size
    and outranks(signatures[a.signature], a.binding, signatures[b.signature], b.binding, rules)
}

proof fn ahead_is_transitive<Wanted: Owned>(
  a: Candidate,
  b: Candidate,
  c: Candidate,
  signatures: [Signature<Wanted>],
  rules: [TieRule],
) {
  about is_ahead(a, b, signatures, rules), is_ahead(b, c, signatures, rules)
  claim if is_ahead(a, b, signatures, rules) and is_ahead(b, c, signatures, rules) {
    is_ahead(a, c, signatures, rules)
  }
}

spec fn has_or_beats<Wanted: Owned>(
  best: [Candidate],
  other: Candidate,
  signatures: [Signature<Wanted>],
  rules: [TieRule],
) -> Bool {
  any kept in best { kept == other or is_ahead(kept, other, signatures, rules) }
}

// A newcomer beats whatever the candidates that it displaces did.
proof fn still_beaten<Wanted: Owned>(
  before: [Candidate],
  after: [Candidate],
  newcomer: Candidate,
  other: Candidate,
  signatures: [Signature<Wanted>],
  rules: [TieRule],
) {
  require has_or_beats(before, other, signatures, rules), after.has(newcomer)
  require every kept in before {
    after.has(kept) or is_ahead(newcomer, kept, signatures, rules)
  }

  claim has_or_beats(after, other, signatures, rules)
}

proof fn never_outranks_both_ways<Wanted: Owned>(
  a: Signature<Wanted>,
  a_fit: Binding,
  b: Signature<Wanted>,
  b_fit: Binding,
  rules: [TieRule],
) {
  about outranks(a, a_fit, b, b_fit, rules), outranks(b, b_fit, a, a_fit, rules)
  claim not (outranks(a, a_fit, b, b_fit, rules) and outranks(b, b_fit, a, a_fit, rules))
}
