// Picks the best of the candidates that a call fits, when there's no subtype test.

part of overloads

// Says which of the two beats the other, if either does. Ranks are compared argument by argument
// and never added up, so a gain on one argument can't pay for a loss on another.
inline fn winner_without_subtypes<Wanted: Owned>(
  first: Candidate,
  second: Candidate,
  signatures: [Signature<Wanted>],
  tie_rules: [TieRule],
) -> Side? {
  proved require first.signature < signatures.size, second.signature < signatures.size
  proved require first.binding.ranks.size == second.binding.ranks.size
  proved require collects_no_extra(first.binding.sources, first.binding.targets)
  proved require collects_no_extra(second.binding.sources, second.binding.targets)
  claim (result == :first) == first.beats_without_subtypes(second, signatures, tie_rules)
  claim (result == :second) == second.beats_without_subtypes(first, signatures, tie_rules)

  var first_gains = false, second_gains = false
  for at, rank in first.binding.ranks {
    if rank < second.binding.ranks[at] { first_gains = true }
    if rank > second.binding.ranks[at] { second_gains = true }
    if first_gains and second_gains { return none }
  }

  if first_gains { return :first }
  if second_gains { return :second }
  (side, _) = try break_tie(
    signatures[first.signature],
    first.binding,
    signatures[second.signature],
    second.binding,
    tie_rules,
  )
  side
}

// Returns the candidates that no other beats, in their order. Each is only compared with those that
// are unbeaten so far, since whatever beat a dropped one also beats all that it did.
fn unbeaten<Wanted: Owned>(
  take candidates: List<Candidate>,
  signatures: [Signature<Wanted>],
  tie_rules: [TieRule],
) -> List<Candidate> {
  spec all = old candidates
  proved require every a in candidates {
    every b in candidates { a.binding.ranks.size == b.binding.ranks.size }
  }

  proved require every a in candidates {
    a.signature < signatures.size and collects_no_extra(a.binding.sources, a.binding.targets)
  }

  proved require is_in_order(candidates)
  claim is_in_order(result)
  claim every kept in result { all.has(kept) }
  claim every kept in result {
    every other in all {
      not other.beats_without_subtypes(kept, signatures, tie_rules)
    }
  }

  claim every other in all { has_or_beats(result, other, signatures, tie_rules) }

  var best = List<Candidate>()
  for at, candidate in take candidates {
    invariant is_in_order(best)
    invariant every kept in best { all[..at].has(kept) }
    invariant every kept in best {
      every other in all[..at] {
        not other.beats_without_subtypes(kept, signatures, tie_rules)
      }
    }

    invariant every other in all[..at] { has_or_beats(best, other, signatures, tie_rules) }

    // No rival beats another, so the first that the candidate beats or loses to settles its place.
    var side: Side? = none
    for rival in best {
      side = winner_without_subtypes(rival, candidate, signatures, tie_rules)
      if side is not none { break }
    }

    if side == :first { continue }
    spec before = best
    if side == :second {
      best.retain(
        rival => winner_without_subtypes(rival, candidate, signatures, tie_rules) != :second
      )
    }

    proof still_beaten(all[..at], before, best, all[at], signatures, tie_rules)
    best.push(candidate)
  }

  best
}
