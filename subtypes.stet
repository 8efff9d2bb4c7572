// Picks the best of the candidates that a call fits, under a subtype test that needn't chain.

part of overloads

// Returns the candidates that no unbeaten one beats, in their order. If there's just one, it beats
// all the others.
fn rivals_among<Wanted: Owned, E>(
  candidates: [Candidate],
  signatures: [Signature<Wanted>],
  is_as_narrow: fn(Wanted, Wanted) -> Bool fails E,
  tie_rules: [TieRule],
) -> List<Candidate> fails E {
  proved require are_comparable(candidates, signatures)

  // A beaten candidate may be the only one that beats another, so none can be dropped early. And if
  // any pair were skipped, the signatures' order would decide whether the test's failure is met.
  var is_beaten = List.filled(candidates.size, false)
  for later, b in candidates {
    for earlier, a in candidates[..later] {
      side = winner_of(a, b, signatures, is_as_narrow, tie_rules) else continue
      is_beaten[if side == :first { later } else { earlier }] = true
    }
  }

  var rivals = List<Candidate>()
  for at, candidate in candidates {
    var is_out = false
    if is_beaten[at] {
      for other, leader in candidates {
        if is_beaten[other] { continue }
        is_out = winner_of(leader, candidate, signatures, is_as_narrow, tie_rules) == :first
        if is_out { break }
      }
    }

    if not is_out { rivals.push(candidate) }
  }

  rivals
}

fn winner_of<Wanted: Owned, E>(
  a: Candidate,
  b: Candidate,
  signatures: [Signature<Wanted>],
  is_as_narrow: fn(Wanted, Wanted) -> Bool fails E,
  tie_rules: [TieRule],
) -> Side? fails E {
  proved require are_comparable([a, b], signatures)

  compare_fits(
    signatures[a.signature],
    a.binding,
    signatures[b.signature],
    b.binding,
    is_as_narrow,
    tie_rules,
  ).winner()
}

// Says whether these could be the candidates of one call.
spec fn are_comparable<Wanted: Owned>(
  candidates: [Candidate],
  signatures: [Signature<Wanted>],
) -> Bool {
  every a in candidates {
    a.signature < signatures.size
      and is_fit_of(signatures[a.signature], a.binding)
      and every b in candidates { a.binding.ranks.size == b.binding.ranks.size }
  }
}
