// Picks the best of the candidates that a call fits, under a subtype test that needn't chain.

part of overloads

// Returns the candidates that no unbeaten one beats, in their order. If there's just one, it beats
// all the others.
fn rivals_among<Wanted: Owned, E>(
  candidates: [Candidate],
  signatures: [Signature<Wanted>],
  is_as_narrow: fn(Wanted, Wanted) -> Bool fails E,
  tie_rules: [TieRule],
) -> List<Candidate> fails E {
  proved require are_comparable(candidates, signatures), is_in_order(candidates)
  claim never panics
  claim terminates
  claim if succeeds { is_in_order(result) }
  claim if succeeds {
    every kept in result {
      candidates.has(kept)
        and not is_knocked_out(kept, candidates, signatures, is_as_narrow, tie_rules)
    }
  }

  claim if succeeds {
    every other in candidates {
      result.has(other) or is_knocked_out(other, candidates, signatures, is_as_narrow, tie_rules)
    }
  }

  claim if succeeds {
    every other in candidates {
      any kept in result {
        kept == other
          or (kept.beats_with_subtypes(other, signatures, is_as_narrow, tie_rules)
            and not has_lost(kept, candidates, signatures, is_as_narrow, tie_rules))
      }
    }
  }

  claim if succeeds { result.is_empty() == candidates.is_empty() }
  claim every top in candidates {
    if succeeds {
      (result.size == 1 and result[0] == top) == every other in candidates {
        other == top or top.beats_with_subtypes(other, signatures, is_as_narrow, tie_rules)
      }
    }
  }

  // A beaten candidate may be the only one that beats another, so none can be dropped early. And if
  // any pair were skipped, the signatures' order would decide whether the test's failure is met.
  var is_beaten = List.filled(candidates.size, false)
  for later, b in candidates {
    invariant is_beaten.size == candidates.size
    invariant every at in 0..candidates.size {
      is_beaten[at]
        == (at < later and any other in 0..later {
          candidates[other].beats_with_subtypes(candidates[at], signatures, is_as_narrow, tie_rules)
        })
    }

    for earlier, a in candidates[..later] {
      invariant is_beaten.size == candidates.size
      invariant every at in later + 1..candidates.size { not is_beaten[at] }
      invariant is_beaten[later] == any other in 0..earlier {
        candidates[other].beats_with_subtypes(b, signatures, is_as_narrow, tie_rules)
      }

      invariant every at in 0..later {
        is_beaten[at]
          == ((at < earlier
              and b.beats_with_subtypes(candidates[at], signatures, is_as_narrow, tie_rules))
            or any other in 0..later {
              candidates[other].beats_with_subtypes(
                candidates[at],
                signatures,
                is_as_narrow,
                tie_rules,
              )
            })
      }

      side = winner_with_subtypes(a, b, signatures, is_as_narrow, tie_rules) else continue
      is_beaten[if side == :first { later } else { earlier }] = true
    }
  }

  prove every at, candidate in candidates {
    is_beaten[at] == has_lost(candidate, candidates, signatures, is_as_narrow, tie_rules)
  }

  var rivals = List<Candidate>()
  for at, candidate in candidates {
    invariant is_in_order(rivals)
    invariant every kept in rivals {
      candidates[..at].has(kept)
        and not is_knocked_out(kept, candidates, signatures, is_as_narrow, tie_rules)
    }

    invariant every other in candidates[..at] {
      rivals.has(other) or is_knocked_out(other, candidates, signatures, is_as_narrow, tie_rules)
    }

    var is_out = false
    if is_beaten[at] {
      for other, leader in candidates {
        invariant not is_out
        invariant every done in 0..other {
          is_beaten[done]
            or not candidates[done].beats_with_subtypes(
              candidate, signatures, is_as_narrow, tie_rules,
            )
        }

        if is_beaten[other] { continue }
        is_out =
          winner_with_subtypes(leader, candidate, signatures, is_as_narrow, tie_rules) == :first
        if is_out { break }
      }
    }

    prove is_out == is_knocked_out(candidate, candidates, signatures, is_as_narrow, tie_rules)
    if not is_out { rivals.push(candidate) }
  }

  prove every leader in candidates {
    if not has_lost(leader, candidates, signatures, is_as_narrow, tie_rules) { rivals.has(leader) }
  }

  prove every top in candidates {
    if every other in candidates {
      other == top or top.beats_with_subtypes(other, signatures, is_as_narrow, tie_rules)
    } {
      rivals.size == 1 and rivals[0] == top
    }
  } by {
    prove not has_lost(top, candidates, signatures, is_as_narrow, tie_rules)
    prove rivals.has(top)
    prove every kept in rivals { kept == top }
    prove if rivals.size > 1 { rivals[0].signature < rivals[1].signature }
  }

  rivals
}

fn winner_with_subtypes<Wanted: Owned, E>(
  a: Candidate,
  b: Candidate,
  signatures: [Signature<Wanted>],
  is_as_narrow: fn(Wanted, Wanted) -> Bool fails E,
  tie_rules: [TieRule],
) -> Side? fails E {
  proved require a.signature < signatures.size, b.signature < signatures.size
  proved require is_fit_of(signatures[a.signature], a.binding),
    is_fit_of(signatures[b.signature], b.binding)
  proved require a.binding.ranks.size == b.binding.ranks.size
  claim if succeeds {
    (result == :first) == a.beats_with_subtypes(b, signatures, is_as_narrow, tie_rules)
  }

  claim if succeeds {
    (result == :second) == b.beats_with_subtypes(a, signatures, is_as_narrow, tie_rules)
  }

  compare_fits(
    signatures[a.signature],
    a.binding,
    signatures[b.signature],
    b.binding,
    is_as_narrow,
    tie_rules,
  ).winner()
}

// Says whether these could be the candidates of one call.
spec fn are_comparable<Wanted: Owned>(
  candidates: [Candidate],
  signatures: [Signature<Wanted>],
) -> Bool {
  every a in candidates {
    a.signature < signatures.size
      and is_fit_of(signatures[a.signature], a.binding)
      and every b in candidates { a.binding.ranks.size == b.binding.ranks.size }
  }
}

spec fn has_lost<Wanted: Owned, E>(
  candidate: Candidate,
  all: [Candidate],
  signatures: [Signature<Wanted>],
  is_as_narrow: fn(Wanted, Wanted) -> Bool fails E,
  rules: [TieRule],
) -> Bool {
  any other in all {
    other.beats_with_subtypes(candidate, signatures, is_as_narrow, rules)
  }
}

// Says whether a candidate that nothing beats beats this one.
spec fn is_knocked_out<Wanted: Owned, E>(
  candidate: Candidate,
  all: [Candidate],
  signatures: [Signature<Wanted>],
  is_as_narrow: fn(Wanted, Wanted) -> Bool fails E,
  rules: [TieRule],
) -> Bool {
  any other in all {
    other.beats_with_subtypes(candidate, signatures, is_as_narrow, rules)
      and not has_lost(other, all, signatures, is_as_narrow, rules)
  }
}

proof fn never_beats_both_ways_with_subtypes<Wanted: Owned, E>(
  a: Signature<Wanted>,
  a_fit: Binding,
  b: Signature<Wanted>,
  b_fit: Binding,
  is_as_narrow: fn(Wanted, Wanted) -> Bool fails E,
  rules: [TieRule],
) {
  about beats_with_subtypes(a, a_fit, b, b_fit, is_as_narrow, rules),
    beats_with_subtypes(b, b_fit, a, a_fit, is_as_narrow, rules)
  claim not (beats_with_subtypes(a, a_fit, b, b_fit, is_as_narrow, rules)
    and beats_with_subtypes(b, b_fit, a, a_fit, is_as_narrow, rules))
}
