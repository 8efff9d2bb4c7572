// Picks the best of the candidates that a call fits, under a subtype test that needn't chain.

part of overloads

// Returns the candidates that no unbeaten one beats, in their order. If there's just one, it beats
// all the others. Its two passes are `inline`, which saves up to a fifth of the instructions.
fn rivals_among<Wanted: Owned, E>(
  candidates: [Candidate],
  signatures: [Signature<Wanted>],
  is_as_narrow: fn(Wanted, Wanted) -> Bool fails E,
  tie_rules: [TieRule],
) -> List<Candidate> fails E {
  proved require are_comparable(candidates, signatures), is_in_order(candidates)
  claim never panics
  claim terminates
  claim if succeeds { is_in_order(result) }
  claim if succeeds {
    every kept in result {
      candidates.has(kept)
        and not is_knocked_out(kept, candidates, signatures, is_as_narrow, tie_rules)
    }
  }

  claim if succeeds {
    every other in candidates {
      result.has(other) or is_knocked_out(other, candidates, signatures, is_as_narrow, tie_rules)
    }
  }

  claim if succeeds {
    every other in candidates {
      any kept in result {
        kept == other
          or (kept.beats_with_subtypes(other, signatures, is_as_narrow, tie_rules)
            and not is_beaten_among(kept, candidates, signatures, is_as_narrow, tie_rules))
      }
    }
  }

  claim if succeeds { result.is_empty() == candidates.is_empty() }
  claim every top in candidates {
    if succeeds {
      (result.size == 1 and result[0] == top) == every other in candidates {
        other == top or top.beats_with_subtypes(other, signatures, is_as_narrow, tie_rules)
      }
    }
  }

  is_beaten = mark_beaten(candidates, signatures, is_as_narrow, tie_rules)
  var rivals = List<Candidate>()
  for at, candidate in candidates {
    invariant is_in_order(rivals)
    invariant every kept in rivals {
      candidates[..at].has(kept)
        and not is_knocked_out(kept, candidates, signatures, is_as_narrow, tie_rules)
    }

    invariant every other in candidates[..at] {
      rivals.has(other) or is_knocked_out(other, candidates, signatures, is_as_narrow, tie_rules)
    }

    is_out = is_beaten[at]
      and loses_to_unbeaten(candidate, candidates, is_beaten, signatures, is_as_narrow, tie_rules)
    if not is_out { rivals.push(candidate) }
  }

  proof winner_is_the_only_rival(rivals, candidates, signatures, is_as_narrow, tie_rules)
  rivals
}

// Says of each candidate whether any other beats it.
inline fn mark_beaten<Wanted: Owned, E>(
  candidates: [Candidate],
  signatures: [Signature<Wanted>],
  is_as_narrow: fn(Wanted, Wanted) -> Bool fails E,
  tie_rules: [TieRule],
) -> List<Bool> fails E {
  proved require are_comparable(candidates, signatures)
  claim if succeeds {
    marks_the_beaten(result, candidates, signatures, is_as_narrow, tie_rules)
  }

  // A beaten candidate may be the only one that beats another, so none can be dropped early. And if
  // any pair were skipped, the signatures' order would decide whether the test's failure is met.
  var is_beaten = List.filled(candidates.size, false)
  for later, b in candidates {
    invariant is_beaten.size == candidates.size
    invariant every at in 0..candidates.size {
      is_beaten[at]
        == (at < later and any other in 0..later {
          candidates[other].beats_with_subtypes(candidates[at], signatures, is_as_narrow, tie_rules)
        })
    }

    for earlier, a in candidates[..later] {
      invariant is_beaten.size == candidates.size
      invariant every at in later + 1..candidates.size { not is_beaten[at] }
      invariant is_beaten[later] == any other in 0..earlier {
        candidates[other].beats_with_subtypes(b, signatures, is_as_narrow, tie_rules)
      }

      invariant every at in 0..later {
        is_beaten[at]
          == ((at < earlier
              and b.beats_with_subtypes(candidates[at], signatures, is_as_narrow, tie_rules))
            or any other in 0..later {
              candidates[other].beats_with_subtypes(
                candidates[at],
                signatures,
                is_as_narrow,
                tie_rules,
              )
            })
      }

      side = winner_with_subtypes(a, b, signatures, is_as_narrow, tie_rules) else continue
      is_beaten[if side == :first { later } else { earlier }] = true
    }
  }

  is_beaten
}

// Says whether a candidate that nothing beats beats this one.
inline fn loses_to_unbeaten<Wanted: Owned, E>(
  candidate: Candidate,
  candidates: [Candidate],
  is_beaten: [Bool],
  signatures: [Signature<Wanted>],
  is_as_narrow: fn(Wanted, Wanted) -> Bool fails E,
  tie_rules: [TieRule],
) -> Bool fails E {
  proved require are_comparable(candidates, signatures), candidates.has(candidate)
  proved require is_beaten.size == candidates.size

  // If the marks were a `proved require`, programs under `must not panic` would lose the package's
  // claims (test/caller.sh).
  claim if succeeds
      and marks_the_beaten(is_beaten, candidates, signatures, is_as_narrow, tie_rules) {
    result == is_knocked_out(candidate, candidates, signatures, is_as_narrow, tie_rules)
  }

  for at, leader in candidates {
    invariant every done in 0..at {
      is_beaten[done]
        or not candidates[done].beats_with_subtypes(candidate, signatures, is_as_narrow, tie_rules)
    }

    if is_beaten[at] { continue }
    side = winner_with_subtypes(leader, candidate, signatures, is_as_narrow, tie_rules)
    if side == :first { return true }
  }

  false
}

// Says which of the two beats the other, if either does.
fn winner_with_subtypes<Wanted: Owned, E>(
  a: Candidate,
  b: Candidate,
  signatures: [Signature<Wanted>],
  is_as_narrow: fn(Wanted, Wanted) -> Bool fails E,
  tie_rules: [TieRule],
) -> Side? fails E {
  proved require a.signature < signatures.size, b.signature < signatures.size
  proved require is_fit_of(signatures[a.signature], a.binding),
    is_fit_of(signatures[b.signature], b.binding)
  proved require a.binding.ranks.size == b.binding.ranks.size
  claim if succeeds {
    (result == :first) == a.beats_with_subtypes(b, signatures, is_as_narrow, tie_rules)
  }

  claim if succeeds {
    (result == :second) == b.beats_with_subtypes(a, signatures, is_as_narrow, tie_rules)
  }

  compare_fits(
    signatures[a.signature],
    a.binding,
    signatures[b.signature],
    b.binding,
    is_as_narrow,
    tie_rules,
  ).winner()
}
