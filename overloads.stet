// Decides which overload a call means.
//
// You describe the signatures and the call's arguments with your own representation of types, and
// give a function that ranks each conversion or forbids it, and perhaps a subtype test. Results
// refer to signatures, parameters and arguments by their positions in the lists that you gave,
// counting from 0.

pub module

part signatures, binding, choice, ties, comparison, subtypes, wording, escaping, rules
part proofs/choice, proofs/subtypes

// A signature that the call fits, by its position, and how the call fits it.
pub data Candidate { signature: Size, binding: Binding }

pub type Resolution =
  | chosen(Candidate)           // It beats every other candidate.
  | ambiguous(List<Candidate>)  // The two or more rivals, in the signatures' order.
  | no_match(List<Misfit>)      // For each signature, why the call doesn't fit it.

// Picks the signature that a call means. `rank` says how good the conversion from an argument to a
// parameter is, where lower is better, or returns none to forbid it. It has to give the same answer
// whenever it's asked about the same pair. If it fails, so does this call. Where two candidates'
// ranks are all equal, the first of `tie_rules` that separates them decides.
pub fn resolve<Given: Owned, Wanted: Owned, E>(
  signatures: [Signature<Wanted>],
  arguments: [Argument<Given>],
  rank: fn(Given, Wanted) -> Int? fails E,
  tie_rules: [TieRule] = usual_tie_rules,
) -> Resolution fails E {
  claim never panics
  claim terminates

  // A failure of `rank` is never passed over.
  claim if succeeds {
    every signature in signatures { bind(signature, arguments, rank) succeeds }
  }

  // The winner fits, and beats every other signature that does.
  claim if succeeds and result is :chosen(winner) {
    candidate_at(winner.signature, signatures, arguments, rank) == winner
      and every at in 0..signatures.size {
        if at != winner.signature and candidate_at(at, signatures, arguments, rank) is some(other) {
          winner.beats_without_subtypes(other, signatures, tie_rules)
        }
      }
  }

  // If one beats all the others, it's the winner.
  claim every at in 0..signatures.size {
    if succeeds
        and candidate_at(at, signatures, arguments, rank) is some(top)
        and every place in 0..signatures.size {
          if place != at and candidate_at(place, signatures, arguments, rank) is some(other) {
            top.beats_without_subtypes(other, signatures, tie_rules)
          }
        } {
      result is :chosen(winner) and winner.signature == at
    }
  }

  // There are two or more rivals. Each fits, and no signature beats it.
  claim if succeeds and result is :ambiguous(rivals) {
    rivals.size >= 2 and is_in_order(rivals) and every rival in rivals {
      candidate_at(rival.signature, signatures, arguments, rank) == rival
        and not rival.is_beaten_without_subtypes(signatures, arguments, rank, tie_rules)
    }
  }

  // A signature that fits is only left out of the rivals if one of them beats it.
  claim if succeeds and result is :ambiguous(rivals) {
    every at in 0..signatures.size {
      if candidate_at(at, signatures, arguments, rank) is some(other) {
        any rival in rivals {
          rival.signature == at or rival.beats_without_subtypes(other, signatures, tie_rules)
        }
      }
    }
  }

  // There's only no match if no signature fits, and each gives its own reason.
  claim if succeeds and result is :no_match(misfits) {
    misfits.size == signatures.size and every at, signature in signatures {
      bind(signature, arguments, rank) == :misfit(misfits[at])
    }
  }

  // Each of those reasons is true of the call.
  claim if succeeds and result is :no_match(misfits) {
    misfits.size == signatures.size and every at, signature in signatures {
      is_true_of(misfits[at], signature.parameters, arguments)
    }
  }

  (candidates, misfits) = bind_each(signatures, arguments, rank)
  resolution_of(unbeaten(candidates, signatures, tie_rules), misfits)
}

// Resolves a call in which the narrowest overload wins. Where two candidates' ranks are equal on an
// argument, `is_as_narrow` is asked, both ways round, whether one's parameter type is at least as
// narrow as the other's. It has to give the same answer whenever it's asked about the same pair,
// but it needn't chain. If it fails, so does this call. Every two candidates are compared.
pub fn resolve_with_subtypes<Given: Owned, Wanted: Owned, E>(
  signatures: [Signature<Wanted>],
  arguments: [Argument<Given>],
  rank: fn(Given, Wanted) -> Int? fails E,
  is_as_narrow: fn(Wanted, Wanted) -> Bool fails E,
  tie_rules: [TieRule] = usual_tie_rules,
) -> Resolution fails E {
  claim never panics
  claim terminates

  // A failure of `rank` is never passed over.
  claim if succeeds {
    every signature in signatures { bind(signature, arguments, rank) succeeds }
  }

  // The winner fits, and beats every other signature that does, so it ranks at least as well.
  claim if succeeds and result is :chosen(winner) {
    candidate_at(winner.signature, signatures, arguments, rank) == winner
      and every at in 0..signatures.size {
        if at != winner.signature and candidate_at(at, signatures, arguments, rank) is some(other) {
          winner.beats_with_subtypes(other, signatures, is_as_narrow, tie_rules)
            and ranks_no_worse(winner.binding, other.binding)
        }
      }
  }

  // If one beats all the others, it's the winner.
  claim every at in 0..signatures.size {
    if succeeds
        and candidate_at(at, signatures, arguments, rank) is some(top)
        and every place in 0..signatures.size {
          if place != at and candidate_at(place, signatures, arguments, rank) is some(other) {
            top.beats_with_subtypes(other, signatures, is_as_narrow, tie_rules)
          }
        } {
      result is :chosen(winner) and winner.signature == at
    }
  }

  // There are two or more rivals, and each fits.
  claim if succeeds and result is :ambiguous(rivals) {
    rivals.size >= 2 and is_in_order(rivals) and every rival in rivals {
      candidate_at(rival.signature, signatures, arguments, rank) == rival
    }
  }

  // Whatever beats a rival is beaten itself.
  claim if succeeds and result is :ambiguous(rivals) {
    every rival in rivals {
      every at in 0..signatures.size {
        if candidate_at(at, signatures, arguments, rank) is some(other)
            and other.beats_with_subtypes(rival, signatures, is_as_narrow, tie_rules) {
          other.is_beaten_with_subtypes(signatures, arguments, rank, is_as_narrow, tie_rules)
        }
      }
    }
  }

  // A signature that fits is only left out of the rivals if an unbeaten one beats it.
  claim if succeeds and result is :ambiguous(rivals) {
    every at in 0..signatures.size {
      if candidate_at(at, signatures, arguments, rank) is some(other) {
        rivals.has(other) or any rival in rivals {
          not rival.is_beaten_with_subtypes(signatures, arguments, rank, is_as_narrow, tie_rules)
            and rival.beats_with_subtypes(other, signatures, is_as_narrow, tie_rules)
        }
      }
    }
  }

  // There's only no match if no signature fits, and each gives its own reason.
  claim if succeeds and result is :no_match(misfits) {
    misfits.size == signatures.size and every at, signature in signatures {
      bind(signature, arguments, rank) == :misfit(misfits[at])
    }
  }

  // Each of those reasons is true of the call.
  claim if succeeds and result is :no_match(misfits) {
    misfits.size == signatures.size and every at, signature in signatures {
      is_true_of(misfits[at], signature.parameters, arguments)
    }
  }

  (candidates, misfits) = bind_each(signatures, arguments, rank)
  best = rivals_among(candidates, signatures, is_as_narrow, tie_rules)
  prove every other in candidates {
    is_beaten_among(other, candidates, signatures, is_as_narrow, tie_rules)
      == other.is_beaten_with_subtypes(signatures, arguments, rank, is_as_narrow, tie_rules)
  }

  resolution_of(best, misfits)
}

// Returns the signatures that the call fits, and the reasons of those that it doesn't.
fn bind_each<Given: Owned, Wanted: Owned, E>(
  signatures: [Signature<Wanted>],
  arguments: [Argument<Given>],
  rank: fn(Given, Wanted) -> Int? fails E,
) -> (List<Candidate>, List<Misfit>) fails E {
  claim never panics
  claim terminates

  // A failure of `rank` is never passed over.
  claim if succeeds {
    every signature in signatures { bind(signature, arguments, rank) succeeds }
  }

  claim if succeeds {
    is_in_order(result.0) and are_comparable(result.0, signatures)
  }

  claim if succeeds {
    every candidate in result.0 {
      bind(signatures[candidate.signature], arguments, rank) == :fits(candidate.binding)
        and candidate_at(candidate.signature, signatures, arguments, rank) == candidate
    }
  }

  claim if succeeds {
    every at in 0..signatures.size {
      if candidate_at(at, signatures, arguments, rank) is some(found) { result.0.has(found) }
    }
  }

  claim if succeeds and result.0.is_empty() {
    result.1.size == signatures.size and every at, signature in signatures {
      bind(signature, arguments, rank) == :misfit(result.1[at])
        and is_true_of(result.1[at], signature.parameters, arguments)
    }
  }

  var candidates = List<Candidate>(), misfits = List<Misfit>()
  for at, signature in signatures {
    invariant every candidate in candidates {
      candidate.signature < at
        and candidate.binding.ranks.size == arguments.size
        and is_fit_of(signatures[candidate.signature], candidate.binding)
        and bind(signatures[candidate.signature], arguments, rank) == :fits(candidate.binding)
    }

    invariant if candidates.is_empty() {
      misfits.size == at and every done in 0..at {
        bind(signatures[done], arguments, rank) == :misfit(misfits[done])
      }
    }

    match bind(signature, arguments, rank) {
      :fits(binding) => candidates.push(Candidate { signature: at, binding })
      :misfit(misfit) => misfits.push(misfit)
    }
  }

  (candidates, misfits)
}

fn resolution_of(take best: List<Candidate>, take misfits: List<Misfit>) -> Resolution {
  match best.size {
    0 => :no_match(misfits)
    1 => :chosen(best.remove(0))
    else => :ambiguous(best)
  }
}
