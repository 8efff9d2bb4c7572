// The order of the declarations plays no part in the choice.

part of proved

// Says whether `shuffled` is `declared` in another order. Its item i is `declared[origins[i]]`, and
// `places` is the inverse of `origins`.
pub spec fn is_shuffle(
  declared: [Signature<Int>],
  shuffled: [Signature<Int>],
  origins: [Size],
  places: [Size],
) -> Bool {
  declared.size == shuffled.size == origins.size == places.size
    and every at, origin in origins {
      origin < declared.size and places[origin] == at and identical(shuffled[at], declared[origin])
    }
    and every at, place in places {
      place < declared.size and origins[place] == at and identical(shuffled[place], declared[at])
    }
}

// The same candidate, once each signature has gone to its position in `places`.
spec fn moved(candidate: Candidate, places: [Size]) -> Candidate {
  place = places.get(candidate.signature) else return candidate
  Candidate { ..candidate, signature: place }
}

// Shuffling the declarations changes neither the winner nor the set of tied rivals.
pub fn resolve_in_both_orders(
  declared: [Signature<Int>],
  shuffled: [Signature<Int>],
  origins: [Size],
  places: [Size],
  arguments: [Argument<Int>],
  rank: fn(Int, Int) -> Int?,
  tie_rules: [TieRule],
) -> (Resolution, Resolution) {
  proved require is_shuffle(declared, shuffled, origins, places)
  claim every at, origin in origins { has_won(result.0, origin) == has_won(result.1, at) }
  claim every at, origin in origins { is_tied(result.0, origin) == is_tied(result.1, at) }

  before = resolve(declared, arguments, rank, tie_rules)
  after = resolve(shuffled, arguments, rank, tie_rules)
  prove if before is :chosen(winner) { has_won(after, places[winner.signature]) }
  prove if after is :chosen(winner) { has_won(before, origins[winner.signature]) }
  :ambiguous(rivals) = before else return (before, after)
  :ambiguous(others) = after else return (before, after)

  // A rival is unbeaten, so none of the rivals in the other order can put it out.
  prove every rival in rivals {
    candidate_at(places[rival.signature], shuffled, arguments, rank) == moved(rival, places)
  }

  prove every other in others {
    candidate_at(origins[other.signature], declared, arguments, rank) == moved(other, origins)
  }

  prove every other in others { is_tied(before, origins[other.signature]) } by {
    prove every rival in rivals {
      not rival.beats_without_subtypes(moved(other, origins), declared, tie_rules)
    }
  }

  (before, after)
}

// Under any subtype test, shuffling the declarations changes neither the winner nor the rivals.
pub fn resolve_with_subtypes_in_both_orders(
  declared: [Signature<Int>],
  shuffled: [Signature<Int>],
  origins: [Size],
  places: [Size],
  arguments: [Argument<Int>],
  rank: fn(Int, Int) -> Int?,
  is_as_narrow: fn(Int, Int) -> Bool,
  tie_rules: [TieRule],
) -> (Resolution, Resolution) {
  proved require is_shuffle(declared, shuffled, origins, places)
  claim every at, origin in origins { has_won(result.0, origin) == has_won(result.1, at) }

  // No rival is lost. Undoing a shuffle is a shuffle too, so none is gained either.
  claim every at, place in places {
    if is_tied(result.0, at) { is_tied(result.1, place) }
  }

  before = resolve_with_subtypes(declared, arguments, rank, is_as_narrow, tie_rules)
  after = resolve_with_subtypes(shuffled, arguments, rank, is_as_narrow, tie_rules)
  prove if before is :chosen(winner) { has_won(after, places[winner.signature]) }
  :ambiguous(rivals) = before else return (before, after)
  :ambiguous(others) = after else return (before, after)

  // Only an unbeaten signature can put a rival out, and whatever beats a rival is beaten in any
  // order.
  prove every rival in rivals { is_tied(after, places[rival.signature]) } by {
    spec same = moved(rival, places)
    prove candidate_at(same.signature, shuffled, arguments, rank) == same
    prove every leader in others {
      if leader.beats_with_subtypes(same, shuffled, is_as_narrow, tie_rules) {
        leader.is_beaten_with_subtypes(shuffled, arguments, rank, is_as_narrow, tie_rules)
      }
    } by {
      spec original = moved(leader, origins)
      prove candidate_at(original.signature, declared, arguments, rank) == original
      prove original.beats_with_subtypes(rival, declared, is_as_narrow, tie_rules)
      prove original.is_beaten_with_subtypes(declared, arguments, rank, is_as_narrow, tie_rules)
      prove any place in places {
        candidate_at(place, shuffled, arguments, rank) is some(third)
          and third.beats_with_subtypes(leader, shuffled, is_as_narrow, tie_rules)
      }
    }
  }

  (before, after)
}
