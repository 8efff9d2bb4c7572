// The terms and lemmas that prove subtypes.stet. All beating here is under a subtype test.

part of overloads

// Says whether these could be the candidates of one call.
spec fn are_comparable<Wanted: Owned>(
  candidates: [Candidate],
  signatures: [Signature<Wanted>],
) -> Bool {
  every a in candidates {
    a.signature < signatures.size
      and is_fit_of(signatures[a.signature], a.binding)
      and every b in candidates { a.binding.ranks.size == b.binding.ranks.size }
  }
}

// Says whether any of `all` beats this candidate.
spec fn is_beaten_among<Wanted: Owned, E>(
  candidate: Candidate,
  all: [Candidate],
  signatures: [Signature<Wanted>],
  is_as_narrow: fn(Wanted, Wanted) -> Bool fails E,
  rules: [TieRule],
) -> Bool {
  any other in all {
    other.beats_with_subtypes(candidate, signatures, is_as_narrow, rules)
  }
}

// Says whether `marks` is true for just those candidates that another beats.
spec fn marks_the_beaten<Wanted: Owned, E>(
  marks: [Bool],
  all: [Candidate],
  signatures: [Signature<Wanted>],
  is_as_narrow: fn(Wanted, Wanted) -> Bool fails E,
  rules: [TieRule],
) -> Bool {
  marks.size == all.size and every at, candidate in all {
    marks[at] == is_beaten_among(candidate, all, signatures, is_as_narrow, rules)
  }
}

// Says whether a candidate that nothing beats beats this one.
spec fn is_knocked_out<Wanted: Owned, E>(
  candidate: Candidate,
  all: [Candidate],
  signatures: [Signature<Wanted>],
  is_as_narrow: fn(Wanted, Wanted) -> Bool fails E,
  rules: [TieRule],
) -> Bool {
  any other in all {
    other.beats_with_subtypes(candidate, signatures, is_as_narrow, rules)
      and not is_beaten_among(other, all, signatures, is_as_narrow, rules)
  }
}

proof fn never_beats_both_ways_with_subtypes<Wanted: Owned, E>(
  a: Signature<Wanted>,
  a_fit: Binding,
  b: Signature<Wanted>,
  b_fit: Binding,
  is_as_narrow: fn(Wanted, Wanted) -> Bool fails E,
  rules: [TieRule],
) {
  about beats_with_subtypes(a, a_fit, b, b_fit, is_as_narrow, rules),
    beats_with_subtypes(b, b_fit, a, a_fit, is_as_narrow, rules)
  claim not (beats_with_subtypes(a, a_fit, b, b_fit, is_as_narrow, rules)
    and beats_with_subtypes(b, b_fit, a, a_fit, is_as_narrow, rules))
}

// One that beats all the others is unbeaten, so it knocks them all out.
proof fn winner_is_the_only_rival<Wanted: Owned, E>(
  rivals: [Candidate],
  all: [Candidate],
  signatures: [Signature<Wanted>],
  is_as_narrow: fn(Wanted, Wanted) -> Bool fails E,
  rules: [TieRule],
) {
  require is_in_order(rivals)
  require every kept in rivals {
    all.has(kept) and not is_knocked_out(kept, all, signatures, is_as_narrow, rules)
  }

  require every other in all {
    rivals.has(other) or is_knocked_out(other, all, signatures, is_as_narrow, rules)
  }

  claim every leader in all {
    if not is_beaten_among(leader, all, signatures, is_as_narrow, rules) { rivals.has(leader) }
  }

  claim every top in all {
    if every other in all {
      other == top or top.beats_with_subtypes(other, signatures, is_as_narrow, rules)
    } {
      rivals.size == 1 and rivals[0] == top
    }
  }
}
