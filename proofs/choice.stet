// The terms and lemmas that prove choice.stet. All beating here is without a subtype test.

part of overloads

// Says whether `other` is one of `best`, or one of those beats it.
spec fn has_or_beats<Wanted: Owned>(
  best: [Candidate],
  other: Candidate,
  signatures: [Signature<Wanted>],
  rules: [TieRule],
) -> Bool {
  any kept in best {
    kept == other or kept.beats_without_subtypes(other, signatures, rules)
  }
}

proof fn beating_chains_without_subtypes<Wanted: Owned>(
  a: Candidate,
  b: Candidate,
  c: Candidate,
  signatures: [Signature<Wanted>],
  rules: [TieRule],
) {
  about a.beats_without_subtypes(b, signatures, rules),
    b.beats_without_subtypes(c, signatures, rules)
  claim if a.beats_without_subtypes(b, signatures, rules)
      and b.beats_without_subtypes(c, signatures, rules) {
    a.beats_without_subtypes(c, signatures, rules)
  }
}

proof fn never_beats_both_ways_without_subtypes<Wanted: Owned>(
  a: Signature<Wanted>,
  a_fit: Binding,
  b: Signature<Wanted>,
  b_fit: Binding,
  rules: [TieRule],
) {
  about beats_without_subtypes(a, a_fit, b, b_fit, rules),
    beats_without_subtypes(b, b_fit, a, a_fit, rules)
  claim not (beats_without_subtypes(a, a_fit, b, b_fit, rules)
    and beats_without_subtypes(b, b_fit, a, a_fit, rules))
}

// A newcomer beats whatever the candidates that it displaces did.
proof fn still_beaten<Wanted: Owned>(
  seen: [Candidate],
  before: [Candidate],
  survivors: [Candidate],
  newcomer: Candidate,
  signatures: [Signature<Wanted>],
  rules: [TieRule],
) {
  require every other in seen { has_or_beats(before, other, signatures, rules) }
  require every kept in before {
    survivors.has(kept) or newcomer.beats_without_subtypes(kept, signatures, rules)
  }

  claim every other in seen {
    has_or_beats(survivors + [newcomer], other, signatures, rules)
  }
}
