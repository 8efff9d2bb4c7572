// Boils the package's results down to what the tests compare, for any representation of types.
import overloads { Argument, Candidate, Resolution, Signature, TieRule, usual_tie_rules }

// The winner or the rivals.
pub fn best_candidates(resolution: Resolution) -> List<Candidate> {
  match resolution {
    :chosen(winner) => [winner]
    :ambiguous(rivals) => rivals
    :no_match(_) => []
  }
}

// The positions of the winner or the rivals.
pub fn best(resolution: Resolution) -> List<Size> {
  best_candidates(resolution).map(candidate => candidate.signature)
}

// The words for how a call resolves.
pub fn explained<T: Owned + Shown, E>(
  signatures: [Signature<T>],
  arguments: [Argument<T>],
  rank: fn(T, T) -> Int? fails E,
) -> Text fails E {
  overloads.resolve(signatures, arguments, rank).explain(signatures, arguments)
}

// The words for why a call doesn't fit a signature, or none if it does.
pub fn reason<T: Owned + Shown>(
  signature: Signature<T>,
  arguments: [Argument<T>],
  rank: fn(T, T) -> Int?,
) -> Text? {
  :misfit(misfit) = overloads.bind(signature, arguments, rank) else return none
  misfit.explain(signature, arguments)
}

// The words for how two signatures compare. The call has to fit both.
pub fn why<T: Owned + Shown, E>(
  first: Signature<T>,
  second: Signature<T>,
  arguments: [Argument<T>],
  rank: fn(T, T) -> Int? fails E,
  is_as_narrow: fn(T, T) -> Bool fails E,
  tie_rules: [TieRule] = usual_tie_rules,
) -> Text fails E {
  answer = overloads.compare(first, second, arguments, rank, is_as_narrow, tie_rules)
    else panic("both should fit")
  answer.explain(first, second, arguments)
}
