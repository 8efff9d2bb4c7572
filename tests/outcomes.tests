// Boils the package's results down to what the tests compare, for any representation of types.
import overloads { Argument, Candidate, Resolution, Signature }

// The winner or the rivals.
pub fn best_candidates(resolution: Resolution) -> List<Candidate> {
  match resolution {
    :chosen(winner) => [winner]
    :ambiguous(rivals) => rivals
    :no_match(_) => []
  }
}

// The positions of the winner or the rivals.
pub fn best(resolution: Resolution) -> List<Size> {
  best_candidates(resolution).map(candidate => candidate.signature)
}

// The words for how a call resolves.
pub fn explained<T: Owned + Shown>(
  signatures: [Signature<T>],
  arguments: [Argument<T>],
  rank: fn(T, T) -> Int?,
) -> Text {
  overloads.resolve(signatures, arguments, rank).explain(signatures, arguments)
}

// The words for why a call doesn't fit a signature, or none if it does.
pub fn reason<T: Owned + Shown>(
  signature: Signature<T>,
  arguments: [Argument<T>],
  rank: fn(T, T) -> Int?,
) -> Text? {
  :misfit(misfit) = overloads.bind(signature, arguments, rank) else return none
  misfit.explain(signature, arguments)
}
