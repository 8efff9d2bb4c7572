// Decides which overload a call means.
//
// You describe the signatures and the call's arguments with your own representation of types, and
// give a function that ranks each conversion or forbids it. Results refer to signatures, parameters
// and arguments by their positions in the lists that you gave, counting from 0.

pub module

part signatures, binding, choice, wording, rules

// A signature that the call fits, by its position, and how the call fits it.
pub data Candidate { signature: Size, binding: Binding }

pub type Resolution =
  | chosen(Candidate)           // It beats every other candidate.
  | ambiguous(List<Candidate>)  // The two or more that nothing beats, in the signatures' order.
  | no_match(List<Misfit>)      // For each signature, why the call doesn't fit it.

// Picks the signature that a call means. `rank` says how good the conversion from an argument to a
// parameter is, where lower is better, or returns none to forbid it. It has to give the same answer
// whenever it's asked about the same pair. If it fails, so does this call.
pub fn resolve<Given: Owned, Wanted: Owned, E>(
  signatures: [Signature<Wanted>],
  arguments: [Argument<Given>],
  rank: fn(Given, Wanted) -> Int? fails E,
) -> Resolution fails E {
  var candidates = List<Candidate>(), misfits = List<Misfit>()
  for at, signature in signatures {
    match bind(signature, arguments, rank) {
      :fits(binding) => candidates.push(Candidate { signature: at, binding })
      :misfit(misfit) => misfits.push(misfit)
    }
  }

  best = unbeaten(candidates)
  match best.size {
    0 => :no_match(misfits)
    1 => :chosen(best[0])
    else => :ambiguous(best)
  }
}
