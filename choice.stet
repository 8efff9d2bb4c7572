// Compares the candidates that a call fits.

part of overloads

// Says whether `a` is a better fit than `b`, for the same call. Ranks are compared argument by
// argument and never added up, so a gain on one argument can't pay for a loss on another.
fn beats(a: Binding, b: Binding) -> Bool {
  for at, rank in a.ranks {
    if rank > b.ranks[at] { return false }
  }

  a.ranks != b.ranks or looseness(a) < looseness(b)
}

// Separates candidates whose ranks are equal on every argument, and lower is better. It counts the
// arguments that were collected, then the variadic parameters, and then the defaults that were
// used.
fn looseness(binding: Binding) -> (Int, Int, Int) {
  var collected = 0, variadics = 0, defaults = 0
  for source in binding.sources {
    match source {
      :argument(_) => {}
      :default => defaults += 1
      :collected(arguments) => {
        collected += arguments.size
        variadics += 1
      }
    }
  }

  (collected, variadics, defaults)
}

// Returns the candidates that no other beats, in their order. Each is only compared with those that
// are unbeaten so far, since whatever beat a dropped one also beats all that it did.
fn unbeaten(take candidates: List<Candidate>) -> List<Candidate> {
  var best = List<Candidate>()
  for candidate in take candidates {
    if best.any(rival => beats(rival.binding, candidate.binding)) { continue }
    best.retain(rival => not beats(candidate.binding, rival.binding))
    best.push(candidate)
  }

  best
}
