// Compares the candidates that a call fits.

part of overloads

// Says whether `a` is a better fit than `b`, for the same call. Ranks are compared argument by
// argument and never added up, so a gain on one argument can't pay for a loss on another.
fn beats(a: Binding, b: Binding) -> Bool {
  proved require a.ranks.size == b.ranks.size
  proved require collects_no_extra(a.sources, a.targets), collects_no_extra(b.sources, b.targets)
  claim result == is_better(a, b)

  for at, rank in a.ranks {
    if rank > b.ranks[at] { return false }
  }

  a.ranks != b.ranks or looseness(a) < looseness(b)
}

// Separates candidates whose ranks are equal on every argument, and lower is better. It counts the
// arguments that were collected, then the variadic parameters, and then the defaults that were
// used.
fn looseness(binding: Binding) -> (Int, Int, Int) {
  proved require collects_no_extra(binding.sources, binding.targets)
  claim never panics
  claim result == tie_breakers(binding.sources)

  var collected = 0, variadics = 0, defaults = 0
  for source in binding.sources {
    match source {
      :argument(_) => {}
      :default => defaults += 1
      :collected(arguments) => {
        collected += arguments.size
        variadics += 1
      }
    }
  }

  (collected, variadics, defaults)
}

// Returns the candidates that no other beats, in their order. Each is only compared with those that
// are unbeaten so far, since whatever beat a dropped one also beats all that it did.
fn unbeaten(take candidates: List<Candidate>) -> List<Candidate> {
  spec all = old candidates
  proved require every a in candidates {
    every b in candidates { a.binding.ranks.size == b.binding.ranks.size }
  }

  proved require every a in candidates { collects_no_extra(a.binding.sources, a.binding.targets) }
  proved require is_in_order(candidates)
  claim is_in_order(result)
  claim every kept in result { all.has(kept) }
  claim every kept in result {
    every other in all { not is_better(other.binding, kept.binding) }
  }

  claim every other in all { has_or_beats(result, other) }

  var best = List<Candidate>()
  for at, candidate in take candidates {
    invariant is_in_order(best)
    invariant every kept in best { all[..at].has(kept) }
    invariant every kept in best {
      every other in all[..at] { not is_better(other.binding, kept.binding) }
    }

    invariant every other in all[..at] { has_or_beats(best, other) }

    if best.any(rival => beats(rival.binding, candidate.binding)) { continue }
    spec before = best
    best.retain(rival => not beats(candidate.binding, rival.binding))
    prove every kept in before { best.has(kept) or is_better(all[at].binding, kept.binding) }
    best.push(candidate)
    prove best.has(all[at])
    prove every kept in before { best.has(kept) or is_better(all[at].binding, kept.binding) }
    prove every other in all[..at] { has_or_beats(best, other) } by {
      still_beaten(before, best, all[at], other)
    }
  }

  best
}

proof fn better_is_transitive(a: Binding, b: Binding, c: Binding) {
  about is_better(a, b), is_better(b, c)
  claim if is_better(a, b) and is_better(b, c) { is_better(a, c) }
}

spec fn has_or_beats(best: [Candidate], other: Candidate) -> Bool {
  any kept in best { kept == other or is_better(kept.binding, other.binding) }
}

// A newcomer beats whatever the candidates that it displaces did.
proof fn still_beaten(
  before: [Candidate],
  after: [Candidate],
  newcomer: Candidate,
  other: Candidate,
) {
  require has_or_beats(before, other), after.has(newcomer)
  require every kept in before { after.has(kept) or is_better(newcomer.binding, kept.binding) }
  claim has_or_beats(after, other)
}
