// How the tie rules decide when there's no subtype test.

part of proved

// With `usual_tie_rules`, equal priorities and no subtype test, only the bindings decide. Ranks
// come first, then fewer collected arguments, then fewer variadic parameters, and then fewer
// defaults.
pub proof fn usual_rules_need_only_bindings(
  a: Signature<Int>,
  a_fit: Binding,
  b: Signature<Int>,
  b_fit: Binding,
) {
  require a.priority == b.priority
  claim beats_without_subtypes(a, a_fit, b, b_fit, usual_tie_rules)
    == (ranks_no_worse(a_fit, b_fit)
      and (not ranks_no_worse(b_fit, a_fit) or tie_counts(a_fit) < tie_counts(b_fit)))
}

pub spec fn tie_counts(fit: Binding) -> (Int, Int, Int) {
  (collected_count(fit.sources), variadic_count(fit.sources), default_count(fit.sources))
}

// Without a subtype test, `compare` says that one wins exactly when it does for `resolve`.
pub fn compare_without_a_test(
  first: Signature<Int>,
  second: Signature<Int>,
  arguments: [Argument<Int>],
  rank: fn(Int, Int) -> Int?,
  tie_rules: [TieRule],
) -> Comparison? {
  claim if result is some(answer)
      and bind(first, arguments, rank) is :fits(a)
      and bind(second, arguments, rank) is :fits(b) {
    (answer.winner() == :first) == beats_without_subtypes(first, a, second, b, tie_rules)
      and (answer.winner() == :second) == beats_without_subtypes(second, b, first, a, tie_rules)
  }

  compare(first, second, arguments, rank, tie_rules: tie_rules)
}
