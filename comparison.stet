// Says how two signatures compare for one call, and why.

part of overloads

// The first of these that applies. Each number is the position of the leftmost such argument.
pub type Comparison =
  // The ranks are equal, and neither parameter's type is as narrow as the other's.
  | unrelated(argument: Size)
  | both_ways(favors_first: Size, favors_second: Size)
  | wins_on_argument(winner: Side, argument: Size)
  | wins_by_rule(winner: Side, rule: TieRule)
  | tied

// The one that beats the other, if either does.
pub fn Comparison.winner(self) -> Side? {
  match self {
    :wins_on_argument(side, _) | :wins_by_rule(side, _) => side
    :unrelated(_) | :both_ways(_, _) | :tied => none
  }
}

// Says how two signatures compare, or returns none if the call doesn't fit both. To learn why a
// call was resolved as it was, pass the same `rank`, subtype test and tie rules. If `rank` fails
// on either signature, so does this call.
pub fn compare<Given: Owned, Wanted: Owned, E>(
  first: Signature<Wanted>,
  second: Signature<Wanted>,
  arguments: [Argument<Given>],
  rank: fn(Given, Wanted) -> Int? fails E,
  is_as_narrow: fn(Wanted, Wanted) -> Bool fails E = always_level,
  tie_rules: [TieRule] = usual_tie_rules,
) -> Comparison? fails E {
  claim never panics
  claim terminates
  claim if succeeds {
    (result is not none)
      == (bind(first, arguments, rank) is :fits(_) and bind(second, arguments, rank) is :fits(_))
  }

  // It fails as trying either signature alone would, and as the first would if both do.
  claim if bind(first, arguments, rank) fails alone {
    fails failure and identical(failure, alone)
  } else if bind(second, arguments, rank) fails alone {
    fails failure and identical(failure, alone)
  }

  // Otherwise it fails exactly when the call fits both, and the subtype test fails on them.
  claim if bind(first, arguments, rank) succeeds and bind(second, arguments, rank) succeeds {
    fails
      == (bind(first, arguments, rank) is :fits(a)
        and bind(second, arguments, rank) is :fits(b)
        and meets_failing_test(first, a, second, b, is_as_narrow))
  }

  // The answer is true, and no earlier kind of answer applies.
  claim if succeeds
      and result is some(answer)
      and bind(first, arguments, rank) is :fits(a)
      and bind(second, arguments, rank) is :fits(b) {
    is_answer(answer, first, a, second, b, is_as_narrow, tie_rules)
  }

  // It says that one wins exactly when it beats the other.
  claim if succeeds
      and result is some(answer)
      and bind(first, arguments, rank) is :fits(a)
      and bind(second, arguments, rank) is :fits(b) {
    (answer.winner() == :first) == beats_with_subtypes(first, a, second, b, is_as_narrow, tie_rules)
      and (answer.winner() == :second)
        == beats_with_subtypes(second, b, first, a, is_as_narrow, tie_rules)
  }

  // The second is tried even if the first doesn't fit, since `rank` may fail on it.
  fits = (bind(first, arguments, rank), bind(second, arguments, rank))
  (:fits(first_fit), :fits(second_fit)) = fits else return none
  compare_fits(first, first_fit, second, second_fit, is_as_narrow, tie_rules)
}

// Stands in for a subtype test, where there's none.
pub fn always_level<Wanted: Owned>(_a: Wanted, _b: Wanted) -> Bool { true }

// The test is asked about the same pairs whichever signature comes first, so whether it fails
// doesn't depend on their order.
fn compare_fits<Wanted: Owned, E>(
  a: Signature<Wanted>,
  a_fit: Binding,
  b: Signature<Wanted>,
  b_fit: Binding,
  is_as_narrow: fn(Wanted, Wanted) -> Bool fails E,
  tie_rules: [TieRule],
) -> Comparison fails E {
  proved require is_fit_of(a, a_fit), is_fit_of(b, b_fit), a_fit.ranks.size == b_fit.ranks.size
  claim never panics
  claim terminates
  claim fails == meets_failing_test(a, a_fit, b, b_fit, is_as_narrow)
  claim if succeeds {
    is_answer(result, a, a_fit, b, b_fit, is_as_narrow, tie_rules)
  }

  claim if succeeds {
    (result.winner() == :first) == beats_with_subtypes(a, a_fit, b, b_fit, is_as_narrow, tie_rules)
      and (result.winner() == :second)
        == beats_with_subtypes(b, b_fit, a, a_fit, is_as_narrow, tie_rules)
  }

  var favors_a: Size? = none, favors_b: Size? = none
  for at, a_rank in a_fit.ranks {
    invariant is_related_up_to(a, a_fit, b, b_fit, is_as_narrow, at)
    invariant every done in 0..at { not test_fails_on(a, a_fit, b, b_fit, is_as_narrow, done) }
    invariant if favors_a is some(gain) {
      gain < at and is_first_gain(a, a_fit, b, b_fit, is_as_narrow, gain)
    } else {
      is_as_good_up_to(b, b_fit, a, a_fit, is_as_narrow, at)
    }

    invariant if favors_b is some(gain) {
      gain < at and is_first_gain(b, b_fit, a, a_fit, is_as_narrow, gain)
    } else {
      is_as_good_up_to(a, a_fit, b, b_fit, is_as_narrow, at)
    }

    b_rank = b_fit.ranks[at]
    a_wants = a.parameters[a_fit.targets[at]].wants
    b_wants = b.parameters[b_fit.targets[at]].wants
    (a_is_as_good, b_is_as_good) = if a_rank == b_rank {
      (is_as_narrow(a_wants, b_wants), is_as_narrow(b_wants, a_wants))
    } else {
      (a_rank < b_rank, b_rank < a_rank)
    }

    match (a_is_as_good, b_is_as_good) {
      (true, true) => {}
      (true, false) => favors_a = favors_a else at
      (false, true) => favors_b = favors_b else at
      (false, false) => return :unrelated(at)
    }
  }

  match (favors_a, favors_b) {
    (some(for_a), some(for_b)) => :both_ways(for_a, for_b)
    (some(at), none) => :wins_on_argument(:first, at)
    (none, some(at)) => :wins_on_argument(:second, at)
    (none, none) => {
      (winner, rule) = break_tie(a, a_fit, b, b_fit, tie_rules) else return :tied
      :wins_by_rule(winner, rule)
    }
  }
}
