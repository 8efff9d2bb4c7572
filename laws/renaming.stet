// A name only matters for which parameter it means. The laws come first, and then their lemmas.

part of proved

// Says whether two signatures, with a call to each, differ only in their names, and each named
// argument means the same parameter in both. One that no parameter answers to keeps its name.
pub spec fn is_renaming(
  a: Signature<Int>,
  a_call: [Argument<Int>],
  b: Signature<Int>,
  b_call: [Argument<Int>],
) -> Bool {
  a.priority == b.priority
    and a.parameters.size == b.parameters.size
    and a_call.size == b_call.size
    and every p in 0..a.parameters.size {
      a.parameters[p].kind == b.parameters[p].kind
        and a.parameters[p].wants == b.parameters[p].wants
    }
    and every at in 0..a_call.size {
      a_call[at].given == b_call[at].given
        and means_the_same(a, a_call[at].name, b, b_call[at].name)
    }
}

spec fn means_the_same(a: Signature<Int>, a_name: Text?, b: Signature<Int>, b_name: Text?) -> Bool {
  x = a_name else return b_name is none
  y = b_name else return false
  a.parameters.size == b.parameters.size
    and every p in 0..a.parameters.size {
      answers_to(a.parameters[p], x) == answers_to(b.parameters[p], y)
    }
    and (x == y or any p in 0..a.parameters.size { answers_to(a.parameters[p], x) })
}

// Renaming changes neither a binding nor the reason why there's none.
pub fn bind_under_both_names(
  a: Signature<Int>,
  a_call: [Argument<Int>],
  b: Signature<Int>,
  b_call: [Argument<Int>],
  rank: fn(Int, Int) -> Int?,
) -> (Fit, Fit) {
  proved require is_renaming(a, a_call, b, b_call)
  claim result.0 == bind(a, a_call, rank) and result.1 == bind(b, b_call, rank)
  claim result.0 == result.1

  before = bind(a, a_call, rank)
  after = bind(b, b_call, rank)
  proof renaming_keeps_placements(b, b_call, a, a_call)
  match (before, after) {
    (:fits(x), :fits(y)) => {
      proof placements_agree(a, a_call, x.targets, y.targets, a_call.size)
      proof targets_settle_sources(a, b, x, y)
    }
    (:misfit(x), :misfit(y)) => {
      proof renaming_keeps_reason(b, b_call, a, a_call, y)
      proof reasons_agree(a, a_call, x, y)
    }
    (:fits(x), :misfit(_)) => {
      // This can't happen, as the second call has the first's placement.
      prove is_placement(b.parameters, b_call, x.targets)
    }
    (:misfit(_), :fits(y)) => {
      // This can't happen, as the first call has the second's placement.
      prove is_placement(a.parameters, a_call, y.targets)
    }
  }

  (before, after)
}

// Arguments that are passed by other names are bound as if they had used the parameters' own.
pub fn bind_by_own_names_too(
  signature: Signature<Int>,
  typed: [Argument<Int>],
  rewritten: [Argument<Int>],
  rank: fn(Int, Int) -> Int?,
) -> (Fit, Fit) {
  proved require typed.size == rewritten.size
  proved require every at, argument in typed {
    rewritten[at].given == argument.given
      and (rewritten[at].name == argument.name or any parameter in signature.parameters {
        argument.name is some(word)
          and answers_to(parameter, word)
          and rewritten[at].name == parameter.name
      })
  }

  claim result.0 == result.1

  bind_under_both_names(signature, typed, signature, rewritten, rank)
}

// Says whether each signature in `b` is a renaming of the one in `a`.
pub spec fn renames_each(
  a: [Signature<Int>],
  a_call: [Argument<Int>],
  b: [Signature<Int>],
  b_call: [Argument<Int>],
) -> Bool {
  a.size == b.size and every at in 0..a.size { is_renaming(a[at], a_call, b[at], b_call) }
}

// Renaming changes none of a call's candidates.
fn bind_each_under_both_names(
  a: [Signature<Int>],
  a_call: [Argument<Int>],
  b: [Signature<Int>],
  b_call: [Argument<Int>],
  rank: fn(Int, Int) -> Int?,
) {
  proved require renames_each(a, a_call, b, b_call)
  claim every at in 0..a.size {
    candidate_at(at, a, a_call, rank) == candidate_at(at, b, b_call, rank)
  }

  for at in 0..a.size {
    _ = bind_under_both_names(a[at], a_call, b[at], b_call, rank)
  }
}

// A candidate is neither better nor worse for the names by which its arguments reached it.
pub fn compare_under_both_names(
  a: [Signature<Int>],
  a_call: [Argument<Int>],
  b: [Signature<Int>],
  b_call: [Argument<Int>],
  rank: fn(Int, Int) -> Int?,
  is_as_narrow: fn(Int, Int) -> Bool,
  tie_rules: [TieRule],
) -> (Comparison?, Comparison?) {
  proved require a.size == 2, renames_each(a, a_call, b, b_call)
  claim result.0 == result.1

  _ = bind_under_both_names(a[0], a_call, b[0], b_call, rank)
  _ = bind_under_both_names(a[1], a_call, b[1], b_call, rank)
  (
    compare(a[0], a[1], a_call, rank, is_as_narrow, tie_rules),
    compare(b[0], b[1], b_call, rank, is_as_narrow, tie_rules),
  )
}

// Renaming changes neither the winner nor the set of tied rivals.
pub fn resolve_under_both_names(
  a: [Signature<Int>],
  a_call: [Argument<Int>],
  b: [Signature<Int>],
  b_call: [Argument<Int>],
  rank: fn(Int, Int) -> Int?,
  tie_rules: [TieRule],
) -> (Resolution, Resolution) {
  proved require renames_each(a, a_call, b, b_call)
  claim every at in 0..a.size { has_won(result.0, at) == has_won(result.1, at) }
  claim every at in 0..a.size { is_tied(result.0, at) == is_tied(result.1, at) }

  bind_each_under_both_names(a, a_call, b, b_call, rank)
  (resolve(a, a_call, rank, tie_rules), resolve(b, b_call, rank, tie_rules))
}

// Under any subtype test, renaming changes neither the winner nor the set of tied rivals.
pub fn resolve_with_subtypes_under_both_names(
  a: [Signature<Int>],
  a_call: [Argument<Int>],
  b: [Signature<Int>],
  b_call: [Argument<Int>],
  rank: fn(Int, Int) -> Int?,
  is_as_narrow: fn(Int, Int) -> Bool,
  tie_rules: [TieRule],
) -> (Resolution, Resolution) {
  proved require renames_each(a, a_call, b, b_call)
  claim every at in 0..a.size { has_won(result.0, at) == has_won(result.1, at) }

  // No rival is lost. Undoing a renaming is a renaming too, so none is gained either.
  claim every at in 0..a.size {
    if is_tied(result.0, at) { is_tied(result.1, at) }
  }

  bind_each_under_both_names(a, a_call, b, b_call, rank)
  prove every i in 0..a.size {
    every j in 0..a.size {
      if bind(a[i], a_call, rank) is :fits(x) and bind(a[j], a_call, rank) is :fits(y) {
        beats_with_subtypes(a[i], x, a[j], y, is_as_narrow, tie_rules)
          == beats_with_subtypes(b[i], x, b[j], y, is_as_narrow, tie_rules)
      }
    }
  }

  before = resolve_with_subtypes(a, a_call, rank, is_as_narrow, tie_rules)
  after = resolve_with_subtypes(b, b_call, rank, is_as_narrow, tie_rules)
  :ambiguous(rivals) = before else return (before, after)
  :ambiguous(others) = after else return (before, after)

  // Whatever beats a rival is beaten under either set of names.
  prove every rival in rivals { is_tied(after, rival.signature) } by {
    prove candidate_at(rival.signature, b, b_call, rank) == rival
    prove every leader in others {
      if leader.beats_with_subtypes(rival, b, is_as_narrow, tie_rules) {
        leader.is_beaten_with_subtypes(b, b_call, rank, is_as_narrow, tie_rules)
      }
    } by {
      prove candidate_at(leader.signature, a, a_call, rank) == leader
      prove leader.is_beaten_with_subtypes(a, a_call, rank, is_as_narrow, tie_rules)
    }
  }

  (before, after)
}

// Placing a call's first few arguments leaves no choice.
proof fn placements_agree(
  signature: Signature<Int>,
  call: [Argument<Int>],
  x: [Size],
  y: [Size],
  count: Size,
) {
  require starts_placement(signature.parameters, call, x)
  require starts_placement(signature.parameters, call, y)
  require count <= x.size, count <= y.size
  claim x[..count] == y[..count]

  if count > 0 { placements_agree(signature, call, x, y, count - 1) }
}

proof fn renaming_keeps_placements(
  a: Signature<Int>,
  a_call: [Argument<Int>],
  b: Signature<Int>,
  b_call: [Argument<Int>],
) {
  require is_renaming(a, a_call, b, b_call)
  claim every targets: List<Size> {
    if is_placement(a.parameters, a_call, targets) { is_placement(b.parameters, b_call, targets) }
  }
}

proof fn renaming_keeps_reason(
  a: Signature<Int>,
  a_call: [Argument<Int>],
  b: Signature<Int>,
  b_call: [Argument<Int>],
  misfit: Misfit,
) {
  require is_renaming(a, a_call, b, b_call), is_true_of(misfit, a.parameters, a_call)
  claim is_true_of(misfit, b.parameters, b_call)

  prove every placed: List<Size> {
    if is_reason(a.parameters, a_call, placed, misfit) {
      is_reason(b.parameters, b_call, placed, misfit)
    }
  }
}

// Only one reason is true of a call, unless it's the ranks that decide.
proof fn reasons_agree(signature: Signature<Int>, call: [Argument<Int>], x: Misfit, y: Misfit) {
  require is_true_of(x, signature.parameters, call), is_true_of(y, signature.parameters, call)
  claim x == y or (x is :no_conversion(_, _) and y is :no_conversion(_, _))

  prove every for_x: List<Size> {
    every for_y: List<Size> {
      if is_reason(signature.parameters, call, for_x, x)
          and is_reason(signature.parameters, call, for_y, y) {
        x == y or (x is :no_conversion(_, _) and y is :no_conversion(_, _))
      }
    }
  } by {
    placements_agree(signature, call, for_x, for_y, min(for_x.size, for_y.size))
  }
}

proof fn targets_settle_sources(a: Signature<Int>, b: Signature<Int>, x: Binding, y: Binding) {
  require x.targets == y.targets, a.parameters.size == b.parameters.size
  require every p in 0..a.parameters.size { a.parameters[p].kind == b.parameters[p].kind }
  require uses_each_once(x.sources, x.targets), uses_each_once(y.sources, y.targets)
  require fills_each(a.parameters, x.sources), fills_each(b.parameters, y.sources)
  require keeps_call_order(x.sources), keeps_call_order(y.sources)
  claim x.sources == y.sources

  prove every p in 0..x.sources.size { x.sources[p] == y.sources[p] } by {
    if x.sources[p] is :collected(these) and y.sources[p] is :collected(those) {
      same_members_sorted(these, those, (i, j) => i < j)
    }
  }
}
