// Compares the package with the plain version of its rules, on the cases that cases.tests makes.
import overloads { Argument, Binding, Comparison, Parameter, Signature, TieRule }
import random
import ./cases { Case, Ranks, any_name, kinds, lists_of, some_names, type_count }
import ./outcomes { best_candidates }
import ./plain

fn expect_plain_refusal(parameters: List<Parameter<Int>>) {
  if plain.first_fault(parameters) is some(fault) {
    expect Signature.new("f", parameters) fails problem and problem == fault
  } else {
    expect Signature.new("f", parameters).parameters == parameters
  }
}

test "every small signature is refused exactly when it's illegal, for its first fault" {
  choices = kinds.flat_map(kind => ["a", "b", "c"].map(name => Parameter { name, wants: 0, kind }))
  for parameters in lists_of(choices, 3) { expect_plain_refusal(parameters) }
}

test "a random signature with other names is refused as the plain version does" (seed: u64) {
  var rng = random.new(seed)
  for _ in 0..20 {
    expect_plain_refusal(List.filled_by(rng.below(5), _ => Parameter {
      name: any_name(edit rng),
      wants: 0,
      kind: kinds[rng.below(kinds.size)],
      other_names: some_names(edit rng),
    }))
  }
}

test "every small call binds to every small signature as the plain version does" {
  set_time_limit(120s)
  names = ["a", "b", "c"]
  table: Ranks = [[0, 1, 2]]
  calls = lists_of(
    [overloads.positional(0)] + ["a", "b", "c", "x"].map(name => overloads.named(name, 0)),
    3,
  )
  for shape in lists_of(kinds, 3) {
    parameters =
      List.filled_by(shape.size, at => Parameter { name: names[at], wants: at, kind: shape[at] })
    if not plain.is_legal(parameters) { continue }
    signatures = [Signature.new("f", parameters)]
    for arguments in calls {
      expect overloads.resolve(signatures, arguments, (given, wanted) => table[given][wanted])
        == plain.resolve(Case { signatures, arguments, table })
    }
  }
}

// The winner or the rivals with their bindings, in a form that a shuffle shouldn't change.
fn Case.best_by_name(self) -> List<(Text, Binding)> {
  best_candidates(@resolve())
    .map(candidate => (@signatures[candidate.signature].name, candidate.binding))
    .sorted_by(pair => pair.0[..])
}

test "random calls resolve as the plain version does" (seed: u64) {
  var rng = random.new(seed)
  case = Case(edit rng)
  expect case.resolve() == plain.resolve(case)
}

test "shuffling the signatures changes neither the winner nor the rivals" (seed: u64) {
  var rng = random.new(seed), case = Case(edit rng)
  before = case.best_by_name()
  rng.shuffle(edit case.signatures)
  expect case.best_by_name() == before
}

test "random cases reach each outcome often" {
  var rng = random.new(1)
  sizes = List.filled_by(1000, _ => min(Case(edit rng).best_by_name().size, 2))
  expect [0, 1, 2].all(outcome => sizes.count(size => size == outcome) >= 80)
}

fn expect_plain_in_any_order(take case: Case, edit rng: random.Rng) {
  expect case.resolve() == plain.resolve(case)
  before = case.best_by_name()
  rng.shuffle(edit case.signatures)
  expect case.best_by_name() == before
}

test "calls with priorities and tie rules resolve as the plain version does, in any order" (
  seed: u64,
) {
  var rng = random.new(seed)
  for _ in 0..20 {
    expect_plain_in_any_order(Case.with_ties(edit rng), edit rng)
  }
}

test "calls with any subtype test resolve as the plain version does, in any order" (seed: u64) {
  var rng = random.new(seed)
  for _ in 0..20 {
    expect_plain_in_any_order(Case.with_subtypes(edit rng), edit rng)
  }
}

test "a fixed sample, in which some or all rivals are beaten, resolves as the plain version does" {
  var rng = random.new(1), some_beaten = 0, all_beaten = 0
  for _ in 0..5000 {
    case = Case.with_subtypes(edit rng)
    expect_plain_in_any_order(case, edit rng)
    :ambiguous(rivals) = case.resolve() else continue
    beaten = rivals.count(rival => rivals.any(other => plain.beats(case, other, rival)))
    if beaten == rivals.size { all_beaten += 1 } else if beaten > 0 { some_beaten += 1 }
  }

  expect some_beaten >= 10 and all_beaten >= 10
}

test "calls with other names resolve as the plain version does, in any order" (seed: u64) {
  var rng = random.new(seed)
  for _ in 0..20 {
    expect_plain_in_any_order(Case.with_other_names(edit rng), edit rng)
  }
}

// The call, with each other name replaced by the own name of the parameter that answers to it.
fn by_own_names(parameters: [Parameter<Int>], arguments: [Argument<Int>]) -> List<Argument<Int>> {
  arguments.map(argument => {
    name = argument.name else return argument
    owner =
      parameters.first_where(parameter => plain.has_name(parameter, name)) else return argument
    Argument { ..argument, name: owner.name }
  })
}

test "a call binds as it would by own names, if there were no others" {
  var rng = random.new(1), fits = 0, given_twice = 0
  for _ in 0..2000 {
    case = Case.with_other_names(edit rng)
    for signature in case.signatures {
      bare = Signature.new("f", signature.parameters.map(p => Parameter { ..p, other_names: [] }))
      own = by_own_names(signature.parameters, case.arguments)
      fit = overloads.bind(signature, case.arguments, (given, wanted) => case.rank(given, wanted))
      expect fit == overloads.bind(signature, own, (given, wanted) => case.rank(given, wanted))
      expect fit == overloads.bind(bare, own, (given, wanted) => case.rank(given, wanted))
      if own == case.arguments { continue }
      if fit is :fits(_) { fits += 1 }
      if fit is :misfit(:given_twice(_, _)) { given_twice += 1 }
    }
  }

  expect fits >= 100 and given_twice >= 100
}

test "it doesn't matter to the choice which of a parameter's names is its own" (seed: u64) {
  var rng = random.new(seed)
  for _ in 0..20 {
    var case = Case.with_other_names(edit rng)
    before = case.resolve()
    for edit signature in case.signatures {
      parameters = signature.parameters.map(parameter => {
        var names = plain.names_of(parameter)
        rng.shuffle(edit names)
        Parameter { ..parameter, name: names[0], other_names: names[1..] }
      })

      signature = Signature.new(signature.name, parameters, signature.priority)
    }

    expect case.resolve() == before
  }
}

test "a subtype test that always says yes changes nothing" (seed: u64) {
  var rng = random.new(seed)
  case = Case.with_ties(edit rng)
  always_yes = List.filled(type_count, List.filled(type_count, true))
  expect Case { ..case, narrowness: always_yes }.resolve() == case.resolve()
}

test "any two signatures compare as the plain version does" (seed: u64, has_test: Bool) {
  var rng = random.new(seed)
  case = if has_test { Case.with_subtypes(edit rng) } else { Case.with_ties(edit rng) }
  for first in 0..case.signatures.size {
    for second in 0..case.signatures.size {
      answer = case.compare(first, second)
      expect answer == plain.compare(case, first, second)
      if plain.candidate_at(case, first) is some(a)
          and plain.candidate_at(case, second) is some(b) {
        expect (answer?.winner() == :first) == plain.beats(case, a, b)
        expect (answer?.winner() == :second) == plain.beats(case, b, a)
      }
    }
  }
}

test "random cases reach each kind of answer often, and not just on the first argument" {
  var rng = random.new(1), answers = List<Comparison?>()
  for _ in 0..1000 {
    case = Case.with_subtypes(edit rng)
    for second in 1..case.signatures.size { answers.push(case.compare(0, second)) }
  }

  wanted: List<Comparison> = [
    :unrelated(1),
    :both_ways(0, 1),
    :both_ways(1, 0),
    :wins_on_argument(:second, 1),
    :tied,
  ]
  for kind in wanted + TieRule.all.map(rule => Comparison.wins_by_rule(:first, rule)) {
    expect answers.count(answer => answer == kind) >= 5
  }
}
