// Compares the package with a slow, plain statement of its rules, which calls none of its logic.
import overloads {
  Argument, BadSignature, Binding, Candidate, Comparison, Kind, Misfit, Parameter, Resolution,
  Signature, Source, TieRule,
}
import random
import ./outcomes { best_candidates }

// Types are small numbers, and each case has a table of ranks of its own. So ranks needn't be
// transitive, or even let a type convert to itself.
const type_count = 3

type Ranks = List<List<Int?>>

pub const kinds: List<Kind> = [
  :required(:either),
  :required(:by_position),
  :required(:by_name),
  :defaulted(:either),
  :defaulted(:by_position),
  :defaulted(:by_name),
  :variadic,
  :named_variadic,
]

fn can_take_position(parameter: Parameter<Int>) -> Bool {
  parameter.kind is not :required(:by_name) | :defaulted(:by_name) | :named_variadic
}

fn names_of(parameter: Parameter<Int>) -> List<Text> { [parameter.name] + parameter.other_names }

fn has_name(parameter: Parameter<Int>, name: Str) -> Bool {
  names_of(parameter).any(each_name => each_name == name)
    and parameter.kind is :required(:either | :by_name) | :defaulted(:either | :by_name)
}

fn first_fault(parameters: [Parameter<Int>]) -> BadSignature? {
  for at, later in parameters {
    for name in names_of(later) {
      for before, earlier in parameters[..at] {
        if has_name(earlier, name) and has_name(later, name) {
          return :duplicate_name(name, at, before)
        }
      }
    }

    for earlier in parameters[..at] {
      if earlier.kind is :named_variadic and later.kind is :named_variadic {
        return :unreachable(later.name, at)
      }

      if earlier.kind is :variadic
          and can_take_position(later)
          and not has_name(later, later.name) {
        return :unreachable(later.name, at)
      }
    }
  }

  none
}

fn is_legal(parameters: [Parameter<Int>]) -> Bool { first_fault(parameters) is none }

fn plain_bind(parameters: [Parameter<Int>], arguments: [Argument<Int>], table: Ranks) -> Binding
    fails Misfit {
  var targets = List<Size>()
  for at, argument in arguments {
    is_full = List.filled_by(
      parameters.size,
      p => targets.has(p) and parameters[p].kind is :required(_) | :defaulted(_),
    )
    if argument.name is some(name) {
      if arguments[..at].find_where(earlier => earlier.name == name) is some(first) {
        fail :given_twice(first, at)
      }

      target = parameters.find_where(parameter => has_name(parameter, name))
        else parameters.find_where(parameter => parameter.kind is :named_variadic)
        else fail :unknown_name(at)
      if is_full[target] and targets.find(target) is some(first) { fail :given_twice(first, at) }
      targets.push(target)
    } else {
      is_free =
        List.filled_by(parameters.size, p => can_take_position(parameters[p]) and not is_full[p])
      targets.push(is_free.find(true) else fail :too_many(at))
    }
  }

  var sources = List<Source>()
  for at, parameter in parameters {
    own = positions(arguments.size).filter(argument => targets[argument] == at)
    sources.push(match parameter.kind {
      :variadic | :named_variadic => :collected(own)
      :defaulted(_) if own.is_empty() => :default
      else => :argument(own.first() else fail :missing(at))
    })
  }

  var ranks = List<Int>()
  for at, target in targets {
    ranks.push(
      table[arguments[at].given][parameters[target].wants] else fail :no_conversion(at, target)
    )
  }

  Binding { sources, targets, ranks }
}

fn positions(count: Size) -> List<Size> { List.filled_by(count, at => Size(at)) }

// Says whether a rule prefers `a` to `b`.
fn Case.prefers(self, rule: TieRule, a: Candidate, b: Candidate) -> Bool {
  (a_collected, a_variadics, a_defaults) =
    tie_breakers(@signatures[a.signature].parameters, a.binding)
  (b_collected, b_variadics, b_defaults) =
    tie_breakers(@signatures[b.signature].parameters, b.binding)
  match rule {
    :higher_priority => @signatures[a.signature].priority > @signatures[b.signature].priority
    :fewer_collected => a_collected < b_collected
    :fewer_variadics => a_variadics < b_variadics
    :fewer_defaults => a_defaults < b_defaults
  }
}

fn tie_breakers(parameters: [Parameter<Int>], binding: Binding) -> (Int, Int, Int) {
  is_variadic = parameters.map(parameter => parameter.kind is :variadic | :named_variadic)
  collected = binding.targets.count(target => is_variadic[target])
  variadics = is_variadic.count(it_is => it_is)
  (collected, variadics, (parameters.size - variadics) - (binding.targets.size - collected))
}

fn Case.deciding_rule(self, a: Candidate, b: Candidate) -> TieRule? {
  rules: List<TieRule> =
    @tie_rules else [:higher_priority, :fewer_collected, :fewer_variadics, :fewer_defaults]
  rules.first_where(rule => @prefers(rule, a, b) or @prefers(rule, b, a))
}

// How one candidate stands against another, on one argument.
type Standing = better | worse | level | unrelated

fn Case.standings(self, a: Candidate, b: Candidate) -> List<Standing> {
  positions(@arguments.size).map(at => {
    if a.binding.ranks[at] < b.binding.ranks[at] { return Standing.better }
    if a.binding.ranks[at] > b.binding.ranks[at] { return :worse }
    answers = @narrowness else return :level
    x = @signatures[a.signature].parameters[a.binding.targets[at]].wants
    y = @signatures[b.signature].parameters[b.binding.targets[at]].wants
    if answers[x][y] and answers[y][x] { return :level }
    if answers[x][y] { :better } else if answers[y][x] { :worse } else { :unrelated }
  })
}

fn Case.beats(self, a: Candidate, b: Candidate) -> Bool {
  standings = @standings(a, b)
  if standings.has(:worse) or standings.has(:unrelated) { return false }
  standings.has(:better) or (@deciding_rule(a, b) is some(rule) and @prefers(rule, a, b))
}

fn Case.candidate(self, at: Size) -> Candidate? {
  binding = plain_bind(@signatures[at].parameters, @arguments, @table) catch _ { return none }
  Candidate { signature: at, binding }
}

fn Case.plain_compare(self, first: Size, second: Size) -> Comparison? {
  a = try @candidate(first)
  b = try @candidate(second)
  standings = @standings(a, b)
  if standings.find(:unrelated) is some(at) { return :unrelated(at) }
  gain = standings.find(:better)
  loss = standings.find(:worse)
  if gain is some(for_a) and loss is some(for_b) { return :both_ways(for_a, for_b) }
  if gain is some(at) { return :wins_on_argument(:first, at) }
  if loss is some(at) { return :wins_on_argument(:second, at) }
  rule = @deciding_rule(a, b) else return :tied
  :wins_by_rule(if @prefers(rule, a, b) { :first } else { :second }, rule)
}

fn Case.plain_resolve(self) -> Resolution {
  var all = List<Candidate>(), misfits = List<Misfit>()
  for at, signature in @signatures {
    binding = plain_bind(signature.parameters, @arguments, @table) catch misfit {
      misfits.push(misfit)
      continue
    }

    all.push(Candidate { signature: at, binding })
  }

  if all.is_empty() { return :no_match(misfits) }
  for candidate in all {
    if all.all(other => other == candidate or @beats(candidate, other)) {
      return :chosen(candidate)
    }
  }

  unbeaten = all.filter(candidate => not all.any(other => @beats(other, candidate)))
  :ambiguous(
    all.filter(
      candidate => unbeaten.has(candidate) or not unbeaten.any(other => @beats(other, candidate))
    )
  )
}

// Every list of up to `size` of these items.
pub fn lists_of<T: Owned + Copy>(items: [T], size: Size) -> List<List<T>> {
  var lists: List<List<T>> = [[]]
  for _ in 0..size {
    lists = [List<T>()] + lists.flat_map(list => items.map(item => list + [item]))
  }

  lists
}

fn expect_plain_refusal(parameters: List<Parameter<Int>>) {
  if first_fault(parameters) is some(fault) {
    expect Signature.new("f", parameters) fails problem and problem == fault
  } else {
    expect Signature.new("f", parameters).parameters == parameters
  }
}

test "every small signature is refused exactly when it's illegal, for its first fault" {
  choices = kinds.flat_map(kind => ["a", "b", "c"].map(name => Parameter { name, wants: 0, kind }))
  for parameters in lists_of(choices, 3) { expect_plain_refusal(parameters) }
}

test "so is a random one with other names" (seed: u64) {
  var rng = random.new(seed)
  for _ in 0..20 {
    expect_plain_refusal(List.filled_by(rng.below(5), _ => Parameter {
      name: any_name(edit rng),
      wants: 0,
      kind: kinds[rng.below(kinds.size)],
      other_names: some_names(edit rng),
    }))
  }
}

test "every small call binds to every small signature as the plain version does" {
  set_time_limit(120s)
  names = ["a", "b", "c"]
  table: Ranks = [[0, 1, 2]]
  calls = lists_of(
    [overloads.positional(0)] + ["a", "b", "c", "x"].map(name => overloads.named(name, 0)),
    3,
  )
  for shape in lists_of(kinds, 3) {
    parameters =
      List.filled_by(shape.size, at => Parameter { name: names[at], wants: at, kind: shape[at] })
    if not is_legal(parameters) { continue }
    signatures = [Signature.new("f", parameters)]
    for arguments in calls {
      expect overloads.resolve(signatures, arguments, (given, wanted) => table[given][wanted])
        == Case { signatures, arguments, table }.plain_resolve()
    }
  }
}

// Each signature has a name of its own.
pub data Case {
  signatures: List<Signature<Int>>,
  arguments: List<Argument<Int>>,
  table: Ranks,
  tie_rules: List<TieRule>? = none,
  narrowness: List<List<Bool>>? = none,  // The subtype test's answers, if there's a test.
}

pub fn Case.new(edit rng: random.Rng) -> Case {
  names = ["a", "b", "c", "d"]
  var signatures = List<Signature<Int>>()
  for number in 0..rng.below(16) {
    parameters = List.filled_by(rng.below(5), _ => Parameter {
      name: names[rng.below(names.size)],
      wants: rng.below(type_count),
      kind: kinds[rng.below(kinds.size)],
    })

    if is_legal(parameters) { signatures.push(Signature.new("f{number}", parameters)) }
  }

  arguments = List.filled_by(rng.below(5), _ => Argument {
    name: if rng.below(4) == 0 { names[rng.below(names.size)] } else { none },
    given: rng.below(type_count),
  })

  table: Ranks = List.filled_by(type_count, _ => List.filled_by(type_count, _ => {
    if rng.below(8) == 0 { none } else { some(rng.below(3) - 1) }
  }))

  Case { signatures, arguments, table }
}

// Parameters that most calls fit.
fn roomy_parameters(edit rng: random.Rng) -> List<Parameter<Int>> {
  var names = ["a", "b", "c", "d"]
  rng.shuffle(edit names)
  var parameters =
    names[rng.below(3)..].map(name => overloads.defaulted(name, rng.below(type_count)))
  if rng.below(2) == 0 {
    parameters.push(overloads.variadic("rest", rng.below(type_count)))
  }

  if rng.below(3) == 0 {
    parameters.push(overloads.named_variadic("options", rng.below(type_count)))
  }

  parameters
}

// A case with priorities, and usually a list of tie rules. Most signatures fit and most ranks are
// equal, so that those have something to decide.
pub fn Case.with_ties(edit rng: random.Rng) -> Case {
  var case = Case(edit rng)
  priorities = [Int.min_value(), -1, 0, 0, 0, 0, 0, 1, Int.max_value()]
  for edit signature in case.signatures {
    parameters = if rng.below(4) == 0 { signature.parameters } else { roomy_parameters(edit rng) }
    signature = Signature.new(signature.name, parameters, priorities[rng.below(priorities.size)])
  }

  case.table =
    List.filled_by(type_count, _ => List.filled_by(type_count, _ => some(rng.below(6) / 5)))
  if rng.below(4) > 0 {
    case.tie_rules = List.filled_by(rng.below(6), _ => TieRule.all[rng.below(4)])
  }

  case
}

// The same with a subtype test. Its answers are drawn one by one, so it needn't chain, or even say
// yes for equal types.
pub fn Case.with_subtypes(edit rng: random.Rng) -> Case {
  var case = Case.with_ties(edit rng)
  case.narrowness = List.filled_by(
    type_count,
    a => List.filled_by(type_count, b => rng.below(10) < if a == b { 9 } else { 6 }),
  )
  case
}

fn any_name(edit rng: random.Rng) -> Text {
  names: List<Text> = ["a", "b", "c", "d", "x", "y", "z"]
  names[rng.below(names.size)]
}

// They may repeat, or be a parameter's own.
fn some_names(edit rng: random.Rng) -> List<Text> {
  List.filled_by(rng.below(4), _ => any_name(edit rng))
}

// Any of those cases, with other names on every kind of parameter, and a call that often uses them.
pub fn Case.with_other_names(edit rng: random.Rng) -> Case {
  var case = match rng.below(3) {
    0 => Case(edit rng)
    1 => Case.with_ties(edit rng)
    else => Case.with_subtypes(edit rng)
  }

  for edit signature in case.signatures {
    var parameters = signature.parameters
    for at in 0..parameters.size {
      parameters[at].other_names = some_names(edit rng)
      if not is_legal(parameters) { parameters[at].other_names = [] }
    }

    signature = Signature.new(signature.name, parameters, signature.priority)
  }

  for edit argument in case.arguments {
    if rng.below(2) == 0 { argument.name = any_name(edit rng) }
  }

  case
}

fn Case.rank(self, given: Int, wanted: Int) -> Int? { @table[given][wanted] }

pub fn Case.resolve(self) -> Resolution {
  if @narrowness is not none {
    return overloads.resolve_with_subtypes(
      @signatures,
      @arguments,
      (given, wanted) => @rank(given, wanted),
      (a, b) => @is_as_narrow(a, b),
      @tie_rules else overloads.usual_tie_rules,
    )
  }

  rules = @tie_rules
    else return overloads.resolve(@signatures, @arguments, (given, wanted) => @rank(given, wanted))
  overloads.resolve(@signatures, @arguments, (given, wanted) => @rank(given, wanted), rules)
}

fn Case.is_as_narrow(self, a: Int, b: Int) -> Bool {
  answers = @narrowness else return true
  answers[a][b]
}

pub fn Case.compare(self, first: Size, second: Size) -> Comparison? {
  overloads.compare(
    @signatures[first],
    @signatures[second],
    @arguments,
    (given, wanted) => @rank(given, wanted),
    (a, b) => @is_as_narrow(a, b),
    @tie_rules else overloads.usual_tie_rules,
  )
}

// The winner or the rivals with their bindings, in a form that a shuffle shouldn't change.
fn Case.best_by_name(self) -> List<(Text, Binding)> {
  best_candidates(@resolve())
    .map(candidate => (@signatures[candidate.signature].name, candidate.binding))
    .sorted_by(pair => pair.0[..])
}

test "random calls resolve as the plain version does" (seed: u64) {
  var rng = random.new(seed)
  case = Case(edit rng)
  expect case.resolve() == case.plain_resolve()
}

test "shuffling the signatures changes neither the winner nor the rivals" (seed: u64) {
  var rng = random.new(seed), case = Case(edit rng)
  before = case.best_by_name()
  rng.shuffle(edit case.signatures)
  expect case.best_by_name() == before
}

test "random cases reach each outcome often" {
  var rng = random.new(1)
  sizes = List.filled_by(1000, _ => min(Case(edit rng).best_by_name().size, 2))
  expect [0, 1, 2].all(outcome => sizes.count(size => size == outcome) >= 80)
}

fn expect_plain_in_any_order(take case: Case, edit rng: random.Rng) {
  expect case.resolve() == case.plain_resolve()
  before = case.best_by_name()
  rng.shuffle(edit case.signatures)
  expect case.best_by_name() == before
}

test "calls with priorities and tie rules resolve as the plain version does, in any order" (
  seed: u64,
) {
  var rng = random.new(seed)
  for _ in 0..20 {
    expect_plain_in_any_order(Case.with_ties(edit rng), edit rng)
  }
}

test "so do calls with any subtype test" (seed: u64) {
  var rng = random.new(seed)
  for _ in 0..20 {
    expect_plain_in_any_order(Case.with_subtypes(edit rng), edit rng)
  }
}

test "and a fixed sample, in which some rivals are beaten, and sometimes all" {
  var rng = random.new(1), some_beaten = 0, all_beaten = 0
  for _ in 0..5000 {
    case = Case.with_subtypes(edit rng)
    expect_plain_in_any_order(case, edit rng)
    :ambiguous(rivals) = case.resolve() else continue
    beaten = rivals.count(rival => rivals.any(other => case.beats(other, rival)))
    if beaten == rivals.size { all_beaten += 1 } else if beaten > 0 { some_beaten += 1 }
  }

  expect some_beaten >= 10 and all_beaten >= 10
}

test "calls with other names resolve as the plain version does, in any order" (seed: u64) {
  var rng = random.new(seed)
  for _ in 0..20 {
    expect_plain_in_any_order(Case.with_other_names(edit rng), edit rng)
  }
}

// The call, with each other name replaced by the own name of the parameter that answers to it.
fn by_own_names(parameters: [Parameter<Int>], arguments: [Argument<Int>]) -> List<Argument<Int>> {
  arguments.map(argument => {
    name = argument.name else return argument
    owner = parameters.first_where(parameter => has_name(parameter, name)) else return argument
    Argument { ..argument, name: owner.name }
  })
}

test "a call binds as it would by own names, if there were no others" {
  var rng = random.new(1), fits = 0, given_twice = 0
  for _ in 0..2000 {
    case = Case.with_other_names(edit rng)
    for signature in case.signatures {
      bare = Signature.new("f", signature.parameters.map(p => Parameter { ..p, other_names: [] }))
      own = by_own_names(signature.parameters, case.arguments)
      fit = overloads.bind(signature, case.arguments, (given, wanted) => case.rank(given, wanted))
      expect fit == overloads.bind(signature, own, (given, wanted) => case.rank(given, wanted))
      expect fit == overloads.bind(bare, own, (given, wanted) => case.rank(given, wanted))
      if own == case.arguments { continue }
      if fit is :fits(_) { fits += 1 }
      if fit is :misfit(:given_twice(_, _)) { given_twice += 1 }
    }
  }

  expect fits >= 100 and given_twice >= 100
}

test "it doesn't matter to the choice which of a parameter's names is its own" (seed: u64) {
  var rng = random.new(seed)
  for _ in 0..20 {
    var case = Case.with_other_names(edit rng)
    before = case.resolve()
    for edit signature in case.signatures {
      parameters = signature.parameters.map(parameter => {
        var names = names_of(parameter)
        rng.shuffle(edit names)
        Parameter { ..parameter, name: names[0], other_names: names[1..] }
      })

      signature = Signature.new(signature.name, parameters, signature.priority)
    }

    expect case.resolve() == before
  }
}

test "a subtype test that always says yes changes nothing" (seed: u64) {
  var rng = random.new(seed)
  case = Case.with_ties(edit rng)
  always_yes = List.filled(type_count, List.filled(type_count, true))
  expect Case { ..case, narrowness: always_yes }.resolve() == case.resolve()
}

test "any two signatures compare as the plain version does" (seed: u64, has_test: Bool) {
  var rng = random.new(seed)
  case = if has_test { Case.with_subtypes(edit rng) } else { Case.with_ties(edit rng) }
  for first in 0..case.signatures.size {
    for second in 0..case.signatures.size {
      answer = case.compare(first, second)
      expect answer == case.plain_compare(first, second)
      if case.candidate(first) is some(a) and case.candidate(second) is some(b) {
        expect (answer?.winner() == :first) == case.beats(a, b)
        expect (answer?.winner() == :second) == case.beats(b, a)
      }
    }
  }
}

data Forbidden { given: Int, wanted: Int }

// How trying one signature fails, if the ranking function fails in place of forbidding.
fn Case.plain_failure(self, at: Size) -> Forbidden? {
  parameters = @signatures[at].parameters
  _ = plain_bind(parameters, @arguments, @table) catch misfit {
    :no_conversion(argument, parameter) = misfit else return none
    return Forbidden { given: @arguments[argument].given, wanted: parameters[parameter].wants }
  }

  none
}

test "asking why fails as the plain version does, whether or not the other signature fits" (
  seed: u64,
) {
  var rng = random.new(seed)
  case = Case(edit rng)
  for first, a in case.signatures {
    for second, b in case.signatures {
      expected = case.plain_failure(first) else case.plain_failure(second)
      answer = overloads.compare(a, b, case.arguments, (given, wanted) => {
        some(case.rank(given, wanted) else fail Forbidden { given, wanted })
      }) catch failure {
        expect expected == failure
        continue
      }

      expect expected is none and answer == case.plain_compare(first, second)
    }
  }
}

test "random cases reach each kind of answer often, and not just on the first argument" {
  var rng = random.new(1), answers = List<Comparison?>()
  for _ in 0..1000 {
    case = Case.with_subtypes(edit rng)
    for second in 1..case.signatures.size { answers.push(case.compare(0, second)) }
  }

  wanted: List<Comparison> = [
    :unrelated(1),
    :both_ways(0, 1),
    :both_ways(1, 0),
    :wins_on_argument(:second, 1),
    :tied,
  ]
  for kind in wanted + TieRule.all.map(rule => Comparison.wins_by_rule(:first, rule)) {
    expect answers.count(answer => answer == kind) >= 5
  }
}
