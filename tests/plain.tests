// A slow, plain statement of the package's rules, which calls none of its logic.
import overloads {
  Argument, BadSignature, Binding, Candidate, Comparison, Misfit, Parameter, Resolution, Source,
  TieRule,
}
import ./cases { Case, Ranks }

fn can_take_position(parameter: Parameter<Int>) -> Bool {
  parameter.kind is not :required(:by_name) | :defaulted(:by_name) | :named_variadic
}

pub fn names_of(parameter: Parameter<Int>) -> List<Text> {
  [parameter.name] + parameter.other_names
}

pub fn has_name(parameter: Parameter<Int>, name: Str) -> Bool {
  names_of(parameter).any(each_name => each_name == name)
    and parameter.kind is :required(:either | :by_name) | :defaulted(:either | :by_name)
}

pub fn first_fault(parameters: [Parameter<Int>]) -> BadSignature? {
  for at, later in parameters {
    for name in names_of(later) {
      for before, earlier in parameters[..at] {
        if has_name(earlier, name) and has_name(later, name) {
          return :duplicate_name(name, at, before)
        }
      }
    }

    for earlier in parameters[..at] {
      if earlier.kind is :named_variadic and later.kind is :named_variadic {
        return :unreachable(later.name, at)
      }

      if earlier.kind is :variadic
          and can_take_position(later)
          and not has_name(later, later.name) {
        return :unreachable(later.name, at)
      }
    }
  }

  none
}

pub fn is_legal(parameters: [Parameter<Int>]) -> Bool { first_fault(parameters) is none }

fn bind(parameters: [Parameter<Int>], arguments: [Argument<Int>], table: Ranks) -> Binding
    fails Misfit {
  var targets = List<Size>()
  for at, argument in arguments {
    is_full = List.filled_by(
      parameters.size,
      p => targets.has(p) and parameters[p].kind is :required(_) | :defaulted(_),
    )
    if argument.name is some(name) {
      if arguments[..at].find_where(earlier => earlier.name == name) is some(first) {
        fail :given_twice(first, at)
      }

      target = parameters.find_where(parameter => has_name(parameter, name))
        else parameters.find_where(parameter => parameter.kind is :named_variadic)
        else fail :unknown_name(at)
      if is_full[target] and targets.find(target) is some(first) { fail :given_twice(first, at) }
      targets.push(target)
    } else {
      is_free =
        List.filled_by(parameters.size, p => can_take_position(parameters[p]) and not is_full[p])
      targets.push(is_free.find(true) else fail :too_many(at))
    }
  }

  var sources = List<Source>()
  for at, parameter in parameters {
    own = positions(arguments.size).filter(argument => targets[argument] == at)
    sources.push(match parameter.kind {
      :variadic | :named_variadic => :collected(own)
      :defaulted(_) if own.is_empty() => :default
      else => :argument(own.first() else fail :missing(at))
    })
  }

  var ranks = List<Int>()
  for at, target in targets {
    ranks.push(
      table[arguments[at].given][parameters[target].wants] else fail :no_conversion(at, target)
    )
  }

  Binding { sources, targets, ranks }
}

fn positions(count: Size) -> List<Size> { List.filled_by(count, at => Size(at)) }

// Says whether a rule prefers `a` to `b`.
fn prefers(case: Case, rule: TieRule, a: Candidate, b: Candidate) -> Bool {
  (a_collected, a_variadics, a_defaults) =
    tie_breakers(case.signatures[a.signature].parameters, a.binding)
  (b_collected, b_variadics, b_defaults) =
    tie_breakers(case.signatures[b.signature].parameters, b.binding)
  match rule {
    :higher_priority =>
      case.signatures[a.signature].priority > case.signatures[b.signature].priority
    :fewer_collected => a_collected < b_collected
    :fewer_variadics => a_variadics < b_variadics
    :fewer_defaults => a_defaults < b_defaults
  }
}

fn tie_breakers(parameters: [Parameter<Int>], binding: Binding) -> (Int, Int, Int) {
  is_variadic = parameters.map(parameter => parameter.kind is :variadic | :named_variadic)
  collected = binding.targets.count(target => is_variadic[target])
  variadics = is_variadic.count(it_is => it_is)
  (collected, variadics, (parameters.size - variadics) - (binding.targets.size - collected))
}

fn deciding_rule(case: Case, a: Candidate, b: Candidate) -> TieRule? {
  rules: List<TieRule> =
    case.tie_rules else [:higher_priority, :fewer_collected, :fewer_variadics, :fewer_defaults]
  rules.first_where(rule => prefers(case, rule, a, b) or prefers(case, rule, b, a))
}

// How one candidate stands against another, on one argument.
type Standing = better | worse | level | unrelated

fn standings_of(case: Case, a: Candidate, b: Candidate) -> List<Standing> {
  positions(case.arguments.size).map(at => {
    if a.binding.ranks[at] < b.binding.ranks[at] { return Standing.better }
    if a.binding.ranks[at] > b.binding.ranks[at] { return :worse }
    answers = case.narrowness else return :level
    x = case.signatures[a.signature].parameters[a.binding.targets[at]].wants
    y = case.signatures[b.signature].parameters[b.binding.targets[at]].wants
    if answers[x][y] and answers[y][x] { return :level }
    if answers[x][y] { :better } else if answers[y][x] { :worse } else { :unrelated }
  })
}

pub fn beats(case: Case, a: Candidate, b: Candidate) -> Bool {
  standings = standings_of(case, a, b)
  if standings.has(:worse) or standings.has(:unrelated) { return false }
  standings.has(:better) or (deciding_rule(case, a, b) is some(rule) and prefers(case, rule, a, b))
}

pub fn candidate_at(case: Case, at: Size) -> Candidate? {
  binding = bind(case.signatures[at].parameters, case.arguments, case.table) catch _ { return none }
  Candidate { signature: at, binding }
}

pub fn compare(case: Case, first: Size, second: Size) -> Comparison? {
  a = try candidate_at(case, first)
  b = try candidate_at(case, second)
  standings = standings_of(case, a, b)
  if standings.find(:unrelated) is some(at) { return :unrelated(at) }
  gain = standings.find(:better)
  loss = standings.find(:worse)
  if gain is some(for_a) and loss is some(for_b) { return :both_ways(for_a, for_b) }
  if gain is some(at) { return :wins_on_argument(:first, at) }
  if loss is some(at) { return :wins_on_argument(:second, at) }
  rule = deciding_rule(case, a, b) else return :tied
  :wins_by_rule(if prefers(case, rule, a, b) { :first } else { :second }, rule)
}

pub fn resolve(case: Case) -> Resolution {
  var all = List<Candidate>(), misfits = List<Misfit>()
  for at, signature in case.signatures {
    binding = bind(signature.parameters, case.arguments, case.table) catch misfit {
      misfits.push(misfit)
      continue
    }

    all.push(Candidate { signature: at, binding })
  }

  if all.is_empty() { return :no_match(misfits) }
  for candidate in all {
    if all.all(other => other == candidate or beats(case, candidate, other)) {
      return :chosen(candidate)
    }
  }

  unbeaten = all.filter(candidate => not all.any(other => beats(case, other, candidate)))
  :ambiguous(
    all.filter(
      candidate => unbeaten.has(candidate)
        or not unbeaten.any(other => beats(case, other, candidate))
    )
  )
}

pub data Forbidden { given: Int, wanted: Int }

// How trying one signature fails, if the ranking function fails in place of forbidding.
pub fn failure(case: Case, at: Size) -> Forbidden? {
  parameters = case.signatures[at].parameters
  _ = bind(parameters, case.arguments, case.table) catch misfit {
    :no_conversion(argument, parameter) = misfit else return none
    return Forbidden { given: case.arguments[argument].given, wanted: parameters[parameter].wants }
  }

  none
}
