// Makes cases for the tests, at random or in every combination, and puts them to the package.
import overloads { Argument, Comparison, Kind, Parameter, Resolution, Signature, TieRule }
import random
import ./plain

// Types are small numbers, and each case has a table of ranks of its own. So ranks needn't be
// transitive, or even let a type convert to itself.
pub const type_count = 3

pub type Ranks = List<List<Int?>>

// A call and all that it's resolved with. Each signature has a name of its own.
pub data Case {
  signatures: List<Signature<Int>>,
  arguments: List<Argument<Int>>,
  table: Ranks,
  tie_rules: List<TieRule>? = none,
  narrowness: List<List<Bool>>? = none,  // The subtype test's answers, if there's a test.
}

pub fn Case.rank(self, given: Int, wanted: Int) -> Int? { @table[given][wanted] }

fn Case.is_as_narrow(self, a: Int, b: Int) -> Bool {
  answers = @narrowness else return true
  answers[a][b]
}

pub fn Case.resolve(self) -> Resolution {
  if @narrowness is not none {
    return overloads.resolve_with_subtypes(
      @signatures,
      @arguments,
      (given, wanted) => @rank(given, wanted),
      (a, b) => @is_as_narrow(a, b),
      @tie_rules else overloads.usual_tie_rules,
    )
  }

  rules = @tie_rules
    else return overloads.resolve(@signatures, @arguments, (given, wanted) => @rank(given, wanted))
  overloads.resolve(@signatures, @arguments, (given, wanted) => @rank(given, wanted), rules)
}

pub fn Case.compare(self, first: Size, second: Size) -> Comparison? {
  overloads.compare(
    @signatures[first],
    @signatures[second],
    @arguments,
    (given, wanted) => @rank(given, wanted),
    (a, b) => @is_as_narrow(a, b),
    @tie_rules else overloads.usual_tie_rules,
  )
}

pub const kinds: List<Kind> = [
  :required(:either),
  :required(:by_position),
  :required(:by_name),
  :defaulted(:either),
  :defaulted(:by_position),
  :defaulted(:by_name),
  :variadic,
  :named_variadic,
]

// Every list of up to `size` of these items.
pub fn lists_of<T: Owned + Copy>(items: [T], size: Size) -> List<List<T>> {
  var lists: List<List<T>> = [[]]
  for _ in 0..size {
    lists = [List<T>()] + lists.flat_map(list => items.map(item => list + [item]))
  }

  lists
}

// Every order of these types.
pub fn orders_of(types: [Text]) -> List<List<Text>> {
  lists_of(types, types.size).filter(order => types.all(each => order.has(each)))
}

pub fn Case.new(edit rng: random.Rng) -> Case {
  names = ["a", "b", "c", "d"]
  var signatures = List<Signature<Int>>()
  for number in 0..rng.below(16) {
    parameters = List.filled_by(rng.below(5), _ => Parameter {
      name: names[rng.below(names.size)],
      wants: rng.below(type_count),
      kind: kinds[rng.below(kinds.size)],
    })

    if plain.is_legal(parameters) { signatures.push(Signature.new("f{number}", parameters)) }
  }

  arguments = List.filled_by(rng.below(5), _ => Argument {
    name: if rng.below(4) == 0 { names[rng.below(names.size)] } else { none },
    given: rng.below(type_count),
  })

  table: Ranks = List.filled_by(type_count, _ => List.filled_by(type_count, _ => {
    if rng.below(8) == 0 { none } else { some(rng.below(3) - 1) }
  }))

  Case { signatures, arguments, table }
}

// Parameters that most calls fit.
fn roomy_parameters(edit rng: random.Rng) -> List<Parameter<Int>> {
  var names = ["a", "b", "c", "d"]
  rng.shuffle(edit names)
  var parameters =
    names[rng.below(3)..].map(name => overloads.defaulted(name, rng.below(type_count)))
  if rng.below(2) == 0 {
    parameters.push(overloads.variadic("rest", rng.below(type_count)))
  }

  if rng.below(3) == 0 {
    parameters.push(overloads.named_variadic("options", rng.below(type_count)))
  }

  parameters
}

// A case with priorities, and usually a list of tie rules. Most signatures fit and most ranks are
// equal, so that those have something to decide.
pub fn Case.with_ties(edit rng: random.Rng) -> Case {
  var case = Case(edit rng)
  priorities = [Int.min_value(), -1, 0, 0, 0, 0, 0, 1, Int.max_value()]
  for edit signature in case.signatures {
    parameters = if rng.below(4) == 0 { signature.parameters } else { roomy_parameters(edit rng) }
    signature = Signature.new(signature.name, parameters, priorities[rng.below(priorities.size)])
  }

  case.table =
    List.filled_by(type_count, _ => List.filled_by(type_count, _ => some(rng.below(6) / 5)))
  if rng.below(4) > 0 {
    case.tie_rules = List.filled_by(rng.below(6), _ => TieRule.all[rng.below(4)])
  }

  case
}

// A case with ties and a subtype test. The test's answers are drawn one by one, so it needn't
// chain, or even say yes for equal types.
pub fn Case.with_subtypes(edit rng: random.Rng) -> Case {
  var case = Case.with_ties(edit rng)
  case.narrowness = List.filled_by(
    type_count,
    a => List.filled_by(type_count, b => rng.below(10) < if a == b { 9 } else { 6 }),
  )
  case
}

pub fn any_name(edit rng: random.Rng) -> Text {
  names: List<Text> = ["a", "b", "c", "d", "x", "y", "z"]
  names[rng.below(names.size)]
}

// They may repeat, or be a parameter's own.
pub fn some_names(edit rng: random.Rng) -> List<Text> {
  List.filled_by(rng.below(4), _ => any_name(edit rng))
}

// A case of any sort, with other names on every kind of parameter, and a call that often uses them.
pub fn Case.with_other_names(edit rng: random.Rng) -> Case {
  var case = match rng.below(3) {
    0 => Case(edit rng)
    1 => Case.with_ties(edit rng)
    else => Case.with_subtypes(edit rng)
  }

  for edit signature in case.signatures {
    var parameters = signature.parameters
    for at in 0..parameters.size {
      parameters[at].other_names = some_names(edit rng)
      if not plain.is_legal(parameters) { parameters[at].other_names = [] }
    }

    signature = Signature.new(signature.name, parameters, signature.priority)
  }

  for edit argument in case.arguments {
    if rng.below(2) == 0 { argument.name = any_name(edit rng) }
  }

  case
}
