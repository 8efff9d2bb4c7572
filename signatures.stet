// What a caller declares: parameters, signatures and the arguments of a call.

part of overloads

// How an argument may reach a parameter.
pub type Passing = either | by_position | by_name

// The value of a default stays with the caller, who is only told when to use it.
pub type Kind = required(Passing) | defaulted(Passing) | variadic | named_variadic

pub data Parameter<Wanted: Owned> {
  name: Text,
  wants: Wanted,
  kind: Kind,
  // It answers to these as it does to `name`, so they're ignored if it can't be passed by name.
  other_names: List<Text> = [],
}

// A parameter that has to get one argument.
pub fn required<Wanted: Owned>(
  take name: Text,
  take wants: Wanted,
  passing: Passing = :either,
  take other_names: List<Text> = [],
) -> Parameter<Wanted> {
  Parameter { name, wants, kind: :required(passing), other_names }
}

// A parameter that gets one argument, or else its default.
pub fn defaulted<Wanted: Owned>(
  take name: Text,
  take wants: Wanted,
  passing: Passing = :either,
  take other_names: List<Text> = [],
) -> Parameter<Wanted> {
  Parameter { name, wants, kind: :defaulted(passing), other_names }
}

// A parameter that collects the remaining positional arguments, like Python's `*args`. Each one is
// ranked against `wants`. Parameters that follow it can only be passed by name.
pub fn variadic<Wanted: Owned>(take name: Text, take wants: Wanted) -> Parameter<Wanted> {
  Parameter { name, wants, kind: :variadic }
}

// A parameter that collects the named arguments that no other answers to, like Python's `**kwargs`.
// Each one is ranked against `wants`.
pub fn named_variadic<Wanted: Owned>(take name: Text, take wants: Wanted) -> Parameter<Wanted> {
  Parameter { name, wants, kind: :named_variadic }
}

fn Kind.is_variadic(self) -> Bool { self is :variadic | :named_variadic }

fn Kind.takes_position(self) -> Bool {
  match self {
    :required(passing) | :defaulted(passing) => passing != :by_name
    :variadic => true
    :named_variadic => false
  }
}

fn Kind.answers_to_name(self) -> Bool {
  match self {
    :required(passing) | :defaulted(passing) => passing != :by_position
    :variadic | :named_variadic => false
  }
}

// One overload. Its name is only for people to read, and plays no part in the choice.
pub type Signature<Wanted: Owned> {
  pub readonly name: Text,
  pub readonly parameters: List<Parameter<Wanted>>,
  pub readonly priority: Int,
  by_name: Map<Text, Size>,
  collector: Size?,  // The position of the named variadic parameter.
}
  // The two indexes agree with the parameters.
  claim every name, at in @by_name { at < @parameters.size and answers_to(@parameters[at], name) }
  claim every at, parameter in @parameters {
    every name: Text {
      if answers_to(parameter, name) { @by_name.get(name) == at }
    }
  }
  claim if @collector is some(at) { at < @parameters.size }
  claim every at, parameter in @parameters {
    (parameter.kind is :named_variadic) == (@collector == at)
  }

// Why a list of parameters isn't a signature. Each case holds the position of the first parameter
// that's at fault, and one of its names.
pub type BadSignature =
  // The parameter at `earlier` answers to this name too. It may be an other name of either.
  | duplicate_name(name: Text, parameter: Size, earlier: Size)
  // An earlier variadic parameter takes every argument that this one could get.
  | unreachable(name: Text, parameter: Size)

BadSignature is Shown {
  fn text(self) -> Text {
    claim controls_in(result).is_empty()

    escaped(match self {
      :duplicate_name(name, at, earlier) =>
        "parameters {earlier + 1} and {at + 1} both answer to `{name}`"
      :unreachable(name, at) =>
        "no argument can reach parameter {at + 1} (`{name}`), as it follows a variadic parameter"
    })
  }
}

// Parameters that can't be passed by name may share a name, such as "_". `priority` is for the tie
// rule `:higher_priority`, so it never makes up for a worse fit.
pub fn Signature.new(
  take name: Text,
  take parameters: List<Parameter<Wanted>>,
  priority: Int = 0,
) -> Signature<Wanted> fails BadSignature {
  spec declared = old parameters
  claim never panics
  claim terminates
  claim if succeeds {
    result.name == old name
      and identical(result.parameters, declared)
      and result.priority == priority
  }

  claim succeeds == is_legal_up_to(declared, declared.size)

  // A refusal points at the first parameter that's at fault, and says what's wrong with it.
  claim if fails problem {
    match problem {
      :duplicate_name(blamed, at, earlier) => is_legal_up_to(declared, at)
        and repeats_a_name(declared, at)
        and is_first_taken(declared, at, blamed)
        and earlier < at
        and answers_to(declared[earlier], blamed)
      :unreachable(blamed, at) =>
        is_legal_up_to(declared, at) and is_cut_off(declared, at) and blamed == declared[at].name
    }
  }

  var by_name = Map<Text, Size>(), collector: Size? = none, is_past_variadic = false
  for at, parameter in parameters {
    // The two indexes agree with the parameters so far.
    invariant is_index_up_to(by_name, parameters, at)
    invariant if collector is some(place) { place < at }
    invariant every done in 0..at {
      (parameters[done].kind is :named_variadic) == (collector == done)
    }

    // No earlier parameter is at fault, so the one that's blamed is the first.
    invariant is_legal_up_to(parameters, at)
    invariant is_past_variadic == any before in 0..at { parameters[before].kind is :variadic }

    prove if parameter.kind is :named_variadic {
      is_cut_off(parameters, at) == (collector is not none)
    }

    match parameter.kind {
      :required(:either | :by_name) | :defaulted(:either | :by_name) =>
        register_names(edit by_name, parameters, at)
      :required(:by_position) | :defaulted(:by_position) => {
        if is_past_variadic { fail :unreachable(parameter.name, at) }
      }
      :variadic => {
        if is_past_variadic { fail :unreachable(parameter.name, at) }
        is_past_variadic = true
      }
      :named_variadic => {
        if collector is not none { fail :unreachable(parameter.name, at) }
        collector = at
      }
    }
  }

  Signature { name, parameters, priority, by_name, collector }
}

// Adds the names of the parameter at `at` to the index of those before it. Its own comes first.
fn register_names<Wanted: Owned>(
  edit by_name: Map<Text, Size>,
  parameters: [Parameter<Wanted>],
  at: Size,
) fails BadSignature {
  proved require at < parameters.size, answers_to(parameters[at], parameters[at].name)
  proved require is_index_up_to(by_name, parameters, at)
  claim fails == repeats_a_name(parameters, at)
  claim if succeeds { is_index_up_to(by_name, parameters, at + 1) }
  claim if fails problem {
    problem is :duplicate_name(name, blamed, earlier)
      and blamed == at
      and is_first_taken(parameters, at, name)
      and earlier < at
      and answers_to(parameters[earlier], name)
  }

  parameter = parameters[at]
  register_name(edit by_name, parameter.name, at)
  for listed, other in parameter.other_names {
    invariant every word, place in by_name { place <= at and answers_to(parameters[place], word) }
    invariant every done in 0..at {
      every word: Text {
        if answers_to(parameters[done], word) { by_name.get(word) == done }
      }
    }

    invariant by_name.get(parameter.name) == at
    invariant every done in 0..listed { by_name.get(parameter.other_names[done]) == at }

    register_name(edit by_name, other, at)
  }
}

// A parameter may repeat one of its names, but not take another's.
fn register_name(edit by_name: Map<Text, Size>, name: Str, at: Size) fails BadSignature {
  if by_name.put(name, at) is some(owner) and owner != at { fail :duplicate_name(name, at, owner) }
}

// Says whether `by_name` has just the names that the first `count` parameters answer to, each with
// its parameter's position.
spec fn is_index_up_to<Wanted: Owned>(
  by_name: Map<Text, Size>,
  parameters: [Parameter<Wanted>],
  count: Int,
) -> Bool {
  count <= parameters.size
    and every name, at in by_name { at < count and answers_to(parameters[at], name) }
    and every at in 0..count {
      every name: Text {
        if answers_to(parameters[at], name) { by_name.get(name) == at }
      }
    }
}

// `given` is the argument's type, or whatever else the ranking function needs to know about it.
pub data Argument<Given: Owned> { name: Text?, given: Given }

pub fn positional<Given: Owned>(take given: Given) -> Argument<Given> {
  Argument { name: none, given }
}

pub fn named<Given: Owned>(take name: Text, take given: Given) -> Argument<Given> {
  Argument { name, given }
}
