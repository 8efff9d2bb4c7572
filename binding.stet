// Fits the arguments of a call to one signature.

part of overloads

// Where a parameter's value comes from.
pub type Source =
  | argument(Size)
  | default
  // A variadic parameter's arguments, in the call's order. It may have none.
  | collected(List<Size>)

pub data Binding {
  sources: List<Source>,  // For each parameter, where its value comes from.
  targets: List<Size>,    // For each argument, the parameter that it goes to.
  ranks: List<Int>,       // For each argument, the rank of its conversion.
}

// Why a call doesn't fit a signature.
pub type Misfit =
  | too_many(argument: Size)  // No parameter is left for this positional argument.
  | unknown_name(argument: Size)  // No parameter can be passed by this argument's name.
  | given_twice(first: Size, second: Size)  // These two arguments are for the same thing.
  | missing(parameter: Size)  // This parameter has no argument and no default.
  | no_conversion(argument: Size, parameter: Size)  // The ranking function forbids this pair.

pub type Fit = fits(Binding) | misfit(Misfit)

// Fits a call to one signature. `rank` says how good a conversion is, where lower is better, or
// returns none to forbid it. It's only called once every argument and parameter has its place, and
// then at most once for each argument.
pub fn bind<Given: Owned, Wanted: Owned, E>(
  signature: Signature<Wanted>,
  arguments: [Argument<Given>],
  rank: fn(Given, Wanted) -> Int? fails E,
) -> Fit fails E {
  claim never panics
  claim terminates
  claim if succeeds and result is :fits(binding) {
    uses_each_once(binding.sources, binding.targets)
      and fills_each(signature.parameters, binding.sources)
      and keeps_call_order(binding.sources)
      and collects_no_extra(binding.sources, binding.targets)
  }

  claim if succeeds and result is :fits(binding) {
    is_placement(signature.parameters, arguments, binding.targets)
  }

  claim if succeeds and result is :fits(binding) {
    binding.ranks.size == arguments.size and every at, target in binding.targets {
      rank(arguments[at].given, signature.parameters[target].wants) == binding.ranks[at]
    }
  }

  // A call is only refused if it has no placement, or that needs a forbidden conversion.
  claim every targets: List<Size> {
    if succeeds
        and result is :misfit(misfit)
        and is_placement(signature.parameters, arguments, targets) {
      misfit is :no_conversion(at, target)
        and at < arguments.size
        and targets[at] == target
        and rank(arguments[at].given, signature.parameters[target].wants) is none
    }
  }

  // The reason that's given is true of the call, and no earlier argument is at fault.
  claim if succeeds and result is :misfit(misfit) {
    is_true_of(misfit, signature.parameters, arguments)
  }

  claim every targets: List<Size> {
    if succeeds
        and result is :misfit(:no_conversion(at, _))
        and is_placement(signature.parameters, arguments, targets) {
      at < arguments.size and every before in 0..at {
        rank(arguments[before].given, signature.parameters[targets[before]].wants) is not none
      }
    }
  }

  // Nobody is asked for a parameter that they passed by name, or told that a variadic one is full.
  claim if succeeds and result is :misfit(:missing(at)) {
    at < signature.parameters.size and every argument in arguments {
      if argument.name is some(name) { not answers_to(signature.parameters[at], name) }
    }
  }

  claim if succeeds and result is :misfit(:too_many(_)) {
    every parameter in signature.parameters { parameter.kind is not :variadic }
  }

  Placement { sources, targets } = place(signature, arguments) catch misfit {
    return :misfit(misfit)
  }

  var ranks = List<Int>()
  for at, argument in arguments {
    target = targets[at]
    conversion = rank(argument.given, signature.parameters[target].wants)
      else return :misfit(:no_conversion(at, target))
    ranks.push(conversion)
  }

  :fits(Binding { sources, targets, ranks })
}

// The part of a Binding that doesn't depend on types.
data Placement { sources: List<Source>, targets: List<Size> }

fn place<Given: Owned, Wanted: Owned>(
  signature: Signature<Wanted>,
  arguments: [Argument<Given>],
) -> Placement fails Misfit {
  claim if succeeds {
    is_placement(signature.parameters, arguments, result.targets)
  }

  claim if succeeds { uses_each_once(result.sources, result.targets) }
  claim if succeeds { fills_each(signature.parameters, result.sources) }
  claim if succeeds { keeps_call_order(result.sources) }
  claim if succeeds { collects_no_extra(result.sources, result.targets) }
  claim every other: List<Size> {
    if is_placement(signature.parameters, arguments, other) { succeeds and result.targets == other }
  }

  claim if fails misfit {
    misfit is not :no_conversion(_, _) and is_true_of(misfit, signature.parameters, arguments)
  }

  parameters = signature.parameters
  var sources = parameters.map(parameter => empty_source(parameter.kind))
  var targets = List<Size>(), names_seen = Map<Text, Size>()
  var next: Size = 0  // No parameter before this one can take another positional argument.

  for at, argument in arguments {
    invariant targets.size == at and sources.size == parameters.size and next <= parameters.size
    invariant every p in 0..parameters.size {
      is_ordinary(parameters[p].kind) == (sources[p] is not :collected(_))
    }

    invariant every p in 0..parameters.size {
      if is_ordinary(parameters[p].kind) { (sources[p] is :argument(_)) == targets.has(p) }
    }

    // Skipping these parameters for good is what keeps binding linear.
    invariant every p in 0..next { not is_open(parameters[p].kind, sources[p]) }
    invariant uses_each_once(sources, targets)

    // Each argument so far has gone where the binding rules send it.
    invariant every done in 0..at {
      belongs_to(parameters, targets[..done], arguments[done].name, targets[done])
    }

    invariant every name, first in names_seen { first < at and arguments[first].name == name }
    invariant every done in 0..at {
      if arguments[done].name is some(name) { names_seen.get(name) == done }
    }

    invariant every other: List<Size> {
      if is_placement(parameters, arguments, other) { other[..at] == targets }
    }

    prove starts_placement(parameters, arguments, targets)
    target = if argument.name is some(name) {
      if names_seen.put(name, at) is some(first) { fail :given_twice(first, at) }
      signature.by_name.get(name) else signature.collector else fail :unknown_name(at)
    } else {
      while next < parameters.size and not is_open(parameters[next].kind, sources[next]) {
        invariant every p in 0..next { not is_open(parameters[p].kind, sources[p]) }

        next += 1
      }

      if next == parameters.size { fail :too_many(at) }
      next
    }

    match edit sources[target] {
      :default => sources[target] = :argument(at)
      :argument(first) => fail :given_twice(first, at)
      :collected(collected) => collected.push(at)
    }

    targets.push(target)
  }

  for at, parameter in parameters {
    if parameter.kind is :required(_) and sources[at] is :default { fail :missing(at) }
  }

  Placement { sources, targets }
}

fn empty_source(kind: Kind) -> Source {
  if kind.is_variadic() { :collected([]) } else { :default }
}

// Says whether a parameter can take the next positional argument.
fn is_open(kind: Kind, source: Source) -> Bool {
  kind.takes_position() and source is not :argument(_)
}
