import overloads {
  Argument, Binding, Fit, Parameter, bind, defaulted, named, named_variadic, positional, required,
  variadic,
}
import ./numbers { Type, by_position, f, rank }

fn fit(parameters: [Parameter<Type>], arguments: [Argument<Type>]) -> Fit {
  bind(f(parameters), arguments, rank)
}

test "positional arguments fill the parameters in order, and defaults fill the rest" {
  parameters = [required("a", Type.long), defaulted("b", Type.text), defaulted("c", Type.int)]
  expect fit(parameters, by_position([:int, :text])) == :fits(Binding {
    sources: [:argument(0), :argument(1), :default],
    targets: [0, 1],
    ranks: [1, 0],
  })
}

test "an empty call fits an empty signature" {
  expect fit([], []) == :fits(Binding { sources: [], targets: [], ranks: [] })
}

test "a call that doesn't fit is told why" {
  parameters = [required("a", Type.int), required("b", Type.int)]
  expect fit(parameters, by_position([:int])) == :misfit(:missing(1))
  expect fit(parameters, by_position([:int, :int, :int])) == :misfit(:too_many(2))
  expect fit(parameters, by_position([:int, :long])) == :misfit(:no_conversion(1, 1))
}

test "a default isn't skipped to make an argument fit" {
  parameters = [defaulted("a", Type.int), defaulted("b", Type.text)]
  expect fit(parameters, by_position([:text])) == :misfit(:no_conversion(0, 0))
}

test "nothing is ranked for a call of the wrong shape" {
  var calls = 0
  result = bind(f([required("a", Type.int)]), by_position([:text, :int]), (given, wanted) => {
    calls += 1
    rank(given, wanted)
  })

  expect result == :misfit(:too_many(1))
  expect calls == 0
}

test "named arguments come in any order, and may skip a default" {
  parameters = [required("a", Type.long), defaulted("b", Type.text), required("c", Type.int)]
  expect fit(parameters, [named("c", Type.int), named("a", Type.short)]) == :fits(Binding {
    sources: [:argument(1), :default, :argument(0)],
    targets: [2, 0],
    ranks: [0, 2],
  })
}

test "a positional argument takes the first parameter that no earlier argument filled" {
  parameters = [required("a", Type.int), required("b", Type.int), required("c", Type.int)]
  arguments = [named("b", Type.int), positional(Type.int), positional(Type.int)]
  expect fit(parameters, arguments) is :fits(binding) and binding.targets == [1, 0, 2]
}

test "a parameter can't be given twice" {
  parameters = [required("a", Type.int), defaulted("b", Type.int)]
  first = each(positional(Type.int), named("a", Type.int))
  expect fit(parameters, [first, named("a", Type.int)]) == :misfit(:given_twice(0, 1))
}

test "a name has to match exactly" {
  arguments = [named(each("A", "a ", ""), Type.int)]
  expect fit([defaulted("a", Type.int)], arguments) == :misfit(:unknown_name(0))
}

test "a parameter may be only positional, or only named" {
  parameters = [defaulted("a", Type.int, :by_name), defaulted("b", Type.int, :by_position)]
  expect fit(parameters, by_position([:int])) is :fits(binding) and binding.targets == [1]
  expect fit(parameters, by_position([:int, :int])) == :misfit(:too_many(1))
  expect fit(parameters, [named("b", Type.int)]) == :misfit(:unknown_name(0))
}

test "a variadic parameter collects what's left, and each item is ranked" {
  parameters = [required("a", Type.text), variadic("rest", Type.long)]
  expect fit(parameters, by_position([:text, :short, :long])) == :fits(Binding {
    sources: [:argument(0), :collected([1, 2])],
    targets: [0, 1, 1],
    ranks: [0, 2, 0],
  })

  expect fit(parameters, by_position([:text, :int, :text])) == :misfit(:no_conversion(2, 1))
}

test "a variadic parameter may get nothing, and can't be named" {
  parameters = [variadic("rest", Type.int)]
  expect fit(parameters, []) is :fits(binding) and binding.sources == [:collected([])]
  expect fit(parameters, [named("rest", Type.int)]) == :misfit(:unknown_name(0))
}

test "a parameter after a variadic one is passed by name" {
  parameters = [variadic("rest", Type.int), required("last", Type.int)]
  expect fit(parameters, by_position([:int, :int])) == :misfit(:missing(1))
  arguments = [positional(Type.int), named("last", Type.int), positional(Type.int)]
  expect fit(parameters, arguments) is :fits(binding) and binding.targets == [0, 1, 0]
}

test "a named variadic parameter collects the other names, each once" {
  parameters = [named_variadic("options", Type.int), required("a", Type.int)]
  arguments = [named("x", Type.int), named("a", Type.int), named("options", Type.int)]
  expect fit(parameters, arguments) is :fits(binding)
    and binding.sources == [:collected([0, 2]), :argument(1)]
  expect fit(parameters, [named("x", Type.int), named("x", Type.int)])
    == :misfit(:given_twice(0, 1))
  expect fit(parameters, by_position([:int, :int])) == :misfit(:too_many(1))
}

test "the name of a parameter that's only positional is free for a named variadic one" {
  parameters = [required("a", Type.int, :by_position), named_variadic("options", Type.int)]
  arguments = [named("a", Type.int), positional(Type.int)]
  expect fit(parameters, arguments) is :fits(binding) and binding.targets == [1, 0]
}
