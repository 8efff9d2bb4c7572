import overloads {
  Argument, BadSignature, Parameter, Passing, defaulted, named, named_variadic, positional,
  required, variadic,
}
import ./numbers { Type, f }

test "parameters and arguments keep what they were made from" (
  name: Text,
  t: Int,
  passing: Passing,
) {
  expect required(name, t, passing) == Parameter { name, wants: t, kind: :required(passing) }
  expect defaulted(name, t, passing) == Parameter { name, wants: t, kind: :defaulted(passing) }
  expect variadic(name, t) == Parameter { name, wants: t, kind: :variadic }
  expect named_variadic(name, t) == Parameter { name, wants: t, kind: :named_variadic }
  expect named(name, t) == Argument { name, given: t }
  expect positional(t) == Argument { name: none, given: t }
}

test "two parameters can't answer to one name" {
  parameters = [required("a", Type.int), defaulted("a", Type.text, :by_name)]
  expect f(parameters) fails :duplicate_name("a", 1, 0)
}

test "parameters that are only positional may share a name" {
  unnamed = required("_", Type.int, :by_position)
  expect f([unnamed, unnamed]).parameters.size == 2
}

test "a parameter that no argument could reach is refused" {
  rest = variadic("rest", Type.int)
  late = each(variadic("late", Type.text), defaulted("late", Type.int, :by_position))
  expect f([rest, required("between", Type.int), late]) fails :unreachable("late", 2)

  options = named_variadic("a", Type.int)
  expect f([options, named_variadic("b", Type.int)]) fails :unreachable("b", 1)
}

test "the first parameter at fault is blamed, whatever follows it" {
  a = required("a", Type.int)
  rest = variadic("rest", Type.int)
  options = named_variadic("options", Type.int)
  late = required("late", Type.int, :by_position)
  last = each(required("last", Type.int), variadic("last", Type.int), a)
  expect f([a, rest, late, last]) fails :unreachable("late", 2)
  expect f([a, options, named_variadic("more", Type.int), last]) fails :unreachable("more", 2)
  expect f([rest, a, a, late, last]) fails :duplicate_name("a", 2, 1)
}

fn refusal(parameters: List<Parameter<Type>>) -> BadSignature {
  _ = f(parameters) catch problem { return problem }
  panic("the signature should be refused")
}

test "a refusal says which of the parameters that share a name is cut off" {
  unnamed = required("_", Type.int, :by_position)
  rest = variadic("_", Type.int)
  third = refusal([unnamed, rest, unnamed])
  second = refusal([rest, unnamed, unnamed])
  expect third == :unreachable("_", 2)
  expect second == :unreachable("_", 1)
  expect "{third}" == "no argument can reach parameter 3 (`_`), as it follows a variadic parameter"
  expect "{second}" == "no argument can reach parameter 2 (`_`), as it follows a variadic parameter"
}

test "a refusal says which two parameters answer to one name" {
  problem = refusal([
    required("a", Type.int, :by_position),
    required("a", Type.int),
    required("b", Type.int),
    defaulted("a", Type.int),
  ])

  expect problem == :duplicate_name("a", 3, 1)
  expect "{problem}" == "parameters 2 and 4 both answer to `a`"
}
