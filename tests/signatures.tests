import overloads { defaulted, named_variadic, required, variadic }
import ./numbers { Type, f }

test "two parameters can't answer to one name" {
  expect f([required("a", Type.int), defaulted("a", Type.text, :by_name)]) fails :duplicate_name(
    "a"
  )
}

test "parameters that are only positional may share a name" {
  unnamed = required("_", Type.int, :by_position)
  expect f([unnamed, unnamed]).parameters.size == 2
}

test "a parameter that no argument could reach is refused" {
  rest = variadic("rest", Type.int)
  late = each(variadic("late", Type.text), defaulted("late", Type.int, :by_position))
  expect f([rest, required("between", Type.int), late]) fails :unreachable("late")
  expect f([named_variadic("a", Type.int), named_variadic("b", Type.int)]) fails :unreachable("b")
}
