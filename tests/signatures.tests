import overloads { defaulted, required }
import ./numbers { Type, f }

test "two parameters can't answer to one name" {
  expect f([required("a", Type.int), defaulted("a", Type.text, :by_name)]) fails :duplicate_name(
    "a"
  )
}

test "parameters that are only positional may share a name" {
  unnamed = required("_", Type.int, :by_position)
  expect f([unnamed, unnamed]).parameters.size == 2
}
