import overloads {
  Argument, Signature, defaulted, named, named_variadic, positional, required, variadic,
}
import ./numbers { Type, by_position, f, rank }
import ./outcomes { explained, reason }

test "a signature shows each kind of parameter" {
  signature = f([
    required("a", Type.int, :by_position),
    defaulted("b", Type.long),
    variadic("rest", Type.object),
    defaulted("c", Type.int, :by_name),
    named_variadic("options", Type.text),
  ])

  expect signature.describe()
    == "f(positional a: int, b?: long, *rest: object, named c?: int, **options: text)"
}

test "the winner or the rivals are named" {
  signatures = [
    f([variadic("rest", Type.object)]),
    f([required("a", Type.int), required("b", Type.long)]),
    f([required("a", Type.long), required("b", Type.int)]),
  ]

  expect explained(signatures, by_position([:long, :int]), rank)
    == "the call (long, int) means f(a: long, b: int)"
  expect explained(signatures, by_position([:int, :int]), rank) == """
    the call (int, int) is ambiguous between:
      f(a: int, b: long)
      f(a: long, b: int)
    """
}

test "each signature's reason is worded" {
  a = required("a", Type.int)
  b = required("b", Type.text)
  signatures = [
    f([]),
    f([a]),
    f([b]),
    f([a, b, required("c", Type.int)]),
    f([a, required("b", Type.long)]),
  ]
  expect explained(signatures, [positional(Type.int), named("b", Type.text)], rank) == """
    no overload fits the call (int, b: text):
      f(): no parameter is left for argument 1 (int)
      f(a: int): no parameter can be passed by the name of argument 2 (b: text)
      f(b: text): argument 2 (b: text) repeats argument 1 (int)
      f(a: int, b: text, c: int): `c` needs an argument
      f(a: int, b: long): argument 2 (b: text) can't be converted to long for `b`
    """
}

test "every rival is named, however many there are" {
  count = each(3, 4, 300)
  signatures = List.filled_by(count, n => f([required("p{n}", Type.int)]))
  expect explained(signatures, by_position([:int]), rank).lines()[1..].map(line => "{line}")
    == List.filled_by(count, n => "  f(p{n}: int)")
}

test "a missing parameter is named, wherever it stands" {
  signature = f(["a", "b", "c"].map(name => required<Type>(name, :int)))
  expect explained([signature], [named("c", Type.int), named("a", Type.int)], rank) == """
    no overload fits the call (c: int, a: int):
      f(a: int, b: int, c: int): `b` needs an argument
    """
}

test "a forbidden conversion names the argument's own parameter, before or after its position" {
  signatures = [
    f([required("a", Type.int), required("b", Type.text)]),
    f([required("a", Type.text), required("b", Type.int)]),
  ]

  expect explained(signatures, [named("b", Type.text), named("a", Type.text)], rank) == """
    no overload fits the call (b: text, a: text):
      f(a: int, b: text): argument 2 (a: text) can't be converted to int for `a`
      f(a: text, b: int): argument 1 (b: text) can't be converted to int for `b`
    """
}

test "a parameter that shares its name is told apart by its number" {
  unnamed = required("_", Type.int, :by_position)
  signature = f([unnamed, unnamed, unnamed])
  expect reason(signature, by_position([:int]), rank)
    == "parameter 2 (`_`) needs a positional argument"
  expect reason(signature, by_position([:int, :int, :text]), rank)
    == "argument 3 (text) can't be converted to int for parameter 3 (`_`)"
}

test "a call that passed a missing parameter in the wrong way is told the right one" {
  options = f([required("a", Type.int, :by_position), named_variadic("options", Type.int)])
  expect reason(options, [named("a", Type.int)], rank) == "`a` needs a positional argument"

  rest = f([variadic("rest", Type.int), required("last", Type.int)])
  expect reason(rest, by_position([:int, :int]), rank) == "`last` needs a named argument"
}

test "names that need no escaping are shown as they are" {
  name = each("", "größe", "a`b", `two\nlines`)
  expect explained([f([required<Type>(name, :int)])], [], rank)
    == "no overload fits the call ():\n  f({name}: int): `{name}` needs an argument"
}

expect explained([], [], rank) == "there are no overloads for the call ()"

test "a refused signature says which parameter is at fault" {
  expect "{overloads.BadSignature.duplicate_name("a", 4, 0)}"
    == "parameters 1 and 5 both answer to `a`"
  expect "{overloads.BadSignature.unreachable("a", 4)}"
    == "no argument can reach parameter 5 (`a`), as it follows a variadic parameter"
}
