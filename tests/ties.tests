import overloads {
  Signature, TieRule, defaulted, named, named_variadic, required, resolve, variadic,
}
import ./java { call, f, h, is_under, rank }
import ./outcomes { best, why }

// `h(a: String, b?: String)` and `h(a: String, *rest: String)`, the first with this priority.
fn pair(priority: Int) -> List<Signature<Text>> {
  [h(defaulted<Text>("b", "String"), priority), h(variadic<Text>("rest", "String"))]
}

test "without a list, priority comes before the other tie rules" {
  arguments = each(call(["String"]), call(["String", "String"]))
  expect best(resolve(pair(0), arguments, rank)) == [0]
  expect best(resolve(pair(-1), arguments, rank)) == [1]
}

test "only the listed rules apply, in the list's order" {
  signatures = pair(each(0, 9))
  one = call(["String"])
  expect best(resolve(signatures, one, rank, [:fewer_defaults, :fewer_variadics])) == [1]
  expect best(resolve(signatures, one, rank, [:fewer_variadics, :fewer_defaults])) == [0]
  expect best(resolve(signatures, one, rank, [:fewer_collected])) == [0, 1]
}

test "an empty list separates nothing" {
  expect best(resolve(pair(each(0, 9)), call(["String"]), rank, [])) == [0, 1]
}

test "a repeated rule keeps its first place" {
  expect best(resolve(pair(0), call(["String"]), rank, [
    :fewer_defaults,
    :fewer_variadics,
    :fewer_defaults,
  ])) == [1]
}

test "a priority doesn't make up for a worse rank" {
  signatures = [f("Object"), f("CharSequence", priority: 5)]
  expect best(resolve(signatures, call(["String"]), (_, wanted) => Int(wanted == "CharSequence")))
    == [0]
}

test "any Int is a priority" {
  rising = [Int.min_value(), Int.min_value() + 1, -1, 0, Int.max_value() - 1, Int.max_value()]
  low = each(0..rising.size)
  for high in rising[low + 1..] {
    expect best(resolve([f("String", rising[low]), f("String", high)], call(["String"]), rank))
      == [1]
    expect best(resolve([f("String", high), f("String", rising[low])], call(["String"]), rank))
      == [0]
  }
}

test "a signature keeps its priority, which is 0 unless it's given, and doesn't show it" {
  expect Signature<Text>.new("f", []).priority == 0
  expect f("String", priority: 9).priority == 9
  expect f("String", priority: 9).describe() == "f(a: String)"
}

test "a named variadic parameter counts in the tie rules" {
  options = named_variadic<Text>("o", "int")
  first = Signature.new("f", [options], priority: 9)
  second = Signature.new("f", [required<Text>("a", "int"), variadic<Text>("r", "int"), options])
  a = "f(**o: int)"
  b = "f(a: int, *r: int, **o: int)"
  answers: List<(List<TieRule>, List<Size>, Text)> = [
    ([:fewer_collected, :higher_priority], [1], "{b} beats {a} by collecting fewer arguments"),
    ([:fewer_variadics], [0], "{a} beats {b} by having fewer variadic parameters"),
    ([:fewer_defaults, :higher_priority], [0], "{a} beats {b} by priority"),
    ([:fewer_defaults], [0, 1], "{a} and {b} are tied"),
  ]

  arguments = [named<Text>("a", "int")]
  for (rules, positions, words) in answers {
    expect best(resolve([first, second], arguments, rank, rules)) == positions
    expect why(first, second, arguments, rank, is_under, rules) == words
  }
}
