import overloads {
  Signature, always_level, defaulted, named, resolve, resolve_with_subtypes, variadic,
}
import ./cases { orders_of }
import ./java { call, f, g, h, is_under, rank, variadic_f }
import ./outcomes { best }

fn narrowest(signatures: [Signature<Text>], types: [Str]) -> List<Size> {
  best(resolve_with_subtypes(signatures, call(types), rank, is_under))
}

test "the narrowest type wins, even if it's variadic" {
  signatures = [f("Object"), f("CharSequence"), variadic_f("String")]
  expect narrowest(signatures, ["String"]) == [2]
  expect best(resolve(signatures, call(["String"]), rank)) == [0, 1]
}

test "`always_level` separates no types, just as with no test" {
  signatures = [f("Object"), f("String")]
  expect narrowest(signatures, ["null"]) == [1]

  resolution = resolve_with_subtypes(signatures, call(["null"]), rank, always_level)
  expect best(resolution) == [0, 1]
  expect resolution == resolve(signatures, call(["null"]), rank)
}

test "unrelated types are rivals, whatever their priorities" {
  expect narrowest([f("String", priority: each(0, 9)), f("List"), f("Object")], ["null"]) == [0, 1]
}

test "a gain on one argument doesn't make up for being unrelated on another" {
  expect narrowest([g("String", "CharSequence"), g("Object", "Comparable")], ["String", "String"])
    == [0, 1]
}

test "types that pull both ways are rivals" {
  signatures = [g("String", "Object"), g("Object", "String")]
  arguments = [named<Text>("b", "String"), named<Text>("a", "String")]
  expect best(resolve_with_subtypes(signatures, arguments, rank, is_under)) == [0, 1]
}

test "the tie rules decide between level types" {
  rest_of_h = h(variadic<Text>("rest", "String"))
  optional = defaulted<Text>("b", "String")
  one = call(["String"])
  expect narrowest([h(optional), rest_of_h], ["String"]) == [0]
  expect narrowest([h(optional), rest_of_h], ["String", "String"]) == [0]
  expect narrowest([h(optional, priority: -1), rest_of_h], ["String"]) == [1]

  signatures = [h(optional, priority: each(0, 9)), rest_of_h]
  expect best(resolve_with_subtypes(signatures, one, rank, is_under, [
    :fewer_defaults,
    :fewer_variadics,
  ])) == [1]
  expect best(resolve_with_subtypes(signatures, one, rank, is_under, [])) == [0, 1]
}

// The types of the winner or the rivals among `f(a: type)`, when every rank is 0.
fn best_types(types: [Text], is_as_narrow: fn(Text, Text) -> Bool) -> List<Text> {
  signatures = types.map(wants => f(wants, priority: match wants {
    "int" => 2
    "any" => 1
    else => 0
  }))

  best(resolve_with_subtypes(signatures, call(["any"]), (_, _) => 0, is_as_narrow))
    .map(at => types[at])
}

test "a candidate stays a rival if only a beaten one beats it" {
  orders = orders_of(["int", "any", "text"])
  expect orders.size == 6
  for order in orders {
    expect best_types(order, (a, b) => a == b or a == "any" or b == "any")
      == order.filter(each => each != "any")
  }
}

fn wins_game(a: Text, b: Text) -> Bool {
  a == b or a == "well" or ["rock scissors", "scissors paper", "paper rock"].has("{a} {b}")
}

test "in a cycle all are rivals, unless one more beats them all" {
  for order in orders_of(["rock", "scissors", "paper"]) {
    expect best_types(order, wins_game) == order
  }

  orders = orders_of(["rock", "scissors", "paper", "well"])
  expect orders.size == 24
  for order in orders { expect best_types(order, wins_game) == ["well"] }
}
