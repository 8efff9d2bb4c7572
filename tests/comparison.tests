// Asks why one signature beats another, or why neither does.
import overloads { Signature, compare, defaulted, named, variadic }
import ./java { call, f, g, h, is_under, rank, variadic_f }
import ./outcomes { why }

test "the narrower type wins on its argument, variadic or not" {
  wide = f("CharSequence")
  narrow = variadic_f("String")
  one = call(["String"])
  expect compare(wide, narrow, one, rank, is_under) == :wins_on_argument(:second, 0)
  expect compare(narrow, wide, one, rank, is_under) == :wins_on_argument(:first, 0)

  // Without the test they're level.
  expect compare(wide, narrow, one, rank) == :wins_by_rule(:first, :fewer_collected)
}

test "being unrelated comes before a priority, or a gain on an earlier argument" {
  expect compare(f("String", priority: 9), f("List"), call(["null"]), rank, is_under)
    == :unrelated(0)
  expect compare(
    g("String", "CharSequence"),
    g("Object", "Comparable"),
    call(["String", "String"]),
    rank,
    is_under,
  ) == :unrelated(1)
}

test "positions are those of the arguments, and not of the parameters" {
  arguments = [named<Text>("b", "String"), named<Text>("a", "String")]
  expect compare(g("String", "Object"), g("Object", "String"), arguments, rank, is_under)
    == :both_ways(1, 0)
  expect compare(g("Object", "String"), g("String", "Object"), arguments, rank, is_under)
    == :both_ways(0, 1)
}

test "the first listed rule that separates them is named" {
  optional = h(defaulted<Text>("b", "String"))
  rest = h(variadic<Text>("rest", "String"))
  one = call(["String"])
  expect compare(optional, rest, one, rank, is_under) == :wins_by_rule(:first, :fewer_variadics)
  expect compare(optional, rest, one, rank, is_under, [:fewer_defaults, :fewer_variadics])
    == :wins_by_rule(:second, :fewer_defaults)
  expect compare(optional, rest, one, rank, tie_rules: []) == :tied
}

test "there's no answer unless the call fits both" {
  expect compare(f("String"), f("List"), call([each("String", "List", "Object")]), rank, is_under)
    is none
}

test "the words begin with the winner, in whichever order they're asked for" {
  wide = f("CharSequence")
  narrow = variadic_f("String")
  (first, second) = each((wide, narrow), (narrow, wide))
  expect why(first, second, call(["String"]), rank, is_under)
    == "f(*a: String) beats f(a: CharSequence) on argument 1 (String)"
}

test "unrelated signatures are named in the order that they're asked about" {
  expect why(f("String"), f("List"), call(["null"]), rank, is_under)
    == "f(a: String) and f(a: List) are unrelated on argument 1 (null)"
  expect why(f("List"), f("String"), call(["null"]), rank, is_under)
    == "f(a: List) and f(a: String) are unrelated on argument 1 (null)"

  two = call(["String", "String"])
  expect why(g("String", "CharSequence"), g("Object", "Comparable"), two, rank, is_under)
    == "g(a: String, b: CharSequence) and g(a: Object, b: Comparable) are unrelated on argument 2 (String)"
}

test "words for pulling both ways begin with the leftmost argument" {
  (a, b) = each(("String", "Object"), ("Object", "String"))
  arguments = [named<Text>("b", "String"), named<Text>("a", "String")]
  expect why(g(a, b), g(b, a), arguments, rank, is_under)
    == "argument 1 (b: String) favors g(a: Object, b: String), but argument 2 (a: String) favors g(a: String, b: Object)"
}

test "each tie rule has its words" {
  optional = defaulted<Text>("b", "String")
  rest = h(variadic<Text>("rest", "String"))
  one = call(["String"])
  first = "h(a: String, b?: String)"
  second = "h(a: String, *rest: String)"
  expect why(h(optional), rest, one, rank, is_under)
    == "{first} beats {second} by having fewer variadic parameters"
  expect why(h(optional, priority: -1), rest, one, rank, is_under)
    == "{second} beats {first} by priority"
  expect why(h(optional, priority: 9), rest, one, rank, is_under, [
    :fewer_defaults,
    :fewer_variadics,
  ]) == "{second} beats {first} by using fewer defaults"
  expect why(h(optional), rest, one, rank, is_under, []) == "{first} and {second} are tied"
  expect why(h(optional), rest, call(["String", "String"]), rank, is_under)
    == "{first} beats {second} by collecting fewer arguments"
}

test "the words stay on one line" {
  narrow = Signature.new("f\ng", [variadic<Text>("a", "String")])
  wide = Signature.new("f\ng", [variadic<Text>("a", "Object")])
  expect why(narrow, wide, call([]), rank, is_under)
    == `f\ng(*a: String) and f\ng(*a: Object) are tied`
}
