// Asks why one signature beats another, or why neither does.
import overloads { Signature, compare, defaulted, named, variadic }
import ./java { call, f, g, h, is_under, rank }

test "the narrower type wins on its argument, variadic or not" {
  wide = f("CharSequence")
  narrow = Signature.new("f", [variadic<Text>("a", "String")])
  one = call(["String"])
  expect compare(wide, narrow, one, rank, is_under) == :wins_on_argument(:second, 0)
  expect compare(narrow, wide, one, rank, is_under) == :wins_on_argument(:first, 0)

  // Without the test they're level.
  expect compare(wide, narrow, one, rank) == :wins_by_rule(:first, :fewer_collected)
}

test "being unrelated comes before a priority, or a gain on an earlier argument" {
  expect compare(f("String", priority: 9), f("List"), call(["null"]), rank, is_under)
    == :unrelated(0)
  expect compare(
    g("String", "CharSequence"),
    g("Object", "Comparable"),
    call(["String", "String"]),
    rank,
    is_under,
  ) == :unrelated(1)
}

test "positions are those of the arguments, and not of the parameters" {
  arguments = [named<Text>("b", "String"), named<Text>("a", "String")]
  expect compare(g("String", "Object"), g("Object", "String"), arguments, rank, is_under)
    == :both_ways(1, 0)
  expect compare(g("Object", "String"), g("String", "Object"), arguments, rank, is_under)
    == :both_ways(0, 1)
}

test "the first listed rule that separates them is named" {
  optional = h(defaulted<Text>("b", "String"))
  rest = h(variadic<Text>("rest", "String"))
  one = call(["String"])
  expect compare(optional, rest, one, rank, is_under) == :wins_by_rule(:first, :fewer_variadics)
  expect compare(optional, rest, one, rank, is_under, [:fewer_defaults, :fewer_variadics])
    == :wins_by_rule(:second, :fewer_defaults)
  expect compare(optional, rest, one, rank, tie_rules: []) == :tied
}

test "there's no answer unless the call fits both" {
  expect compare(f("String"), f("List"), call([each("String", "List", "Object")]), rank, is_under)
    is none
}

data NoSuchClass {}
data NoRank {}

fn always_fails(_a: Text, _b: Text) -> Bool { fail NoSuchClass {} }

test "the test is only asked where ranks are equal, and its failure reaches the caller" {
  one = call(["String"])
  expect compare(
    f("Object"),
    f("CharSequence"),
    one,
    (_, wanted) => Int(wanted == "CharSequence"),
    always_fails,
  ) == :wins_on_argument(:first, 0)
  expect compare(f("Object"), f("CharSequence"), one, rank, always_fails) fails NoSuchClass {}
}

test "the ranking function can fail with a type of its own" {
  expect compare(
    f("Object"),
    f("String"),
    call(["String"]),
    (_, _) => fail NoRank {},
    always_fails,
  ) fails NoRank {}
}
