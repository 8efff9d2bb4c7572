// When the caller's ranking function and subtype test are asked, and how their failures come back.
import overloads { Signature, bind, compare, named, required, resolve, resolve_with_subtypes }
import random
import ./cases { Case, orders_of }
import ./java { call, f, variadic_f }
import ./outcomes { best, explained, why }
import ./plain { Forbidden }

data BadType { wanted: Text }  // A ranking function's failure.
data NoSuchClass {}            // A subtype test's failure.

// A type converts to an equal one, and "any" to all. One that begins with "bad" can't be ranked.
fn rank(given: Text, wanted: Text) -> Int? {
  if wanted.starts_with("bad") { fail BadType { wanted } }
  if given == wanted or given == "any" { 0 } else { none }
}

// A type is as narrow as itself and as "top". There's no class called "odd".
fn is_as_narrow(a: Text, b: Text) -> Bool {
  if a == "odd" or b == "odd" { fail NoSuchClass {} }
  a == b or b == "top"
}

fn always_fails(_a: Text, _b: Text) -> Bool { fail NoSuchClass {} }

// `f(a: …, b: …, c: …)`, with a parameter for each of these types.
fn f_of(types: [Str]) -> Signature<Text> {
  names = ["a", "b", "c"]
  Signature.new("f", List.filled_by(types.size, at => required<Text>(names[at], types[at])))
}

test "a failure of the ranking function reaches the caller" {
  expect bind(f("bad1"), call(["int"]), rank) fails BadType { wanted: "bad1" }
}

test "a failure of the ranking function reaches the caller, even after a perfect fit" {
  signatures = [f_of(["int", "int"]), f_of(["int", "bad1"])]
  expect resolve(signatures, call(["int", "int"]), rank) fails BadType { wanted: "bad1" }
}

test "the ranking function can fail with a type of its own" {
  one = call(["int"])
  expect compare(f("bad1"), f("bad2"), one, rank, always_fails) fails BadType { wanted: "bad1" }
}

test "a signature that doesn't fit doesn't hide the other's failure" {
  unfit = each(f_of(["int", "int"]), f("text"))
  (first, second) = each((unfit, f("bad1")), (f("bad1"), unfit))
  expect compare(first, second, call(["int"]), rank) fails BadType { wanted: "bad1" }
}

test "if both signatures fail, the first's failure is given" {
  expect compare(f("bad2"), f("bad1"), call(["int"]), rank) fails BadType { wanted: "bad2" }
}

test "a call that leaves out a parameter isn't ranked, so it doesn't fail" {
  needing_b = f_of(["bad1", "int"])
  (first, second) = each((needing_b, f("int")), (f("int"), needing_b))
  expect compare(first, second, call(["int"]), rank) is none
}

test "asking why fails as the plain version does, whether or not the other signature fits" (
  seed: u64,
) {
  var rng = random.new(seed)
  case = Case(edit rng)
  for first, a in case.signatures {
    for second, b in case.signatures {
      expected = plain.failure(case, first) else plain.failure(case, second)
      answer = overloads.compare(a, b, case.arguments, (given, wanted) => {
        some(case.rank(given, wanted) else fail Forbidden { given, wanted })
      }) catch failure {
        expect expected == failure
        continue
      }

      expect expected is none and answer == plain.compare(case, first, second)
    }
  }
}

fn object_first(_given: Text, wanted: Text) -> Int? { Int(wanted != "Object") }

test "the test is only asked where ranks are equal, and its failure reaches the caller" {
  wide = f("Object")
  narrow = f("CharSequence", priority: each(0, 5))
  one = call(["String"])
  expect best(resolve_with_subtypes([wide, narrow], one, object_first, always_fails)) == [0]
  expect compare(wide, narrow, one, object_first, always_fails) == :wins_on_argument(:first, 0)

  expect resolve_with_subtypes([wide, narrow], one, java.rank, always_fails) fails NoSuchClass {}
  expect compare(wide, narrow, one, java.rank, always_fails) fails NoSuchClass {}
}

test "the test isn't asked about a parameter with no argument, or a lone candidate" {
  (narrow, wide) = (variadic_f("String"), variadic_f("Object"))
  expect best(resolve_with_subtypes([narrow, wide], call([]), java.rank, always_fails)) == [0, 1]
  expect compare(narrow, wide, call([]), java.rank, always_fails) == :tied

  one_fits = [f("List"), f("String")]
  expect best(resolve_with_subtypes(one_fits, call(["String"]), java.rank, always_fails)) == [1]
}

test "the signatures' order doesn't decide between a winner and the test's failure" {
  for order in orders_of(["String", "CharSequence", "Comparable"]) {
    signatures = order.map(wants => f(wants))
    expect resolve_with_subtypes(signatures, call(["String"]), java.rank, (a, b) => {
      if a == "Comparable" and b == "CharSequence" { fail NoSuchClass {} }
      java.is_under(a, b)
    }) fails NoSuchClass {}
  }
}

test "resolving gives the first failure to rank, before any failure of the subtype test" {
  one = call(["any"])
  forward = [f("odd"), f("int"), f("bad1"), f("bad2")]
  expect resolve(forward, one, rank) fails BadType { wanted: "bad1" }
  expect resolve_with_subtypes(forward, one, rank, is_as_narrow) fails BadType { wanted: "bad1" }
  expect resolve_with_subtypes(forward[..2], one, rank, is_as_narrow) fails NoSuchClass {}

  backward = forward.reversed()
  expect resolve(backward, one, rank) fails BadType { wanted: "bad2" }
  expect resolve_with_subtypes(backward, one, rank, is_as_narrow) fails BadType { wanted: "bad2" }
}

test "ranking stops at the leftmost argument that's forbidden" {
  signatures = [f_of(["text", "bad1"])]
  b_first = [named<Text>("b", "int"), named<Text>("a", "int")]
  expect resolve(signatures, b_first, rank) fails BadType { wanted: "bad1" }
  expect explained(signatures, call(["int", "int"]), rank) == """
    no overload fits the call (int, int):
      f(a: text, b: bad1): argument 1 (int) can't be converted to text for `a`
    """
}

test "the subtype test isn't asked past an argument on which two candidates are unrelated" {
  (first, second) = (f_of(["int", "odd"]), f_of(["text", "int"]))
  a_first = call(["any", "any"])
  expect best(resolve_with_subtypes([first, second], a_first, rank, is_as_narrow)) == [0, 1]
  expect why(first, second, a_first, rank, is_as_narrow)
    == "f(a: int, b: odd) and f(a: text, b: int) are unrelated on argument 1 (any)"

  b_first = [named<Text>("b", "any"), named<Text>("a", "any")]
  expect resolve_with_subtypes([first, second], b_first, rank, is_as_narrow) fails NoSuchClass {}
  expect compare(first, second, b_first, rank, is_as_narrow) fails NoSuchClass {}
}

test "the subtype test is still asked past two arguments that pull both ways" {
  first = f_of(["int", "top", "int"])
  three = call(["any", "any", "any"])
  expect why(first, f_of(["top", "int", "int"]), three, rank, is_as_narrow)
    == "argument 1 (any) favors f(a: int, b: top, c: int), "
      + "but argument 2 (any) favors f(a: top, b: int, c: int)"
  expect why(first, f_of(["top", "int", "text"]), three, rank, is_as_narrow)
    == "f(a: int, b: top, c: int) and f(a: top, b: int, c: text) are unrelated on argument 3 (any)"
  expect why(first, f_of(["top", "int", "odd"]), three, rank, is_as_narrow) fails NoSuchClass {}
}
