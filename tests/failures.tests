// When the caller's ranking function and subtype test are asked, and how their failures come back.
import overloads { Signature, bind, compare, required, resolve, resolve_with_subtypes }
import random
import ./cases { Case, orders_of }
import ./java { call, f, variadic_f }
import ./outcomes { best }
import ./plain { Forbidden }

data BadType { wanted: Text }  // A ranking function's failure.
data NoSuchClass {}            // A subtype test's failure.

// A type converts only to an equal one, and one that begins with "bad" can't be ranked at all.
fn rank(given: Text, wanted: Text) -> Int? {
  if wanted.starts_with("bad") { fail BadType { wanted } }
  if given == wanted { 0 } else { none }
}

fn always_fails(_a: Text, _b: Text) -> Bool { fail NoSuchClass {} }

// `f(a: …, b: …, c: …)`, with a parameter for each of these types.
fn f_of(types: [Str]) -> Signature<Text> {
  names = ["a", "b", "c"]
  Signature.new("f", List.filled_by(types.size, at => required<Text>(names[at], types[at])))
}

test "a failure of the ranking function reaches the caller" {
  expect bind(f("bad1"), call(["int"]), rank) fails BadType { wanted: "bad1" }
}

test "a failure of the ranking function reaches the caller, even after a perfect fit" {
  signatures = [f_of(["int", "int"]), f_of(["int", "bad1"])]
  expect resolve(signatures, call(["int", "int"]), rank) fails BadType { wanted: "bad1" }
}

test "the ranking function can fail with a type of its own" {
  one = call(["int"])
  expect compare(f("bad1"), f("bad2"), one, rank, always_fails) fails BadType { wanted: "bad1" }
}

test "a signature that doesn't fit doesn't hide the other's failure" {
  unfit = each(f_of(["int", "int"]), f("text"))
  (first, second) = each((unfit, f("bad1")), (f("bad1"), unfit))
  expect compare(first, second, call(["int"]), rank) fails BadType { wanted: "bad1" }
}

test "if both signatures fail, the first's failure is given" {
  expect compare(f("bad2"), f("bad1"), call(["int"]), rank) fails BadType { wanted: "bad2" }
}

test "a call that leaves out a parameter isn't ranked, so it doesn't fail" {
  needing_b = f_of(["bad1", "int"])
  (first, second) = each((needing_b, f("int")), (f("int"), needing_b))
  expect compare(first, second, call(["int"]), rank) is none
}

test "asking why fails as the plain version does, whether or not the other signature fits" (
  seed: u64,
) {
  var rng = random.new(seed)
  case = Case(edit rng)
  for first, a in case.signatures {
    for second, b in case.signatures {
      expected = plain.failure(case, first) else plain.failure(case, second)
      answer = overloads.compare(a, b, case.arguments, (given, wanted) => {
        some(case.rank(given, wanted) else fail Forbidden { given, wanted })
      }) catch failure {
        expect expected == failure
        continue
      }

      expect expected is none and answer == plain.compare(case, first, second)
    }
  }
}

fn object_first(_given: Text, wanted: Text) -> Int? { Int(wanted != "Object") }

test "the test is only asked where ranks are equal, and its failure reaches the caller" {
  wide = f("Object")
  narrow = f("CharSequence", priority: each(0, 5))
  one = call(["String"])
  expect best(resolve_with_subtypes([wide, narrow], one, object_first, always_fails)) == [0]
  expect compare(wide, narrow, one, object_first, always_fails) == :wins_on_argument(:first, 0)

  expect resolve_with_subtypes([wide, narrow], one, java.rank, always_fails) fails NoSuchClass {}
  expect compare(wide, narrow, one, java.rank, always_fails) fails NoSuchClass {}
}

test "the test isn't asked about a parameter with no argument, or a lone candidate" {
  (narrow, wide) = (variadic_f("String"), variadic_f("Object"))
  expect best(resolve_with_subtypes([narrow, wide], call([]), java.rank, always_fails)) == [0, 1]
  expect compare(narrow, wide, call([]), java.rank, always_fails) == :tied

  one_fits = [f("List"), f("String")]
  expect best(resolve_with_subtypes(one_fits, call(["String"]), java.rank, always_fails)) == [1]
}

test "the signatures' order doesn't decide between a winner and the test's failure" {
  for order in orders_of(["String", "CharSequence", "Comparable"]) {
    signatures = order.map(wants => f(wants))
    expect resolve_with_subtypes(signatures, call(["String"]), java.rank, (a, b) => {
      if a == "Comparable" and b == "CharSequence" { fail NoSuchClass {} }
      java.is_under(a, b)
    }) fails NoSuchClass {}
  }
}
