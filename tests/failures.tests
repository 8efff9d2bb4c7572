// Asking why never hides a failure of the caller's functions.
import overloads { Signature, compare, required }
import ./java { call, f }

data BadType { wanted: Text }

// A type converts only to an equal one, and one that begins with "bad" can't be ranked at all.
fn rank(given: Text, wanted: Text) -> Int? {
  if wanted.starts_with("bad") { fail BadType { wanted } }
  if given == wanted { 0 } else { none }
}

// `f(a: wants, b: int)`
fn needing_b(wants: Str) -> Signature<Text> {
  Signature.new("f", [required<Text>("a", wants), required<Text>("b", "int")])
}

test "a signature that doesn't fit doesn't hide the other's failure" {
  unfit = each(needing_b("int"), f("text"))
  (first, second) = each((unfit, f("bad1")), (f("bad1"), unfit))
  expect compare(first, second, call(["int"]), rank) fails BadType { wanted: "bad1" }
}

test "if both signatures fail, the first's failure is given" {
  expect compare(f("bad2"), f("bad1"), call(["int"]), rank) fails BadType { wanted: "bad2" }
}

test "a call that leaves out a parameter isn't ranked, so it doesn't fail" {
  (first, second) = each((needing_b("bad1"), f("int")), (f("int"), needing_b("bad1")))
  expect compare(first, second, call(["int"]), rank) is none
}
