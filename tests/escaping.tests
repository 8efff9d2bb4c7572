// Names and types may hold anything, and still stay on their line when they're put into words.
import overloads { Signature, bind, named, positional, required, resolve }
import ./outcomes { explained, reason }

// Types are texts that print as themselves, and one converts only to an equal one.
fn rank(given: Text, wanted: Text) -> Int? {
  if given == wanted { 0 } else { none }
}

fn unary(name: Str, parameter: Str, wants: Str) -> Signature<Text> {
  Signature.new(name, [required<Text>(parameter, wants)])
}

test "what a stranger types can't forge a line" {
  expect explained([unary("pay", "amount", "int")], [positional<Text>("5\n  done")], rank) == """
    no overload fits the call (5\\n  done):
      pay(amount: int): argument 1 (5\\n  done) can't be converted to int for `amount`
    """
}

test "a reason can't clear the terminal" {
  pay = unary("pay", "amount", "int")
  arguments = [named<Text>("\u{1b}[2J\r", "int")]
  expect reason(pay, arguments, rank)
    == `no parameter can be passed by the name of argument 1 (\u{1b}[2J\r: int)`
}

test "a described signature has its names and types escaped" {
  expect unary("f\tg", "a\nb", "x\u{2028}\u{85}\u{7f}\u{0}").describe()
    == `f\tg(a\nb: x\u{2028}\u{85}\u{7f}\u{0})`
}

test "names are compared as they were given, and not as they're shown" {
  signature = unary("f", "a\nb", "int")
  expect explained([signature], [named<Text>("a\nb", "int")], rank)
    == `the call (a\nb: int) means f(a\nb: int)`
  expect resolve([signature], [named<Text>(`a\nb`, "int")], rank) == :no_match([:unknown_name(0)])
}

test "backslashes and letters outside ASCII are shown as they are" {
  expect explained([unary("f", "größe", `App\User`)], [positional<Text>(`App\User`)], rank)
    == "the call (App\\User) means f(größe: App\\User)"
}

test "what a stranger types can't reverse a line" {
  expect explained([unary("f", "a", "int")], [named<Text>("x\u{202e}abc", "int")], rank) == """
    no overload fits the call (x\\u\{202e\}abc: int):
      f(a: int): no parameter can be passed by the name of argument 1 (x\\u\{202e\}abc: int)
    """
}

test "direction controls are escaped in each part of a signature, and only for display" {
  wants = "\u{202a}T\u{200e}"
  signature = Signature.new("f\u{61c}", [
    required<Text>("a\u{200f}", wants, other_names: ["\u{2066}b\u{2069}"]),
  ])

  expect signature.describe() == `f\u{61c}(a\u{200f}|\u{2066}b\u{2069}: \u{202a}T\u{200e})`
  expect bind(signature, [named<Text>("a\u{200f}", wants)], rank) is :fits(_)
  expect bind(signature, [named<Text>("a", wants)], rank) == :misfit(:unknown_name(0))
}

test "Hebrew and Arabic letters, joiners and the controls' neighbors are shown as they are" {
  name = "\u{5d0}\u{61b}\u{627}\u{200c}\u{200d}\u{2010}\u{202f}\u{2065}\u{206a}"
  expect unary("f", name, "int").describe() == "f({name}: int)"
}

test "a refusal holds the real name, and shows it on one line" {
  twice = List.filled(2, required("a\nb", 0))
  expect Signature.new("f", twice) fails problem
    and problem == :duplicate_name("a\nb", 1, 0)
    and "{problem}" == "parameters 1 and 2 both answer to `a\\nb`"
}

test "a refusal's name can't reverse its text" {
  twice = List.filled(2, required("a\u{202e}", 0))
  expect Signature.new("f", twice) fails problem
    and problem == :duplicate_name("a\u{202e}", 1, 0)
    and "{problem}" == "parameters 1 and 2 both answer to `a\\u\{202e\}`"
}
