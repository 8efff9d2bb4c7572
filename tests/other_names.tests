// A parameter may answer to other names than its own.
import overloads {
  Argument, Binding, Kind, Parameter, Passing, Signature, bind, compare, defaulted, named,
  named_variadic, positional, required, resolve, variadic,
}
import ./outcomes { explained, reason }

type Type = number | word

table rank(given: Type, wanted: Type) -> Int? {
  :number | :number => 0
  :word   | :word   => 0
  :number | :word   => 1
  :word   | :number => none
}

fn remind() -> Signature<Type> {
  Signature.new("remind", [
    required("minutes", Type.number, other_names: ["m", "mins"]),
    variadic("text", Type.word),
    defaulted("via", Type.word, :by_name, other_names: ["v"]),
  ])
}

fn count_or_n() -> Signature<Type> {
  Signature.new("f", [required("count", Type.number, other_names: ["n"])])
}

test "a parameter keeps the other names that it was given" (
  name: Text,
  passing: Passing,
  other_names: List<Text>,
) {
  expect required(name, 0, passing, other_names)
    == Parameter { name, wants: 0, kind: :required(passing), other_names }
  expect defaulted(name, 0, passing, other_names)
    == Parameter { name, wants: 0, kind: :defaulted(passing), other_names }
}

test "an argument reaches a parameter by any of its names, or by position" {
  first = Argument { name: each(some("m"), "mins", "minutes", none), given: Type.number }
  expect bind(remind(), [first, positional(Type.word)], rank) == :fits(Binding {
    sources: [:argument(0), :collected([1]), :default],
    targets: [0, 1],
    ranks: [0, 0],
  })
}

test "a signature shows other names after the parameter's own, and before a default's mark" {
  arguments = [named("m", Type.number), positional(Type.word)]
  expect explained([remind()], arguments, rank)
    == "the call (m: number, word) means "
      + "remind(minutes|m|mins: number, *text: word, named via|v?: word)"
}

test "other names come in any order, and are ranked as usual" {
  expect bind(remind(), [named("v", Type.number), named("m", Type.number)], rank) == :fits(Binding {
    sources: [:argument(1), :collected([]), :argument(0)],
    targets: [2, 0],
    ranks: [1, 0],
  })
}

test "an other name has to match exactly" {
  name = each("M", "min")
  expect reason(remind(), [named(name, Type.number)], rank)
    == "no parameter can be passed by the name of argument 1 ({name}: number)"
}

test "a reason calls a parameter by its own name, and quotes an argument as it was typed" {
  expect reason(remind(), [named("v", Type.word)], rank) == "`minutes` needs an argument"
  expect reason(remind(), [named("m", Type.word)], rank)
    == "argument 1 (m: word) can't be converted to number for `minutes`"
}

test "two names for one parameter give it twice, even if there's a named variadic one" {
  signature = Signature.new("f", remind().parameters + [named_variadic("options", Type.word)])
  expect reason(signature, [named("m", Type.number), named("mins", Type.number)], rank)
    == "argument 2 (mins: number) repeats argument 1 (m: number)"
  expect reason(signature, [positional(Type.number), named("m", Type.number)], rank)
    == "argument 2 (m: number) repeats argument 1 (number)"
}

test "a named variadic parameter collects only the names that no parameter answers to" {
  paint = Signature.new("paint", [
    defaulted("color", Type.word, other_names: ["colour"]),
    named_variadic("options", Type.word),
  ])

  expect paint.describe() == "paint(color|colour?: word, **options: word)"
  expect bind(paint, [named("size", Type.word), named("colour", Type.word)], rank) is :fits(binding)
    and binding.sources == [:argument(1), :collected([0])]
}

test "a candidate is no worse for being reached by an other name" {
  signatures = [count_or_n(), Signature.new("f", [required("n", Type.number)])]
  arguments = [named("n", Type.number)]
  expect resolve(signatures, arguments, rank) is :ambiguous(rivals)
    and rivals.map(rival => rival.signature) == [0, 1]
  expect compare(signatures[0], signatures[1], arguments, rank) == :tied
}

test "a name doesn't carry over to another overload" {
  signatures = [count_or_n(), Signature.new("f", [required("n", Type.number)])]
  arguments = [named("count", Type.number)]
  expect resolve(signatures, arguments, rank) is :chosen(winner) and winner.signature == 0
  expect bind(signatures[1], arguments, rank) == :misfit(:unknown_name(0))

  only_count = Signature.new("f", [required("count", Type.number)])
  expect resolve([only_count, count_or_n()], [named("n", Type.number)], rank) is :chosen(other)
    and other.signature == 1
}

test "a better rank wins by an other name too" {
  signatures = [count_or_n(), Signature.new("f", [required("n", Type.word)])]
  arguments = [named("n", Type.number)]
  expect resolve(signatures, arguments, rank) is :chosen(winner) and winner.signature == 0
  expect compare(signatures[0], signatures[1], arguments, rank) is some(answer)
    and answer.explain(signatures[0], signatures[1], arguments)
      == "f(count|n: number) beats f(n: word) on argument 1 (n: number)"
}

test "listing a name twice, or a parameter's own, adds nothing" {
  g = Signature.new("g", [required("a", Type.number, other_names: ["c", "a", "c", "b"])])
  expect g.describe() == "g(a|c|b: number)"
  expect bind(g, [named(each("a", "b", "c"), Type.number)], rank) is :fits(_)
}

test "an other name is any text, and is only escaped when it's shown" {
  g = Signature.new("g", [required("a", Type.number, other_names: ["\n", `\n`, "", "b|c"])])
  expect g.describe() == `g(a|\n|\n||b|c: number)`
  expect bind(g, [named(each("\n", `\n`, "", "b|c"), Type.number)], rank) is :fits(_)
  expect bind(g, [named("b", Type.number)], rank) == :misfit(:unknown_name(0))
}

test "a parameter that's only positional ignores its other names" {
  h = Signature.new("h", [
    required("x", Type.number, :by_position, other_names: ["y"]),
    named_variadic("options", Type.number),
  ])

  expect h.describe() == "h(positional x: number, **options: number)"
  expect bind(h, [positional(Type.number), named("y", Type.number)], rank) is :fits(binding)
    and binding.sources == [:argument(0), :collected([1])]
  expect reason(h, [named("y", Type.number)], rank) == "`x` needs a positional argument"
}

test "ignored names are free for another parameter" {
  kind: Kind = each(:defaulted(:by_position), :variadic, :named_variadic)
  ignoring = Parameter { name: "x", wants: Type.number, kind, other_names: ["y"] }
  signature = Signature.new("f", [ignoring, required("z", Type.number, other_names: ["x", "y"])])
  expect bind(signature, [named(each("x", "y"), Type.number)], rank) is :fits(binding)
    and binding.targets == [1]
}

test "a reason doesn't number a parameter whose name is only among another's other names" {
  signature = Signature.new("f", [
    required("x", Type.number, :by_position),
    required("y", Type.number, other_names: ["x"]),
  ])

  expect reason(signature, [named("x", Type.number)], rank) == "`x` needs a positional argument"
}

test "two parameters can't answer to one name, whether it's their own or not" {
  own = required("n", 0)
  earlier = each(own, required("a", 0, other_names: ["n"]))
  later = each(own, defaulted("b", 0, :by_name, other_names: ["b", "n"]))
  expect Signature.new("f", [earlier, later]) fails problem
    and problem == :duplicate_name("n", 1, 0)
    and "{problem}" == "parameters 1 and 2 both answer to `n`"
}

test "a refusal has the same words for an own name and an other name" {
  minutes = required("minutes", 0, other_names: ["m"])
  month = required("month", 0, other_names: ["m"])
  m = required("m", 0)
  (earlier, later) = each((minutes, month), (minutes, m), (m, m))
  expect Signature.new("f", [earlier, later]) fails problem
    and problem == :duplicate_name("m", 1, 0)
    and "{problem}" == "parameters 1 and 2 both answer to `m`"
}

test "a refusal gives the first of a parameter's names that's taken" {
  earlier: List<Parameter<Int>> = [required("a", 0), required("b", 0)]
  expect Signature.new(
    "f",
    earlier + [required("c", 0, other_names: ["b", "a"])],
  ) fails :duplicate_name("b", 2, 1)
  expect Signature.new("f", earlier + [required("b", 0, other_names: ["a"])]) fails :duplicate_name(
    "b",
    2,
    1,
  )
}
