import overloads { Argument, Parameter, Resolution, defaulted, named, required, resolve, variadic }
import ./numbers { Type, by_position, f, rank }
import ./outcomes { best }

// Resolves a call against one signature for each list of parameters.
fn resolved(lists: [List<Parameter<Type>>], arguments: [Argument<Type>]) -> Resolution {
  resolve(lists.map(parameters => f(parameters)), arguments, rank)
}

fn pair(a: Type, b: Type) -> List<Parameter<Type>> { [required("a", a), required("b", b)] }

test "the closest overload wins, with its binding" {
  signatures = [f(pair(:long, :long)), f(pair(:int, :long)), f(pair(:text, :int))]
  expect resolve(signatures, by_position([:int, :int]), rank) is :chosen(winner)
    and winner.signature == 1
    and winner.binding.ranks == [0, 1]
}

test "a large gain on one argument doesn't pay for a small loss on another" {
  expect best(resolved([pair(:int, :object), pair(:long, :int)], by_position([:int, :int])))
    == [0, 1]
}

test "a later overload can beat two that were tied" {
  signatures = [pair(:int, :long), pair(:long, :int), pair(:int, :int)]
  expect best(resolved(signatures, by_position([:int, :int]))) == [2]
}

test "a candidate that any other beats isn't among the rivals" {
  signatures = [pair(:int, :object), pair(:long, :int), pair(:long, :long), pair(:int, :long)]
  expect best(resolved(signatures, by_position([:int, :int]))) == [1, 3]
}

test "identical overloads are ambiguous" {
  expect best(resolved([pair(:int, :int), pair(:int, :int)], by_position([:int, :int]))) == [0, 1]
}

test "ranks are compared by argument, wherever each signature puts its parameter" {
  swapped = [required("b", Type.long), required("a", Type.int)]
  expect best(
    resolved([pair(:int, :object), swapped], [named("a", Type.int), named("b", Type.int)])
  ) == [1]
}

test "any Int is a rank" {
  ranks = [Int.max_value(), Int.min_value(), 0]
  signatures = ranks.map(wants => overloads.Signature.new("f", [required("a", wants)]))
  expect resolve(signatures, by_position([:int]), (_, wants) => wants) is :chosen(winner)
    and winner.signature == 1
}

test "when nothing fits, each signature gives its reason" {
  signatures = [f([]), f([required("a", Type.text)]), f(pair(:int, :int))]
  expect resolve(signatures, by_position([:int]), rank)
    == :no_match([:too_many(0), :no_conversion(0, 0), :missing(1)])
  expect resolve(signatures[..0], by_position([:int]), rank) == :no_match([])
}

test "on equal ranks, fewer collected arguments win, then fewer variadics, then fewer defaults" {
  a = required("a", Type.int)
  rest = variadic("rest", Type.int)
  worst_first: List<List<Parameter<Type>>> = [
    [rest],
    [a, defaulted("b", Type.int), rest],
    [a, rest],
    [a, defaulted("b", Type.int), defaulted("c", Type.int)],
    [a, defaulted("b", Type.int)],
    [a],
  ]

  count = each(1..=worst_first.size)
  expect best(resolved(worst_first[..count], by_position([:int]))) == [count - 1]
  expect best(resolved(worst_first[..count].reversed(), by_position([:int]))) == [0]
}

test "a better rank wins, however loose its signature" {
  expect best(resolved([[required("a", Type.long)], [variadic("rest", Type.int)]], by_position([
    :int,
  ]))) == [1]
}

test "fewer defaults don't settle ranks that disagree" {
  with_default = pair(:long, :int) + [defaulted("c", Type.int)]
  expect best(resolved([pair(:int, :long), with_default], by_position([:int, :int]))) == [0, 1]
}

test "the types of parameters that get no argument don't count" {
  expect best(resolved([[variadic("rest", Type.int)], [variadic("rest", Type.object)]], []))
    == [0, 1]
}

test "each argument is ranked once for each signature, and not again to compare them" {
  signatures = [f(pair(:int, :long)), f(pair(:long, :int)), f([variadic("rest", Type.object)])]
  var calls = 0
  _ = resolve(signatures, by_position([:int, :int]), (given, wanted) => {
    calls += 1
    rank(given, wanted)
  })

  expect calls == 6
}
