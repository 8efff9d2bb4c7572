// Reads each reason and refusal as its user would, and checks that it says what to mend.
import overloads { Argument, Misfit, Parameter, Signature, bind, named, positional }
import random
import ./cases { Case, kinds, lists_of }

// The positions of the parameters that these words could mean.
fn meant_by(words: Str, signature: Signature<Int>) -> List<Size> {
  var meant = List<Size>()
  for at, parameter in signature.parameters {
    has_other_number = words.contains("parameter ") and not words.contains("parameter {at + 1} ")
    if words.contains("`{parameter.name}`") and not has_other_number { meant.push(at) }
  }

  meant
}

// Says whether a call has a place for every argument, and leaves out no parameter up to `at`.
fn supplies(signature: Signature<Int>, arguments: [Argument<Int>], at: Size) -> Bool {
  match bind(signature, arguments, (_, _) => 0) {
    :fits(_) => true
    :misfit(misfit) => misfit is :missing(later) and later > at
  }
}

fn expect_useful_reason(misfit: Misfit, signature: Signature<Int>, arguments: List<Argument<Int>>) {
  words = misfit.explain(signature, arguments)
  if misfit is :missing(at) | :no_conversion(_, at) { expect meant_by(words, signature) == [at] }

  // Each way of passing a missing argument works, unless the words ask for the other way.
  :missing(at) = misfit else return
  by_name = arguments + [named(signature.parameters[at].name, 0)]
  expect supplies(signature, by_name, at) == not words.contains("positional")

  by_position = List.filled_by(at + 1, n => arguments + List.filled(n + 1, positional(0)))
  expect by_position.any(call => supplies(signature, call, at)) == not words.contains("named")
}

fn expect_useful_reasons(case: Case) {
  for signature in case.signatures {
    fit = bind(signature, case.arguments, (given, wanted) => case.table[given][wanted])
    if fit is :misfit(misfit) { expect_useful_reason(misfit, signature, case.arguments) }
  }
}

test "a reason points at one parameter, and at the ways to pass it that work" (seed: u64) {
  var rng = random.new(seed)
  expect_useful_reasons(Case(edit rng))
}

test "with other names, a reason points at one parameter and the ways to pass it" (seed: u64) {
  var rng = random.new(seed)
  expect_useful_reasons(Case.with_other_names(edit rng))
}

test "each reason in a fixed sample points at one parameter and the ways to pass it" {
  var rng = random.new(1)
  for _ in 0..2000 { expect_useful_reasons(Case(edit rng)) }
}

fn is_accepted(parameters: [Parameter<Int>]) -> Bool {
  _ = Signature.new("f", copy parameters) catch _ { return false }
  true
}

test "a refusal's numbers point at the first fault, even if every parameter has the same name" {
  for shape in lists_of(kinds, 4) {
    parameters = shape.map(kind => Parameter { name: "_", wants: 0, kind })
    _ = Signature.new("f", parameters) catch problem {
      words = "{problem}"
      numbers = words.words().filter_map(word => word.to_int())
      expect numbers.size == if words.contains("both") { 2 } else { 1 }

      // The signature is fine until it gets to the blamed parameter.
      blamed = numbers[numbers.size - 1] - 1
      expect is_accepted(parameters[..blamed]) and not is_accepted(parameters[..blamed + 1])

      // Renaming the earlier of two parameters ends their clash.
      if numbers is [earlier, _] {
        var renamed = copy parameters[..blamed + 1]
        renamed[earlier - 1].name = "other"
        expect earlier - 1 < blamed and is_accepted(renamed)
      }

      continue
    }
  }
}

test "a refusal quotes a parameter's own name, unless it says truly that it answers to the name" {
  name_lists: List<List<Text>> = [["a"], ["b"], ["a", "b"], ["a", "c"], ["b", "c"]]
  choices = kinds.flat_map(kind => name_lists.map(names => Parameter {
    name: names[0],
    wants: 0,
    kind,
    other_names: names[1..],
  }))

  for parameters in lists_of(choices, 3) {
    _ = Signature.new("f", parameters) catch problem {
      words = "{problem}"
      name = words.split('`').get(1) else panic("a refusal should quote a name")
      for number in words.words().filter_map(word => word.to_int()) {
        parameter = parameters[number - 1]
        if words.contains("answer to") {
          expect bind(Signature.new("f", [parameter]), [named(name, 0)], (_, _) => 0) is :fits(fit)
            and fit.sources == [:argument(0)]
        } else {
          expect parameter.name == name
        }
      }

      continue
    }
  }
}
