// Compares explanations with a plain version of their wording, which calls none of wording.stet.
import overloads { Argument, Misfit, Resolution, Signature }
import random
import ./model { Case }

fn plain_signature(signature: Signature<Int>) -> Text {
  parameters = signature.parameters.map(parameter => {
    name = parameter.name
    label = match parameter.kind {
      :required(:either) => name
      :required(:by_position) => "positional {name}"
      :required(:by_name) => "named {name}"
      :defaulted(:either) => "{name}?"
      :defaulted(:by_position) => "positional {name}?"
      :defaulted(:by_name) => "named {name}?"
      :variadic => "*{name}"
      :named_variadic => "**{name}"
    }

    "{label}: {parameter.wants}"
  })

  "{signature.name}({parameters.join(", ")})"
}

fn plain_arguments(arguments: [Argument<Int>]) -> List<Text> {
  arguments.map(argument => (argument.name.map(name => "{name}: ") else "") + "{argument.given}")
}

fn plain_reason(misfit: Misfit, signature: Signature<Int>, arguments: [Argument<Int>]) -> Text {
  var mentions = List<Text>()
  for text in plain_arguments(arguments) { mentions.push("argument {mentions.size + 1} ({text})") }

  names = signature.parameters.map(parameter => parameter.name)
  labels = List.filled_by(names.size, at => {
    is_shared = names[..at].has(names[at]) or names[at + 1..].has(names[at])
    if is_shared { "parameter {at + 1} (`{names[at]}`)" } else { "`{names[at]}`" }
  })

  kinds = signature.parameters.map(parameter => parameter.kind)
  types = signature.parameters.map(parameter => parameter.wants)
  match misfit {
    :too_many(argument) => "no parameter is left for {mentions[argument]}"
    :unknown_name(argument) => "no parameter can be passed by the name of {mentions[argument]}"
    :given_twice(first, second) => "{mentions[second]} repeats {mentions[first]}"
    :missing(parameter) => "{labels[parameter]} needs " + match kinds[parameter] {
      :required(:by_position) => "a positional argument"
      :required(:either) if not kinds[..parameter].has(:variadic) => "an argument"
      else => "a named argument"
    }
    :no_conversion(argument, parameter) =>
      "{mentions[argument]} can't be converted to {types[parameter]} for {labels[parameter]}"
  }
}

fn plain_lines(resolution: Resolution, case: Case) -> List<Text> {
  call = "the call ({plain_arguments(case.arguments).join(", ")})"
  headings = case.signatures.map(signature => plain_signature(signature))
  match resolution {
    :chosen(winner) => ["{call} means {headings[winner.signature]}"]
    :ambiguous(rivals) =>
      ["{call} is ambiguous between:"] + rivals.map(rival => "  {headings[rival.signature]}")
    :no_match(_) if headings.is_empty() => ["there are no overloads for {call}"]
    :no_match(misfits) => ["no overload fits {call}:"] + List.filled_by(headings.size, at => {
      "  {headings[at]}: {plain_reason(misfits[at], case.signatures[at], case.arguments)}"
    })
  }
}

fn expect_plain_wording(case: Case) {
  resolution = case.resolve()
  expect resolution.explain(case.signatures, case.arguments)
    == plain_lines(resolution, case).join("\n")
}

test "random calls are explained as the plain version does" (seed: u64) {
  var rng = random.new(seed)
  expect_plain_wording(Case(edit rng))
}

// The shapes in which a reason that points at the wrong place would read differently.
fn is_telling(misfit: Misfit, shape: Int, parameters: Size, arguments: Size) -> Bool {
  match misfit {
    :too_many(at) => shape == 0 and 0 < at < arguments - 1
    :unknown_name(at) => shape == 1 and 0 < at < arguments - 1
    :given_twice(first, second) => shape == 2 and 0 < first < second - 1
    :missing(at) => shape == 3 and 0 < at < parameters - 1
    :no_conversion(at, target) => shape == if at < target { 4 } else if at > target { 5 } else { 6 }
  }
}

test "a fixed sample is explained as the plain version does, and has the telling cases" {
  var rng = random.new(1), seen = [0; 7], long_ties = 0
  for _ in 0..5000 {
    case = Case(edit rng)
    expect_plain_wording(case)
    match case.resolve() {
      :chosen(_) => {}
      :ambiguous(rivals) => if rivals.size > 2 { long_ties += 1 }
      :no_match(misfits) => for at, misfit in misfits {
        size = case.signatures[at].parameters.size
        for shape in 0..seen.size {
          if is_telling(misfit, shape, size, case.arguments.size) { seen[shape] += 1 }
        }
      }
    }
  }

  expect long_ties >= 10
  expect seen.all(count => count >= 10)
}
