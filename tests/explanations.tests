// Compares explanations with a plain version of their wording, which calls none of wording.stet.
import overloads { Argument, BadSignature, Comparison, Misfit, Parameter, Resolution, Signature }
import random
import ./cases { Case }

const direction_controls = [
  0x61c, 0x200e, 0x200f, 0x202a, 0x202b, 0x202c, 0x202d, 0x202e, 0x2066, 0x2067, 0x2068, 0x2069,
]

fn plain_char(c: Char) -> Text {
  n = Int(c)
  if n == 10 { return `\n` }
  if n == 13 { return `\r` }
  if n == 9 { return `\t` }
  is_listed = n < 32 or 127 <= n < 160 or n == 8232 or n == 8233 or direction_controls.has(n)
  if is_listed { `\u{` + n.to_radix(16) + `}` } else { "{c}" }
}

// How a name or a type is written.
fn plain<T: Shown>(value: T) -> Text { "{value}".char_list().map(c => plain_char(c)).join("") }

fn plain_signature<T: Owned + Shown>(signature: Signature<T>) -> Text {
  parameters = signature.parameters.map(parameter => {
    name = plain(parameter.name)
    var distinct: List<Text> = [parameter.name]
    for other in parameter.other_names { distinct.push_unique(other) }
    names = distinct.map(each_name => plain(each_name)).join("|")
    label = match parameter.kind {
      :required(:either) => names
      :required(:by_position) => "positional {name}"
      :required(:by_name) => "named {names}"
      :defaulted(:either) => "{names}?"
      :defaulted(:by_position) => "positional {name}?"
      :defaulted(:by_name) => "named {names}?"
      :variadic => "*{name}"
      :named_variadic => "**{name}"
    }

    "{label}: {plain(parameter.wants)}"
  })

  "{plain(signature.name)}({parameters.join(", ")})"
}

fn plain_arguments<T: Owned + Shown>(arguments: [Argument<T>]) -> List<Text> {
  arguments.map(argument => {
    (argument.name.map(name => "{plain(name)}: ") else "") + plain(argument.given)
  })
}

fn plain_reason<T: Owned + Shown>(
  misfit: Misfit,
  signature: Signature<T>,
  arguments: [Argument<T>],
) -> Text {
  var mentions = List<Text>()
  for text in plain_arguments(arguments) { mentions.push("argument {mentions.size + 1} ({text})") }

  names = signature.parameters.map(parameter => parameter.name)
  labels = List.filled_by(names.size, at => {
    is_shared = names[..at].has(names[at]) or names[at + 1..].has(names[at])
    if is_shared { "parameter {at + 1} (`{plain(names[at])}`)" } else { "`{plain(names[at])}`" }
  })

  kinds = signature.parameters.map(parameter => parameter.kind)
  types = signature.parameters.map(parameter => plain(parameter.wants))
  match misfit {
    :too_many(argument) => "no parameter is left for {mentions[argument]}"
    :unknown_name(argument) => "no parameter can be passed by the name of {mentions[argument]}"
    :given_twice(first, second) => "{mentions[second]} repeats {mentions[first]}"
    :missing(parameter) => "{labels[parameter]} needs " + match kinds[parameter] {
      :required(:by_position) => "a positional argument"
      :required(:either) if not kinds[..parameter].has(:variadic) => "an argument"
      else => "a named argument"
    }
    :no_conversion(argument, parameter) =>
      "{mentions[argument]} can't be converted to {types[parameter]} for {labels[parameter]}"
  }
}

fn plain_lines<T: Owned + Shown>(
  resolution: Resolution,
  signatures: [Signature<T>],
  arguments: [Argument<T>],
) -> List<Text> {
  call = "the call ({plain_arguments(arguments).join(", ")})"
  headings = signatures.map(signature => plain_signature(signature))
  match resolution {
    :chosen(winner) => ["{call} means {headings[winner.signature]}"]
    :ambiguous(rivals) =>
      ["{call} is ambiguous between:"] + rivals.map(rival => "  {headings[rival.signature]}")
    :no_match(_) if headings.is_empty() => ["there are no overloads for {call}"]
    :no_match(misfits) => ["no overload fits {call}:"] + List.filled_by(headings.size, at => {
      "  {headings[at]}: {plain_reason(misfits[at], signatures[at], arguments)}"
    })
  }
}

fn plain_why<T: Owned + Shown>(
  answer: Comparison,
  pair: [Signature<T>],
  arguments: [Argument<T>],
) -> Text {
  names = pair.map(signature => plain_signature(signature))
  texts = plain_arguments(arguments)
  mentions = List.filled_by(texts.size, at => "argument {at + 1} ({texts[at]})")
  contest = (if answer.winner() == :second { names.reversed() } else { names }).join(" beats ")
  match answer {
    :unrelated(at) => "{names.join(" and ")} are unrelated on {mentions[at]}"
    :both_ways(x, y) => [(x, 0), (y, 1)].sorted()
      .map(((at, side)) => "{mentions[at]} favors {names[side]}")
      .join(", but ")
    :wins_on_argument(_, at) => "{contest} on {mentions[at]}"
    :wins_by_rule(_, :higher_priority) => "{contest} by priority"
    :wins_by_rule(_, :fewer_collected) => "{contest} by collecting fewer arguments"
    :wins_by_rule(_, :fewer_variadics) => "{contest} by having fewer variadic parameters"
    :wins_by_rule(_, :fewer_defaults) => "{contest} by using fewer defaults"
    :tied => "{names.join(" and ")} are tied"
  }
}

fn expect_plain_wording(case: Case) {
  resolution = case.resolve()
  expect resolution.explain(case.signatures, case.arguments)
    == plain_lines(resolution, case.signatures, case.arguments).join("\n")
}

test "random calls are explained as the plain version does" (seed: u64) {
  var rng = random.new(seed)
  expect_plain_wording(Case(edit rng))
}

// Puts `odd` into every name, and after every type.
fn with_odd_text(case: Case, odd: Str) -> (List<Signature<Text>>, List<Argument<Text>>) {
  signatures = case.signatures.map(
    signature => Signature.new(
      odd + signature.name,
      signature.parameters.map(parameter => Parameter {
        name: parameter.name + odd,
        wants: "{parameter.wants}{odd}",
        kind: parameter.kind,
        other_names: parameter.other_names.map(other => other + odd),
      }),
    )
  )

  arguments = case.arguments.map(argument => Argument {
    name: argument.name.map(name => name + odd),
    given: "{argument.given}{odd}",
  })

  (signatures, arguments)
}

// Recovers a case's type from the text that `with_odd_text` made of it. It's just the first digit,
// since the odd text that follows may begin with digits too.
fn original_type(text: Str) -> Int {
  text[0].to_digit(10) else panic("a type begins with a digit")
}

// Odd text mustn't change a case's result, or how many lines it takes.
fn expect_plain_wording_with(case: Case, odd: Str) {
  (signatures, arguments) = with_odd_text(case, odd)
  resolution = overloads.resolve(
    signatures,
    arguments,
    (given, wanted) => case.rank(original_type(given), original_type(wanted)),
  )
  expect resolution == case.resolve()
  expect resolution.explain(signatures, arguments).split_text("\n")
    == plain_lines(resolution, signatures, arguments).map(line => line[..])

  for at, signature in signatures {
    expect signature.describe() == plain_signature(signature)
    if resolution is :no_match(misfits) {
      expect misfits[at].explain(signature, arguments)
        == plain_reason(misfits[at], signature, arguments)
    }
  }
}

test "calls with any text in their names and types are explained as the plain version does" (
  seed: u64,
  odd: Text,
) {
  var rng = random.new(seed)
  expect_plain_wording_with(Case(edit rng), odd)
}

test "a fixed sample with each kind of escaped character is explained as the plain version does" {
  odd = each("\n", "\r\n", "\u{1b}[2J\t", "é\u{85}\\n\u{2029}😀", "\u{61c}\u{200d}\u{202e}\u{2066}")
  var rng = random.new(1)
  for _ in 0..200 { expect_plain_wording_with(Case(edit rng), odd) }
}

test "calls with any text in their other names are explained as the plain version does" (
  seed: u64,
  odd: Text,
) {
  var rng = random.new(seed)
  case = Case.with_other_names(edit rng)
  expect_plain_wording(case)

  // The signatures with odd text have no priorities, and are resolved with no test or list.
  signatures = case.signatures.map(signature => Signature.new(signature.name, signature.parameters))
  expect_plain_wording_with(
    Case { signatures, arguments: case.arguments, table: case.table },
    each(odd, "|\n\u{1b}\\n\u{2028}", "\u{202e}"),
  )
}

test "comparisons are worded as the plain version does, with any text in them" (
  seed: u64,
  odd: Text,
) {
  var rng = random.new(seed)
  case = Case.with_subtypes(edit rng)
  (signatures, arguments) = with_odd_text(case, each(odd, "\n\u{1b}\\n\u{2028}", "\u{202e}"))
  for at in 1..signatures.size {
    answer = case.compare(at - 1, at) else continue
    expect answer.explain(signatures[at - 1], signatures[at], arguments)
      == plain_why(answer, signatures[at - 1..=at], arguments)
  }
}

test "a refusal's name is written as the plain version does" (name: Text) {
  expect "{BadSignature.duplicate_name(name, 1, 0)}"
    == "parameters 1 and 2 both answer to `{plain(name)}`"
  expect "{BadSignature.unreachable(name, 1)}"
    == "no argument can reach parameter 2 (`{plain(name)}`), as it follows a variadic parameter"
}

test "every character is written as the plain version does, alone or beside one that's escaped" {
  set_time_limit(120s)
  for n in 0..=0x10_ffff {
    c = Char.of(u32(n)) else continue
    expect Signature<Int>.new("{c}", []).describe() == "{plain_char(c)}()"
    expect Signature<Int>.new("\t{c}", []).describe() == "\\t{plain_char(c)}()"
  }
}

// The shapes in which a reason that points at the wrong place would read differently.
type TellingShape =
  | extra_argument_in_the_middle
  | unknown_name_in_the_middle
  | repeat_after_a_gap
  | missing_parameter_in_the_middle
  | forbidden_for_a_later_position
  | forbidden_for_an_earlier_position
  | forbidden_for_the_same_position

fn telling_shape(misfit: Misfit, parameters: Size, arguments: Size) -> TellingShape? {
  match misfit {
    :too_many(at) if 0 < at < arguments - 1 => :extra_argument_in_the_middle
    :unknown_name(at) if 0 < at < arguments - 1 => :unknown_name_in_the_middle
    :given_twice(first, second) if 0 < first < second - 1 => :repeat_after_a_gap
    :missing(at) if 0 < at < parameters - 1 => :missing_parameter_in_the_middle
    :no_conversion(at, target) if at < target => :forbidden_for_a_later_position
    :no_conversion(at, target) if at > target => :forbidden_for_an_earlier_position
    :no_conversion(_, _) => :forbidden_for_the_same_position
    else => none
  }
}

test "a fixed sample is explained as the plain version does, and has the telling cases" {
  var rng = random.new(1), seen = List<TellingShape>(), long_ties = 0
  for _ in 0..5000 {
    case = Case(edit rng)
    expect_plain_wording(case)
    match case.resolve() {
      :chosen(_) => {}
      :ambiguous(rivals) => if rivals.size > 2 { long_ties += 1 }
      :no_match(misfits) => for at, misfit in misfits {
        size = case.signatures[at].parameters.size
        if telling_shape(misfit, size, case.arguments.size) is some(shape) { seen.push(shape) }
      }
    }
  }

  expect long_ties >= 10
  for shape in TellingShape.all { expect seen.count(other => other == shape) >= 10 }
}
