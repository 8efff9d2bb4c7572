// Puts results into words for people. Here arguments and parameters are counted from 1.
//
// Names and types may hold anything, so whatever is returned to a caller goes through `escaped`.

part of overloads

// Says which signature was chosen, which were tied, or why each one doesn't fit. It has to be given
// the signatures and the arguments that were resolved.
pub fn Resolution.explain<Given: Owned + Shown, Wanted: Owned + Shown>(
  self,
  signatures: [Signature<Wanted>],
  arguments: [Argument<Given>],
) -> Text {
  // It's one line, plus one for each rival or each signature that doesn't fit.
  claim has_only_line_feeds(result, match self {
    :chosen(_) => 0
    :ambiguous(rivals) => rivals.size
    :no_match(misfits) => misfits.size
  })

  call = escaped("({arguments.map(argument => argument_text(argument)).join(", ")})")
  match self {
    :chosen(winner) => "the call {call} means {signatures[winner.signature].describe()}"
    :ambiguous(rivals) => {
      var text = "the call {call} is ambiguous between:"
      for rival in rivals { add_line(edit text, signatures[rival.signature].describe()) }
      text
    }
    :no_match([]) => "there are no overloads for the call {call}"
    :no_match(misfits) => {
      var text = "no overload fits the call {call}:"
      for at, misfit in misfits {
        signature = signatures[at]
        add_line(edit text, "{signature.describe()}: {misfit.explain(signature, arguments)}")
      }

      text
    }
  }
}

fn add_line(edit text: Text, line: Str) {
  proved require controls_in(line).is_empty()
  claim controls_in(text) == controls_in(old text) + [0x0a]

  text.add("\n  {line}")
}

// Words one reason. It has to be given the signature and the arguments that didn't fit.
pub fn Misfit.explain<Given: Owned + Shown, Wanted: Owned + Shown>(
  self,
  signature: Signature<Wanted>,
  arguments: [Argument<Given>],
) -> Text {
  claim controls_in(result).is_empty()

  escaped(match self {
    :too_many(at) => "no parameter is left for {mention_argument(arguments, at)}"
    :unknown_name(at) =>
      "no parameter can be passed by the name of {mention_argument(arguments, at)}"
    :given_twice(first, second) =>
      "{mention_argument(arguments, second)} repeats {mention_argument(arguments, first)}"
    :missing(at) => "{signature.mention_parameter(at)} needs {signature.argument_needed(at)}"
    :no_conversion(at, target) => {
      argument = mention_argument(arguments, at)
      wants = signature.parameters[target].wants
      "{argument} can't be converted to {wants} for {signature.mention_parameter(target)}"
    }
  })
}

// Words an answer of `compare`. It has to be given the signatures that were compared, in the same
// order, and the same arguments.
pub fn Comparison.explain<Given: Owned + Shown, Wanted: Owned + Shown>(
  self,
  first: Signature<Wanted>,
  second: Signature<Wanted>,
  arguments: [Argument<Given>],
) -> Text {
  claim controls_in(result).is_empty()

  a = first.describe()
  b = second.describe()
  escaped(match self {
    :unrelated(at) => "{a} and {b} are unrelated on {mention_argument(arguments, at)}"
    :both_ways(for_a, for_b) => {
      a_gain = mention_argument(arguments, for_a)
      b_gain = mention_argument(arguments, for_b)
      if for_a < for_b {
        "{a_gain} favors {a}, but {b_gain} favors {b}"
      } else {
        "{b_gain} favors {b}, but {a_gain} favors {a}"
      }
    }
    :wins_on_argument(:first, at) => "{a} beats {b} on {mention_argument(arguments, at)}"
    :wins_on_argument(:second, at) => "{b} beats {a} on {mention_argument(arguments, at)}"
    :wins_by_rule(:first, rule) => "{a} beats {b} by {rule_text(rule)}"
    :wins_by_rule(:second, rule) => "{b} beats {a} by {rule_text(rule)}"
    :tied => "{a} and {b} are tied"
  })
}

table rule_text(rule: TieRule) -> Str {
  :higher_priority => "priority"
  :fewer_collected => "collecting fewer arguments"
  :fewer_variadics => "having fewer variadic parameters"
  :fewer_defaults  => "using fewer defaults"
}

// Writes a signature as in `f(a: int, b|other?: int, *rest: int, named c: int, **options: text)`.
pub fn Signature.describe<Wanted: Owned + Shown>(self) -> Text {
  claim controls_in(result).is_empty()

  var text = "{@name}("
  for at, parameter in @parameters {
    if at > 0 { text.add(", ") }
    add_parameter(edit text, parameter)
  }

  text.add(")")
  escaped(text)
}

fn add_parameter<Wanted: Owned + Shown>(edit text: Text, parameter: Parameter<Wanted>) {
  text.add(kind_prefix(parameter.kind))
  add_names(edit text, parameter)
  if parameter.kind is :defaulted(_) { text.add("?") }
  text.add(": {parameter.wants}")
}

// Writes a parameter's own name, and each other that it answers to once, as in `minutes|m|mins`.
fn add_names<Wanted: Owned>(edit text: Text, parameter: Parameter<Wanted>) {
  text.add(parameter.name)
  if not parameter.kind.answers_to_name() { return }

  var shown = Set<Text>()
  for other in parameter.other_names {
    if other != parameter.name and shown.add(other) { text.add("|{other}") }
  }
}

fn kind_prefix(kind: Kind) -> Str {
  match kind {
    :required(:either) | :defaulted(:either) => ""
    :required(:by_position) | :defaulted(:by_position) => "positional "
    :required(:by_name) | :defaulted(:by_name) => "named "
    :variadic => "*"
    :named_variadic => "**"
  }
}

fn argument_text<Given: Owned + Shown>(argument: Argument<Given>) -> Text {
  if argument.name is some(name) { "{name}: {argument.given}" } else { "{argument.given}" }
}

// Calls an argument by its number, and quotes it as it was typed.
fn mention_argument<Given: Owned + Shown>(arguments: [Argument<Given>], at: Size) -> Text {
  "argument {at + 1} ({argument_text(arguments[at])})"
}

// Calls a parameter by its own name, and gives its number too if that's another's own name.
fn Signature.mention_parameter(self, at: Size) -> Text {
  name = @parameters[at].name
  is_shared = @parameters.count(other => other.name == name) > 1
  if is_shared { "parameter {at + 1} (`{name}`)" } else { "`{name}`" }
}

// If there's only one way to pass a missing parameter, this says which, since the call may have
// tried the other and had its argument collected by a variadic parameter.
fn Signature.argument_needed(self, at: Size) -> Str {
  kind = @parameters[at].kind
  if not kind.answers_to_name() { return "a positional argument" }
  follows_variadic = @parameters[..at].any(earlier => earlier.kind is :variadic)
  if kind.takes_position() and not follows_variadic { "an argument" } else { "a named argument" }
}
