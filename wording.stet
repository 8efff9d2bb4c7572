// Puts results into words for people. Here arguments are counted from 1.

part of overloads

// Says which signature was chosen, which were tied, or why each one doesn't fit. It has to be given
// the signatures and the arguments that were resolved. Names and types aren't escaped.
pub fn Resolution.explain<Given: Owned + Shown, Wanted: Owned + Shown>(
  self,
  signatures: [Signature<Wanted>],
  arguments: [Argument<Given>],
) -> Text {
  call = "({arguments.map(argument => argument_text(argument)).join(", ")})"
  match self {
    :chosen(winner) => "the call {call} means {signatures[winner.signature].describe()}"
    :ambiguous(rivals) => {
      var text = "the call {call} is ambiguous between:"
      for rival in rivals { text.add("\n  {signatures[rival.signature].describe()}") }
      text
    }
    :no_match([]) => "there are no overloads for the call {call}"
    :no_match(misfits) => {
      var text = "no overload fits the call {call}:"
      for at, misfit in misfits {
        text.add("\n  {signatures[at].describe()}: {misfit.explain(signatures[at], arguments)}")
      }

      text
    }
  }
}

// Words one reason. It has to be given the signature and the arguments that didn't fit.
pub fn Misfit.explain<Given: Owned + Shown, Wanted: Owned + Shown>(
  self,
  signature: Signature<Wanted>,
  arguments: [Argument<Given>],
) -> Text {
  match self {
    :too_many(at) => "no parameter is left for {mention(arguments, at)}"
    :unknown_name(at) => "no parameter can be passed by the name of {mention(arguments, at)}"
    :given_twice(first, second) =>
      "{mention(arguments, second)} repeats {mention(arguments, first)}"
    :missing(at) => "`{signature.parameters[at].name}` needs an argument"
    :no_conversion(at, target) => {
      parameter = signature.parameters[target]
      "{mention(arguments, at)} can't be converted to {parameter.wants} for `{parameter.name}`"
    }
  }
}

// Writes a signature as in `f(a: int, b?: int, *rest: int, named c: int, **options: text)`.
pub fn Signature.describe<Wanted: Owned + Shown>(self) -> Text {
  "{@name}({@parameters.map(parameter => parameter_text(parameter)).join(", ")})"
}

fn parameter_text<Wanted: Owned + Shown>(parameter: Parameter<Wanted>) -> Text {
  label = match parameter.kind {
    :required(passing) => "{passing_prefix(passing)}{parameter.name}"
    :defaulted(passing) => "{passing_prefix(passing)}{parameter.name}?"
    :variadic => "*{parameter.name}"
    :named_variadic => "**{parameter.name}"
  }

  "{label}: {parameter.wants}"
}

table passing_prefix(passing: Passing) -> Str {
  :either      => ""
  :by_position => "positional "
  :by_name     => "named "
}

fn argument_text<Given: Owned + Shown>(argument: Argument<Given>) -> Text {
  if argument.name is some(name) { "{name}: {argument.given}" } else { "{argument.given}" }
}

fn mention<Given: Owned + Shown>(arguments: [Argument<Given>], at: Size) -> Text {
  "argument {at + 1} ({argument_text(arguments[at])})"
}
