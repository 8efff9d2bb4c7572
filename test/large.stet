// Resolves calls far larger than real ones, and checks each answer and how long it took.
import overloads {
  Argument, Resolution, Signature, defaulted, named, named_variadic, positional, required, variadic,
}

// Each case takes a fraction of a second. Work that's quadratic in 200,000 takes far longer than
// this, which still leaves room for a slow machine.
const time_limit = 10s

// Prints how long some work took, and panics if that's over the limit.
fn timed<T: Owned, E>(title: Str, work: fn() -> T fails E) -> T fails E {
  start = Clock.monotonic()
  answer = work()
  taken = Clock.monotonic() - start
  Console.print("{title}: {taken.ms()} ms")
  if taken > time_limit { panic("that took too long") }
  answer
}

// Resolves a call in which a parameter's type is the rank of any conversion to it.
fn by_ranks(signatures: [Signature<Int>], arguments: [Argument<Int>]) -> Resolution {
  overloads.resolve(signatures, arguments, (_, wanted) => wanted)
}

// Resolves a call in which a lower type is narrower, and every rank is 0.
fn by_subtypes(signatures: [Signature<Int>], arguments: [Argument<Int>]) -> Resolution {
  overloads.resolve_with_subtypes(signatures, arguments, (_, _) => 0, (a, b) => a <= b)
}

fn pair(a: Int, b: Int) -> Signature<Int> {
  Signature.new("f", [required("a", a), required("b", b)])
}

fn many_signatures() {
  two = [positional(0), positional(0)]
  improving = List.filled_by(200_000, n => pair(-n, 0))
  chain = timed("200,000 signatures, each better than the last", () => by_ranks(improving, two))
  if not (chain is :chosen(winner) and winner.signature == 199_999) { panic("the last should win") }

  crossing = List.filled_by(5000, n => pair(n, -n))
  crossed = timed("5,000 rivals with crossed ranks", () => by_ranks(crossing, two))
  if not (crossed is :ambiguous(rivals) and rivals.size == 5000) { panic("all should be tied") }

  copies = List.filled_by(5000, _ => pair(0, 0))
  same = timed("5,000 identical rivals", () => by_ranks(copies, two))
  if not (same is :ambiguous(twins) and twins.size == 5000) { panic("all should be tied") }
}

fn many_preferences() {
  two = [positional(0), positional(0)]
  rising = List.filled_by(200_000, n => Signature.new("f", [variadic("rest", 0)], priority: n))
  by_priority =
    timed("200,000 signatures, each with a higher priority", () => by_ranks(rising, two))
  if not (by_priority is :chosen(top) and top.signature == 199_999) { panic("the last should win") }

  narrowing = List.filled_by(5000, n => pair(-n, 0))
  chain = timed("5,000 signatures, each narrower than the last", () => by_subtypes(narrowing, two))
  if not (chain is :chosen(winner) and winner.signature == 4999) { panic("the last should win") }

  // Each of the first 2,500 is beaten by just one of the rest.
  pairs = List.filled_by(2500, n => pair(2 * n + 1, -2 * n))
    + List.filled_by(2500, n => pair(2 * n, -2 * n))
  crossed = timed("2,500 rivals that each beat one other", () => by_subtypes(pairs, two))
  if not (crossed is :ambiguous(rivals) and rivals.size == 2500 and rivals[0].signature == 2500) {
    panic("the second half should be the rivals")
  }
}

fn late_difference() {
  count = 200_000
  wide = Signature.new("f", List.filled_by(count, n => required("p{n}", Int(n == count - 1))))
  rest = Signature.new("f", [variadic("rest", 0)])
  arguments = List.filled(count, positional(0))
  resolution =
    timed("200,000 arguments, narrower on the last", () => by_subtypes([wide, rest], arguments))
  if not (resolution is :chosen(winner) and winner.signature == 1) {
    panic("the variadic should win")
  }

  text = timed("asking why", () => {
    answer = overloads.compare(wide, rest, arguments, (_, _) => 0, (a, b) => a <= b)
      else panic("both should fit")
    answer.explain(wide, rest, arguments)
  })

  if text != "f(*rest: 0) beats {wide.describe()} on argument 200000 (0)" {
    panic("the last should be named")
  }
}

fn many_arguments() {
  count = 200_000
  wide = Signature.new("f", List.filled_by(count, n => required("p{n}", n)))
  backward = List.filled_by(count, n => named("p{count - 1 - n}", 0))
  by_name = timed("200,000 named arguments", () => by_ranks([wide], backward))
  if not (by_name is :chosen(only) and only.binding.targets[0] == count - 1) {
    panic("the names should match")
  }

  rest = Signature.new("f", [variadic("rest", 0)])
  unnamed = List.filled(count, positional(0))
  by_position = timed("200,000 positional arguments", () => by_ranks([wide, rest], unnamed))
  if not (by_position is :chosen(winner) and winner.signature == 1) {
    panic("the variadic should win")
  }

  options = Signature.new("f", [named_variadic("options", 0)])
  collected = timed("200,000 collected names", () => by_ranks([options], backward))
  if collected is not :chosen(_) { panic("the names should be collected") }

  only_named = List.filled_by(count, n => defaulted("p{n}", 0, :by_name))
  late_rest = Signature.new("f", only_named + [variadic("rest", 0)])
  skipping = timed("200,000 parameters to skip", () => by_ranks([late_rest], unnamed))
  if skipping is not :chosen(_) { panic("the arguments should be collected") }
}

fn many_reasons() {
  count = 200_000
  signatures = List.filled_by(count, n => pair(n, 0))
  one = [positional(0)]
  no_match = timed("200,000 signatures that don't fit", () => by_ranks(signatures, one))
  text = timed("explaining those", () => no_match.explain(signatures, one))

  lines = text.lines()
  if lines.size != count + 1 { panic("each signature should have a line") }
  for n, line in lines[1..] {
    if line != "  f(a: {n}, b: 0): `b` needs an argument" { panic("each should have its reason") }
  }
}

fn long_names() {
  count = 2_000_000
  name = "é\n\u{1b}".repeat(count)
  shown = "é\\n\\u\{1b\}".repeat(count)
  signatures = [Signature.new(name, [required(name, 0)])]
  arguments = [named(name, 0)]
  chosen = timed("names of 6,000,000 characters", () => by_ranks(signatures, arguments))
  text = timed("escaping those", () => chosen.explain(signatures, arguments))
  if text != "the call ({shown}: 0) means {shown}({shown}: 0)" { panic("each should be escaped") }
}

fn late_refusal() {
  count = 200_000
  parameters = List.filled_by(count, n => required("p{n}", 0)) + [required("p7", 0)]
  refusal = timed("refusing the last of 200,001 parameters", () => {
    _ = Signature.new("f", parameters) catch problem { return problem }
    panic("the signature should be refused")
  })

  if refusal != :duplicate_name("p7", count, 7) { panic("the last should be blamed") }
}

fn many_other_names() {
  count = 200_000
  names = List.filled_by(count, n => "n{n}")
  (one, text) = timed("declaring and describing 200,000 other names, each listed twice", () => {
    signature = Signature.new("f", [required("a", 0, other_names: names + ["a"] + names)])
    description = signature.describe()
    (signature, description)
  })

  if text != "f(a|{names.join("|")}: 0)" { panic("each should be shown once") }

  many =
    Signature.new("f", List.filled_by(count, n => required("p{n}", 0, other_names: [names[n]])))
  backward = names.reversed().map(name => named(name, 0))
  resolution = timed("200,000 arguments by other names", () => by_ranks([one, many], backward))
  if not (resolution is :chosen(winner) and winner.binding.targets[0] == count - 1) {
    panic("the other names should match")
  }
}

fn main() {
  many_signatures()
  many_preferences()
  late_difference()
  many_arguments()
  many_reasons()
  long_names()
  late_refusal()
  many_other_names()
}
