// Resolves calls far larger than real ones, and checks each answer and how long it took.
import overloads {
  Argument, Resolution, Signature, defaulted, named, named_variadic, positional, required, variadic,
}

// Each case takes a fraction of a second. Work that's quadratic in 200,000 takes far longer than
// this, which still leaves room for a slow machine.
const time_limit = 10s

fn check_time(title: Str, start: MonotonicTime) {
  taken = Clock.monotonic() - start
  Console.print("{title}: {taken.ms()} ms")
  if taken > time_limit { panic("that took too long") }
}

// A parameter's type is the rank of any conversion to it.
fn timed(title: Str, signatures: [Signature<Int>], arguments: [Argument<Int>]) -> Resolution {
  start = Clock.monotonic()
  resolution = overloads.resolve(signatures, arguments, (_, wanted) => wanted)
  check_time(title, start)
  resolution
}

fn pair(a: Int, b: Int) -> Signature<Int> {
  Signature.new("f", [required("a", a), required("b", b)])
}

fn many_signatures() {
  two = [positional(0), positional(0)]
  chain = timed(
    "200,000 signatures, each better than the last",
    List.filled_by(200_000, n => pair(-n, 0)),
    two,
  )
  if not (chain is :chosen(winner) and winner.signature == 199_999) { panic("the last should win") }

  crossed = timed("5,000 rivals with crossed ranks", List.filled_by(5000, n => pair(n, -n)), two)
  if not (crossed is :ambiguous(rivals) and rivals.size == 5000) { panic("all should be tied") }

  same = timed("5,000 identical rivals", List.filled_by(5000, _ => pair(0, 0)), two)
  if not (same is :ambiguous(twins) and twins.size == 5000) { panic("all should be tied") }
}

// A lower type is narrower, and every rank is 0.
fn timed_with_subtypes(
  title: Str,
  signatures: [Signature<Int>],
  arguments: [Argument<Int>],
) -> Resolution {
  start = Clock.monotonic()
  resolution = overloads.resolve_with_subtypes(signatures, arguments, (_, _) => 0, (a, b) => a <= b)
  check_time(title, start)
  resolution
}

fn many_preferences() {
  two = [positional(0), positional(0)]
  rising = List.filled_by(200_000, n => Signature.new("f", [variadic("rest", 0)], priority: n))
  by_priority = timed("200,000 signatures, each with a higher priority", rising, two)
  if not (by_priority is :chosen(top) and top.signature == 199_999) { panic("the last should win") }

  chain = timed_with_subtypes(
    "5,000 signatures, each narrower than the last",
    List.filled_by(5000, n => pair(-n, 0)),
    two,
  )
  if not (chain is :chosen(winner) and winner.signature == 4999) { panic("the last should win") }

  // Each of the first 2,500 is beaten by just one of the rest.
  pairs = List.filled_by(2500, n => pair(2 * n + 1, -2 * n))
    + List.filled_by(2500, n => pair(2 * n, -2 * n))
  crossed = timed_with_subtypes("2,500 rivals that each beat one other", pairs, two)
  if not (crossed is :ambiguous(rivals) and rivals.size == 2500 and rivals[0].signature == 2500) {
    panic("the second half should be the rivals")
  }
}

fn late_difference() {
  count = 200_000
  wide = Signature.new("f", List.filled_by(count, n => required("p{n}", Int(n == count - 1))))
  rest = Signature.new("f", [variadic("rest", 0)])
  arguments = List.filled(count, positional(0))
  resolution =
    timed_with_subtypes("200,000 arguments, narrower on the last", [wide, rest], arguments)
  if not (resolution is :chosen(winner) and winner.signature == 1) {
    panic("the variadic should win")
  }

  start = Clock.monotonic()
  answer = overloads.compare(wide, rest, arguments, (_, _) => 0, (a, b) => a <= b)
    else panic("both should fit")
  text = answer.explain(wide, rest, arguments)
  check_time("asking why", start)
  if text != "f(*rest: 0) beats {wide.describe()} on argument 200000 (0)" {
    panic("the last should be named")
  }
}

fn many_arguments() {
  count = 200_000
  wide = Signature.new("f", List.filled_by(count, n => required("p{n}", n)))
  backward = List.filled_by(count, n => named("p{count - 1 - n}", 0))
  by_name = timed("200,000 named arguments", [wide], backward)
  if not (by_name is :chosen(only) and only.binding.targets[0] == count - 1) {
    panic("the names should match")
  }

  rest = Signature.new("f", [variadic("rest", 0)])
  by_position =
    timed("200,000 positional arguments", [wide, rest], List.filled(count, positional(0)))
  if not (by_position is :chosen(winner) and winner.signature == 1) {
    panic("the variadic should win")
  }

  options = Signature.new("f", [named_variadic("options", 0)])
  collected = timed("200,000 collected names", [options], backward)
  if collected is not :chosen(_) { panic("the names should be collected") }

  only_named = List.filled_by(count, n => defaulted("p{n}", 0, :by_name))
  late_rest = Signature.new("f", only_named + [variadic("rest", 0)])
  skipping = timed("200,000 parameters to skip", [late_rest], List.filled(count, positional(0)))
  if skipping is not :chosen(_) { panic("the arguments should be collected") }
}

fn many_reasons() {
  count = 200_000
  signatures = List.filled_by(count, n => pair(n, 0))
  one = [positional(0)]
  no_match = timed("200,000 signatures that don't fit", signatures, one)
  start = Clock.monotonic()
  text = no_match.explain(signatures, one)
  check_time("explaining those", start)

  lines = text.lines()
  if lines.size != count + 1 { panic("each signature should have a line") }
  for n, line in lines[1..] {
    if line != "  f(a: {n}, b: 0): `b` needs an argument" { panic("each should have its reason") }
  }
}

fn long_names() {
  count = 2_000_000
  name = "é\n\u{1b}".repeat(count)
  shown = "é\\n\\u\{1b\}".repeat(count)
  signatures = [Signature.new(name, [required(name, 0)])]
  arguments = [named(name, 0)]
  chosen = timed("names of 6,000,000 characters", signatures, arguments)
  start = Clock.monotonic()
  text = chosen.explain(signatures, arguments)
  check_time("escaping those", start)
  if text != "the call ({shown}: 0) means {shown}({shown}: 0)" { panic("each should be escaped") }
}

fn late_refusal() {
  count = 200_000
  parameters = List.filled_by(count, n => required("p{n}", 0)) + [required("p7", 0)]
  start = Clock.monotonic()
  _ = Signature.new("f", parameters) catch problem {
    check_time("refusing the last of 200,001 parameters", start)
    if problem != :duplicate_name("p7", count, 7) { panic("the last should be blamed") }
    return
  }

  panic("the signature should be refused")
}

fn many_other_names() {
  count = 200_000
  names = List.filled_by(count, n => "n{n}")
  start = Clock.monotonic()
  one = Signature.new("f", [required("a", 0, other_names: names + ["a"] + names)])
  text = one.describe()
  check_time("declaring and describing 200,000 other names, each listed twice", start)
  if text != "f(a|{names.join("|")}: 0)" { panic("each should be shown once") }

  many =
    Signature.new("f", List.filled_by(count, n => required("p{n}", 0, other_names: [names[n]])))
  backward = names.reversed().map(name => named(name, 0))
  resolution = timed("200,000 arguments by other names", [one, many], backward)
  if not (resolution is :chosen(winner) and winner.binding.targets[0] == count - 1) {
    panic("the other names should match")
  }
}

fn main() {
  many_signatures()
  many_preferences()
  late_difference()
  many_arguments()
  many_reasons()
  long_names()
  late_refusal()
  many_other_names()
}
