// Resolves calls far larger than real ones, checks each answer, and prints how long it took.
import overloads { Argument, Resolution, Signature, named, positional, required, variadic }

// A parameter's type is the rank of any conversion to it.
fn timed(title: Str, signatures: [Signature<Int>], arguments: [Argument<Int>]) -> Resolution {
  start = Clock.monotonic()
  resolution = overloads.resolve(signatures, arguments, (_, wanted) => wanted)
  Console.print("{title}: {(Clock.monotonic() - start).ms()} ms")
  resolution
}

fn pair(a: Int, b: Int) -> Signature<Int> {
  Signature.new("f", [required("a", a), required("b", b)])
}

fn many_signatures() {
  two = [positional(0), positional(0)]
  chain = timed(
    "200,000 signatures, each better than the last",
    List.filled_by(200_000, n => pair(-n, 0)),
    two,
  )
  if not (chain is :chosen(winner) and winner.signature == 199_999) { panic("the last should win") }

  crossed = timed("5,000 rivals with crossed ranks", List.filled_by(5000, n => pair(n, -n)), two)
  if not (crossed is :ambiguous(rivals) and rivals.size == 5000) { panic("all should be tied") }

  same = timed("5,000 identical rivals", List.filled_by(5000, _ => pair(0, 0)), two)
  if not (same is :ambiguous(twins) and twins.size == 5000) { panic("all should be tied") }
}

fn many_arguments() {
  count = 200_000
  wide = Signature.new("f", List.filled_by(count, n => required("p{n}", n)))
  backward = List.filled_by(count, n => named("p{count - 1 - n}", 0))
  by_name = timed("200,000 named arguments", [wide], backward)
  if not (by_name is :chosen(only) and only.binding.targets[0] == count - 1) {
    panic("the names should match")
  }

  rest = Signature.new("f", [variadic("rest", 0)])
  by_position =
    timed("200,000 positional arguments", [wide, rest], List.filled(count, positional(0)))
  if not (by_position is :chosen(winner) and winner.signature == 1) {
    panic("the variadic should win")
  }
}

fn many_reasons() {
  count = 200_000
  signatures = List.filled_by(count, n => pair(n, 0))
  one = [positional(0)]
  no_match = timed("200,000 signatures that don't fit", signatures, one)
  start = Clock.monotonic()
  text = no_match.explain(signatures, one)
  Console.print("explaining those: {(Clock.monotonic() - start).ms()} ms")

  lines = text.lines()
  if lines.size != count + 1 { panic("each signature should have a line") }
  for n, line in lines[1..] {
    if line != "  f(a: {n}, b: 0): `b` needs an argument" { panic("each should have its reason") }
  }
}

fn main() {
  many_signatures()
  many_arguments()
  many_reasons()
}
