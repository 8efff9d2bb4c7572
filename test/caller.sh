#!/bin/sh
# Checks that a program under `must not panic` can install the package and use its results. There the
# package's claims are proved afresh, and can be lost even though they pass in this project.
set -eu

package=$(cd "$(dirname "$0")/.." && pwd)
scratch=$(mktemp -d)
trap 'rm -rf "$scratch"' EXIT

cd "$scratch"
stet new caller tool empty
cd caller
stet add "$package" local/overloads

cat > src/main.stet <<'END'
must not panic

import local/overloads { Argument, Signature, positional, required, resolve, resolve_with_subtypes }

fn rank(given: Int, wanted: Int) -> Int? {
  if given <= wanted { Int(given < wanted) } else { none }
}

fn is_as_narrow(a: Int, b: Int) -> Bool { a <= b }

fn some_priority(signatures: [Signature<Int>], arguments: [Argument<Int>]) -> Int {
  match resolve(signatures, arguments, rank) {
    :chosen(winner) => signatures[winner.signature].priority
    :ambiguous(rivals) => signatures[rivals[1].signature].priority
    :no_match(_) => 0
  }
}

fn first_rank(signatures: [Signature<Int>], arguments: [Argument<Int>]) -> Int {
  :chosen(winner) = resolve_with_subtypes(signatures, arguments, rank, is_as_narrow) else return 0
  if arguments.is_empty() { signatures[winner.signature].priority } else { winner.binding.ranks[0] }
}

fn main() {
  signatures = [Signature.new("f", [required<Int>("a", Env.args().size)])]
  arguments = [positional(0)]
  Console.print("{some_priority(signatures, arguments)} {first_rank(signatures, arguments)}")
}
END

stet prove --thorough
