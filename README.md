# overloads
Which overload does a call mean? This package matches positional and named arguments to signatures with defaulted and variadic parameters, and picks the best fit or says why none wins. You bring your own representation of types, and a function that ranks each conversion or forbids it.

Add it to your project with `stet add DIR local/overloads`, where DIR is this folder.

```stet
import local/overloads { Signature, defaulted, named, positional, required, variadic }

type Type = int | float | text

// Lower is better, and none forbids the conversion.
fn rank(given: Type, wanted: Type) -> Int? {
  if given == wanted { 0 } else if given == :int and wanted == :float { 1 } else { none }
}

fn main() {
  signatures = [
    Signature.new("show", [required("value", Type.float), defaulted("width", Type.int)]),
    Signature.new("show", [required("value", Type.int), defaulted("width", Type.int)]),
    Signature.new("show", [variadic("parts", Type.text)]),
  ]

  arguments = [positional(Type.int), named("width", Type.int)]
  resolution = overloads.resolve(signatures, arguments, rank)
  match resolution {
    // This prints "overload 1, with ranks [0, 0]".
    :chosen(winner) => Console.print("overload {winner.signature}, with ranks {winner.binding.ranks}")
    :ambiguous(_) | :no_match(_) => Console.print(resolution.explain(signatures, arguments))
  }
}
```

demo/main.stet is a chat bot that routes commands to their handlers. There an argument is the word that was typed, since arguments and parameters needn't use the same representation.

## The interface
| To declare | Write |
|-|-|
| A parameter that needs an argument | `required(name, type)` |
| One that has a default, whose value you keep | `defaulted(name, type)` |
| One that's only positional, or only named | Either of those, with `:by_position` or `:by_name` after the type |
| One that collects the remaining positional arguments | `variadic(name, type)` |
| One that collects the remaining named arguments | `named_variadic(name, type)` |
| A signature | `Signature.new(name, parameters)` |
| An argument | `positional(type)` or `named(name, type)` |

`Signature.new` fails if two parameters answer to one name, or a variadic parameter leaves a later one with no way to get an argument.

`resolve(signatures, arguments, rank)` returns one of three results. They refer to signatures, parameters and arguments by their positions in your lists, from 0.

| Result | What it holds |
|-|-|
| `:chosen(winner)` | The `signature` that won, and its `binding`. That has the `sources` of the parameters (`:argument(i)`, `:default` or `:collected(list)`), and the `targets` and `ranks` of the arguments. |
| `:ambiguous(rivals)` | The same for each of the two or more candidates that nothing beats. |
| `:no_match(misfits)` | A reason for each signature: `:too_many`, `:unknown_name`, `:given_twice`, `:missing` or `:no_conversion`, with the positions at fault. |

`rank` has to give the same answer whenever it's asked about the same pair. It may fail, and then `resolve` fails in the same way. `bind(signature, arguments, rank)` tries just one signature.

If your types can be printed, `resolution.explain(signatures, arguments)` puts a result into words. Give it the lists that you resolved, since with others it may panic.

## The rules
**Binding** goes through the arguments from left to right, without looking at types.
- A named argument goes to the parameter that answers to its name, or else to the named variadic one. A call can't repeat a name or fill an ordinary parameter twice.
- A positional argument goes to the first parameter that accepts one and that no earlier argument filled. A variadic parameter never fills up, so those after it are passed by name.

Each argument is then ranked against its parameter. The signatures that fit are the candidates.

**One candidate beats another** if it ranks at least as well on every argument, and better on one. Ranks are never added up. If they're equal on every argument, the first of these that differs decides:
1. Fewer arguments collected by variadic parameters.
2. Fewer variadic parameters.
3. Fewer defaults used.

The winner has to beat every other candidate.

Binding takes time linear in the arguments and parameters. The number of comparisons is at worst quadratic in the candidates: 5,000 tied rivals take about 0.2 s.

## What's proved
The proofs are checked with Int as the representation of types, for any ranking function that has no side effects. They cover the calls that return a result.
- The winner fits, and beats every other signature that does, so it ranks at least as well on every argument.
- An ambiguous result lists exactly the candidates that nothing beats, and there are at least two. There's no match only if no signature fits.
- Shuffling the signatures changes neither the winner nor the set of tied rivals (proved.stet).
- A binding uses each argument exactly once, and gives each ordinary parameter one argument or a default that it declared.
- A call fits a signature exactly when the binding rules place its arguments, no required parameter is left out and no conversion is forbidden. The binding then has those places, and the ranks that your function gave.

rules.stet defines the terms that those claims use.

## What's only tested
- That each reason for not fitting is the right one, that collected arguments are in the call's order, and which signatures `Signature.new` refuses. tests/model.tests compares these with a plain version, on small signatures and calls in every combination of kinds, and on random larger ones.
- The functions that make parameters and arguments, failures of `rank`, the wording of explanations, and the demo.
- Large inputs: test/large.stet resolves 200,000 signatures, and calls with 200,000 arguments.
