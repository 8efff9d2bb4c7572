# overloads
Which overload does a call mean? This package matches positional and named arguments to signatures with defaulted and variadic parameters, and picks the best fit or says why none wins. You bring your own representation of types, and a function that ranks each conversion or forbids it. You may also bring a subtype test, priorities and your own order of tie rules.

Add it to your project with `stet add DIR local/overloads`, where DIR is this folder.

```stet
import local/overloads { Signature, defaulted, named, positional, required, variadic }

type Type = int | float | text

// Lower is better, and none forbids the conversion.
fn rank(given: Type, wanted: Type) -> Int? {
  if given == wanted { 0 } else if given == :int and wanted == :float { 1 } else { none }
}

fn main() {
  signatures = [
    Signature.new("show", [required("value", Type.float), defaulted("width", Type.int)]),
    Signature.new("show", [required("value", Type.int), defaulted("width", Type.int)]),
    Signature.new("show", [variadic("parts", Type.text)]),
  ]

  arguments = [positional(Type.int), named("width", Type.int)]
  resolution = overloads.resolve(signatures, arguments, rank)
  match resolution {
    // This prints "overload 1, with ranks [0, 0]".
    :chosen(winner) => Console.print("overload {winner.signature}, with ranks {winner.binding.ranks}")
    :ambiguous(_) | :no_match(_) => Console.print(resolution.explain(signatures, arguments))
  }
}
```

demo/main.stet is a chat bot that routes commands to their handlers. There an argument is the word that was typed, since arguments and parameters needn't use the same representation. It takes any word with `=` in it for a named argument, even a link.

## The interface
| To declare | Write |
|-|-|
| A parameter that needs an argument | `required(name, type)` |
| One that has a default, whose value you keep | `defaulted(name, type)` |
| One that's only positional, or only named | Either of those, with `:by_position` or `:by_name` after the type |
| One that answers to other names too | Either of those, ending in a list such as `other_names: ["m", "mins"]` |
| One that collects the remaining positional arguments | `variadic(name, type)` |
| One that collects the remaining named arguments | `named_variadic(name, type)` |
| A signature | `Signature.new(name, parameters)`, or with `priority: 2` after those. A priority is any Int, and 0 unless you give one |
| An argument | `positional(type)` or `named(name, type)` |

`Signature.new` fails if two parameters answer to one name, whether it's their own or not, or a variadic parameter leaves a later one with no way to get an argument. Its `BadSignature` is `:duplicate_name(name, parameter, earlier)` or `:unreachable(name, parameter)`. There `parameter` is the position of the first one at fault, from 0, and `earlier` is that of the one that already answers to the name. For any repeated name, own or other, its text is as in ``parameters 1 and 2 both answer to `m` ``.

`resolve(signatures, arguments, rank)` returns one of three results. They refer to signatures, parameters and arguments by their positions in your lists, from 0.

| Result | What it holds |
|-|-|
| `:chosen(winner)` | The `signature` that won, and its `binding`. That has the `sources` of the parameters (`:argument(i)`, `:default` or `:collected(list)`), and the `targets` and `ranks` of the arguments. |
| `:ambiguous(rivals)` | The same for each of the two or more rivals, in the signatures' order. |
| `:no_match(misfits)` | A reason for each signature: `:too_many`, `:unknown_name`, `:given_twice`, `:missing` or `:no_conversion`, with the positions at fault. |

`rank` has to give the same answer whenever it's asked about the same pair. It may fail, and then `resolve` fails in the same way. `bind(signature, arguments, rank)` tries just one signature.

If your types can be printed, `resolution.explain(signatures, arguments)` puts a result into words. Give it the lists that you resolved, since with others it may be wrong or panic.

An explanation is one line, plus one for each rival or each signature that doesn't fit. Names and types are escaped there, and in a single reason, a comparison's words, `signature.describe()` and the text of a `BadSignature`:
- A line feed is written as `\n`, a carriage return as `\r` and a tab as `\t`.
- Any other character from U+0000 to U+001F or from U+007F to U+009F, and U+2028 and U+2029, is written as in `\u{1b}`.
- So are the twelve that control the direction of text: U+061C, U+200E, U+200F, U+202A to U+202E, and U+2066 to U+2069.
- Everything else is left as it is, including backslashes, markup, Hebrew and Arabic letters, and the joiners U+200C and U+200D. So two different names can look the same.

That's only for display. Names are stored and compared exactly as you gave them, and a `BadSignature` holds the real one. If you print a name yourself, from an `Argument` or a `Parameter`, the package doesn't escape it.

An explanation quotes an argument in full on each line that blames it, so a bot should limit what strangers type.

## Other names
`required("minutes", Type.int, other_names: ["m", "mins"])` answers to all three names, in that signature only. You may list any texts, and as many as you like. Listing one twice, or the parameter's own, adds nothing. On a parameter that can't be passed by name, they're ignored and aren't shown.

A described signature shows each once, in your order, as in `remind(minutes|m|mins: int, named via|v?: text)`. A reason calls a parameter by its own name, and quotes an argument as it was typed. A `|` inside a name is shown as it is, so that name reads as two.

`Parameter` keeps the list as you gave it, in its field `other_names`. You can leave that out when you build the record, but a pattern has to list it or end in `..`.

## Subtypes, tie rules and asking why
| To | Write |
|-|-|
| Have the narrowest overload win | `resolve_with_subtypes(signatures, arguments, rank, is_as_narrow)` |
| Ask how two signatures compare | `compare(first, second, arguments, rank)`, with `is_as_narrow` after `rank` if you have one |
| Choose the tie rules | Any of those calls or `resolve`, ending in a list such as `tie_rules: [:fewer_defaults, :higher_priority]` |

`is_as_narrow(a, b)` says whether the parameter type `a` is at least as narrow as `b`. It has to give the same answer whenever it's asked about the same pair, but it needn't chain. It may fail, and then the call fails in the same way. `resolve_with_subtypes` compares every two candidates, so whether it fails doesn't depend on their order.

Give `compare` the same test and tie rules that you resolved with. If `bind` would fail on either signature, it fails in the same way, with the first's failure if both would. Otherwise it returns none unless the call fits both signatures, and if it does, the first of these that applies. A `winner` is `:first` or `:second`, and each position is that of the leftmost such argument, from 0.

| Answer | `answer.explain(first, second, arguments)` |
|-|-|
| `:unrelated(argument)` | `f(a: String) and f(a: List) are unrelated on argument 1 (null)` |
| `:both_ways(favors_first, favors_second)` | `argument 1 (int) favors f(a: int, b: long), but argument 2 (int) favors f(a: long, b: int)` |
| `:wins_on_argument(winner, argument)` | `f(a: String) beats f(a: Object) on argument 1 (String)` |
| `:wins_by_rule(winner, rule)` | `f(a: int) beats f(*a: int) by collecting fewer arguments` |
| `:tied` | `f(*a: String) and f(*a: Object) are tied` |

`answer.winner()` gives the one that beats the other, or none.

## The rules
**Binding** goes through the arguments from left to right, without looking at types.
- A named argument goes to the parameter that answers to its name, as its own or an other name, or else to the named variadic one. A call can't repeat a name or fill an ordinary parameter twice.
- A positional argument goes to the first parameter that accepts one and that no earlier argument filled. A variadic parameter never fills up, so those after it are passed by name.

Each argument is then ranked against its parameter, whichever name it used. The signatures that fit are the candidates.

**On one argument,** the lower rank is better. Ranks are never added up. Only if they're equal is the subtype test asked, both ways round, about the two parameters that get the argument. Yes both ways is level, yes one way makes the narrower better, and no both ways is unrelated. Without a test, equal ranks are level.

**One candidate beats another** if it's level or better on every argument, and better on one. If they're level on every argument, the first tie rule that separates them decides. Your list may be empty, and a repeat adds nothing. Without a list, these all apply, in this order:
1. `:higher_priority`.
2. `:fewer_collected`: fewer arguments collected by variadic parameters.
3. `:fewer_variadics`: fewer variadic parameters.
4. `:fewer_defaults`: fewer defaults used.

**The winner** has to beat every other candidate directly. If none does, the rivals are the candidates that nothing beats, and any that none of those beats. The second kind can only arise if your test doesn't chain.

Binding takes time linear in the arguments and parameters, however many other names those have. The number of comparisons is at worst quadratic in the candidates, and with a subtype test it always is: 5,000 tied rivals, or 5,000 candidates under a test, take about 0.1 s. Each comparison is linear in the arguments, the two signatures' parameters and your list of tie rules.

## What's proved
The proofs cover any priorities, any list of tie rules, and any ranking function and subtype test that have no side effects. They're checked with Int as the representation of types, and those about lines also with Text, which can hold any character. Those about failures are checked with a record that holds an Int as the failure. "Beats" and the binding rules are as given under "The rules".

**The choice**
- There's a winner exactly when one signature fits and beats every other that does. It ranks at least as well on every argument.
- If some fit but none wins, you get two or more rivals, in the signatures' order. They're exactly the candidates that nothing beats, and any that none of those beats. Without a subtype test, nothing beats any rival.
- You get `:no_match` only if no signature fits.
- Shuffling the signatures changes neither the winner nor the set of rivals (proved.stet).
- With the list `usual_tie_rules` and no subtype test, a tie in ranks and priority goes to fewer collected arguments, then fewer variadic parameters, then fewer defaults (proved.stet). That you get this list when you give none is only tested.

**Asking why**
- Unless it fails, `compare` answers exactly when the call fits both signatures, and says that one wins exactly when it beats the other.
- Its answer is the first that applies, with the leftmost such argument, or the first listed rule that separates the two.
- If `bind` would fail on either signature, `compare` fails in the same way, with the first's failure if both would. Otherwise it only fails if your subtype test does.
- Whether it fails doesn't depend on the order of the two signatures (proved.stet).

**Bindings**
- A binding uses each argument exactly once, and gives each ordinary parameter one argument or a default that it declared. A variadic parameter has its arguments in the call's order.
- A call fits a signature exactly when the binding rules place its arguments, no required parameter is left out and no conversion is forbidden. The binding then has those places, and the ranks that your function gave.

**Other names** (proved.stet)
- In any one signature, replacing other names in a call by the parameters' own gives the same binding, or the same reason for not fitting.
- Renaming parameters and arguments changes neither the winner, the rivals nor the answer from `compare`, so long as each argument still means the same parameter in every overload. If an overload has no parameter that answers to an argument's name, that argument has to keep its name, and stay unanswered there.

**Refusals**
- Each reason for not fitting is true of the call, with the right positions. It's about the leftmost argument with no place, or else the first missing parameter, or else the leftmost forbidden conversion.
- So a parameter that answers to a name in the call is never `:missing`, and a signature with a `variadic` parameter never gives `:too_many`.
- `Signature.new` fails exactly when two parameters answer to one name, or a variadic parameter leaves a later one with no way to get an argument. Otherwise it keeps your name, parameters and priority.
- Its refusal gives the position of the first parameter at fault, and the true fault. `:unreachable` has that parameter's own name. `:duplicate_name` has the first of its names that's taken, and the position of the earlier parameter that took it.

**Lines**
- Whatever the names and types contain, an explanation has exactly one line feed for each rival or each signature that doesn't fit, and no other character that's listed above for escaping.
- A single reason, a comparison's words, a described signature and the text of a `BadSignature` have none of those characters at all.

**No panics**
- `resolve`, `resolve_with_subtypes`, `compare`, `bind` and `Signature.new` always finish, and never panic.
- The same goes for `explain`, of a resolution, a comparison or one reason, when it's given what was resolved or compared (proved.stet). Your program doesn't inherit that proof, so under `must not panic` it can call `resolve` but not `explain`.

**Where the proofs stop.** They say nothing of a call in which memory runs out, or your ranking function or subtype test panics or never returns. If one of those fails, they only say what `compare` does. They don't cover the code that prints your own types, or what an explanation says on its lines. rules.stet defines the terms that the claims use, so they're only as right as it is.

## What's checked at run time
`explain` checks each position against the lists that it's given, and panics if one is out of range. It checks nothing else, so with other lists that are long enough, it blames or names the wrong signatures without warning.

## What's only tested
- What explanations say: that they name every rival, and the right signatures, parameters, arguments and tie rules. tests/explanations.tests compares them with a plain version on random calls, and tests/wording.tests and tests/comparison.tests have examples. tests/reading.tests checks, for names that need no escaping, that a reason points at just one parameter, that a missing one can be passed as it says, and that a refusal's text has the right numbers and is true of the name that it quotes.
- That a described signature shows the right other names, and a reason a parameter's own. tests/explanations.tests has random calls with those, and tests/other_names.tests has examples.
- How each character is written, and that the others are kept. tests/explanations.tests tries every character, and random calls with any text in their names and types. tests/escaping.tests has examples.
- The functions that make parameters and arguments, how often `rank` is called, when the subtype test is asked, that their failures reach you from `bind` and from resolving, and that the signatures' order doesn't decide whether resolving fails.
- The demo, including that adding `via` never changes who is reminded, and that it refuses negative `dollars` and `minutes`.
- That all four tie rules apply if you give no list, with priority first.
- Large inputs: test/large.stet resolves and explains 200,000 signatures, resolves 5,000 under a subtype test, resolves and compares calls with 200,000 arguments, refuses a signature with as many parameters, describes and binds as many other names, and escapes names of 6,000,000 characters. It fails if one takes over 10 s, which quadratic binding would.

As a check on rules.stet, tests/model.tests compares results, comparisons and refusals with a second, plain statement of the rules. It tries small signatures and calls in every combination of kinds, and random larger ones with random priorities, tie rules, subtype tests and other names.
