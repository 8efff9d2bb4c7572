# overloads
When several functions share a name, which one does a call mean? This Stet package matches a call's positional and named arguments to signatures with defaulted and variadic parameters. It picks the best fit, or says why none wins. A compiler can resolve method calls with it, and a chat bot can route commands.

The package knows nothing about types. You bring your own representation of them, and a function that ranks the conversion from an argument to a parameter, or forbids it.

Three words come up throughout:
- A **candidate** is a signature that the call fits. The winner is the candidate that beats all the others.
- The **rivals** are the candidates that are left in contention when there's no winner.
- Two candidates are **level** on an argument if each is as good as the other for it.

## A first example
Make a project and add the package to it. DIR is the path of this folder.
```sh
stet new example tool empty
cd example
stet add DIR local/overloads
```
Put this in src/main.stet:
```stet
import local/overloads { Signature, defaulted, named, positional, required }

type Type = int | float | text

// Lower is better, and none forbids the conversion.
fn rank(given: Type, wanted: Type) -> Int? {
  if given == wanted { 0 } else if given == :int and wanted == :float { 1 } else { none }
}

fn main() {
  signatures = [
    Signature.new("scale", [required("size", Type.int), defaulted("by", Type.float)]),
    Signature.new("scale", [required("size", Type.float), defaulted("by", Type.int)]),
  ]

  calls: List<List<overloads.Argument<Type>>> = [
    [positional(Type.int)],
    [positional(Type.int), named("by", Type.int)],
    [positional(Type.text)],
  ]

  for arguments in calls {
    resolution = overloads.resolve(signatures, arguments, rank)
    match resolution {
      :chosen(winner) => Console.print("calling {signatures[winner.signature].describe()}")
      :ambiguous(_) | :no_match(_) => Console.print(resolution.explain(signatures, arguments))
    }
  }
}
```
Then `stet run src/main.stet` prints:
```text
calling scale(size: int, by?: float)
the call (int, by: int) is ambiguous between:
  scale(size: int, by?: float)
  scale(size: float, by?: int)
no overload fits the call (text):
  scale(size: int, by?: float): argument 1 (text) can't be converted to int for `size`
  scale(size: float, by?: int): argument 1 (text) can't be converted to float for `size`
```
The first call fits both signatures, and the exact match wins. In the second, each is better on one argument, so they're rivals. The third has no candidates.

## The demo
demo/main.stet is a chat bot that routes commands to their handlers. Its arguments are just the words that were typed, since arguments and parameters needn't have the same representation. Run it from this folder, with no messages for a sample chat, or with your own:
```sh
stet run demo/main.stet
stet run demo/main.stet -- "remind 5 tea" "pay @ann 4"
```

## How to resolve a call
### 1. Declare the signatures
`Signature.new(name, parameters)` makes one overload from a list of these:

| Parameter | What it gets |
|-|-|
| `required(name, type)` | It has to get one argument. |
| `defaulted(name, type)` | It gets one argument or its default. You keep the default's value, and are told when to use it. |
| `variadic(name, type)` | It collects the remaining positional arguments. |
| `named_variadic(name, type)` | It collects the remaining named arguments. |

The first two are the ordinary parameters. To have one passed in only one way, put `:by_position` or `:by_name` after its type.

An ordinary parameter can have any texts as other names. `required("minutes", Type.int, other_names: ["m", "mins"])` answers to all three, in that signature only. `signature.describe()` shows each once, in your order, as in `minutes|m|mins: int`. Listing a name twice, or the parameter's own, adds nothing. If a parameter can't be passed by name, its other names are ignored and aren't shown.

`Signature.new` fails with a `BadSignature`, which you can print, in two cases. In both, `parameter` is the position of the first one at fault.
- `:duplicate_name(name, parameter, earlier)` means that two parameters answer to one name, whether it's their own or not.
- `:unreachable(name, parameter)` means that a variadic parameter leaves a later one with no way to get an argument.

### 2. Describe the call, and rank its conversions
Make each argument with `positional(type)` or `named(name, type)`, and call `resolve(signatures, arguments, rank)`. To try just one signature, call `bind(signature, arguments, rank)`.

Your `rank` returns an Int, where lower is better, or none to forbid the conversion. It may fail, and then the call fails in the same way.

### 3. Read the result
A result refers to signatures, parameters and arguments by their positions in your lists, counting from 0. It's one of these:
- `:chosen(winner)` holds the `signature` that won, and its `binding`. The binding's `sources` say what each parameter gets, which is `:argument(i)`, `:default` or `:collected(list)`. Its `targets` and `ranks` say where each argument went, and how well it converts.
- `:ambiguous(rivals)` holds the same for each of the two or more rivals, in the signatures' order.
- `:no_match(misfits)` holds a reason for each signature, so it's empty if you gave none. A reason is `:too_many`, `:unknown_name`, `:given_twice`, `:missing` or `:no_conversion`, with the positions at fault.

If your types can be printed, `resolution.explain(signatures, arguments)` puts the result into words. That takes one line, plus one for each rival or each signature that doesn't fit. A reason calls a parameter by its own name, and quotes an argument as it was typed.

## How the winner is chosen
First the arguments are bound from left to right, without looking at their types.
- A named argument goes to the parameter that answers to its name, or else to the named variadic one. A call can't repeat a name, or fill an ordinary parameter twice, even by two different names.
- A positional argument goes to the first parameter that accepts one and that no earlier argument filled. So `f(a: 1, 2)` fits `f(a, b)`, and `f(1, a: 2)` gives `a` twice. A variadic parameter never fills up, so those after it are passed by name.

Each argument is then ranked against its parameter. The call fits if every argument has a place, no required parameter is left out and no conversion is forbidden.

Two candidates are compared one argument at a time, and their ranks are never added up. The lower rank is better, and equal ranks are level unless you give a subtype test. One candidate **beats** another if it's level or better on every argument, and better on at least one.

### Tie rules
If two candidates are level on every argument, the first tie rule that separates them decides which beats the other. By default all four apply, in this order, which is `usual_tie_rules`:
1. `:higher_priority` prefers the signature with the higher priority. That's any Int, and is 0 unless you give one, as in `Signature.new(name, parameters, priority: 2)`.
2. `:fewer_collected` prefers the one whose variadic parameters collect fewer arguments.
3. `:fewer_variadics` prefers the one with fewer variadic parameters.
4. `:fewer_defaults` prefers the one that uses fewer defaults.

A named variadic parameter counts as variadic here. To choose your own rules, end the call with a list such as `tie_rules: [:fewer_defaults, :higher_priority]`. It may be empty, and a repeat adds nothing.

### Subtypes
To have the narrowest overload win, call `resolve_with_subtypes(signatures, arguments, rank, is_as_narrow)`. Your subtype test, `is_as_narrow(a, b)`, says whether the parameter type `a` is at least as narrow as `b`. It may fail, and then the call fails in the same way.

The test is only asked where two candidates' ranks are equal on an argument. It's asked both ways round, about the two parameters that get that argument. If it says yes both ways, they're level. If it says yes one way, the narrower is better. If it says no both ways, they're **unrelated**, and neither candidate beats the other. `always_level` is a test that always says yes, so it gives the same results as having none.

Your test needn't chain: it may put `a` under `b`, and `b` under `c`, without putting `a` under `c`. So the winner has to beat every other candidate directly. If none does, the rivals are the candidates that nothing beats, and any that none of those beats. The second kind only arises if your test doesn't chain.

### Asking why
`compare(first, second, arguments, rank)` says how two signatures compare. If you resolved with a subtype test or tie rules, pass the same ones after `rank`. The test is `always_level` if you leave it out.

It returns none unless the call fits both signatures, and otherwise the first of these answers that applies. A `winner` is `:first` or `:second`, and each position is that of the leftmost such argument.

| Answer | `answer.explain(first, second, arguments)` |
|-|-|
| `:unrelated(argument)` | `f(a: String) and f(a: List) are unrelated on argument 1 (null)` |
| `:both_ways(favors_first, favors_second)` | `argument 1 (int) favors f(a: int, b: long), but argument 2 (int) favors f(a: long, b: int)` |
| `:wins_on_argument(winner, argument)` | `f(a: String) beats f(a: Object) on argument 1 (String)` |
| `:wins_by_rule(winner, rule)` | `f(a: int) beats f(*a: int) by collecting fewer arguments` |
| `:tied` | `f(*a: String) and f(*a: Object) are tied` |

`answer.winner()` gives the one that beats the other, or none.

## How names and types are shown
A name or a type may come from a stranger, so the package escapes them in all the text that it writes.
- A line feed is written as `\n`, a carriage return as `\r` and a tab as `\t`.
- Any other character from U+0000 to U+001F or from U+007F to U+009F is written as in `\u{1b}`. So are U+2028, U+2029 and the twelve that control the direction of text: U+061C, U+200E, U+200F, U+202A to U+202E, and U+2066 to U+2069.
- Everything else is left as it is, including backslashes, markup, Hebrew and Arabic letters, and the joiners U+200C and U+200D.

That's only for display. Names are stored and compared exactly as you gave them, and a `BadSignature` holds the real one.

## Limits
**What's up to you**
- Your ranking function and subtype test have to give the same answer whenever they're asked about the same pair.
- Give `explain` the lists that you resolved or compared. It panics if a position is out of range, but checks nothing else, so with other lists it may name the wrong signatures without warning. Under `must not panic`, your program can call `resolve` but not `explain`.
- If your language forbids a positional argument after a named one, refuse that in your parser.
- A `Parameter` keeps its `other_names` as you gave them. You can leave that field out when you build the record, but a pattern has to list it or end in `..`.

**Text**
- An explanation quotes an argument in full on each line that blames it, so a bot should limit what strangers type.
- Two different names can look the same when they're shown, and a name with a `|` in it reads as two.
- If you print a name yourself, from an `Argument` or a `Parameter`, the package doesn't escape it.
- The demo takes any word with `=` in it for a named argument, even a link.

**Time**
- Binding is linear in the arguments and parameters, however many other names those have.
- The number of comparisons is at worst quadratic in the candidates. With a subtype test it always is, since every two are compared so that their order can't decide whether the call fails. Each comparison is linear in the arguments, the two signatures' parameters and your list of tie rules.
- In test/large.stet, with two arguments, 5,000 rivals with crossed ranks take about 0.1 s. 5,000 identical rivals, or 5,000 candidates under a subtype test, take about 0.2 to 0.4 s.

## What's proved
`stet prove --thorough` proves the following for any priorities, any list of tie rules, and any ranking function and subtype test that have no side effects. The claims about one call stand on their functions, and those about several calls are in laws/.

**The choice**
- There's a winner exactly when one signature fits and beats every other that does. It ranks at least as well on every argument.
- If some fit but none wins, you get two or more rivals, in the signatures' order. They're exactly the candidates that nothing beats, and any that none of those beats. Without a subtype test, nothing beats any rival.
- You get `:no_match` only if no signature fits.
- Shuffling the signatures changes neither the winner nor the set of rivals.
- With the list `usual_tie_rules` and no subtype test, a tie in ranks and priority goes to fewer collected arguments, then fewer variadic parameters, then fewer defaults.

**Asking why**
- Unless it fails, `compare` answers exactly when the call fits both signatures, and says that one wins exactly when it beats the other.
- Its answer is the first that applies, with the leftmost such argument, or the first listed rule that separates the two.
- If `bind` would fail on either signature, `compare` fails in the same way, with the first's failure if both would. Otherwise it only fails if your subtype test does. Whether it fails doesn't depend on the order of the two signatures.

**Bindings**
- A binding uses each argument exactly once, and gives each ordinary parameter one argument or a default that it declared. A variadic parameter has its arguments in the call's order.
- A call fits a signature exactly when the rules above say that it does. The binding then has the places that they give, and the ranks that your function gave.
- In any one signature, replacing other names in a call by the parameters' own gives the same binding, or the same reason for not fitting.
- Renaming parameters and arguments changes neither the winner, the rivals nor the answer from `compare`, so long as each argument still means the same parameter in every overload. If an overload has no parameter that answers to an argument's name, that argument has to keep its name, and stay unanswered there.

**Refusals**
- Each reason for not fitting is true of the call, with the right positions. It's about the leftmost argument with no place, or else the first missing parameter, or else the leftmost forbidden conversion.
- A parameter that answers to a name in the call is never `:missing`, and a signature with a `variadic` parameter never gives `:too_many`.
- `Signature.new` fails in exactly the two cases above. Otherwise it keeps your name, parameters and priority.
- Its refusal gives the position of the first parameter at fault, and the true fault. `:unreachable` has that parameter's own name. `:duplicate_name` has the first of its names that's taken, starting with its own, and the position of the earlier parameter that took it.

**Lines**
- Whatever the names and types contain, an explanation has exactly one line feed for each rival or each signature that doesn't fit, and no other character that's listed above for escaping.
- A single reason, a comparison's words, a described signature and the text of a `BadSignature` have none of those characters at all.

**No panics**
- `resolve`, `resolve_with_subtypes`, `compare`, `bind` and `Signature.new` always finish, and never panic.
- Explaining a resolution, a comparison or one reason always finishes and never panics, when it's given what was resolved or compared.

**Where the proofs stop.** They're checked with Int as the representation of types, and those about lines also with Text. Those about failures use a record that holds an Int as the failure. They say nothing of a call in which memory runs out, or your ranking function or subtype test panics or never returns. If one of those fails, they only say what `compare` does. They don't cover the code that prints your own types. rules.stet defines the terms that the claims use, so they're only as right as it is.

## What's only tested
`stet test --thorough --scripts` runs the tests.
- The words of explanations are compared with a plain version on random calls, to check that they name the right signatures, parameters, other names, arguments and tie rules. How each character is written is tried on every character (tests/explanations.tests).
- Reasons and refusals are read as a user would read them, to check that each points at the right parameter and that its advice works. That's only tried on names that need no escaping (tests/reading.tests).
- Examples show when your functions are asked, that their failures reach you from `bind` and from resolving, and that the signatures' order doesn't decide whether resolving fails (tests/failures.tests).
- Other tests cover the functions that make parameters and arguments, how often `rank` is called, that you get `usual_tie_rules` with priority first if you give no list, and that resolving with `always_level` is the same as with no test.
- The demo is only tested, including that adding `via` never changes who is reminded, and that it refuses negative `dollars` and `minutes`.
- test/caller.sh installs the package in a program under `must not panic`, and checks that it can resolve calls and use their results.
- test/large.stet tries 200,000 signatures, arguments, parameters and other names, 5,000 candidates under a subtype test, and names of 6,000,000 characters. It fails if a case takes over 10 s, as quadratic binding would.

As a check on rules.stet, tests/model.tests compares results, comparisons and refusals with a second statement of the rules, in tests/plain.tests. It tries small signatures and calls in every combination of kinds, and larger ones at random.
