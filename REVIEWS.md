# Reviews

## 2027-01-06, at feb1593: no bug found

**What I tried,** from programs that installed the package with `stet add`:
- 100,000 random calls against a separate model, written from the tickets, README.md and NOTES.md. Every refusal, binding, winner, set of rivals, comparison and explanation agreed, word for word. They had other names, many ties, subtype tests that don't chain, lists of tie rules, the largest and smallest ranks and priorities, and names that are empty, look alike or hold control characters.
- A ranking function and a subtype test that fail with different types, a ranking function with side effects, recursive types, README.md's example, and callers under `must not panic`.
- Doubling the input, up to 1,000,000 other names and named arguments, and 10,000 tied rivals. Time grew as README.md says. The slowest was 10,000 rivals with 20 defaults each, at 7 s under a subtype test.
- The demo, with repeated and empty names, a huge number and a byte that isn't UTF-8.

**For the owner to decide.** I saw each of these. README.md or NOTES.md already names all but the last.
1. A program without other names can stop compiling, though the ticket says that it "compiles as it is". `Parameter { name, wants, kind } = required("a", 1)` ran at 57ecc65, and is now a `fields-left` error. The message says to add `..`.
2. `f(minutes|m, month|m)` is refused with ``parameters 1 and 2 are both named `m` ``. The positions are right, but `m` is neither's own name, and the words don't say that it's an other name.
3. `explain` names the wrong winner, without warning, if the signatures are reordered after the call is resolved. With `f(a: 0)` chosen over `f(a: 1)` and the list reversed, it says `the call (5) means f(a: 1)`. You've kept this as built before.
4. A stranger's U+202E in an argument's name reaches the explanation as it is, where it can reverse how the rest of that line is shown. Your list of characters to escape leaves it out.
5. Whether `compare` fails can depend on the order of its two signatures. If the call doesn't fit `a`, and the ranking function fails on `b`, then `compare(a, b, …)` returns none and `compare(b, a, …)` fails. `resolve` tries every signature.

**Where the documents were off**
- README.md called the usual tie rules proved for a call with no list. The proof passes that list itself. With the default changed to `[]` in a copy, `stet prove` passed, and 12 tests failed.
- README.md's rule on renaming didn't say that it has to hold in every overload. With `f(count|n)` and `f(n)`, the call `(n: …)` is ambiguous and `(count: …)` has a winner, as the ticket wants.
- README.md and NOTES.md speak of printing a `Parameter` yourself. Once the package is installed, interpolating one or an `Argument` is a `not-printable` error, and only `trace` shows it. So that half of NOTES.md's first open question matters less than it reads.

## 2027-01-06, at 9d6164e: no bug found

The code is the same as in the review above, so I looked where that one didn't.

**What I tried,** from programs that installed the package:
- 60,000 calls against Python's own binding of real functions, some by other names. The same calls fit, and each parameter got the same arguments.
- 6,000 calls with a planted winner or planted rivals, among worse candidates of the highest priority. Also all 512 subtype tests on three types, in every order and with three sets of priorities.
- All of those again in JavaScript and WebAssembly builds, which gave the native build's answers byte for byte. Their time grew about linearly up to 400,000 names or signatures.
- Programs written before other names, built against both versions: `required` passed as a function, constant signatures, parameters in a Set, and parameters saved as JSON and as bytes. Resolving is no slower than at 62554c6 or 57ecc65, within this machine's noise.
- Types that are optional, `unique`, NaN or hold 100,000 members, a ranking function that resolves nested calls, 200 tasks that share one list of signatures, and changing a `Signature` from outside, which doesn't compile.
- The demo, with messages that only look like commands.

**For the owner to decide.** I saw each of these. None breaks a stated rule, unless the first does.
1. A program that saves its `Parameter`s is affected by other names, even if it gives none. It compiles, and reads its old data. But its JSON gains `"other_names":[]`, `stet release` refuses it until `stet accept` is run, and its earlier build can't read the bytes that the new one writes. This belongs with NOTES.md's first open question, which doesn't mention saving.
2. The demo can send a reminder to the wrong person. `remind 10 @ann call back via=sms` answers `In 10 minutes I'll tell you by sms: @ann call back`, since only the overload for yourself has `via`. That's the right choice by the rules, but people copy demos. It also answers `pay bakery -4` with `Paid $-4 to bakery`, and refuses `remind 5 read https://x.org/?a=b`, as the link is taken for a named argument.
3. A name with a `|` in it reads as two names. One parameter named `a|b`, called with `(b: 0)`, gives `f(a|b: 0): no parameter can be passed by the name of argument 1 (b: 0)`. README.md does say that different names can look the same.
4. An explanation quotes an argument in full on each line that blames it. One word of 100,000 ESC characters, refused by 500 overloads, gave 300 MB of text in 0.9 s. A bot has to limit what strangers type.
5. The time for tied rivals is multiplied by the number of arguments, as README.md says. 1,000 identical variadic signatures with 1,000 arguments took 0.7 s, and 4,000 with 4,000 took 69 s. I don't think that a real call is so large.
