# Reviews

## 2027-01-06, at feb1593: no bug found

**What I tried,** from programs that installed the package with `stet add`:
- 100,000 random calls against a separate model, written from the tickets, README.md and NOTES.md. Every refusal, binding, winner, set of rivals, comparison and explanation agreed, word for word. They had other names, many ties, subtype tests that don't chain, lists of tie rules, the largest and smallest ranks and priorities, and names that are empty, look alike or hold control characters.
- A ranking function and a subtype test that fail with different types, a ranking function with side effects, recursive types, README.md's example, and callers under `must not panic`.
- Doubling the input, up to 1,000,000 other names and named arguments, and 10,000 tied rivals. Time grew as README.md says. The slowest was 10,000 rivals with 20 defaults each, at 7 s under a subtype test.
- The demo, with repeated and empty names, a huge number and a byte that isn't UTF-8.

**For the owner to decide.** I saw each of these. README.md or NOTES.md already names all but the last.
1. A program without other names can stop compiling, though the ticket says that it "compiles as it is". `Parameter { name, wants, kind } = required("a", 1)` ran at 57ecc65, and is now a `fields-left` error. The message says to add `..`.
2. `f(minutes|m, month|m)` is refused with ``parameters 1 and 2 are both named `m` ``. The positions are right, but `m` is neither's own name, and the words don't say that it's an other name.
3. `explain` names the wrong winner, without warning, if the signatures are reordered after the call is resolved. With `f(a: 0)` chosen over `f(a: 1)` and the list reversed, it says `the call (5) means f(a: 1)`. You've kept this as built before.
4. A stranger's U+202E in an argument's name reaches the explanation as it is, where it can reverse how the rest of that line is shown. Your list of characters to escape leaves it out.
5. Whether `compare` fails can depend on the order of its two signatures. If the call doesn't fit `a`, and the ranking function fails on `b`, then `compare(a, b, …)` returns none and `compare(b, a, …)` fails. `resolve` tries every signature.

**Where the documents were off**
- README.md called the usual tie rules proved for a call with no list. The proof passes that list itself. With the default changed to `[]` in a copy, `stet prove` passed, and 12 tests failed.
- README.md's rule on renaming didn't say that it has to hold in every overload. With `f(count|n)` and `f(n)`, the call `(n: …)` is ambiguous and `(count: …)` has a winner, as the ticket wants.
- README.md and NOTES.md speak of printing a `Parameter` yourself. Once the package is installed, interpolating one or an `Argument` is a `not-printable` error, and only `trace` shows it. So that half of NOTES.md's first open question matters less than it reads.
