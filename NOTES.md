# Notes

## Open questions
None.

## Rules that must always hold
1. The overload that I get ranks at least as well as every other one that fits, on every argument,
   whatever my subtype test answers and whichever tie rules I list.
2. Reordering my declarations never changes the winner, or which rivals are tied.
3. Each of my arguments is used exactly once, and each ordinary parameter gets one argument or its
   own default.
4. No argument goes through a conversion that I forbade, or to a parameter that it didn't mean.
5. I get a winner exactly when one candidate beats all the others directly. Otherwise, if any fit, I
   get two or more rivals: those that nothing beats, and any that none of those beats.
6. If nothing fits, I get a true reason for each signature.
7. A refused signature tells me exactly which parameter is the first at fault.
8. Whatever the names and types contain, an explanation is one line, plus one for each rival or each
   signature that doesn't fit. Apart from the line feeds between those, no text from the package
   holds a character from U+0000 to U+001F or from U+007F to U+009F, or U+2028 or U+2029, or one of
   the twelve direction controls: U+061C, U+200E, U+200F, U+202A to U+202E, and U+2066 to U+2069.
9. When I ask why, I'm told that one wins exactly when it beats the other, and the argument or rule
   that's named is the true one.
10. In any one signature, an argument that's passed by a parameter's other name is bound just as if
    it had used the parameter's own.
11. A candidate is neither better nor worse for the name by which an argument reached it.
12. Whether asking why fails never depends on the order of the two signatures.
13. In the demo, adding `via` to a reminder never changes who is reminded.

## Other rules
- A positional argument after a named one takes the first parameter that's still unfilled, so
  `f(a: 1, 2)` fits `f(a, b)`, and `f(1, a: 2)` gives `a` twice. A language that forbids that order
  has to refuse it in its own parser.
- My subtype test is only asked about the parameters that two candidates give one argument to, where
  its ranks are equal. It's asked both ways round, even if the two types are the same.
- A call fails if my subtype test fails on two candidates, even if a third beats them.
- A priority only separates candidates that are level on every argument, and only if my tie rules
  include it. A described signature doesn't show it.
- A result holds positions, and doesn't carry its own signatures and arguments.
- A signature that doesn't fit gives only its first reason: the leftmost argument with no place, or
  else the first missing parameter, or else the leftmost forbidden conversion.
- Names are compared byte for byte. Parameters that can't be passed by name may share one.
- A variadic parameter can't be passed by name. Its names, like those of a parameter that's only
  positional, are free for another parameter to answer to, or a named variadic one to collect.
- A saved `Parameter` includes its list of other names, even an empty one.
- A call that uses two of one parameter's names gives it twice.
- If several of a parameter's names are taken, the refusal gives the first: its own, and then its
  other names in my order.
- A parameter that gets no argument isn't ranked, so its type plays no part in the choice.
- A signature's name plays no part either, and two identical signatures are ambiguous.
- Rivals are listed in the order of their signatures. With no signatures, the result is no match.
- Explanations and refusals count arguments and parameters from 1.
- A reason calls a parameter by its own name. It gives the number too if that's another's own name,
  but not if it's only among another's other names, or the two only look alike once they're escaped.
  If a missing parameter can only be passed by position, or only by name, it says which.
- The demo refuses a command whose `dollars` or `minutes` is below 0, once it has been chosen, so the
  sign plays no part in the choice. Zero is allowed, even as `-0`, and is repeated as it was typed.
- In the demo, a number has to fit in an Int, or it's just a word. So -2^63 is one, and 2^63 isn't.
- In the demo, a reminder for someone else only says how it'll be sent if it was given `via`.
