# Notes

## Open questions
None.

## Rules that must always hold
1. I get a winner exactly when one candidate beats all the others directly. It ranks at least as well
   as each of them on every argument, whatever my subtype test answers and whichever tie rules I list.
2. If some signatures fit but none wins, I get two or more rivals: those that nothing beats, and any
   that none of those beats. If nothing fits, I get a true reason for each signature.
3. The order of my signatures never changes the winner, which rivals are tied, or whether asking why
   fails.
4. Each of my arguments is used exactly once, for the parameter that it meant, and never through a
   conversion that I forbade. Each ordinary parameter gets one argument or its own default.
5. In any one signature, an argument that's passed by a parameter's other name is bound just as if it
   had used the parameter's own, and the candidate is neither better nor worse for it.
6. When I ask why, I'm told that one wins exactly when it beats the other, and the argument or rule
   that's named is the true one.
7. A refused signature tells me exactly which parameter is the first at fault.
8. Whatever the names and types contain, an explanation is one line, plus one for each rival or each
   signature that doesn't fit. Apart from the line feeds between those, no text from the package
   holds a character from U+0000 to U+001F or from U+007F to U+009F, or U+2028 or U+2029, or one of
   the twelve direction controls: U+061C, U+200E, U+200F, U+202A to U+202E, and U+2066 to U+2069.
9. In the demo, adding `via` to a reminder never changes who is reminded.

## Other rules

### Names
- Names are compared byte for byte.
- A variadic parameter can't be passed by name. Its names, like those of a parameter that's only
  positional, are free for any other parameter to have, or for a named variadic one to collect.
- A saved `Parameter` includes its list of other names, even an empty one.

### When my functions are asked
- Signatures are ranked in my order, and all before my subtype test is asked. I get the first failure.
- A signature is only ranked once every argument and required parameter has its place. Ranking then
  stops at the leftmost argument that's forbidden.
- My subtype test is asked about two candidates from the leftmost argument on, even where their types
  are the same. It isn't asked past an argument on which they're unrelated, but it's still asked past
  two that pull both ways.
- A call fails if my subtype test fails on two candidates, even if a third beats them.

### The choice
- A signature's name plays no part in the choice, and nor does the type of a parameter that gets no
  argument. Two identical signatures are ambiguous.

### Words
- Explanations and refusals count arguments and parameters from 1.
- A described signature doesn't show its priority.
- A reason gives a parameter's number too if its own name is another's own name, but not if it's only
  among another's other names, or the two only look alike once they're escaped.
- If a missing parameter can only be passed by position, or only by name, its reason says which.

### The demo
- It refuses a command whose `dollars` or `minutes` is below 0, once it has been chosen, so the sign
  plays no part in the choice. Zero is allowed, even as `-0`, and is repeated as it was typed.
- A number has to fit in an Int, or it's just a word. So -2^63 is one, and 2^63 isn't.
- A named argument's name ends at the word's first `=`.
- A reminder for someone else only says how it'll be sent if it was given `via`.
