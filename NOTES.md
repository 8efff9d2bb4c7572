# Notes

## Open questions
- Should a call fail if my subtype test fails on two candidates that a third beats anyway? Here it
  does. Every two candidates are compared, since otherwise the order of my declarations would
  decide whether I get the winner or the failure.
- What should I get if I ask why about a signature that the call doesn't fit? Here it's none, and
  `bind` gives the reason.

## Rules that must always hold
1. The overload that I get ranks at least as well as every other one that fits, on every argument,
   whatever my subtype test answers and whichever tie rules I list.
2. Reordering my declarations never changes the winner, or which rivals are tied.
3. Each of my arguments is used exactly once, and each ordinary parameter gets one argument or its
   own default.
4. No argument goes through a conversion that I forbade, or to a parameter that it didn't mean.
5. I get a winner exactly when one candidate beats all the others directly. Otherwise, if any fit, I
   get two or more rivals: those that nothing beats, and any that none of those beats.
6. If nothing fits, I get a true reason for each signature.
7. A refused signature tells me exactly which parameter is the first at fault.
8. Whatever the names and types contain, an explanation is one line, plus one for each rival or each
   signature that doesn't fit. Apart from the line feeds between those, no text from the package
   holds a character from U+0000 to U+001F or from U+007F to U+009F, or U+2028 or U+2029.
9. When I ask why, I'm told that one wins exactly when it beats the other, and the argument or rule
   that's named is the true one.

## Other rules
- A positional argument after a named one takes the first parameter that's still unfilled, so
  `f(a: 1, 2)` fits `f(a, b)`, and `f(1, a: 2)` gives `a` twice. A language that forbids that order
  has to refuse it in its own parser.
- My subtype test is only asked about the parameters that two candidates give one argument to, where
  its ranks are equal. It's asked both ways round, even if the two types are the same.
- A priority only separates candidates that are level on every argument, and only if my tie rules
  include it. A described signature doesn't show it.
- A result holds positions, and doesn't carry its own signatures and arguments.
- A signature that doesn't fit gives only its first reason: the leftmost argument with no place, or
  else the first missing parameter, or else the leftmost forbidden conversion.
- Names are compared byte for byte. Parameters that can't be passed by name may share one.
- A variadic parameter can't be passed by name. Its name, like that of a parameter that's only
  positional, is free for a named variadic parameter to collect.
- A parameter that gets no argument isn't ranked, so its type plays no part in the choice.
- A signature's name plays no part either, and two identical signatures are ambiguous.
- Rivals are listed in the order of their signatures. With no signatures, the result is no match.
- Explanations and refusals count arguments and parameters from 1.
- A reason gives a parameter's number if another has the same name, but not if the two only look
  alike once they're escaped. If a missing parameter can only be passed by position, or only by
  name, it says which.
