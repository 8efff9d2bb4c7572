# Notes

## Open questions
- Should a reason give a parameter's number if another's name only looks the same once it's
  escaped? Here it doesn't, since names are compared exactly as given. So if one is `a`, a line feed
  and `b`, and another is `a`, `\`, `n` and `b`, both get the reason "`a\nb` needs an argument".

## Rules that must always hold
1. The overload that I get is at least as good as every other one that fits, on every argument.
2. Reordering my declarations never changes the winner, or which rivals are tied.
3. Each of my arguments is used exactly once, and each ordinary parameter gets one argument or its
   own default.
4. No argument goes through a conversion that I forbade, or to a parameter that it didn't mean.
5. If one overload is the best, I get it. I'm only told that a call is ambiguous if two or more are
   unbeaten, and then I'm told all of those.
6. If nothing fits, I get a true reason for each signature.
7. A refused signature tells me exactly which parameter is the first at fault.
8. Whatever the names and types contain, an explanation is one line, plus one for each rival or each
   signature that doesn't fit. Apart from the line feeds between those, no text from the package
   holds a character from U+0000 to U+001F or from U+007F to U+009F, or U+2028 or U+2029.

## Other rules
- A positional argument after a named one takes the first parameter that's still unfilled, so
  `f(a: 1, 2)` fits `f(a, b)`, and `f(1, a: 2)` gives `a` twice. A language that forbids that order
  has to refuse it in its own parser.
- The tied rivals are the candidates that nothing beats.
- A result holds positions, and doesn't carry its own signatures and arguments.
- A signature that doesn't fit gives only its first reason: the leftmost argument with no place, or
  else the first missing parameter, or else the leftmost forbidden conversion.
- Names are compared byte for byte. Parameters that can't be passed by name may share one.
- A variadic parameter can't be passed by name. Its name, like that of a parameter that's only
  positional, is free for a named variadic parameter to collect.
- A parameter that gets no argument isn't ranked, so its type plays no part in the choice.
- A signature's name plays no part either, and two identical signatures are ambiguous.
- Rivals are listed in the order of their signatures. With no signatures, the result is no match.
- Explanations and refusals count arguments and parameters from 1.
- A reason gives a parameter's number if another has the same name. If a missing parameter can only
  be passed by position, or only by name, it says which.
