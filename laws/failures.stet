// What happens when a caller's ranking function or subtype test fails.

part of proved

// Stands for whatever a caller's functions fail with.
pub data Failure { code: Int }

// Whether asking why fails never depends on the order of the two signatures. These calls also get
// the claims of `compare` proved for a ranking function and a subtype test that can fail.
pub fn compare_in_both_orders(
  a: Signature<Int>,
  b: Signature<Int>,
  arguments: [Argument<Int>],
  rank: fn(Int, Int) -> Int? fails Failure,
  is_as_narrow: fn(Int, Int) -> Bool fails Failure,
  tie_rules: [TieRule],
) -> (Bool, Bool) {
  claim result.0 == result.1

  var fails_forward = false, fails_backward = false
  _ = compare(a, b, arguments, rank, is_as_narrow, tie_rules) catch _ { fails_forward = true }
  _ = compare(b, a, arguments, rank, is_as_narrow, tie_rules) catch _ { fails_backward = true }
  (fails_forward, fails_backward)
}
