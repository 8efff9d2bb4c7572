// Separates candidates that are level on every argument.

part of overloads

pub type TieRule =
  | higher_priority
  | fewer_collected  // Fewer arguments are collected by variadic parameters.
  | fewer_variadics  // The signature has fewer variadic parameters.
  | fewer_defaults   // Fewer defaults are used.

pub const usual_tie_rules: List<TieRule> = [
  :higher_priority,
  :fewer_collected,
  :fewer_variadics,
  :fewer_defaults,
]

// One of two signatures that are being compared.
pub type Side = first | second

// Counts the arguments that were collected, the variadic parameters and the defaults that were
// used.
fn looseness(binding: Binding) -> (Int, Int, Int) {
  proved require collects_no_extra(binding.sources, binding.targets)
  claim never panics
  claim result == tie_breakers(binding.sources)

  var collected = 0, variadics = 0, defaults = 0
  for source in binding.sources {
    match source {
      :argument(_) => {}
      :default => defaults += 1
      :collected(arguments) => {
        collected += arguments.size
        variadics += 1
      }
    }
  }

  (collected, variadics, defaults)
}

// Returns the first rule that separates two candidates, and the one that it prefers.
inline fn break_tie<Wanted: Owned>(
  a: Signature<Wanted>,
  a_fit: Binding,
  b: Signature<Wanted>,
  b_fit: Binding,
  rules: [TieRule],
) -> (Side, TieRule)? {
  proved require collects_no_extra(a_fit.sources, a_fit.targets)
  proved require collects_no_extra(b_fit.sources, b_fit.targets)
  claim match result {
    some((:first, rule)) => any at, listed in rules {
      listed == rule and wins_by_rule(a, a_fit, b, b_fit, rules, at)
    }
    some((:second, rule)) => any at, listed in rules {
      listed == rule and wins_by_rule(b, b_fit, a, a_fit, rules, at)
    }
    none => every rule in rules {
      tie_cost(rule, a.priority, a_fit) == tie_cost(rule, b.priority, b_fit)
    }
  }

  a_counts = looseness(a_fit)
  b_counts = looseness(b_fit)

  // How far `a` is ahead under each rule, in the order of TieRule's cases. Priorities aren't
  // subtracted, since that could overflow.
  leads = [
    Int(a.priority > b.priority) - Int(a.priority < b.priority),
    b_counts.0 - a_counts.0,
    b_counts.1 - a_counts.1,
    b_counts.2 - a_counts.2,
  ]

  for rule in rules {
    lead = leads[Int(rule)]
    if lead != 0 {
      return (if lead > 0 { :first } else { :second }, rule)
    }
  }

  none
}
