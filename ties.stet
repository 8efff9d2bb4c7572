// Separates candidates that are level on every argument.

part of overloads

pub type TieRule =
  | higher_priority
  | fewer_collected  // Fewer arguments are collected by variadic parameters.
  | fewer_variadics  // The signature has fewer variadic parameters.
  | fewer_defaults   // Fewer defaults are used.

pub const usual_tie_rules: List<TieRule> = [
  :higher_priority,
  :fewer_collected,
  :fewer_variadics,
  :fewer_defaults,
]

// One of two signatures that are being compared.
pub type Side = first | second

// What the tie rules count against a binding.
data Looseness {
  collected: Int,  // The arguments that variadic parameters collected.
  variadics: Int,  // The variadic parameters, named or not.
  defaults: Int,   // The defaults that were used.
}

fn looseness(binding: Binding) -> Looseness {
  proved require collects_no_extra(binding.sources, binding.targets)
  claim never panics
  claim result.collected == collected_count(binding.sources)
  claim result.variadics == variadic_count(binding.sources)
  claim result.defaults == default_count(binding.sources)

  var collected = 0, variadics = 0, defaults = 0
  for source in binding.sources {
    match source {
      :argument(_) => {}
      :default => defaults += 1
      :collected(arguments) => {
        collected += arguments.size
        variadics += 1
      }
    }
  }

  Looseness { collected, variadics, defaults }
}

// Returns the first rule that separates two candidates, and the one that it prefers.
inline fn break_tie<Wanted: Owned>(
  a: Signature<Wanted>,
  a_fit: Binding,
  b: Signature<Wanted>,
  b_fit: Binding,
  rules: [TieRule],
) -> (Side, TieRule)? {
  proved require collects_no_extra(a_fit.sources, a_fit.targets)
  proved require collects_no_extra(b_fit.sources, b_fit.targets)
  claim match result {
    some((:first, rule)) => any at, listed in rules {
      listed == rule and wins_by_rule(a, a_fit, b, b_fit, rules, at)
    }
    some((:second, rule)) => any at, listed in rules {
      listed == rule and wins_by_rule(b, b_fit, a, a_fit, rules, at)
    }
    none => every rule in rules {
      tie_cost(rule, a.priority, a_fit) == tie_cost(rule, b.priority, b_fit)
    }
  }

  a_counts = looseness(a_fit)
  b_counts = looseness(b_fit)

  // How far `a` is ahead under each rule. This table is only here for speed: matching on each
  // listed rule instead takes at least 10% more instructions among many ties under a subtype test.
  var leads = [0; TieRule.all.size]
  for rule in TieRule.all {
    leads[Int(rule)] = match rule {
      // Subtracting the priorities could overflow.
      :higher_priority => Int(a.priority > b.priority) - Int(a.priority < b.priority)
      :fewer_collected => b_counts.collected - a_counts.collected
      :fewer_variadics => b_counts.variadics - a_counts.variadics
      :fewer_defaults => b_counts.defaults - a_counts.defaults
    }
  }

  for rule in rules {
    lead = leads[Int(rule)]
    if lead != 0 {
      return (if lead > 0 { :first } else { :second }, rule)
    }
  }

  none
}
