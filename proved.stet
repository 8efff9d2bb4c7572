// Laws about more than one call. This file is only here for its proofs, and users can't import it.
// Each subject has a part in laws/, and the terms below are those that several of them use.
import ./overloads {
  Argument, Binding, Candidate, Comparison, Fit, Misfit, Resolution, Signature, TieRule, answers_to,
  beats_with_subtypes, beats_without_subtypes, bind, candidate_at, collected_count, compare,
  default_count, fills_each, has_only_line_feeds, is_placement, is_reason, is_true_of,
  keeps_call_order, ranks_no_worse, resolve, resolve_with_subtypes, starts_placement,
  uses_each_once, usual_tie_rules, variadic_count,
}

part laws/shuffling, laws/renaming, laws/tie_rules, laws/failures, laws/explaining

// Says whether the signature at `at` is the winner.
pub spec fn has_won(resolution: Resolution, at: Int) -> Bool {
  resolution is :chosen(winner) and winner.signature == at
}

// Says whether the signature at `at` is one of the tied rivals.
pub spec fn is_tied(resolution: Resolution, at: Int) -> Bool {
  resolution is :ambiguous(rivals) and any rival in rivals { rival.signature == at }
}
