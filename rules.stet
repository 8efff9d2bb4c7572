// The terms that the claims are written in. None of this is built, and none of it calls the code
// that it judges.

part of overloads

pub spec fn is_ordinary(kind: Kind) -> Bool { kind is :required(_) | :defaulted(_) }

pub spec fn allows_position(kind: Kind) -> Bool {
  kind is :required(:either | :by_position) | :defaulted(:either | :by_position) | :variadic
}

pub spec fn answers_to<Wanted: Owned>(parameter: Parameter<Wanted>, name: Str) -> Bool {
  (parameter.name == name or any other in parameter.other_names { other == name })
    and parameter.kind is :required(:either | :by_name) | :defaulted(:either | :by_name)
}

// Says whether both the parameter at `at` and an earlier one answer to `name`.
pub spec fn is_taken<Wanted: Owned>(parameters: [Parameter<Wanted>], at: Size, name: Str) -> Bool {
  at < parameters.size
    and answers_to(parameters[at], name)
    and any before in 0..at { answers_to(parameters[before], name) }
}

// Says whether the parameter at `at` answers to the same name as an earlier one.
pub spec fn repeats_a_name<Wanted: Owned>(parameters: [Parameter<Wanted>], at: Size) -> Bool {
  at < parameters.size
    and (is_taken(parameters, at, parameters[at].name)
      or any other in parameters[at].other_names { is_taken(parameters, at, other) })
}

// Says whether `name` is the first of that parameter's names that's taken. Its own comes first.
pub spec fn is_first_taken<Wanted: Owned>(
  parameters: [Parameter<Wanted>],
  at: Size,
  name: Str,
) -> Bool {
  if not is_taken(parameters, at, name) { return false }
  if is_taken(parameters, at, parameters[at].name) { return name == parameters[at].name }
  others = parameters[at].other_names
  any place, other in others {
    other == name and every before in 0..place { not is_taken(parameters, at, others[before]) }
  }
}

// Says whether an earlier variadic parameter takes every argument that the one at `at` could get.
pub spec fn is_cut_off<Wanted: Owned>(parameters: [Parameter<Wanted>], at: Size) -> Bool {
  at < parameters.size and match parameters[at].kind {
    :required(:by_position) | :defaulted(:by_position) | :variadic => any before in 0..at {
      parameters[before].kind is :variadic
    }
    :named_variadic => any before in 0..at { parameters[before].kind is :named_variadic }
    else => false
  }
}

// Says whether none of the first `count` parameters is at fault.
pub spec fn is_legal_up_to<Wanted: Owned>(parameters: [Parameter<Wanted>], count: Size) -> Bool {
  every at in 0..count {
    not repeats_a_name(parameters, at) and not is_cut_off(parameters, at)
  }
}

// Says whether an argument with this name, or with none, belongs to the parameter at `target`, when
// the arguments before it went to those in `earlier`.
pub spec fn belongs_to<Wanted: Owned>(
  parameters: [Parameter<Wanted>],
  earlier: [Size],
  name: Text?,
  target: Size,
) -> Bool {
  if target >= parameters.size { return false }
  kind = parameters[target].kind
  if is_ordinary(kind) and earlier.has(target) { return false }

  if name is some(word) {
    answers_to(parameters[target], word)
      or (kind is :named_variadic and every other in parameters { not answers_to(other, word) })
  } else {
    allows_position(kind) and every skipped in 0..target {
      if allows_position(parameters[skipped].kind) {
        is_ordinary(parameters[skipped].kind) and earlier.has(skipped)
      }
    }
  }
}

// Says whether `placed` sends the call's first few arguments to the parameters that they belong to,
// and none of those repeats a name.
pub spec fn starts_placement<Given: Owned, Wanted: Owned>(
  parameters: [Parameter<Wanted>],
  arguments: [Argument<Given>],
  placed: [Size],
) -> Bool {
  placed.size <= arguments.size
    and every at in 0..placed.size {
      belongs_to(parameters, placed[..at], arguments[at].name, placed[at])
    }
    and every at in 0..placed.size {
      every before in 0..at {
        arguments[at].name is none or arguments[before].name != arguments[at].name
      }
    }
}

// Says whether `targets` sends each argument to the parameter that it belongs to, in a call that
// repeats no name and leaves out no required parameter.
pub spec fn is_placement<Given: Owned, Wanted: Owned>(
  parameters: [Parameter<Wanted>],
  arguments: [Argument<Given>],
  targets: [Size],
) -> Bool {
  targets.size == arguments.size
    and starts_placement(parameters, arguments, targets)
    and every at in 0..parameters.size {
      if parameters[at].kind is :required(_) { targets.has(at) }
    }
}

// Says whether `misfit` is true of a call whose first arguments go to `placed`. An argument is only
// at fault if all those before it have a place, and a parameter if all the arguments do. It leaves
// out the ranks, which `bind` has a claim about.
pub spec fn is_reason<Given: Owned, Wanted: Owned>(
  parameters: [Parameter<Wanted>],
  arguments: [Argument<Given>],
  placed: [Size],
  misfit: Misfit,
) -> Bool {
  starts_placement(parameters, arguments, placed) and match misfit {
    :too_many(at) => at == placed.size < arguments.size
      and arguments[at].name is none
      and every p in 0..parameters.size {
        if allows_position(parameters[p].kind) { is_ordinary(parameters[p].kind) and placed.has(p) }
      }
    :unknown_name(at) => at == placed.size < arguments.size
      and arguments[at].name is some(word)
      and every parameter in parameters {
        not answers_to(parameter, word) and parameter.kind is not :named_variadic
      }
    :given_twice(first, second) => second == placed.size
      and first < second < arguments.size
      and placed[first] < parameters.size
      and arguments[second].name is some(word)
      and (arguments[first].name == word or answers_to(parameters[placed[first]], word))
    :missing(at) => placed.size == arguments.size
      and at < parameters.size
      and parameters[at].kind is :required(_)
      and not placed.has(at)
      and every before in 0..at {
        if parameters[before].kind is :required(_) { placed.has(before) }
      }
    :no_conversion(at, target) => is_placement(parameters, arguments, placed)
      and at < placed.size
      and placed[at] == target < parameters.size
  }
}

pub spec fn is_true_of<Given: Owned, Wanted: Owned>(
  misfit: Misfit,
  parameters: [Parameter<Wanted>],
  arguments: [Argument<Given>],
) -> Bool {
  any placed: List<Size> { is_reason(parameters, arguments, placed, misfit) }
}

pub spec fn times_used(source: Source, argument: Int) -> Int {
  match source {
    :argument(only) => if only == argument { 1 } else { 0 }
    :default => 0
    :collected(all) => all.count(each => each == argument)
  }
}

// Says whether each argument appears once in its target's source, and nothing else is in any
// source.
pub spec fn uses_each_once(sources: [Source], targets: [Size]) -> Bool {
  every target in targets { target < sources.size } and every parameter in 0..sources.size {
    every argument: Size {
      times_used(sources[parameter], argument)
        == if argument < targets.size and targets[argument] == parameter { 1 } else { 0 }
    }
  }
}

// Says whether each variadic parameter has its arguments in the call's order.
pub spec fn keeps_call_order(sources: [Source]) -> Bool {
  every source in sources {
    if source is :collected(all) {
      every later in 0..all.size {
        every earlier in 0..later { all[earlier] < all[later] }
      }
    }
  }
}

// Says whether each ordinary parameter has one argument or a default that it declared, and each
// variadic one has a list.
pub spec fn fills_each<Wanted: Owned>(parameters: [Parameter<Wanted>], sources: [Source]) -> Bool {
  sources.size == parameters.size and every at in 0..parameters.size {
    match parameters[at].kind {
      :required(_) => sources[at] is :argument(_)
      :defaulted(_) => sources[at] is :argument(_) | :default
      :variadic | :named_variadic => sources[at] is :collected(_)
    }
  }
}

pub spec fn ranks_no_worse(a: Binding, b: Binding) -> Bool {
  a.ranks.size == b.ranks.size and every at in 0..a.ranks.size { a.ranks[at] <= b.ranks[at] }
}

// How many arguments the variadic parameters collected.
pub spec fn collected_count(sources: [Source]) -> Int {
  sources.sum(source => if source is :collected(all) { all.size } else { 0 })
}

// How many variadic parameters there are, named or not.
pub spec fn variadic_count(sources: [Source]) -> Int {
  sources.count(source => source is :collected(_))
}

// How many defaults were used.
pub spec fn default_count(sources: [Source]) -> Int { sources.count(source => source is :default) }

// Says whether no more arguments are collected than the call has, so that counting them can't
// overflow.
pub spec fn collects_no_extra(sources: [Source], targets: [Size]) -> Bool {
  collected_count(sources) <= targets.size
}

// What a tie rule counts against a candidate, so lower is better.
pub spec fn tie_cost(rule: TieRule, priority: Int, binding: Binding) -> Int {
  match rule {
    :higher_priority => -priority
    :fewer_collected => collected_count(binding.sources)
    :fewer_variadics => variadic_count(binding.sources)
    :fewer_defaults => default_count(binding.sources)
  }
}

// Here and below, `a` and `b` are signatures, and `a_fit` and `b_fit` are how one call fits them.
// Says whether the rule at `at` is the first that separates the two, and prefers `a`.
pub spec fn wins_by_rule<Wanted: Owned>(
  a: Signature<Wanted>,
  a_fit: Binding,
  b: Signature<Wanted>,
  b_fit: Binding,
  rules: [TieRule],
  at: Int,
) -> Bool {
  0 <= at < rules.size
    and tie_cost(rules[at], a.priority, a_fit) < tie_cost(rules[at], b.priority, b_fit)
    and every before in 0..at {
      tie_cost(rules[before], a.priority, a_fit) == tie_cost(rules[before], b.priority, b_fit)
    }
}

pub spec fn wins_tie<Wanted: Owned>(
  a: Signature<Wanted>,
  a_fit: Binding,
  b: Signature<Wanted>,
  b_fit: Binding,
  rules: [TieRule],
) -> Bool {
  any at in 0..rules.size { wins_by_rule(a, a_fit, b, b_fit, rules, at) }
}

// Says whether a binding's positions are in range for a signature.
pub spec fn is_fit_of<Wanted: Owned>(signature: Signature<Wanted>, fit: Binding) -> Bool {
  fit.targets.size == fit.ranks.size
    and collects_no_extra(fit.sources, fit.targets)
    and every target in fit.targets { target < signature.parameters.size }
}

// Says whether `a` is level with `b`, or better, on the argument at `at`. If that holds neither way
// round, they're unrelated there.
pub spec fn is_as_good_on<Wanted: Owned, E>(
  a: Signature<Wanted>,
  a_fit: Binding,
  b: Signature<Wanted>,
  b_fit: Binding,
  is_as_narrow: fn(Wanted, Wanted) -> Bool fails E,
  at: Int,
) -> Bool {
  0
      <= at
      < min(min(a_fit.ranks.size, a_fit.targets.size), min(b_fit.ranks.size, b_fit.targets.size))
    and a_fit.targets[at] < a.parameters.size
    and b_fit.targets[at] < b.parameters.size
    and if a_fit.ranks[at] == b_fit.ranks[at] {
      is_as_narrow(
        a.parameters[a_fit.targets[at]].wants,
        b.parameters[b_fit.targets[at]].wants,
      ) returns true
    } else {
      a_fit.ranks[at] < b_fit.ranks[at]
    }
}

// Says whether `a` is level or better on each of the first `count` arguments.
pub spec fn is_as_good_up_to<Wanted: Owned, E>(
  a: Signature<Wanted>,
  a_fit: Binding,
  b: Signature<Wanted>,
  b_fit: Binding,
  is_as_narrow: fn(Wanted, Wanted) -> Bool fails E,
  count: Int,
) -> Bool {
  every at in 0..count { is_as_good_on(a, a_fit, b, b_fit, is_as_narrow, at) }
}

// Says whether `a` beats `b` when there's no subtype test. It ranks no worse on any argument, and
// ranks better on one or wins the tie.
pub spec fn beats_without_subtypes<Wanted: Owned>(
  a: Signature<Wanted>,
  a_fit: Binding,
  b: Signature<Wanted>,
  b_fit: Binding,
  rules: [TieRule],
) -> Bool {
  ranks_no_worse(a_fit, b_fit)
    and (not ranks_no_worse(b_fit, a_fit) or wins_tie(a, a_fit, b, b_fit, rules))
}

// Says whether `a` beats `b` under a subtype test. It's level or better on every argument, and is
// better on one or wins the tie.
pub spec fn beats_with_subtypes<Wanted: Owned, E>(
  a: Signature<Wanted>,
  a_fit: Binding,
  b: Signature<Wanted>,
  b_fit: Binding,
  is_as_narrow: fn(Wanted, Wanted) -> Bool fails E,
  rules: [TieRule],
) -> Bool {
  a_fit.ranks.size == b_fit.ranks.size
    and is_as_good_up_to(a, a_fit, b, b_fit, is_as_narrow, a_fit.ranks.size)
    and (not is_as_good_up_to(b, b_fit, a, a_fit, is_as_narrow, a_fit.ranks.size)
      or wins_tie(a, a_fit, b, b_fit, rules))
}

// `beats_without_subtypes`, for two candidates that hold positions in `signatures`.
pub spec fn Candidate.beats_without_subtypes<Wanted: Owned>(
  self,
  other: Candidate,
  signatures: [Signature<Wanted>],
  rules: [TieRule],
) -> Bool {
  if @signature >= signatures.size or other.signature >= signatures.size { return false }
  a = signatures[@signature]
  b = signatures[other.signature]
  beats_without_subtypes(a, @binding, b, other.binding, rules)
}

// `beats_with_subtypes`, for two candidates that hold positions in `signatures`.
pub spec fn Candidate.beats_with_subtypes<Wanted: Owned, E>(
  self,
  other: Candidate,
  signatures: [Signature<Wanted>],
  is_as_narrow: fn(Wanted, Wanted) -> Bool fails E,
  rules: [TieRule],
) -> Bool {
  if @signature >= signatures.size or other.signature >= signatures.size { return false }
  a = signatures[@signature]
  b = signatures[other.signature]
  beats_with_subtypes(a, @binding, b, other.binding, is_as_narrow, rules)
}

// The signature at `at` as a candidate, if the call fits it. This takes the word of `bind`, so only
// the claims about choosing use it, and `bind` has claims of its own.
pub spec fn candidate_at<Given: Owned, Wanted: Owned, E>(
  at: Size,
  signatures: [Signature<Wanted>],
  arguments: [Argument<Given>],
  rank: fn(Given, Wanted) -> Int? fails E,
) -> Candidate? {
  if at < signatures.size and bind(signatures[at], arguments, rank) returns :fits(binding) {
    Candidate { signature: at, binding }
  } else {
    none
  }
}

// Says whether some signature that fits the call beats this candidate, when there's no subtype
// test.
pub spec fn Candidate.is_beaten_without_subtypes<Given: Owned, Wanted: Owned, E>(
  self,
  signatures: [Signature<Wanted>],
  arguments: [Argument<Given>],
  rank: fn(Given, Wanted) -> Int? fails E,
  rules: [TieRule],
) -> Bool {
  any at in 0..signatures.size {
    candidate_at(at, signatures, arguments, rank) is some(other)
      and other.beats_without_subtypes(self, signatures, rules)
  }
}

// Says whether some signature that fits the call beats this candidate, under a subtype test.
pub spec fn Candidate.is_beaten_with_subtypes<Given: Owned, Wanted: Owned, E>(
  self,
  signatures: [Signature<Wanted>],
  arguments: [Argument<Given>],
  rank: fn(Given, Wanted) -> Int? fails E,
  is_as_narrow: fn(Wanted, Wanted) -> Bool fails E,
  rules: [TieRule],
) -> Bool {
  any at in 0..signatures.size {
    candidate_at(at, signatures, arguments, rank) is some(other)
      and other.beats_with_subtypes(self, signatures, is_as_narrow, rules)
  }
}

// Says whether the two are unrelated on none of the first `count` arguments.
pub spec fn is_related_up_to<Wanted: Owned, E>(
  a: Signature<Wanted>,
  a_fit: Binding,
  b: Signature<Wanted>,
  b_fit: Binding,
  is_as_narrow: fn(Wanted, Wanted) -> Bool fails E,
  count: Int,
) -> Bool {
  every at in 0..count {
    is_as_good_on(a, a_fit, b, b_fit, is_as_narrow, at)
      or is_as_good_on(b, b_fit, a, a_fit, is_as_narrow, at)
  }
}

// Says whether the ranks are equal on the argument at `at`, and the subtype test fails there, one
// way round or the other.
spec fn test_fails_on<Wanted: Owned, E>(
  a: Signature<Wanted>,
  a_fit: Binding,
  b: Signature<Wanted>,
  b_fit: Binding,
  is_as_narrow: fn(Wanted, Wanted) -> Bool fails E,
  at: Int,
) -> Bool {
  a_target = a_fit.targets.get(at) else return false
  b_target = b_fit.targets.get(at) else return false
  x = a.parameters.get(a_target) else return false
  y = b.parameters.get(b_target) else return false
  a_fit.ranks.get(at) == b_fit.ranks.get(at)
    and not (is_as_narrow(x.wants, y.wants) succeeds and is_as_narrow(y.wants, x.wants) succeeds)
}

// Says whether the subtype test fails on an argument, with the two related on all before it.
pub spec fn meets_failing_test<Wanted: Owned, E>(
  a: Signature<Wanted>,
  a_fit: Binding,
  b: Signature<Wanted>,
  b_fit: Binding,
  is_as_narrow: fn(Wanted, Wanted) -> Bool fails E,
) -> Bool {
  any at in 0..a_fit.ranks.size {
    test_fails_on(a, a_fit, b, b_fit, is_as_narrow, at)
      and is_related_up_to(a, a_fit, b, b_fit, is_as_narrow, at)
  }
}

// Says whether `a` is better on the argument at `at`, and `b` is level or better on all before it.
pub spec fn is_first_gain<Wanted: Owned, E>(
  a: Signature<Wanted>,
  a_fit: Binding,
  b: Signature<Wanted>,
  b_fit: Binding,
  is_as_narrow: fn(Wanted, Wanted) -> Bool fails E,
  at: Int,
) -> Bool {
  is_as_good_on(a, a_fit, b, b_fit, is_as_narrow, at)
    and not is_as_good_on(b, b_fit, a, a_fit, is_as_narrow, at)
    and is_as_good_up_to(b, b_fit, a, a_fit, is_as_narrow, at)
}

// Says whether `answer` is how `a`, the first, compares with `b`, the second.
pub spec fn is_answer<Wanted: Owned, E>(
  answer: Comparison,
  a: Signature<Wanted>,
  a_fit: Binding,
  b: Signature<Wanted>,
  b_fit: Binding,
  is_as_narrow: fn(Wanted, Wanted) -> Bool fails E,
  rules: [TieRule],
) -> Bool {
  count = a_fit.ranks.size
  a_is_as_good = is_as_good_up_to(a, a_fit, b, b_fit, is_as_narrow, count)
  b_is_as_good = is_as_good_up_to(b, b_fit, a, a_fit, is_as_narrow, count)
  match answer {
    :unrelated(at) => at < count
      and is_related_up_to(a, a_fit, b, b_fit, is_as_narrow, at)
      and not is_as_good_on(a, a_fit, b, b_fit, is_as_narrow, at)
      and not is_as_good_on(b, b_fit, a, a_fit, is_as_narrow, at)
    :both_ways(for_a, for_b) => is_related_up_to(a, a_fit, b, b_fit, is_as_narrow, count)
      and is_first_gain(a, a_fit, b, b_fit, is_as_narrow, for_a)
      and is_first_gain(b, b_fit, a, a_fit, is_as_narrow, for_b)
    :wins_on_argument(:first, at) =>
      a_is_as_good and is_first_gain(a, a_fit, b, b_fit, is_as_narrow, at)
    :wins_on_argument(:second, at) =>
      b_is_as_good and is_first_gain(b, b_fit, a, a_fit, is_as_narrow, at)
    :wins_by_rule(:first, rule) => a_is_as_good and b_is_as_good and any at, listed in rules {
      listed == rule and wins_by_rule(a, a_fit, b, b_fit, rules, at)
    }
    :wins_by_rule(:second, rule) => a_is_as_good and b_is_as_good and any at, listed in rules {
      listed == rule and wins_by_rule(b, b_fit, a, a_fit, rules, at)
    }
    :tied => a_is_as_good and b_is_as_good and every rule in rules {
      tie_cost(rule, a.priority, a_fit) == tie_cost(rule, b.priority, b_fit)
    }
  }
}

// Says whether the candidates are for different signatures, in the order that those were given.
pub spec fn is_in_order(candidates: [Candidate]) -> Bool {
  every later in 0..candidates.size {
    every earlier in 0..later { candidates[earlier].signature < candidates[later].signature }
  }
}

// Says whether a character could end a line, command a terminal or change the direction of text.
spec fn is_control(n: Int) -> Bool {
  n <= 0x1f
    or n is 0x7f..=0x9f | 0x2028 | 0x2029
    or n is 0x61c | 0x200e | 0x200f | 0x202a..=0x202e | 0x2066..=0x2069
}

// A text's characters of that kind, in order.
pub spec fn controls_in(text: [u8]) -> List<Int> { utf8_chars(text).filter(n => is_control(n)) }

// Says whether a text has exactly `count` line feeds, and no other such character.
pub spec fn has_only_line_feeds(text: [u8], count: Int) -> Bool {
  controls_in(text).size == count and every n in controls_in(text) { n == 0x0a }
}
