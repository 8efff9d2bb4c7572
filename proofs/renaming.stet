// Lemmas for the laws about names.

part of proved

// Placing a call's first few arguments leaves no choice.
proof fn placements_agree(
  signature: Signature<Int>,
  call: [Argument<Int>],
  x: [Size],
  y: [Size],
  count: Size,
) {
  require starts_placement(signature.parameters, call, x)
  require starts_placement(signature.parameters, call, y)
  require count <= x.size, count <= y.size
  claim x[..count] == y[..count]

  if count > 0 { placements_agree(signature, call, x, y, count - 1) }
}

proof fn renaming_keeps_placement(
  a: Signature<Int>,
  a_call: [Argument<Int>],
  b: Signature<Int>,
  b_call: [Argument<Int>],
  placed: [Size],
) {
  require is_renaming(a, a_call, b, b_call), starts_placement(a.parameters, a_call, placed)
  claim starts_placement(b.parameters, b_call, placed)
}

proof fn renaming_keeps_placements(
  a: Signature<Int>,
  a_call: [Argument<Int>],
  b: Signature<Int>,
  b_call: [Argument<Int>],
) {
  require is_renaming(a, a_call, b, b_call)
  claim every targets: List<Size> {
    if is_placement(a.parameters, a_call, targets) { is_placement(b.parameters, b_call, targets) }
  }
}

proof fn renaming_keeps_reason(
  a: Signature<Int>,
  a_call: [Argument<Int>],
  b: Signature<Int>,
  b_call: [Argument<Int>],
  misfit: Misfit,
) {
  require is_renaming(a, a_call, b, b_call), is_true_of(misfit, a.parameters, a_call)
  claim is_true_of(misfit, b.parameters, b_call)

  prove every placed: List<Size> {
    if is_reason(a.parameters, a_call, placed, misfit) {
      is_reason(b.parameters, b_call, placed, misfit)
    }
  } by {
    renaming_keeps_placement(a, a_call, b, b_call, placed)
  }
}

// Only one reason is true of a call, unless it's the ranks that decide.
proof fn reasons_agree(signature: Signature<Int>, call: [Argument<Int>], x: Misfit, y: Misfit) {
  require is_true_of(x, signature.parameters, call), is_true_of(y, signature.parameters, call)
  claim x == y or (x is :no_conversion(_, _) and y is :no_conversion(_, _))

  prove every for_x: List<Size> {
    every for_y: List<Size> {
      if is_reason(signature.parameters, call, for_x, x)
          and is_reason(signature.parameters, call, for_y, y) {
        x == y or (x is :no_conversion(_, _) and y is :no_conversion(_, _))
      }
    }
  } by {
    placements_agree(signature, call, for_x, for_y, min(for_x.size, for_y.size))
  }
}

proof fn targets_settle_sources(a: Signature<Int>, b: Signature<Int>, x: Binding, y: Binding) {
  require x.targets == y.targets, a.parameters.size == b.parameters.size
  require every p in 0..a.parameters.size { a.parameters[p].kind == b.parameters[p].kind }
  require uses_each_once(x.sources, x.targets), uses_each_once(y.sources, y.targets)
  require fills_each(a.parameters, x.sources), fills_each(b.parameters, y.sources)
  require keeps_call_order(x.sources), keeps_call_order(y.sources)
  claim x.sources == y.sources

  prove every p in 0..x.sources.size { x.sources[p] == y.sources[p] } by {
    if x.sources[p] is :collected(these) and y.sources[p] is :collected(those) {
      same_members_sorted(these, those, (i, j) => i < j)
    }
  }
}
