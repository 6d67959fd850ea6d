// Why `align` finds the best steps: its table holds `best`, and no steps do better than that.
part of align

spec data ExactCost { edits: Int, kept: Int }

spec fn is_same(cost: Cost, exact: ExactCost) -> Bool {
  cost.edits == exact.edits and cost.kept == exact.kept
}

spec fn least(a: ExactCost, b: ExactCost) -> ExactCost {
  if a.edits < b.edits or (a.edits == b.edits and a.kept >= b.kept) { a } else { b }
}

spec fn plus(cost: ExactCost, edits: Int, kept: Int) -> ExactCost {
  ExactCost { edits: cost.edits + edits, kept: cost.kept + kept }
}

// The usual recurrence for turning `before[..i]` into `after[..j]`.
spec fn best(before: [Text], after: [Text], i: Int, j: Int) -> ExactCost {
  decreases i + j

  if i <= 0 or j <= 0 or i > before.size or j > after.size {
    return ExactCost { edits: i + j, kept: 0 }
  }

  corner = best(before, after, i - 1, j - 1)
  paired = if before[i - 1] == after[j - 1] { plus(corner, 0, 1) } else { plus(corner, 1, 0) }
  least(paired, plus(least(best(before, after, i - 1, j), best(before, after, i, j - 1)), 1, 0))
}

spec fn is_best_row(row: [Cost], before: [Text], after: [Text], i: Int) -> Bool {
  row.size == after.size + 1
    and every j in 0..row.size { is_same(row[j], best(before, after, i, j)) }
}

spec fn is_no_worse(cost: ExactCost, steps: [Step]) -> Bool {
  cost.edits < edits(steps) or (cost.edits == edits(steps) and cost.kept >= kept(steps))
}

proof fn none_is_better(before: [Text], after: [Text], i: Int, j: Int, steps: [Step]) {
  require 0 <= i <= before.size, 0 <= j <= after.size
  require turns_into(steps, before[..i], after[..j])
  claim is_no_worse(best(before, after, i, j), steps)
  decreases steps.size

  last = steps.last() else return
  earlier = steps[..steps.size - 1]
  match last {
    :keep(_) | :replace(_, _) => none_is_better(before, after, i - 1, j - 1, earlier)
    :insert(_) => none_is_better(before, after, i, j - 1, earlier)
    :delete(_) => none_is_better(before, after, i - 1, j, earlier)
  }
}

proof fn no_change_is_free(before: [Text], after: [Text], i: Int) {
  require 0 <= i <= before.size
  claim if before == after { best(before, after, i, i).edits <= 0 }
  decreases i

  if i > 0 { no_change_is_free(before, after, i - 1) }
}
