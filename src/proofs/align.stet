// Why `align` finds the best steps: its table holds `best`, and no steps do better than that.
part of align

spec data ExactCost { edits: Int, kept: Int, first: KeptAt }

spec fn is_same(cost: Cost, exact: ExactCost) -> Bool {
  cost.edits == exact.edits
    and cost.kept == exact.kept
    and cost.was == exact.first.was
    and cost.now == exact.first.now
}

spec fn least(a: ExactCost, b: ExactCost) -> ExactCost {
  is_a_first = if a.edits != b.edits {
    a.edits < b.edits
  } else if a.kept != b.kept {
    a.kept > b.kept
  } else {
    a.first.was < b.first.was or (a.first.was == b.first.was and a.first.now <= b.first.now)
  }

  if is_a_first { a } else { b }
}

spec fn edited(cost: ExactCost) -> ExactCost { ExactCost { ..cost, edits: cost.edits + 1 } }

// The usual recurrence for turning `before[i..]` into `after[j..]`.
spec fn best(before: [Text], after: [Text], i: Int, j: Int) -> ExactCost {
  claim result.kept >= 0
  claim if result.kept > 0 {
    i <= result.first.was < before.size and j <= result.first.now < after.size
  }

  decreases before.size - i + after.size - j

  if not (0 <= i < before.size and 0 <= j < after.size) {
    words_left = before.size - i + after.size - j
    return ExactCost { edits: words_left, kept: 0, first: KeptAt { was: 0, now: 0 } }
  }

  corner = best(before, after, i + 1, j + 1)
  paired = if before[i] == after[j] {
    ExactCost { edits: corner.edits, kept: corner.kept + 1, first: KeptAt { was: i, now: j } }
  } else {
    edited(corner)
  }

  least(paired, edited(least(best(before, after, i + 1, j), best(before, after, i, j + 1))))
}

// The words that `best` keeps: its first, and then those that it keeps from there on.
spec fn best_places(before: [Text], after: [Text], i: Int, j: Int) -> [KeptAt] {
  decreases before.size - i

  cost = best(before, after, i, j)
  if cost.kept == 0 { return [] }
  [cost.first] + best_places(before, after, cost.first.was + 1, cost.first.now + 1)
}

spec fn is_best_row(row: [Cost], before: [Text], after: [Text], i: Int) -> Bool {
  row.size == after.size + 1
    and every j in 0..row.size { is_same(row[j], best(before, after, i, j)) }
}

// `best` is no worse than these steps, which turn `before[i..]` into `after[j..]`.
spec fn is_no_worse(before: [Text], after: [Text], i: Int, j: Int, steps: [Step]) -> Bool {
  cost = best(before, after, i, j)
  if cost.edits != edits(steps) { return cost.edits < edits(steps) }
  if cost.kept != kept(steps) { return cost.kept > kept(steps) }
  is_no_later(best_places(before, after, i, j), kept_places(steps, i, j))
}

proof fn none_is_better(before: [Text], after: [Text], i: Int, j: Int, steps: [Step]) {
  require 0 <= i <= before.size, 0 <= j <= after.size
  require turns_into(steps, before[i..], after[j..])
  claim is_no_worse(before, after, i, j, steps)
  decreases steps.size

  first = steps.first() else return
  first_step_splits_off(steps)
  match first {
    :keep(_) | :replace(_, _) => none_is_better(before, after, i + 1, j + 1, steps[1..])
    :insert(_) => none_is_better(before, after, i, j + 1, steps[1..])
    :delete(_) => none_is_better(before, after, i + 1, j, steps[1..])
  }
}

// `source` and `target` are defined from the last step, and `best` works from the first.
proof fn first_step_splits_off(steps: [Step]) {
  require steps.size > 0
  claim source(steps) == match steps[0] {
    :keep(word) | :replace(word, _) | :delete(word) => [word] + source(steps[1..])
    :insert(_) => source(steps[1..])
  }

  claim target(steps) == match steps[0] {
    :keep(word) | :replace(_, word) | :insert(word) => [word] + target(steps[1..])
    :delete(_) => target(steps[1..])
  }

  decreases steps.size

  if steps.size > 1 { first_step_splits_off(steps[..steps.size - 1]) }
}

proof fn no_change_is_free(before: [Text], after: [Text], i: Int) {
  require 0 <= i <= before.size
  claim if before == after { best(before, after, i, i).edits <= 0 }
  decreases before.size - i

  if i < before.size { no_change_is_free(before, after, i + 1) }
}
