// Lines up two versions of a sentence, word by word.
part proofs/align

pub type Step = keep(Text) | replace(Text, Text) | insert(Text) | delete(Text)

// The sentence that some steps start from.
pub spec fn source(steps: [Step]) -> [Text] {
  last = steps.last() else return []
  earlier = source(steps[..steps.size - 1])
  match last {
    :keep(word) | :replace(word, _) | :delete(word) => earlier + [word]
    :insert(_) => earlier
  }
}

// The sentence that some steps end with.
pub spec fn target(steps: [Step]) -> [Text] {
  last = steps.last() else return []
  earlier = target(steps[..steps.size - 1])
  match last {
    :keep(word) | :replace(_, word) | :insert(word) => earlier + [word]
    :delete(_) => earlier
  }
}

pub spec fn turns_into(steps: [Step], before: [Text], after: [Text]) -> Bool {
  source(steps) == before and target(steps) == after
}

pub spec fn edits(steps: [Step]) -> Int { steps.count(step => step is not :keep(_)) }
pub spec fn kept(steps: [Step]) -> Int { steps.count(step => step is :keep(_)) }

// Where a kept word is, in the sentence that the steps start from and in the one they end with.
spec data KeptAt { was: Int, now: Int }

// The steps begin at word `was` of the one sentence, and word `now` of the other.
spec fn kept_places(steps: [Step], was: Int, now: Int) -> [KeptAt] {
  first = steps.first() else return []
  match first {
    :keep(_) => [KeptAt { was, now }] + kept_places(steps[1..], was + 1, now + 1)
    :replace(_, _) => kept_places(steps[1..], was + 1, now + 1)
    :insert(_) => kept_places(steps[1..], was, now + 1)
    :delete(_) => kept_places(steps[1..], was + 1, now)
  }
}

// Reading from the left, the first place where two lists of one size differ is earlier in `a`.
spec fn is_no_later(a: [KeptAt], b: [KeptAt]) -> Bool {
  if a.is_empty() or b.is_empty() { return true }
  if a[0].was != b[0].was { return a[0].was < b[0].was }
  if a[0].now != b[0].now { return a[0].now < b[0].now }
  is_no_later(a[1..], b[1..])
}

// Returns the fewest edits that turn `before` into `after`. Of the ways that tie, it picks one that
// keeps the most words. So "big pickle" becomes "pickle jar" by a deletion and an insertion, and
// not by two replacements, which would take "pickle" from whoever planted it.
pub fn align(before: [Text], after: [Text]) -> List<Step> {
  claim turns_into(result, before, after)
  claim if before == after { edits(result) == 0 }
  claim every other: List<Step> {
    if turns_into(other, before, after) {
      edits(result) <= edits(other)
        and (edits(result) < edits(other) or kept(result) >= kept(other))
    }
  }

  // Of the ways that still tie, each kept word is as early as it can be in `before`, and then in
  // `after`. So of two copies of a word, it's the earlier that stays with whoever planted it.
  claim every other: List<Step> {
    if turns_into(other, before, after)
        and edits(other) == edits(result)
        and kept(other) == kept(result) {
      is_no_later(kept_places(result, 0, 0), kept_places(other, 0, 0))
    }
  }

  proof no_change_is_free(before, after, 0)
  prove every other: List<Step> {
    if turns_into(other, before, after) { is_no_worse(before, after, 0, 0, other) }
  } by {
    none_is_better(before, after, 0, 0, other)
  }

  steps_from(best_costs(before, after), before, after, 0, 0)
}

// What it takes to turn the rest of one sentence into the rest of another. If any word is kept,
// `was` and `now` say where the first one is in each.
data Cost { edits: Int, kept: Int = 0, was: Int = 0, now: Int = 0 }

fn Cost.with_edit(self) -> Cost { Cost { ..self, edits: @edits + 1 } }

// Adds the step that keeps or replaces `before[i]`, to make `after[j]`.
fn Cost.with_pair(self, before: [Text], after: [Text], i: Size, j: Size) -> Cost {
  if before[i] != after[j] { return @with_edit() }
  Cost { edits: @edits, kept: @kept + 1, was: i, now: j }
}

// The fewest edits win, then the most words kept, and then the earliest first one. Two best ways
// that keep the same word first go on alike from there, so there's no need to compare the rest.
fn better(a: Cost, b: Cost) -> Cost {
  // Less is better for all but `kept`, so `a.kept` and `b.kept` change sides.
  if (a.edits, b.kept, a.was, a.now) <= (b.edits, a.kept, b.was, b.now) { a } else { b }
}

// Row i, column j has the best cost of turning `before[i..]` into `after[j..]`.
fn best_costs(before: [Text], after: [Text]) -> List<List<Cost>> {
  claim result.size == before.size + 1
  claim every i in 0..result.size { is_best_row(result[i], before, after, i) }

  var rows = List.filled(before.size + 1, List<Cost>())
  rows[before.size] = List.filled_by(after.size + 1, j => Cost { edits: after.size - j })
  for i in reverse 0..before.size {
    invariant every done in i..rows.size { is_best_row(rows[done], before, after, done) }

    rows[i] = row_above(rows[i + 1], before, after, i)
  }

  rows
}

fn row_above(below: [Cost], before: [Text], after: [Text], i: Size) -> List<Cost> {
  proved require i < before.size and is_best_row(below, before, after, i + 1)
  claim is_best_row(result, before, after, i)

  var row = List.filled(after.size + 1, Cost { edits: before.size - i })
  for j in reverse 0..after.size {
    // Each cell is what the recurrence in `best` says it is.
    invariant every done in j..row.size { is_same(row[done], best(before, after, i, done)) }

    paired = below[j + 1].with_pair(before, after, i, j)
    row[j] = better(paired, better(below[j], row[j + 1]).with_edit())
  }

  row
}

// Returns the best steps that turn `before[i..]` into `after[j..]`. Between two kept words, the
// replacements come first.
// allow(deep-input): it goes one level deeper for each word, and a rumor has at most 60.
fn steps_from(costs: [List<Cost>], before: [Text], after: [Text], i: Size, j: Size) -> List<Step> {
  proved require i <= before.size and j <= after.size and costs.size == before.size + 1
  proved require every row in 0..costs.size { is_best_row(costs[row], before, after, row) }
  claim turns_into(result, before[i..], after[j..])
  claim edits(result) == costs[i][j].edits and kept(result) == costs[i][j].kept
  claim kept_places(result, i, j) == best_places(before, after, i, j)
  claim terminates
  decreases before.size - i + after.size - j

  if i == before.size and j == after.size { return [] }
  if i < before.size
      and j < after.size
      and costs[i][j] == costs[i + 1][j + 1].with_pair(before, after, i, j) {
    (was, now) = (before[i], after[j])
    later = steps_from(costs, before, after, i + 1, j + 1)
    return ahead_of(later, if was == now { :keep(now) } else { :replace(was, now) })
  }

  if i < before.size and costs[i][j] == costs[i + 1][j].with_edit() {
    return ahead_of(steps_from(costs, before, after, i + 1, j), :delete(before[i]))
  }

  ahead_of(steps_from(costs, before, after, i, j + 1), :insert(after[j]))
}

fn ahead_of(take steps: List<Step>, take step: Step) -> List<Step> {
  steps.insert(0, step)
  proof first_step_splits_off(steps)
  steps
}
