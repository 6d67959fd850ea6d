// Lines up two versions of a sentence, word by word.
part proofs/align

pub type Step = keep(Text) | replace(Text, Text) | insert(Text) | delete(Text)

// The sentence that some steps start from.
pub spec fn source(steps: [Step]) -> [Text] {
  last = steps.last() else return []
  earlier = source(steps[..steps.size - 1])
  match last {
    :keep(word) | :replace(word, _) | :delete(word) => earlier + [word]
    :insert(_) => earlier
  }
}

// The sentence that some steps end with.
pub spec fn target(steps: [Step]) -> [Text] {
  last = steps.last() else return []
  earlier = target(steps[..steps.size - 1])
  match last {
    :keep(word) | :replace(_, word) | :insert(word) => earlier + [word]
    :delete(_) => earlier
  }
}

pub spec fn turns_into(steps: [Step], before: [Text], after: [Text]) -> Bool {
  source(steps) == before and target(steps) == after
}

pub spec fn edits(steps: [Step]) -> Int { steps.count(step => step is not :keep(_)) }
pub spec fn kept(steps: [Step]) -> Int { steps.count(step => step is :keep(_)) }

// Where a kept word is, in the sentence that the steps start from and in the one they end with.
spec data KeptAt { was: Int, now: Int }

// The steps begin at word `was` of the one sentence, and word `now` of the other.
spec fn kept_places(steps: [Step], was: Int, now: Int) -> [KeptAt] {
  first = steps.first() else return []
  match first {
    :keep(_) => [KeptAt { was, now }] + kept_places(steps[1..], was + 1, now + 1)
    :replace(_, _) => kept_places(steps[1..], was + 1, now + 1)
    :insert(_) => kept_places(steps[1..], was, now + 1)
    :delete(_) => kept_places(steps[1..], was + 1, now)
  }
}

// Reading from the left, the first place where two lists of one size differ is earlier in `a`.
spec fn is_no_later(a: [KeptAt], b: [KeptAt]) -> Bool {
  if a.is_empty() or b.is_empty() { return true }
  if a[0].was != b[0].was { return a[0].was < b[0].was }
  if a[0].now != b[0].now { return a[0].now < b[0].now }
  is_no_later(a[1..], b[1..])
}

// Returns the fewest edits that turn `before` into `after`. Of the ways that tie, it picks one that
// keeps the most words. So "big pickle" becomes "pickle jar" by a deletion and an insertion, and
// not by two replacements, which would take "pickle" from whoever planted it.
pub fn align(before: [Text], after: [Text]) -> List<Step> {
  claim turns_into(result, before, after)
  claim if before == after { edits(result) == 0 }
  claim every other: List<Step> {
    if turns_into(other, before, after) {
      edits(result) <= edits(other)
        and (edits(result) < edits(other) or kept(result) >= kept(other))
    }
  }

  // Of the ways that still tie, each kept word is as early as it can be in `before`, and then in
  // `after`. So of two copies of a word, it's the earlier that stays with whoever planted it.
  claim every other: List<Step> {
    if turns_into(other, before, after)
        and edits(other) == edits(result)
        and kept(other) == kept(result) {
      is_no_later(kept_places(result, 0, 0), kept_places(other, 0, 0))
    }
  }

  proof no_change_is_free(before, after, before.size)
  prove every other: List<Step> {
    if turns_into(other, before, after) {
      is_no_worse(best(before, after, before.size, after.size), other)
    }
  } by {
    none_is_better(before, after, before.size, after.size, other)
  }

  trace_back(best_costs(before, after), before, after, before.size, after.size)
}

// What it takes to turn one sentence into another.
data Cost { edits: Int, kept: Int }

fn Cost.after_edit(self) -> Cost { Cost { ..self, edits: @edits + 1 } }
fn Cost.after_keep(self) -> Cost { Cost { ..self, kept: @kept + 1 } }

fn better(a: Cost, b: Cost) -> Cost {
  if a.edits < b.edits or (a.edits == b.edits and a.kept >= b.kept) { a } else { b }
}

// Row i, column j has the best cost of turning `before[..i]` into `after[..j]`.
fn best_costs(before: [Text], after: [Text]) -> List<List<Cost>> {
  claim result.size == before.size + 1
  claim every i in 0..result.size { is_best_row(result[i], before, after, i) }

  var rows: List<List<Cost>> = [List.filled_by(after.size + 1, j => Cost { edits: j, kept: 0 })]
  for i in 0..before.size { rows.push(next_row(rows[i], before, after, i)) }

  rows
}

fn next_row(above: [Cost], before: [Text], after: [Text], i: Size) -> List<Cost> {
  proved require i < before.size and is_best_row(above, before, after, i)
  claim is_best_row(result, before, after, i + 1)

  var row: List<Cost> = [Cost { edits: i + 1, kept: 0 }]
  for j, word in after {
    // Each cell is what the recurrence in `best` says it is.
    invariant every done in 0..row.size { is_same(row[done], best(before, after, i + 1, done)) }

    paired = if before[i] == word { above[j].after_keep() } else { above[j].after_edit() }
    row.push(better(paired, better(above[j + 1], row[j]).after_edit()))
  }

  row
}

// Returns steps that turn `before[..i]` into `after[..j]` at the best cost. It tries a deletion and
// an insertion first, so when a word is doubled or undoubled, the earlier copy is the one that's
// kept.
// allow(deep-input): it goes one level deeper for each word, and a rumor has at most 60.
fn trace_back(costs: [List<Cost>], before: [Text], after: [Text], i: Size, j: Size) -> List<Step> {
  proved require i <= before.size and j <= after.size and costs.size == before.size + 1
  proved require every row in 0..costs.size { is_best_row(costs[row], before, after, row) }
  claim turns_into(result, before[..i], after[..j])
  claim edits(result) == costs[i][j].edits and kept(result) == costs[i][j].kept
  claim terminates
  decreases i + j

  if i == 0 and j == 0 { return [] }
  if i > 0 and costs[i][j] == costs[i - 1][j].after_edit() {
    return then(trace_back(costs, before, after, i - 1, j), :delete(before[i - 1]))
  }

  if j > 0 and costs[i][j] == costs[i][j - 1].after_edit() {
    return then(trace_back(costs, before, after, i, j - 1), :insert(after[j - 1]))
  }

  (was, now) = (before[i - 1], after[j - 1])
  earlier = trace_back(costs, before, after, i - 1, j - 1)
  then(earlier, if was == now { :keep(now) } else { :replace(was, now) })
}

fn then(take steps: List<Step>, take step: Step) -> List<Step> {
  steps.push(step)
  steps
}
