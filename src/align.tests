import ./helpers { words }

fn steps(before: Str, after: Str) -> List<Step> { align(words(before), words(after)) }

expect steps("", "").is_empty()
expect steps("a goat", "a goat") == [:keep("a"), :keep("goat")]
expect steps("a goat", "a llama") == [:keep("a"), :replace("goat", "llama")]
expect steps("a goat", "a wet goat") == [:keep("a"), :insert("wet"), :keep("goat")]
expect steps("a wet goat", "a goat") == [:keep("a"), :delete("wet"), :keep("goat")]

// Comparing these place by place would count four replacements.
expect steps("a b c d", "b c d e")
  == [:delete("a"), :keep("b"), :keep("c"), :keep("d"), :insert("e")]

// Two replacements would be as few, but "pickle" has plainly survived.
expect steps("big pickle", "pickle jar") == [:delete("big"), :keep("pickle"), :insert("jar")]

// Keeping "c" would take four edits, and the fewest edits come first.
expect steps("a b c", "c d e") == [:replace("a", "c"), :replace("b", "d"), :replace("c", "e")]

expect steps("very", "very very") == [:keep("very"), :insert("very")]
expect steps("very very", "very") == [:keep("very"), :delete("very")]

// Of two words that are swapped, the one that came first is kept.
expect steps("the big soggy goat", "the soggy big goat")
  == [:keep("the"), :insert("soggy"), :keep("big"), :delete("soggy"), :keep("goat")]

// Every list of steps that turns one sentence into the other.
fn all_ways(before: [Text], after: [Text]) -> List<List<Step>> {
  if before.is_empty() and after.is_empty() { return [[]] }
  var firsts = List<Step>()
  if before is [was, ..] { firsts.push(:delete(was)) }
  if after is [now, ..] { firsts.push(:insert(now)) }
  if before is [was, ..] and after is [now, ..] {
    firsts.push(if was == now { :keep(now) } else { :replace(was, now) })
  }

  firsts.flat_map(first => {
    (used, made) = lengths([first])
    all_ways(before[used..], after[made..]).map(rest => [first] + rest)
  })
}

fn lengths(way: [Step]) -> (Int, Int) {
  (way.count(step => step is not :insert(_)), way.count(step => step is not :delete(_)))
}

// The lowest rank is the best: the fewest edits, the most words kept, and then the earliest.
fn rank(way: [Step]) -> (Int, Int, List<(Int, Int)>) {
  var places = List<(Int, Int)>()
  for at, step in way {
    if step is :keep(_) { places.push(lengths(way[..at])) }
  }

  (way.size - places.size, -places.size, places)
}

// Every sentence of up to four words, out of three.
fn short_sentences() -> List<List<Text>> {
  var found: List<List<Text>> = [[]]
  for size in 0..4 {
    shorter = found.filter(sentence => sentence.size == size)
    for word in words("a b c") { found += shorter.map(sentence => sentence + [word]) }
  }

  found
}

test "of all the ways to revise a short sentence, the one that ranks best is taken" {
  for before in short_sentences() {
    for after in short_sentences() {
      best = all_ways(before, after).map(way => rank(way)).min()
      expect (before, after, some(rank(align(before, after)))) == (before, after, best)
    }
  }
}
