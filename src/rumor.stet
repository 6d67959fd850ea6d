// One rumor on its way down the street: each version of it, and who put each word there. Door 0 is
// its author's, door 1 is the first that it's handed to, and so on.
import ./align { Step, align, edits, source, target, turns_into }

// `steps` lead here from the version before.
pub data Version { words: List<Text>, steps: List<Step> }

// A word, and the door at which it came into the rumor.
pub data Credit { word: Text, door: Size }

// Every command copies its street, so the versions are shared between the copies.
pub type Rumor {
  pub readonly allowance: Size,
  pub readonly versions: List<Frozen<Version>>,
  pub readonly credits: List<Credit>,
}
  claim @versions.size >= 1

  // No door has made more edits than the allowance.
  claim every door in 1..@versions.size {
    turns_into(@versions[door].steps, @versions[door - 1].words, @versions[door].words)
      and edits(@versions[door].steps) <= @allowance
  }

  // A door's steps come from its version and the one before, so showing them gives nothing else
  // away.
  claim every door in 1..@versions.size {
    @versions[door].steps == align(@versions[door - 1].words, @versions[door].words)
  }

  // Each word of the latest version has exactly one credit.
  claim @credits.map(credit => credit.word) == @versions[@versions.size - 1].words

  // Nobody is credited with a word that they didn't say, or that was lost after they said it.
  claim every credit in @credits {
    credit.door < @versions.size
      and every door in credit.door..@versions.size { @versions[door].words.has(credit.word) }
  }

  // Nobody but the author is credited with more words than they could have put in.
  claim every door in 1..@versions.size {
    @credits.count(credit => credit.door == door) <= @allowance
  }

pub data TooManyEdits { steps: List<Step>, allowance: Size }

pub fn Rumor.new(words: [Text], allowance: Size) -> Rumor {
  claim result.versions.size == 1 and result.latest() == words and result.allowance == allowance

  Rumor {
    allowance,
    versions: [Frozen.of(Version { words: copy words, steps: [] })],
    credits: words.map(word => Credit { word, door: 0 }),
  }
}

pub fn Rumor.latest(self) -> [Text] { @versions[@versions.size - 1].words }

// A word that's only moved, or that still has another copy, isn't lost.
pub fn Rumor.lost_at(self, door: Size, word: Str) -> Bool {
  require 1 <= door < @versions.size

  @versions[door - 1].words.has(word) and not @versions[door].words.has(word)
}

pub fn edit_count(steps: [Step]) -> Size { steps.count(step => step is not :keep(_)) }

// Adds the next door's version.
pub fn Rumor.revise(edit self, words: [Text]) fails TooManyEdits {
  // It's refused only if there's no way at all to make it within the allowance.
  claim if fails {
    identical(self, old self) and every steps: List<Step> {
      if turns_into(steps, (old self).latest(), words) { edits(steps) > @allowance }
    }
  }

  claim @allowance == old @allowance
  claim if succeeds {
    @versions
      == old @versions + [Frozen.of(Version { words, steps: align((old self).latest(), words) })]
  }

  claim if succeeds {
    follows(@credits, old @credits, align((old self).latest(), words), old @versions.size)
  }

  // Nobody takes a word just by passing it on.
  claim if words == (old self).latest() { succeeds and @credits == old @credits }

  steps = align(@latest(), words)
  if edit_count(steps) > @allowance { fail TooManyEdits { steps, allowance: @allowance } }
  @credits = carry(@credits, steps, @versions.size)
  @versions.push(Frozen.of(Version { words: copy words, steps }))
}

// Adds the next door's version, with no edits.
pub fn Rumor.pass_on(edit self) {
  claim @versions.size == old @versions.size + 1 and @allowance == old @allowance
  claim @credits == old @credits and @latest() == (old self).latest()
  claim (old @versions).is_prefix_of(@versions)

  @revise(copy @latest()) catch _ { panic("an unchanged rumor fits any allowance") }
}

// A word that's kept has the credit that it had, and a word that's put in is credited to `door`.
pub spec fn follows(now: [Credit], was: [Credit], steps: [Step], door: Int) -> Bool {
  every at in 0..steps.size {
    from = source(steps[..at]).size
    to = target(steps[..at]).size
    match steps[at] {
      :keep(_) => to < now.size and from < was.size and now[to] == was[from]
      :replace(_, _) | :insert(_) => to < now.size and now[to].door == door
      :delete(_) => true
    }
  }
}

// Returns the credits of the version that `steps` lead to.
fn carry(credits: [Credit], steps: [Step], door: Size) -> List<Credit> {
  proved require credits.map(credit => credit.word) == source(steps)
  claim result.map(credit => credit.word) == target(steps)
  claim follows(result, credits, steps, door)
  claim every credit in result { credit.door == door or credits.has(credit) }
  claim every other: Int {
    result.count(credit => credit.door == other)
      <= credits.count(credit => credit.door == other)
        + if other == door { edits(steps) } else { 0 }
  }

  claim if edits(steps) == 0 { result == credits }

  var carried = List<Credit>(), from: Size = 0
  for at, step in steps {
    invariant from == source(steps[..at]).size and from <= credits.size
    invariant every other: Int {
      carried.count(credit => credit.door == other)
        <= credits[..from].count(credit => credit.door == other)
          + if other == door { edits(steps[..at]) } else { 0 }
    }

    invariant if edits(steps[..at]) == 0 { carried == credits[..from] }

    proof source_grows(steps, at + 1)
    match step {
      :keep(_) => carried.push(credits[from])
      :replace(_, word) | :insert(word) => carried.push(Credit { word, door })
      :delete(_) => {}
    }

    if step is not :insert(_) { from += 1 }
  }

  carried
}

proof fn source_grows(steps: [Step], count: Int) {
  require 0 <= count <= steps.size
  claim source(steps[..count]).is_prefix_of(source(steps))
}
