// A rumor's history and credits, the verdicts on the guesses, and the scores.
part of screens

fn reveal_blocks(story: Story, scores: [Int], names: [Text]) -> List<Block> {
  var blocks: List<Block> = [
    :title("The truth about {names[story.author]}'s rumor ({story.author + 1} of {names.size})"),
    :rows(history(story, names)),
    :fact("Who gets the credit:"),
    :rows(credits(story.tally.survivors, names)),
  ]

  if story.tally.verdicts.is_empty() {
    blocks.push(:fact("Nobody guessed."))
  } else {
    blocks.push(:fact("Guesses:"))
    blocks.push(:rows(verdicts(story.tally.verdicts, names)))
  }

  totals = ranked(scores).map(player => "{names[player]} {scores[player]}")
  blocks.push(:fact("Scores: {totals.join(", ")}"))
  blocks.push(:prompt("When you've read it, type: done"))
  blocks
}

fn history(story: Story, names: [Text]) -> List<List<Text>> {
  var rows = List<List<Text>>()
  for door, version in story.versions {
    telling = if door == 0 {
      version.words.join(" ")
    } else if edit_count(version.steps) == 0 {
      "(passed it on)"
    } else {
      marked_up(version.steps)
    }

    rows.push([names[story.tellers[door]], telling])
  }

  rows
}

// The final rumor, read downward. A run of the author's own words shares one row.
fn credits(survivors: [Survivor], names: [Text]) -> List<List<Text>> {
  var rows = List<List<Text>>()
  for run in survivors.chunks_by(survivor => survivor.origin is :opening) {
    if run[0].origin is :opening {
      rows.push([names[run[0].player], "", run.map(survivor => survivor.word).join(" ")])
      continue
    }

    for survivor in run {
      remarked = survivor.word + remark(survivor, names)
      rows.push([names[survivor.player], "+{survivor.points()}", remarked])
    }
  }

  rows
}

fn remark(survivor: Survivor, names: [Text]) -> Text {
  if not survivor.catchers.is_empty() {
    secret = if survivor.origin is :secret(_) { "a secret word, " } else { "" }
    return "  ({secret}caught by {survivor.catchers.map(player => names[player]).join(", ")}!)"
  }

  match survivor.origin {
    :opening | :added => ""
    :secret(0) => "  (a secret word!)"
    :secret(doors) => "  (a secret word, and it got past {doors.with_noun("door", "doors")}!)"
  }
}

fn verdicts(all: [Verdict], names: [Text]) -> List<List<Text>> {
  all.map(Verdict { guess, is_right } => [
    names[guess.guesser],
    if is_right { "+{points_for_guess}" } else { "" },
    "{if is_right { "rightly" } else { "wrongly" }} suspected {names[guess.suspect]} of {charge(guess.deed, guess.word)}",
  ])
}

fn standings(scores: [Int], secrets: [List<Text>], names: [Text]) -> List<List<Text>> {
  ranked(scores).map(player => [
    names[player],
    "{scores[player]}",
    "(secret words: {secrets[player].join(", ")})",
  ])
}

fn winners(scores: [Int], names: [Text]) -> Text {
  best =
    ranked(scores).filter(player => scores[player] == scores.max()).map(player => names[player])
  if best is [winner] { return "{winner} is the talk of the street!" }
  "It's a tie! {best[..best.size - 1].join(", ")} and {best[best.size - 1]} are the talk of the street."
}

// The players, from the highest score to the lowest.
fn ranked(scores: [Int]) -> List<Size> {
  List.filled_by(scores.size, player => Size(player)).sorted_by(player => -scores[player])
}
