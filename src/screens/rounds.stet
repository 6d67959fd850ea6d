// The screen for each kind of round, and a player's notes.
part of screens

// One piece of a round's screen. A prompt is a line that invites a move, or counts edits or
// guesses, so it's left out once the turn is over. A fact is a line that always shows.
type Block = title(Text) | fact(Text) | prompt(Text) | rows(List<List<Text>>) | blank_line

// Shows a player the round that's being played, and their turn as it stands.
pub fn round(view: View, turn: Turn, names: [Text], allowance: Size) -> Text {
  var page = ""
  for block in round_blocks(view, names, allowance, turn.guesses_left) {
    match block {
      :title(title) => page.add("{heading(title)}\n")
      :prompt(_) if turn.is_over => {}
      :fact(text) | :prompt(text) => page.add("{text}\n")
      :rows(rows) => page.add("{columns(rows)}\n")
      :blank_line => page.add("\n")
    }
  }

  if turn.is_over { page.add("You've had your turn.\n") }
  if turn.said is some(words) {
    page.add("You said: {words.join(" ")}\nTo correct a word, type: fix WRONG RIGHT\n")
  }

  page
}

fn round_blocks(view: View, names: [Text], allowance: Size, guesses_left: Int) -> List<Block> {
  match view {
    :blank_page => [
      :title("Start a rumor"),
      :prompt("Make up some gossip. About ten words works well."),
      :prompt("Type: say YOUR SENTENCE. Or, for a ready-made one, type: pass"),
    ]
    :doorstep(door, heard, secrets) => [
      :title("Door {door} of {names.size - 1}"),
      :fact("Knock knock. Have you heard?"),
      :fact("    {heard.join(" ")}"),
      :fact("Secret words to slip in: {secrets.join(", ")}"),
      :prompt("You may add, drop or replace {allowance.with_noun("word", "words")} in all."),
      :prompt("Type: say THE WHOLE SENTENCE, your way. Or type: pass"),
    ]
    :homecoming(author, words) => [
      :title("{names[author]}'s rumor comes home ({author + 1} of {names.size})"),
      :fact("    {words.join(" ")}"),
      :prompt("Who slipped in which word? You have {guesses_left.with_noun("guess", "guesses")}."),
      :fact("Neighbors: {names.filter(name => name != names[author]).join(", ")}"),
      :fact("A word that's caught by a right guess earns its planter nothing."),
      :prompt("To spend a guess on who took a word out, type: dropped WORD NAME"),
      :fact("To see what you heard and passed on at each door, type: notes"),
      :prompt("Type: guess WORD NAME. Or type: done"),
    ]
    :reveal_of(story, scores) => reveal_blocks(story, scores, names)
    :final_scores(scores, secrets) => [
      :title("Final scores"),
      :rows(standings(scores, secrets, names)),
      :fact(winners(scores, names)),
      :blank_line,  // The lobby's line follows at once.
    ]
  }
}

pub fn notes(record: Notes) -> Text {
  var lines = List<Text>()
  if not record.secrets.is_empty() { lines.push("Secret words: {record.secrets.join(", ")}") }
  if record.started is some(words) { lines.push("You started: {words.join(" ")}") }
  for earlier, visit in record.visits {
    telling = if visit.passed_on is some(version) {
      marked_up(version.steps)
    } else {
      visit.handed.join(" ")
    }

    lines.push("Door {earlier + 1}: {telling}")
  }

  if lines.is_empty() { lines.push("Nothing yet.") }
  "{heading("Your notes")}\n{lines.join("\n")}\n"
}
