// All of the wording that players read. Whatever is public here ends with a newline,
// and is sent as it is.
part screens/news, screens/refusals

import unicode
import ./align { Step }
import ./game { Notes, Story, Turn, View, min_players }
import ./refusal { Refusal }
import ./rumor { edit_count }
import ./scoring { Deed, Survivor, Verdict, points_for_guess }
import ./sentence { SentenceError }

pub const welcome = """
  HEARD IT NEXT DOOR
  Pass the rumor on, but bend it a little. A game for 4 to 10 neighbors.
  Agree on a street name with your friends, and type: join STREET YOURNAME
  Type help for the rules.

  """

pub const help = """
  Everyone starts a rumor, and gets three secret words. The rumors go from door
  to door, in a secret order. At your door you may add, drop or replace a few
  words. When the rumors come home, the table guesses who slipped in what, and
  all is revealed.

  Capitals don't count, and nor does punctuation around a word. A currency sign
  or % that's directly beside a digit, 0 to 9, is part of the word, so £500, $500
  and 500 all differ. Any other symbol at a word's end goes, minus signs and
  emoji too. These separate words as a space does, except for a comma or colon
  between two digits:
    ,  ;  :  !  ?  –  —  …  ..  --
  Any other mark inside a word stays, so mother-in-law is one word.

  Points
    1   for a word of yours that comes home in someone else's rumor, or
    3   if it's one of your secret words, and 1 more for each door it got past
    2   for a right guess
    0   for a word of yours that's caught, secret or not. It's caught if anyone
        guesses that you put it into that rumor.

  Commands
    join STREET NAME   move into a street, which is built if it's new
    rejoin STREET KEY  take your seat back, if you were cut off during a game
    start              begin a game, once four to ten have joined
    say SENTENCE       start your rumor, or pass on your version of another
    fix WRONG RIGHT    put RIGHT in place of every WRONG in what you said in this
                       round, within your edits. It's too late once the round
                       has ended, which it does as soon as everyone is done.
    guess WORD NAME    say who put a word into a rumor that has come home
    dropped WORD NAME  say who took a word out of it. This uses a guess too, the
                       word has to be in your notes, and they lose no points.
    done               end your turn (pass works too)
    look               see where things stand
    notes              see your own words, and what you heard at each door
    help               see this page
    quit               leave

  """

// A prompt invites a move, or counts edits or guesses, so it's left out once the turn is over.
type Line = fact(Text) | prompt(Text)

// Shows a player the round that's being played, and their turn as it stands.
pub fn round(view: View, turn: Turn, names: [Text], allowance: Size) -> Text {
  var page = ""
  for line in round_lines(view, names, allowance, turn.guesses_left) {
    match line {
      :prompt(_) if turn.is_over => {}
      :fact(text) | :prompt(text) => page.add("{text}\n")
    }
  }

  if turn.is_over { page.add("You've had your turn.\n") }
  if turn.said is some(words) {
    page.add("You said: {words.join(" ")}\nTo correct a word, type: fix WRONG RIGHT\n")
  }

  page
}

fn round_lines(view: View, names: [Text], allowance: Size, guesses_left: Int) -> List<Line> {
  match view {
    :blank_page => [
      :fact(heading("Start a rumor")),
      :prompt("Make up some gossip. About ten words works well."),
      :prompt("Type: say YOUR SENTENCE. Or, for a ready-made one, type: pass"),
    ]
    :doorstep(door, heard, secrets) => [
      :fact(heading("Door {door} of {names.size - 1}")),
      :fact("Knock knock. Have you heard?"),
      :fact("    {heard.join(" ")}"),
      :fact("Secret words to slip in: {secrets.join(", ")}"),
      :prompt("You may add, drop or replace {allowance.with_noun("word", "words")} in all."),
      :prompt("Type: say THE WHOLE SENTENCE, your way. Or type: pass"),
    ]
    :homecoming(author, words) => [
      :fact(heading("{names[author]}'s rumor comes home ({author + 1} of {names.size})")),
      :fact("    {words.join(" ")}"),
      :prompt("Who slipped in which word? You have {guesses_left.with_noun("guess", "guesses")}."),
      :fact("Neighbors: {names.filter(name => name != names[author]).join(", ")}"),
      :fact("A word that's caught by a right guess earns its planter nothing."),
      :prompt("To spend a guess on who took a word out, type: dropped WORD NAME"),
      :fact("To see what you heard and passed on at each door, type: notes"),
      :prompt("Type: guess WORD NAME. Or type: done"),
    ]
    :reveal_of(story, scores) => [
      :fact(
        heading(
          "The truth about {names[story.author]}'s rumor ({story.author + 1} of {names.size})"
        )
      ),
      :fact(history(story, names)),
      :fact("Who gets the credit:"),
      :fact(credits(story.tally.survivors, names)),
      :fact(verdicts(story.tally.verdicts, names)),
      :fact(
        "Scores: {ranked(scores).map(player => "{names[player]} {scores[player]}").join(", ")}"
      ),
      :prompt("When you've read it, type: done"),
    ]
    :final_scores(scores, secrets) => [
      :fact(heading("Final scores")),
      :fact(standings(scores, secrets, names)),
      :fact(winners(scores, names)),
      :fact(""),
    ]
  }
}

pub fn notes(record: Notes) -> Text {
  var lines = List<Text>()
  if not record.secrets.is_empty() { lines.push("Secret words: {record.secrets.join(", ")}") }
  if record.started is some(words) { lines.push("You started: {words.join(" ")}") }
  for earlier, visit in record.visits {
    telling = if visit.passed_on is some(version) {
      marked_up(version.steps)
    } else {
      visit.handed.join(" ")
    }

    lines.push("Door {earlier + 1}: {telling}")
  }

  if lines.is_empty() { lines.push("Nothing yet.") }
  "{heading("Your notes")}\n{lines.join("\n")}\n"
}

fn history(story: Story, names: [Text]) -> Text {
  var rows = List<List<Text>>()
  for door, version in story.versions {
    telling = if door == 0 {
      version.words.join(" ")
    } else if edit_count(version.steps) == 0 {
      "(passed it on)"
    } else {
      marked_up(version.steps)
    }

    rows.push([names[story.tellers[door]], telling])
  }

  columns(rows)
}

// The final rumor, read downward. A run of the author's own words shares one row.
fn credits(survivors: [Survivor], names: [Text]) -> Text {
  var rows = List<List<Text>>()
  for run in survivors.chunks_by(survivor => survivor.origin is :opening) {
    if run[0].origin is :opening {
      rows.push([names[run[0].player], "", run.map(survivor => survivor.word).join(" ")])
      continue
    }

    for survivor in run {
      remarked = survivor.word + remark(survivor, names)
      rows.push([names[survivor.player], "+{survivor.points()}", remarked])
    }
  }

  columns(rows)
}

fn remark(survivor: Survivor, names: [Text]) -> Text {
  if not survivor.catchers.is_empty() {
    secret = if survivor.origin is :secret(_) { "a secret word, " } else { "" }
    return "  ({secret}caught by {survivor.catchers.map(player => names[player]).join(", ")}!)"
  }

  match survivor.origin {
    :opening | :added => ""
    :secret(0) => "  (a secret word!)"
    :secret(doors) => "  (a secret word, and it got past {doors.with_noun("door", "doors")}!)"
  }
}

fn verdicts(all: [Verdict], names: [Text]) -> Text {
  if all.is_empty() { return "Nobody guessed." }
  rows: List<List<Text>> = all.map(Verdict { guess, is_right } => [
    names[guess.guesser],
    if is_right { "+{points_for_guess}" } else { "" },
    "{if is_right { "rightly" } else { "wrongly" }} suspected {names[guess.suspect]} of {charge(guess.deed, guess.word)}",
  ])

  "Guesses:\n{columns(rows)}"
}

fn standings(scores: [Int], secrets: [List<Text>], names: [Text]) -> Text {
  columns(ranked(scores).map(player => [
    names[player],
    "{scores[player]}",
    "(secret words: {secrets[player].join(", ")})",
  ]))
}

fn winners(scores: [Int], names: [Text]) -> Text {
  best =
    ranked(scores).filter(player => scores[player] == scores.max()).map(player => names[player])
  if best is [winner] { return "{winner} is the talk of the street!" }
  "It's a tie! {best[..best.size - 1].join(", ")} and {best[best.size - 1]} are the talk of the street."
}

// The players, from the highest score to the lowest.
fn ranked(scores: [Int]) -> List<Size> {
  List.filled_by(scores.size, player => Size(player)).sorted_by(player => -scores[player])
}

fn columns(rows: [List<Text>]) -> Text {
  unicode.format_table(rows, []).lines().map(line => "  {line}").join("\n")
}

fn heading(title: Str) -> Text { "\n=== {title} ===" }

fn charge(deed: Deed, word: Str) -> Text {
  match deed {
    :planted => "\"{word}\""
    :dropped => "dropping \"{word}\""
  }
}

// A word never begins or ends with a bracket, so these marks can't be forged.
fn marked_up(steps: [Step]) -> Text {
  steps
    .map(step => match step {
      :keep(word) => copy word
      :replace(was, now) => "[{was} -> {now}]"
      :insert(word) => "[+{word}]"
      :delete(word) => "[-{word}]"
    })
    .join(" ")
}
