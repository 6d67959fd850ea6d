// The text that players read. Each screen ends with a newline.
import ./align { Step }
import ./game { View, guesses_each, min_players }
import ./rumor { edit_count }

pub const welcome = """
  HEARD IT NEXT DOOR
  Pass the rumor on, but bend it a little. A game for 4 to 10 neighbors.
  Agree on a street name with your friends, and type: join STREET YOURNAME
  Type help for the rules.

  """

pub const help = """
  Commands
    join STREET NAME   move into a street, which is built if it's new
    start              begin a game, once four to ten have joined
    say SENTENCE       start your rumor, or pass on your version of another
    guess WORD NAME    say who put a word into a rumor that has come home
    done               end your turn (pass works too)
    look               see where things stand
    help               see this page
    quit               leave

  """

pub fn lobby(street: Str, names: [Text]) -> Text {
  missing = min_players - names.size
  advice = if missing > 0 { "We need {missing} more." } else { "Type start when everyone's here." }
  "On {street}: {names.join(", ")}. {advice}\n"
}

// Shows a player the round that's being played.
pub fn round(view: View, names: [Text], allowance: Size) -> Text {
  match view {
    :blank_page => """
      {heading("Start a rumor")}
      Make up some gossip. About ten words works well.
      Type: say YOUR SENTENCE

      """
    :doorstep(door, heard, secrets) => """
      {heading("Door {door} of {names.size - 1}")}
      Knock knock. Have you heard?
          {heard.join(" ")}
      Your secret words: {secrets.join(", ")}
      You may add, drop or replace {allowance.with_noun("word", "words")} in all.
      Type: say THE WHOLE SENTENCE, your way. Or type: pass

      """
    :homecoming(author, words) => """
      {heading("{names[author]}'s rumor comes home ({author + 1} of {names.size})")}
          {words.join(" ")}
      Who slipped in which word? You have {guesses_each} guesses.
      Neighbors: {names.filter(name => name != names[author]).join(", ")}
      Type: guess WORD NAME. Or type: done

      """
    :over => "{heading("The end")}\n"
  }
}

fn heading(title: Str) -> Text { "\n=== {title} ===" }

pub fn said(words: [Text]) -> Text { "You whisper: {words.join(" ")}\n" }

pub fn guessed(word: Str, name: Str) -> Text { "You suspect {name} of \"{word}\".\n" }

pub fn waiting_for(names: [Text]) -> Text { "Waiting for {names.join(", ")}.\n" }

pub fn too_many_edits(steps: [Step], allowance: Size) -> Text {
  "That's {edit_count(steps)} edits, and you may make {allowance}: {marked_up(steps)}"
}

// A word never begins or ends with a bracket, so these marks can't be forged.
fn marked_up(steps: [Step]) -> Text {
  steps
    .map(step => match step {
      :keep(word) => copy word
      :replace(was, now) => "[{was} -> {now}]"
      :insert(word) => "[+{word}]"
      :delete(word) => "[-{word}]"
    })
    .join(" ")
}
