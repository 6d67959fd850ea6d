// All of the wording that players read. Whatever is public here ends with a newline,
// and is sent as it is.
part screens/news, screens/refusals, screens/rounds, screens/reveal

import unicode
import ./align { Step }
import ./game { Notes, Story, Turn, View, min_players }
import ./refusal { Refusal }
import ./rumor { edit_count }
import ./scoring { Deed, Survivor, Verdict, points_for_guess }
import ./sentence { SentenceError }

pub const welcome = """
  HEARD IT NEXT DOOR
  Pass the rumor on, but bend it a little. A game for 4 to 10 neighbors.
  Agree on a street name with your friends, and type: join STREET YOURNAME
  Type help for the rules.

  """

pub const help = """
  Everyone starts a rumor, and gets three secret words. The rumors go from door
  to door, in a secret order. At your door you may add, drop or replace a few
  words. When the rumors come home, the table guesses who slipped in what, and
  all is revealed.

  Capitals don't count, and nor does punctuation around a word. A currency sign
  or % that's directly beside a digit, 0 to 9, is part of the word, so £500, $500
  and 500 all differ. Any other symbol at a word's end goes, minus signs and
  emoji too. These separate words as a space does, except for a comma or colon
  between two digits:
    ,  ;  :  !  ?  –  —  …  ..  --
  Any other mark inside a word stays, so mother-in-law is one word.

  Points
    1   for a word of yours that comes home in someone else's rumor, or
    3   if it's one of your secret words, and 1 more for each door it got past
    2   for a right guess
    0   for a word of yours that's caught, secret or not. It's caught if anyone
        guesses that you put it into that rumor.

  Commands
    join STREET NAME   move into a street, which is built if it's new
    rejoin STREET KEY  take your seat back, if you were cut off during a game
    start              begin a game, once four to ten have joined
    say SENTENCE       start your rumor, or pass on your version of another
    fix WRONG RIGHT    put RIGHT in place of every WRONG in what you said in this
                       round, within your edits. It's too late once the round
                       has ended, which it does as soon as everyone is done.
    guess WORD NAME    say who put a word into a rumor that has come home
    dropped WORD NAME  say who took a word out of it. This uses a guess too, the
                       word has to be in your notes, and they lose no points.
    done               end your turn (pass works too)
    look               see where things stand
    notes              see your own words, and what you heard at each door
    help               see this page
    quit               leave

  """

fn columns(rows: [List<Text>]) -> Text {
  unicode.format_table(rows, []).lines().map(line => "  {line}").join("\n")
}

fn heading(title: Str) -> Text { "\n=== {title} ===" }

fn charge(deed: Deed, word: Str) -> Text {
  match deed {
    :planted => "\"{word}\""
    :dropped => "dropping \"{word}\""
  }
}

// Brackets at a word's ends are dropped, unless there's a stray accent outside them. So a player
// can make a word that looks like one of these marks. It's still one word, since edits and credits
// come from the steps, and never from this text.
fn marked_up(steps: [Step]) -> Text {
  steps
    .map(step => match step {
      :keep(word) => copy word
      :replace(was, now) => "[{was} -> {now}]"
      :insert(word) => "[+{word}]"
      :delete(word) => "[-{word}]"
    })
    .join(" ")
}
