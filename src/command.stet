// The lines that a player can type.
import unicode
import ./scoring { Deed }

pub type Command =
  | join(street: Text, name: Text)
  | rejoin(street: Text, key: Text)
  | help
  | quit
  | on_street(StreetCommand)

// These are for the street that the player has joined. Their words are still as they were typed.
pub type StreetCommand =
  | start
  | say(Text)
  | fix(wrong: Text, right: Text)
  | guess(deed: Deed, word: Text, name: Text)
  | done
  | look
  | notes

pub fn parse(line: Str) -> Command? {
  words = unicode.words(line)
  verb = (try words.first()).lower_ascii()
  match (verb[..], words[1..]) {
    ("join", [street, name]) => :join(street, name)
    ("rejoin", [street, key]) => :rejoin(street, key)
    ("help", []) => :help
    ("quit", []) => :quit
    ("start", []) => :on_street(:start)
    ("say", rest) => :on_street(:say(rest.join(" ")))
    ("fix", [wrong, ..]) => :on_street(:fix(wrong, words[2..].join(" ")))
    ("guess", [word, name]) => :on_street(:guess(:planted, word, name))
    ("dropped", [word, name]) => :on_street(:guess(:dropped, word, name))
    ("done" | "pass", []) => :on_street(:done)
    ("look", []) => :on_street(:look)
    ("notes", []) => :on_street(:notes)
    else => none
  }
}

expect parse("  JOIN Elm  Ann ") == :join("Elm", "Ann")
expect parse("say It's  true!") == :on_street(:say("It's true!"))
expect parse("Fix goat big  pig") == :on_street(:fix("goat", "big pig"))
expect parse(each("", "join Elm", "join Elm Ann Lee", "look out", "fix", "dance")) is none
