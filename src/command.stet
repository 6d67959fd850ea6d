// The lines that a player can type.
import unicode
import ./scoring { Deed }

pub type Command =
  | join(street: Text, name: Text)
  | rejoin(street: Text, key: Text)
  | start
  | say(Text)
  | fix(wrong: Text, right: Text)
  | guess(deed: Deed, word: Text, name: Text)
  | done
  | look
  | notes
  | help
  | quit

pub fn parse(line: Str) -> Command? {
  words = unicode.words(line)
  verb = (try words.first()).lower_ascii()
  match (verb[..], words[1..]) {
    ("join", [street, name]) => :join(street, name)
    ("rejoin", [street, key]) => :rejoin(street, key)
    ("start", []) => :start
    ("say", rest) => :say(rest.join(" "))
    ("fix", [wrong, ..]) => :fix(wrong, words[2..].join(" "))
    ("guess", [word, name]) => :guess(:planted, word, name)
    ("dropped", [word, name]) => :guess(:dropped, word, name)
    ("done" | "pass", []) => :done
    ("look", []) => :look
    ("notes", []) => :notes
    ("help", []) => :help
    ("quit", []) => :quit
    else => none
  }
}

expect parse("  JOIN Elm  Ann ") == :join("Elm", "Ann")
expect parse("say It's  true!") == :say("It's true!")
expect parse("Fix goat big  pig") == :fix("goat", "big pig")
expect parse(each("", "join Elm", "join Elm Ann Lee", "look out", "fix", "dance")) is none
