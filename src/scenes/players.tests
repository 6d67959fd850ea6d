// How a scene plays. Unless it says otherwise, Ann, Bob, Cat and Dan live on Elm, and each has a
// connection of that name. The helpers for lines come first, then those for screens, for starting a
// game and for playing it.
import server/scenarios { write_bytes }
import ../screens

pub const four: List<Text> = ["Ann", "Bob", "Cat", "Dan"]

// Sends text on the named connection, which stays open, and returns what arrives at once.
pub fn send(connection: Str, text: Str) -> Text {
  write_bytes(connection, text, 100ms).bytes().utf8_lossy()
}

pub fn receive(connection: Str) -> Text { send(connection, "") }

// Waits for the player to read `text`, and returns what they read up to then. That's just after it.
pub fn read_until(name: Str, text: Str) -> Text {
  var page = ""
  for _ in 0..1000 {
    page.add(write_bytes(name, "", 1s).bytes().utf8_lossy())
    if page.contains(text) { return page }
  }

  panic("{name} never read {text}")
}

fn skip_unread() {
  for name in four { _ = receive(name) }
}

// What Ann's `look` shows, without anything that she hadn't read before it.
pub fn anns_screen() -> Text {
  _ = receive("Ann")
  send("Ann", "look\n")
}

// The rumor that the player's screen shows.
pub fn heard_by(name: Str) -> Text {
  line = send(name, "look\n").lines().last_where(line => line.starts_with("    "))
  (line else panic("{name} sees no rumor")).trim()
}

// The secret words on the player's screen.
pub fn secrets_of(name: Str) -> List<Text> {
  (_, rest) = send(name, "look\n").cut_text("Secret words to slip in: ")
  (rest else panic("{name} sees no secrets")).lines()[0].split_text(", ").map(word => copy word)
}

// A connection is named after its player, and after its street too unless that's Elm.
pub fn connection_of(name: Str, street: Str) -> Text {
  if street == "Elm" { name } else { "{street}-{name}" }
}

// Joins on the player's own connection, and returns the answer.
pub fn join(name: Str, street: Str = "Elm") -> Text {
  send(connection_of(name, street), "join {street} {name}\n").trim_prefix(screens.welcome)
}

// The players join in this order, and read all their news. Returns each one's `rejoin` line.
pub fn fill_lobby(players: [Text] = four, street: Str = "Elm") -> Map<Text, Text> {
  var rejoins = Map<Text, Text>()
  for name in players {
    (_, line) = join(name, street).cut_text("connect again and type: ")
    rejoins[name] = line else panic("{name} got no key")
  }

  for name in players { _ = receive(connection_of(name, street)) }
  rejoins
}

// Like `fill_lobby`, and then Ann starts the game.
pub fn start_game(players: [Text] = four, street: Str = "Elm") -> Map<Text, Text> {
  rejoins = fill_lobby(players, street)
  _ = send(connection_of("Ann", street), "start\n")
  for name in players { _ = receive(connection_of(name, street)) }
  rejoins
}

pub const others_rumors: [(Str, Str); 3] = [
  ("Bob", "say the vicar won a prize"),
  ("Cat", "say the baker sold his van"),
  ("Dan", "say our postman reads the cards"),
]

// Starts a game in which the four write their rumors. Returns each one's `rejoin` line.
pub fn reach_first_door(anns_rumor: Str = "the mayor keeps a goat") -> Map<Text, Text> {
  rejoins = start_game()
  _ = send("Ann", "say {anns_rumor}\n")
  play_round(others_rumors)
  rejoins
}

pub fn each_passes(players: [Text]) {
  for name in players { _ = send(name, "pass\n") }
}

// Plays out the round that the four are in. Each types their own `lines`, if they have any, and
// then `done`. Those who have had their turn already go first. So nobody is left with a spare
// `done` to be forgiven, and a `pass` counts at once in the next round.
pub fn play_round(lines: [(Str, Str)] = []) {
  waiting = anns_screen().lines().last() else panic("Ann sees nothing")
  for name in four.sorted_by(name => waiting.contains(name)) {
    for (mover, line) in lines {
      if mover == name { expect not send(name, "{line}\n").contains("! ") }
    }

    _ = send(name, "done\n")
  }

  skip_unread()
}

// Where a game of four has got to. A rumor goes by its author's name.
pub type Stage = writing | door(Int) | guesses_on(Text) | reveal_of(Text) | lobby

pub const stages: List<Stage> = [Stage.writing, :door(1), :door(2), :door(3)]
  + four.map(author => Stage.guesses_on(author))
  + four.map(author => Stage.reveal_of(author))
  + [Stage.lobby]

fn Stage.heading(self) -> Text {
  match self {
    :writing => "=== Start a rumor"
    :door(door) => "=== Door {door} of 3"
    :guesses_on(author) => "=== {author}'s rumor comes home"
    :reveal_of(author) => "=== The truth about {author}'s rumor"
    :lobby => "On Elm: "
  }
}

// The four pass every turn from here to the start of `goal`, which has to take one round a stage.
pub fn pass_until(goal: Stage) {
  screen = anns_screen()
  from = stages.find_where(stage => screen.contains(stage.heading())) else panic("Ann is lost")
  to = stages.find(goal) else panic("a game of four has no such stage")
  for _ in from..to { play_round() }
  expect anns_screen().contains(goal.heading())
}

// Plays the known deal until Ann's rumor comes home. Bob, Cat and Dan say these versions of it.
pub fn bring_home(versions: [Str]) {
  _ = reach_first_door()
  for at, version in versions { play_round([(four[at + 1], "say {version}")]) }
  pass_until(:guesses_on("Ann"))
}

// The four pass until the reveal of Ann's rumor, and this returns its screen.
pub fn pass_to_anns_reveal() -> Text {
  pass_until(:reveal_of("Ann"))
  anns_screen()
}

// The four pass until the game is over, and this returns what Ann reads as it ends.
pub fn pass_to_final_scores() -> Text {
  pass_until(:reveal_of("Dan"))
  each_passes(four[1..])
  send("Ann", "done\n")
}
