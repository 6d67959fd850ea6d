// The short lines that say what has just happened: on the street, in a round, or to a connection.
part of screens

pub fn lobby(street: Str, names: [Text]) -> Text {
  missing = min_players - names.size
  advice = if missing > 0 { "We need {missing} more." } else { "Type start when everyone's here." }
  "On {street}: {names.join(", ")}. {advice}\n"
}

pub fn moved_in(name: Str, street: Str, names: [Text]) -> Text {
  "{name} moves in. {lobby(street, names)}"
}

pub fn moved_out(name: Str, street: Str, names: [Text]) -> Text {
  "{name} moves out. {lobby(street, names)}"
}

pub fn door_key(street: Str, key: Str) -> Text {
  "If you're cut off during a game, connect again and type: rejoin {street} {key}\n"
}

pub fn was_cut_off(name: Str) -> Text { "{name} is cut off. We'll wait a minute for them.\n" }

pub fn went_away(name: Str) -> Text { "{name} is away. We'll play on without them.\n" }

pub fn came_back(name: Str) -> Text { "{name} is back.\n" }

pub fn game_started(name: Str, round_time: Duration) -> Text {
  "{name} starts the game. A round lasts {round_time.seconds()} seconds at most.\n"
}

pub fn said(words: [Text]) -> Text { "You whisper: {words.join(" ")}\n" }

pub fn guessed(deed: Deed, word: Str, name: Str) -> Text {
  "You suspect {name} of {charge(deed, word)}.\n"
}

pub fn waiting_for(names: [Text]) -> Text { "Waiting for {names.join(", ")}.\n" }

pub fn time_left(left: Duration) -> Text { "{left.seconds()} seconds left.\n" }

pub const time_is_up = "Time's up.\n"

pub const goodbye = "Goodbye.\n"
pub const rejoined_elsewhere = "You've rejoined from somewhere else. Goodbye.\n"
pub const fell_behind = "You fell too far behind.\n"
