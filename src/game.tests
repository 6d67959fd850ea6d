import ./helpers { words }
import ./rumor { TooManyEdits }

fn new_game(player_count: Size) -> Game {
  var rng = random.new(7), ready_mades = deck.ReadyMades.new()
  Game.new(player_count, 2, edit ready_mades, edit rng)
}

// A game at its first door, in which player 2's rumor is "from 2", and so on.
fn written_game(player_count: Size) -> Game {
  var game = new_game(player_count)
  for player in 0..player_count { game.say(player, words("from {player}")) }
  game.end_round()
  game
}

fn Game.heard(self, player: Size) -> List<Text> {
  :doorstep(_, heard, _) = @view(player) else panic("the player isn't at a door")
  heard
}

test "a game needs four to ten players" {
  expect written_game(3) fails Refusal.too_few_players
  expect written_game(11) fails Refusal.street_full
}

test "every rumor goes through everybody else's hands once" {
  player_count = each(4..=10)
  var game = written_game(player_count)
  while game.round is :passing(_) {
    for player in 0..player_count { game.say(player, game.heard(player) + words("{player}")) }
    game.end_round()
  }

  for author, rumor in game.rumors {
    expect rumor.latest()[1] == "{author}"
    expect rumor.latest()[1..].sorted() == List.filled_by(player_count, player => "{player}")
  }
}

test "a refused revision can be tried again, and an accepted one can't be said again" {
  var game = written_game(4)
  heard = game.heard(0)
  expect game.say(0, heard + words("a b c")) fails TooManyEdits { .. }
  game.say(0, heard + words("a b"))
  expect game.say(0, heard + words("a b c")) fails Refusal.already_done
  expect game.heard(0) == heard
}

test "a fixed rumor is as if the corrected sentence had been said" {
  var fixed = written_game(4), direct = written_game(4)
  heard = fixed.heard(0)
  fixed.say(0, words("form {heard[1]} form"))
  expect fixed.fix(0, "form", "from") == heard + words("from")
  direct.say(0, heard + words("from"))
  expect fixed.rumors == direct.rumors and fixed.is_done == direct.is_done
}

test "fixes can't add up to more than the allowance" {
  var game = written_game(4)
  heard = game.heard(0)
  game.say(0, heard + words("a b"))
  before = game.rumors
  expect game.fix(0, "from", "to") fails TooManyEdits { .. }
  expect game.rumors == before
  expect game.fix(0, "a", "c") == heard + words("c b")
}

test "only a sentence that the player said in this round can be fixed" {
  var game = written_game(4)
  expect game.fix(0, "from", "to") fails Refusal.nothing_said
  game.pass(0)
  expect game.fix(0, "from", "to") fails Refusal.nothing_said

  game.say(1, game.heard(1))
  game.pass(1)
  expect game.fix(1, "goat", none) fails Refusal.word_not_said
  expect game.fix(1, none, "to") fails Refusal.word_not_said
  expect game.fix(1, "from", none) fails Refusal.not_one_word
  expect game.fix(1, "from", "to")[0] == "to"
  for _ in 0..11 {
    game.end_round()
    expect game.fix(1, "to", "from") fails Refusal.nothing_said
  }
}

test "silent players start ready-made rumors, and pass them on unchanged" {
  var game = new_game(4)
  for _ in 0..4 { game.end_round() }
  for rumor in game.rumors {
    expect rumor.versions.size == 4 and rumor.latest().size >= 8
    expect rumor.credits.all(credit => credit.door == 0)
  }
}

test "a player has two guesses at each rumor, about different words and other players" {
  var game = written_game(4)
  expect game.guess(1, :planted, "from", 2) fails Refusal.nothing_to_guess
  for player in 0..4 { game.say(player, game.heard(player) + words("indeed")) }
  for _ in 0..3 { game.end_round() }
  expect game.view(1) == :homecoming(0, words("from 0 indeed"))
  expect game.say(1, words("from 0")) fails Refusal.nothing_to_say

  expect game.guess(1, :planted, "goat", 2) fails Refusal.no_such_word
  expect game.guess(1, :planted, "indeed", each(0, 1)) fails Refusal.not_a_suspect
  game.guess(1, :planted, "indeed", 2)
  expect game.guess(1, :planted, "indeed", 3) fails Refusal.guessed_already
  game.guess(1, :planted, "from", 3)
  expect game.guess(1, :planted, "0", 3) fails Refusal.already_done

  // The next rumor brings new guesses, and its author may guess too.
  game.end_round()
  game.guess(1, :planted, "indeed", 3)
  expect not game.is_done[1]
}

test "the reveal waits for every door, and for the guesses on every rumor" {
  var game = written_game(4), rounds = List<Round>()
  for _ in 0..13 {
    rounds.push(game.round)
    game.end_round()
  }

  expect rounds[..3] == [:passing(1), :passing(2), :passing(3)]
  expect rounds[3..7] == [:guessing(0), :guessing(1), :guessing(2), :guessing(3)]
  expect rounds[7..11] == [:revealing(0), :revealing(1), :revealing(2), :revealing(3)]
  expect rounds[11..] == [:over, :over]
}
