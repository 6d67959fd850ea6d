// Until the reveal, nothing that's hidden from a player makes a difference to what the game tells
// them. Nothing calls this code, and `stet prove` proves it for every pair of games.
part of game

// Everything that a player can do to a game. Add a case for each new method that takes a player.
pub type Move =
  | say(List<Text>)
  | fix(wrong: Text?, right: Text?)
  | guess(deed: Deed, word: Text, suspect: Size)
  | pass

// The answer to a move, with all that a refusal carries.
type Answer = accepted | fixed(List<Text>) | refused(Refusal) | too_many_edits(TooManyEdits)

// The two games agree on what this player may know. They may differ in the order of the doors, in
// the other players' secrets and guesses, and in every version but the one that's been handed over.
// This doesn't call `view`, or a leak there would change the rule along with the code.
pub spec fn look_alike(a: Game, b: Game, player: Size) -> Bool {
  player < a.size()
    and a.size() == b.size()
    and a.allowance == b.allowance
    and a.round == b.round
    and a.is_done == b.is_done
    and match a.round {
      :writing => true
      :passing(door) => a.secrets[player] == b.secrets[player]
        and a.rumors[a.route.author_at(player, door)].versions[door - 1].words
          == b.rumors[b.route.author_at(player, door)].versions[door - 1].words
      :guessing(author) => a.rumors[author].latest() == b.rumors[author].latest()
        and guesses_by(a.guesses, player, author) == guesses_by(b.guesses, player, author)
      :revealing(_) | :over => false
    }
}

// The two games also agree on the player's own past: their secrets, the rumor that they started,
// and what they were handed and passed on at each door. This doesn't call `notes`, for that reason.
pub spec fn share_a_past(a: Game, b: Game, player: Size) -> Bool {
  player < a.size()
    and a.size() == b.size()
    and a.secrets[player] == b.secrets[player]
    and a.rumors[player].versions[0].words == b.rumors[player].versions[0].words
    and every door in 1..a.size() {
      if door <= rounds_before(a.round, a.size()) {
        a.seen_at(player, door, door - 1) == b.seen_at(player, door, door - 1)
          and a.seen_at(player, door, door) == b.seen_at(player, door, door)
      }
    }
}

// One version of the rumor that the player has at this door.
spec fn Game.seen_at(self, player: Size, door: Size, version: Int) -> List<Text>? {
  if player >= @size() or door >= @size() { return none }
  @rumors[@route.author_at(player, door)].versions.get(version)?.words
}

pub proof fn hidden_things_change_no_notes(a: Game, b: Game, player: Size) {
  require look_alike(a, b, player) and share_a_past(a, b, player)
  claim a.notes(player) == b.notes(player)

  // A version's steps come from its words and those of the version before.
  prove every door in 1..a.doors_so_far() + 1 {
    a.rumors[a.route.author_at(player, door)].versions.get(door)
      == b.rumors[b.route.author_at(player, door)].versions.get(door)
  }
}

pub proof fn hidden_things_change_no_view(a: Game, b: Game, player: Size) {
  require look_alike(a, b, player)
  claim a.view(player) == b.view(player)
}

pub proof fn hidden_things_change_no_turn(a: Game, b: Game, player: Size) {
  require look_alike(a, b, player) and a.said_by(player) == b.said_by(player)
  claim a.turn(player) == b.turn(player)
}

// The games still look alike afterward, so a series of moves finds out no more than one does.
pub fn hidden_things_change_no_answer(
  edit a: Game,
  edit b: Game,
  player: Size,
  move: Move,
) -> ProofOnly<Bool> fails nothing {
  proved require look_alike(a, b, player)

  // Only the answer to a guess at a dropped word depends on the player's past.
  proved require if move is :guess(:dropped, _, _) { share_a_past(a, b, player) }

  // Only the answer to a fix depends on what they've said in this round.
  proved require if move is :fix(_, _) { a.said_by(player) == b.said_by(player) }
  claim result

  spec had_said_the_same = a.said_by(player) == b.said_by(player)
  spec had_same_past = share_a_past(a, b, player)
  prove if had_same_past { a.notes(player) == b.notes(player) } by {
    hidden_things_change_no_notes(a, b, player)
  }

  (in_a, in_b) = (answer_to(edit a, player, move), answer_to(edit b, player, move))
  prove in_a == in_b
  prove look_alike(a, b, player)
  prove if had_same_past { share_a_past(a, b, player) }
  proof_only(
    in_a == in_b
      and look_alike(a, b, player)
      and (share_a_past(a, b, player) or not had_same_past)
      and (a.said_by(player) == b.said_by(player) or not had_said_the_same)
  )
}

// All that a player learns from somebody else's move is whether it ended that player's turn.
pub fn another_players_move_shows_nothing(
  edit game: Game,
  player: Size,
  other: Size,
  move: Move,
) -> ProofOnly<Bool> fails nothing {
  proved require player < game.size() and other < game.size() and other != player
  proved require not is_revealed(game.round)
  claim result

  before = copy game
  _ = answer_to(edit game, other, move)
  proof_only(
    game.view(player) == before.view(player)
      and game.turn(player) == before.turn(player)
      and game.notes(player) == before.notes(player)
      and game.is_done == before.is_done.with_item_at(other, game.is_done[other])
      and every author in 0..game.size() {
        guesses_by(game.guesses, player, author) == guesses_by(before.guesses, player, author)
      }
  )
}

// Another player can't tell that a word was fixed: the game looks as it did before, so by the
// claims above, they get the same view, turn, notes and answers.
pub fn a_fix_shows_nothing(
  edit game: Game,
  player: Size,
  other: Size,
  wrong: Text?,
  right: Text?,
) -> ProofOnly<Bool> fails nothing {
  proved require player < game.size() and other < game.size() and other != player
  proved require not is_revealed(game.round)
  claim result

  before = copy game
  _ = answer_to(edit game, other, :fix(wrong, right))
  proof_only(
    look_alike(game, before, player)
      and share_a_past(game, before, player)
      and game.said_by(player) == before.said_by(player)
  )
}

fn answer_to(edit game: Game, player: Size, move: Move) -> Answer {
  {
    match move {
      :say(words) => game.say(player, words)
      :fix(wrong, right) => return :fixed(game.fix(player, wrong, right))
      :guess(deed, word, suspect) => game.guess(player, deed, word, suspect)
      :pass => game.pass(player)
    }
  } catch failure {
    return match failure {
      Refusal(reason) => :refused(reason)
      TooManyEdits(revision) => :too_many_edits(revision)
    }
  }

  :accepted
}
