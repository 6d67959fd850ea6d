// What a player can rely on when they fix a word. Nothing calls this code, and `stet prove` proves
// it for every game.
part of game

// After a fix, the game is just as if the player had said the corrected sentence in the first
// place. So that's also true after a second fix, and a third.
pub fn a_fix_leaves_no_trace(
  edit game: Game,
  player: Size,
  slip: [Text],
  wrong: Text?,
  right: Text?,
) -> ProofOnly<Bool> fails nothing {
  proved require player < game.size()
  claim result

  var direct = copy game
  game.say(player, slip) catch _ { return proof_only(true) }
  words = game.fix(player, wrong, right) catch _ { return proof_only(true) }
  direct.say(player, words) catch _ { return proof_only(false) }
  proof_only(identical(game, direct))
}

// Only a player's own `say` or `fix` changes what they've said, or what a fix would start from.
pub fn no_other_move_changes_a_sentence(
  edit game: Game,
  player: Size,
  mover: Size,
  move: Move,
) -> ProofOnly<Bool> fails nothing {
  proved require player < game.size() and mover < game.size()
  proved require mover != player or move is not (:say(_) | :fix(_, _))
  claim result

  before = copy game
  _ = answer_to(edit game, mover, move)
  proof_only(
    game.said_by(player) == before.said_by(player)
      and identical(game.speech[player], before.speech[player])
  )
}

// When the round ends, what the player last said is their door's version, which `view` hands on.
pub fn the_last_sentence_goes_next_door(edit game: Game, player: Size) -> ProofOnly<Bool>
    fails nothing {
  proved require player < game.size()
  claim result

  before = copy game
  door = if game.round is :passing(at) { at } else { 0 }
  author = game.route.author_at(player, door)
  game.end_round()
  proof_only(
    if before.said_by(player) is some(words) {
      game.rumors[author].versions.get(door)?.words == words
    } else {
      true
    }
  )
}
