// The moves that a player makes in a round. `Game` judges them, once they're known to be in time.
part of street

spec fn Street.is_late(self, client: ClientId, now: MonotonicTime) -> Bool {
  @game is not none
    and @residents.first_where(resident => resident.client() == client) is some(mover)
    and mover.late_until is some(until)
    and now < until
}

spec fn Street.player_at(self, client: ClientId) -> Size? {
  @residents.find_where(resident => resident.client() == client)
}

// The client still has their turn in this round.
spec fn Street.has_turn(self, client: ClientId) -> Bool {
  @game is some(playing)
    and @player_at(client) is some(player)
    and playing.is_done.get(player) == false
}

pub fn Street.say(edit self, client: ClientId, text: Str, now: MonotonicTime) {
  claim (old self).is_late(client, now) == fails Refusal.too_late
  claim if fails { identical(self, old self) }
  claim if succeeds { @has_set_spare_done(old self, client, now + 5s) }

  player = @mover_at(client, now)
  words = sentence.parse(text)
  edit playing = @game else fail Refusal.no_game
  playing.say(player, words)
  @residents[player].record_move(is_turn_over: true, now: now)
  @tell(player, screens.said(words))
  @after_turn(player)
}

pub fn Street.fix(edit self, client: ClientId, wrong: Str, right: Str, now: MonotonicTime) {
  claim (old self).is_late(client, now) == fails Refusal.too_late
  claim if fails { identical(self, old self) }

  // It ends no round, and nobody else hears of it.
  claim @game?.round == (old @game)?.round
  claim identical(self, Street { ..old self, game: @game, mail: @mail })
  claim (old @mail).is_prefix_of(@mail)
    and every at in old @mail.size..@mail.size { @mail[at].to == client }

  player = @mover_at(client, now)
  edit playing = @game else fail Refusal.no_game

  // A fix edits a sentence, so its words are read as `say` reads them, with the same limits.
  words = playing.fix(player, sentence.one_word(wrong), sentence.one_word(right))
  @tell(player, screens.said(words))
  @tell(player, @waiting_line())
}

pub fn Street.guess(
  edit self,
  client: ClientId,
  deed: Deed,
  typed: Str,
  name: Str,
  now: MonotonicTime,
) {
  claim (old self).is_late(client, now) == fails Refusal.too_late
  claim if fails { identical(self, old self) }

  // A guess that ends the turn starts the wait for a spare `done`, and any other ends it.
  claim if succeeds {
    is_first = @game?.round == (old @game)?.round and @has_turn(client)
    @has_set_spare_done(old self, client, if is_first { none } else { some(now + 5s) })
  }

  (player, named) = (@mover_at(client, now), @resident_named(name))
  edit playing = @game else fail Refusal.no_game
  suspect = named else fail match deed {
    :planted => Refusal.no_such_planter
    :dropped => Refusal.no_such_dropper
  }

  // A guess only looks a word up, so it needs no splitting and no limits. Whatever isn't a word
  // matches none, and is refused for that.
  word = sentence.spoken(typed)
  playing.guess(player, deed, word, suspect)
  is_turn_over = playing.is_done[player]
  @residents[player].record_move(is_turn_over, now)
  @tell(player, screens.guessed(deed, word, @residents[suspect].name))
  if is_turn_over { @after_turn(player) }
}

pub fn Street.pass(edit self, client: ClientId, now: MonotonicTime) {
  claim (old self).is_late(client, now) == fails Refusal.too_late
  claim if fails { identical(self, old self) }

  // A spare `done` changes nothing in the game, and nobody else hears of it. Any other ends the
  // turn. Either way, the next one isn't a spare.
  claim if (old self).is_spare_done(client, now) {
    identical(@game, old @game)
      and every at in old @mail.size..@mail.size { @mail[at].to == client }
  } else {
    fails or @game?.round != (old @game)?.round or not @has_turn(client)
  }

  claim if succeeds { @has_set_spare_done(old self, client, none) }

  player = @mover_at(client, now)
  edit playing = @game else fail Refusal.no_game
  is_spare = @residents[player].record_done(playing.is_done[player], now)

  // This refusal isn't a failure, since that would undo the record, and their next `done` would be
  // refused too.
  if is_spare { return @tell(player, screens.round_had_ended) }
  playing.pass(player)
  @after_turn(player)
}

// Finds the player who is making a move, and refuses the move if it may be for the last round.
fn Street.mover_at(self, client: ClientId, now: MonotonicTime) -> Size {
  player = @resident_at(client)
  if @game is not none and @residents[player].late_until is some(until) and now < until {
    fail Refusal.too_late
  }

  player
}

fn Street.after_turn(edit self, player: Size) {
  if not @end_round_if_all_are_done() { @tell(player, @waiting_line()) }
}
