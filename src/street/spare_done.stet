// The rule for a spare `done`. A sentence or a second guess ends a turn by itself, but players
// often type `done` as well. If the round has ended in between, that would cost them their next
// turn. So for a short time, one `done` is taken to be for the turn that's over.
part of street

// The claims write the number out, so that a slip here doesn't change them too.
const spare_done_time = 5s

// Records a sentence or a guess that was accepted. One that ends the turn starts the wait for a
// spare `done`, and a first guess ends any earlier wait.
fn Resident.record_move(edit self, is_turn_over: Bool, now: MonotonicTime) {
  @spare_done_until = if is_turn_over { now + spare_done_time } else { none }
}

// Records a `done`, which always ends the wait, and returns whether it's a spare one. During the
// wait, the player's turn can only be open if a new round has begun.
fn Resident.record_done(edit self, is_turn_over: Bool, now: MonotonicTime) -> Bool {
  @spare_done_until.take() is some(until) and now < until and not is_turn_over
}

spec fn Street.is_spare_done(self, client: ClientId, now: MonotonicTime) -> Bool {
  @has_turn(client)
    and @player_at(client) is some(player)
    and @residents.get(player)?.spare_done_until is some(until)
    and now < until
}

// If the game goes on, the client's move has set their `spare_done_until`, and nobody else's.
spec fn Street.has_set_spare_done(
  self,
  was: Street,
  client: ClientId,
  until: MonotonicTime?,
) -> Bool {
  @game is none or every player, resident in @residents {
    resident.spare_done_until
      == if was.player_at(client) == player {
        until
      } else {
        was.residents.get(player)?.spare_done_until
      }
  }
}
