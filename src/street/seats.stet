// Who lives on the street: joining, leaving, being cut off and coming back.
part of street

// How long the street waits for a player who has lost their connection during a game.
// The claims write the number out, so that a slip here doesn't change them too.
const grace_time = 60s

// A resident who's cut off is waited for as if they were connected. One who's away isn't.
type Presence = connected(ClientId) | cut_off(until: MonotonicTime) | away

// A resident who isn't connected keeps their seat until the game ends. Whoever knows the `key` can
// take the seat. `late_until` is set if time ran out on them in the last round, and
// `spare_done_until` if their last move ended their turn without a `done`.
data Resident {
  name: Text,
  key: Text,
  presence: Presence,
  late_until: MonotonicTime? = none,
  spare_done_until: MonotonicTime? = none,
}

fn Resident.client(self) -> ClientId? {
  if @presence is :connected(client) { client } else { none }
}

fn Resident.is_overdue(self, now: MonotonicTime) -> Bool {
  @presence is :cut_off(until) and until <= now
}

pub fn Street.has_connections(self) -> Bool {
  @residents.any(resident => resident.client() is not none)
}

// Nobody is connected, and nobody is waited for.
pub fn Street.is_deserted(self) -> Bool { @residents.all(resident => resident.presence is :away) }

pub fn Street.join(edit self, client: ClientId, name: Str) {
  claim if old @game is not none { fails }

  if not is_name(name) { fail Refusal.bad_name }
  if @game is not none { fail Refusal.game_under_way }
  if @resident_named(name) is not none { fail Refusal.name_taken }
  if @residents.size >= max_players { fail Refusal.street_full }
  key = codec.hex(Random.bytes(16))
  @residents.push(Resident { name, key, presence: :connected(client) })
  @tell_everyone(screens.moved_in(name, @name, @names()))
  @tell(@resident_at(client), screens.door_key(@name, key))
}

pub fn Street.has_key(self, key: Str) -> Bool { @resident_with_key(key) is not none }

// Gives a seat to a new connection, and returns the one that had it. There may still be one, since
// the server can be slow to notice that a connection is dead.
pub fn Street.rejoin(edit self, client: ClientId, key: Str) -> ClientId? {
  // One seat changes hands, and it's one that this key opens.
  claim any player, was in old @residents {
    was.key == key
      and result == was.client()
      and @residents
        == (old @residents).with_item_at(player, Resident { ..was, presence: :connected(client) })
  }

  player = @resident_with_key(key) else panic("the key wasn't checked")
  displaced = @residents[player].client()
  @residents[player].presence = :connected(client)
  @tell_everyone(screens.came_back(@residents[player].name))
  @look(client)
  displaced
}

pub fn Street.leave(edit self, client: ClientId) {
  claim every was in old @residents {
    was.client() is none or was.client() == client or @still_seats(was)
  }

  // Nobody else's minute is cut short.
  claim if old @game is not none and @game is not none {
    every player, was in old @residents {
      was.client() == client or @residents[player].presence == was.presence
    }
  }

  player = @resident_at(client)
  if @game is none {
    gone = @residents.remove(player)
    return @tell_everyone(screens.moved_out(gone.name, @name, @names()))
  }

  @mark_away(player)
  _ = @end_round_if_all_are_done()
}

// The client's connection has ended, though they didn't ask to leave.
pub fn Street.cut_off(edit self, client: ClientId, now: MonotonicTime) {
  claim every was in old @residents {
    was.client() is none or was.client() == client or @still_seats(was)
  }

  // It costs no turn, and starts a new minute for that player alone.
  claim if old @game is not none {
    identical(@game, old @game) and any player, was in old @residents {
      was.client() == client
        and @residents == (old @residents).with_item_at(player, Resident {
          ..was,
          presence: :cut_off(now + 60s),
        })
    }
  }

  if @game is none { return @leave(client) }
  player = @resident_at(client)
  @residents[player].presence = :cut_off(now + grace_time)
  @tell_everyone(screens.was_cut_off(@residents[player].name))
}

pub fn Street.is_anyone_overdue(self, now: MonotonicTime) -> Bool {
  @residents.any(resident => resident.is_overdue(now))
}

// Stops waiting for the players who were cut off, and haven't come back in time.
pub fn Street.give_up_on_overdue(edit self, now: MonotonicTime) {
  claim if old @game is not none and @game is not none {
    every player, was in old @residents {
      is_minute_over = was.presence is :cut_off(until) and until <= now
      @residents[player].presence == if is_minute_over { :away } else { was.presence }
    }
  }

  if @game is none or not @is_anyone_overdue(now) { return }
  for player in 0..@residents.size {
    if @residents[player].is_overdue(now) { @mark_away(player) }
  }

  _ = @end_round_if_all_are_done()
}

fn Street.mark_away(edit self, player: Size) {
  @residents[player].presence = :away
  @tell_everyone(screens.went_away(@residents[player].name))
}

fn Street.resident_named(self, name: Str) -> Size? {
  @residents.find_where(resident => name_key(resident.name) == name_key(name))
}

fn Street.resident_with_key(self, key: Str) -> Size? {
  @residents.find_where(resident => sha256.constant_time_eq(resident.key, key))
}

fn Street.resident_at(self, client: ClientId) -> Size {
  @residents.find_where(resident => resident.client() == client)
    else panic("the town sent a client to a street that it isn't on")
}
