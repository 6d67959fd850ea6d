// A game's rounds, from `start` to the last reveal, and the clock that keeps them moving.
part of street

// The players who haven't finished are warned when this much of a round is left.
const warning_time = 15s

// A line doesn't say which round it was meant for. So for this long after time runs out on a
// player, their moves are taken to be for the round that has ended.
// The claims write the number out, so that a slip here doesn't change them too.
const late_time = 5s

// What the clock will do next in a round.
type Alarm = warn(at: MonotonicTime) | end_round(at: MonotonicTime)

pub fn Street.start(edit self, client: ClientId, edit rng: random.Rng) {
  claim if old @game is not none { fails }

  // Everyone on the street plays, with the street's allowance.
  claim if succeeds {
    @game is some(playing)
      and playing.round is :writing
      and playing.size() == @residents.size
      and playing.allowance == (old @rules).allowance
  }

  // Whoever was late for the last game's last round is still late.
  claim @residents == old @residents

  if @game is not none { fail Refusal.game_under_way }
  @game = Game.new(@residents.size, @rules.allowance, edit @ready_mades, edit rng)
  starter = @residents[@resident_at(client)].name
  @tell_everyone(screens.game_started(starter, @rules.round_time))
  @begin_round()
}

pub fn Street.is_alarm_due(self, now: MonotonicTime) -> Bool {
  @alarm is some(:warn(at) | :end_round(at)) and at <= now
}

// Warns the slow players, or ends the round, if it's time to.
pub fn Street.check_alarm(edit self, now: MonotonicTime) {
  // A round is never ended before its deadline. After that, it takes two checks at most: one for
  // the warning, and one to end it.
  claim before Street.end_round(street) { street.deadline() is some(at) and at <= now }
  claim if (old self).deadline() is some(at) and at <= now and old @game is some(was) {
    if old @alarm is some(:warn(_)) {
      @alarm == :end_round(at)
    } else {
      @game is not some(playing) or playing.round != was.round
    }
  }

  // Whoever hadn't finished the round is late for five seconds, and nobody else is.
  claim if old @game is some(was) and @game is some(playing) and playing.round != was.round {
    every player, resident in @residents {
      resident.late_until == if was.is_done.get(player) == true { none } else { some(now + 5s) }
    }
  }

  if not @is_alarm_due(now) { return }
  if @alarm is some(:warn(at)) {
    @alarm = :end_round(at + warning_time)
    for player in @awaited() { @tell(player, screens.time_left(warning_time)) }
  } else {
    @tell_everyone(screens.time_is_up)
    @end_round(late_until: now + late_time)
  }
}

// Only this ends a round before its deadline. Call it whenever a player stops being waited for.
// Returns whether the round has ended.
fn Street.end_round_if_all_are_done(edit self) -> Bool {
  if not @awaited().is_empty() { return false }
  @end_round()
  true
}

// The players who aren't away, and haven't finished the round.
fn Street.awaited(self) -> List<Size> {
  claim if @game is not none { result.is_empty() == @has_heard_from_everyone() }

  playing = @game else return []
  var awaited = List<Size>()
  for player, resident in @residents {
    if resident.presence is not :away and not playing.is_done[player] { awaited.push(player) }
  }

  awaited
}

fn Street.begin_round(edit self) {
  claim @alarm is not none
  claim if @rules.round_time >= warning_time {
    last Clock.monotonic returned now and @deadline() == now + @rules.round_time
  }

  @alarm = :warn(Clock.monotonic() + @rules.round_time - warning_time)
  for player in 0..@residents.size { @tell(player, @screen_for(player)) }
}

// If time has run out, `late_until` is for the players who haven't finished.
fn Street.end_round(edit self, late_until: MonotonicTime? = none) {
  claim @is_timed() and @game?.round != (old @game)?.round

  edit playing = @game else panic("a round ended outside a game")
  for player, edit resident in @residents {
    resident.late_until = if playing.is_done[player] { none } else { late_until }
  }

  playing.end_round()
  if playing.round is :over { @end_game() } else { @begin_round() }
}

fn Street.end_game(edit self) {
  claim @game is none and @alarm is none

  for player in 0..@residents.size { @tell(player, @screen_for(player)) }
  @game = none
  @alarm = none
  @residents.retain(resident => resident.client() is not none)
  @tell_everyone(@lobby())
}
