// One table of players: who lives on the street, and what each of them is told.
import codec
import random
import sha256
import ./deck { Spares }
import ./game { Game, max_players, rounds_before }
import ./names { is_name, name_key }
import ./refusal { Refusal }
import ./scoring { Deed }
import ./screens
import ./sentence

// The rules that whoever runs the server can choose.
pub data HouseRules { allowance: Size, round_time: Duration }

// The players who haven't finished are warned when this much of a round is left.
const warning_time = 15s

// A line doesn't say which round it was meant for. So for this long after time runs out on a
// player, their moves are taken to be for the round that has ended.
const late_time = 5s

// For this long after a sentence or a second guess has ended a player's turn, one `done` is taken
// to be for that same turn.
const spare_done_time = 5s

// How long the street waits for a player who has lost their connection during a game.
const grace_time = 60s

// What the clock will do next in a round.
type Alarm = warn(at: MonotonicTime) | end_round(at: MonotonicTime)

// Identifies a connection.
pub type ClientId = distinct Int

// Text that's on its way to a connection.
pub data Letter { to: ClientId, text: Text }

// A resident who's cut off is waited for as if they were connected. One who's away isn't.
type Presence = connected(ClientId) | cut_off(until: MonotonicTime) | away

// A resident who isn't connected keeps their seat until the game ends. Whoever knows the `key` can
// take the seat. `late_until` is set if time ran out on them in the last round, and
// `spare_done_until` if their last move ended their turn without a `done`.
data Resident {
  name: Text,
  key: Text,
  presence: Presence,
  late_until: MonotonicTime? = none,
  spare_done_until: MonotonicTime? = none,
}

fn Resident.client(self) -> ClientId? {
  if @presence is :connected(client) { client } else { none }
}

fn Resident.is_overdue(self, now: MonotonicTime) -> Bool {
  @presence is :cut_off(until) and until <= now
}

// During a game, a resident's position in `residents` is their number as a player.
pub type Street {
  name: Text,
  rules: HouseRules,
  residents: List<Resident> = [],
  spares: Spares = Spares.new(),
  game: Game? = none,
  alarm: Alarm? = none,
  mail: List<Letter> = [],
}
  // Only `join` makes a seat, and only `rejoin` gives one to another connection.
  claim every method except [join, rejoin] {
    every resident in @residents {
      any was in old @residents {
        is_same_seat(resident, was)
          and (resident.client() == was.client() or resident.client() is none)
      }
    }
  }

  // Nobody who's connected loses their seat through somebody else's command.
  claim every method except [leave, cut_off, rejoin, mark_away] {
    every was in old @residents { was.client() is none or @still_seats(was) }
  }

  // While a game goes on, each seat keeps its number as a player.
  claim every method {
    if old @game is not none and @game is not none {
      @residents.size == old @residents.size and every player, resident in @residents {
        is_same_seat(resident, (old @residents)[player])
      }
    }
  }

  // While a game goes on, only these four change who's waited for, and each of them says how.
  claim every pub method except [leave, cut_off, rejoin, give_up_on_overdue] {
    if old @game is not none and @game is not none {
      every player, resident in @residents {
        resident.presence == (old @residents)[player].presence
      }
    }
  }

  // Only the end of a round changes who's late. Rejoining doesn't.
  claim every pub method {
    if old @game is some(was) and @game?.round == was.round {
      every player, resident in @residents {
        resident.late_until == (old @residents)[player].late_until
      }
    }
  }

  // Only a move starts or ends the wait for a spare `done`. A fix, a rejoin or a new round doesn't.
  claim every method except [say, guess, pass] {
    if old @game is not none and @game is not none {
      every player, resident in @residents {
        resident.spare_done_until == (old @residents)[player].spare_done_until
      }
    }
  }

  // A game moves on by one round at a time, and isn't dropped before its last reveal.
  claim every method except [end_game] {
    if old @game is some(was) { 0 <= @rounds_since(was) <= 1 }
  }

  // A game always has a clock running, which `begin_round` starts.
  claim every method except [begin_round] {
    if (old self).is_timed() { @is_timed() }
  }

  // Nothing that a player does puts off the end of a round.
  claim every pub method {
    if @game?.round == (old @game)?.round { @deadline() == (old self).deadline() }
  }

  // Only the clock ends a round while a player who isn't away still has their turn.
  claim every pub method except [check_alarm] {
    before Street.end_round(street) { street.has_heard_from_everyone() }
  }

  // Each new round gets the whole time limit.
  claim every pub method {
    if @game is some(playing)
        and playing.round != (old @game)?.round
        and @rules.round_time >= warning_time {
      last Clock.monotonic returned now and @deadline() == now + @rules.round_time
    }
  }

spec fn is_same_seat(a: Resident, b: Resident) -> Bool { a.name == b.name and a.key == b.key }

spec fn Street.still_seats(self, was: Resident) -> Bool {
  any resident in @residents {
    is_same_seat(resident, was) and resident.client() == was.client()
  }
}

spec fn Street.is_late(self, client: ClientId, now: MonotonicTime) -> Bool {
  @game is not none
    and @residents.first_where(resident => resident.client() == client) is some(mover)
    and mover.late_until is some(until)
    and now < until
}

spec fn Street.player_at(self, client: ClientId) -> Size? {
  @residents.find_where(resident => resident.client() == client)
}

// The client still has their turn in this round.
spec fn Street.has_turn(self, client: ClientId) -> Bool {
  @game is some(playing)
    and @player_at(client) is some(player)
    and playing.is_done.get(player) == false
}

spec fn Street.is_spare_done(self, client: ClientId, now: MonotonicTime) -> Bool {
  @has_turn(client)
    and @player_at(client) is some(player)
    and @residents.get(player)?.spare_done_until is some(until)
    and now < until
}

// If the game goes on, the client's move has set their `spare_done_until`, and nobody else's.
spec fn Street.has_set_spare_done(
  self,
  was: Street,
  client: ClientId,
  until: MonotonicTime?,
) -> Bool {
  @game is none or every player, resident in @residents {
    resident.spare_done_until
      == if was.player_at(client) == player {
        until
      } else {
        was.residents.get(player)?.spare_done_until
      }
  }
}

spec fn Street.is_timed(self) -> Bool { (@game is none) == (@alarm is none) }

spec fn Street.rounds_since(self, earlier: Game) -> Int {
  now = @game?.round else :over
  rounds_before(now, earlier.size()) - rounds_before(earlier.round, earlier.size())
}

// When the clock will end the round.
spec fn Street.deadline(self) -> MonotonicTime? {
  match try @alarm {
    :warn(at) => at + warning_time
    :end_round(at) => at
  }
}

spec fn Street.has_heard_from_everyone(self) -> Bool {
  @game is some(playing) and every player, resident in @residents {
    resident.presence is :away or playing.is_done.get(player) == true
  }
}

pub fn Street.new(name: Str, rules: HouseRules) -> Street {
  claim if succeeds { result.is_timed() }

  if not is_name(name) { fail Refusal.bad_name }
  Street { name, rules }
}

// Returns what the residents have been told since the last call.
pub fn Street.take_mail(edit self) -> List<Letter> { replace(edit @mail, []) }

pub fn Street.has_connections(self) -> Bool {
  @residents.any(resident => resident.client() is not none)
}

// Nobody is connected, and nobody is waited for.
pub fn Street.is_deserted(self) -> Bool { @residents.all(resident => resident.presence is :away) }

pub fn Street.join(edit self, client: ClientId, name: Str) {
  claim if old @game is not none { fails }

  if not is_name(name) { fail Refusal.bad_name }
  if @game is not none { fail Refusal.game_under_way }
  if @resident_named(name) is not none { fail Refusal.name_taken }
  if @residents.size >= max_players { fail Refusal.street_full }
  key = codec.hex(Random.bytes(16))
  @residents.push(Resident { name, key, presence: :connected(client) })
  @tell_everyone("{name} moves in. {@lobby()}")
  @tell(@resident_at(client), screens.door_key(@name, key))
}

pub fn Street.has_key(self, key: Str) -> Bool { @resident_with_key(key) is not none }

// Gives a seat to a new connection, and returns the one that had it. There may still be one, since
// the server can be slow to notice that a connection is dead.
pub fn Street.rejoin(edit self, client: ClientId, key: Str) -> ClientId? {
  // One seat changes hands, and it's one that this key opens.
  claim any player, was in old @residents {
    was.key == key
      and result == was.client()
      and @residents
        == (old @residents).with_item_at(player, Resident { ..was, presence: :connected(client) })
  }

  player = @resident_with_key(key) else panic("the key wasn't checked")
  displaced = @residents[player].client()
  @residents[player].presence = :connected(client)
  @tell_everyone("{@residents[player].name} is back.\n")
  @look(client)
  displaced
}

pub fn Street.leave(edit self, client: ClientId) {
  claim every was in old @residents {
    was.client() is none or was.client() == client or @still_seats(was)
  }

  // Nobody else's minute is cut short.
  claim if old @game is not none and @game is not none {
    every player, was in old @residents {
      was.client() == client or @residents[player].presence == was.presence
    }
  }

  player = @resident_at(client)
  if @game is none {
    gone = @residents.remove(player)
    return @tell_everyone("{gone.name} moves out. {@lobby()}")
  }

  @mark_away(player)
  if @awaited().is_empty() { @end_round() }
}

// The client's connection has ended, though they didn't ask to leave.
pub fn Street.cut_off(edit self, client: ClientId, now: MonotonicTime) {
  claim every was in old @residents {
    was.client() is none or was.client() == client or @still_seats(was)
  }

  // It costs no turn, and starts a new minute for that player alone.
  claim if old @game is not none {
    identical(@game, old @game) and any player, was in old @residents {
      was.client() == client
        and @residents == (old @residents).with_item_at(player, Resident {
          ..was,
          presence: :cut_off(now + 60s),
        })
    }
  }

  if @game is none { return @leave(client) }
  player = @resident_at(client)
  @residents[player].presence = :cut_off(now + grace_time)
  @tell_everyone("{@residents[player].name} is cut off. We'll wait a minute for them.\n")
}

pub fn Street.is_anyone_overdue(self, now: MonotonicTime) -> Bool {
  @residents.any(resident => resident.is_overdue(now))
}

// Stops waiting for the players who were cut off, and haven't come back in time.
pub fn Street.give_up_on_overdue(edit self, now: MonotonicTime) {
  claim if old @game is not none and @game is not none {
    every player, was in old @residents {
      is_minute_over = was.presence is :cut_off(until) and until <= now
      @residents[player].presence == if is_minute_over { :away } else { was.presence }
    }
  }

  if @game is none or not @is_anyone_overdue(now) { return }
  for player in 0..@residents.size {
    if @residents[player].is_overdue(now) { @mark_away(player) }
  }

  if @awaited().is_empty() { @end_round() }
}

pub fn Street.start(edit self, client: ClientId, edit rng: random.Rng) {
  claim if old @game is not none { fails }

  // Everyone on the street plays, with the street's allowance.
  claim if succeeds {
    @game is some(playing)
      and playing.round is :writing
      and playing.size() == @residents.size
      and playing.allowance == (old @rules).allowance
  }

  // Whoever was late for the last game's last round is still late.
  claim @residents == old @residents

  if @game is not none { fail Refusal.game_under_way }
  @game = Game.new(@residents.size, @rules.allowance, edit @spares, edit rng)
  starter = @residents[@resident_at(client)].name
  @tell_everyone(
    "{starter} starts the game. A round lasts {@rules.round_time.seconds()} seconds at most.\n"
  )
  @begin_round()
}

pub fn Street.say(edit self, client: ClientId, text: Str, now: MonotonicTime) {
  claim (old self).is_late(client, now) == fails Refusal.too_late
  claim if fails { identical(self, old self) }
  claim if succeeds { @has_set_spare_done(old self, client, now + 5s) }

  player = @mover_at(client, now)
  words = sentence.parse(text)
  edit playing = @game else fail Refusal.no_game
  playing.say(player, words)
  @residents[player].spare_done_until = now + spare_done_time
  @tell(player, screens.said(words))
  @after_turn(player)
}

pub fn Street.fix(edit self, client: ClientId, wrong: Str, right: Str, now: MonotonicTime) {
  claim (old self).is_late(client, now) == fails Refusal.too_late
  claim if fails { identical(self, old self) }

  // It ends no round, and nobody else hears of it.
  claim @game?.round == (old @game)?.round
  claim identical(self, Street { ..old self, game: @game, mail: @mail })
  claim (old @mail).is_prefix_of(@mail)
    and every at in old @mail.size..@mail.size { @mail[at].to == client }

  player = @mover_at(client, now)
  edit playing = @game else fail Refusal.no_game
  words = playing.fix(player, sentence.one_word(wrong), sentence.one_word(right))
  @tell(player, screens.said(words))
  @tell(player, @waiting_line())
}

pub fn Street.guess(
  edit self,
  client: ClientId,
  deed: Deed,
  word: Str,
  name: Str,
  now: MonotonicTime,
) {
  claim (old self).is_late(client, now) == fails Refusal.too_late
  claim if fails { identical(self, old self) }

  // A guess that ends the turn starts the wait for a spare `done`, and any other ends it.
  claim if succeeds {
    is_first = @game?.round == (old @game)?.round and @has_turn(client)
    @has_set_spare_done(old self, client, if is_first { none } else { some(now + 5s) })
  }

  (player, named) = (@mover_at(client, now), @resident_named(name))
  edit playing = @game else fail Refusal.no_game
  suspect = named else fail match deed {
    :planted => Refusal.no_such_planter
    :dropped => Refusal.no_such_dropper
  }

  playing.guess(player, deed, word, suspect)
  is_done = playing.is_done[player]
  @residents[player].spare_done_until = if is_done { now + spare_done_time } else { none }
  @tell(player, screens.guessed(deed, word, @residents[suspect].name))
  if is_done { @after_turn(player) }
}

pub fn Street.pass(edit self, client: ClientId, now: MonotonicTime) {
  claim (old self).is_late(client, now) == fails Refusal.too_late
  claim if fails { identical(self, old self) }

  // A spare `done` changes nothing in the game, and nobody else hears of it. Any other ends the
  // turn. Either way, the next one isn't a spare.
  claim if (old self).is_spare_done(client, now) {
    identical(@game, old @game)
      and every at in old @mail.size..@mail.size { @mail[at].to == client }
  } else {
    fails or @game?.round != (old @game)?.round or not @has_turn(client)
  }

  claim if succeeds { @has_set_spare_done(old self, client, none) }

  player = @mover_at(client, now)
  edit playing = @game else fail Refusal.no_game
  is_spare = @residents[player].spare_done_until.take() is some(until) and now < until

  // They have a turn again only if a new round has begun. This refusal isn't a failure, since that
  // would undo the change above, and their next `done` would be refused too.
  if is_spare and not playing.is_done[player] { return @tell(player, screens.round_had_ended) }
  playing.pass(player)
  @after_turn(player)
}

pub fn Street.look(edit self, client: ClientId) {
  player = @resident_at(client)
  @tell(player, @screen_for(player))
  if @game is not none { @tell(player, @waiting_line()) }
}

// This isn't a move, so a player who's done or late may do it too.
pub fn Street.show_notes(edit self, client: ClientId) {
  claim fails == (old @game is none)

  // It changes nothing, and nobody else hears of it.
  claim identical(self, Street { ..old self, mail: @mail })
  claim (old @mail).is_prefix_of(@mail)
    and every at in old @mail.size..@mail.size { @mail[at].to == client }

  player = @resident_at(client)
  playing = @game else fail Refusal.no_game
  @tell(player, screens.notes(playing.notes(player)))
}

pub fn Street.is_alarm_due(self, now: MonotonicTime) -> Bool {
  @alarm is some(:warn(at) | :end_round(at)) and at <= now
}

// Warns the slow players, or ends the round, if it's time to.
pub fn Street.check_alarm(edit self, now: MonotonicTime) {
  // A round is never ended before its deadline. After that, it takes two checks at most: one for
  // the warning, and one to end it.
  claim before Street.end_round(street) { street.deadline() is some(at) and at <= now }
  claim if (old self).deadline() is some(at) and at <= now and old @game is some(was) {
    if old @alarm is some(:warn(_)) {
      @alarm == :end_round(at)
    } else {
      @game is not some(playing) or playing.round != was.round
    }
  }

  // Whoever hadn't finished the round is late for five seconds, and nobody else is.
  claim if old @game is some(was) and @game is some(playing) and playing.round != was.round {
    every player, resident in @residents {
      resident.late_until == if was.is_done.get(player) == true { none } else { some(now + 5s) }
    }
  }

  if not @is_alarm_due(now) { return }
  if @alarm is some(:warn(at)) {
    @alarm = :end_round(at + warning_time)
    for player in @awaited() { @tell(player, "{warning_time.seconds()} seconds left.\n") }
  } else {
    @tell_everyone("Time's up.\n")
    @end_round(late_until: now + late_time)
  }
}

fn Street.after_turn(edit self, player: Size) {
  if @awaited().is_empty() { @end_round() } else { @tell(player, @waiting_line()) }
}

fn Street.mark_away(edit self, player: Size) {
  @residents[player].presence = :away
  @tell_everyone("{@residents[player].name} is away. We'll play on without them.\n")
}

// The players who aren't away, and haven't finished the round.
fn Street.awaited(self) -> List<Size> {
  claim if @game is not none { result.is_empty() == @has_heard_from_everyone() }

  playing = @game else return []
  var awaited = List<Size>()
  for player, resident in @residents {
    if resident.presence is not :away and not playing.is_done[player] { awaited.push(player) }
  }

  awaited
}

fn Street.waiting_line(self) -> Text {
  screens.waiting_for(@awaited().map(player => @residents[player].name))
}

fn Street.begin_round(edit self) {
  claim @alarm is not none
  claim if @rules.round_time >= warning_time {
    last Clock.monotonic returned now and @deadline() == now + @rules.round_time
  }

  @alarm = :warn(Clock.monotonic() + @rules.round_time - warning_time)
  for player in 0..@residents.size { @tell(player, @screen_for(player)) }
}

// If time has run out, `late_until` is for the players who haven't finished.
fn Street.end_round(edit self, late_until: MonotonicTime? = none) {
  claim @is_timed() and @game?.round != (old @game)?.round

  edit playing = @game else panic("a round ended outside a game")
  for player, edit resident in @residents {
    resident.late_until = if playing.is_done[player] { none } else { late_until }
  }

  playing.end_round()
  if playing.round is :over { @end_game() } else { @begin_round() }
}

fn Street.end_game(edit self) {
  claim @game is none and @alarm is none

  for player in 0..@residents.size { @tell(player, @screen_for(player)) }
  @game = none
  @alarm = none
  @residents.retain(resident => resident.client() is not none)
  @tell_everyone(@lobby())
}

fn Street.screen_for(self, player: Size) -> Text {
  playing = @game else return @lobby()
  screens.round(playing.view(player), playing.turn(player), @names(), playing.allowance)
}

fn Street.lobby(self) -> Text { screens.lobby(@name, @names()) }

fn Street.names(self) -> List<Text> { @residents.map(resident => resident.name) }

fn Street.resident_named(self, name: Str) -> Size? {
  @residents.find_where(resident => name_key(resident.name) == name_key(name))
}

fn Street.resident_with_key(self, key: Str) -> Size? {
  @residents.find_where(resident => sha256.constant_time_eq(resident.key, key))
}

fn Street.resident_at(self, client: ClientId) -> Size {
  @residents.find_where(resident => resident.client() == client)
    else panic("the town sent a client to a street that it isn't on")
}

// Finds the player who is making a move, and refuses the move if it may be for the last round.
fn Street.mover_at(self, client: ClientId, now: MonotonicTime) -> Size {
  player = @resident_at(client)
  if @game is not none and @residents[player].late_until is some(until) and now < until {
    fail Refusal.too_late
  }

  player
}

fn Street.tell(edit self, player: Size, text: Str) {
  if @residents[player].client() is some(client) { @mail.push(Letter { to: client, text }) }
}

fn Street.tell_everyone(edit self, text: Str) {
  for player in 0..@residents.size { @tell(player, text) }
}
