// Compares generated moves, pauses and losses of connection with a plain model of the clock.
import tasks
import ../scenes/answers { nothing_said, round_had_ended, too_late, word_not_said }
import ../sentence
import ../street { HouseRules }
import ../talk { Party, rules }
import ../town { Shared }

type Player = Int where 0 <= it < 4
type Pause = Int where 1 <= it <= 7
type RoundCount = Int where 0 <= it <= 8
type Verb = say | fix | guess | dropped | done | pass

type Event =
  | move(Player, Verb)
  | fair_guess(Player)
  | all_play(last: Player)
  | others_pass(Player)
  | cut_off(Player)
  | all_cut_off
  | quit(Player)
  | rejoin(Player)
  | pause(seconds: Pause)
  | long_pause
  | run_out_the_clock

data Finish { round: Size, at: Int }

// `minute_ends` is set while a player who was cut off is still waited for. `finish` is set if their
// last accepted move was a sentence or a second guess, and no `done` has been refused for it.
data Seat {
  is_done: Bool = false,
  said: Text? = none,
  guess_count: Size = 0,
  finish: Finish? = none,
  refused_until: Int = 0,
  is_connected: Bool = true,
  minute_ends: Int? = none,
}

fn Seat.is_here(self) -> Bool { @is_connected or @minute_ends is not none }

// A plain model of the clock in a game of four. Its times are in milliseconds. The server looks at
// its clock on each whole second and the players act halfway between, so there are no ties.
type Timetable {
  party: Party,
  keys: List<Text>,
  round_time: Int,
  deadline: Int,
  now: Int = 500,
  round: Size = 0,
  seats: List<Seat> = List.filled(4, Seat {}),
}

fn Timetable.start(round_time: Int) -> Timetable {
  var party = Party.start(4), keys = List<Text>()
  for player in 0..4 { keys.push(party.key(player)) }
  Timetable { party, keys, round_time, deadline: 500 + round_time }
}

fn Timetable.is_over(self) -> Bool { @round == 12 or not @seats.any(seat => seat.is_here()) }

fn Timetable.heading(self) -> Text {
  author = @round % 4
  match @round {
    0 => "Start a rumor"
    1..=3 => "Door {@round} of 3"
    4..=7 => "P{author}'s rumor comes home ({author + 1} of 4)"
    else => "The truth about P{author}'s rumor ({author + 1} of 4)"
  }
}

fn Timetable.awaited(self) -> List<Text> {
  List
    .filled_by(4, player => player)
    .filter(player => @seats[player].is_here() and not @seats[player].is_done)
    .map(player => "P{player}")
}

fn Timetable.next_round(edit self, is_time_up: Bool) {
  for edit seat in @seats {
    seat.refused_until = if is_time_up and not seat.is_done { @now + 5000 } else { 0 }
    seat.is_done = false
    seat.said = none
    seat.guess_count = 0
  }

  @round += 1
  @deadline = @now + @round_time
}

fn Timetable.move_on_if_all_are_done(edit self) {
  if not @is_over() and @awaited().is_empty() { @next_round(is_time_up: false) }
}

fn Timetable.wait_a_second(edit self) {
  _ = tasks.sleep(1s)
  @now += 500
  if not @is_over() and @now >= @deadline { @next_round(is_time_up: true) }
  for edit seat in @seats {
    if seat.minute_ends is some(end) and @now >= end { seat.minute_ends = none }
  }

  @move_on_if_all_are_done()
  @now += 500
}

fn Timetable.end_turn(edit self, player: Size) {
  @seats[player].is_done = true
  @move_on_if_all_are_done()
}

fn Timetable.is_late(self, player: Size) -> Bool { @now < @seats[player].refused_until }

fn Timetable.is_spare_done(self, player: Size) -> Bool {
  @seats[player].finish is some(finish) and finish.round < @round and @now - finish.at < 5000
}

fn Timetable.record_sentence(edit self, player: Size, said: Str) {
  if @round > 3 or @seats[player].is_done { return }
  @seats[player].said = said
  @seats[player].finish = Finish { round: @round, at: @now }
  @end_turn(player)
}

fn Timetable.record_done(edit self, player: Size) {
  is_spare = @is_spare_done(player)
  @seats[player].finish = none
  if not is_spare { @end_turn(player) }
}

// `say` signs the rumor at the door, and fixes and guesses are about a word that no rumor has.
fn Timetable.line_for(edit self, player: Size, verb: Verb) -> Text {
  match verb {
    :say if @round == 0 => "say p{player} keeps a goat"
    :say => "say {@party.answer(player, "look")[2]} p{player}"
    :fix | :guess | :dropped => "{verb.name} xyzzy P0"
    :done | :pass => "{verb.name}"
  }
}

fn Timetable.expect_fix_refused(self, player: Size, complaint: Text?) {
  expect complaint == if @seats[player].said is none { nothing_said } else { word_not_said }
}

// This refusal comes by way of the outbox, and not from `run_line`.
fn Timetable.expect_done_refused_if_spare(edit self, player: Size) {
  @party.read(player)
  expect @party.pages[player].ends_with(round_had_ended) == @is_spare_done(player)
  @party.pages[player].clear()
}

fn Timetable.move(edit self, player: Size, verb: Verb) {
  if @is_over() or not @seats[player].is_connected { return }
  line = @line_for(player, verb)
  complaint = @party.try_line(player, line)
  expect (complaint == too_late) == @is_late(player)
  if @is_late(player) { return }
  match verb {
    :say => @record_sentence(player, line.trim_prefix("say "))
    :fix => @expect_fix_refused(player, complaint)
    :guess | :dropped => {}
    :done | :pass => {
      @expect_done_refused_if_spare(player)
      @record_done(player)
    }
  }
}

// Guesses about the next word of the rumor that has come home, if the player may.
fn Timetable.guess_fairly(edit self, player: Size) {
  seat = @seats[player]
  if @is_over() or @round is not 4..=7 or seat.is_done or not seat.is_connected { return }
  word = sentence.parse(@party.answer(player, "look")[1])[seat.guess_count]
  suspect = [0, 1, 2].first_where(other => other != player and other != @round % 4)
    else panic("two players can't rule out three")
  is_late = @is_late(player)
  expect @party.send(player, "guess {word} P{suspect}") == not is_late
  if is_late { return }

  is_second = seat.guess_count == 1
  @seats[player].guess_count += 1
  @seats[player].is_done = is_second
  @seats[player].finish = if is_second { Finish { round: @round, at: @now } } else { none }
  @move_on_if_all_are_done()
}

// Everyone says a sentence or makes both guesses, whichever the round takes.
fn Timetable.all_play(edit self, last: Size) {
  is_guessing = @round > 3
  for turn in 1..=4 {
    player = (last + turn) % 4
    if is_guessing {
      for _ in 0..2 { @guess_fairly(player) }
    } else {
      @move(player, :say)
    }
  }
}

fn Timetable.hang_up(edit self, player: Size, has_quit: Bool) {
  if not @seats[player].is_connected { return }
  if has_quit { @party.must_send(player, "quit") }
  @party.hang_up(player)
  @seats[player].is_connected = false
  @seats[player].minute_ends = if has_quit { none } else { @now + 60_000 }
  @move_on_if_all_are_done()
}

fn Timetable.rejoin(edit self, player: Size) {
  if @seats[player].is_connected { return @party.take_over(player, @keys[player]) }
  @party.dial(player)
  answer = @party.answer(player, "rejoin Elm {@keys[player]}")
  expect answer[0]
    == if @is_over() { "! That key opens no door there. Goodbye." } else { "P{player} is back." }
  if not @is_over() { expect answer[1..] == @party.answer(player, "look") }
  @seats[player].is_connected = not @is_over()
  @seats[player].minute_ends = none
}

fn Timetable.play(edit self, event: Event) {
  match event {
    :move(player, verb) => @move(player, verb)
    :fair_guess(player) => @guess_fairly(player)
    :all_play(last) => @all_play(last)
    :others_pass(slow) => for player in 0..4 {
      if player != slow { @move(player, :pass) }
    }
    :cut_off(player) => @hang_up(player, has_quit: false)
    :all_cut_off => for player in 0..4 { @hang_up(player, has_quit: false) }
    :quit(player) => @hang_up(player, has_quit: true)
    :rejoin(player) => @rejoin(player)
    :pause(seconds) => for _ in 0..seconds { @wait_a_second() }
    :long_pause => for _ in 0..55 { @wait_a_second() }
    :run_out_the_clock => {
      round = @round
      while @round == round and not @is_over() { @wait_a_second() }
    }
  }
}

// The rows of a player's screen that speak to them about their turn.
fn Timetable.rows_about_turn(self, player: Size) -> List<Text> {
  seat = @seats[player]
  if seat.is_done {
    said = seat.said else return ["You've had your turn."]
    return ["You've had your turn.", "You said: {said}", "To correct a word, type: fix WRONG RIGHT"]
  }

  match @round {
    0 => [
      "Make up some gossip. About ten words works well.",
      "Type: say YOUR SENTENCE. Or, for a ready-made one, type: pass",
    ]
    1..=3 => [
      "You may add, drop or replace 2 words in all.",
      "Type: say THE WHOLE SENTENCE, your way. Or type: pass",
    ]
    4..=7 => [
      "Who slipped in which word? You have {["2 guesses", "1 guess"][seat.guess_count]}.",
      "To spend a guess on who took a word out, type: dropped WORD NAME",
      "Type: guess WORD NAME. Or type: done",
    ]
    else => ["When you've read it, type: done"]
  }
}

// Rumors are in lower case and have no such colon, and `notes` works at any time.
fn is_about_turn(row: Str) -> Bool {
  ["You", "Make up", "Type: ", "type: "].any(words => row.contains(words))
    and not row.ends_with("type: notes")
}

fn Timetable.compare_screens(edit self) {
  for player in 0..4 {
    if not @seats[player].is_connected { continue }
    screen = @party.answer(player, "look")
    if @is_over() {
      expect screen[0].starts_with("On Elm: ")
    } else {
      expect screen[0] == "=== {@heading()} ==="
      expect screen.last() == "Waiting for {@awaited().join(", ")}."
      about_turn = @rows_about_turn(player)
      expect screen.filter(row => is_about_turn(row)) == about_turn
      if @seats[player].is_done {
        expect screen[..screen.size - 1].last_items(about_turn.size) == about_turn
      }

      notes = @party.answer(player, "notes")
      expect notes.count(row => row.starts_with("Door ")) == min(@round, 3)
      expect (notes[1] == "Nothing yet.") == (@round == 0 and not @seats[player].is_done)
    }
  }
}

fn compare_with_timetable(round_time: Duration, rounds_passed: Size, events: [Event]) {
  with Shared = town.new(HouseRules { ..rules, round_time }) {
    tasks.cancel_when(() => {
      _ = tasks.sleep(500ms)
      var table = Timetable.start(round_time.ms())
      for turn in 0..4 * rounds_passed { table.move(turn % 4, :pass) }
      for event in events {
        if table.is_over() { break }
        table.play(event)
        table.compare_screens()
      }

      for player in 0..4 { table.rejoin(player) }
      table.compare_screens()
    }, town.keep_time)
  }
}

test "whenever people move, leave or come back, the game agrees with a plain model of the clock" (
  events: List<Event>,
  has_long_rounds: Bool,
  rounds_passed: RoundCount,
) {
  compare_with_timetable(if has_long_rounds { 90s } else { 20s }, rounds_passed, events)
}

// Drawn events seldom put a `done` this soon after a round that everyone has played.
test "in any round, and whatever comes between, a spare done agrees with the model of the clock" {
  between: List<Event> = each(
    [],
    [:pause(4)],
    [:pause(5)],
    [:cut_off(0), :rejoin(0)],
    [:quit(0), :others_pass(0), :rejoin(0)],
    [:move(0, :fix), :move(0, :guess)],
    [:move(0, :say)],
    [:fair_guess(0)],
    [:pause(3), :all_play(0), :pause(3)],
  )
  events = [Event.all_play(each(0, 1))] + between + [:move(0, :done), :move(0, :pass)]
  compare_with_timetable(20s, rounds_passed: each(0..8), events)
}
