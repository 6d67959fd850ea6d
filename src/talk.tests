// These tests play generated games through `run_line` and the outboxes, with no sockets.
import clock { FakeRandom }
import random { Rng }
import ./street { HouseRules }

type PlayerCount = Int where 4 <= it <= 10

const rules = HouseRules { allowance: 2, round_time: 20s }
const common_words: List<Text> = ["red", "wet", "goat", "hat"]

// The players of Elm, and all that each has read. They type lines as a connection would.
type Party { clients: List<ClientId> = [], pages: List<Text> = [] }

fn connect() -> ClientId { shared_state.change(Shared, (state, _) => state.connect()) }

fn Party.start(player_count: Size) -> Party {
  var party = Party {}
  for player in 0..player_count {
    party.clients.push(connect())
    party.pages.push("")
    party.must_send(player, "join Elm P{player}")
  }

  party.must_send(0, "start")
  party
}

fn Party.read(edit self, player: Size) {
  outbox = shared_state.change(Shared, (state, _) => state.take_outbox(@clients[player]))
  @pages[player].add(outbox.text)
}

// Returns whether the line was accepted.
fn Party.send(edit self, player: Size, line: Str) -> Bool {
  complaint = run_line(@clients[player], line)
  @read(player)
  if complaint is some(text) { @pages[player].add(text) }
  complaint is none
}

fn Party.must_send(edit self, player: Size, line: Str) { expect @send(player, line) }

// This follows a sentence or a second guess, and costs nothing even if that ended the round.
fn Party.type_spare_done(edit self, player: Size) { @must_send(player, "done") }

// The rest of the line on which the player first read `label`.
fn Party.read_after(edit self, player: Size, label: Str) -> Text {
  @read(player)
  (_, rest) = @pages[player].cut_text(label)
  (rest else panic("P{player} never read {label}")).lines()[0]
}

fn Party.key(edit self, player: Size) -> Text { @read_after(player, "type: rejoin Elm ") }

fn Party.hand(edit self, player: Size) -> List<Text> {
  @read_after(player, "Secret words to slip in: ").split_text(", ").map(word => copy word)
}

fn Party.reconnect(edit self, player: Size) {
  key = @key(player)
  disconnect(@clients[player])
  @clients[player] = connect()
  @must_send(player, "rejoin Elm {key}")
}

// Takes a seat with a new connection, and only then closes the one that had it.
fn Party.take_over(edit self, player: Size, key: Str) {
  displaced = replace(edit @clients[player], connect())
  @must_send(player, "rejoin Elm {key}")
  disconnect(displaced)
}

// What one world deals. The doors are in a ring, so the same `neighbor` always hands to the snoop.
data Deal { seed: u64, neighbor: Size, hands: List<List<Text>> }

// Finds out a world's deal by playing it as far as the first door.
fn rehearse(seed: u64, player_count: Size, snoop: Size) -> Deal {
  with Shared = town.new(rules), Random = FakeRandom { seed } {
    var party = Party.start(player_count), hands = List<List<Text>>()
    for player in 0..player_count { party.must_send(player, "say {player}") }
    for player in 0..player_count { hands.push(party.hand(player)) }
    neighbor = party.read_after(snoop, "Have you heard?\n    ").to_int() else panic("no author")
    Deal { seed, neighbor, hands }
  }
}

fn pick(edit rng: Rng, words: [Text]) -> Text { words[rng.below(words.size)] }

// Any two of these are within two edits of each other, and more than that from `far_fetched`.
fn gossip(edit rng: Rng, words: [Text]) -> Text {
  var text = "they say"
  for _ in 0..rng.below(3) { text.add(" {pick(edit rng, words)}") }
  text
}

const far_fetched = "they say red wet goat hat twice"

// Plays one game in two worlds that differ in all that's hidden from one player, the snoop: the
// keys, the order of the doors, the secret words, the versions that don't reach the snoop, and what
// the others guess, fix or have refused. Until the reveal, the snoop must read the same text in
// both.
//
// `shown` draws what's the same in both worlds, and `hidden` draws what isn't. `probes` are the
// words that the snoop asks about.
type World { party: Party, deal: Deal, snoop: Size, probes: List<Text>, shown: Rng, hidden: Rng }

fn World.size(self) -> Size { @party.clients.size }

// Someone may reconnect as a round begins. Returns the order in which the players take their turns.
fn World.begin_round(edit self) -> List<Size> {
  if @shown.chance(0.3) { @party.reconnect(@shown.below(@size())) }
  var order = List.filled_by(@size(), player => Size(player))
  @shown.shuffle(edit order)
  order
}

// Waits until time is up, and the player who was late may move again.
fn World.wait_for_clock(edit self) {
  rounds_timed_out = @party.pages[@snoop].count("Time's up.")
  while @party.pages[@snoop].count("Time's up.") == rounds_timed_out {
    _ = tasks.sleep(1s)
    @party.read(@snoop)
  }

  _ = tasks.sleep(5s)
}

// Plays the writing round, which is door 0, or a later door. Every rumor leaves the last as `home`.
fn World.play_door(edit self, door: Size, home: Str) {
  is_last = door == @size() - 1
  is_midway = door > 0 and not is_last
  snoop_dawdles = is_midway and @shown.chance(0.2)
  for_snoop = gossip(edit @shown, common_words)
  for player in @begin_round() {
    @party.must_send(@snoop, "look")
    @party.must_send(@snoop, "notes")
    if door > 0 { expect not @party.send(@snoop, "say {far_fetched}") }
    if door > 0 and player != @snoop and @hidden.chance(0.3) {
      expect not @party.send(player, "say {far_fetched}")
    }

    if player == @snoop and snoop_dawdles { continue }
    line = if is_last {
      "say {home}"
    } else if player == @snoop {
      "say {gossip(edit @shown, common_words)}"
    } else if player == @deal.neighbor {
      "say {for_snoop}"
    } else if is_midway and @hidden.chance(0.3) {
      "pass"
    } else {
      "say {gossip(edit @hidden, common_words + @deal.hands[player])}"
    }

    @party.must_send(player, line)
    @try_fixes(player)
    if line != "pass" { @party.type_spare_done(player) }
  }

  if snoop_dawdles { @wait_for_clock() }
}

// The snoop probes with fixes. The player who has just moved may make a slip and fix it, which
// leaves their sentence as it was.
fn World.try_fixes(edit self, player: Size) {
  for probe in @probes.first_items(8) { expect not @party.send(@snoop, "fix {probe} ...") }
  for word in ["they", pick(edit @shown, common_words)] { @party.slip_and_fix(@snoop, word) }
  if player != @snoop and @hidden.chance(0.5) {
    @party.slip_and_fix(player, pick(edit @hidden, common_words + ["they"]))
  }
}

fn Party.slip_and_fix(edit self, player: Size, word: Str) {
  if @send(player, "fix {word} slip") { @must_send(player, "fix slip {word}") }
}

// Tries up to four guesses, about words that came home or may have been dropped, and ends the
// player's turn.
fn Party.guess(edit self, player: Size, home: [Text], edit rng: Rng) {
  var accepted = 0
  for _ in 0..rng.below(5) {
    (verb, words) = if rng.chance(0.5) { ("guess", home) } else { ("dropped", common_words[..]) }
    line = "{verb} {pick(edit rng, words)} P{rng.below(@clients.size)}"
    if @send(player, line) { accepted += 1 }
    if accepted == 2 { return @type_spare_done(player) }
  }

  @must_send(player, "done")
}

fn World.play_guesses(edit self, home: Str) {
  words = sentence.parse(home)
  order = @begin_round()
  for probe in @probes.filter(probe => not words.has(probe)) {
    expect not @party.send(@snoop, "guess {probe} P{@shown.below(@size())}")
  }

  // Naming themselves costs the snoop no guess, and the refusal says what's known about the word.
  for probe in @probes { expect not @party.send(@snoop, "dropped {probe} P{@snoop}") }

  for player in order {
    @party.must_send(@snoop, "look")
    @party.must_send(@snoop, "notes")
    if player == @snoop {
      @party.guess(player, words, edit @shown)
    } else {
      @party.guess(player, words, edit @hidden)
    }
  }
}

// Returns all that the snoop reads before the reveal, apart from their own key and secret words.
fn read_by(snoop: Size, deal: Deal, probes: List<Text>, script: Int) -> Text {
  with Shared = town.new(rules), Random = FakeRandom { seed: deal.seed } {
    party = Party.start(deal.hands.size)
    (shown, hidden) = (random.new(script), random.new(deal.seed))
    var world = World { party, deal, snoop, probes, shown, hidden }
    home = gossip(edit world.shown, common_words)
    tasks.cancel_when(() => {
      // Playing between the clock's ticks leaves no tie for the two worlds to break differently.
      _ = tasks.sleep(500ms)
      for door in 0..world.size() { world.play_door(door, home) }
      for _ in 0..world.size() { world.play_guesses(home) }
    }, town.keep_time)

    key = world.party.key(snoop)
    (before, after) = world.party.pages[snoop].cut_text("=== The truth about P0's rumor")
    expect after is not none
    before.replace(key, "KEY").replace(deal.hands[snoop].join(", "), "HAND")
  }
}

test "until the reveal, nothing that a player reads depends on what's hidden from them" (
  seed: u32,
  script: Int,
  player_count: PlayerCount,
) {
  snoop = script.floor_mod(player_count)
  deals = [u64(seed), u64(seed) + 1].map(world => rehearse(world, player_count, snoop))
  probes = common_words + deals.flat_map(deal => deal.hands.flat_map(hand => copy hand))
  expect deals[0].hands != deals[1].hands
  expect read_by(snoop, deals[0], probes, script) == read_by(snoop, deals[1], probes, script)
}

// The clock and the count of connections are the same in each of these, so neither can be the seed.
test "the system's random numbers decide the secret words and the order of the doors" {
  deals = List.filled_by(40, seed => rehearse(u64(seed), 4, 0))
  expect Set.of(deals.map(deal => deal.hands)).size == 40
  expect Set.of(deals.map(deal => deal.neighbor)) == Set.of([1, 2, 3])
}

test "the system's random numbers decide each key, so a name or a seat doesn't give it away" {
  var keys = Set<Text>()
  for seed in 0..40 {
    with Shared = town.new(rules), Random = FakeRandom { seed: u64(seed) } {
      var party = Party.start(10)
      for player in 0..10 { keys.add(party.key(player)) }
    }
  }

  expect keys.size == 400 and keys.all(key => key.size == 32)
}

// A plain model of a game, which is kept from the lines that the players type. No word is in a
// rumor twice and each door makes one edit at most, so it needs no alignment to know whose a word
// is.
data Word {
  text: Text,
  player: Size,
  door: Size,
  is_secret: Bool = false,
  catchers: List<Text> = [],
}

// `history` and `verdicts` are rows of the reveal, and `right_guessers` has a player for each
// guess. `drops` has each word that was taken out, and who did it.
data Tale {
  words: List<Word>,
  history: List<Text>,
  drops: List<(Text, Size)> = [],
  verdicts: List<Text> = [],
  right_guessers: List<Size> = [],
}

fn Tale.texts(self) -> List<Text> { @words.map(word => word.text) }

fn Tale.points(self, word: Word) -> Int {
  later_doors = @history.size - 1 - word.door
  if not word.catchers.is_empty() { return 0 }
  if word.door == 0 { 0 } else if word.is_secret { 3 + later_doors } else { 1 }
}

// Puts in `new`, or drops a word, or passes. The first word stays, since it says whose rumor it is.
// Returns the sentence with its edit marked.
fn Tale.edit_once(edit self, new: Word, edit rng: Rng) -> Text {
  var marked = @texts()
  at = 1 + rng.below(@words.size)
  match (rng.below(4), @words.get(at)?.text) {
    (0, _) => {}
    (1, some(was)) => {
      marked[at] = "[-{was}]"
      @drops.push((was, new.player))
      @words.remove(at)
    }
    (2, some(was)) => {
      marked[at] = "[{was} -> {new.text}]"
      @drops.push((was, new.player))
      @words[at] = new
    }
    else => {
      marked.insert(at, "[+{new.text}]")
      @words.insert(at, new)
    }
  }

  telling = marked.join(" ")
  @history.push("P{new.player} {if telling.has('[') { telling } else { "(passed it on)" }}")
  telling
}

fn Tale.credit_rows(self) -> List<Text> {
  var rows = List<Text>()
  for at, word in @words {
    if word.door == 0 and at > 0 and @words[at - 1].door == 0 {
      rows[rows.size - 1].add(" {word.text}")
      continue
    }

    points = @points(word)
    note = match (word.is_secret, points) {
      (false, 0) if word.door > 0 => " (caught by {word.catchers.join(", ")}!)"
      (true, 0) => " (a secret word, caught by {word.catchers.join(", ")}!)"
      (false, _) => ""
      (true, 3) => " (a secret word!)"
      (true, 4) => " (a secret word, and it got past 1 door!)"
      (true, _) => " (a secret word, and it got past {points - 3} doors!)"
    }

    rows.push("P{word.player}{if word.door == 0 { "" } else { " +{points}" }} {word.text}{note}")
  }

  rows
}

// What the player reads in answer to a line, without blank lines or the padding of columns.
fn Party.answer(edit self, player: Size, line: Str) -> List<Text> {
  @read(player)
  @pages[player].clear()
  @must_send(player, line)
  rows = @pages[player].lines().map(row => row.words().list().join(" "))
  rows.filter(row => row != "")
}

// The players take their turns in order, and all but the last first mistype the word at `at`. The
// model knows nothing of that, since a slip that's fixed has to leave no trace.
fn Party.say_by_way_of_a_slip(edit self, player: Size, words: [Text], at: Size) {
  if player == @clients.size - 1 { return @must_send(player, "say {words.join(" ")}") }
  var typed = copy words
  typed[at] = "slip"
  @must_send(player, "say {typed.join(" ")}")
  awaited = List.filled_by(@clients.size, other => "P{other}")[player + 1..].join(", ")
  expect @answer(player, "fix slip {words[at]}")
    == ["You whisper: {words.join(" ")}", "Waiting for {awaited}."]
}

// `tales` is indexed by author, and `hands`, `notes` and `scores` by player.
type Model {
  party: Party,
  rng: Rng,
  tales: List<Tale>,
  hands: List<List<Text>>,
  notes: List<List<Text>>,
  scores: List<Int>,
}

fn Model.start(player_count: Size, seed: Int) -> Model {
  var party = Party.start(player_count), tales = List<Tale>(), hands = List<List<Text>>()
  for player in 0..player_count {
    party.say_by_way_of_a_slip(player, ["{player}", "keeps", "a", "goat"], 3)
    words = ["{player}", "keeps", "a", "goat"].map(text => Word { text, player, door: 0 })
    tales.push(Tale { words, history: ["P{player} {player} keeps a goat"] })
  }

  for player in 0..player_count { hands.push(party.hand(player)) }
  notes: List<List<Text>> = List.filled_by(player_count, player => [
    "=== Your notes ===",
    "Secret words: {hands[player].join(", ")}",
    "You started: {player} keeps a goat",
  ])

  Model { party, rng: random.new(seed), tales, hands, notes, scores: List.filled(player_count, 0) }
}

fn Model.size(self) -> Size { @tales.size }

fn Model.revise(edit self, player: Size, door: Size) {
  screen = @party.answer(player, "look")
  author =
    @tales.find_where(tale => tale.texts().join(" ") == screen[2]) else panic("no such rumor")
  expect screen[0] == "=== Door {door} of {@size() - 1} ===" and @tales[author].history.size == door
  expect screen[3] == "Secret words to slip in: {@hands[player].join(", ")}"
  expect screen[4] == "You may add, drop or replace 2 words in all."
  expect @party.answer(player, "notes") == @notes[player] + ["Door {door}: {screen[2]}"]

  is_secret = @rng.chance(0.5)
  text = if is_secret { pick(edit @rng, @hands[player]) } else { "word{door}" }
  telling = @tales[author].edit_once(Word { text, player, door, is_secret }, edit @rng)
  words = @tales[author].texts()
  if @rng.chance(0.5) {
    @party.say_by_way_of_a_slip(player, words, @rng.below(words.size))
  } else {
    @party.must_send(player, "say {words.join(" ")}")
  }

  @party.type_spare_done(player)
  @notes[player].push("Door {door}: {telling}")
}

// Reads the sentences in the player's notes as the player would.
fn Model.has_noted(self, player: Size, word: Str) -> Bool {
  @notes[player][2..].any(row => {
    (row.cut(':').1 else "").words().any(noted => sentence.spoken(noted) == word)
  })
}

// Asks about a word that some rumor has or had. Returns whether that used a guess.
fn Model.guess_dropper(edit self, player: Size, author: Size) -> Bool {
  source = @tales[if @rng.chance(0.7) { author } else { @rng.below(@size()) }]
  leads = source.drops + [(pick(edit @rng, source.texts()), Size(@rng.below(@size())))]
  (word, lead) = leads[@rng.below(leads.size)]
  suspect = if @rng.chance(0.7) { lead } else { @rng.below(@size()) }
  refusal: Text? = if @tales[author].texts().has(word) {
    "! That word came home. Type: guess WORD NAME\n"
  } else if not @has_noted(player, word) {
    "! That word isn't in your notes. Type notes to see them.\n"
  } else if suspect == player or suspect == author {
    "! Name someone other than yourself and the rumor's author.\n"
  } else {
    none
  }

  expect run_line(@party.clients[player], "dropped {word} P{suspect}") == refusal
  if refusal is not none { return false }
  edit tale = @tales[author]
  is_right = tale.drops.has((word, suspect))
  verdict = if is_right { "+2 rightly" } else { "wrongly" }
  tale.verdicts.push("P{player} {verdict} suspected P{suspect} of dropping \"{word}\"")
  if is_right { tale.right_guessers.push(player) }
  true
}

// Tries one guess of each kind, and ends the player's turn.
fn Model.guess(edit self, player: Size, author: Size) {
  has_guessed = @guess_dropper(player, author)
  edit tale = @tales[author]
  screen = @party.answer(player, "look")
  neighbors = List.filled_by(@scores.size, other => "P{other}").filter(name => name != "P{author}")
  expect screen[0] == "=== P{author}'s rumor comes home ({author + 1} of {@scores.size}) ==="
  expect screen[1] == tale.texts().join(" ") and screen[3] == "Neighbors: {neighbors.join(", ")}"
  expect @party.answer(player, "notes") == @notes[player]

  edit word = tale.words[@rng.below(tale.words.size)]
  suspect = if @rng.chance(0.5) { word.player } else { @rng.below(@scores.size) }
  is_fair = suspect != player and suspect != author
  expect @party.send(player, "guess {word.text} P{suspect}") == is_fair
  if is_fair {
    verdict = if suspect == word.player { "+2 rightly" } else { "wrongly" }
    tale.verdicts.push("P{player} {verdict} suspected P{suspect} of \"{word.text}\"")
    if suspect == word.player {
      tale.right_guessers.push(player)
      word.catchers.push("P{player}")
    }
  }

  // After two guesses, this is a spare one.
  @party.must_send(player, "done")
}

fn Model.ranking(self) -> List<Int> {
  List.filled_by(@size(), player => player).sorted_by(player => -@scores[player])
}

// Adds a rumor's points to the scores, and returns what its reveal should say.
fn Model.tell_all(edit self, author: Size) -> List<Text> {
  tale = @tales[author]
  for word in tale.words { @scores[word.player] += tale.points(word) }
  for player in tale.right_guessers { @scores[player] += 2 }

  var rows: List<Text> = ["=== The truth about P{author}'s rumor ({author + 1} of {@size()}) ==="]
  rows += tale.history + ["Who gets the credit:"] + tale.credit_rows()
  rows.push(if tale.verdicts.is_empty() { "Nobody guessed." } else { "Guesses:" })
  rows += tale.verdicts
  rows.push("Scores: {@ranking().map(player => "P{player} {@scores[player]}").join(", ")}")
  rows
}

fn Model.final_screen(self) -> List<Text> {
  standings = @ranking()
    .map(player => "P{player} {@scores[player]} (secret words: {@hands[player].join(", ")})")
  top = @scores[@ranking()[0]]
  var best = @ranking().filter(player => @scores[player] == top).map(player => "P{player}")
  last = best.pop() else panic("nobody won")
  verdict = if best.is_empty() {
    "{last} is the talk of the street!"
  } else {
    "It's a tie! {best.join(", ")} and {last} are the talk of the street."
  }

  ["=== Final scores ==="] + standings + [verdict]
}

test "every history, credit, verdict and score on the screen agrees with a plain model" (
  seed: u32,
  player_count: PlayerCount,
) with Shared = town.new(rules), Random = FakeRandom { seed } {
  var model = Model.start(player_count, seed)
  for door in 1..player_count {
    for player in 0..player_count { model.revise(player, door) }
  }

  for author in 0..player_count {
    for player in 0..player_count { model.guess(player, author) }
  }

  var screen = List<Text>()
  for author in 0..player_count {
    expected = model.tell_all(author)
    for player in 0..player_count {
      expect model.party.answer(player, "look").first_items(expected.size) == expected
      expect model.party.answer(player, "notes") == model.notes[player]
      screen = model.party.answer(player, "done")
    }
  }

  expect screen[..screen.size - 1] == model.final_screen()
}

// A plain model of the clock in a game of four. Its times are in milliseconds. The server looks at
// its clock on each whole second and the players act halfway between, so there are no ties.
type Player = Int where 0 <= it < 4
type Pause = Int where 1 <= it <= 7
type RoundCount = Int where 0 <= it <= 8
type Verb = say | fix | guess | dropped | done | pass

type Event =
  | move(Player, Verb)
  | fair_guess(Player)
  | all_play(last: Player)
  | others_pass(Player)
  | cut_off(Player)
  | all_cut_off
  | quit(Player)
  | rejoin(Player)
  | pause(seconds: Pause)
  | long_pause
  | run_out_the_clock

data Finish { round: Size, at: Int }

// `minute_ends` is set while a player who was cut off is still waited for. `finish` is set if their
// last accepted move was a sentence or a second guess, and no `done` has been refused for it.
data Seat {
  is_done: Bool = false,
  said: Text? = none,
  guess_count: Size = 0,
  finish: Finish? = none,
  refused_until: Int = 0,
  is_connected: Bool = true,
  minute_ends: Int? = none,
}

fn Seat.is_here(self) -> Bool { @is_connected or @minute_ends is not none }

type Timetable {
  party: Party,
  keys: List<Text>,
  round_time: Int,
  deadline: Int,
  now: Int = 500,
  round: Size = 0,
  seats: List<Seat> = List.filled(4, Seat {}),
}

const too_late = "! Time ran out on the last round. Read this one, and try again in a moment.\n"
const round_had_ended = "! That round had ended. Type done again to end your turn in this one.\n"

fn Timetable.start(round_time: Int) -> Timetable {
  var party = Party.start(4), keys = List<Text>()
  for player in 0..4 { keys.push(party.key(player)) }
  Timetable { party, keys, round_time, deadline: 500 + round_time }
}

fn Timetable.is_over(self) -> Bool { @round == 12 or not @seats.any(seat => seat.is_here()) }

fn Timetable.heading(self) -> Text {
  author = @round % 4
  match @round {
    0 => "Start a rumor"
    1..=3 => "Door {@round} of 3"
    4..=7 => "P{author}'s rumor comes home ({author + 1} of 4)"
    else => "The truth about P{author}'s rumor ({author + 1} of 4)"
  }
}

fn Timetable.awaited(self) -> List<Text> {
  List
    .filled_by(4, player => player)
    .filter(player => @seats[player].is_here() and not @seats[player].is_done)
    .map(player => "P{player}")
}

fn Timetable.next_round(edit self, is_time_up: Bool) {
  for edit seat in @seats {
    seat.refused_until = if is_time_up and not seat.is_done { @now + 5000 } else { 0 }
    seat.is_done = false
    seat.said = none
    seat.guess_count = 0
  }

  @round += 1
  @deadline = @now + @round_time
}

fn Timetable.move_on_if_all_are_done(edit self) {
  if not @is_over() and @awaited().is_empty() { @next_round(is_time_up: false) }
}

fn Timetable.wait_a_second(edit self) {
  _ = tasks.sleep(1s)
  @now += 500
  if not @is_over() and @now >= @deadline { @next_round(is_time_up: true) }
  for edit seat in @seats {
    if seat.minute_ends is some(end) and @now >= end { seat.minute_ends = none }
  }

  @move_on_if_all_are_done()
  @now += 500
}

// `say` signs the rumor at the door, and fixes and guesses are about a word that no rumor has.
fn Timetable.move(edit self, player: Size, verb: Verb) {
  if @is_over() or not @seats[player].is_connected { return }
  line = match verb {
    :say if @round == 0 => "say p{player} keeps a goat"
    :say => "say {@party.answer(player, "look")[2]} p{player}"
    :fix | :guess | :dropped => "{verb.name} xyzzy P0"
    :done | :pass => "{verb.name}"
  }

  is_late = @now < @seats[player].refused_until
  complaint = run_line(@party.clients[player], line)
  expect (complaint == too_late) == is_late
  if verb is :fix and not is_late {
    expect complaint
      == if @seats[player].said is not none {
        "! That word isn't in what you said.\n"
      } else {
        "! You haven't said anything in this round.\n"
      }
  }

  if is_late or verb is (:fix | :guess | :dropped) or (verb is :say and @round > 3) { return }
  if verb is :say {
    if @seats[player].is_done { return }
    @seats[player].said = line.trim_prefix("say ")
    @seats[player].finish = Finish { round: @round, at: @now }
  } else {
    is_spare = @seats[player].finish.take() is some(finish)
      and finish.round < @round
      and @now - finish.at < 5000
    @party.read(player)
    expect @party.pages[player].ends_with(round_had_ended) == is_spare
    @party.pages[player].clear()
    if is_spare { return }
  }

  @seats[player].is_done = true
  @move_on_if_all_are_done()
}

// Guesses about the next word of the rumor that has come home, if the player may.
fn Timetable.guess_fairly(edit self, player: Size) {
  seat = @seats[player]
  if @is_over() or @round is not 4..=7 or seat.is_done or not seat.is_connected { return }
  word = sentence.parse(@party.answer(player, "look")[1])[seat.guess_count]
  suspect = [0, 1, 2].first_where(other => other != player and other != @round % 4)
    else panic("two players can't rule out three")
  is_late = @now < seat.refused_until
  expect @party.send(player, "guess {word} P{suspect}") == not is_late
  if is_late { return }

  is_second = seat.guess_count == 1
  @seats[player].guess_count += 1
  @seats[player].is_done = is_second
  @seats[player].finish = if is_second { Finish { round: @round, at: @now } } else { none }
  @move_on_if_all_are_done()
}

// Everyone says a sentence or makes both guesses, whichever the round takes.
fn Timetable.all_play(edit self, last: Size) {
  is_guessing = @round > 3
  for turn in 1..=4 {
    player = (last + turn) % 4
    if is_guessing {
      for _ in 0..2 { @guess_fairly(player) }
    } else {
      @move(player, :say)
    }
  }
}

fn Timetable.hang_up(edit self, player: Size, has_quit: Bool) {
  if not @seats[player].is_connected { return }
  if has_quit { @party.must_send(player, "quit") }
  disconnect(@party.clients[player])
  @seats[player].is_connected = false
  @seats[player].minute_ends = if has_quit { none } else { @now + 60_000 }
  @move_on_if_all_are_done()
}

fn Timetable.rejoin(edit self, player: Size) {
  if @seats[player].is_connected { return @party.take_over(player, @keys[player]) }
  @party.clients[player] = connect()
  answer = @party.answer(player, "rejoin Elm {@keys[player]}")
  expect answer[0]
    == if @is_over() { "! That key opens no door there. Goodbye." } else { "P{player} is back." }
  if not @is_over() { expect answer[1..] == @party.answer(player, "look") }
  @seats[player].is_connected = not @is_over()
  @seats[player].minute_ends = none
}

fn Timetable.play(edit self, event: Event) {
  match event {
    :move(player, verb) => @move(player, verb)
    :fair_guess(player) => @guess_fairly(player)
    :all_play(last) => @all_play(last)
    :others_pass(slow) => for player in 0..4 {
      if player != slow { @move(player, :pass) }
    }
    :cut_off(player) => @hang_up(player, has_quit: false)
    :all_cut_off => for player in 0..4 { @hang_up(player, has_quit: false) }
    :quit(player) => @hang_up(player, has_quit: true)
    :rejoin(player) => @rejoin(player)
    :pause(seconds) => for _ in 0..seconds { @wait_a_second() }
    :long_pause => for _ in 0..55 { @wait_a_second() }
    :run_out_the_clock => {
      round = @round
      while @round == round and not @is_over() { @wait_a_second() }
    }
  }
}

// The rows of a player's screen that speak to them about their turn.
fn Timetable.rows_about_turn(self, player: Size) -> List<Text> {
  seat = @seats[player]
  if seat.is_done {
    said = seat.said else return ["You've had your turn."]
    return ["You've had your turn.", "You said: {said}", "To correct a word, type: fix WRONG RIGHT"]
  }

  match @round {
    0 => [
      "Make up some gossip. About ten words works well.",
      "Type: say YOUR SENTENCE. Or, for a ready-made one, type: pass",
    ]
    1..=3 => [
      "You may add, drop or replace 2 words in all.",
      "Type: say THE WHOLE SENTENCE, your way. Or type: pass",
    ]
    4..=7 => [
      "Who slipped in which word? You have {["2 guesses", "1 guess"][seat.guess_count]}.",
      "To spend a guess on who took a word out, type: dropped WORD NAME",
      "Type: guess WORD NAME. Or type: done",
    ]
    else => ["When you've read it, type: done"]
  }
}

// Rumors are in lower case and have no such colon, and `notes` works at any time.
fn is_about_turn(row: Str) -> Bool {
  ["You", "Make up", "Type: ", "type: "].any(words => row.contains(words))
    and not row.ends_with("type: notes")
}

fn Timetable.compare_screens(edit self) {
  for player in 0..4 {
    if not @seats[player].is_connected { continue }
    screen = @party.answer(player, "look")
    if @is_over() {
      expect screen[0].starts_with("On Elm: ")
    } else {
      expect screen[0] == "=== {@heading()} ==="
      expect screen.last() == "Waiting for {@awaited().join(", ")}."
      about_turn = @rows_about_turn(player)
      expect screen.filter(row => is_about_turn(row)) == about_turn
      if @seats[player].is_done {
        expect screen[..screen.size - 1].last_items(about_turn.size) == about_turn
      }

      notes = @party.answer(player, "notes")
      expect notes.count(row => row.starts_with("Door ")) == min(@round, 3)
      expect (notes[1] == "Nothing yet.") == (@round == 0 and not @seats[player].is_done)
    }
  }
}

fn compare_with_timetable(round_time: Duration, rounds_passed: Size, events: [Event]) {
  with Shared = town.new(HouseRules { ..rules, round_time }) {
    tasks.cancel_when(() => {
      _ = tasks.sleep(500ms)
      var table = Timetable.start(round_time.ms())
      for turn in 0..4 * rounds_passed { table.move(turn % 4, :pass) }
      for event in events {
        if table.is_over() { break }
        table.play(event)
        table.compare_screens()
      }

      for player in 0..4 { table.rejoin(player) }
      table.compare_screens()
    }, town.keep_time)
  }
}

test "whenever people move, leave or come back, the game agrees with a plain model of the clock" (
  events: List<Event>,
  has_long_rounds: Bool,
  rounds_passed: RoundCount,
) {
  compare_with_timetable(if has_long_rounds { 90s } else { 20s }, rounds_passed, events)
}

// Drawn events seldom put a `done` this soon after a round that everyone has played.
test "in any round, and whatever comes between, a spare done agrees with the model of the clock" {
  between: List<Event> = each(
    [],
    [:pause(4)],
    [:pause(5)],
    [:cut_off(0), :rejoin(0)],
    [:quit(0), :others_pass(0), :rejoin(0)],
    [:move(0, :fix), :move(0, :guess)],
    [:move(0, :say)],
    [:fair_guess(0)],
    [:pause(3), :all_play(0), :pause(3)],
  )
  events = [Event.all_play(each(0, 1))] + between + [:move(0, :done), :move(0, :pass)]
  compare_with_timetable(20s, rounds_passed: each(0..8), events)
}
