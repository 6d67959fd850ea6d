// Tests that nothing hidden from a player shows in what they read, by playing each game twice.
import clock { FakeRandom }
import random { Rng }
import tasks
import ../sentence
import ../talk { Party, PlayerCount, pick, rules }
import ../town { Shared }

const common_words: List<Text> = ["red", "wet", "goat", "hat"]

// What one world deals. The doors are in a ring, so the same `neighbor` always hands to the snoop.
data Deal { seed: u64, neighbor: Size, hands: List<List<Text>> }

// Finds out a world's deal by playing it as far as the first door.
fn rehearse(seed: u64, player_count: Size, snoop: Size) -> Deal {
  with Shared = town.new(rules), Random = FakeRandom { seed } {
    var party = Party.start(player_count), hands = List<List<Text>>()
    for player in 0..player_count { party.must_send(player, "say {player}") }
    for player in 0..player_count { hands.push(party.hand(player)) }
    neighbor = party.read_after(snoop, "Have you heard?\n    ").to_int() else panic("no author")
    Deal { seed, neighbor, hands }
  }
}

// Any two of these are within two edits of each other, and more than that from `far_fetched`.
fn gossip(edit rng: Rng, words: [Text]) -> Text {
  var text = "they say"
  for _ in 0..rng.below(3) { text.add(" {pick(edit rng, words)}") }
  text
}

const far_fetched = "they say red wet goat hat twice"

// Plays one game in two worlds that differ in all that's hidden from one player, the snoop: the
// keys, the order of the doors, the secret words, the versions that don't reach the snoop, and what
// the others guess, fix or have refused. Until the reveal, the snoop must read the same text in
// both.
//
// `shown` draws what's the same in both worlds, and `hidden` draws what isn't. `probes` are the
// words that the snoop asks about.
type World { party: Party, deal: Deal, snoop: Size, probes: List<Text>, shown: Rng, hidden: Rng }

fn World.size(self) -> Size { @party.size() }

// Someone may reconnect as a round begins. Returns the order in which the players take their turns.
fn World.begin_round(edit self) -> List<Size> {
  if @shown.chance(0.3) { @party.reconnect(@shown.below(@size())) }
  var order = List.filled_by(@size(), player => Size(player))
  @shown.shuffle(edit order)
  order
}

// Waits until time is up, and the player who was late may move again.
fn World.wait_for_clock(edit self) {
  rounds_timed_out = @party.pages[@snoop].count("Time's up.")
  while @party.pages[@snoop].count("Time's up.") == rounds_timed_out {
    _ = tasks.sleep(1s)
    @party.read(@snoop)
  }

  _ = tasks.sleep(5s)
}

// Plays the writing round, which is door 0, or a later door. Every rumor leaves the last as `home`.
fn World.play_door(edit self, door: Size, home: Str) {
  is_last = door == @size() - 1
  is_midway = door > 0 and not is_last
  snoop_dawdles = is_midway and @shown.chance(0.2)
  for_snoop = gossip(edit @shown, common_words)
  for player in @begin_round() {
    @party.must_send(@snoop, "look")
    @party.must_send(@snoop, "notes")
    if door > 0 { expect not @party.send(@snoop, "say {far_fetched}") }
    if door > 0 and player != @snoop and @hidden.chance(0.3) {
      expect not @party.send(player, "say {far_fetched}")
    }

    if player == @snoop and snoop_dawdles { continue }
    line = if is_last {
      "say {home}"
    } else if player == @snoop {
      "say {gossip(edit @shown, common_words)}"
    } else if player == @deal.neighbor {
      "say {for_snoop}"
    } else if is_midway and @hidden.chance(0.3) {
      "pass"
    } else {
      "say {gossip(edit @hidden, common_words + @deal.hands[player])}"
    }

    @party.must_send(player, line)
    @try_fixes(player)
    if line != "pass" { @party.type_spare_done(player) }
  }

  if snoop_dawdles { @wait_for_clock() }
}

// The snoop probes with fixes. The player who has just moved may make a slip and fix it, which
// leaves their sentence as it was.
fn World.try_fixes(edit self, player: Size) {
  for probe in @probes.first_items(8) { expect not @party.send(@snoop, "fix {probe} ...") }
  for word in ["they", pick(edit @shown, common_words)] { slip_and_fix(edit @party, @snoop, word) }
  if player != @snoop and @hidden.chance(0.5) {
    slip_and_fix(edit @party, player, pick(edit @hidden, common_words + ["they"]))
  }
}

fn slip_and_fix(edit party: Party, player: Size, word: Str) {
  if party.send(player, "fix {word} slip") { party.must_send(player, "fix slip {word}") }
}

// Tries up to four guesses, about words that came home or may have been dropped, and ends the
// player's turn.
fn try_guesses(edit party: Party, player: Size, home: [Text], edit rng: Rng) {
  var accepted = 0
  for _ in 0..rng.below(5) {
    (verb, words) = if rng.chance(0.5) { ("guess", home) } else { ("dropped", common_words[..]) }
    line = "{verb} {pick(edit rng, words)} P{rng.below(party.size())}"
    if party.send(player, line) { accepted += 1 }
    if accepted == 2 { return party.type_spare_done(player) }
  }

  party.must_send(player, "done")
}

fn World.play_guesses(edit self, home: Str) {
  words = sentence.parse(home)
  order = @begin_round()
  for probe in @probes.filter(probe => not words.has(probe)) {
    expect not @party.send(@snoop, "guess {probe} P{@shown.below(@size())}")
  }

  // Naming themselves costs the snoop no guess, and the refusal says what's known about the word.
  for probe in @probes { expect not @party.send(@snoop, "dropped {probe} P{@snoop}") }

  for player in order {
    @party.must_send(@snoop, "look")
    @party.must_send(@snoop, "notes")
    if player == @snoop {
      try_guesses(edit @party, player, words, edit @shown)
    } else {
      try_guesses(edit @party, player, words, edit @hidden)
    }
  }
}

// Returns all that the snoop reads before the reveal, apart from their own key and secret words.
fn read_by(snoop: Size, deal: Deal, probes: List<Text>, script: Int) -> Text {
  with Shared = town.new(rules), Random = FakeRandom { seed: deal.seed } {
    party = Party.start(deal.hands.size)
    (shown, hidden) = (random.new(script), random.new(deal.seed))
    var world = World { party, deal, snoop, probes, shown, hidden }
    home = gossip(edit world.shown, common_words)
    tasks.cancel_when(() => {
      // Playing between the clock's ticks leaves no tie for the two worlds to break differently.
      _ = tasks.sleep(500ms)
      for door in 0..world.size() { world.play_door(door, home) }
      for _ in 0..world.size() { world.play_guesses(home) }
    }, town.keep_time)

    key = world.party.key(snoop)
    (before, after) = world.party.pages[snoop].cut_text("=== The truth about P0's rumor")
    expect after is not none
    before.replace(key, "KEY").replace(deal.hands[snoop].join(", "), "HAND")
  }
}

test "until the reveal, nothing that a player reads depends on what's hidden from them" (
  seed: u32,
  script: Int,
  player_count: PlayerCount,
) {
  snoop = script.floor_mod(player_count)
  deals = [u64(seed), u64(seed) + 1].map(world => rehearse(world, player_count, snoop))
  probes = common_words + deals.flat_map(deal => deal.hands.flat_map(hand => copy hand))
  expect deals[0].hands != deals[1].hands
  expect read_by(snoop, deals[0], probes, script) == read_by(snoop, deals[1], probes, script)
}

// The clock and the count of connections are the same in each of these, so neither can be the seed.
test "the system's random numbers decide the secret words and the order of the doors" {
  deals = List.filled_by(40, seed => rehearse(u64(seed), 4, 0))
  expect Set.of(deals.map(deal => deal.hands)).size == 40
  expect Set.of(deals.map(deal => deal.neighbor)) == Set.of([1, 2, 3])
}
