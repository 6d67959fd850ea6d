// A `Party` plays through `run_line` and the outboxes, with no sockets. The rigs in rigs/ use it to
// play generated games.
import clock { FakeRandom }
import random { Rng }
import ./street { HouseRules }

pub type PlayerCount = Int where 4 <= it <= 10

pub const rules = HouseRules { allowance: 2, round_time: 20s }

// The players of Elm, and all that each has read. They type lines as a connection would.
pub data Party { clients: List<ClientId> = [], pages: List<Text> = [] }

fn connect() -> ClientId { shared_state.change(Shared, (state, _) => state.connect()) }

pub fn Party.size(self) -> Size { @clients.size }

// The players are named P0, P1 and so on. They all join, and P0 starts a game.
pub fn Party.start(player_count: Size) -> Party {
  var party = Party {}
  for player in 0..player_count {
    party.clients.push(connect())
    party.pages.push("")
    party.must_send(player, "join Elm P{player}")
  }

  party.must_send(0, "start")
  party
}

pub fn Party.read(edit self, player: Size) {
  outbox = shared_state.change(Shared, (state, _) => state.take_outbox(@clients[player]))
  @pages[player].add(outbox.text)
}

// Returns the refusal, if there is one, and reads nothing.
pub fn Party.try_line(self, player: Size, line: Str) -> Text? { run_line(@clients[player], line) }

// Returns whether the line was accepted.
pub fn Party.send(edit self, player: Size, line: Str) -> Bool {
  complaint = @try_line(player, line)
  @read(player)
  if complaint is some(text) { @pages[player].add(text) }
  complaint is none
}

pub fn Party.must_send(edit self, player: Size, line: Str) { expect @send(player, line) }

// This follows a sentence or a second guess, and costs nothing even if that ended the round.
pub fn Party.type_spare_done(edit self, player: Size) { @must_send(player, "done") }

// What the player reads in answer to a line, without blank lines or the padding of columns.
pub fn Party.answer(edit self, player: Size, line: Str) -> List<Text> {
  @read(player)
  @pages[player].clear()
  @must_send(player, line)
  rows = @pages[player].lines().map(row => row.words().list().join(" "))
  rows.filter(row => row != "")
}

// The rest of the line on which the player first read `label`.
pub fn Party.read_after(edit self, player: Size, label: Str) -> Text {
  @read(player)
  (_, rest) = @pages[player].cut_text(label)
  (rest else panic("P{player} never read {label}")).lines()[0]
}

pub fn Party.key(edit self, player: Size) -> Text { @read_after(player, "type: rejoin Elm ") }

pub fn Party.hand(edit self, player: Size) -> List<Text> {
  @read_after(player, "Secret words to slip in: ").split_text(", ").map(word => copy word)
}

pub fn Party.hang_up(self, player: Size) { disconnect(@clients[player]) }

// Gives the player a new connection, which has no seat yet.
pub fn Party.dial(edit self, player: Size) { @clients[player] = connect() }

pub fn Party.reconnect(edit self, player: Size) {
  key = @key(player)
  @hang_up(player)
  @dial(player)
  @must_send(player, "rejoin Elm {key}")
}

// Takes a seat with a new connection, and only then closes the one that had it.
pub fn Party.take_over(edit self, player: Size, key: Str) {
  displaced = replace(edit @clients[player], connect())
  @must_send(player, "rejoin Elm {key}")
  disconnect(displaced)
}

pub fn pick(edit rng: Rng, words: [Text]) -> Text { words[rng.below(words.size)] }

test "the system's random numbers decide each key, so a name or a seat doesn't give it away" {
  var keys = Set<Text>()
  for seed in 0..40 {
    with Shared = town.new(rules), Random = FakeRandom { seed: u64(seed) } {
      var party = Party.start(10)
      for player in 0..10 { keys.add(party.key(player)) }
    }
  }

  expect keys.size == 400 and keys.all(key => key.size == 32)
}
