// Plays generated games, and reads everybody's mail for anything that they shouldn't know. Every
// version of a rumor is a single word that no other version has, such as "mark7".
import tasks

type Action = revise | overreach | pass | guess | look | reconnect | drop_out | cut_off
type PlayerCount = Int where 4 <= it <= 10
type Pick = Int where 0 <= it < 10

// What the test knows about the versions, from the commands that it sent.
data Marks {
  count: Int = 0,
  // These were said in this round, and the Size is the player who said each.
  fresh: Map<Text, Size> = Map(),
  // These have been replaced, and the Round is when.
  replaced: Map<Text, game.Round> = Map(),
  // The one version that each player has been shown in this round.
  shown: Map<Size, Text> = Map(),
}

fn Street.round(self) -> game.Round { @game?.round else :over }

fn Street.secrets_of(self, player: Size) -> List<Text> {
  if @game?.view(player) is some(:doorstep(_, _, secrets)) { secrets } else { [] }
}

fn Street.act(edit self, edit marks: Marks, player: Size, action: Action) {
  (client, now) = (ClientId(player), Clock.monotonic())
  if @residents[player].client() is none or action is :reconnect {
    _ = @rejoin(client, copy @residents[player].key)
    return
  }

  match action {
    :revise => {
      marks.count += 1
      (mark, round) = ("mark{marks.count}", @round())
      @say(client, mark, now) catch _ { return }
      marks.fresh[mark] = player
      if marks.shown.get(player) is some(heard) { marks.replaced[heard] = round }
    }
    :overreach => if @round() is not :writing {
      @say(client, "a b c", now) catch _ {}
    }
    :pass => if @round() is not :writing {
      @pass(client, now) catch :too_late {}
    }
    :guess => @guess(client, :planted, marks.shown.get(player) else "none", "P1", now) catch _ {}
    :look | :reconnect => @look(client)
    :drop_out => @leave(client)
    :cut_off => @cut_off(client, now)
  }
}

fn expect_no_leak(round: game.Round, edit marks: Marks, secrets: [List<Text>], letter: Letter) {
  reader = Size(Int(letter.to))
  for word in letter.text.words().map(word => sentence.spoken(word)) {
    for owner, hand in secrets { expect owner == reader or not hand.has(word) }
    if not word.starts_with("mark") { continue }
    if marks.fresh.get(word) is some(speaker) {
      expect speaker == reader
      continue
    }

    expect round is not :writing
    expect (marks.replaced.get(word) else round) == round
    expect (marks.shown.get(reader) else word) == word
    marks.shown[reader] = word
    if round is :passing(_) { expect marks.shown.values().count(seen => seen == word) == 1 }
  }
}

test "until the reveal, mail has only the reader's own version and secrets" (
  seed: Int,
  player_count: PlayerCount,
  actions: List<(Pick, Action)>,
) {
  var street = Street.new("Elm", HouseRules { allowance: 2, round_time: 60s })
  var rng = random.new(seed), marks = Marks {}
  for player in 0..player_count { street.join(ClientId(player), "P{player}") }
  street.start(ClientId(0), edit rng)
  _ = street.take_mail()
  for player in 0..player_count { street.act(edit marks, player, :revise) }
  secrets = List.filled_by(player_count, player => street.secrets_of(player))

  var round: game.Round = :writing, turn = 0
  while street.round() is not :revealing(_) {
    for letter in street.take_mail() {
      // A new round's mail begins with its first heading.
      if street.round() != round and letter.text.starts_with("\n===") {
        round = street.round()
        marks.fresh.clear()
        marks.shown.clear()
      }

      expect_no_leak(round, edit marks, secrets, letter)
    }

    turn += 1
    _ = tasks.sleep(2s)
    if turn % 12 == 0 or actions.is_empty() {
      _ = tasks.sleep(1h)
      street.check_alarm(Clock.monotonic())
      if street.round() == round { street.give_up_on_overdue(Clock.monotonic()) }
    } else {
      (pick, action) = actions[turn % actions.size]
      street.act(edit marks, (pick + turn / actions.size) % player_count, action)
    }
  }
}

// Before a game, some players move out, though never the last. Others move in, up to `size`.
data Turnover { leavers: List<Pick>, size: PlayerCount }

test "whoever comes and goes, a street gets no ready-made rumor twice in its first ten games" (
  seed: Int,
  turnovers: [Turnover; 10],
) {
  var street = Street.new("Elm", HouseRules { allowance: 2, round_time: 60s })
  var rng = random.new(seed), newcomers = 0, dealt = Set<List<Text>>()
  for Turnover { leavers, size } in turnovers {
    for pick in leavers {
      if street.residents.size > 1 and street.residents.get(pick)?.client() is some(client) {
        street.leave(client)
      }
    }

    while street.residents.size < size {
      newcomers += 1
      street.join(ClientId(newcomers), "P{newcomers}")
    }

    street.start(street.residents[0].client() else panic("a seat is empty"), edit rng)
    street.end_round()
    for player in 0..street.residents.size {
      expect street.game?.notes(player).started is some(words) and dealt.add(words)
    }

    street.end_game()
  }
}
