// Compares the histories, credits, verdicts, scores and notes of generated games with a plain
// model.
import clock { FakeRandom }
import random { Rng }
import ../sentence
import ../talk { Party, PlayerCount, pick, rules }
import ../town { Shared }

// A word of a rumor, and who put it there.
data Word {
  text: Text,
  player: Size,
  door: Size,
  is_secret: Bool = false,
  catchers: List<Text> = [],
}

// One rumor. `history` and `verdicts` are rows of the reveal, and `right_guessers` has a player for
// each guess. `drops` has each word that was taken out, and who did it.
data Tale {
  words: List<Word>,
  history: List<Text>,
  drops: List<(Text, Size)> = [],
  verdicts: List<Text> = [],
  right_guessers: List<Size> = [],
}

fn Tale.texts(self) -> List<Text> { @words.map(word => word.text) }

fn Tale.points(self, word: Word) -> Int {
  later_doors = @history.size - 1 - word.door
  if not word.catchers.is_empty() { return 0 }
  if word.door == 0 { 0 } else if word.is_secret { 3 + later_doors } else { 1 }
}

// Puts in `new`, or drops a word, or passes. The first word stays, since it says whose rumor it is.
// Returns the sentence with its edit marked.
fn Tale.edit_once(edit self, new: Word, edit rng: Rng) -> Text {
  var marked = @texts()
  at = 1 + rng.below(@words.size)
  match (rng.below(4), @words.get(at)?.text) {
    (0, _) => {}
    (1, some(was)) => {
      marked[at] = "[-{was}]"
      @drops.push((was, new.player))
      @words.remove(at)
    }
    (2, some(was)) => {
      marked[at] = "[{was} -> {new.text}]"
      @drops.push((was, new.player))
      @words[at] = new
    }
    else => {
      marked.insert(at, "[+{new.text}]")
      @words.insert(at, new)
    }
  }

  telling = marked.join(" ")
  @history.push("P{new.player} {if telling.has('[') { telling } else { "(passed it on)" }}")
  telling
}

fn Tale.credit_rows(self) -> List<Text> {
  var rows = List<Text>()
  for at, word in @words {
    if word.door == 0 and at > 0 and @words[at - 1].door == 0 {
      rows[rows.size - 1].add(" {word.text}")
      continue
    }

    points = @points(word)
    note = match (word.is_secret, points) {
      (false, 0) if word.door > 0 => " (caught by {word.catchers.join(", ")}!)"
      (true, 0) => " (a secret word, caught by {word.catchers.join(", ")}!)"
      (false, _) => ""
      (true, 3) => " (a secret word!)"
      (true, 4) => " (a secret word, and it got past 1 door!)"
      (true, _) => " (a secret word, and it got past {points - 3} doors!)"
    }

    rows.push("P{word.player}{if word.door == 0 { "" } else { " +{points}" }} {word.text}{note}")
  }

  rows
}

// The players take their turns in order, and all but the last first mistype the word at `at`. The
// model knows nothing of that, since a slip that's fixed has to leave no trace.
fn say_by_way_of_a_slip(edit party: Party, player: Size, words: [Text], at: Size) {
  if player == party.size() - 1 { return party.must_send(player, "say {words.join(" ")}") }
  var typed = copy words
  typed[at] = "slip"
  party.must_send(player, "say {typed.join(" ")}")
  awaited = List.filled_by(party.size(), other => "P{other}")[player + 1..].join(", ")
  expect party.answer(player, "fix slip {words[at]}")
    == ["You whisper: {words.join(" ")}", "Waiting for {awaited}."]
}

// A plain model of who has put in, dropped and caught each word, and so of the notes and the
// scores. It's kept from the lines that the players type. No word is in a rumor twice and each door
// makes one edit at most, so it needs no alignment to know whose a word is.
//
// `tales` is indexed by author, and `hands`, `notes` and `scores` by player.
type ScoreModel {
  party: Party,
  rng: Rng,
  tales: List<Tale>,
  hands: List<List<Text>>,
  notes: List<List<Text>>,
  scores: List<Int>,
}

fn ScoreModel.start(player_count: Size, seed: Int) -> ScoreModel {
  var party = Party.start(player_count), tales = List<Tale>(), hands = List<List<Text>>()
  for player in 0..player_count {
    say_by_way_of_a_slip(edit party, player, ["{player}", "keeps", "a", "goat"], 3)
    words = ["{player}", "keeps", "a", "goat"].map(text => Word { text, player, door: 0 })
    tales.push(Tale { words, history: ["P{player} {player} keeps a goat"] })
  }

  for player in 0..player_count { hands.push(party.hand(player)) }
  notes: List<List<Text>> = List.filled_by(player_count, player => [
    "=== Your notes ===",
    "Secret words: {hands[player].join(", ")}",
    "You started: {player} keeps a goat",
  ])

  ScoreModel {
    party,
    rng: random.new(seed),
    tales,
    hands,
    notes,
    scores: List.filled(player_count, 0),
  }
}

fn ScoreModel.size(self) -> Size { @tales.size }

fn ScoreModel.revise(edit self, player: Size, door: Size) {
  screen = @party.answer(player, "look")
  author =
    @tales.find_where(tale => tale.texts().join(" ") == screen[2]) else panic("no such rumor")
  expect screen[0] == "=== Door {door} of {@size() - 1} ===" and @tales[author].history.size == door
  expect screen[3] == "Secret words to slip in: {@hands[player].join(", ")}"
  expect screen[4] == "You may add, drop or replace 2 words in all."
  expect @party.answer(player, "notes") == @notes[player] + ["Door {door}: {screen[2]}"]

  is_secret = @rng.chance(0.5)
  text = if is_secret { pick(edit @rng, @hands[player]) } else { "word{door}" }
  telling = @tales[author].edit_once(Word { text, player, door, is_secret }, edit @rng)
  words = @tales[author].texts()
  if @rng.chance(0.5) {
    say_by_way_of_a_slip(edit @party, player, words, @rng.below(words.size))
  } else {
    @party.must_send(player, "say {words.join(" ")}")
  }

  @party.type_spare_done(player)
  @notes[player].push("Door {door}: {telling}")
}

// Reads the sentences in the player's notes as the player would.
fn ScoreModel.has_noted(self, player: Size, word: Str) -> Bool {
  @notes[player][2..].any(row => {
    (row.cut(':').1 else "").words().any(noted => sentence.spoken(noted) == word)
  })
}

// Asks about a word that some rumor has or had. Returns whether that used a guess.
fn ScoreModel.guess_dropper(edit self, player: Size, author: Size) -> Bool {
  source = @tales[if @rng.chance(0.7) { author } else { @rng.below(@size()) }]
  leads = source.drops + [(pick(edit @rng, source.texts()), Size(@rng.below(@size())))]
  (word, lead) = leads[@rng.below(leads.size)]
  suspect = if @rng.chance(0.7) { lead } else { @rng.below(@size()) }
  refusal: Text? = if @tales[author].texts().has(word) {
    "! That word came home. Type: guess WORD NAME\n"
  } else if not @has_noted(player, word) {
    "! That word isn't in your notes. Type notes to see them.\n"
  } else if suspect == player or suspect == author {
    "! Name someone other than yourself and the rumor's author.\n"
  } else {
    none
  }

  expect @party.try_line(player, "dropped {word} P{suspect}") == refusal
  if refusal is not none { return false }
  edit tale = @tales[author]
  is_right = tale.drops.has((word, suspect))
  verdict = if is_right { "+2 rightly" } else { "wrongly" }
  tale.verdicts.push("P{player} {verdict} suspected P{suspect} of dropping \"{word}\"")
  if is_right { tale.right_guessers.push(player) }
  true
}

// Tries one guess of each kind, and ends the player's turn.
fn ScoreModel.guess(edit self, player: Size, author: Size) {
  has_guessed = @guess_dropper(player, author)
  edit tale = @tales[author]
  screen = @party.answer(player, "look")
  neighbors = List.filled_by(@scores.size, other => "P{other}").filter(name => name != "P{author}")
  expect screen[0] == "=== P{author}'s rumor comes home ({author + 1} of {@scores.size}) ==="
  expect screen[1] == tale.texts().join(" ") and screen[3] == "Neighbors: {neighbors.join(", ")}"
  expect @party.answer(player, "notes") == @notes[player]

  edit word = tale.words[@rng.below(tale.words.size)]
  suspect = if @rng.chance(0.5) { word.player } else { @rng.below(@scores.size) }
  is_fair = suspect != player and suspect != author
  expect @party.send(player, "guess {word.text} P{suspect}") == is_fair
  if is_fair {
    verdict = if suspect == word.player { "+2 rightly" } else { "wrongly" }
    tale.verdicts.push("P{player} {verdict} suspected P{suspect} of \"{word.text}\"")
    if suspect == word.player {
      tale.right_guessers.push(player)
      word.catchers.push("P{player}")
    }
  }

  // After two guesses, this is a spare one.
  @party.must_send(player, "done")
}

fn ScoreModel.ranking(self) -> List<Int> {
  List.filled_by(@size(), player => player).sorted_by(player => -@scores[player])
}

// Adds a rumor's points to the scores, and returns what its reveal should say.
fn ScoreModel.tell_all(edit self, author: Size) -> List<Text> {
  tale = @tales[author]
  for word in tale.words { @scores[word.player] += tale.points(word) }
  for player in tale.right_guessers { @scores[player] += 2 }

  var rows: List<Text> = ["=== The truth about P{author}'s rumor ({author + 1} of {@size()}) ==="]
  rows += tale.history + ["Who gets the credit:"] + tale.credit_rows()
  rows.push(if tale.verdicts.is_empty() { "Nobody guessed." } else { "Guesses:" })
  rows += tale.verdicts
  rows.push("Scores: {@ranking().map(player => "P{player} {@scores[player]}").join(", ")}")
  rows
}

fn ScoreModel.final_screen(self) -> List<Text> {
  standings = @ranking()
    .map(player => "P{player} {@scores[player]} (secret words: {@hands[player].join(", ")})")
  top = @scores[@ranking()[0]]
  var best = @ranking().filter(player => @scores[player] == top).map(player => "P{player}")
  last = best.pop() else panic("nobody won")
  verdict = if best.is_empty() {
    "{last} is the talk of the street!"
  } else {
    "It's a tie! {best.join(", ")} and {last} are the talk of the street."
  }

  ["=== Final scores ==="] + standings + [verdict]
}

test "every history, credit, verdict and score on the screen agrees with a plain model" (
  seed: u32,
  player_count: PlayerCount,
) with Shared = town.new(rules), Random = FakeRandom { seed } {
  var model = ScoreModel.start(player_count, seed)
  for door in 1..player_count {
    for player in 0..player_count { model.revise(player, door) }
  }

  for author in 0..player_count {
    for player in 0..player_count { model.guess(player, author) }
  }

  var screen = List<Text>()
  for author in 0..player_count {
    expected = model.tell_all(author)
    for player in 0..player_count {
      expect model.party.answer(player, "look").first_items(expected.size) == expected
      expect model.party.answer(player, "notes") == model.notes[player]
      screen = model.party.answer(player, "done")
    }
  }

  expect screen[..screen.size - 1] == model.final_screen()
}
