// The rules of one game. It's played in rounds, and in each of them all the players act at once.
// The rumors and the secrets are private to this module, which gives them out only through `view`,
// `turn` and `notes`.
part proofs/fixing, proofs/secrecy

import random
import ./align { Step, align, edits, turns_into }
import ./deck
import ./refusal { Refusal }
import ./route { Route }
import ./rumor { Rumor, TooManyEdits, Version, follows }
import ./scoring { Deed, Guess, Tally, names_culprit, points_earned, worth }

pub const min_players = 4
pub const max_players = 10
pub const guesses_each = 2  // for each rumor

pub type Round =
  | writing
  | passing(door: Size)
  | guessing(author: Size)
  | revealing(author: Size)
  | over

// The order of the rounds: the writing, each door, the guesses on each rumor, and only then each
// rumor's reveal.
pub spec fn rounds_before(round: Round, player_count: Int) -> Int {
  match round {
    :writing => 0
    :passing(door) => door
    :guessing(author) => player_count + author
    :revealing(author) => 2 * player_count + author
    :over => 3 * player_count
  }
}

pub spec fn is_revealed(round: Round) -> Bool { round is :revealing(_) | :over }

// All that one player may know in a round.
pub type View =
  | blank_page
  | doorstep(door: Size, heard: List<Text>, secrets: List<Text>)
  | homecoming(author: Size, words: List<Text>)
  | reveal_of(story: Story, scores: List<Int>)
  | final_scores(scores: List<Int>, secrets: List<List<Text>>)

// How far one player has got in this round. `said` is their sentence, with any fixes.
pub data Turn { is_over: Bool, guesses_left: Int, said: List<Text>? }

// A rumor's full history. `tellers` has the player who made each version.
pub data Story { author: Size, tellers: List<Size>, versions: List<Frozen<Version>>, tally: Tally }

// One player's own record of the game. It doesn't say whose rumor came to which door.
pub data Notes { secrets: List<Text> = [], started: List<Text>? = none, visits: List<Visit> = [] }

// A rumor's stop at a player's door. `passed_on` is set once their turn there is over.
pub data Visit { handed: List<Text>, passed_on: Frozen<Version>? }

// Whether a player has said a sentence in this round. If so, `before` is its rumor as it was until
// then, which a fix starts again from.
type Speech = silent | spoke(before: Frozen<Rumor>)

// `rumors` is indexed by author, and `secrets`, `is_done` and `speech` by player.
pub type Game {
  pub readonly allowance: Size,
  pub readonly round: Round,
  pub readonly is_done: List<Bool>,
  route: Route,
  rumors: List<Rumor>,
  speech: List<Speech>,
  secrets: List<List<Text>>,
  guesses: List<Guess> = [],
}
  claim min_players <= @is_done.size <= max_players
  claim @route.size() == @is_done.size
    and @rumors.size == @is_done.size
    and @speech.size == @is_done.size
    and @secrets.size == @is_done.size
  claim every rumor in @rumors { rumor.allowance == @allowance }
  claim if @round is :passing(door) { 1 <= door < @is_done.size }
  claim if @round is :guessing(author) | :revealing(author) { author < @is_done.size }

  // The rumors move in step, and each gets exactly one version from each door.
  claim every author, rumor in @rumors {
    rumor.versions.size == match @round {
      :writing => 1
      :passing(door) => if @is_done[@route.teller(author, door)] { door + 1 } else { door }
      :guessing(_) | :revealing(_) | :over => @is_done.size
    }
  }

  // A fix starts from the very history that the player was handed.
  claim every player, speech in @speech {
    if speech is :spoke(was) {
      @is_done[player] and was.allowance == @allowance and match @round {
        :writing => true
        :passing(door) => was.versions == @rumors[@route.author_at(player, door)].versions[..door]
        :guessing(_) | :revealing(_) | :over => false
      }
    }
  }

  // Nobody gets more than two guesses at a rumor, or any before it has come home.
  claim every guess in @guesses {
    rounds_before(:guessing(guess.author), @is_done.size) <= rounds_before(@round, @is_done.size)
  }

  claim every player, is_done in @is_done {
    every author in 0..@is_done.size {
      may_guess = @round == :guessing(author) and not is_done
      guesses_by(@guesses, player, author).size <= if may_guess { 1 } else { 2 }
    }
  }

  // What was dealt lasts the whole game.
  claim every method {
    @secrets == old @secrets and identical(@route, old @route) and @allowance == old @allowance
  }

  claim every method except [end_round] { @round == old @round }
  claim every method except [guess] { @guesses == old @guesses }
  claim every method except [say, end_round] { identical(@speech, old @speech) }

  // Only saying or fixing something changes a rumor's words, or who is credited with them.
  claim every method except [say, fix] {
    every author, rumor in @rumors { reads_the_same(rumor, (old @rumors)[author]) }
  }

  // Once a rumor has left home, its history is only ever added to, apart from a fix.
  claim every method except [fix] {
    if old @round is not :writing {
      every author, rumor in @rumors { (old @rumors)[author].versions.is_prefix_of(rumor.versions) }
    }
  }

  // Once a round has ended, nothing that was said in it can change, even by a fix.
  claim every method {
    every author, was in old @rumors {
      every door, version in was.versions {
        if door < rounds_before(old @round, @is_done.size) {
          @rumors[author].versions.get(door) == version
        }
      }
    }
  }

  // Nobody who has seen a reveal can still change a rumor or make a guess.
  claim every method {
    if is_revealed(old @round) {
      is_revealed(@round) and identical(@rumors, old @rumors) and @guesses == old @guesses
    }
  }

pub spec fn reads_the_same(a: Rumor, b: Rumor) -> Bool {
  a.latest() == b.latest() and a.credits == b.credits and a.versions[0] == b.versions[0]
}

// The sentence that the player has said in this round, as it now stands.
pub spec fn Game.said_by(self, player: Size) -> [Text]? {
  if player >= @size() or @speech[player] is :silent { return none }
  match @round {
    :writing => @rumors[player].latest()
    :passing(door) => @rumors[@route.author_at(player, door)].latest()
    :guessing(_) | :revealing(_) | :over => none
  }
}

pub spec fn guesses_by(guesses: [Guess], guesser: Int, author: Int) -> [Guess] {
  guesses.filter(guess => guess.guesser == guesser and guess.author == author)
}

pub fn Game.new(
  player_count: Size,
  allowance: Size,
  edit ready_mades: deck.ReadyMades,
  edit rng: random.Rng,
) -> Game {
  claim fails == not (min_players <= player_count <= max_players)
  claim if succeeds {
    result.allowance == allowance and result.size() == player_count
  }

  claim if succeeds { result.round is :writing and not result.is_done.has(true) }

  if player_count < min_players { fail Refusal.too_few_players }
  if player_count > max_players { fail Refusal.street_full }
  Game {
    allowance,
    round: :writing,
    is_done: List.filled(player_count, false),
    route: Route.new(player_count, edit rng),
    rumors: ready_mades.deal(player_count, edit rng).map(words => Rumor.new(words, allowance)),
    speech: List.filled(player_count, Speech.silent),
    secrets: deck.deal_secrets(player_count, edit rng),
  }
}

pub fn Game.size(self) -> Size { @is_done.size }

pub fn Game.view(self, player: Size) -> View {
  require player < @size()
  claim if @round is :writing { result == :blank_page }

  // At a door, a player sees their own secrets, and the version from the door before theirs.
  claim if @round is :passing(door) {
    every author, rumor in @rumors {
      if @route.teller(author, door) == player {
        result == :doorstep(door, rumor.versions[door - 1].words, @secrets[player])
      }
    }
  }

  // While the table guesses, it sees only the version that came home.
  claim if @round is :guessing(author) {
    result == :homecoming(author, @rumors[author].versions[@size() - 1].words)
  }

  // The reveal has every version, and credits each final word to whoever had the rumor at the door
  // where that word came in.
  claim if @round is :revealing(author) {
    result is :reveal_of(story, _)
      and story.versions == @rumors[author].versions
      and story.tally.survivors.map(survivor => survivor.word) == @rumors[author].latest()
      and every at, survivor in story.tally.survivors {
        survivor.player == @route.teller(author, @rumors[author].credits[at].door)
      }
  }

  // The history names the author, and the player who had the rumor at each door.
  claim if @round is :revealing(author) {
    result is :reveal_of(story, _)
      and story.author == author
      and story.tellers.size == @size()
      and every door, teller in story.tellers { teller == @route.teller(author, door) }
  }

  // It judges every guess that was made about this rumor, and no other.
  claim if @round is :revealing(author) {
    result is :reveal_of(story, _)
      and story.tally.verdicts.map(verdict => verdict.guess) == @guesses_about(author)
      and every verdict in story.tally.verdicts {
        verdict.is_right == names_culprit(verdict.guess, @rumors[author], story.tellers)
      }
  }

  // The running total has the rumors that have been revealed, and the final one has them all.
  claim if @round is :revealing(author) {
    result is :reveal_of(_, scores) and @are_scores_after(scores, author + 1)
  }

  claim if @round is :over {
    result is :final_scores(scores, secrets)
      and @are_scores_after(scores, @size())
      and secrets == @secrets
  }

  match @round {
    :writing => :blank_page
    :passing(door) => {
      handed = @rumors[@route.author_at(player, door)].versions[door - 1]
      :doorstep(door, handed.words, @secrets[player])
    }
    :guessing(author) => :homecoming(author, copy @rumors[author].latest())
    :revealing(author) => {
      (tellers, versions) = (@tellers(author), @rumors[author].versions)
      :reveal_of(Story { author, tellers, versions, tally: @tally(author) }, @scores(author + 1))
    }
    :over => :final_scores(@scores(@size()), @secrets)
  }
}

pub fn Game.turn(self, player: Size) -> Turn {
  require player < @size()
  claim result.is_over == @is_done[player] and result.said == @said_by(player)
  claim if result.said is not none { result.is_over }

  // A player who still has their turn has what's left of two guesses, which is at least one.
  claim if @round is :guessing(author) and not @is_done[player] {
    result.guesses_left == 2 - guesses_by(@guesses, player, author).size
      and result.guesses_left >= 1
  } else {
    result.guesses_left == 0
  }

  Turn {
    is_over: @is_done[player],
    guesses_left: if @round is :guessing(author) and not @is_done[player] {
      guesses_each - @guesses_made(player, author).size
    } else {
      0
    },
    said: if @speech[player] is :spoke(_) and @author_to_retell(player) is some(author) {
      copy @rumors[author].latest()
    } else {
      none
    },
  }
}

pub fn Game.notes(self, player: Size) -> Notes {
  require player < @size()
  claim result.secrets == if @round is :writing { [] } else { @secrets[player] }
  claim if @round is :writing and not @is_done[player] {
    result.started is none
  } else {
    result.started == @rumors[player].versions[0].words
  }

  // They have each door so far, with the version that the player was handed, and then their own.
  claim result.visits.size == min(rounds_before(@round, @size()), @size() - 1)
  claim every earlier, visit in result.visits {
    every author, rumor in @rumors {
      if @route.teller(author, earlier + 1) == player {
        visit.handed == rumor.versions[earlier].words
          and visit.passed_on == rumor.versions.get(earlier + 1)
      }
    }
  }

  if @round is :writing and not @is_done[player] { return Notes {} }
  Notes {
    secrets: if @round is :writing { [] } else { @secrets[player] },
    started: @rumors[player].versions[0].words,
    visits: List.filled_by(@doors_so_far(), earlier => @visit(player, earlier + 1)),
  }
}

fn Game.doors_so_far(self) -> Size {
  match @round {
    :writing => 0
    :passing(door) => door
    :guessing(_) | :revealing(_) | :over => @size() - 1
  }
}

fn Game.visit(self, player: Size, door: Size) -> Visit {
  versions = @rumors[@route.author_at(player, door)].versions
  Visit { handed: versions[door - 1].words, passed_on: versions.get(door) }
}

// The list of secret words doesn't count.
fn Notes.mention(self, word: Str) -> Bool {
  (@started is some(words) and words.has(word)) or @visits.any(visit => {
    visit.handed.has(word) or (visit.passed_on is some(version) and version.words.has(word))
  })
}

// The word is in a sentence that the player started, was handed or passed on, in any rumor.
spec fn Game.has_met(self, player: Int, word: Str) -> Bool {
  any author, rumor in @rumors {
    any door, version in rumor.versions {
      version.words.has(word)
        and (@route.teller(author, door) == player
          or (door + 1 < @size() and @route.teller(author, door + 1) == player))
    }
  }
}

spec fn Game.guesses_about(self, author: Int) -> [Guess] {
  @guesses.filter(guess => guess.author == author)
}

// What a player earns from one author's rumor.
spec fn Game.points_from(self, author: Int, player: Int) -> Int {
  if not (0 <= author < @size()) { return 0 }
  tellers = range_list(0, @size()).map(door => @route.teller(author, door))
  points_earned(@rumors[author], tellers, @secrets, @guesses_about(author), player)
}

spec fn Game.are_scores_after(self, scores: [Int], rumor_count: Int) -> Bool {
  scores.size == @size() and every player, score in scores {
    score == range_list(0, rumor_count).sum(author => @points_from(author, player))
  }
}

fn Game.tellers(self, author: Size) -> List<Size> {
  List.filled_by(@size(), door => @route.teller(author, door))
}

fn Game.tally(self, author: Size) -> Tally {
  claim every player in 0..@size() { worth(result, player) == @points_from(author, player) }

  guesses = @guesses.filter(guess => guess.author == author)
  scoring.tally(@rumors[author], @tellers(author), @secrets, guesses)
}

// Each player's points from the first `rumor_count` rumors.
fn Game.scores(self, rumor_count: Size) -> List<Int> {
  claim @are_scores_after(result, rumor_count)

  tallies = List.filled_by(rumor_count, author => @tally(author))
  List.filled_by(@size(), player => tallies.sum(tally => tally.points_of(player)))
}

// Starts the player's own rumor, or revises the one at their door. Either ends their turn.
pub fn Game.say(edit self, player: Size, words: [Text]) {
  require player < @size()
  claim if fails { identical(self, old self) }
  claim if (old @is_done)[player] or @round is not (:writing | :passing(_)) { fails }
  claim if succeeds { @is_done == (old @is_done).with_item_at(player, true) }
  claim if succeeds { @said_by(player) == words }

  // An opening sentence is always accepted, and becomes the player's own rumor.
  claim if @round is :writing and not (old @is_done)[player] {
    succeeds and every author, rumor in @rumors {
      if author == player {
        rumor.latest() == words
      } else {
        identical(rumor, (old @rumors)[author])
      }
    }
  }

  // A player's revision is refused only if they've had their turn, or it can't fit the allowance.
  claim if fails and not @is_done[player] and @round is :passing(door) {
    handed = @rumors[@route.author_at(player, door)].versions[door - 1].words
    every steps: List<Step> {
      if turns_into(steps, handed, words) { edits(steps) > @allowance }
    }
  }

  // The player changes the rumor that they were handed, and no other.
  claim if succeeds and @round is :passing(door) {
    every author, rumor in @rumors {
      if @route.teller(author, door) == player {
        was = (old @rumors)[author]
        rumor.latest() == words
          and @speech[player] == :spoke(Frozen.of(was))
          and rumor.versions.size == door + 1
          and follows(rumor.credits, was.credits, align(was.latest(), words), door)
      } else {
        identical(rumor, (old @rumors)[author])
      }
    }
  }

  if @is_done[player] { fail Refusal.already_done }
  author = @author_to_retell(player) else fail Refusal.nothing_to_say
  retold = @retold(@rumors[author], words)
  @speech[player] = :spoke(Frozen.of(replace(edit @rumors[author], retold)))
  @is_done[player] = true
}

// Puts `right` in place of every `wrong` in what the player has said in this round, and returns the
// corrected sentence. Each is none if what the player typed for it isn't one word.
pub fn Game.fix(edit self, player: Size, wrong: Text?, right: Text?) -> List<Text> {
  require player < @size()
  claim if fails { identical(self, old self) }
  claim @is_done == old @is_done

  // The refusals come in this order, and only the allowance can refuse any other fix.
  claim match (old self).said_by(player) {
    none => fails Refusal.nothing_said
    some(was) => if not (wrong is some(word) and was.has(word)) {
      fails Refusal.word_not_said
    } else if right is none {
      fails Refusal.not_one_word
    } else {
      succeeds or (fails TooManyEdits { .. } and @round is :passing(_))
    }
  }

  // That happens only if the corrected sentence can't fit it, counting from the version handed
  // over.
  claim if fails TooManyEdits { .. }
      and @round is :passing(door)
      and @said_by(player) is some(was)
      and right is some(word) {
    handed = @rumors[@route.author_at(player, door)].versions[door - 1].words
    every steps: List<Step> {
      if turns_into(steps, handed, corrected(was, wrong, word)) { edits(steps) > @allowance }
    }
  }

  // Every copy is replaced, no other word is, and the result is what the player has now said.
  claim if succeeds and (old self).said_by(player) is some(was) and right is some(word) {
    result == corrected(was, wrong, word) and @said_by(player) == result
  }

  // The credits follow from those that the rumor had before the player spoke.
  claim if succeeds and @round is :passing(door) and @speech[player] is :spoke(was) {
    rumor = @rumors[@route.author_at(player, door)]
    follows(rumor.credits, was.credits, align(was.latest(), result), door)
  }

  // No other rumor changes.
  claim every author, rumor in @rumors {
    @route.teller(author, if @round is :passing(door) { door } else { 0 }) == player
      or identical(rumor, (old @rumors)[author])
  }

  :spoke(before) = @speech[player] else fail Refusal.nothing_said
  author = @author_to_retell(player) else panic("a sentence outlasted its round")
  said = @rumors[author].latest()
  if not said.any(word => word == wrong) { fail Refusal.word_not_said }
  mended = right else fail Refusal.not_one_word
  words = said.map(word => if word == wrong { copy mended } else { copy word })

  // Starting again from before the slip keeps to the allowance, and gives back any credit it took.
  @rumors[author] = @retold(before.value, words)
  words
}

spec fn corrected(words: [Text], wrong: Text?, right: Text) -> [Text] {
  words.map(word => if word == wrong { right } else { word })
}

// Whose rumor the player may say in this round: their own while everyone writes, then the one at
// their door, and none once the rumors are home.
fn Game.author_to_retell(self, player: Size) -> Size? {
  match @round {
    :writing => player
    :passing(door) => @route.author_at(player, door)
    :guessing(_) | :revealing(_) | :over => none
  }
}

// What a rumor becomes when a player says these words in this round.
fn Game.retold(self, take rumor: Rumor, words: [Text]) -> Rumor {
  if @round is :writing { return Rumor.new(words, @allowance) }
  rumor.revise(words)
  rumor
}

// Records a guess about the rumor that has come home. A player's last guess ends their turn.
pub fn Game.guess(edit self, guesser: Size, deed: Deed, word: Str, suspect: Size) {
  require guesser < @size() and suspect < @size()
  claim if fails { identical(self, old self) }
  claim identical(@rumors, old @rumors)
  claim if @round is not :guessing(_) { fails }

  // Every fair guess is accepted, and no other.
  claim if @round is :guessing(author) {
    succeeds
      == (not (old @is_done)[guesser]
        and match deed {
          :planted => @rumors[author].latest().has(word)
          :dropped => not @rumors[author].latest().has(word) and (old self).has_met(guesser, word)
        }
        and suspect != guesser
        and suspect != author
        and every guess in guesses_by(old @guesses, guesser, author) { guess.word != word })
  }

  // It's recorded as it was made, and only the second one ends the turn.
  claim if succeeds and @round is :guessing(author) {
    is_second = guesses_by(@guesses, guesser, author).size == 2
    @guesses == old @guesses + [Guess { guesser, author, deed, word, suspect }]
      and @is_done == (old @is_done).with_item_at(guesser, is_second)
  }

  :guessing(author) = @round else fail Refusal.nothing_to_guess
  if @is_done[guesser] { fail Refusal.already_done }
  came_home = @rumors[author].latest().has(word)
  match deed {
    :planted => if not came_home { fail Refusal.no_such_word }
    :dropped => {
      if came_home { fail Refusal.word_came_home }

      // Asking whether this rumor ever had the word would give away its hidden versions.
      if not @notes(guesser).mention(word) { fail Refusal.not_in_notes }
    }
  }

  if suspect == guesser or suspect == author { fail Refusal.not_a_suspect }

  // With a second try at one word, a player could just name both suspects in a game of four.
  earlier = @guesses_made(guesser, author)
  if earlier.any(guess => guess.word == word) { fail Refusal.guessed_already }
  @guesses.push(Guess { guesser, author, deed, word, suspect })
  @is_done[guesser] = earlier.size + 1 >= guesses_each
}

// The guesses that a player has made about this author's rumor. The claims check this against
// `guesses_by`, so the two are kept apart.
fn Game.guesses_made(self, guesser: Size, author: Size) -> List<Guess> {
  @guesses.filter(guess => guess.guesser == guesser and guess.author == author)
}

// Ends the player's turn as things stand. A rumor at their door goes on unchanged, and if they
// haven't written one, they keep the ready-made one that they were dealt.
pub fn Game.pass(edit self, player: Size) {
  require player < @size()
  claim @is_done == (old @is_done).with_item_at(player, true)

  if @is_done[player] { return }
  if @round is :passing(door) { @rumors[@route.author_at(player, door)].pass_on() }
  @is_done[player] = true
}

// Passes for everyone who hasn't finished, and begins the next round.
pub fn Game.end_round(edit self) {
  // No round is skipped or played twice, and everybody has a turn in each.
  claim if old @round is :over {
    @round is :over
  } else {
    rounds_before(@round, @size()) == rounds_before(old @round, @size()) + 1
  }

  claim not @is_done.has(true)
  claim every player in 0..@size() { @said_by(player) is none }

  for player in 0..@size() {
    invariant every earlier in 0..player { @is_done[earlier] }

    @pass(player)
  }

  (next, nobody) = (@next_round(), List.filled(@size(), false))
  @speech = List.filled(@size(), Speech.silent)
  @round = next
  @is_done = nobody
}

fn Game.next_round(self) -> Round {
  match @round {
    :writing => :passing(1)
    :passing(door) => if door + 1 < @size() { :passing(door + 1) } else { :guessing(0) }
    :guessing(author) => if author + 1 < @size() { :guessing(author + 1) } else { :revealing(0) }
    :revealing(author) => if author + 1 < @size() { :revealing(author + 1) } else { :over }
    :over => :over
  }
}
