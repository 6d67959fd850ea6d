// The points for one rumor that has come home.
import ./rumor { Rumor }

pub const points_for_word = 1
pub const points_for_secret = 3
pub const points_for_door = 1
pub const points_for_guess = 2

pub type Deed = planted | dropped

// A guess that `suspect` put `word` into the rumor that `author` started, or took it out.
pub data Guess { guesser: Size, author: Size, deed: Deed, word: Text, suspect: Size }

// An author's own words score nothing, or the longest opening sentence would win.
pub type Origin = opening | added | secret(doors_survived: Size)

// A word of the final rumor, the player who is credited with it, and the players who caught it, in
// the order that they joined.
pub data Survivor { word: Text, player: Size, origin: Origin, catchers: List<Size> }

pub data Verdict { guess: Guess, is_right: Bool }
pub data Tally { survivors: List<Survivor>, verdicts: List<Verdict> }

// The suspect had the rumor at a door where the word came in to stay.
pub spec fn names_planter(guess: Guess, rumor: Rumor, tellers: [Size]) -> Bool {
  any credit in rumor.credits {
    credit.word == guess.word and tellers.get(credit.door) == guess.suspect
  }
}

// The word was in the version handed to the suspect, and isn't in the one that they passed on.
pub spec fn names_dropper(guess: Guess, rumor: Rumor, tellers: [Size]) -> Bool {
  any door in 1..rumor.versions.size {
    tellers.get(door) == guess.suspect
      and rumor.versions[door - 1].words.has(guess.word)
      and not rumor.versions[door].words.has(guess.word)
  }
}

pub spec fn names_culprit(guess: Guess, rumor: Rumor, tellers: [Size]) -> Bool {
  match guess.deed {
    :planted => names_planter(guess, rumor, tellers)
    :dropped => names_dropper(guess, rumor, tellers)
  }
}

pub spec fn catches(guess: Guess, word: Text, planter: Int) -> Bool {
  guess.deed is :planted and guess.word == word and guess.suspect == planter
}

pub spec fn is_caught(word: Text, planter: Int, guesses: [Guess]) -> Bool {
  any guess in guesses { catches(guess, word, planter) }
}

// What the word at this place in the final rumor is worth if it isn't caught, by README.md's table.
// The numbers are written out, so that a slip in the constants doesn't change the claims too.
pub spec fn word_points(rumor: Rumor, at: Int, secrets: [Text]) -> Int {
  claim result >= 0

  credit = rumor.credits.get(at) else return 0
  if credit.door == 0 { return 0 }
  is_first_copy = every earlier in 0..at { rumor.credits[earlier] != credit }
  later_doors = rumor.versions.size - 1 - credit.door
  if secrets.has(credit.word) and is_first_copy { 3 + later_doors } else { 1 }
}

// All that one player earns from one rumor.
pub spec fn points_earned(
  rumor: Rumor,
  tellers: [Size],
  secrets: [List<Text>],
  guesses: [Guess],
  player: Int,
) -> Int {
  // A reveal never lowers a score.
  claim result >= 0

  for_words = range_list(0, rumor.credits.size).sum(at => {
    is_earned = rumor.credits.get(at) is some(credit)
      and tellers.get(credit.door) is some(teller)
      and teller == player
      and not is_caught(credit.word, player, guesses)
    if is_earned { word_points(rumor, at, secrets.get(player) else []) } else { 0 }
  })

  right_guesses =
    guesses.count(guess => guess.guesser == player and names_culprit(guess, rumor, tellers))
  for_words + 2 * right_guesses
}

// Nobody loses a point by a wrong guess, by one about someone else, or for dropping a word.
pub proof fn only_a_catch_costs_points(
  rumor: Rumor,
  tellers: [Size],
  secrets: [List<Text>],
  guesses: [Guess],
  guess: Guess,
  player: Size,
) {
  require guess.deed is :dropped
    or guess.suspect != player
    or not names_planter(guess, rumor, tellers)
  claim points_earned(rumor, tellers, secrets, guesses + [guess], player)
    >= points_earned(rumor, tellers, secrets, guesses, player)
}

// What a tally gives one player.
pub spec fn worth(tally: Tally, player: Int) -> Int {
  for_words = tally.survivors.sum(survivor => {
    if survivor.player == player { survivor.points() } else { 0 }
  })

  right_guesses =
    tally.verdicts.count(verdict => verdict.is_right and verdict.guess.guesser == player)
  for_words + 2 * right_guesses
}

// `tellers` has the player at each of the rumor's doors, and `secrets` has each player's words.
pub fn tally(rumor: Rumor, tellers: [Size], secrets: [List<Text>], guesses: [Guess]) -> Tally {
  require tellers.size == rumor.versions.size

  // Each word of the final rumor goes to exactly one player: the one at the door where it came in.
  claim result.survivors.map(survivor => survivor.word) == rumor.latest()
  claim every at, survivor in result.survivors {
    survivor.player == tellers[rumor.credits[at].door]
  }

  claim result.verdicts.map(verdict => verdict.guess) == guesses
  claim every verdict in result.verdicts {
    verdict.is_right == names_culprit(verdict.guess, rumor, tellers)
  }

  // A word earns nothing if it's caught, and its full points if it isn't.
  claim every at, survivor in result.survivors {
    survivor.points()
      == if is_caught(survivor.word, survivor.player, guesses) {
        0
      } else {
        word_points(rumor, at, secrets[survivor.player])
      }
  }

  // Its catchers are the players who rightly named it, in the order that they joined.
  claim every survivor in result.survivors {
    survivor.catchers.is_sorted() and every player: Size {
      survivor.catchers.has(player) == any guess in guesses {
        guess.guesser == player and catches(guess, survivor.word, survivor.player)
      }
    }
  }

  claim every player: Size {
    worth(result, player) == points_earned(rumor, tellers, secrets, guesses, player)
  }

  survivors = List.filled_by(rumor.credits.size, at => {
    credit = rumor.credits[at]
    player = tellers[credit.door]
    Survivor {
      word: credit.word,
      player,
      origin: origin_of(rumor, at, secrets[player]),
      catchers: catchers_of(credit.word, player, guesses),
    }
  })

  verdicts = guesses.map(guess => {
    is_right = match guess.deed {
      :planted => has_planted(guess, survivors)
      :dropped => has_dropped(guess, rumor, tellers)
    }

    Verdict { guess, is_right }
  })

  Tally { survivors, verdicts }
}

// A secret word that's planted twice in one rumor counts as a secret only the first time.
fn origin_of(rumor: Rumor, at: Size, secrets: [Text]) -> Origin {
  credit = rumor.credits[at]
  if credit.door == 0 { return :opening }
  if not secrets.has(credit.word) or rumor.credits[..at].has(credit) { return :added }
  :secret(rumor.versions.size - 1 - credit.door)
}

fn catchers_of(word: Str, planter: Size, guesses: [Guess]) -> List<Size> {
  guesses
    .filter(guess => guess.deed is :planted and guess.word == word and guess.suspect == planter)
    .map(guess => guess.guesser)
    .sorted()
}

// If the rumor has the word more than once, any of them will do.
fn has_planted(guess: Guess, survivors: [Survivor]) -> Bool {
  survivors.any(survivor => survivor.word == guess.word and survivor.player == guess.suspect)
}

fn has_dropped(guess: Guess, rumor: Rumor, tellers: [Size]) -> Bool {
  for door in 1..tellers.size {
    if tellers[door] == guess.suspect and rumor.lost_at(door, guess.word) { return true }
  }

  false
}

pub fn Survivor.points(self) -> Int {
  if not @catchers.is_empty() { return 0 }
  match @origin {
    :opening => 0
    :added => points_for_word
    :secret(doors_survived) => points_for_secret + points_for_door * doors_survived
  }
}

pub fn Tally.points_of(self, player: Size) -> Int {
  claim result == worth(self, player)

  planted = @survivors.filter(survivor => survivor.player == player)
  right_guesses = @verdicts.count(verdict => verdict.is_right and verdict.guess.guesser == player)
  planted.sum(survivor => survivor.points()) + points_for_guess * right_guesses
}
