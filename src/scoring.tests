import ./helpers { words }

// Each player's points for a rumor that player 0 started, and that went on to 3, then 1, then 2.
fn points(versions: [Str], guesses: [(Size, Str, Size)] = [], deed: Deed = :planted) -> List<Int> {
  var rumor = Rumor.new(words(versions[0]), 2)
  for version in versions[1..] { rumor.revise(words(version)) }
  secrets = ["attic", "banjo", "canoe", "disco"].map(secret => words(secret))
  guessed =
    guesses.map(((guesser, word, suspect)) => Guess { guesser, author: 0, deed, word, suspect })
  scored = tally(rumor, [0, 3, 1, 2], secrets, guessed)
  List.filled_by(4, player => scored.points_of(player))
}

// An author gets nothing for their own words, even for a secret one.
expect points(["my attic", "my attic", "my attic", "my attic"]) == [0, 0, 0, 0]

// A secret word is worth more for each door that it gets past.
expect points(["a", "a disco", "a disco banjo", "a disco banjo canoe"]) == [0, 4, 3, 5]

// Any other word is worth one point, even if it's someone else's secret.
expect points(["a", "a big banjo", "a big banjo", "a big banjo"]) == [0, 0, 0, 2]

// A word that's lost is worth nothing, even if someone else brings it back.
expect points(["a", "a disco", "a", "a disco"]) == [0, 0, 1, 0]

// Saying a secret twice doesn't double it, and hearing it first doesn't spoil it.
expect points(["a", "a", "a", "canoe a canoe"]) == [0, 0, 4, 0]
expect points(["a canoe", "a canoe", "a canoe", "canoe a canoe"]) == [0, 0, 3, 0]

test "a guess is right if the suspect put in any copy of the word" {
  versions = ["a", "a wet", "a wet", "a wet wet"]
  expect points(versions, [(0, "wet", 3), (1, "wet", 2)]) == [2, 2, 0, 0]
  expect points(versions, [(0, "wet", 1), (1, "a", 2)]) == [0, 0, 1, 1]
}

test "a catch takes the points from the planter's copies of that word, and from nothing else" {
  versions = ["a", "disco a disco", "disco a disco disco big", "disco a disco disco big"]
  expect points(versions) == [0, 2, 0, 6]
  expect points(versions, [(0, "disco", 3)]) == [2, 2, 0, 0]
  expect points(versions, [(0, "disco", 1)]) == [2, 1, 0, 6]
  expect points(versions, [(2, "disco", 3), (0, "disco", 3), (1, "big", 3)]) == [2, 2, 2, 0]
}

test "a word is dropped when its last copy is taken out or replaced" {
  versions = ["a wet wet goat", "a wet goat", "a wet pig", "a pig"]
  expect points(versions, [(0, "wet", 3), (0, "wet", 1), (0, "goat", 2)], :dropped) == [0, 1, 0, 0]
  expect points(versions, [(0, "goat", 1), (3, "wet", 2)], :dropped) == [2, 1, 0, 2]
}
