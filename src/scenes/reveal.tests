// The histories, credits, catches and scores that the reveal shows.
import tasks
import server/scenarios
import ../main { with_known_deal, with_server }
import ./players {
  bring_home, heard_by, join, pass_to_anns_reveal, pass_to_final_scores, pass_until, play_round,
  reach_first_door, receive, send,
}

// The name and the score on each row of the final scores.
fn standings(ending: Str) -> List<Text> {
  ending.lines().filter(line => line.contains("(secret words: ")).map(line => copy line[..8])
}

const doubled_peacock: [Str; 2] = [
  "the mayor keeps a peacock goat",
  "the mayor keeps a peacock peacock goat",
]

test "a whole game ends with each history, the scores and a new lobby" with scenarios {
  with_known_deal(() => {
    bring_home([
      "the mayor keeps a soggy goat",
      "the mayor keeps a soggy goat",
      "the mayor stole soggy goat",
    ])
    _ = send("Ann", "guess stole Dan\nguess soggy Cat\n")
    pass_until(:reveal_of("Ann"))
    expect send("Bob", "look\n") == """

      === The truth about Ann's rumor (1 of 4) ===
        Ann  the mayor keeps a goat
        Bob  the mayor keeps a [+soggy] goat
        Cat  (passed it on)
        Dan  the mayor [keeps -> stole] [-a] soggy goat
      Who gets the credit:
        Ann      the mayor
        Dan  +0  stole  (caught by Ann!)
        Bob  +5  soggy  (a secret word, and it got past 2 doors!)
        Ann      goat
      Guesses:
        Ann  +2  rightly suspected Dan of "stole"
        Ann      wrongly suspected Cat of "soggy"
      Scores: Bob 5, Ann 2, Cat 0, Dan 0
      When you've read it, type: done
      Waiting for Ann, Bob, Cat, Dan.

      """

    (_, secrets) = send("Bob", "notes\n").cut_text("Secret words: ")
    hand = (secrets else panic("Bob has no secrets")).lines()[0]
    ending = pass_to_final_scores()
    expect ending.contains("=== Final scores ===\n  Bob  5  (secret words: {hand})\n")
    expect ending.contains("\nBob is the talk of the street!\n\nOn Elm: Ann, Bob, Cat, Dan.")

    _ = join("Eve")
    expect send("Eve", "start\n").contains("=== Start a rumor ===")
  })
}

test "scores add up over the reveals, and a guess counts for one rumor only" with scenarios {
  with_server(() => {
    _ = reach_first_door()
    for _ in 0..3 {
      line = "say {heard_by("Dan")} too"
      play_round([("Dan", line)])
    }

    // Dan's word is in three rumors. Ann catches it in the first, and Bob in the third.
    _ = send("Ann", "guess too Dan\n")
    pass_until(:guesses_on("Cat"))
    _ = send("Bob", "guess too Dan\n")
    pass_until(:reveal_of("Ann"))

    for scores in [
      "Ann 2, Bob 0, Cat 0, Dan 0",
      "Ann 2, Dan 1, Bob 0, Cat 0",
      "Ann 2, Bob 2, Dan 1, Cat 0",
    ] {
      expect send("Cat", "look\n").contains("\nScores: {scores}\n")
      play_round()
    }

    expect standings(pass_to_final_scores()) == ["  Ann  2", "  Bob  2", "  Dan  1", "  Cat  0"]
  })
}

test "a caught word scores nothing, and the reveal says who caught it" with scenarios {
  with_known_deal(() => {
    bring_home(["the mayor keeps a soggy goat", "the old mayor keeps a soggy goat"])
    expect send("Dan", "guess soggy Bob\n") == "You suspect Bob of \"soggy\".\n"
    _ = send("Ann", "guess soggy Bob\nguess old Cat\n")
    expect receive("Bob") == ""
    screen = pass_to_anns_reveal()
    expect screen.contains("\n  Cat  +0  old  (caught by Ann!)\n")
    expect screen.contains("\n  Bob  +0  soggy  (a secret word, caught by Ann, Dan!)\n")
    expect screen.contains("\nScores: Ann 4, Dan 2, Bob 0, Cat 0\n")
  })
}

test "a wrong guess catches nothing" with scenarios {
  with_known_deal(() => {
    bring_home(["the mayor keeps a soggy goat", "the old mayor keeps a soggy goat"])
    _ = send("Ann", "guess soggy Cat\n")
    screen = pass_to_anns_reveal()
    expect screen.contains("\nScores: Bob 5, Cat 1, Ann 0, Dan 0\n")
      and not screen.contains("caught")
  })
}

test "players who catch a word at once are named in the order that they joined" with scenarios {
  with_known_deal(() => {
    bring_home(["the mayor keeps a soggy goat"])
    _ = simulate(only: [], () => {
      tasks.map(["Dan", "Cat", "Ann"], name => send(name, "notes\nguess soggy Bob\n"))
    })

    screen = pass_to_anns_reveal()
    expect screen.contains("\n  Bob  +0  soggy  (a secret word, caught by Ann, Cat, Dan!)\n")
    expect screen.contains("\nScores: Ann 2, Cat 2, Dan 2, Bob 0\n")
  })
}

test "a catch covers the planter's copies in that rumor, and no others" with scenarios {
  with_known_deal(() => {
    _ = reach_first_door()
    play_round([("Bob", "say the soggy mayor keeps a soggy goat")])
    play_round([
      ("Cat", "say soggy the soggy mayor keeps a soggy goat"),
      ("Bob", "say our soggy postman reads the cards"),
    ])
    pass_until(:guesses_on("Ann"))
    _ = send("Dan", "guess soggy Bob\n")
    expect pass_to_anns_reveal().contains("""
      Who gets the credit:
        Cat  +1  soggy
        Ann      the
        Bob  +0  soggy  (a secret word, caught by Dan!)
        Ann      mayor keeps a
        Bob  +0  soggy  (caught by Dan!)
        Ann      goat
      """)

    pass_until(:reveal_of("Dan"))
    screen = send("Ann", "look\n")
    expect screen.contains("\n  Bob  +4  soggy  (a secret word, and it got past 1 door!)\n")
    expect standings(pass_to_final_scores()) == ["  Bob  4", "  Dan  2", "  Cat  1", "  Ann  0"]
  })
}

test "with another edit beside it, undoubling a word keeps the earlier copy" with scenarios {
  with_known_deal(() => {
    bring_home(doubled_peacock + ["the mayor keeps a very peacock old goat"])
    is_caught = each(false, true)
    if is_caught { _ = send("Cat", "guess peacock Bob\n") }
    screen = pass_to_anns_reveal()
    expect screen.contains("\n  Dan  the mayor keeps a [+very] peacock [peacock -> old] goat\n")
    expect screen.contains("\n  Cat  +2  rightly suspected Bob of \"peacock\"\n") == is_caught
    scores = if is_caught { "Cat 2, Dan 2, Ann 0, Bob 0" } else { "Bob 5, Dan 2, Ann 0, Cat 0" }
    expect screen.contains("\nScores: {scores}\n")
  })
}

test "the later copy of a word is kept if that takes fewer edits" with scenarios {
  with_known_deal(() => {
    bring_home(doubled_peacock + ["the mayor keeps a very peacock goat"])
    screen = pass_to_anns_reveal()
    expect screen.contains("\n  Dan  the mayor keeps a [peacock -> very] peacock goat\n")
    expect screen.contains("\nScores: Cat 1, Dan 1, Ann 0, Bob 0\n")
  })
}

test "with another edit beside it, doubling a word adds the later copy" with scenarios {
  with_known_deal(() => {
    bring_home([
      "the mayor keeps a peacock old goat",
      "the mayor keeps peacock peacock goat",
      "the mayor keeps peacock goat",
    ])
    screen = pass_to_anns_reveal()
    expect screen.contains("\n  Cat  the mayor keeps [-a] peacock [old -> peacock] goat\n")
    expect screen.contains("\nScores: Bob 5, Ann 0, Cat 0, Dan 0\n")
  })
}
