// Runs the real main on a simulated network and clock. The tests here are of its options and its
// connections, and those in scenes/ play the game on it.
import clock { FakeRandom }
import tasks
import server/scenarios { checkpoint, send_sigterm, wait, write_bytes }
import ./scenes/answers {
  had_your_turn, no_such_planter, no_such_word, not_in_notes, nothing_to_guess,
}
import ./scenes/players {
  bring_home, fill_lobby, four, heard_by, join, pass_to_anns_reveal, pass_to_final_scores,
  pass_until, play_round, reach_first_door, receive, send,
}
import ./screens

pub fn with_server(flags: [Str] = [], scenario: fn()) {
  scenarios.run(main, settings: flags + ["--listen", "127.0.0.1:8090"], scenario)
}

// With this seed, the first game's rumors go from Ann to Bob to Cat to Dan, and "soggy" and
// "peacock" are among Bob's secret words.
pub fn with_known_deal(flags: [Str] = [], scenario: fn()) {
  with Random = FakeRandom { seed: 5929 } { with_server(flags, scenario) }
}

test "a shutdown says goodbye, and doesn't wait for an idle player" with scenarios {
  with_server(() => {
    _ = join("Ann")
    since = checkpoint()
    send_sigterm()
    expect since.exit_codes() == [0]
    expect checkpoint().at - since.at < 1000
    expect receive("Ann") == "! The server is shutting down. Goodbye.\n"
  })
}

test "--edits sets the allowance" with scenarios {
  with_server(["--edits", "1"], () => {
    _ = reach_first_door()
    expect send("Ann", "say {heard_by("Ann")} or two\n")
      .starts_with("! That's 2 edits, and you may make 1")
  })
}

test "the table guesses about each rumor in turn" with scenarios {
  with_server(() => {
    _ = reach_first_door()
    pass_until(:guesses_on("Ann"))
    for name in four { expect heard_by(name) == "the mayor keeps a goat" }
    expect send("Bob", "guess goat Eve\n") == no_such_planter
    expect send("Bob", "guess Goat! cat\n") == "You suspect Cat of \"goat\".\n"
    expect send("Bob", "guess keeps Dan\n")
      == "You suspect Dan of \"keeps\".\nWaiting for Ann, Cat, Dan.\n"
    expect receive("Cat") == ""

    for name in ["Ann", "Cat", "Dan"] { _ = send(name, "done\n") }
    expect receive("Bob")
      .contains("=== Bob's rumor comes home (2 of 4) ===\n    the vicar won a prize\n")
  })
}

test "a whole game ends with each history, the scores and a new lobby" with scenarios {
  with_known_deal(() => {
    bring_home([
      "the mayor keeps a soggy goat",
      "the mayor keeps a soggy goat",
      "the mayor stole soggy goat",
    ])
    _ = send("Ann", "guess stole Dan\nguess soggy Cat\n")
    pass_until(:reveal_of("Ann"))
    expect send("Bob", "look\n") == """

      === The truth about Ann's rumor (1 of 4) ===
        Ann  the mayor keeps a goat
        Bob  the mayor keeps a [+soggy] goat
        Cat  (passed it on)
        Dan  the mayor [keeps -> stole] [-a] soggy goat
      Who gets the credit:
        Ann      the mayor
        Dan  +0  stole  (caught by Ann!)
        Bob  +5  soggy  (a secret word, and it got past 2 doors!)
        Ann      goat
      Guesses:
        Ann  +2  rightly suspected Dan of "stole"
        Ann      wrongly suspected Cat of "soggy"
      Scores: Bob 5, Ann 2, Cat 0, Dan 0
      When you've read it, type: done
      Waiting for Ann, Bob, Cat, Dan.

      """

    (_, secrets) = send("Bob", "notes\n").cut_text("Secret words: ")
    hand = (secrets else panic("Bob has no secrets")).lines()[0]
    ending = pass_to_final_scores()
    expect ending.contains("=== Final scores ===\n  Bob  5  (secret words: {hand})\n")
    expect ending.contains("\nBob is the talk of the street!\n\nOn Elm: Ann, Bob, Cat, Dan.")

    _ = join("Eve")
    expect send("Eve", "start\n").contains("=== Start a rumor ===")
  })
}

// The name and the score on each row of the final scores.
fn standings(ending: Str) -> List<Text> {
  ending.lines().filter(line => line.contains("(secret words: ")).map(line => copy line[..8])
}

test "a line that's too long closes only its own connection" with scenarios {
  with_server(() => {
    _ = reach_first_door()
    reply = write_bytes("Dan", "say {"a".repeat(5000)}\n", 1s)
    expect reply.bytes() == "! That line is too long. Goodbye.\n" and reply.is_closed()
    expect receive("Ann").starts_with("Dan is cut off.")
  })
}

test "scores add up over the reveals, and a guess counts for one rumor only" with scenarios {
  with_server(() => {
    _ = reach_first_door()
    for _ in 0..3 {
      line = "say {heard_by("Dan")} too"
      play_round([("Dan", line)])
    }

    // Dan's word is in three rumors. Ann catches it in the first, and Bob in the third.
    _ = send("Ann", "guess too Dan\n")
    pass_until(:guesses_on("Cat"))
    _ = send("Bob", "guess too Dan\n")
    pass_until(:reveal_of("Ann"))

    for scores in [
      "Ann 2, Bob 0, Cat 0, Dan 0",
      "Ann 2, Dan 1, Bob 0, Cat 0",
      "Ann 2, Bob 2, Dan 1, Cat 0",
    ] {
      expect send("Cat", "look\n").contains("\nScores: {scores}\n")
      play_round()
    }

    expect standings(pass_to_final_scores()) == ["  Ann  2", "  Bob  2", "  Dan  1", "  Cat  0"]
  })
}

test "a line may have 4096 bytes, and a connection may be quiet for an hour" with scenarios {
  with_server(() => {
    _ = join("Ann")
    expect send("Ann", "{"help".pad_end(4096)}\n") == screens.help
    wait(59m, jumps: 5)
    expect receive("Ann") == ""
    wait(2m, jumps: 5)
    expect receive("Ann") == "! You've been quiet for too long. Goodbye.\n"
  })
}

test "a caught word scores nothing, and the reveal says who caught it" with scenarios {
  with_known_deal(() => {
    bring_home(["the mayor keeps a soggy goat", "the old mayor keeps a soggy goat"])
    expect send("Dan", "guess soggy Bob\n") == "You suspect Bob of \"soggy\".\n"
    _ = send("Ann", "guess soggy Bob\nguess old Cat\n")
    expect receive("Bob") == ""
    screen = pass_to_anns_reveal()
    expect screen.contains("\n  Cat  +0  old  (caught by Ann!)\n")
    expect screen.contains("\n  Bob  +0  soggy  (a secret word, caught by Ann, Dan!)\n")
    expect screen.contains("\nScores: Ann 4, Dan 2, Bob 0, Cat 0\n")
  })
}

test "a wrong guess catches nothing" with scenarios {
  with_known_deal(() => {
    bring_home(["the mayor keeps a soggy goat", "the old mayor keeps a soggy goat"])
    _ = send("Ann", "guess soggy Cat\n")
    screen = pass_to_anns_reveal()
    expect screen.contains("\nScores: Bob 5, Cat 1, Ann 0, Dan 0\n")
      and not screen.contains("caught")
  })
}

test "players who catch a word at once are named in the order that they joined" with scenarios {
  with_known_deal(() => {
    bring_home(["the mayor keeps a soggy goat"])
    _ = simulate(only: [], () => {
      tasks.map(["Dan", "Cat", "Ann"], name => send(name, "notes\nguess soggy Bob\n"))
    })

    screen = pass_to_anns_reveal()
    expect screen.contains("\n  Bob  +0  soggy  (a secret word, caught by Ann, Cat, Dan!)\n")
    expect screen.contains("\nScores: Ann 2, Cat 2, Dan 2, Bob 0\n")
  })
}

test "a catch covers the planter's copies in that rumor, and no others" with scenarios {
  with_known_deal(() => {
    _ = reach_first_door()
    play_round([("Bob", "say the soggy mayor keeps a soggy goat")])
    play_round([
      ("Cat", "say soggy the soggy mayor keeps a soggy goat"),
      ("Bob", "say our soggy postman reads the cards"),
    ])
    pass_until(:guesses_on("Ann"))
    _ = send("Dan", "guess soggy Bob\n")
    expect pass_to_anns_reveal().contains("""
      Who gets the credit:
        Cat  +1  soggy
        Ann      the
        Bob  +0  soggy  (a secret word, caught by Dan!)
        Ann      mayor keeps a
        Bob  +0  soggy  (caught by Dan!)
        Ann      goat
      """)

    pass_until(:reveal_of("Dan"))
    screen = send("Ann", "look\n")
    expect screen.contains("\n  Bob  +4  soggy  (a secret word, and it got past 1 door!)\n")
    expect standings(pass_to_final_scores()) == ["  Bob  4", "  Dan  2", "  Cat  1", "  Ann  0"]
  })
}

const goat_to_pig: [Str; 2] = ["the mayor keeps a soggy goat", "the mayor keeps a pig"]

test "saying who dropped a word uses a guess, and costs the dropper nothing" with scenarios {
  with_known_deal(() => {
    bring_home(goat_to_pig)
    expect send("Bob", "dropped Soggy! cat\n") == "You suspect Cat of dropping \"soggy\".\n"
    _ = send("Ann", "dropped goat Dan\n")
    expect send("Ann", "guess mayor Bob\n").ends_with("Waiting for Bob, Cat, Dan.\n")
    expect send("Ann", "dropped goat Cat\n") == had_your_turn
    expect pass_to_anns_reveal().contains("""
        Cat  +1  pig
      Guesses:
        Bob  +2  rightly suspected Cat of dropping "soggy"
        Ann      wrongly suspected Dan of dropping "goat"
        Ann      wrongly suspected Bob of "mayor"
      Scores: Bob 2, Cat 1, Ann 0, Dan 0
      """)
  })
}

test "a dropped word has to be in the guesser's notes, from any rumor" with scenarios {
  with_known_deal(() => {
    bring_home(goat_to_pig)
    expect send("Dan", "dropped soggy Cat\n") == not_in_notes
    expect send("Dan", "dropped zebra Cat\n") == not_in_notes
    expect send("Dan", "dropped pig Cat\n") == "! That word came home. Type: guess WORD NAME\n"
    expect send("Dan", "dropped baker Ann\n")
      == "! Name someone other than yourself and the rumor's author.\n"
    expect send("Dan", "dropped baker Cat\n") == "You suspect Cat of dropping \"baker\".\n"
    expect send("Dan", "dropped baker Bob\n") == "! You've guessed about that word already.\n"
    expect send("Dan", "guess pig Cat\n")
      == "You suspect Cat of \"pig\".\nWaiting for Ann, Bob, Cat.\n"
    expect pass_to_anns_reveal()
      .contains("\n  Dan      wrongly suspected Cat of dropping \"baker\"\n")
  })
}

test "secret words, refused sentences and homecomings put no word in the notes" with scenarios {
  with_known_deal(() => {
    _ = reach_first_door()
    expect send("Bob", "say a zebra\n").starts_with("! That's ")
    pass_until(:door(3))
    play_round([("Dan", "say the mayor keeps a pig")])
    expect send("Bob", "dropped pig Bob\n").starts_with("! That word came home.")
    pass_until(:guesses_on("Bob"))
    for word in ["soggy", "zebra", "pig", "..."] {
      expect send("Bob", "dropped {word} {each("Cat", "Bob")}\n") == not_in_notes
    }
  })
}

test "moving a word doesn't drop it" with scenarios {
  with_known_deal(() => {
    bring_home(["goat the mayor keeps a", "the mayor keeps a"])
    _ = send("Ann", "dropped goat Bob\n")
    _ = send("Bob", "dropped goat Cat\n")
    expect pass_to_anns_reveal().contains("""
        Ann      wrongly suspected Bob of dropping "goat"
        Bob  +2  rightly suspected Cat of dropping "goat"
      """)
  })
}

test "if several players dropped a word, any of them is right" with scenarios {
  with_known_deal(() => {
    bring_home(["the mayor keeps a", "the mayor keeps a goat", "the mayor keeps a"])
    _ = send("Ann", "dropped goat Bob\n")
    _ = send("Cat", "dropped goat Dan\n")
    _ = send("Bob", "dropped goat Cat\n")
    expect pass_to_anns_reveal().contains("""
        Ann  +2  rightly suspected Bob of dropping "goat"
        Cat  +2  rightly suspected Dan of dropping "goat"
        Bob      wrongly suspected Cat of dropping "goat"
      """)
  })
}

test "the help and the screen for guessing explain notes, drops and catches" with scenarios {
  with_known_deal(() => {
    bring_home([])
    page = send("Ann", each("help\n", "look\n"))
    for words in ["guess WORD NAME", "dropped WORD NAME", "notes", "caught"] {
      expect page.contains(words)
    }
  })
}

const doubled_peacock: [Str; 2] = [
  "the mayor keeps a peacock goat",
  "the mayor keeps a peacock peacock goat",
]

test "with another edit beside it, undoubling a word keeps the earlier copy" with scenarios {
  with_known_deal(() => {
    bring_home(doubled_peacock + ["the mayor keeps a very peacock old goat"])
    is_caught = each(false, true)
    if is_caught { _ = send("Cat", "guess peacock Bob\n") }
    screen = pass_to_anns_reveal()
    expect screen.contains("\n  Dan  the mayor keeps a [+very] peacock [peacock -> old] goat\n")
    expect screen.contains("\n  Cat  +2  rightly suspected Bob of \"peacock\"\n") == is_caught
    scores = if is_caught { "Cat 2, Dan 2, Ann 0, Bob 0" } else { "Bob 5, Dan 2, Ann 0, Cat 0" }
    expect screen.contains("\nScores: {scores}\n")
  })
}

test "the later copy of a word is kept if that takes fewer edits" with scenarios {
  with_known_deal(() => {
    bring_home(doubled_peacock + ["the mayor keeps a very peacock goat"])
    screen = pass_to_anns_reveal()
    expect screen.contains("\n  Dan  the mayor keeps a [peacock -> very] peacock goat\n")
    expect screen.contains("\nScores: Cat 1, Dan 1, Ann 0, Bob 0\n")
  })
}

test "with another edit beside it, doubling a word adds the later copy" with scenarios {
  with_known_deal(() => {
    bring_home([
      "the mayor keeps a peacock old goat",
      "the mayor keeps peacock peacock goat",
      "the mayor keeps peacock goat",
    ])
    screen = pass_to_anns_reveal()
    expect screen.contains("\n  Cat  the mayor keeps [-a] peacock [old -> peacock] goat\n")
    expect screen.contains("\nScores: Bob 5, Ann 0, Cat 0, Dan 0\n")
  })
}

test "an option that's missing or out of range is explained, with exit code 2" with scenarios {
  scenarios.run(main, autostart: false, () => {
    for (arguments, error) in [
      ("--listen 127.0.0.1:8090 --edits 0", "--edits must be 1 to 10"),
      ("--listen 127.0.0.1:8090 --edits 11", "--edits must be 1 to 10"),
      ("--listen 127.0.0.1:8090 --seconds 19", "--seconds must be 20 to 1800"),
      ("--listen 127.0.0.1:8090 --seconds 1801", "--seconds must be 20 to 1800"),
      ("", "--listen is needed"),
    ] {
      ending = scenarios.run_command(arguments)
      expect ending.exit_code == 2 and ending.stderr.lines()[0] == "error: {error}"
    }
  })
}

test "a server whose port is in use exits with code 1" with scenarios {
  with_server(() => {
    expect scenarios.run_command("--listen 127.0.0.1:8090").exit_code == 1
  })
}

test "the players are told the time limit and the allowance that were chosen" with scenarios {
  with_server(["--edits", "1", "--seconds", "1800"], () => {
    _ = fill_lobby()
    expect send("Ann", "start\n")
      .starts_with("Ann starts the game. A round lasts 1800 seconds at most.\n")
    pass_until(:door(1))
    expect send("Ann", "look\n").contains("\nYou may add, drop or replace 1 word in all.\n")
  })
}

test "a guess's word isn't split, and a name is checked before the turn is" with scenarios {
  with_known_deal(() => {
    bring_home([])
    expect send("Dan", "say a pig\n") == "! There's no rumor at your door just now.\n"
    for word in ["a,goat", "...", "a".repeat(65)] {
      expect send("Dan", "guess {word} Bob\n") == no_such_word
    }

    expect send("Dan", "dropped a,goat Bob\n") == not_in_notes
    expect send("Dan", "guess \"Goat?!\" bob\n") == "You suspect Bob of \"goat\".\n"

    expect send("Dan", "done\n") == "Waiting for Ann, Bob, Cat.\n"
    expect send("Dan", "guess mayor Zed\n") == no_such_planter
    expect send("Dan", "guess mayor Bob\n") == had_your_turn
    screen = pass_to_anns_reveal()
    _ = send("Ann", "done\n")
    (history, _) = screen.cut_text("Scores: ")
    expect history.contains("\n  Ann  the mayor keeps a goat\n  Bob  (passed it on)\n")
    expect send("Ann", "look\n")
      == "{history}Scores: Ann 0, Bob 0, Cat 0, Dan 0\nYou've had your turn.\nWaiting for Bob, Cat, Dan.\n"
    expect send("Ann", "guess goat Bob\n") == nothing_to_guess
  })
}
