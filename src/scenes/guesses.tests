// Guessing who planted a word, and who dropped one.
import server/scenarios
import ../main { with_known_deal, with_server }
import ./answers { had_your_turn, no_such_planter, no_such_word, not_in_notes, nothing_to_guess }
import ./players {
  bring_home, four, heard_by, pass_to_anns_reveal, pass_until, play_round, reach_first_door,
  receive, send,
}

const goat_to_pig: [Str; 2] = ["the mayor keeps a soggy goat", "the mayor keeps a pig"]

test "the table guesses about each rumor in turn" with scenarios {
  with_server(() => {
    _ = reach_first_door()
    pass_until(:guesses_on("Ann"))
    for name in four { expect heard_by(name) == "the mayor keeps a goat" }
    expect send("Bob", "guess goat Eve\n") == no_such_planter
    expect send("Bob", "guess Goat! cat\n") == "You suspect Cat of \"goat\".\n"
    expect send("Bob", "guess keeps Dan\n")
      == "You suspect Dan of \"keeps\".\nWaiting for Ann, Cat, Dan.\n"
    expect receive("Cat") == ""

    for name in ["Ann", "Cat", "Dan"] { _ = send(name, "done\n") }
    expect receive("Bob")
      .contains("=== Bob's rumor comes home (2 of 4) ===\n    the vicar won a prize\n")
  })
}

test "a guess's word isn't split, and a name is checked before the turn is" with scenarios {
  with_known_deal(() => {
    bring_home([])
    expect send("Dan", "say a pig\n") == "! There's no rumor at your door just now.\n"
    for word in ["a,goat", "...", "a".repeat(65)] {
      expect send("Dan", "guess {word} Bob\n") == no_such_word
    }

    expect send("Dan", "dropped a,goat Bob\n") == not_in_notes
    expect send("Dan", "guess \"Goat?!\" bob\n") == "You suspect Bob of \"goat\".\n"

    expect send("Dan", "done\n") == "Waiting for Ann, Bob, Cat.\n"
    expect send("Dan", "guess mayor Zed\n") == no_such_planter
    expect send("Dan", "guess mayor Bob\n") == had_your_turn
    screen = pass_to_anns_reveal()
    _ = send("Ann", "done\n")
    (history, _) = screen.cut_text("Scores: ")
    expect history.contains("\n  Ann  the mayor keeps a goat\n  Bob  (passed it on)\n")
    expect send("Ann", "look\n")
      == "{history}Scores: Ann 0, Bob 0, Cat 0, Dan 0\nYou've had your turn.\nWaiting for Bob, Cat, Dan.\n"
    expect send("Ann", "guess goat Bob\n") == nothing_to_guess
  })
}

test "saying who dropped a word uses a guess, and costs the dropper nothing" with scenarios {
  with_known_deal(() => {
    bring_home(goat_to_pig)
    expect send("Bob", "dropped Soggy! cat\n") == "You suspect Cat of dropping \"soggy\".\n"
    _ = send("Ann", "dropped goat Dan\n")
    expect send("Ann", "guess mayor Bob\n").ends_with("Waiting for Bob, Cat, Dan.\n")
    expect send("Ann", "dropped goat Cat\n") == had_your_turn
    expect pass_to_anns_reveal().contains("""
        Cat  +1  pig
      Guesses:
        Bob  +2  rightly suspected Cat of dropping "soggy"
        Ann      wrongly suspected Dan of dropping "goat"
        Ann      wrongly suspected Bob of "mayor"
      Scores: Bob 2, Cat 1, Ann 0, Dan 0
      """)
  })
}

test "a dropped word has to be in the guesser's notes, from any rumor" with scenarios {
  with_known_deal(() => {
    bring_home(goat_to_pig)
    expect send("Dan", "dropped soggy Cat\n") == not_in_notes
    expect send("Dan", "dropped zebra Cat\n") == not_in_notes
    expect send("Dan", "dropped pig Cat\n") == "! That word came home. Type: guess WORD NAME\n"
    expect send("Dan", "dropped baker Ann\n")
      == "! Name someone other than yourself and the rumor's author.\n"
    expect send("Dan", "dropped baker Cat\n") == "You suspect Cat of dropping \"baker\".\n"
    expect send("Dan", "dropped baker Bob\n") == "! You've guessed about that word already.\n"
    expect send("Dan", "guess pig Cat\n")
      == "You suspect Cat of \"pig\".\nWaiting for Ann, Bob, Cat.\n"
    expect pass_to_anns_reveal()
      .contains("\n  Dan      wrongly suspected Cat of dropping \"baker\"\n")
  })
}

test "secret words, refused sentences and homecomings put no word in the notes" with scenarios {
  with_known_deal(() => {
    _ = reach_first_door()
    expect send("Bob", "say a zebra\n").starts_with("! That's ")
    pass_until(:door(3))
    play_round([("Dan", "say the mayor keeps a pig")])
    expect send("Bob", "dropped pig Bob\n").starts_with("! That word came home.")
    pass_until(:guesses_on("Bob"))
    for word in ["soggy", "zebra", "pig", "..."] {
      expect send("Bob", "dropped {word} {each("Cat", "Bob")}\n") == not_in_notes
    }
  })
}

test "moving a word doesn't drop it" with scenarios {
  with_known_deal(() => {
    bring_home(["goat the mayor keeps a", "the mayor keeps a"])
    _ = send("Ann", "dropped goat Bob\n")
    _ = send("Bob", "dropped goat Cat\n")
    expect pass_to_anns_reveal().contains("""
        Ann      wrongly suspected Bob of dropping "goat"
        Bob  +2  rightly suspected Cat of dropping "goat"
      """)
  })
}

test "if several players dropped a word, any of them is right" with scenarios {
  with_known_deal(() => {
    bring_home(["the mayor keeps a", "the mayor keeps a goat", "the mayor keeps a"])
    _ = send("Ann", "dropped goat Bob\n")
    _ = send("Cat", "dropped goat Dan\n")
    _ = send("Bob", "dropped goat Cat\n")
    expect pass_to_anns_reveal().contains("""
        Ann  +2  rightly suspected Bob of dropping "goat"
        Cat  +2  rightly suspected Dan of dropping "goat"
        Bob      wrongly suspected Cat of dropping "goat"
      """)
  })
}

test "the help and the screen for guessing explain notes, drops and catches" with scenarios {
  with_known_deal(() => {
    bring_home([])
    page = send("Ann", each("help\n", "look\n"))
    for words in ["guess WORD NAME", "dropped WORD NAME", "notes", "caught"] {
      expect page.contains(words)
    }
  })
}
