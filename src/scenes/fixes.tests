// Correcting a sentence with `fix`.
import tasks
import server/scenarios { close, wait }
import ../main { with_known_deal, with_server }
import ../screens
import ./answers {
  had_your_turn, no_game, not_in_notes, not_one_word, notes_heading, nothing_said, too_late,
  word_not_said,
}
import ./players {
  each_passes, fill_lobby, four, heard_by, others_rumors, pass_to_anns_reveal, pass_until,
  play_round, reach_first_door, read_until, receive, send, start_game,
}

// Plays the known deal until Bob, who is first to move at door 1, has fixed a slip there.
fn fix_bobs_slip() {
  _ = reach_first_door()
  _ = send("Bob", "say the old mayor keeps a sogy goat\n")
  expect send("Bob", "fix sogy soggy\n")
    == "You whisper: the old mayor keeps a soggy goat\nWaiting for Ann, Cat, Dan.\n"
  for name in four { expect receive(name) == "" }
}

test "a fixed sentence goes next door, and scores as if there had been no slip" with scenarios {
  with_known_deal(() => {
    fix_bobs_slip()
    pass_until(:door(2))
    expect heard_by("Cat") == "the old mayor keeps a soggy goat"
    screen = pass_to_anns_reveal()
    expect screen.contains("\n  Bob  the [+old] mayor keeps a [+soggy] goat\n")
    expect screen.contains("\nScores: Bob 6, Ann 0, Cat 0, Dan 0\n") and not screen.contains("sogy")
  })
}

test "a slip isn't in the notes, and the word that fixed it can be caught" with scenarios {
  with_known_deal(() => {
    fix_bobs_slip()
    expect send("Bob", "notes\n").ends_with("\nDoor 1: the [+old] mayor keeps a [+soggy] goat\n")
    pass_until(:guesses_on("Ann"))
    expect send("Bob", "dropped sogy Cat\n") == not_in_notes
    _ = send("Dan", "guess soggy Bob\n")
    expect pass_to_anns_reveal().contains("\nScores: Dan 2, Bob 1, Ann 0, Cat 0\n")
  })
}

test "a player's own rumor can be fixed again and again, in every copy of a word" with scenarios {
  with_known_deal(() => {
    _ = start_game()
    _ = send("Ann", "say teh mayor keeps teh gaot\n")
    expect send("Ann", "fix Teh the\n")
      == "You whisper: the mayor keeps the gaot\nWaiting for Bob, Cat, Dan.\n"
    expect send("Ann", "fix gaot Goat!\n")
      == "You whisper: the mayor keeps the goat\nWaiting for Bob, Cat, Dan.\n"
    expect send("Ann", "notes\n").ends_with("\nYou started: the mayor keeps the goat\n")
    play_round(others_rumors)
    expect heard_by("Bob") == "the mayor keeps the goat"
    expect pass_to_anns_reveal().contains("rumor (1 of 4) ===\n  Ann  the mayor keeps the goat\n")
  })
}

test "fixing a slip in somebody else's word gives it back to them" with scenarios {
  with_known_deal(() => {
    _ = reach_first_door()
    play_round([("Bob", "say the mayor keeps a soggy goat")])
    play_round([("Cat", "say the mayor keeps a sogy goat"), ("Cat", "fix sogy soggy")])
    screen = pass_to_anns_reveal()
    expect screen.contains("\n  Cat  (passed it on)\n")
    expect screen.contains("\nScores: Bob 5, Ann 0, Cat 0, Dan 0\n")
  })
}

test "a fix's refusals come in order, and change nothing" with scenarios {
  with_known_deal(() => {
    _ = fill_lobby()
    expect send("Ann", "fix goat pig\n") == no_game
    expect send("Ann", "fix goat ...\n") == no_game
    _ = send("Ann", "start\n")
    for rest in ["goat pig", "... ..."] { expect send("Ann", "fix {rest}\n") == nothing_said }

    _ = send("Ann", "say the mayor keeps a goat\n")
    for rest in ["zebra pig", "zebra ...", "... pig", "a,goat pig", "go pig"] {
      expect send("Ann", "fix {rest}\n") == word_not_said
    }

    for right in ["...", "pig,hen", "a".repeat(65), "big pig", "", "p\u{8}ig"] {
      expect send("Ann", "fix goat {right}\n") == not_one_word
    }

    expect send("Ann", "fix goat goat\n")
      == "You whisper: the mayor keeps a goat\nWaiting for Bob, Cat, Dan.\n"
    expect send("Ann", "say the mayor keeps a pig\n") == had_your_turn
    play_round(others_rumors)
    expect heard_by("Bob") == "the mayor keeps a goat"
  })
}

test "a fix has to fit the allowance, counted from the version that was handed over"
    with scenarios {
  with_known_deal(() => {
    _ = reach_first_door()
    _ = send("Bob", "say the old mayor keeps a soggy goat\n")
    expect send("Bob", "fix goat pig,hen\n") == not_one_word
    expect send("Bob", "fix mayor vicar\n")
      == "! That's 3 edits, and you may make 2: the [mayor -> old] [+vicar] keeps a [+soggy] goat\n"
    each_passes(["Ann", "Cat", "Dan"])
    expect heard_by("Cat") == "the old mayor keeps a soggy goat"
  })
}

test "there's nothing to fix after a round, after a pass, or once rumors are home" with scenarios {
  with_known_deal(() => {
    _ = start_game()
    _ = send("Ann", "say the mayor keeps a goat\n")
    for (name, line) in others_rumors[..2] { _ = send(name, "{line}\n") }
    expect send("Dan", "say our postman raeds the cards\n").contains("=== Door 1 of 3 ===")
    expect send("Dan", "fix raeds reads\n") == nothing_said
    expect heard_by("Ann") == "our postman raeds the cards"
    wait(5s)  // Any sooner, Cat's pass would be taken for a ready_made `done`.
    _ = send("Cat", "pass\n")
    expect send("Cat", "fix vicar bishop\n") == nothing_said

    pass_until(:guesses_on("Ann"))
    expect send("Ann", "fix goat pig\n") == nothing_said
    expect pass_to_anns_reveal().contains("=== The truth about")
    expect send("Ann", "fix goat pig\n") == nothing_said
  })
}

test "a ready-made rumor can't be fixed" with scenarios {
  with_server(() => {
    _ = start_game()
    _ = send("Ann", "pass\n")
    ready_made = send("Ann", "notes\n").trim_prefix("{notes_heading}You started: ")
    for word in ready_made.words() { expect send("Ann", "fix {word} pig\n") == nothing_said }
  })
}

test "a player can fix a word after a rejoin, but not after time is up" with scenarios {
  with_known_deal(["--seconds", "20"], () => {
    rejoin = reach_first_door()["Bob"]
    _ = send("Bob", "say the mayor keeps a sogy goat\n")
    close("Bob")
    _ = send("Bob", rejoin)
    expect send("Bob", "fix sogy soggy\n")
      == "You whisper: the mayor keeps a soggy goat\nWaiting for Ann, Cat, Dan.\n"

    each_passes(four[2..])
    _ = read_until("Ann", "Time's up.")
    wait(1s)
    _ = receive("Bob")
    expect send("Ann", "fix cards mail\n") == too_late
    expect send("Bob", "fix soggy damp\n") == nothing_said
    expect heard_by("Cat") == "the mayor keeps a soggy goat"
  })
}

test "if a fix races the end of the round, the last whisper is what goes next door" with scenarios {
  with_known_deal(() => {
    fix_bobs_slip()
    _ = send("Bob", "done\n")
    lines = [("Ann", "pass\n"), ("Cat", "pass\n"), ("Bob", "fix soggy damp\n"), ("Dan", "pass\n")]
    replies = simulate(only: [], () => tasks.map(lines, ((name, line)) => send(name, line)))
    is_fixed = replies[2].starts_with("You whisper: the old mayor keeps a damp goat\n")
    expect is_fixed != replies[2].contains(nothing_said)
    expect heard_by("Cat") == "the old mayor keeps a {if is_fixed { "damp" } else { "soggy" }} goat"
  })
}

expect screens.help.contains("fix WRONG RIGHT") and screens.help.contains("too late once the round")
