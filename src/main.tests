// Runs the real main on a simulated network and clock. The tests here are of its options and its
// connections, and those in scenes/ play the game on it.
import clock { FakeRandom }
import tasks
import server/scenarios { checkpoint, close, send_sigterm, wait, write_bytes }
import ./scenes/answers {
  ann_is_cut_off, had_your_turn, no_game, no_such_planter, no_such_word, no_words, not_in_notes,
  not_one_word, nothing_said, nothing_to_guess, too_late, word_not_said,
}
import ./scenes/players {
  bring_home, each_passes, fill_lobby, four, heard_by, join, others_rumors, pass_to_anns_reveal,
  pass_to_final_scores, pass_until, play_round, reach_first_door, read_until, receive, secrets_of,
  send, stages, start_game,
}
import ./screens

pub fn with_server(flags: [Str] = [], scenario: fn()) {
  scenarios.run(main, settings: flags + ["--listen", "127.0.0.1:8090"], scenario)
}

// With this seed, the first game's rumors go from Ann to Bob to Cat to Dan, and "soggy" and
// "peacock" are among Bob's secret words.
pub fn with_known_deal(flags: [Str] = [], scenario: fn()) {
  with Random = FakeRandom { seed: 5929 } { with_server(flags, scenario) }
}

test "a shutdown says goodbye, and doesn't wait for an idle player" with scenarios {
  with_server(() => {
    _ = join("Ann")
    since = checkpoint()
    send_sigterm()
    expect since.exit_codes() == [0]
    expect checkpoint().at - since.at < 1000
    expect receive("Ann") == "! The server is shutting down. Goodbye.\n"
  })
}

test "a revision over the allowance is explained, and can be tried again" with scenarios {
  with_known_deal(() => {
    _ = reach_first_door()
    expect send("Bob", "say the mayor kept a wet goat suit\n")
      == "! That's 3 edits, and you may make 2: the mayor [keeps -> kept] a [+wet] goat [+suit]\n"
    expect send("Bob", "say ...\n") == no_words
    expect send("Bob", "say the mayor KEEPS a wet goat suit!\n")
      == "You whisper: the mayor keeps a wet goat suit\nWaiting for Ann, Cat, Dan.\n"
    expect send("Bob", "say the mayor keeps a goat\n") == had_your_turn
    for name in four { expect receive(name) == "" }

    each_passes(["Ann", "Cat", "Dan"])
    expect four.filter(name => heard_by(name) == "the mayor keeps a wet goat suit") == ["Cat"]
  })
}

test "a Turkish capital İ is no edit, and hides no name" with scenarios {
  with_server(() => {
    _ = start_game()
    for name in four { _ = send(name, "say İyi İnsanlar İzmir'de\n") }
    _ = receive("Ann")
    expect send("Ann", "say iyi insanlar izmir'de\n").starts_with("You whisper: ")

    _ = send("first", "join İzmir İpek\n")
    expect send("second", "join izmir ipek\n").ends_with("has that name already.\n")
  })
}

test "a blank that isn't a space can't pass one word off as several" with scenarios {
  with_server(() => {
    _ = reach_first_door()
    heard = heard_by("Ann")
    expect send("Ann", "say {heard} and\u{2800}two\u{2800}wet\u{2800}hats\n")
      .starts_with("You whisper: {heard} andtwowethats\n")
    expect send("new", "join Oak \u{13441}\n").contains("! A name is")
  })
}

test "commas can't pass several words off as one edit" with scenarios {
  with_server(() => {
    _ = start_game()
    for name in four { _ = send(name, "say the mayor keeps a goat\n") }
    _ = receive("Ann")
    expect send("Ann", "say the mayor keeps a goat,and,it,was,stolen\n")
      == "! That's 4 edits, and you may make 2: the mayor keeps a goat [+and] [+it] [+was] [+stolen]\n"
  })
}

test "a space after a comma is no edit" with scenarios {
  with_server(() => {
    typed =
      "She ate the cake,and ran—yes...twice--at 10:30,for 1,000 of her mother-in-law's U.S. coins"
    shown = "she ate the cake and ran yes twice at 10:30 for 1,000 of her mother-in-law's u.s coins"
    _ = start_game()
    expect send("Ann", "say {typed}\n").starts_with("You whisper: {shown}\n")
    play_round(others_rumors)
    holder = four.first_where(name => heard_by(name) == shown) else panic("it's lost")
    expect send(holder, "say {typed.replace("cake,and", "cake, and")}\n")
      .starts_with("You whisper: {shown}\n")
    expect pass_to_anns_reveal().contains("  Ann  {shown}\n  {holder}  (passed it on)\n")
  })
}

test "--edits sets the allowance" with scenarios {
  with_server(["--edits", "1"], () => {
    _ = reach_first_door()
    expect send("Ann", "say {heard_by("Ann")} or two\n")
      .starts_with("! That's 2 edits, and you may make 1")
  })
}

test "players who answer at once all move on by one door" with scenarios {
  with_server(() => {
    _ = reach_first_door()
    heard = four.map(name => heard_by(name))
    _ = simulate(only: [], () => tasks.map_index(4, i => send(four[i], "say {heard[i]} too\n")))
    expect four.map(name => heard_by(name)).sorted() == heard.map(text => "{text} too").sorted()
    for name in four { expect send(name, "look\n").contains("=== Door 2 of 3 ===") }
  })
}

test "the table guesses about each rumor in turn" with scenarios {
  with_server(() => {
    _ = reach_first_door()
    pass_until(:guesses_on("Ann"))
    for name in four { expect heard_by(name) == "the mayor keeps a goat" }
    expect send("Bob", "guess goat Eve\n") == no_such_planter
    expect send("Bob", "guess Goat! cat\n") == "You suspect Cat of \"goat\".\n"
    expect send("Bob", "guess keeps Dan\n")
      == "You suspect Dan of \"keeps\".\nWaiting for Ann, Cat, Dan.\n"
    expect receive("Cat") == ""

    for name in ["Ann", "Cat", "Dan"] { _ = send(name, "done\n") }
    expect receive("Bob")
      .contains("=== Bob's rumor comes home (2 of 4) ===\n    the vicar won a prize\n")
  })
}

test "a whole game ends with each history, the scores and a new lobby" with scenarios {
  with_known_deal(() => {
    bring_home([
      "the mayor keeps a soggy goat",
      "the mayor keeps a soggy goat",
      "the mayor stole soggy goat",
    ])
    _ = send("Ann", "guess stole Dan\nguess soggy Cat\n")
    pass_until(:reveal_of("Ann"))
    expect send("Bob", "look\n") == """

      === The truth about Ann's rumor (1 of 4) ===
        Ann  the mayor keeps a goat
        Bob  the mayor keeps a [+soggy] goat
        Cat  (passed it on)
        Dan  the mayor [keeps -> stole] [-a] soggy goat
      Who gets the credit:
        Ann      the mayor
        Dan  +0  stole  (caught by Ann!)
        Bob  +5  soggy  (a secret word, and it got past 2 doors!)
        Ann      goat
      Guesses:
        Ann  +2  rightly suspected Dan of "stole"
        Ann      wrongly suspected Cat of "soggy"
      Scores: Bob 5, Ann 2, Cat 0, Dan 0
      When you've read it, type: done
      Waiting for Ann, Bob, Cat, Dan.

      """

    (_, secrets) = send("Bob", "notes\n").cut_text("Secret words: ")
    hand = (secrets else panic("Bob has no secrets")).lines()[0]
    ending = pass_to_final_scores()
    expect ending.contains("=== Final scores ===\n  Bob  5  (secret words: {hand})\n")
    expect ending.contains("\nBob is the talk of the street!\n\nOn Elm: Ann, Bob, Cat, Dan.")

    _ = join("Eve")
    expect send("Eve", "start\n").contains("=== Start a rumor ===")
  })
}

// The name and the score on each row of the final scores.
fn standings(ending: Str) -> List<Text> {
  ending.lines().filter(line => line.contains("(secret words: ")).map(line => copy line[..8])
}

test "a line that's too long closes only its own connection" with scenarios {
  with_server(() => {
    _ = reach_first_door()
    reply = write_bytes("Dan", "say {"a".repeat(5000)}\n", 1s)
    expect reply.bytes() == "! That line is too long. Goodbye.\n" and reply.is_closed()
    expect receive("Ann").starts_with("Dan is cut off.")
  })
}

test "scores add up over the reveals, and a guess counts for one rumor only" with scenarios {
  with_server(() => {
    _ = reach_first_door()
    for _ in 0..3 {
      line = "say {heard_by("Dan")} too"
      play_round([("Dan", line)])
    }

    // Dan's word is in three rumors. Ann catches it in the first, and Bob in the third.
    _ = send("Ann", "guess too Dan\n")
    pass_until(:guesses_on("Cat"))
    _ = send("Bob", "guess too Dan\n")
    pass_until(:reveal_of("Ann"))

    for scores in [
      "Ann 2, Bob 0, Cat 0, Dan 0",
      "Ann 2, Dan 1, Bob 0, Cat 0",
      "Ann 2, Bob 2, Dan 1, Cat 0",
    ] {
      expect send("Cat", "look\n").contains("\nScores: {scores}\n")
      play_round()
    }

    expect standings(pass_to_final_scores()) == ["  Ann  2", "  Bob  2", "  Dan  1", "  Cat  0"]
  })
}

test "a line may have 4096 bytes, and a connection may be quiet for an hour" with scenarios {
  with_server(() => {
    _ = join("Ann")
    expect send("Ann", "{"help".pad_end(4096)}\n") == screens.help
    wait(59m, jumps: 5)
    expect receive("Ann") == ""
    wait(2m, jumps: 5)
    expect receive("Ann") == "! You've been quiet for too long. Goodbye.\n"
  })
}

test "a caught word scores nothing, and the reveal says who caught it" with scenarios {
  with_known_deal(() => {
    bring_home(["the mayor keeps a soggy goat", "the old mayor keeps a soggy goat"])
    expect send("Dan", "guess soggy Bob\n") == "You suspect Bob of \"soggy\".\n"
    _ = send("Ann", "guess soggy Bob\nguess old Cat\n")
    expect receive("Bob") == ""
    screen = pass_to_anns_reveal()
    expect screen.contains("\n  Cat  +0  old  (caught by Ann!)\n")
    expect screen.contains("\n  Bob  +0  soggy  (a secret word, caught by Ann, Dan!)\n")
    expect screen.contains("\nScores: Ann 4, Dan 2, Bob 0, Cat 0\n")
  })
}

test "a wrong guess catches nothing" with scenarios {
  with_known_deal(() => {
    bring_home(["the mayor keeps a soggy goat", "the old mayor keeps a soggy goat"])
    _ = send("Ann", "guess soggy Cat\n")
    screen = pass_to_anns_reveal()
    expect screen.contains("\nScores: Bob 5, Cat 1, Ann 0, Dan 0\n")
      and not screen.contains("caught")
  })
}

test "players who catch a word at once are named in the order that they joined" with scenarios {
  with_known_deal(() => {
    bring_home(["the mayor keeps a soggy goat"])
    _ = simulate(only: [], () => {
      tasks.map(["Dan", "Cat", "Ann"], name => send(name, "notes\nguess soggy Bob\n"))
    })

    screen = pass_to_anns_reveal()
    expect screen.contains("\n  Bob  +0  soggy  (a secret word, caught by Ann, Cat, Dan!)\n")
    expect screen.contains("\nScores: Ann 2, Cat 2, Dan 2, Bob 0\n")
  })
}

test "a catch covers the planter's copies in that rumor, and no others" with scenarios {
  with_known_deal(() => {
    _ = reach_first_door()
    play_round([("Bob", "say the soggy mayor keeps a soggy goat")])
    play_round([
      ("Cat", "say soggy the soggy mayor keeps a soggy goat"),
      ("Bob", "say our soggy postman reads the cards"),
    ])
    pass_until(:guesses_on("Ann"))
    _ = send("Dan", "guess soggy Bob\n")
    expect pass_to_anns_reveal().contains("""
      Who gets the credit:
        Cat  +1  soggy
        Ann      the
        Bob  +0  soggy  (a secret word, caught by Dan!)
        Ann      mayor keeps a
        Bob  +0  soggy  (caught by Dan!)
        Ann      goat
      """)

    pass_until(:reveal_of("Dan"))
    screen = send("Ann", "look\n")
    expect screen.contains("\n  Bob  +4  soggy  (a secret word, and it got past 1 door!)\n")
    expect standings(pass_to_final_scores()) == ["  Bob  4", "  Dan  2", "  Cat  1", "  Ann  0"]
  })
}

const notes_heading = "\n=== Your notes ===\n"

test "notes show a player's own game so far, and nobody else hears of them" with scenarios {
  with_known_deal(() => {
    rejoin = reach_first_door()["Ann"]
    secrets = secrets_of("Ann").join(", ")
    play_round([("Ann", "say our postman burns the old cards")])
    pass_until(:door(3))
    notes = """

      === Your notes ===
      Secret words: {secrets}
      You started: the mayor keeps a goat
      Door 1: our postman [reads -> burns] the [+old] cards
      Door 2: the baker sold his van
      Door 3: the vicar won a prize

      """
    expect send("Ann", "notes\n") == notes
    for name in four[1..] { expect receive(name) == "" }
    expect send("Ann", "look\n").ends_with("Waiting for Ann, Bob, Cat, Dan.\n")

    close("Ann")
    expect receive("Bob") == ann_is_cut_off
    _ = send("Ann", rejoin)
    expect send("Ann", "notes\n") == notes
    for stage in stages.filter(stage => stage is :guesses_on(_) | :reveal_of(_)) {
      pass_until(stage)
      expect send("Ann", "notes\n") == notes
    }

    pass_until(:lobby)
    expect send("Ann", "notes\n") == no_game
    _ = send("Ann", "start\n")
    expect send("Ann", "notes\n") == "{notes_heading}Nothing yet.\n"
  })
}

test "a ready-made rumor is in a player's notes once they've passed" with scenarios {
  with_server(() => {
    expect send("Ann", "notes\n").ends_with("! First type: join STREET YOURNAME\n")
    _ = start_game()
    expect send("Ann", "notes\n") == "{notes_heading}Nothing yet.\n"
    _ = send("Ann", "pass\n")
    notes = send("Ann", "notes\n")
    spare = notes.trim_prefix("{notes_heading}You started: ").trim()
    expect notes == "{notes_heading}You started: {spare}\n"

    play_round(others_rumors)
    expect send("Ann", "dropped postman Bob\n") == nothing_to_guess
    expect pass_to_anns_reveal().contains("Ann's rumor (1 of 4) ===\n  Ann  {spare}\n")
  })
}

test "notes have the doors that a player was away for, and their edits at once" with scenarios {
  with_known_deal(() => {
    rejoin = reach_first_door()["Ann"]
    _ = send("Ann", "quit\n")
    for _ in 0..2 { each_passes(four[1..]) }

    _ = send("back", rejoin)
    expect send("back", "say the bishop lost his hat\n").starts_with("! That's 4 edits")
    _ = send("back", "say the vicar won\n")
    expect send("back", "notes\n").ends_with("""
      Door 1: our postman reads the cards
      Door 2: the baker sold his van
      Door 3: the vicar won [-a] [-prize]

      """)
  })
}

const goat_to_pig: [Str; 2] = ["the mayor keeps a soggy goat", "the mayor keeps a pig"]

test "saying who dropped a word uses a guess, and costs the dropper nothing" with scenarios {
  with_known_deal(() => {
    bring_home(goat_to_pig)
    expect send("Bob", "dropped Soggy! cat\n") == "You suspect Cat of dropping \"soggy\".\n"
    _ = send("Ann", "dropped goat Dan\n")
    expect send("Ann", "guess mayor Bob\n").ends_with("Waiting for Bob, Cat, Dan.\n")
    expect send("Ann", "dropped goat Cat\n") == had_your_turn
    expect pass_to_anns_reveal().contains("""
        Cat  +1  pig
      Guesses:
        Bob  +2  rightly suspected Cat of dropping "soggy"
        Ann      wrongly suspected Dan of dropping "goat"
        Ann      wrongly suspected Bob of "mayor"
      Scores: Bob 2, Cat 1, Ann 0, Dan 0
      """)
  })
}

test "a dropped word has to be in the guesser's notes, from any rumor" with scenarios {
  with_known_deal(() => {
    bring_home(goat_to_pig)
    expect send("Dan", "dropped soggy Cat\n") == not_in_notes
    expect send("Dan", "dropped zebra Cat\n") == not_in_notes
    expect send("Dan", "dropped pig Cat\n") == "! That word came home. Type: guess WORD NAME\n"
    expect send("Dan", "dropped baker Ann\n")
      == "! Name someone other than yourself and the rumor's author.\n"
    expect send("Dan", "dropped baker Cat\n") == "You suspect Cat of dropping \"baker\".\n"
    expect send("Dan", "dropped baker Bob\n") == "! You've guessed about that word already.\n"
    expect send("Dan", "guess pig Cat\n")
      == "You suspect Cat of \"pig\".\nWaiting for Ann, Bob, Cat.\n"
    expect pass_to_anns_reveal()
      .contains("\n  Dan      wrongly suspected Cat of dropping \"baker\"\n")
  })
}

test "secret words, refused sentences and homecomings put no word in the notes" with scenarios {
  with_known_deal(() => {
    _ = reach_first_door()
    expect send("Bob", "say a zebra\n").starts_with("! That's ")
    pass_until(:door(3))
    play_round([("Dan", "say the mayor keeps a pig")])
    expect send("Bob", "dropped pig Bob\n").starts_with("! That word came home.")
    pass_until(:guesses_on("Bob"))
    for word in ["soggy", "zebra", "pig", "..."] {
      expect send("Bob", "dropped {word} {each("Cat", "Bob")}\n") == not_in_notes
    }
  })
}

test "moving a word doesn't drop it" with scenarios {
  with_known_deal(() => {
    bring_home(["goat the mayor keeps a", "the mayor keeps a"])
    _ = send("Ann", "dropped goat Bob\n")
    _ = send("Bob", "dropped goat Cat\n")
    expect pass_to_anns_reveal().contains("""
        Ann      wrongly suspected Bob of dropping "goat"
        Bob  +2  rightly suspected Cat of dropping "goat"
      """)
  })
}

test "if several players dropped a word, any of them is right" with scenarios {
  with_known_deal(() => {
    bring_home(["the mayor keeps a", "the mayor keeps a goat", "the mayor keeps a"])
    _ = send("Ann", "dropped goat Bob\n")
    _ = send("Cat", "dropped goat Dan\n")
    _ = send("Bob", "dropped goat Cat\n")
    expect pass_to_anns_reveal().contains("""
        Ann  +2  rightly suspected Bob of dropping "goat"
        Cat  +2  rightly suspected Dan of dropping "goat"
        Bob      wrongly suspected Cat of dropping "goat"
      """)
  })
}

test "the help and the screen for guessing explain notes, drops and catches" with scenarios {
  with_known_deal(() => {
    bring_home([])
    page = send("Ann", each("help\n", "look\n"))
    for words in ["guess WORD NAME", "dropped WORD NAME", "notes", "caught"] {
      expect page.contains(words)
    }
  })
}

// Plays the known deal until Bob, who is first to move at door 1, has fixed a slip there.
fn fix_bobs_slip() {
  _ = reach_first_door()
  _ = send("Bob", "say the old mayor keeps a sogy goat\n")
  expect send("Bob", "fix sogy soggy\n")
    == "You whisper: the old mayor keeps a soggy goat\nWaiting for Ann, Cat, Dan.\n"
  for name in four { expect receive(name) == "" }
}

test "a fixed sentence goes next door, and scores as if there had been no slip" with scenarios {
  with_known_deal(() => {
    fix_bobs_slip()
    pass_until(:door(2))
    expect heard_by("Cat") == "the old mayor keeps a soggy goat"
    screen = pass_to_anns_reveal()
    expect screen.contains("\n  Bob  the [+old] mayor keeps a [+soggy] goat\n")
    expect screen.contains("\nScores: Bob 6, Ann 0, Cat 0, Dan 0\n") and not screen.contains("sogy")
  })
}

test "a slip isn't in the notes, and the word that fixed it can be caught" with scenarios {
  with_known_deal(() => {
    fix_bobs_slip()
    expect send("Bob", "notes\n").ends_with("\nDoor 1: the [+old] mayor keeps a [+soggy] goat\n")
    pass_until(:guesses_on("Ann"))
    expect send("Bob", "dropped sogy Cat\n") == not_in_notes
    _ = send("Dan", "guess soggy Bob\n")
    expect pass_to_anns_reveal().contains("\nScores: Dan 2, Bob 1, Ann 0, Cat 0\n")
  })
}

test "a player's own rumor can be fixed again and again, in every copy of a word" with scenarios {
  with_known_deal(() => {
    _ = start_game()
    _ = send("Ann", "say teh mayor keeps teh gaot\n")
    expect send("Ann", "fix Teh the\n")
      == "You whisper: the mayor keeps the gaot\nWaiting for Bob, Cat, Dan.\n"
    expect send("Ann", "fix gaot Goat!\n")
      == "You whisper: the mayor keeps the goat\nWaiting for Bob, Cat, Dan.\n"
    expect send("Ann", "notes\n").ends_with("\nYou started: the mayor keeps the goat\n")
    play_round(others_rumors)
    expect heard_by("Bob") == "the mayor keeps the goat"
    expect pass_to_anns_reveal().contains("rumor (1 of 4) ===\n  Ann  the mayor keeps the goat\n")
  })
}

test "a fix's refusals come in order, and change nothing" with scenarios {
  with_known_deal(() => {
    _ = fill_lobby()
    expect send("Ann", "fix goat pig\n") == no_game
    expect send("Ann", "fix goat ...\n") == no_game
    _ = send("Ann", "start\n")
    for rest in ["goat pig", "... ..."] { expect send("Ann", "fix {rest}\n") == nothing_said }

    _ = send("Ann", "say the mayor keeps a goat\n")
    for rest in ["zebra pig", "zebra ...", "... pig", "a,goat pig", "go pig"] {
      expect send("Ann", "fix {rest}\n") == word_not_said
    }

    for right in ["...", "pig,hen", "a".repeat(65), "big pig", "", "p\u{8}ig"] {
      expect send("Ann", "fix goat {right}\n") == not_one_word
    }

    expect send("Ann", "fix goat goat\n")
      == "You whisper: the mayor keeps a goat\nWaiting for Bob, Cat, Dan.\n"
    expect send("Ann", "say the mayor keeps a pig\n") == had_your_turn
    play_round(others_rumors)
    expect heard_by("Bob") == "the mayor keeps a goat"
  })
}

test "there's nothing to fix after a round, after a pass, or once rumors are home" with scenarios {
  with_known_deal(() => {
    _ = start_game()
    _ = send("Ann", "say the mayor keeps a goat\n")
    for (name, line) in others_rumors[..2] { _ = send(name, "{line}\n") }
    expect send("Dan", "say our postman raeds the cards\n").contains("=== Door 1 of 3 ===")
    expect send("Dan", "fix raeds reads\n") == nothing_said
    expect heard_by("Ann") == "our postman raeds the cards"
    wait(5s)  // Any sooner, Cat's pass would be taken for a spare `done`.
    _ = send("Cat", "pass\n")
    expect send("Cat", "fix vicar bishop\n") == nothing_said

    pass_until(:guesses_on("Ann"))
    expect send("Ann", "fix goat pig\n") == nothing_said
    expect pass_to_anns_reveal().contains("=== The truth about")
    expect send("Ann", "fix goat pig\n") == nothing_said
  })
}

test "a ready-made rumor can't be fixed" with scenarios {
  with_server(() => {
    _ = start_game()
    _ = send("Ann", "pass\n")
    spare = send("Ann", "notes\n").trim_prefix("{notes_heading}You started: ")
    for word in spare.words() { expect send("Ann", "fix {word} pig\n") == nothing_said }
  })
}

test "a player can fix a word after a rejoin, but not after time is up" with scenarios {
  with_known_deal(["--seconds", "20"], () => {
    rejoin = reach_first_door()["Bob"]
    _ = send("Bob", "say the mayor keeps a sogy goat\n")
    close("Bob")
    _ = send("Bob", rejoin)
    expect send("Bob", "fix sogy soggy\n")
      == "You whisper: the mayor keeps a soggy goat\nWaiting for Ann, Cat, Dan.\n"

    each_passes(four[2..])
    _ = read_until("Ann", "Time's up.")
    wait(1s)
    _ = receive("Bob")
    expect send("Ann", "fix cards mail\n") == too_late
    expect send("Bob", "fix soggy damp\n") == nothing_said
    expect heard_by("Cat") == "the mayor keeps a soggy goat"
  })
}

test "a fix has to fit the allowance, counted from the version that was handed over"
    with scenarios {
  with_known_deal(() => {
    _ = reach_first_door()
    _ = send("Bob", "say the old mayor keeps a soggy goat\n")
    expect send("Bob", "fix goat pig,hen\n") == not_one_word
    expect send("Bob", "fix mayor vicar\n")
      == "! That's 3 edits, and you may make 2: the [mayor -> old] [+vicar] keeps a [+soggy] goat\n"
    each_passes(["Ann", "Cat", "Dan"])
    expect heard_by("Cat") == "the old mayor keeps a soggy goat"
  })
}

test "fixing a slip in somebody else's word gives it back to them" with scenarios {
  with_known_deal(() => {
    _ = reach_first_door()
    play_round([("Bob", "say the mayor keeps a soggy goat")])
    play_round([("Cat", "say the mayor keeps a sogy goat"), ("Cat", "fix sogy soggy")])
    screen = pass_to_anns_reveal()
    expect screen.contains("\n  Cat  (passed it on)\n")
    expect screen.contains("\nScores: Bob 5, Ann 0, Cat 0, Dan 0\n")
  })
}

test "if a fix races the end of the round, the last whisper is what goes next door" with scenarios {
  with_known_deal(() => {
    fix_bobs_slip()
    _ = send("Bob", "done\n")
    lines = [("Ann", "pass\n"), ("Cat", "pass\n"), ("Bob", "fix soggy damp\n"), ("Dan", "pass\n")]
    replies = simulate(only: [], () => tasks.map(lines, ((name, line)) => send(name, line)))
    is_fixed = replies[2].starts_with("You whisper: the old mayor keeps a damp goat\n")
    expect is_fixed != replies[2].contains(nothing_said)
    expect heard_by("Cat") == "the old mayor keeps a {if is_fixed { "damp" } else { "soggy" }} goat"
  })
}

expect screens.help.contains("fix WRONG RIGHT") and screens.help.contains("too late once the round")

const doubled_peacock: [Str; 2] = [
  "the mayor keeps a peacock goat",
  "the mayor keeps a peacock peacock goat",
]

test "with another edit beside it, undoubling a word keeps the earlier copy" with scenarios {
  with_known_deal(() => {
    bring_home(doubled_peacock + ["the mayor keeps a very peacock old goat"])
    is_caught = each(false, true)
    if is_caught { _ = send("Cat", "guess peacock Bob\n") }
    screen = pass_to_anns_reveal()
    expect screen.contains("\n  Dan  the mayor keeps a [+very] peacock [peacock -> old] goat\n")
    expect screen.contains("\n  Cat  +2  rightly suspected Bob of \"peacock\"\n") == is_caught
    scores = if is_caught { "Cat 2, Dan 2, Ann 0, Bob 0" } else { "Bob 5, Dan 2, Ann 0, Cat 0" }
    expect screen.contains("\nScores: {scores}\n")
  })
}

test "the later copy of a word is kept if that takes fewer edits" with scenarios {
  with_known_deal(() => {
    bring_home(doubled_peacock + ["the mayor keeps a very peacock goat"])
    screen = pass_to_anns_reveal()
    expect screen.contains("\n  Dan  the mayor keeps a [peacock -> very] peacock goat\n")
    expect screen.contains("\nScores: Cat 1, Dan 1, Ann 0, Bob 0\n")
  })
}

test "with another edit beside it, doubling a word adds the later copy" with scenarios {
  with_known_deal(() => {
    bring_home([
      "the mayor keeps a peacock old goat",
      "the mayor keeps peacock peacock goat",
      "the mayor keeps peacock goat",
    ])
    screen = pass_to_anns_reveal()
    expect screen.contains("\n  Cat  the mayor keeps [-a] peacock [old -> peacock] goat\n")
    expect screen.contains("\nScores: Bob 5, Ann 0, Cat 0, Dan 0\n")
  })
}

test "money and percentages keep their signs, and can be typed back" with scenarios {
  with_known_deal(() => {
    shown = "he won £500 and 10% off 20€ $5 at 5"
    _ = start_game()
    expect send("Ann", "say He won (£500), and 10% off: 20€ & $$5 at -5 ❤ $ %!\n")
      .starts_with("You whisper: {shown}\n")
    play_round(others_rumors)
    expect heard_by("Bob") == shown
    play_round([("Bob", "say {shown}")])
    expect pass_to_anns_reveal().contains("\n  Ann  {shown}\n  Bob  (passed it on)\n")
  })
}

test "a sign is part of its word in every command" with scenarios {
  with_known_deal(() => {
    _ = reach_first_door(anns_rumor: "the mayor owes £500")
    _ = send("Bob", "say the mayor owes 500\n")
    expect send("Bob", "fix 500 $500\n").starts_with("You whisper: the mayor owes $500\n")
    pass_until(:guesses_on("Ann"))

    expect send("Cat", "guess 500 Bob\n") == no_such_word
    expect send("Cat", "guess $500 Bob\n") == "You suspect Bob of \"$500\".\n"
    expect send("Ann", "dropped £500 Zed\n")
      == "! Nobody here has that name. Type: dropped WORD NAME\n"
    expect send("Ann", "dropped £500 Bob\n") == "You suspect Bob of dropping \"£500\".\n"
    screen = pass_to_anns_reveal()
    expect screen.contains("\n  Bob  the mayor owes [£500 -> $500]\n")
    expect screen.contains("\nScores: Ann 2, Cat 2, Bob 0, Dan 0\n")
  })
}

expect screens.help.contains("£500, $500") and screens.help.contains("minus signs and")

test "after a turn at a door, look and rejoin show what was said, and invite no move"
    with scenarios {
  with_known_deal(() => {
    rejoin = reach_first_door()["Bob"]
    secrets = secrets_of("Bob").join(", ")
    _ = send("Bob", "say the mayor keeps a sogy goat\nfix sogy soggy\n")
    screen = """

      === Door 1 of 3 ===
      Knock knock. Have you heard?
          the mayor keeps a goat
      Secret words to slip in: {secrets}
      You've had your turn.
      You said: the mayor keeps a soggy goat
      To correct a word, type: fix WRONG RIGHT
      Waiting for Ann, Cat, Dan.

      """
    expect send("Bob", "look\n") == screen
    close("Bob")
    expect send("Bob", rejoin) == "{screens.welcome}Bob is back.\n{screen}"

    _ = send("Cat", "pass\n")
    expect send("Cat", "look\n").ends_with("\nYou've had your turn.\nWaiting for Ann, Dan.\n")
  })
}

test "look counts the guesses that are left, and then invites no more" with scenarios {
  with_known_deal(() => {
    bring_home(["the mayor keeps a soggy goat"])
    expect send("Dan", "look\n").contains(" You have 2 guesses.\n")
    _ = send("Dan", "guess soggy Bob\n")
    expect send("Dan", "look\n").contains(" You have 1 guess.\n")
    expect send("Cat", "look\n").contains(" You have 2 guesses.\n")
    _ = send("Dan", "guess goat Cat\n")
    expect send("Dan", "look\n") == """

      === Ann's rumor comes home (1 of 4) ===
          the mayor keeps a soggy goat
      Neighbors: Bob, Cat, Dan
      A word that's caught by a right guess earns its planter nothing.
      To see what you heard and passed on at each door, type: notes
      You've had your turn.
      Waiting for Ann, Bob, Cat.

      """
  })
}

test "an option that's missing or out of range is explained, with exit code 2" with scenarios {
  scenarios.run(main, autostart: false, () => {
    for (arguments, error) in [
      ("--listen 127.0.0.1:8090 --edits 0", "--edits must be 1 to 10"),
      ("--listen 127.0.0.1:8090 --edits 11", "--edits must be 1 to 10"),
      ("--listen 127.0.0.1:8090 --seconds 19", "--seconds must be 20 to 1800"),
      ("--listen 127.0.0.1:8090 --seconds 1801", "--seconds must be 20 to 1800"),
      ("", "--listen is needed"),
    ] {
      ending = scenarios.run_command(arguments)
      expect ending.exit_code == 2 and ending.stderr.lines()[0] == "error: {error}"
    }
  })
}

test "a server whose port is in use exits with code 1" with scenarios {
  with_server(() => {
    expect scenarios.run_command("--listen 127.0.0.1:8090").exit_code == 1
  })
}

test "the players are told the time limit and the allowance that were chosen" with scenarios {
  with_server(["--edits", "1", "--seconds", "1800"], () => {
    _ = fill_lobby()
    expect send("Ann", "start\n")
      .starts_with("Ann starts the game. A round lasts 1800 seconds at most.\n")
    pass_until(:door(1))
    expect send("Ann", "look\n").contains("\nYou may add, drop or replace 1 word in all.\n")
  })
}

test "while the four write, a bad name or sentence is refused before a move out of turn"
    with scenarios {
  with_server(() => {
    _ = start_game()
    expect send("Ann", "guess goat Zed\n") == no_such_planter
    expect send("Ann", "guess goat Bob\n") == nothing_to_guess
    _ = send("Ann", "say the mayor keeps a goat\n")
    expect send("Ann", "say ...\n") == no_words
    expect send("Ann", "say a pig\n") == had_your_turn
    for _ in 0..2 {
      expect send("Ann", "done\n") == "Waiting for Bob, Cat, Dan.\n"
    }
  })
}

test "a guess's word isn't split, and a name is checked before the turn is" with scenarios {
  with_known_deal(() => {
    bring_home([])
    expect send("Dan", "say a pig\n") == "! There's no rumor at your door just now.\n"
    for word in ["a,goat", "...", "a".repeat(65)] {
      expect send("Dan", "guess {word} Bob\n") == no_such_word
    }

    expect send("Dan", "dropped a,goat Bob\n") == not_in_notes
    expect send("Dan", "guess \"Goat?!\" bob\n") == "You suspect Bob of \"goat\".\n"

    expect send("Dan", "done\n") == "Waiting for Ann, Bob, Cat.\n"
    expect send("Dan", "guess mayor Zed\n") == no_such_planter
    expect send("Dan", "guess mayor Bob\n") == had_your_turn
    screen = pass_to_anns_reveal()
    _ = send("Ann", "done\n")
    (history, _) = screen.cut_text("Scores: ")
    expect history.contains("\n  Ann  the mayor keeps a goat\n  Bob  (passed it on)\n")
    expect send("Ann", "look\n")
      == "{history}Scores: Ann 0, Bob 0, Cat 0, Dan 0\nYou've had your turn.\nWaiting for Bob, Cat, Dan.\n"
    expect send("Ann", "guess goat Bob\n") == nothing_to_guess
  })
}
