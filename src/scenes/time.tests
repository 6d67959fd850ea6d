// Deadlines, lines that come too late, and spare `done`s.
import tasks
import server/scenarios { checkpoint, wait }
import ../main { with_known_deal, with_server }
import ./answers { no_game, round_had_ended, too_late }
import ./players {
  anns_screen, bring_home, connection_of, each_passes, fill_lobby, four, heard_by, others_rumors,
  pass_to_anns_reveal, pass_until, play_round, reach_first_door, read_until, receive, send,
  start_game,
}

test "a slow player is warned, and then the rumor goes on without them" with scenarios {
  with_server(["--seconds", "60"], () => {
    _ = reach_first_door()
    held = heard_by("Dan")
    each_passes(four[..3])
    wait(40s)
    expect receive("Dan") == ""
    wait(10s)
    expect receive("Dan") == "15 seconds left.\n" and receive("Ann") == ""
    wait(5s)
    expect receive("Dan") == ""
    wait(7s)
    for name in four {
      expect receive(name).starts_with("Time's up.\n\n=== Door 2 of 3 ===")
    }

    expect four.count(name => heard_by(name) == held) == 1
  })
}

test "a game in which nobody types anything still ends" with scenarios {
  with_server(["--seconds", "20"], () => {
    _ = start_game()
    wait(5m)
    transcript = receive("Ann")
    expect transcript.count("Time's up.") == 12
    expect transcript.contains("It's a tie! Ann, Bob, Cat and Dan are")
    wait(5m)
    expect receive("Ann") == ""
  })
}

test "streets whose time is up together each move on by one round" with scenarios {
  with_server(["--seconds", "20"], () => {
    streets = List.filled_by(5, i => "Street{i}")
    for street in streets { _ = fill_lobby(street: street) }
    anns = streets.map(street => connection_of("Ann", street))
    bobs = streets.map(street => connection_of("Bob", street))
    _ = simulate(only: [], () => tasks.map(anns, ann => send(ann, "start\n")))
    for bob in bobs { _ = receive(bob) }
    wait(21s)
    for screen in tasks.map(bobs, bob => receive(bob)) {
      expect screen.starts_with("15 seconds left.\nTime's up.\n\n=== Door 1 of 3 ===")
      expect screen.count("=== Door") == 1
    }
  })
}

test "an opening sentence that's too late replaces nobody's rumor" with scenarios {
  with_server(["--seconds", "20", "--edits", "10"], () => {
    _ = start_game()
    for (name, line) in others_rumors { _ = send(name, "{line}\n") }
    _ = read_until("Ann", "Time's up.")
    wait(1s)
    expect send("Ann", "say my neighbor has a secret twin\n") == too_late
    expect send("Bob", "pass\n").ends_with("Waiting for Ann, Cat, Dan.\n")
    wait(5s)
    expect send("Ann", "pass\n") == "15 seconds left.\nWaiting for Cat, Dan.\n"

    for author in four {
      pass_until(:reveal_of(author))
      screen = anns_screen()
      expect screen.contains("The truth about {author}'s") and not screen.contains("twin")
    }
  })
}

test "a pass that's too late uses up no turn, and moves no deadline" with scenarios {
  with_server(["--seconds", "20"], () => {
    _ = reach_first_door()
    each_passes(four[1..])
    _ = read_until("Ann", "Time's up.")
    began = checkpoint()
    wait(1s)
    expect send("Ann", "pass\n") == too_late
    screen = send("Ann", "look\n")
    expect screen.contains("=== Door 2 of 3 ===")
    expect screen.ends_with("Waiting for Ann, Bob, Cat, Dan.\n")
    wait(5s)
    expect send("Ann", "say {heard_by("Ann")} too\n").starts_with("You whisper: ")

    expect read_until("Ann", "Time's up.").contains("=== Door 3 of 3 ===")
    expect (checkpoint().at - began.at - 20_000).abs() < 500
  })
}

test "a line that's too late for the last reveal doesn't count in the next game" with scenarios {
  with_server(["--seconds", "20"], () => {
    _ = start_game()
    pass_until(:reveal_of("Dan"))
    for name in four[1..] { _ = send(name, "done\n") }
    _ = read_until("Ann", "=== Final scores ===")
    expect send("Ann", "done\n") == no_game
    _ = send("Bob", "start\n")
    expect send("Bob", "pass\n") == "Waiting for Ann, Cat, Dan.\n"
    _ = receive("Ann")
    expect send("Ann", "done\n") == too_late
    wait(5s)
    expect send("Ann", "done\n") == "Waiting for Cat, Dan.\n"
  })
}

test "a late player can read their notes, but can't yet say who dropped a word" with scenarios {
  with_known_deal(["--seconds", "20"], () => {
    _ = reach_first_door()
    pass_until(:door(2))
    play_round([("Cat", "say the mayor keeps a pig")])
    each_passes(four[1..])
    _ = read_until("Ann", "Time's up.")
    wait(1s)
    expect send("Ann", "dropped goat Cat\n") == too_late
    expect send("Ann", "notes\n").ends_with("\nDoor 3: the vicar won a prize\n")
    wait(5s)
    expect send("Ann", "dropped goat Cat\n")
      == "15 seconds left.\nYou suspect Cat of dropping \"goat\".\n"
    expect pass_to_anns_reveal().contains("\nScores: Ann 2, Cat 1, Bob 0, Dan 0\n")
  })
}

test "a spare done after a second guess is refused, and costs no guess" with scenarios {
  with_known_deal(() => {
    bring_home([])
    for name in four[..3] { _ = send(name, "done\n") }
    _ = send("Dan", "guess goat Cat\n")
    expect send("Dan", each("guess mayor Bob\n", "dropped vicar Bob\n"))
      .contains("=== Bob's rumor comes home")
    for name in four[..3] { _ = receive(name) }
    wait(600ms)
    expect send("Dan", "done\n") == round_had_ended
    for name in four[..3] { expect receive(name) == "" }
    expect send("Dan", "guess prize Cat\n") == "You suspect Cat of \"prize\".\n"
    expect send("Dan", "done\n") == "Waiting for Ann, Bob, Cat.\n"
  })
}

test "a spare done is refused once, and only within 5 seconds of a sentence" with scenarios {
  with_known_deal(() => {
    // Each line takes a tenth of a second, so these four write 2 seconds apart.
    _ = start_game()
    _ = send("Ann", "say the mayor keeps a goat\n")
    wait(1900ms)
    _ = send("Bob", "say the vicar won a prize\n")
    wait(1900ms)
    _ = send("Cat", "say the baker sold his van\n")
    expect send("Cat", "done\n") == "Waiting for Dan.\n"
    wait(1800ms)
    _ = send("Dan", "say our postman reads the cards\n")
    for name in four[..3] { expect receive(name).contains("=== Door 1 of 3 ===") }

    expect send("Dan", "pass\n") == round_had_ended
    expect send("Dan", "say the baker sold his old van\n")
      == "You whisper: the baker sold his old van\nWaiting for Ann, Bob, Cat.\n"
    expect send("Bob", "done\n") == round_had_ended
    expect send("Bob", "done\n") == "Waiting for Ann, Cat.\n"
    expect send("Cat", "done\n") == "Waiting for Ann.\n"
    expect send("Ann", "done\n").starts_with("\n=== Door 2 of 3 ===")
  })
}
