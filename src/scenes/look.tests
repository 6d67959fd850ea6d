// What `look` and `notes` show a player.
import server/scenarios { close }
import ../main { with_known_deal, with_server }
import ../screens
import ./answers { ann_is_cut_off, no_game, notes_heading, nothing_to_guess }
import ./players {
  bring_home, each_passes, four, others_rumors, pass_to_anns_reveal, pass_until, play_round,
  reach_first_door, receive, secrets_of, send, stages, start_game,
}

test "after a turn at a door, look and rejoin show what was said, and invite no move"
    with scenarios {
  with_known_deal(() => {
    rejoin = reach_first_door()["Bob"]
    secrets = secrets_of("Bob").join(", ")
    _ = send("Bob", "say the mayor keeps a sogy goat\nfix sogy soggy\n")
    screen = """

      === Door 1 of 3 ===
      Knock knock. Have you heard?
          the mayor keeps a goat
      Secret words to slip in: {secrets}
      You've had your turn.
      You said: the mayor keeps a soggy goat
      To correct a word, type: fix WRONG RIGHT
      Waiting for Ann, Cat, Dan.

      """
    expect send("Bob", "look\n") == screen
    close("Bob")
    expect send("Bob", rejoin) == "{screens.welcome}Bob is back.\n{screen}"

    _ = send("Cat", "pass\n")
    expect send("Cat", "look\n").ends_with("\nYou've had your turn.\nWaiting for Ann, Dan.\n")
  })
}

test "look counts the guesses that are left, and then invites no more" with scenarios {
  with_known_deal(() => {
    bring_home(["the mayor keeps a soggy goat"])
    expect send("Dan", "look\n").contains(" You have 2 guesses.\n")
    _ = send("Dan", "guess soggy Bob\n")
    expect send("Dan", "look\n").contains(" You have 1 guess.\n")
    expect send("Cat", "look\n").contains(" You have 2 guesses.\n")
    _ = send("Dan", "guess goat Cat\n")
    expect send("Dan", "look\n") == """

      === Ann's rumor comes home (1 of 4) ===
          the mayor keeps a soggy goat
      Neighbors: Bob, Cat, Dan
      A word that's caught by a right guess earns its planter nothing.
      To see what you heard and passed on at each door, type: notes
      You've had your turn.
      Waiting for Ann, Bob, Cat.

      """
  })
}

test "notes show a player's own game so far, and nobody else hears of them" with scenarios {
  with_known_deal(() => {
    rejoin = reach_first_door()["Ann"]
    secrets = secrets_of("Ann").join(", ")
    play_round([("Ann", "say our postman burns the old cards")])
    pass_until(:door(3))
    notes = """

      === Your notes ===
      Secret words: {secrets}
      You started: the mayor keeps a goat
      Door 1: our postman [reads -> burns] the [+old] cards
      Door 2: the baker sold his van
      Door 3: the vicar won a prize

      """
    expect send("Ann", "notes\n") == notes
    for name in four[1..] { expect receive(name) == "" }
    expect send("Ann", "look\n").ends_with("Waiting for Ann, Bob, Cat, Dan.\n")

    close("Ann")
    expect receive("Bob") == ann_is_cut_off
    _ = send("Ann", rejoin)
    expect send("Ann", "notes\n") == notes
    for stage in stages.filter(stage => stage is :guesses_on(_) | :reveal_of(_)) {
      pass_until(stage)
      expect send("Ann", "notes\n") == notes
    }

    pass_until(:lobby)
    expect send("Ann", "notes\n") == no_game
    _ = send("Ann", "start\n")
    expect send("Ann", "notes\n") == "{notes_heading}Nothing yet.\n"
  })
}

test "a ready-made rumor is in a player's notes once they've passed" with scenarios {
  with_server(() => {
    expect send("Ann", "notes\n").ends_with("! First type: join STREET YOURNAME\n")
    _ = start_game()
    expect send("Ann", "notes\n") == "{notes_heading}Nothing yet.\n"
    _ = send("Ann", "pass\n")
    notes = send("Ann", "notes\n")
    ready_made = notes.trim_prefix("{notes_heading}You started: ").trim()
    expect notes == "{notes_heading}You started: {ready_made}\n"

    play_round(others_rumors)
    expect send("Ann", "dropped postman Bob\n") == nothing_to_guess
    expect pass_to_anns_reveal().contains("Ann's rumor (1 of 4) ===\n  Ann  {ready_made}\n")
  })
}

test "notes have the doors that a player was away for, and their edits at once" with scenarios {
  with_known_deal(() => {
    rejoin = reach_first_door()["Ann"]
    _ = send("Ann", "quit\n")
    for _ in 0..2 { each_passes(four[1..]) }

    _ = send("back", rejoin)
    expect send("back", "say the bishop lost his hat\n").starts_with("! That's 4 edits")
    _ = send("back", "say the vicar won\n")
    expect send("back", "notes\n").ends_with("""
      Door 1: our postman reads the cards
      Door 2: the baker sold his van
      Door 3: the vicar won [-a] [-prize]

      """)
  })
}
