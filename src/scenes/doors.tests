// Writing a rumor and passing it on, and what counts as a word there.
import tasks
import server/scenarios
import ../main { with_known_deal, with_server }
import ../screens
import ./answers { had_your_turn, no_such_planter, no_such_word, no_words, nothing_to_guess }
import ./players {
  each_passes, four, heard_by, others_rumors, pass_to_anns_reveal, pass_until, play_round,
  reach_first_door, receive, send, start_game,
}

test "while the four write, a bad name or sentence is refused before a move out of turn"
    with scenarios {
  with_server(() => {
    _ = start_game()
    expect send("Ann", "guess goat Zed\n") == no_such_planter
    expect send("Ann", "guess goat Bob\n") == nothing_to_guess
    _ = send("Ann", "say the mayor keeps a goat\n")
    expect send("Ann", "say ...\n") == no_words
    expect send("Ann", "say a pig\n") == had_your_turn
    for _ in 0..2 {
      expect send("Ann", "done\n") == "Waiting for Bob, Cat, Dan.\n"
    }
  })
}

test "a revision over the allowance is explained, and can be tried again" with scenarios {
  with_known_deal(() => {
    _ = reach_first_door()
    expect send("Bob", "say the mayor kept a wet goat suit\n")
      == "! That's 3 edits, and you may make 2: the mayor [keeps -> kept] a [+wet] goat [+suit]\n"
    expect send("Bob", "say ...\n") == no_words
    expect send("Bob", "say the mayor KEEPS a wet goat suit!\n")
      == "You whisper: the mayor keeps a wet goat suit\nWaiting for Ann, Cat, Dan.\n"
    expect send("Bob", "say the mayor keeps a goat\n") == had_your_turn
    for name in four { expect receive(name) == "" }

    each_passes(["Ann", "Cat", "Dan"])
    expect four.filter(name => heard_by(name) == "the mayor keeps a wet goat suit") == ["Cat"]
  })
}

test "players who answer at once all move on by one door" with scenarios {
  with_server(() => {
    _ = reach_first_door()
    heard = four.map(name => heard_by(name))
    _ = simulate(only: [], () => tasks.map_index(4, i => send(four[i], "say {heard[i]} too\n")))
    expect four.map(name => heard_by(name)).sorted() == heard.map(text => "{text} too").sorted()
    for name in four { expect send(name, "look\n").contains("=== Door 2 of 3 ===") }
  })
}

test "commas can't pass several words off as one edit" with scenarios {
  with_server(() => {
    _ = start_game()
    for name in four { _ = send(name, "say the mayor keeps a goat\n") }
    _ = receive("Ann")
    expect send("Ann", "say the mayor keeps a goat,and,it,was,stolen\n")
      == "! That's 4 edits, and you may make 2: the mayor keeps a goat [+and] [+it] [+was] [+stolen]\n"
  })
}

test "a space after a comma is no edit" with scenarios {
  with_server(() => {
    typed =
      "She ate the cake,and ran—yes...twice--at 10:30,for 1,000 of her mother-in-law's U.S. coins"
    shown = "she ate the cake and ran yes twice at 10:30 for 1,000 of her mother-in-law's u.s coins"
    _ = start_game()
    expect send("Ann", "say {typed}\n").starts_with("You whisper: {shown}\n")
    play_round(others_rumors)
    holder = four.first_where(name => heard_by(name) == shown) else panic("it's lost")
    expect send(holder, "say {typed.replace("cake,and", "cake, and")}\n")
      .starts_with("You whisper: {shown}\n")
    expect pass_to_anns_reveal().contains("  Ann  {shown}\n  {holder}  (passed it on)\n")
  })
}

test "a blank that isn't a space can't pass one word off as several" with scenarios {
  with_server(() => {
    _ = reach_first_door()
    heard = heard_by("Ann")
    expect send("Ann", "say {heard} and\u{2800}two\u{2800}wet\u{2800}hats\n")
      .starts_with("You whisper: {heard} andtwowethats\n")
    expect send("new", "join Oak \u{13441}\n").contains("! A name is")
  })
}

test "a Turkish capital İ is no edit, and hides no name" with scenarios {
  with_server(() => {
    _ = start_game()
    for name in four { _ = send(name, "say İyi İnsanlar İzmir'de\n") }
    _ = receive("Ann")
    expect send("Ann", "say iyi insanlar izmir'de\n").starts_with("You whisper: ")

    _ = send("first", "join İzmir İpek\n")
    expect send("second", "join izmir ipek\n").ends_with("has that name already.\n")
  })
}

test "money and percentages keep their signs, and can be typed back" with scenarios {
  with_known_deal(() => {
    shown = "he won £500 and 10% off 20€ $5 at 5"
    _ = start_game()
    expect send("Ann", "say He won (£500), and 10% off: 20€ & $$5 at -5 ❤ $ %!\n")
      .starts_with("You whisper: {shown}\n")
    play_round(others_rumors)
    expect heard_by("Bob") == shown
    play_round([("Bob", "say {shown}")])
    expect pass_to_anns_reveal().contains("\n  Ann  {shown}\n  Bob  (passed it on)\n")
  })
}

test "a sign is part of its word in every command" with scenarios {
  with_known_deal(() => {
    _ = reach_first_door(anns_rumor: "the mayor owes £500")
    _ = send("Bob", "say the mayor owes 500\n")
    expect send("Bob", "fix 500 $500\n").starts_with("You whisper: the mayor owes $500\n")
    pass_until(:guesses_on("Ann"))

    expect send("Cat", "guess 500 Bob\n") == no_such_word
    expect send("Cat", "guess $500 Bob\n") == "You suspect Bob of \"$500\".\n"
    expect send("Ann", "dropped £500 Zed\n")
      == "! Nobody here has that name. Type: dropped WORD NAME\n"
    expect send("Ann", "dropped £500 Bob\n") == "You suspect Bob of dropping \"£500\".\n"
    screen = pass_to_anns_reveal()
    expect screen.contains("\n  Bob  the mayor owes [£500 -> $500]\n")
    expect screen.contains("\nScores: Ann 2, Cat 2, Bob 0, Dan 0\n")
  })
}

expect screens.help.contains("£500, $500") and screens.help.contains("minus signs and")
