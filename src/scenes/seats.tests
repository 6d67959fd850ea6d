// Leaving a game, being cut off, and coming back with a key.
import tasks
import server/scenarios { close, wait, write_bytes }
import ../main { with_server }
import ../screens
import ./answers { ann_is_away, ann_is_cut_off, no_door, too_late }
import ./players {
  connection_of, each_passes, fill_lobby, four, heard_by, join, pass_until, reach_first_door,
  receive, send, start_game,
}

// Plays until ten seconds into the first door, where all but Ann have passed. Returns her key's
// line.
fn wait_for_ann() -> Text {
  rejoin = start_game()["Ann"]
  pass_until(:door(1))
  each_passes(four[1..])
  wait(10s)
  rejoin
}

test "a round waits for a player who's cut off, and they still have their turn" with scenarios {
  with_server(() => {
    rejoin = wait_for_ann()
    (heard, screen) = (heard_by("Ann"), send("Ann", "look\n"))
    close("Ann")
    for name in four[1..] { expect receive(name) == ann_is_cut_off }
    waiting = send("Bob", "look\n")
    expect waiting.contains("=== Door 1 of 3 ===") and waiting.ends_with("Waiting for Ann.\n")
    wait(30s)
    expect send("Ann", rejoin) == "{screens.welcome}Ann is back.\n{screen}"
    expect send("Ann", "say {heard} too\n")
      .starts_with("You whisper: {heard} too\n\n=== Door 2 of 3 ===")
  })
}

test "after a minute, the street plays on without a player who was cut off" with scenarios {
  with_server(() => {
    _ = wait_for_ann()
    close("Ann")
    wait(59s)
    expect receive("Bob") == ann_is_cut_off
    wait(2s)
    expect receive("Bob").starts_with("{ann_is_away}\n=== Door 2 of 3 ===")
    expect send("Bob", "pass\n") == "Waiting for Cat, Dan.\n"
  })
}

test "a round's deadline isn't put off for a player who's cut off" with scenarios {
  with_server(["--seconds", "20"], () => {
    rejoin = wait_for_ann()
    close("Ann")
    wait(8s)
    expect receive("Bob") == ann_is_cut_off
    wait(3s)
    expect receive("Bob").starts_with("Time's up.\n\n=== Door 2 of 3 ===")
    _ = send("Ann", rejoin)
    expect send("Ann", "pass\n") == too_late
  })
}

test "a player who was cut off comes back to the same door and secrets" with scenarios {
  with_server(() => {
    rejoin = start_game(["Dan", "Ann", "Bob", "Cat"])["Dan"]
    pass_until(:door(1))
    screen = send("Dan", "look\n")
    close("Dan")
    expect receive("Ann").starts_with("Dan is cut off.")
    expect join("Dan").starts_with("! A game is under way")
    expect send("Dan", rejoin) == "Dan is back.\n{screen}"
    expect send("Ann", "pass\n") == "Dan is back.\nWaiting for Dan, Bob, Cat.\n"
  })
}

test "nobody waits for a player who quits" with scenarios {
  with_server(() => {
    _ = wait_for_ann()
    reply = write_bytes("Ann", "quit\n", 1s)
    expect reply.bytes() == "Goodbye.\n" and reply.is_closed()
    expect receive("Bob").starts_with("{ann_is_away}\n=== Door 2 of 3 ===")
    expect send("Bob", "pass\n") == "Waiting for Cat, Dan.\n"
  })
}

test "nobody waits for a player who has left" with scenarios {
  with_server(() => {
    _ = reach_first_door()
    each_passes(four[..3])
    _ = send("Dan", "quit\n")
    screen = receive("Ann")
    expect screen.starts_with("Dan is away.") and screen.contains("=== Door 2 of 3 ===")
    expect send("Ann", "pass\n") == "Waiting for Bob, Cat.\n"
  })
}

test "a player who's still away at the end moves out" with scenarios {
  with_server(["--seconds", "20"], () => {
    rejoin = start_game()["Dan"]
    close("Dan")
    wait(5m)
    expect receive("Ann").ends_with("On Elm: Ann, Bob, Cat. We need 1 more.\n")
    expect send("Dan", rejoin).ends_with(no_door)
  })
}

test "a player whose minute isn't over at the end moves out too" with scenarios {
  with_server(() => {
    rejoin = start_game()["Ann"]
    pass_until(:reveal_of("Dan"))
    _ = send("Ann", "done\n")
    close("Ann")
    for name in four[1..] { _ = send(name, "done\n") }
    expect receive("Bob").ends_with("On Elm: Bob, Cat, Dan. We need 1 more.\n")
    expect send("Ann", rejoin).ends_with(no_door)
    wait(2m)
    expect receive("Bob") == ""
  })
}

test "a game outlasts a short loss of every connection" with scenarios {
  with_server(() => {
    rejoins = start_game()
    pass_until(:door(2))
    screen = send("Bob", "look\n")
    for name in four { close(name) }
    wait(30s)
    expect join("Eve").starts_with("! A game is under way")
    expect screen.contains("=== Door 2 of 3 ===")
    expect send("Bob", rejoins["Bob"]) == "{screens.welcome}Bob is back.\n{screen}"
  })
}

test "players who are all cut off and all rejoin at once keep their game" with scenarios {
  with_server(() => {
    rejoins = start_game()
    pass_until(:door(1))
    heard = four.map(name => heard_by(name))
    _ = simulate(only: [], () => tasks.map_index(4, i => {
      close(four[i])
      send("new-{i}", rejoins[four[i]])
    }))

    expect List.filled_by(4, i => heard_by("new-{i}")) == heard
    expect send("new-0", "look\n").ends_with("Waiting for Ann, Bob, Cat, Dan.\n")
  })
}

test "a street that nobody comes back to within a minute is free again" with scenarios {
  with_server(() => {
    rejoins = start_game()
    pass_until(:door(2))
    for name in four { close(name) }
    wait(65s)
    expect send("Bob", rejoins["Bob"]).ends_with(no_door)
    expect join("Eve").starts_with("Eve moves in. On Elm: Eve.")
  })
}

test "a street that everybody quits during a game is free again" with scenarios {
  with_server(() => {
    rejoin = start_game()["Dan"]
    for name in four {
      _ = send(name, "quit\n")
      close(name)
    }

    expect join("Eve").starts_with("Eve moves in. On Elm: Eve.")
    expect send("Dan", rejoin).ends_with(no_door)
  })
}

test "a hundred streets are kept with nobody connected, and no more" with scenarios {
  with_server(() => {
    rejoins = tasks.map_index(101, i => start_game(street: "Street{i}")["Ann"])
    for i in 0..101 {
      for name in four { close(connection_of(name, "Street{i}")) }
      wait(100ms)
    }

    reply = write_bytes("last", rejoins[100], 1s)
    expect reply.bytes() == screens.welcome + no_door and reply.is_closed()
    expect send("first", rejoins[0]).contains("Ann is back.")
    expect send("hundredth", rejoins[99]).contains("Ann is back.")

    // Those two no longer count, so there's room to keep the first again.
    close("first")
    wait(1s)
    expect send("first", rejoins[0]).contains("Ann is back.")
  })
}

test "in a lobby, a key takes a seat from a connection that's still open" with scenarios {
  with_server(() => {
    rejoin = fill_lobby()["Ann"]
    expect send("new", rejoin).trim_prefix(screens.welcome)
      == "Ann is back.\nOn Elm: Ann, Bob, Cat, Dan. Type start when everyone's here.\n"
    reply = write_bytes("Ann", "", 1s)
    expect reply.bytes() == "You've rejoined from somewhere else. Goodbye.\n" and reply.is_closed()
    expect receive("Bob") == "Ann is back.\n"
    expect send("new", "start\n").starts_with("Ann starts the game.")
  })
}

test "a key opens only its own seat, on its own street however that's spelled" with scenarios {
  with_server(() => {
    rejoins = fill_lobby(["Zoë", "Bob"], "Château")
    keys = rejoins.values().map(line => copy line.trim_prefix("rejoin Château "))
    expect send("new", "join château ZOË\n").ends_with("has that name already.\n")
    expect send("new", "rejoin CHÂTEAU {keys[1]}").starts_with("Bob is back.\n")
    expect receive(connection_of("Zoë", "Château")).ends_with("Bob is back.\n")
    _ = join("Ann")
    expect send("other", "rejoin Elm {keys[0]}").ends_with(no_door)
  })
}

test "a wrong key takes no seat, and closes the connection" with scenarios {
  with_server(() => {
    rejoin = start_game()["Dan"]
    key = rejoin.trim().trim_prefix("rejoin Elm ")
    expect send("Ann", rejoin) == "! You're on a street already.\n"
    for line in ["rejoin Elm {"0".repeat(32)}", "rejoin Elm {key[..31]}", "rejoin Oak {key}"] {
      reply = write_bytes(line, "{line}\nlook\n", 1s)
      expect reply.bytes() == screens.welcome + no_door
      expect reply.is_closed()
    }

    expect receive("Dan") == ""
  })
}

test "of several connections with one key, just one keeps the seat" with scenarios {
  with_server(() => {
    rejoin = start_game()["Dan"]
    replies = simulate(only: [], () => tasks.map_index(3, i => write_bytes("new-{i}", rejoin, 1s)))
    expect replies.count(reply => not reply.is_closed()) == 1
    reply = write_bytes("Dan", "", 1s)
    expect reply.bytes() == "You've rejoined from somewhere else. Goodbye.\n" and reply.is_closed()
    expect receive("Ann") == "Dan is back.\n".repeat(3)
  })
}

test "two connections that each repeat a key don't both lose the seat" with scenarios {
  with_server(() => {
    lines = start_game()["Dan"].repeat(each(2, 3, 10))
    replies = simulate(only: [], () => tasks.map_index(2, i => write_bytes("new-{i}", lines, 1s)))
    expect replies.count(reply => not reply.is_closed()) == 1
    news = receive("Ann")
    expect not news.contains("Dan is cut off.") and not news.contains("Dan is away.")
  })
}
