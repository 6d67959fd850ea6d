// Moving into a street, and starting a game there.
import tasks
import server/scenarios { close, write_bytes }
import ../main { with_server }
import ../screens
import ./answers { no_game, no_words }
import ./players { fill_lobby, four, join, receive, send }

test "neighbors see each other move in and out" with scenarios {
  with_server(() => {
    expect receive("Ann") == screens.welcome
    expect join("Ann").starts_with("Ann moves in. On Elm: Ann.")
    expect send("Bob", "join ELM Bob\r\n").contains("Bob moves in. On Elm: Ann, Bob.")
    expect receive("Ann").starts_with("Bob moves in. On Elm: Ann, Bob.")
    expect send("Cat", "join Oak Cat\n").contains("On Oak: Cat.")
    expect receive("Ann") == ""

    close("Bob")
    expect receive("Ann").starts_with("Bob moves out. On Elm: Ann.")
    expect send("Ann", "look\n").starts_with("On Elm: Ann.")

    reply = write_bytes("Ann", "quit\nlook\n", 1s)
    expect reply.bytes() == "Goodbye.\n" and reply.is_closed()

    // The empty street is gone, so its next resident chooses how it's spelled.
    expect send("Dan", "join elm Dan\n").contains("On elm: Dan.")
  })
}

test "a mistake is explained, and the connection stays open" with scenarios {
  with_server(() => {
    _ = join("Ann")
    _ = receive("new")
    expect send("new", "look\n") == "! First type: join STREET YOURNAME\n"
    expect send("new", "join Elm ann\n") == "! Someone on that street has that name already.\n"
    expect send("new", "join Elm Ann:\n").starts_with("! A name is")
    expect send("new", "join E.m Bob\n").starts_with("! A name is")
    expect send("new", "dance\n").starts_with("! I didn't catch that.")
    expect write_bytes("new", [255, '\n'], 1s).bytes() == "! That line isn't UTF-8.\n"
    expect send("new", "\nhelp\n") == screens.help
    expect send("Ann", "join Oak Ann\n") == "! You're on a street already.\n"
  })
}

test "of twelve who join at once, ten get in" with scenarios {
  with_server(() => {
    replies = simulate(only: [], () => tasks.map_index(12, i => join("P{i}")))
    expect replies.count(reply => reply.contains("moves in")) == 10
    expect replies.count(reply => reply.starts_with("! That street is full.")) == 2
  })
}

test "in a lobby, a sentence is read before it's refused, and a name isn't" with scenarios {
  with_server(() => {
    _ = fill_lobby()
    for line in ["say ...", "say"] { expect send("Ann", "{line}\n") == no_words }
    for line in ["guess goat Zed", "dropped goat Zed", "done"] {
      expect send("Ann", "{line}\n") == no_game
    }
  })
}

test "a game starts with four, and then nobody else can join" with scenarios {
  with_server(() => {
    for name in four[..3] { _ = join(name) }
    expect send("Cat", "start\n") == "! A game takes at least four players.\n"
    expect send("Cat", "say hello\n") == no_game
    _ = join("Dan")
    expect send("Dan", "start\n").starts_with(
      "Dan starts the game. A round lasts 120 seconds at most.\n\n=== Start a rumor ===\n"
    )
    expect receive("Ann").contains("=== Start a rumor ===")
    expect send("Ann", "start\n").starts_with("! A game is under way")
    expect join("Eve").starts_with("! A game is under way")
  })
}
