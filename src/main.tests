// These tests run the real main on a simulated network and clock.
import tasks
import server/scenarios { checkpoint, close, send_sigterm, write_bytes }
import ./screens

fn with_server(scenario: fn()) {
  scenarios.run(main, settings: ["--listen", "127.0.0.1:8090"], scenario)
}

// Sends text on the named connection, which stays open, and returns what arrives at once.
fn send(connection: Str, text: Str) -> Text {
  write_bytes(connection, text, 100ms).bytes().utf8_lossy()
}

fn receive(connection: Str) -> Text { send(connection, "") }

// Joins Elm on a new connection that's named after the player, and returns the answer.
fn join(name: Str) -> Text { send(name, "join Elm {name}\n").trim_prefix(screens.welcome) }

test "neighbors see each other move in and out" with scenarios {
  with_server(() => {
    expect receive("Ann") == screens.welcome
    expect join("Ann").starts_with("Ann moves in. On Elm: Ann.")
    expect send("Bob", "join ELM Bob\r\n").contains("Bob moves in. On Elm: Ann, Bob.")
    expect receive("Ann").starts_with("Bob moves in. On Elm: Ann, Bob.")
    expect send("Cat", "join Oak Cat\n").contains("On Oak: Cat.")
    expect receive("Ann") == ""

    close("Bob")
    expect receive("Ann").starts_with("Bob moves out. On Elm: Ann.")
    expect send("Ann", "look\n").starts_with("On Elm: Ann.")

    reply = write_bytes("Ann", "quit\nlook\n", 1s)
    expect reply.bytes() == "Goodbye.\n" and reply.is_closed()

    // The empty street is gone, so its next resident chooses how it's spelled.
    expect send("Dan", "join elm Dan\n").contains("On elm: Dan.")
  })
}

test "a mistake is explained, and the connection stays open" with scenarios {
  with_server(() => {
    _ = join("Ann")
    _ = receive("new")
    expect send("new", "look\n") == "! First type: join STREET YOURNAME\n"
    expect send("new", "join Elm ann\n") == "! Someone on that street has that name already.\n"
    expect send("new", "join Elm Ann:\n").starts_with("! A name is")
    expect send("new", "join E.m Bob\n").starts_with("! A name is")
    expect send("new", "dance\n").starts_with("! I didn't catch that.")
    expect write_bytes("new", [255, '\n'], 1s).bytes() == "! That line isn't UTF-8.\n"
    expect send("new", "\nhelp\n") == screens.help
    expect send("Ann", "join Oak Ann\n") == "! You're on a street already.\n"
  })
}

test "of twelve who join at once, ten get in" with scenarios {
  with_server(() => {
    replies = simulate(only: [], () => tasks.map_index(12, i => join("P{i}")))
    expect replies.count(reply => reply.contains("moves in")) == 10
    expect replies.count(reply => reply.starts_with("! That street is full.")) == 2
  })
}

test "a shutdown says goodbye, and doesn't wait for an idle player" with scenarios {
  with_server(() => {
    _ = join("Ann")
    since = checkpoint()
    send_sigterm()
    expect since.exit_codes() == [0]
    expect checkpoint().at - since.at < 1000
    expect receive("Ann") == "! The server is shutting down. Goodbye.\n"
  })
}
