// Runs the real main on a simulated network and clock. The tests here are of its options and its
// connections, and those in scenes/ play the game on it.
import clock { FakeRandom }
import server/scenarios { checkpoint, send_sigterm, wait, write_bytes }
import ./scenes/players { fill_lobby, heard_by, join, pass_until, reach_first_door, receive, send }
import ./screens

pub fn with_server(flags: [Str] = [], scenario: fn()) {
  scenarios.run(main, settings: flags + ["--listen", "127.0.0.1:8090"], scenario)
}

// With this seed, the first game's rumors go from Ann to Bob to Cat to Dan, and "soggy" and
// "peacock" are among Bob's secret words.
pub fn with_known_deal(flags: [Str] = [], scenario: fn()) {
  with Random = FakeRandom { seed: 5929 } { with_server(flags, scenario) }
}

test "an option that's missing or out of range is explained, with exit code 2" with scenarios {
  scenarios.run(main, autostart: false, () => {
    for (arguments, error) in [
      ("--listen 127.0.0.1:8090 --edits 0", "--edits must be 1 to 10"),
      ("--listen 127.0.0.1:8090 --edits 11", "--edits must be 1 to 10"),
      ("--listen 127.0.0.1:8090 --seconds 19", "--seconds must be 20 to 1800"),
      ("--listen 127.0.0.1:8090 --seconds 1801", "--seconds must be 20 to 1800"),
      ("", "--listen is needed"),
    ] {
      ending = scenarios.run_command(arguments)
      expect ending.exit_code == 2 and ending.stderr.lines()[0] == "error: {error}"
    }
  })
}

test "a server whose port is in use exits with code 1" with scenarios {
  with_server(() => {
    expect scenarios.run_command("--listen 127.0.0.1:8090").exit_code == 1
  })
}

test "the players are told the time limit and the allowance that were chosen" with scenarios {
  with_server(["--edits", "1", "--seconds", "1800"], () => {
    _ = fill_lobby()
    expect send("Ann", "start\n")
      .starts_with("Ann starts the game. A round lasts 1800 seconds at most.\n")
    pass_until(:door(1))
    expect send("Ann", "look\n").contains("\nYou may add, drop or replace 1 word in all.\n")
  })
}

test "--edits sets the allowance" with scenarios {
  with_server(["--edits", "1"], () => {
    _ = reach_first_door()
    expect send("Ann", "say {heard_by("Ann")} or two\n")
      .starts_with("! That's 2 edits, and you may make 1")
  })
}

test "a line may have 4096 bytes, and a connection may be quiet for an hour" with scenarios {
  with_server(() => {
    _ = join("Ann")
    expect send("Ann", "{"help".pad_end(4096)}\n") == screens.help
    wait(59m, jumps: 5)
    expect receive("Ann") == ""
    wait(2m, jumps: 5)
    expect receive("Ann") == "! You've been quiet for too long. Goodbye.\n"
  })
}

test "a line that's too long closes only its own connection" with scenarios {
  with_server(() => {
    _ = reach_first_door()
    reply = write_bytes("Dan", "say {"a".repeat(5000)}\n", 1s)
    expect reply.bytes() == "! That line is too long. Goodbye.\n" and reply.is_closed()
    expect receive("Ann").starts_with("Dan is cut off.")
  })
}

test "a shutdown says goodbye, and doesn't wait for an idle player" with scenarios {
  with_server(() => {
    _ = join("Ann")
    since = checkpoint()
    send_sigterm()
    expect since.exit_codes() == [0]
    expect checkpoint().at - since.at < 1000
    expect receive("Ann") == "! The server is shutting down. Goodbye.\n"
  })
}
