// What a game is dealt: the secret words and the ready-made rumors.
import server/scenarios { close }
import ../main { with_known_deal, with_server }
import ./players {
  connection_of, fill_lobby, four, heard_by, join, pass_until, reach_first_door, secrets_of, send,
  start_game,
}

// Returns what a game of four deals: each player's secret words, and the ready-made rumor that each
// is handed at the first door. Then it plays that game to its end.
fn deal_next_game() -> (List<List<Text>>, List<Text>) {
  _ = send("Ann", "start\n")
  pass_until(:door(1))
  dealt = (four.map(name => secrets_of(name)), four.map(name => heard_by(name)))
  pass_until(:lobby)
  dealt
}

// Plays a game in which everyone passes every turn, and returns the rumors that its reveals open
// with.
fn pass_whole_game(players: [Text]) -> List<Text> {
  var page = send(players[0], "start\n")
  for _ in 0..3 * players.size {
    for name in players[1..] { _ = send(name, "pass\n") }
    page.add(send(players[0], "pass\n"))
  }

  reveals = page.split_text("=== The truth about").list()[1..]
  reveals.map(screen => screen.lines()[1].words().list()[1..].join(" "))
}

test "the known deal is the one that the scenes count on" with scenarios {
  with_known_deal(() => {
    _ = reach_first_door()
    expect heard_by("Bob") == "the mayor keeps a goat"
    expect heard_by("Cat") == "the vicar won a prize"
    expect secrets_of("Bob").has("soggy") and secrets_of("Bob").has("peacock")
  })
}

test "the next game has other secrets and ready-made rumors, even after a restart" with scenarios {
  with_server(() => {
    _ = fill_lobby()
    var deals: List<(List<List<Text>>, List<Text>)> = [deal_next_game(), deal_next_game()]
    scenarios.kill()
    scenarios.start([])
    for name in four { close(name) }
    _ = fill_lobby()
    deals.push(deal_next_game())
    expect Set.of(deals.map(deal => deal.0)).size == 3
    expect Set.of(deals.map(deal => deal.1)).size == 3
  })
}

test "ten games of ten have a hundred ready-made rumors, and an eleventh starts as usual"
    with scenarios {
  with_server(() => {
    var players = List.filled_by(10, i => "P{i}"), openings = Set<Text>()
    _ = fill_lobby(players)
    for game in 1..=10 {
      openings.extend(pass_whole_game(players))
      if game == 5 {
        _ = send(players[3], "quit\n")
        players[3] = "Eve"
        _ = join("Eve")
      }
    }

    expect openings.size == 100
    expect Set.of(pass_whole_game(players)).size == 10
  })
}

test "twenty new streets don't all get the same ready-made rumors" with scenarios {
  with_server(() => {
    deals = List.filled_by(20, i => {
      _ = start_game(street: "Street{i}")
      four.map(name => {
        page = send(connection_of(name, "Street{i}"), "pass\nnotes\n")
        notes = page.lines().map(line => copy line)
        notes.first_where(line => line.starts_with("You started: ")) else panic("no rumor")
      })
    })

    expect Set.of(deals.map(deal => deal.sorted())).size == 20
  })
}
