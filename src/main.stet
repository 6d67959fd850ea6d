// Heard It Next Door, a word party game that's played over TCP, a line at a time.

import cli
import net
import tasks
import server/listener
import ./game
import ./street { HouseRules }
import ./talk
import ./town { Shared }

// The claims about a game's seed and about when a round ends stand on these two ways in.
claim never uses game.Game.new except [town.Town.obey]
claim never uses game.Game.end_round except [street.Street.end_round]

type Allowance = Int where 1 <= it <= 10
type RoundSeconds = Int where 20 <= it <= 1800

data Options is cli.Cli {
  listen: net.Address,          // where players connect
  edits: Allowance = 2,         // how many word edits a player may make at each door
  seconds: RoundSeconds = 120,  // the time limit for each round
}

// The exit code is 2 for a bad option, and 1 for any other failure.
fn main() {
  Options { listen: address, edits, seconds } = cli.read<Options>("next-door")
  rules = HouseRules { allowance: edits, round_time: Duration.from_seconds(seconds) }
  with Shared = town.new(rules) {
    has_listened = listener.serve(
      address.host,
      address.port,
      talk.options,
      port => Console.line("listening on {address.line_with_port(port)}"),
      connection => talk.handle_connection(edit connection),
      talk.send_goodbye,
      background: town.keep_time,
    )
    if not has_listened { tasks.quit(1) }
  }
}
