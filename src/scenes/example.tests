// Plays the example game in README.md, and checks that players read just what it shows.
import server/scenarios { wait }
import ../main { with_known_deal }
import ./players { four, receive, send }

const readme: Str = embed "../../README.md"

// The indented passages of the example, without their indentation.
fn passages() -> List<Text> {
  (_, rest) = readme.cut_text("## An example game\n")
  (section, _) = (rest else panic("README.md has no example")).cut_text("\n## ")
  runs = section.lines().chunks_by(line => line == "" or line.starts_with("    "))
  runs
    .filter(run => run.any(line => line.starts_with("    ")))
    .map(run => run.map(line => copy line.trim_prefix("    ")).join("\n"))
    .map(passage => copy passage.trim())
}

// What each player's terminal shows, with the lines that they type marked as in README.md.
type Terminals { pages: Map<Text, Text> = Map() }

fn Terminals.enter(edit self, name: Str, line: Str) {
  (unread, answer) = (receive(name), send(name, "{line}\n"))
  @pages.get_or_insert(name, "").add("{unread}{name}> {line}\n{answer}")
}

test "the example game in README.md runs as shown" with scenarios {
  with_known_deal(() => {
    var terminals = Terminals {}
    for name in four { terminals.enter(name, "join Elm {name}") }
    terminals.enter("Ann", "start")
    terminals.enter("Ann", "say The mayor keeps a goat.")
    for name in four[1..] { terminals.enter(name, "pass") }

    for door in 1..=3 {
      wait(5s)
      for name in four {
        is_bobs_move = name == "Bob" and door == 1
        terminals.enter(
          name,
          if is_bobs_move { "say the old mayor keeps a soggy goat" } else { "pass" },
        )
      }
    }

    terminals.enter("Ann", "guess soggy Bob")
    for _ in 0..4 {
      for name in four { terminals.enter(name, "done") }
    }

    expect passages().size == 4
    for passage in passages() {
      expect terminals.pages.any((_, page) => page.contains("{passage}\n"))
    }
  })
}
