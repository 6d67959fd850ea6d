// Plays the largest games on the built server, over real sockets: ten full streets at once, whose
// rumors have 60 words of 64 bytes, and whose players replace ten of them at every door. They
// open with commas in place of spaces, and are all cut off together before the last door. Then
// they read their notes and make both kinds of guess about every rumor. All but the last to speak
// on each street make a slip in every sentence, and fix it. Everyone types a spare `done` after a
// sentence or a second guess.
import exec
import net
import settings
import tasks

const street_count = 10
const street_size = 10
const allowance = 10

// `last_heard` is the first word of the last rumor at the player's door, which names its author.
type Player {
  number: Int,
  socket: net.Conn,
  rejoin_line: Text = "",
  last_heard: Text = "",
  unread: Text = "",
}

fn Player.send(self, line: Str) { @socket.add("{line}\n".bytes) }

// Returns all that arrives before `end`, and skips `end` too.
fn Player.read_to(edit self, end: Str) -> Text {
  while not @unread.contains(end) {
    @unread.add((@socket.next() else panic("the server hung up")).utf8_lossy())
  }

  (before, after) = @unread.cut_text(end)
  (passed, rest) = (copy before, copy (after else ""))
  @unread = rest
  passed
}

fn long_word(label: Str) -> Text { label.pad_end(64, 'x') }

// The fix has to be answered before the street's last player speaks, and so ends the round.
fn Player.say(edit self, words: [Text], separator: Str, slip_at: Size) {
  if @number % street_size == street_size - 1 { return @send("say {words.join(separator)}\ndone") }
  var typed = copy words
  typed[slip_at] = long_word("slip")
  @send("say {typed.join(separator)}\nfix {typed[slip_at]} {words[slip_at]}\ndone")
  _ = @read_to("You whisper: {words.join(" ")}\n")
}

fn pass_rumor(edit player: Player, door: Int) {
  _ = player.read_to("Have you heard?\n")
  var words = player.read_to("\n").words().map(word => copy word)
  player.last_heard = words[0]
  for i in 0..allowance { words[door * 5 + i] = long_word("door{door}word{i}") }
  player.say(words, " ", slip_at: door * 5)
}

fn cut_off_and_rejoin(edit players: List<Player>, port: net.Port) {
  for edit player in players { _ = player.read_to("Have you heard?\n") }
  lines = players.map(player => copy player.rejoin_line)
  players.clear()
  _ = tasks.sleep(200ms)  // The server should see every connection close before any comes back.
  for number, line in lines {
    player = Player { number, socket: net.connect("127.0.0.1", port) }
    player.send(line)
    players.push(player)
  }
}

// Everyone else rightly accuses whoever had this author's rumor at the last door.
fn accuse_last_door(edit street: [Player], author: Int) {
  first_word = long_word("by{street[author].number}word0")
  culprit = street.first_where(player => player.last_heard == first_word)?.number
    else panic("nobody had the rumor last")
  for edit player in street {
    _ = player.read_to("Type: guess")
    player.send("notes\nlook")
    if player.read_to("comes home").count(" -> ") != 9 * allowance {
      panic("some notes don't show every edit")
    }

    _ = player.read_to("Waiting for")
    if player.number == culprit {
      player.send("done")
    } else {
      player.send("dropped {long_word("door8word5")} player{culprit}")
      player.send("guess {long_word("door9word0")} player{culprit}\ndone")
    }
  }
}

fn play(port: net.Port) {
  var players = List<Player>()
  for number in 0..street_count * street_size {
    var player = Player { number, socket: net.connect("127.0.0.1", port) }
    player.send("join street{number / street_size} player{number}")
    _ = player.read_to("player{number} moves in")
    _ = player.read_to("connect again and type: ")
    player.rejoin_line = player.read_to("\n")
    if number % street_size == street_size - 1 { player.send("start") }
    players.push(player)
  }

  for edit player in players {
    _ = player.read_to("=== Start a rumor ===")
    player.say(List.filled_by(60, i => long_word("by{player.number}word{i}")), ",", slip_at: 0)
  }

  for door in 1..street_size {
    if door == street_size - 1 { cut_off_and_rejoin(edit players, port) }
    for edit player in players { pass_rumor(edit player, door) }
  }

  for author in 0..street_size {
    for first in 0..players.size by street_size {
      accuse_last_door(edit players[first..first + street_size], author)
    }
  }

  for _ in 0..street_size {
    for edit player in players {
      if player.read_to("When you've read it").count("] ") != 9 * allowance {
        panic("a history doesn't show every edit")
      }

      player.send("done")
    }
  }

  // Each door overwrites half of the words from the door before, so a player keeps five words from
  // each of eight doors, and all ten from the last. One of those is caught, and their 18 right
  // guesses earn 36.
  for edit player in players {
    _ = player.read_to("=== Final scores ===")
    if player.read_to("It's a tie!").count("  85  ") != street_size { panic("wrong scores") }
  }
}

fn main() {
  program = Env.get("PROGRAM") else panic("PROGRAM isn't set")
  port = settings.port("PORT") else panic("PORT isn't set")
  command = exec.any_program(program, ["--listen", "127.0.0.1:{port}", "--edits", "{allowance}"])
  :started(server) = exec.start(command, exec.Start { output: :pipe, error: :inherit })
    else panic("the server didn't start")
  if Exec.stream(server, :output)?.next() is none { panic("the server didn't start") }

  play(port)
  if exec.stop(server, :term, 10s) is not :exited(0) { panic("the server didn't stop cleanly") }
}
