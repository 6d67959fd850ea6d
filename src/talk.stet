// Handles one connection: it sends what's in the client's outbox, and reads its commands.
import net
import shared_state
import tasks
import server/listener
import ./command
import ./refusal { Refusal }
import ./rumor { TooManyEdits }
import ./screens
import ./sentence { SentenceError }
import ./street { ClientId }
import ./town { Shared }

const max_line_size = 4096

// A connection may keep a street of the longest rumors in memory, along with a full outbox.
pub const options: listener.Options = listener.Options {
  idle_timeout: 1h,
  shutdown_timeout: 4s,
  files_per_connection: 0,
  memory_per_connection: 3 << 20,
  limits: tasks.Limits { cpu: :per_slice(10s), memory: 16 << 20 },
}

// However the connection ends, even in a panic, its Guest is dropped, and that runs the cleanup.
unique type Guest { client: ClientId } cleanup disconnect(client)

fn disconnect(client: ClientId) {
  shared_state.change(Shared, (state, tx) => state.disconnect(edit tx, client))
}

pub fn handle_connection(edit connection: listener.Connection) {
  guest = Guest { client: shared_state.change(Shared, (state, _) => state.connect()) }
  loop {
    outbox = shared_state.change(Shared, (state, _) => state.take_outbox(guest.client))
    connection.send(outbox.text)
    if outbox.is_last { return }

    connection.mark_idle()
    line = connection.read_line_or(
      max_line_size,
      town.output_for(guest.client),
      () => shared_state.read(Shared, state => state.has_output(guest.client)),
    ) else continue

    if run_line(guest.client, line) is some(complaint) { connection.send(complaint) }
  }
}

// If the line is refused, this returns what to tell the player.
fn run_line(client: ClientId, line: [u8]) -> Text? {
  text = line.utf8() else return screens.not_utf8
  if text.is_blank() { return none }
  order = command.parse(text) else return screens.not_a_command
  shared_state.change(Shared, (state, tx) => state.obey(edit tx, client, order)) catch failure {
    return match failure {
      Refusal(reason) => screens.refused(reason)
      SentenceError(error) => screens.bad_sentence(error)
      TooManyEdits(revision) => screens.too_many_edits(revision.steps, revision.allowance)
    }
  }

  none
}

pub fn send_goodbye(socket: net.Conn, reason: listener.EndReason) {
  goodbye = match reason {
    :full => screens.server_full
    :idle => screens.quiet_too_long
    :draining => screens.shutting_down
    :too_long => screens.line_too_long
    :stopped(_) | :closed | :aborted => return
  }

  _ = Net.write(socket, goodbye)
}
