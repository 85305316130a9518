// One SeedLink client's connection.
import net
import tasks
import server/listener { Connection, EndReason }
import ./buffer { Buffer }
import ./command { Command }

const max_line_size = 255
const line_ends = ascii_set("\r\n")
const error_reply = "ERROR\r\n"

// Clients read the protocol's version from the start of this.
const software = "SeedLink v3.0 (Tremor Station)"
const organization = "Tremor Station Stream Server"

pub const options: listener.Options = listener.Options {
  shutdown_timeout: 4s,
  limits: tasks.Limits { cpu: :per_slice(10s), memory: 32 << 20 },
}

pub fn serve(edit connection: Connection) {
  loop {
    match read_command(edit connection) {
      :hello => connection.send("{software}\r\n{organization}\r\n")
      :cat => connection.send(catalog())
      :bye => return
      :unknown => connection.send(error_reply)
    }
  }
}

// The protocol has no line ending after this END.
fn catalog() -> Text {
  lines = Buffer.stations()
    .map(((station, _)) => "{station.network.pad_end(2)} {station.code.pad_end(5)}\r\n")
  lines.join("") + "END"
}

fn read_command(edit connection: Connection) -> Command {
  loop {
    if take_command(edit connection) is some(next) { return next }
    connection.fill_buffer()
  }
}

// Consumes the next command, if all of it has arrived. Many clients end theirs with a bare CR,
// which `read_line` would wait on, so CR and LF each end a line, and blank lines are skipped.
fn take_command(edit connection: Connection) -> Command? {
  loop {
    connection.mark_idle()  // After a blank line too, or a shutdown would wait for this client.
    input = connection.buffered()
    end = input.find_in(line_ends)
    if (end else input.size) > max_line_size { fail EndReason.too_long }
    line = copy input[..try end]
    connection.skip(line.size + 1)
    if not line.trim().is_empty() { return command.parse(line) }
  }
}

pub fn send_goodbye(socket: net.Conn, reason: EndReason) {
  match reason {
    :full | :too_long => _ = Net.write(socket, error_reply)
    :draining | :idle | :stopped(_) | :closed | :aborted => {}
  }
}
