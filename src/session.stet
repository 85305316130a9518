// One SeedLink client's connection.
import net
import tasks
import server/listener { Connection, EndReason }
import ./buffer { Buffer }
import ./command { Command }
import ./info
import ./label { NetworkCode }
import ./packet
import ./reader { Batch, Gap, Reader }
import ./request { Request }
import ./sequence

const max_line_size = 255
const line_ends = ascii_set("\r\n")
const error_reply = "ERROR\r\n"

pub data Settings { default_network: NetworkCode, started: Moment }

pub const options: listener.Options = listener.Options {
  write_timeout: 60s,  // A client that reads nothing for this long is dropped, and may resume.
  close_wait: 60s,  // Once the socket is closed, a keepalive would lose what it has yet to deliver.
  shutdown_timeout: 4s,
  files_per_connection: 0,
  memory_per_connection: 512 << 10,  // This is enough for a batch of records that waits to be sent.
  limits: tasks.Limits { cpu: :per_slice(10s), memory: 32 << 20 },
}

pub fn serve(edit connection: Connection, settings: Settings) {
  claim before transfer(_, first, _) {
    last handshake returned some(asked) and identical(first, Reader(asked.subscriptions))
  }

  request = handshake(edit connection, settings) else return
  transfer(edit connection, request.into_reader(), settings)
}

// Answers commands until END, and returns what the client asked for, or none if it said BYE.
fn handshake(edit connection: Connection, settings: Settings) -> Request? {
  // The request is given just what the latest command said, and the span of the right station.
  claim before Request.choose_station(_, station, span) {
    last read_command returned :station(named)
      and named == station
      and last Buffer.span(station) returned span
  }

  claim before Request.select(_, selector) {
    last read_command returned :select(named) and named == selector
  }

  claim before Request.start(request, mode, requested, span) {
    last read_command returned :start(named, number)
      and named == mode
      and number == requested
      and request.current is some(station)
      and last Buffer.span(station) returned span
  }

  var request = Request()
  loop {
    reply: List<u8> = match read_command(edit connection, settings.default_network) {
      :hello => copy info.greeting.bytes
      :cat => info.catalog().into_bytes()
      :info(level) => info.packets(level, settings.started)
      :bye => return none
      :station(station) => verdict(request.choose_station(station, Buffer.span(station)))
      :bad_station => verdict(request.refuse_station())
      :select(selector) => verdict(request.select(selector))
      :clear_selectors => verdict(request.clear_selectors())
      :start(mode, requested) => verdict(
        request.current is some(station) and request.start(mode, requested, Buffer.span(station))
      )
      :bad_start => verdict(request.refuse_start())
      :end if not request.is_empty() => return request
      :end | :unknown => verdict(false)
    }

    connection.send(reply)
  }
}

fn verdict(is_accepted: Bool) -> [u8] {
  if is_accepted { "OK\r\n" } else { error_reply }
}

// Sends the client its records, those that are buffered and then each as it arrives.
fn transfer(edit connection: Connection, take reader: Reader, settings: Settings) {
  // Each batch is sent once, before the next is read, and END comes only after a FETCH's last.
  claim before send_batch(_, batch) {
    last Buffer.read returned batch and send_batch.calls.size + 1 == Buffer.read.calls.size
  }

  claim before Buffer.read(_) { send_batch.calls.size == Buffer.read.calls.size }
  claim before Connection.send(_, bytes) {
    if bytes == "END" {
      last Reader.is_finished returned true and send_batch.calls.size == Buffer.read.calls.size
    }
  }

  var is_input_open = true
  loop {
    send_batch(edit connection, Buffer.read(edit reader))
    if reader.is_finished() { return connection.send("END") }
    match take_command(edit connection, settings.default_network) {
      none => {}
      some(:info(level)) => connection.send(info.packets(level, settings.started))
      some(:bye) => return
      // A client reads only packets by now, so it couldn't find its place again after a refusal.
      some(_) => return connection.send(error_reply)
    }

    connection.mark_idle()

    if listener.is_draining() { fail EndReason.draining }
    if is_input_open {
      is_input_open = wait_for_work(edit connection, reader.position)
    }

    // A client that has closed its side may still be reading, so it gets what's buffered. It isn't
    // kept after that, since on a quiet station nothing would ever show that it had gone.
    if not is_input_open and not buffer.has_more(reader.position) { return }
    _ = tasks.yield_now()
  }
}

// Waits for a record at `position` or for input. Returns false if the client will send no more.
fn wait_for_work(edit connection: Connection, position: Int) -> Bool {
  _ = connection.wait_for_more_input_or(
    buffer.record_added,
    forever,
    () => buffer.has_more(position),
  ) catch :closed {
    return false
  }

  true
}

fn send_batch(edit connection: Connection, batch: Batch) {
  claim every gap in batch.gaps { log_gap(gap) called }
  claim before log_gap(gap) { batch.gaps.has(gap) }
  claim before Connection.send(_, bytes) { bytes == packet.data_packets(batch.entries) }
  claim Connection.send.calls.size == 1
  claim after Connection.send(_, _) returned _ { Connection.flush called }

  for gap in batch.gaps { log_gap(gap) }
  connection.send(packet.data_packets(batch.entries))
  connection.flush()
}

fn log_gap(gap: Gap) {
  from = sequence.format(sequence.of_number(gap.from))
  to = sequence.format(sequence.of_number(gap.to))
  Log.line("gap in {gap.station}: a client needs {from}, but the buffer starts at {to}")
}

fn read_command(edit connection: Connection, default_network: NetworkCode) -> Command {
  loop {
    if take_command(edit connection, default_network) is some(next) { return next }
    connection.fill_buffer()
  }
}

// Consumes the next command, if all of it has arrived. Many clients end theirs with a bare CR,
// which `read_line` would wait on, so CR and LF each end a line, and blank lines are skipped.
fn take_command(edit connection: Connection, default_network: NetworkCode) -> Command? {
  loop {
    connection.mark_idle()  // After a blank line too, or a shutdown would wait for this client.
    input = connection.buffered()
    end = input.find_in(line_ends)
    if (end else input.size) > max_line_size { fail EndReason.too_long }
    line = copy input[..try end]
    connection.skip(line.size + 1)
    if not line.trim().is_empty() { return command.parse(line, default_network) }
  }
}

pub fn send_goodbye(socket: net.Conn, reason: EndReason) {
  match reason {
    :full | :too_long => _ = Net.write(socket, error_reply)
    :draining | :idle | :stopped(_) | :closed | :aborted => {}
  }
}
