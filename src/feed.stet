// The local feed, by which a digitizer or another program hands over records. Each is a label such
// as `IU ANMO 00 BHZ D` on a line, and then 512 bytes. There's no reply unless one is refused,
// or the feed sends SYNC in place of a label.
import net
import tasks
import server/listener { Connection, EndReason }
import ./buffer { Buffer }
import ./feed_order { FeedOrder, Member, max_feeds }
import ./label { Station, Stream }
import ./receipts { Owed, Receipts }
import ./ring { Record }
import ./writer { Writer }

const max_label_size = 64

// With the generator, the feeds can't add more in a turn than a client reads in one.
claim writer.records_per_turn_of_all + max_feeds + 1 <= buffer.batch_size

fn parse_label(line: [u8]) -> (Station, Stream)? {
  claim if result is some((station, stream)) {
    said = line.word_list()
    said.size == 5
      and said[0] == station.network
      and said[1] == station.code
      and said[2] + said[3] + said[4] == stream.characters
  }

  [network, code, location, channel, record_type] =
    (try line.utf8()).words().list() else return none
  (try Station.of(network, code), try Stream.of(location, channel, record_type))
}

// `reason` is what the feed is told.
table Refusal       | reason: Str {
  busy              | "busy"
  bad_label         | "bad label"
  long_label        | "bad label"
  too_many_stations | "too many stations"
}

// Why a feed's input has ended.
type Ending = refused(Refusal) | failed(EndReason)

// Serves a feed that has joined the line. It waits for its turn, has its input taken, and winds
// down. Only then is it told of a refusal, so that its ERROR comes after every OK.
pub fn serve(edit connection: Connection, member: Member) {
  // A record goes into the buffer as it was read, under the label that came before it.
  claim before Buffer.add(record) {
    last Connection.read_exact returned bytes
      and bytes == record.payload
      and last Connection.read_line returned line
      and last parse_label(line) returned some((station, stream))
      and station == record.station
      and stream == record.stream
  }

  // Each record is added once, before the next is read.
  claim before Buffer.add(_) {
    Buffer.add.calls.size + 1 == Connection.read_exact.calls.size
  }

  claim before Connection.read_line(_, _) {
    Buffer.add.calls.size == Connection.read_line.calls.size
  }

  turn = member.wait_for_turn() else fail EndReason.draining
  if turn is :busy { return refuse(edit connection, :busy) }

  socket = connection.socket
  with Receipts = Owed() {
    ending = tasks.cancel_when(
      () => {
        input_ending = take_input(edit connection, member)
        wind_down(member)
        input_ending
      },
      () => receipts.send(socket),
    )

    match ending {
      :refused(refusal) => refuse(edit connection, refusal)
      :failed(reason) => fail reason
    }
  }
}

// Takes records and SYNC lines until the input ends, and logs it if some may have been lost.
fn take_input(edit connection: Connection, member: Member) -> Ending {
  Ending.refused(take_records(edit connection, member)) catch e {
    if is_cut_off(e, connection.buffered()) {
      Log.line("a feed was cut off, so its last records may be lost")
    }

    :failed(e)
  }
}

// `unread` is what had arrived after the feed's last whole record or SYNC.
fn is_cut_off(reason: EndReason, unread: [u8]) -> Bool {
  reason is :aborted or not unread.is_empty()
}

// Returns once the connection of a feed whose input has ended may be closed.
fn wind_down(member: Member) {
  // This comes first, so that no other feed waits, or is busy, while this one waits for the disk.
  successor = member.give_up_place()

  // A program may take the end of its connection to mean that its records are in the buffer. But
  // once the next feed connects, this one stops waiting, or a slow disk would let them use up the
  // slots.
  position = Buffer.taken_position()
  _ = tasks.cancel_when(
    () => buffer.wait_for(position),
    () => feed_order.wait_until_joined(successor),
  )

  // Its SYNC lines are answered even if the next feed has connected.
  receipts.finish()
}

// Takes records until it has to refuse one, and returns why.
fn take_records(edit connection: Connection, member: Member) -> Refusal {
  var output = Writer()
  loop {
    connection.mark_idle()
    wait_for_record(edit connection, member)

    // After a bad label there's no telling where the next record begins.
    line = connection.read_line(max_label_size) catch :too_long { return :long_label }
    (station, stream) = parse_label(line) else return :bad_label
    payload = connection.read_exact(ring.record_size)
    if not output.add(Record { station, stream, payload }) { return :too_many_stations }
    FeedOrder.count_input(member.id, ring.record_size)
  }
}

// Waits until the next record has arrived. A feed that's out of input holds up no new feed, even if
// it has stopped inside a record.
fn wait_for_record(edit connection: Connection, member: Member) {
  loop {
    take_syncs(edit connection, member)
    if has_record(connection.buffered()) { return }
    if net.read_would_block(connection.socket) {
      FeedOrder.catch_up(member.id)
      _ = connection.wait_for_more_input_or(
        feed_order.joined,
        forever,
        () => FeedOrder.is_awaited(member.id),
      )
    } else {
      connection.fill_buffer()
    }
  }
}

// Takes the SYNC lines that come next, as far as they've arrived.
fn take_syncs(edit connection: Connection, member: Member) {
  input = connection.buffered()
  var rest = input, count = 0
  while (rest.strip_prefix("SYNC\n") else rest.strip_prefix("SYNC\r\n")) is some(after) {
    rest = after
    count += 1
  }

  if count == 0 { return }
  size = input.size - rest.size
  connection.skip(size)
  connection.mark_idle()
  receipts.owe(count)
  FeedOrder.count_input(member.id, size)
  _ = tasks.yield_now()
}

// Returns true if `input` begins with a whole record, or with enough to refuse one.
fn has_record(input: [u8]) -> Bool {
  (line, rest) = input.cut('\n')
  payload = rest else return (line.strip_suffix("\r") else line).size > max_label_size
  payload.size >= ring.record_size or parse_label(line) is none
}

fn refuse(edit connection: Connection, refusal: Refusal) {
  if refusal is :long_label {
    Log.line("closed a feed: its label is too long")
  } else {
    Log.line("closed a feed: {refusal.reason}")
  }

  connection.send("ERROR {refusal.reason}\n")
}
