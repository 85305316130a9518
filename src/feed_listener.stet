// Listens for feeds, and hands their connections to the listener only as it can take them. Left to
// itself, it would start them in any order, and turn away those that it had no slot for. So each is
// accepted only once the one before has joined the line and a slot is free. Until then it waits in
// the system's queue, which keeps the order and loses nothing.
import net
import serving
import tasks
import server/listener { Connection, EndReason }
import ./feed
import ./feed_order { FeedOrder, Feeds, max_feeds }

// Feeds have a line of their own, and the listener must turn none away for having waited.
const base_options: listener.Options = listener.Options {
  evict_when_full: :never,
  accept_queue_timeout: forever,
  queues_new_callers: false,
  files_per_connection: 0,
  idle_timeout: forever,  // A sensor may be quiet for days.
  read_timeout: 60s,
  shutdown_timeout: 4s,
  limits: tasks.Limits { cpu: :per_slice(10s), memory: 1 << 20 },
}

// The line gets one in this many of the connections that the process has room for. That's a
// compromise. Only the feeds that fit in the line wait out a flood together, but each slot is one
// that no client can use, and a feed that doesn't fit is only delayed.
const line_share = 16

const newcomer_settled = tasks.Notify.new()

shared port Admission = Accepted { has_room, add_newcomer, has_newcomer, settle_newcomer }

type Accepted {
  // Some of these may have been closed.
  sockets: List<net.ConnId> = [],
  // A newcomer has been accepted, but the listener has neither started it nor turned it away.
  is_admitting: Bool = false,
}

// Nothing checks who feeds records, so only this machine may.
pub fn run(feed_port: net.Port) {
  _serving = serving.begin()
  socket = net.listen("127.0.0.1", feed_port) catch e {
    Log.line("{e}")
    tasks.quit(1)
  }

  port = LocalPort.of_conn(socket) else panic("a listening socket has a port")
  Console.line("taking records on 127.0.0.1:{port}")
  slots = count_slots()
  with Admission = Accepted {}, FeedOrder = Feeds() {
    listener.serve_on(
      socket,
      listener.Options { ..base_options, max_connections: slots },
      () => accept(socket, slots),
      connection => start(edit connection),
      note_end,
    )
  }
}

// Returns how many connections to hold, counting those in line and those that wait for the disk.
// They come out of what the process has room for, of which a listener can get no more than half.
fn count_slots() -> Int {
  room = base_options.effective_max_connections()
  min(max_feeds + room.ceil_div(line_share), room / 2)
}

fn accept(socket: net.Conn, slots: Int) -> Net.accept {
  // This has a limit because the listener may drop a connection without saying so.
  _ = newcomer_settled.wait_until(10s, () => not Admission.has_newcomer())

  // Nor does it say when it closes one, which may be seconds after the feed has been served.
  while not Admission.has_room(slots) {
    if tasks.sleep(10ms) is not :woke { return :canceled }
  }

  accepted = Net.accept(socket)
  if accepted is :ok(newcomer) { Admission.add_newcomer(newcomer.id()) }
  accepted
}

fn start(edit connection: Connection) {
  member = FeedOrder.join()
  Admission.settle_newcomer()
  feed.serve(edit connection, member)
}

// When memory is short, the listener turns a newcomer away without starting it.
fn note_end(_socket: net.Conn, reason: EndReason) {
  if reason is :full { Admission.settle_newcomer() }
}

fn Accepted.has_room(edit self, slots: Int) -> Bool {
  if @sockets.size >= slots { @sockets.retain(socket => Net.is_open(socket)) }
  @sockets.size < slots
}

fn Accepted.add_newcomer(edit self, socket: net.ConnId) {
  @sockets.push(socket)
  @is_admitting = true
}

fn Accepted.has_newcomer(self) -> Bool { @is_admitting }

fn Accepted.settle_newcomer(edit self) {
  @is_admitting = false
  newcomer_settled.wake_all()
}
