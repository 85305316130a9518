// Keeps a new feed from overtaking what was written on the others before it connected. A program's
// write returns once its records are in the socket, so the next program may well connect before
// the server has read them. New feeds start one at a time, each once the others have caught up.
import net
import tasks
import ./ring

// A connection's sockets hold fewer bytes than this. So a feed that never runs out of input counts
// as caught up once this many have been read, in records or in SYNC lines.
const max_backlog = 100_000 * ring.record_size

pub const changed = tasks.Notify.new()

pub shared port FeedOrder = Feeds {
  announce,
  has_newcomer,
  join,
  forget_newcomer,
  leave,
  is_awaited,
  count_input,
  catch_up,
  is_clear,
}

pub unique type Member { pub readonly id: Int } cleanup FeedOrder.leave(id)

pub type Feeds {
  next_id: Int = 0,
  open: Set<Int> = Set(),
  // A newcomer has been accepted, but the listener has neither started it nor turned it away.
  is_admitting: Bool = false,
  // The feeds that the newcomer is waiting for, and how many more bytes each may send first.
  awaited: Map<Int, Int> = Map(),
}

pub fn Feeds.new() -> Feeds { Feeds {} }

// Accepts the next feed for the listener, which may start its connections in any order.
pub fn accept(socket: net.Conn) -> Net.accept {
  // This has a limit because the listener may drop a connection without saying so.
  _ = changed.wait_until(10s, () => not FeedOrder.has_newcomer())

  accepted = Net.accept(socket)
  if accepted is :ok(_) {
    FeedOrder.announce()
    _ = changed.wait_until(forever, () => FeedOrder.is_clear())
  }

  accepted
}

pub fn Feeds.announce(edit self) {
  @is_admitting = true
  for id in @open { @awaited[id] = max_backlog }
  changed.wake_all()
}

pub fn Feeds.has_newcomer(self) -> Bool { @is_admitting }

pub fn Feeds.join(edit self) -> Member {
  id = @next_id
  @next_id += 1
  @open.add(id)
  @forget_newcomer()
  Member { id }
}

pub fn Feeds.forget_newcomer(edit self) {
  @is_admitting = false
  changed.wake_all()
}

pub fn Feeds.leave(edit self, id: Int) {
  @open.swap_remove(id)
  @catch_up(id)
}

pub fn Feeds.is_awaited(self, id: Int) -> Bool { @awaited.has(id) }

pub fn Feeds.count_input(edit self, id: Int, size: Int) {
  edit remaining = @awaited.get(id) else return
  remaining -= size
  if remaining <= 0 { @catch_up(id) }
}

pub fn Feeds.catch_up(edit self, id: Int) {
  if @awaited.swap_remove(id) is not none and @is_clear() { changed.wake_all() }
}

pub fn Feeds.is_clear(self) -> Bool { @awaited.is_empty() }
