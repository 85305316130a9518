// Keeps a new feed from overtaking what was written on the others before it connected. A program's
// write returns once its records are in the socket, so the next program may well connect before
// the server has read them. New feeds wait in line, and each starts once the others have caught up
// with the moment when it joined. So those that come together also wait together.
import tasks
import ./ring

// How many feeds may be sending at once.
pub const max_feeds = 100

// A connection's sockets hold fewer bytes than this. So a feed that never runs out of input counts
// as caught up once this many have been read, in records or in SYNC lines.
const max_bytes_in_transit = 100_000 * ring.record_size

// This is woken when a feed joins the line, and so begins to wait for the senders.
pub const joined = tasks.Notify.new()

// The line may be long, so each feed in it is woken by a key that's derived from this one.
const turn_came = tasks.Notify.new()

pub shared port FeedOrder = Feeds {
  join,
  leave,
  first_in_line,
  has_joined,
  turn,
  is_awaited,
  count_input,
  catch_up,
}

// A feed that's in line or sending. The ids count up in the order of connecting.
pub unique type Member { pub readonly id: Int } cleanup FeedOrder.leave(id)

// What a feed is told when it comes out of the line. It's busy if `max_feeds` others are sending.
pub type Turn = send | busy

pub type Feeds {
  next_id: Int = 0,
  line: Deque<Int> = Deque(),
  // The feeds that have had their turn, and whose input hasn't ended.
  senders: Map<Int, Sender> = Map(),
}

// It no longer holds up the feeds up to `cleared`, and has marks for the later ones.
type Sender { cleared: Int, bytes_read: Int = 0, marks: Deque<Mark> = Deque() }

// A sender clears the feeds up to `id` once this many of its bytes have been read.
type Mark { id: Int, bytes_read: Int }

pub fn Feeds.new() -> Feeds { Feeds {} }

// Waits until the feed is out of the line. Returns none if it's canceled.
pub fn Member.wait_for_turn(self) -> Turn? {
  has_come = turn_came.derive(@id).wait_until(forever, () => FeedOrder.turn(@id) is not none)
  if has_come { FeedOrder.turn(@id) } else { none }
}

// Stops counting the feed as a sender. Returns the id of the next to have a turn, which may not
// have joined yet.
pub fn Member.give_up_place(self) -> Int {
  successor = FeedOrder.first_in_line()
  FeedOrder.leave(@id)
  successor
}

// Waits until the feed with this id has joined the line, or this is canceled.
pub fn wait_until_joined(id: Int) {
  _ = joined.wait_until(forever, () => FeedOrder.has_joined(id))
}

pub fn Feeds.join(edit self) -> Member {
  id = @next_id
  @next_id += 1
  @line.push_back(id)
  for _, edit sender in @senders { sender.mark(id) }
  joined.wake_all()
  @advance()
  Member { id }
}

// This does nothing for a feed that has left already.
pub fn Feeds.leave(edit self, id: Int) {
  if id >= @first_in_line() { @line.retain(waiting => waiting != id) }
  @senders.swap_remove(id)
  @advance()
}

// If the line is empty, this is the next feed to join.
pub fn Feeds.first_in_line(self) -> Int { @line.first() else @next_id }

pub fn Feeds.has_joined(self, id: Int) -> Bool { id < @next_id }

// This is for a feed that hasn't left. Returns none while it's in line.
pub fn Feeds.turn(self, id: Int) -> Turn? {
  if id >= @first_in_line() { none } else if @senders.has(id) { :send } else { :busy }
}

pub fn Feeds.is_awaited(self, id: Int) -> Bool {
  @senders.get(id) is some(sender) and not sender.marks.is_empty()
}

pub fn Feeds.count_input(edit self, id: Int, size: Int) {
  edit sender = @senders.get(id) else return
  sender.bytes_read += size
  if sender.pass_marks(sender.bytes_read) { @advance() }
}

pub fn Feeds.catch_up(edit self, id: Int) {
  edit sender = @senders.get(id) else return
  if sender.pass_marks(Int.max_value()) { @advance() }
}

// Gives their turns to the feeds that every sender has cleared. Each of those senders was still
// sending after the feed came, so if they have all the places, it's turned away as busy.
fn Feeds.advance(edit self) {
  while @line.first() is some(id) and @senders.all((_, sender) => sender.cleared >= id) {
    _ = @line.pop_front()
    if @senders.size < max_feeds {
      var sender = Sender { cleared: id }
      if @line.last() is some(last) { sender.mark(last) }
      @senders[id] = sender
    }

    turn_came.derive(id).wake_all()
  }
}

fn Sender.mark(edit self, id: Int) {
  @marks.push_back(Mark { id, bytes_read: @bytes_read + max_bytes_in_transit })
}

// Passes the marks that are within `bytes_read`. Returns false if there are none.
fn Sender.pass_marks(edit self, bytes_read: Int) -> Bool {
  before = @cleared
  while @marks.first() is some(mark) and mark.bytes_read <= bytes_read {
    @cleared = mark.id
    _ = @marks.pop_front()
  }

  @cleared > before
}
