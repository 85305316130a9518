fn join_and_catch_up() -> Member {
  member = FeedOrder.join()
  for id in 0..=member.id { FeedOrder.catch_up(id) }
  member
}

test "a newcomer waits until each open feed has caught up, left or added all that it could hold"
    with FeedOrder = Feeds() {
  quiet = join_and_catch_up()
  endless = join_and_catch_up()
  closing = join_and_catch_up()
  newcomer = FeedOrder.join()
  FeedOrder.catch_up(quiet.id)
  _ = take closing
  for _ in 0..100_000 {
    expect FeedOrder.turn(newcomer.id) is none
    FeedOrder.count_input(quiet.id, 512)
    FeedOrder.count_input(endless.id, 512)
  }

  expect FeedOrder.turn(newcomer.id) == :send
}

test "a feed is busy only if every place is still taken when its turn comes"
    with FeedOrder = Feeds() {
  senders = List.filled_by(max_feeds, _ => join_and_catch_up())
  expect senders.all(sender => FeedOrder.turn(sender.id) == :send)
  expect join_and_catch_up().wait_for_turn() == :busy

  newcomer = FeedOrder.join()
  expect senders[0].give_up_place() == newcomer.id
  for sender in senders { FeedOrder.catch_up(sender.id) }
  expect newcomer.wait_for_turn() == :send
}

type Index = Int where 0 <= it <= 4
type Step = join | send_half(Index) | catch_up(Index) | leave(Index)

// In the model, each feed counts how many more halves of `max_bytes_in_transit` it must wait for
// from each earlier one.
data Modeled { member: Member, awaited: Map<Int, Int> }

test "a feed starts just when each earlier one has caught up with the moment when it came" (
  steps: List<Step>,
) with FeedOrder = Feeds() {
  var feeds = List<Modeled>()
  for step in [Step.join, :join, :join] + steps {
    match step {
      :join if feeds.size < max_feeds => {
        awaited = Map.of(feeds, feed => (feed.member.id, 2))
        feeds.push(Modeled { member: FeedOrder.join(), awaited })
      }
      :leave(i) if i < feeds.size => {
        id = feeds.remove(i).member.id
        for edit feed in feeds { feed.awaited.swap_remove(id) }
      }
      :send_half(i) | :catch_up(i) if i < feeds.size and feeds[i].awaited.is_empty() => {
        (id, is_caught_up) = (feeds[i].member.id, step is :catch_up(_))
        if is_caught_up {
          FeedOrder.catch_up(id)
        } else {
          FeedOrder.count_input(id, max_bytes_in_transit / 2)
        }

        for edit feed in feeds {
          edit halves = feed.awaited.get(id) else continue
          halves -= 1
          if is_caught_up or halves == 0 { feed.awaited.swap_remove(id) }
        }
      }
      else => {}
    }

    for feed in feeds {
      expect FeedOrder.turn(feed.member.id) == if feed.awaited.is_empty() { :send } else { none }
    }
  }
}
