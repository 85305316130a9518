test "a newcomer waits until each open feed has caught up, left or added all that it could hold"
    with FeedOrder = Feeds() {
  quiet = FeedOrder.join()
  endless = FeedOrder.join()
  closing = FeedOrder.join()
  FeedOrder.announce()
  FeedOrder.catch_up(quiet.id)
  _ = take closing
  for _ in 0..100_000 {
    expect not FeedOrder.is_clear()
    FeedOrder.count_input(quiet.id, 512)
    FeedOrder.count_input(endless.id, 512)
  }

  expect FeedOrder.is_clear()
}
