test "a newcomer waits until each open feed has caught up, left or added all that it could hold"
    with FeedOrder = Feeds() {
  quiet = FeedOrder.join()
  endless = FeedOrder.join()
  closing = FeedOrder.join()
  FeedOrder.announce()
  FeedOrder.catch_up(quiet.id)
  _ = take closing
  for _ in 0..max_backlog {
    expect not FeedOrder.is_clear()
    FeedOrder.count_record(quiet.id)
    FeedOrder.count_record(endless.id)
  }

  expect FeedOrder.is_clear()
}
