// Where one station's buffered records are in the ring, oldest first.
must only panic explicitly  // The ring calls this while it's being changed.

pub type Positions { pub readonly queue: Deque<Int> = Deque(), peak_size: Size = 0 }

pub fn Positions.new() -> Positions { Positions {} }

pub fn Positions.add(edit self, position: Int) {
  @queue.push_back(position)
  @peak_size = max(@peak_size, @queue.size)
}

// This gives memory back, since each station in turn may fill the whole ring.
pub fn Positions.drop_oldest(edit self) {
  @queue.pop_front()
  if @queue.size < @peak_size / 2 {
    @queue.shrink_to_fit()
    @peak_size = @queue.size
  }
}
