test "a smaller size keeps the newest records, and a larger one brings none back" {
  var manifest = Manifest { folder_id: 0, segment_size: 4, capacity: 5 }
  manifest.extend(4)
  expect (manifest.oldest, manifest.next, manifest.room()) == (0, 4, 4)
  manifest.extend(3)
  expect (manifest.oldest, manifest.next, manifest.room()) == (2, 7, 1)
  manifest.resize(2)
  expect (manifest.oldest, manifest.first_segment()) == (5, 1)
  manifest.resize(100)
  manifest.extend(1)
  expect (manifest.oldest, manifest.next) == (5, 8)
}
