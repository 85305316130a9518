import codec
import system { FakeDisk }
import ./samples { record, station }

with Fs, Disk, FileInfo, FileControl = FakeDisk.new()

// The records go to stations A and B in turn, and each has its position for an id.
fn entry(position: Int) -> Entry {
  Entry { number: position / 2, record: record(["A", "B"][position % 2], "BHZ", position) }
}

fn entries(from: Int, to: Int) -> List<Entry> { List.filled_by(to - from, i => entry(from + i)) }

fn open_small(capacity: Capacity?) -> (Folder, Restored) { open("d", capacity, 0, segment_size: 3) }

// Adds records until the folder has had `count`, and notes how many it has said are saved.
fn Folder.fill(edit self, count: Int, edit saved: Int) {
  while @manifest.next < count {
    next = @manifest.next
    @append(entries(next, min(next + min(@manifest.room(), 2), count)))
    saved = @manifest.next
  }
}

fn run(capacity: Capacity?, count: Int) {
  var folder = open_small(capacity).0, saved = 0
  folder.fill(count, edit saved)
}

fn reopen(capacity: Capacity?) -> Restored { open_small(capacity).1 }

fn buffered(capacity: Capacity? = none) -> List<Entry> {
  reopen(capacity).ring.entries.map(found => found)
}

type Few = Int where 0 <= it <= 8

test "over any runs, it has the newest records that have fitted each size" (
  runs: List<(Few, Few)>,
) {
  var model = List<Entry>(), size = 100_000, next = 0
  for (new_size, count) in runs {
    if new_size > 0 { size = new_size }
    kept = copy model.last_items(size)
    restored = reopen(Capacity.of(new_size))
    expect restored.ring.entries.map(found => found) == kept and restored.ring.capacity == size
    expect restored.dropped == model.size - kept.size
    expect restored.ring.span(station("A")).next == (next + 1) / 2
    expect restored.ring.span(station("B")).next == next / 2

    run(none, next + count)
    model = copy (kept + entries(next, next + count)).last_items(size)
    next += count
    expect io.list_names("d").size <= 1 + (model.size + 4) / 3
  }

  expect buffered() == model
}

test "a power cut at any point loses no saved record, even during a start" {
  run(5, 4)
  var saved = 4
  Disk.garbles_torn_writes = true
  Disk.power_loss_after = each(0..50)
  {
    var folder = open_small(4).0
    folder.fill(10, edit saved)
  } catch _ {}

  Disk.restart(each(0..6))

  found = buffered(4)
  next = open_small(none).0.manifest.next
  expect next >= saved and found == entries(next - 4, next)
  run(none, 13)
  expect buffered() == entries(9, 13)
}

test "what's saved after a failed write or sync survives a power cut" {
  run(20, 4)
  Fs.failing_changes = [each(0..40)]
  run(none, 10) catch _ {}
  Fs.failing_changes = []
  Disk.lose_added_bytes()
  run(none, 12)
  Disk.restart(each(0..3))
  expect buffered() == entries(0, 12)
}

test "what a start has restored survives a power cut" {
  run(20, 4)
  Fs.failing_changes = [each(0..20)]
  run(none, 6) catch _ {}
  Fs.failing_changes = []
  found = buffered()
  Disk.restart(each(0..3))
  expect buffered() == found
}

test "a file that's changed, cut or missing is named, and nothing is changed" {
  run(7, 10)
  name = "d/" + each(manifest_name, segment_name(1), segment_name(2), segment_name(3))
  size = Fs.files[name].size
  harm = each("change", "cut", "empty", "remove")
  match harm {
    "change" => Fs.files[name][size - 9] ^= 1
    "cut" => Fs.files[name].truncate(size - 1)
    "empty" => Fs.files[name].clear()
    else => _ = Fs.files.swap_remove(name)
  }

  before = copy Fs.files
  expected: Refusal = if harm == "remove" { :missing(name) } else { :damaged(name) }
  _ = open_small(each(none, 6, 50)) catch Refusal(refusal) {
    expect refusal == expected and Fs.files == before
    return
  }

  panic("it opened")
}

test "a manifest that's from before the last two segments is refused" {
  run(20, 2)
  early = copy Fs.files["d/tremor.manifest"]
  run(none, 4)
  Fs.files["d/tremor.manifest"] = early
  expect open_small(none) fails Refusal.damaged("d/tremor.manifest")
}

type Harm = cut(by: u16) | lengthen | remove | move_away | swap | move_and_return

fn files_in(folder: Path) -> List<(Text, List<u8>)> {
  io.list_names(folder).map(name => (copy name, io.read("{folder}/{name}")))
}

test "whatever befalls the newest segment or the path, what's then saved comes back" (
  before: Few,
  harm: Harm,
) {
  run(20, each(before + 1, 8))
  io.rename("d", "other")
  others = files_in("other")
  var folder = open_small(20).0, saved = 0, own: Path = "d", other: Path = "other"
  folder.fill(before + 1, edit saved)

  newest = "d/{segment_name(before / 3)}"
  match harm {
    :cut(by) => Fs.files[newest].truncate(max(Fs.files[newest].size - 1 - by, 0))
    :lengthen => Fs.files[newest].push(0)
    :remove => _ = Fs.files.swap_remove(newest)
    :move_and_return => {
      io.rename("d", "own")
      io.rename("own", "d")
    }
    :move_away | :swap => {
      io.rename("d", "own")
      own = "own"
      if harm is :swap {
        io.rename("other", "d")
        other = "d"
      }
    }
  }

  folder.fill(before + 5, edit saved) catch _ {}
  _ = take folder
  expect files_in(other) == others
  if harm is :move_and_return { expect saved == before + 5 }
  if saved > before + 1 {
    expect open(own, none, 0).1.ring.entries.map(found => found) == entries(0, saved)
  }
}

test "a start trims a newest segment that has been lengthened, and can then go on" {
  run(20, each(5, 6))
  Fs.files["d/{segment_name(1)}"].push(0)
  run(none, 8)
  expect buffered() == entries(0, 8)
}

test "other files are left alone" {
  others = [
    "notes", "7", "tremor.7.segment", "tremor.0000000000.segment.old", "tremor.-000000001.segment",
  ]
  for name in others { Fs.files["d/{name}"] = [1] }
  run(2, 10)
  expect buffered(1) == entries(9, 10)
  for name in others { expect Fs.files["d/{name}"] == [1] }
}

test "a record waits for the process to have a file free" {
  var folder = open_small(2).0, saved = 0
  Disk.open.answer_next(:failed(:too_many))
  folder.fill(2, edit saved)
  _ = take folder
  expect buffered() == entries(0, 2)
}

test "a folder that's open can't be opened again" {
  _first = open_small(5)
  expect open_small(1) fails Refusal.in_use("d")
}

fn forget_stations(codes: Str) -> Restored {
  open("d", none, 0, Set.of(codes.words().map(code => station(code)))).1
}

fn catalog(restored: Restored) -> Text { restored.ring.listed.map(found => found.code).join(" ") }

test "a forgotten station stays unlisted, and its buffered records stay" {
  run(5, 4)
  restored = forget_stations("A C")
  expect restored.forgot.keys() == [station("A")] and catalog(restored) == "B"
  expect catalog(reopen(none)) == "B" and buffered() == entries(0, 4)
  expect forget_stations("A").forgot.is_empty()
}

test "a power cut while forgetting leaves all the stations or none, and none once it's reported" {
  run(5, 4)
  Disk.garbles_torn_writes = true
  Disk.power_loss_after = each(0..20)
  forgot = forget_stations("A B").forgot.size catch _ { 0 }
  Disk.restart(each(0..6))

  listed = catalog(reopen(none))
  expect listed == "" or (listed == "A B" and forgot == 0)
  expect buffered() == entries(0, 4)
}

type Site = a | b | c
type Step = feed(Site, count: Few) | forget(Site) | restart(size: Few)

fn Site.code(self) -> Text { @name.upper_ascii() }

// A station that's fed again is listed last, and goes on from its old numbers. Each start has
// another first number, which only a station that the folder has never had may take.
test "over any feeding and forgetting, it has the list, records and numbers that a model says" (
  steps: List<Step>,
) {
  var listed = List<Text>(), numbers = Map<Text, Int>(), records = List<Entry>(), size = 4
  for first_number, step in steps {
    var forget = Set<Station>()
    if step is :forget(site) { forget.add(station(site.code())) }
    if step is :restart(new_size) and new_size > 0 { size = new_size }
    var (folder, restored) = open("d", size, first_number, forget, segment_size: 3)

    expect restored.forgot == forget.filter(named => listed.has(named.code))
    listed.retain(code => not forget.has(station(code)))
    if step is :feed(site, count) {
      for _ in 0..count {
        listed.push_unique(site.code())
        edit number = numbers.get_or_insert(site.code(), first_number)
        records.push(Entry { number, record: record(site.code(), "BHZ", folder.manifest.next) })
        number += 1
        folder.append(records.last_items(1))
      }
    }

    _ = take folder
    records = copy records.last_items(size)
    restored = reopen(none)
    expect catalog(restored) == listed.join(" ")
    expect restored.ring.entries.map(found => found) == records
    for code, number in numbers { expect restored.ring.span(station(code)).next == number }
  }
}

fn hex_bytes(digits: Str) -> List<u8> { codec.from_hex(digits) else panic("not hexadecimal") }

test "a folder that was written before there was --forget still opens" {
  Fs.files["d/tremor.manifest"] =
    hex_bytes("00000016859fa291a5d6a55ed1b1e80005190010011b49b18917ae8fd0db")
  Fs.files["d/tremor.0000000000.segment"] = hex_bytes(
    "0000000481a8ac607ed6a1c900000017830a32766bc482818c1046303042485a44074449555f415f0b6e44"
      + "00000200{"00".repeat(512)}6a18a844"
  )

  expect catalog(reopen(none)) == "A" and buffered().map(found => found.number) == [7]
  expect catalog(forget_stations("A")) == ""
}
