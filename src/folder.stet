// The data folder, which keeps the buffer through a restart. Records are added to a segment and
// synced, and only count once a new manifest has replaced the old. So a crash leaves nothing
// unfinished in what the manifest describes, and whatever is wrong there is damage.
import bytes
import io
import tasks
import ./frame
import ./label { Station }
import ./manifest { Manifest, SegmentSize }
import ./ring { Capacity, Entry, Ring }
import ./segment { Header }
import ./sequence { Sequence }

const manifest_name = "tremor.manifest"

// A segment takes up to 2.6 MB, and the folder has at most two segments' worth beside the buffer.
const usual_segment_size = 4096

// A server that was just killed may not have let go of the folder yet.
const lock_wait = 1s

pub type Refusal =
  | in_use(folder: Text)
  | moved(folder: Text)
  | damaged(file: Text)
  | missing(file: Text)
  | resized(file: Text)

pub Refusal is Shown {
  fn text(self) -> LogLine {
    match self {
      :in_use(folder) => "{folder} is in use by another server"
      :moved(folder) => "{folder} no longer leads to this server's folder"
      :damaged(file) => "{file} is damaged"
      :missing(file) => "{file} is missing"
      :resized(file) => "{file} has been cut or lengthened"
    }
  }
}

pub type Folder {
  path: Path,
  directory: io.Folder,  // This stays the same folder, wherever the path comes to lead.
  lock: io.Lock,
  pub readonly manifest: Manifest,
  header: Header,           // what a segment would begin with now
  last_segment_size: Size,  // in bytes
}

// A segment, and the size in bytes that this server left it with.
data SavedSegment { index: Size, size: Size }

// `dropped` counts the records that didn't fit a smaller size, and `forgot` has the stations that
// this start took off the list.
pub data Restored { ring: Ring, dropped: Int, forgot: Set<Station> }

// What a start will serve and save. `segments` has all that are in the folder, needed or not.
data Plan { restored: Restored, manifest: Manifest, segments: List<Size>, last_segment_size: Size }

// Takes the folder for this server, and restores its buffer. `capacity` replaces its last size.
pub fn open(
  path: Path,
  capacity: Capacity?,
  first_number: Sequence,
  forget: Set<Station> = Set(),
  segment_size: SegmentSize = usual_segment_size,
) -> (Folder, Restored) {
  // No file changes until all that's needed has been read.
  claim before save_manifest(_, saved) { last plan_start returned plan and saved == plan.manifest }

  claim before tidy { save_manifest returned _ }
  claim if succeeds { save_manifest returned _ }
  claim never uses files except [
    io.Folder.open_or_create,
    io.Folder.lock,
    plan_start,
    save_manifest,
    tidy,
  ]

  // A station is only reported as forgotten if the saved manifest says so.
  claim if succeeds {
    last save_manifest(_, saved) returned _ and every station in result.1.forgot {
      saved.forgotten.get(station) == result.1.ring.span(station).next
    }
  }

  directory = io.Folder.open_or_create(path)
  lock = directory.lock(lock_wait) catch io.Error { reason: :busy, .. } {
    fail Refusal.in_use(path.display())
  }

  Plan { restored, manifest, segments, last_segment_size } =
    plan_start(directory, capacity, first_number, forget, segment_size)

  // Even with no change, since the last run may have been killed before its manifest was durable.
  save_manifest(directory, manifest)
  tidy(directory, manifest, segments, last_segment_size)

  next_numbers =
    Map.of_pairs(restored.ring.listed.map(station => (station, restored.ring.span(station).next)))
  (
    Folder { path, directory, lock, manifest, header: Header { next_numbers }, last_segment_size },
    restored,
  )
}

// Works out what the folder holds once it has been resized and has forgotten stations. This changes
// no file.
fn plan_start(
  directory: io.Folder,
  capacity: Capacity?,
  first_number: Sequence,
  forget: Set<Station>,
  segment_size: SegmentSize,
) -> Plan {
  claim never uses files except [files.read]
  claim if succeeds {
    every station in result.restored.forgot {
      result.manifest.forgotten.get(station) == result.restored.ring.span(station).next
    }
  }

  names = directory.list_names()
  segments = names.filter_map(name => parse_segment_name(name))
  is_new = not names.has(manifest_name) and segments.is_empty()
  var manifest = if is_new {
    new_manifest(segment_size)
  } else {
    read_manifest(directory, segments)
  }

  // This comes before the segments are read, so that those which it drops needn't be sound.
  count = manifest.count()
  manifest.resize(capacity else manifest.capacity)

  var (buffered, last_segment_size) = read_segments(directory, manifest, first_number)
  forgot = manifest.forget(edit buffered, forget)
  restored = Restored { ring: buffered, dropped: count - manifest.count(), forgot }
  Plan { restored, manifest, segments, last_segment_size }
}

fn new_manifest(segment_size: SegmentSize) -> Manifest {
  Manifest { folder_id: u32(Random.below(1 << 32)), segment_size, capacity: ring.default_capacity }
}

// Fails if the manifest is damaged, or too old for the `segments` that are in the folder.
fn read_manifest(directory: io.Folder, segments: [Size]) -> Manifest {
  manifest = parse_manifest(read_needed(directory, manifest_name))
    else fail Refusal.damaged(directory.name_of(manifest_name))

  // An unfinished write reaches no further than the segment that was being filled.
  if segments.any(index => index > manifest.segment_of(manifest.next)) {
    fail Refusal.damaged(directory.name_of(manifest_name))
  }

  manifest
}

// Returns the buffer that the manifest describes, and how many bytes of the last segment count.
fn read_segments(directory: io.Folder, manifest: Manifest, first_number: Sequence) -> (Ring, Size) {
  var buffered = Ring(manifest.capacity, first_number), last_segment_size: Size = 0

  // The segments have later numbers for any of these that have been fed again.
  for station, number in manifest.forgotten {
    if not buffered.continue_at(station, number) { panic("an empty ring takes any number") }
  }

  for index in manifest.first_segment()..manifest.segments_end() {
    name = segment_name(index)
    last_segment_size = segment.restore(
      manifest,
      index,
      read_needed(directory, name),
      edit buffered,
    ) else fail Refusal.damaged(directory.name_of(name))
  }

  (buffered, last_segment_size)
}

fn read_needed(directory: io.Folder, name: Str) -> List<u8> {
  directory.read(name) catch io.Error { reason: :missing, .. } {
    fail Refusal.missing(directory.name_of(name))
  }
}

// Removes the segments that aren't needed, and what an unfinished write has left. After a failed
// sync, writing over that might not reach the disk.
fn tidy(directory: io.Folder, manifest: Manifest, segments: [Size], last_segment_size: Size) {
  for index in segments {
    if index < manifest.first_segment() or index >= manifest.segments_end() {
      remove_segment(directory, index)
    } else if index == manifest.segments_end() - 1 {
      directory.open_to_write(segment_name(index), create: false).resize(last_segment_size)
    }
  }
}

// Adds records, and returns once they'd survive a power cut. Don't call it again after a failure.
// The segment is written and synced, then the manifest is saved, and only then are the segments
// that it no longer needs removed. The folder is checked for outside changes on either side of the
// save.
pub fn Folder.append(edit self, entries: [Entry]) {
  require entries.size <= @manifest.room()

  // Nothing is changed by way of the path, which may have come to lead to another folder.
  claim never uses files except [
    files.read,
    io.Folder.open_to_write,
    io.Folder.sync,
    io.Folder.save,
    io.Folder.remove,
    io.File.write_at_yielding,
    io.File.sync,
  ]

  // The manifest never counts a record that isn't on the disk, nor one whose segment is gone.
  claim before io.File.sync(_) { io.File.write_at_yielding returned _ }
  claim before save_manifest(_, _) { io.File.sync returned _ }
  claim before remove_segment(_, index) {
    last save_manifest(_, saved) returned _ and index < saved.first_segment()
  }

  claim if succeeds {
    last save_manifest(_, saved) returned _ and saved.next == old @manifest.next + entries.size
  }

  before = @newest_segment()
  first_segment = @manifest.first_segment()
  @check()

  @write_and_sync(entries)
  @manifest.extend(entries.size)
  when_a_file_is_free(() => save_manifest(@directory, @manifest))

  @check_after_save(before)
  for index in first_segment..@manifest.first_segment() {
    when_a_file_is_free(() => remove_segment(@directory, index))
  }
}

// Puts records at the end of the newest segment, or begins the next. They don't count until a
// manifest has them.
fn Folder.write_and_sync(edit self, entries: [Entry]) {
  require entries.size <= @manifest.room()

  is_new = @manifest.is_between_segments()
  at = if is_new { 0 } else { @last_segment_size }
  added = segment.encode(@manifest, edit @header, entries)
  name = segment_name(@manifest.segment_of(@manifest.next))
  file = when_a_file_is_free(() => @directory.open_to_write(name, create: is_new, durable: false))

  // Opening the file would sync its name without letting the other tasks run.
  if is_new { when_a_file_is_free(() => @directory.sync()) }
  write_at_end(file, at, added)
  file.sync()
  @last_segment_size = at + added.size
}

// Writes `added` at `end`, and fails if the file was cut just before that. Its length wouldn't show
// it, since the write fills the hole with zeros. So this reads the last few bytes before `end`,
// which hold a checksum, and expects to read the same again after the write.
fn write_at_end(file: io.File, end: Size, added: [u8]) {
  claim if succeeds { io.File.write_at_yielding returned _ }

  size = min(end, frame.overhead)
  ending = file.read_exact(end - size, size) else fail Refusal.resized(file.name)
  file.write_at_yielding(end, added)
  if file.read_exact(end - size, size) != ending { fail Refusal.resized(file.name) }
}

// Fails if the path or the newest segment isn't as this server left it, since a restart wouldn't
// then bring back what has been saved.
pub fn Folder.check(self) {
  own = when_a_file_is_free(() => @directory.stat())
  found = when_a_file_is_free(() => io.stat(@path))
  if not (own is some(ours) and found is some(theirs) and ours.is_same_file(theirs)) {
    fail Refusal.moved(@path.display())
  }

  if @newest_segment() is some(newest) { @check_size(newest) }
}

// On a slow disk, much can happen during a save. `before` was the newest segment when it began.
fn Folder.check_after_save(self, before: SavedSegment?) {
  @check()

  // If the save began a new segment, `check` has looked only at that one, and would miss a cut that
  // the one before it got meanwhile.
  if before is some(earlier) and earlier.index < @manifest.segments_end() - 1 {
    @check_size(earlier)
  }
}

// Returns none until the folder has had a record.
fn Folder.newest_segment(self) -> SavedSegment? {
  if @manifest.next == 0 { return none }
  SavedSegment { index: @manifest.segments_end() - 1, size: @last_segment_size }
}

fn Folder.check_size(self, saved: SavedSegment) {
  name = segment_name(saved.index)
  found = when_a_file_is_free(() => @directory.stat(name))
    else fail Refusal.missing(@directory.name_of(name))
  if found.size != saved.size { fail Refusal.resized(@directory.name_of(name)) }
}

// A rush of connections can use up the process's files until the listeners have turned them away.
// That's no fault of the disk, and mustn't let a client end the server.
inline fn when_a_file_is_free<T: Any>(attempt: fn() -> T fails io.Error) -> T {
  loop {
    return attempt() catch e {
      if e.reason is not :too_many or tasks.sleep(10ms) is not :woke { fail e }
      continue
    }
  }
}

fn save_manifest(directory: io.Folder, manifest: Manifest) {
  claim if succeeds { io.Folder.save(durable: true) returned _ }

  var out = List<u8>()
  frame.put(edit out, 0, bytes.encode(manifest))
  directory.save(manifest_name, out)
}

fn parse_manifest(input: [u8]) -> Manifest? {
  var at: Size = 0
  bytes.try_decode<Manifest>(try frame.next(input, edit at, 0))
}

// If a power cut brings it back, the next start removes it.
fn remove_segment(directory: io.Folder, index: Size) {
  directory.remove(segment_name(index), durable: false)
}

fn segment_name(index: Size) -> Text { "tremor.{index.zero_pad(10)}.segment" }

fn parse_segment_name(name: Str) -> Size? {
  index = try Size.of(try name.trim_prefix("tremor.").trim_suffix(".segment").to_int())
  if segment_name(index) == name { index } else { none }
}
