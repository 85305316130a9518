// Reads the options, and starts the listeners for clients and for the feed.
import cli
import net
import tasks
import server/listener
import ./buffer { Buffer, SharedRing }
import ./feed_listener
import ./folder
import ./folder_checks { Checks, FolderChecks }
import ./generator
import ./label { NetworkCode, Station }
import ./ring { Capacity, Ring }
import ./saver
import ./sequence { Sequence }
import ./session
import ./writer { Writer }

// Whatever adds records pauses for the clients as it goes.
claim never uses Buffer.add except [Writer.add]
claim never uses Buffer.release except [writer.release_records]

// Only the saver says what's saved, and that it's still there.
claim never uses Buffer.mark_saved except [saver.save_records]
claim never uses FolderChecks.mark_passed except [saver.save_records]

// Relays seismic records to SeedLink version 3 clients.
data Options is cli.Cli {
  listen: net.Address,  // where clients connect
  network: NetworkCode = "XX",  // the network of a station that's named without one
  feed_port: net.Port?,  // the port on 127.0.0.1 that takes records
  generate: List<Station>,  // a station to make up records for, such as XX_DEMO
  data: cli.File?,  // a folder that keeps the buffer through a restart
  forget: List<Station>,  // a station that the folder should no longer list, such as IU_AMNO
  records: Capacity?,  // how many records the buffer holds (default: as before, or 100,000)
  first_sequence: Sequence?,  // each station's first number, in decimal (default: random)
}

// The exit code is 2 for a bad option, and 1 for any other failure.
fn main() {
  options = cli.read<Options>("tremor")
  if options.data is none and not options.forget.is_empty() {
    fail cli.invalid("tremor", "--forget needs --data")
  }

  // If every run began at zero, a number that a client kept from the last run would soon name an
  // unrelated record of this one, and resuming from it would skip those before it.
  first_sequence = options.first_sequence else Random.below(sequence.modulus)
  if options.data is some(data) {
    return serve_from_folder(options, data.path(), first_sequence)
  }

  empty = Ring(options.records else ring.default_capacity, first_sequence)
  with Buffer = SharedRing(empty, is_saving: false), FolderChecks = Checks(has_folder: false) {
    serve(options)
  }
}

fn serve_from_folder(options: Options, path: Path, first_sequence: Sequence) {
  claim before log_forgetting(station, was_listed) {
    any folder.open returned opened { was_listed == opened.1.forgot.has(station) }
  }

  forget = Set.of(options.forget)
  var (data, restored) = folder.open(path, options.records, first_sequence, forget)
  for station in forget { log_forgetting(station, restored.forgot.has(station)) }
  if restored.dropped > 0 {
    Log.line("dropped {restored.dropped} records for the smaller size")
  }

  Log.line("restored records={restored.ring.entries.size} stations={restored.ring.listed.size}")

  with Buffer = SharedRing(take restored.ring, is_saving: true),
      FolderChecks = Checks(has_folder: true) {
    saver.run(edit data, () => serve(options))
  }
}

fn log_forgetting(station: Station, was_listed: Bool) {
  if was_listed { Log.line("forgot {station}") } else { Log.line("no station {station} to forget") }
}

fn serve(options: Options) {
  _ = tasks.all(
    () => serve_clients(options),
    () => if options.feed_port is some(port) { feed_listener.run(port) },
  )
}

fn serve_clients(options: Options) {
  address = options.listen
  settings = session.Settings { default_network: options.network, started: Clock.now() }
  has_listened = listener.serve(
    address.host,
    address.port,
    session.options,
    port => Console.line("listening on {address.line_with_port(port)}"),
    connection => session.serve(edit connection, settings),
    session.send_goodbye,
    background: () => generator.run(Set.of(options.generate).keys()),
  )
  if not has_listened { tasks.quit(1) }
}
