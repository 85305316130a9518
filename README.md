# Tremor Station Stream Server

This server passes live ground-motion data from seismic stations to the programs that want it. It
speaks version 3 of SeedLink, the protocol that earthquake observatories use for that.

A *feed* is a program on the same machine that hands the server *records*. Each record is 512 bytes
from one *channel* of a station, which is one stream of sensor readings, and the server never decodes
it. The server keeps the newest records in a *buffer* of a fixed size, where each new one overwrites
the oldest. A *client* connects, chooses stations and channels, and is sent their records in order.

Each record gets a *sequence number*, which counts up for its station. So a client that has lost its
connection can resume where it stopped. If the records that it needs have been overwritten, the
server logs a *gap*, and goes on from the oldest that it has. With `--data`, the buffer also lasts
through a restart, a crash or a power cut.

## An example

Run these steps in one bash, from the top of this project. First build the server, and start it with a
new folder named `data`. Clients connect to port 18000, and feeds to port 18001.

    stet build
    tmp/main --listen 127.0.0.1:18000 --feed-port 18001 --data data --first-sequence 0 &
    sleep 1

Feed it five records of the station ANMO in the network IU, each after a line that labels it. Then send
`SYNC`. This prints `OK` once the records are safe on the disk.

    exec 3<>/dev/tcp/127.0.0.1/18001
    for n in 0 1 2 3 4; do printf 'IU ANMO 00 BHZ D\n%-512s' "record-$n"; done >&3
    echo SYNC >&3
    head -n 1 <&3
    exec 3>&-

As a client, ask for that station from number 0, and hang up after two records. The server sends two
`OK` lines of 4 bytes, and then 520 bytes for each record, which are `SL`, its number and the record
itself. This prints `SL000000record-0` and `SL000001record-1`.

    exec 3<>/dev/tcp/127.0.0.1/18000
    printf 'STATION ANMO IU\rDATA 000000\rEND\r' >&3
    head -c 1048 <&3 | grep -ao 'SL[^ ]*'
    exec 3>&-

Stop the server, and start it again. It logs `restored records=5 stations=1`.

    kill $!; wait $!
    tmp/main --listen 127.0.0.1:18000 --feed-port 18001 --data data &
    sleep 1

Resume by asking for one more than the last number that you got. `FETCH` is like `DATA`, but it ends
after the buffered records and doesn't wait for new ones. This prints the other three, from
`SL000002record-2` to `SL000004record-4`.

    exec 3<>/dev/tcp/127.0.0.1/18000
    printf 'STATION ANMO IU\rFETCH 000002\rEND\r' >&3
    grep -ao 'SL[^ ]*' <&3
    exec 3>&-

When you've finished, stop the server and remove its folder.

    kill $!; wait $!
    rm -r data

## How far you can rely on it

The server is written in Stet, whose compiler proves claims about the code for every input. Above all,
it's proved that the buffer gives a client just the records that it asked for, once, in order and
unchanged, apart from those that are reported in a gap. It's also proved that a save counts as done only
after it has been synced to the disk.

Reading the folder back after a restart is only tested. So are the timing of each `OK`, all that depends
on sockets, and most of the code that joins the proved parts. The server hasn't been tried with a real
power cut, or with a real client such as slinktool or ObsPy. The [last
section](#whats-proved-and-whats-only-tested) has the details.

## Options

| Option | Meaning |
|-|-|
| `--listen HOST:PORT` | Take clients at this address. SeedLink has no sign-in, so whoever can reach it can read every record. |
| `--feed-port PORT` | Take records on this port of 127.0.0.1, from any program on this machine. |
| `--generate NET_STA` | Make up records for this station, such as XX_DEMO, in the usual miniSEED format. This *generator* makes one a second for each of the channels 00HHZ, 00HHN and 00HHE. It can be repeated. |
| `--data DIR` | Keep the buffer in this folder, which is made if it's missing. Without it, nothing is written to disk. |
| `--forget NET_STA` | Stop listing this station, as described below. It needs `--data`, and can be repeated. |
| `--records N` | Set the buffer's size, which is at most 4,000,000 (about 2.5 GB of memory). The default is the folder's last size, or else 100,000 (about 70 MB). |
| `--network NET` | Use this network for a station that a client names without one. The default is XX. |
| `--first-sequence N` | Give this first sequence number, in decimal, to each station that the folder has never had. The default is random. Try 16777210 to see it wrap. |

All stations share the one buffer, so a busy station overwrites a quiet one's records. The server lists
up to 10,000 stations, and refuses a record of one more.

## Feeding records

To feed a record, send a line with its network, station, location (`--` for none), channel and type
(one of `DECOTL`), and then exactly 512 bytes. Any number of records can follow on one connection.
There's no reply, except that a refused record gets `ERROR` and a reason, and the connection closes.
What was written on one connection before another was opened goes into the buffer first, unless that
one is still writing at full speed. But one connection that stays open is much faster.

To know when it can discard its copy, a feed sends the line `SYNC` in place of a label, with no record
after it. It gets the line `OK` once all its earlier records would survive a power cut, or without
`--data`, once they're in the buffer. It can go on sending meanwhile.

**A feed that sends `SYNC` must read its replies before it closes.** Otherwise the system may reset the
connection, and throw away records that haven't reached the server yet. Closing only the sending side
is safe, and the feed still gets every `OK`. When a connection is reset, or ends inside a record, the
server keeps the whole records that it has read, and logs
`a feed was cut off, so its last records may be lost`.

## The data folder

The folder holds the records in *segments*, which are files named `tremor.NUMBER.segment`, of 4,096
records each. The *manifest* is the small file `tremor.manifest`, which says which of those records are
in the buffer. To save records, the server adds them to the newest segment, and then replaces the
manifest by way of a hidden file. These files take about 560 bytes for each record in the buffer, plus
up to 6 MB and about 15 bytes for each station that's ever been forgotten. Other files are left alone.

A record is saved before any client is sent it or sees it counted, so a slow disk delays records and
slows the feeds. After SIGTERM or SIGINT the server saves all that it has taken, however long the disk
takes. After a kill or a power cut it comes back by itself, with all but the records that it was still
saving. Each start logs `restored records=N stations=M`. A smaller `--records` keeps the newest
records and logs how many it dropped, and a larger one brings none back.

The server logs why and exits with 1 if the folder can't be made or written, if another server has it,
or if a write fails. It does the same if something that it needs is damaged or missing, and then it
names the file and changes nothing.

Leave the folder alone while the server runs. Before and after each save, and for a `SYNC` with nothing
to save, the server checks that the newest segment has the length that it left, and that `DIR` still
leads to its own folder. If not, it logs which file or folder has changed and exits with 1, without
acknowledging or sending what it was saving. It never writes in the other folder.

**To forget a retired or mistyped station,** start once with `--forget IU_AMNO`. The server logs `forgot
IU_AMNO`, or else `no station IU_AMNO to forget`. From then on, through any restart, the commands CAT
and INFO STATIONS don't list it, and it counts neither in `stations=M` nor toward the limit of 10,000.
Any records of it that are buffered stay until they're overwritten, and a client can still choose it. If
it's fed or generated again, it needs a free place and is listed last, as a new station is. But its
numbers go on from its old ones, so that no client's number comes to name another record.

**To start afresh after damage,** remove `DIR/tremor.*`, or name a new folder. The records and the
stations' numbers are then lost. Leave out `--first-sequence`, so that a client's old number is
unlikely to name a new record. If only an old segment is damaged, a `--records` that's small enough to
drop all its records gets past it, and keeps every station's numbers.

## The protocol

A client begins with a *handshake*, in which it chooses its stations and their channels. `END` then
starts the *transfer*, in which it's sent their records.

| Command | What it does |
|-|-|
| `HELLO`, `CAT`, `BYE` | Names the server, lists the stations, or closes the connection. |
| `STATION sta [net]` | Chooses a station. SELECT, DATA and FETCH are about the latest one. |
| `SELECT [pattern]` | Adds a *selector*, which is a pattern for the location, channel and type: `LLCCC.T`, `LLCCC`, `CCC.T`, `CCC` or `T`. `?` matches any character, and a leading `!` excludes. With no pattern, it clears the selectors. |
| `DATA [n]` | Starts at the hexadecimal sequence number n, or with the next record to arrive. To resume, ask for one more than the last number that you got for that station. |
| `FETCH [n]` | The same, but sends only what's buffered. |
| `END` | Starts the transfer. Each packet is `SL`, six hexadecimal digits and the record. |
| `INFO ID`, `INFO CAPABILITIES`, `INFO STATIONS` | Sends XML in `SLINFO` packets. It works during a transfer too, as a keepalive. |

Each station has its own sequence numbers, which wrap from FFFFFF to 000000. If n isn't in the
buffer, the server logs a gap and continues from the oldest matching record. It does the same for a
slow client whose place is overwritten. One that seems to read nothing for 60 s while there's data for
it is disconnected, and may resume. The system reports reading in steps of up to 360 KB, so that can
also happen to one that's behind and reads less than about 6 KB a second.

**These parts of SeedLink are left out:**
- Whatever needs a record's time: `TIME` and `INFO STREAMS`, `GAPS` and `ALL`. A time after the
  number in DATA or FETCH is accepted and ignored.
- Uni-station mode, in which a client sends no STATION, and `INFO CONNECTIONS`.
- The extensions of version 3.1 (`BATCH`, `CAPABILITIES` and wildcards in STATION), and version 4.
- Records of any size but 512 bytes.

## Limits

- **Damage that looks like an unfinished write.** Records count only once the manifest has them, so a
  changed or cut file is noticed even at its last record, by a 32-bit checksum. But if the manifest is
  replaced by an older copy from the same segment, up to 4,096 records after it are taken for an
  unfinished write and discarded, and their numbers are used again. Nor can the server tell an older
  copy of the whole folder, or one that has lost all its files.
- **Changes under a running server that go unnoticed.** It goes on saying `OK` if an older segment is
  changed, cut or removed, or if the newest is changed or replaced and keeps its length. The next start
  refuses the folder if it needs what was damaged. A changed or removed manifest is written over by the
  next save, and is only refused if the server stops before that. Another folder's files that are moved
  into this one are taken for the server's own, if the newest segment's name and length match. And a
  cut or a swap isn't noticed until the next record or `SYNC`, so until then clients can still get the
  records that were saved before it, and a shutdown says nothing of it.
- **Backups.** A copy of a running server's folder may not open, because its files change while
  they're being copied. So stop the server for a backup.
- **The disk** has to keep what it has synced through a power cut, and to rename files atomically,
  which FAT doesn't. On a network disk, the lock may keep out only this machine's servers.
- **Very many forgotten stations.** Their numbers are in the manifest, which is written with each batch
  of records. With 10,000, that takes about 2 ms longer. With 100,000, a feed was slowed to 120,000
  records a second, or to 12,000 with a buffer of 256. A few times that many can take the folder
  over 1,200 bytes a record plus 10 MB.
- **Going back.** A build from before `--forget` refuses a folder that this one has opened, and says
  that the manifest is damaged. It changes nothing, and this build still opens the folder.
- **Order across feeds.** A new feed can overtake the earlier records of one that's still writing at
  full speed. To be sure of the order, wait for the first one's `OK` before opening the second.
- **Feeds that have to wait.** Up to 100 feeds may be sending at once, and one more gets `ERROR busy`.
  Behind a flood or a slow disk, new feeds wait in line for as long as it takes. The line has a sixteenth
  of the connections that the process has room for, which clients can't use. Beyond that they wait in
  the system's queue, and once that's full, connecting takes longer or times out. With too few files
  for 100 feeds (a `ulimit -Hn` of about 300), one too many waits until another closes. A shutdown may
  drop the feeds that are still waiting, so keep your copy of a record until its `OK`.
- **A whole turn of the counter.** Once a station has had 16,777,216 more records, an old number looks
  like a recent one. A client that resumes from it skips records, and no gap is logged. Without
  `--data`, the same can happen after a restart, by a small chance or with `--first-sequence`.
- **A refused SELECT** changes nothing. So a client whose only SELECT is refused gets every channel of
  that station if it goes on.
- **No client quotas.** All clients share one core and the memory. Dozens that repeat INFO STATIONS
  about 10,000 stations slow a feed to under 10,000 records a second, and the largest request holds
  7 MB. With `--data`, a rush of connections that uses up the process's files delays saving.
- **A buffer of under 256 records** is allowed, but a burst can overwrite records in it before a
  prompt client has seen them. That's logged as a gap.
- **A buffer that's too large for the memory** isn't refused at the start. Once memory runs short,
  feeds are disconnected, and the log says why. But the generator doesn't stop, and clients may then be
  reset. A start loads all of the folder's records, so if they don't fit, give a smaller `--records`.
- **An unread log.** If standard error is a pipe that nobody reads, the log keeps 1 MB of lines, and
  then drops lines, gaps included, and says how many.

## What's proved, and what's only tested

**The buffer** (src/ring.stet). It's proved that:
- It never holds more than its size. A new record goes in unchanged, and overwrites only the oldest,
  and only when the buffer is full.
- Each station's buffered records are numbered in order, with no number left out.

**The handshake** (command.stet, selector.stet, request.stet and delivery.stet). It's proved that:
- A station, selector or number that's taken from a line is the one written there. A number that's
  written as in a packet's header is always understood, after DATA or FETCH.
- SELECT, DATA and FETCH change only the latest station. DATA or FETCH replaces any earlier one, and
  leaves the selectors alone.
- DATA n asks for exactly the station's selected records from the buffered one numbered n on,
  wherever the counter wraps. With no n, or the next to be used, it asks for just the new ones. With
  any other n it asks for all of them, and a gap is reported. FETCH asks for the same, apart from
  the records that arrive after it.

**The transfer** (reader.stet, packet.stet and delivery.stet). The buffer is read for each client in
*batches* of up to 256 records. However those reads and the feed's records interleave, it's proved that:
- As far as it has read, the client is given every record that it asked for, once, in order and
  unchanged, and no others. All that's missing is what was reported in a gap. Each read moves on by
  a whole batch, or to the newest record.
- A gap is reported if the client's next record of a station is gone, and only then, after DATA or
  FETCH alike. It never has a record that's still buffered, and no loss is reported twice.
- A FETCH is finished only once each of its records has been given or reported in a gap, and at the
  latest when the whole buffer has been read.
- A client's first read takes it to the next record of its stations, however large the buffer is.
  The index that finds that record isn't proved, and its answer is checked on every call.
- Each packet is `SL`, its record's sequence number in six hexadecimal digits, and the record.

**The connections** (session.stet and feed.stet). It's proved that:
- The handshake gives the request only the stations, selectors and numbers that it read, and the
  transfer starts from that request.
- Each batch's packets are written to the connection once, and its gaps handed to the log, before
  the next batch is read. END is sent only after the last batch of a finished FETCH.
- Each record that a feed reads is handed to the buffer once and unchanged, under the label that came
  before it, and before that feed reads another.

**Saving** (backlog.stet, buffer.stet, saver.stet, manifest.stet and folder.stet). With `--data`, a
record waits in a *backlog* until it's saved. It's proved that:
- A record leaves the backlog for the buffer only once it counts as saved. It goes in order and
  unchanged, under the number that it was given for the folder.
- Records are reported as saved only after a segment has been written and synced, and then a manifest
  that counts them has been saved.
- The manifest counts the newest records that fit the size, and a new size brings none back.
- While serving, a segment is removed only after a manifest that doesn't need it has been saved. A
  start saves and removes nothing until it has read the folder without a failure.
- A save changes files only through a folder that's already open, and never by way of the `--data` path.

**Forgetting** (ring.stet, manifest.stet, folder.stet and main.stet). It's proved that:
- Forgetting takes just the named stations off the list, and leaves the rest in their order. It changes
  no record and no number.
- A station is handed to the log as forgotten only after a manifest that says so has been saved.
- When a record is added to the buffer, its station is listed after the others, unless it's listed
  already. Only listed stations count toward the buffer's limit. But with `--data`, records come
  through the backlog, which has a list of its own. So it's only tested that forgetting frees a place,
  and that a forgotten station is listed again when it's fed.

**Where the proofs stop.** The parts above are proved separately, and the code that joins them is mostly
only tested (buffer.stet and main.stet). That code gives the options to the folder, stores the records
that a feed hands over, marks the right ones as saved, and passes each client its batches. A whole
transfer is proved for one buffer and one client, which delivery.stet drives as the server does.

The proofs about connections say that nothing wrong is passed on. They don't say that a command is
carried out or answered, or that a waiting client is woken.

**Only tested:**
- Cutting the input into lines and records, which lines are refused, and the replies.
- The bytes of the folder's files, reading them back, noticing damage, and so that a restart restores
  what was saved. Which segments a start removes or trims, the folder's size, and its lock.
- Noticing a cut segment or a swapped folder while serving, and which feeds are logged as cut off.
- That a later start leaves a forgotten station unlisted, and restores its numbers and the list's order.
- That each SYNC gets one OK, and not too early, and that a shutdown saves all that was taken.
- What INFO and CAT list, the wording of the log, and the generator.
- All that depends on sockets and timing: the timeouts, the limits on connections, the order of
  records from one feed connection to the next, that no feed is turned away for having waited, that a
  slow or flooding client stops nobody, and that bursts of records don't overtake a prompt client.

The tests compare handshakes, resuming and forgetting with plain models. Those in src/scenes/ run the
server on a simulated network and disk, with kills, power cuts and failed writes. The scripts in test/
run the built server on real sockets and a real disk. test/load.py tries it with 500 clients, with
10,000 stations, and with bursts, which the simulated network can't make. test/restart.py tries kills
and a million records. The others try refused starts, floods, crowds of short feeds, resets, and changes
to the folder while it runs. Four of their checks need strace to slow the disk, and are skipped without
it.

To check the proofs and run all the tests, run `stet prove --thorough` and then
`stet test --thorough --scripts`.
