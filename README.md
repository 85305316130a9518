# Tremor Station Stream Server

A SeedLink version 3 server. It keeps the newest seismic records in a ring buffer in memory, relays
them undecoded to the clients that select them, and lets a client resume by sequence number after a
dropped connection.

## Running it

    stet build
    tmp/main --listen 127.0.0.1:18000 --feed-port 18001 --generate XX_DEMO

| Option | Meaning |
|-|-|
| `--listen HOST:PORT` | Where clients connect. SeedLink has no sign-in, so whoever can reach it can read every record. |
| `--feed-port PORT` | Take records on this port of 127.0.0.1, from any program on this machine. |
| `--generate NET_STA` | Make up miniSEED records for this station, one a second for each of 00HHZ, 00HHN and 00HHE. It can be repeated. |
| `--records N` | The buffer's size: 100,000 by default (about 70 MB), and at most 4,000,000 (about 2.5 GB). |
| `--network NET` | The network of a station that a client names without one. The default is XX. |
| `--first-sequence N` | Each station's first sequence number, in decimal. The default is random. Try 16777210 to see it wrap. |

In another bash, this reads two packets of the vertical channel:

    exec 3<>/dev/tcp/127.0.0.1/18000
    printf 'STATION DEMO XX\rSELECT HHZ\rDATA\rEND\r' >&3
    head -c 1052 <&3 | grep -ao 'SL[0-9A-F]\{6\}'

To feed a record, send a line with its network, station, location (`--` for none), channel and type
(one of `DECOTL`), and then exactly 512 bytes. Any number of records can follow on one connection.
There's no reply, except that a refused record gets `ERROR` and a reason, and the connection closes.
Records that are fed on one connection after another stay in order, but one connection that stays
open is much faster.

    { echo 'IU ANMO 00 BHZ D'; head -c 512 /dev/urandom; } > /dev/tcp/127.0.0.1/18001

## The protocol

| Command | What it does |
|-|-|
| `HELLO`, `CAT`, `BYE` | Names the server, lists the stations, or closes the connection. |
| `STATION sta [net]` | Chooses a station. SELECT, DATA and FETCH are about the latest one. |
| `SELECT [pattern]` | Adds a selector: `LLCCC.T`, `LLCCC`, `CCC.T`, `CCC` or `T`. `?` matches any character, and a leading `!` excludes. With no pattern, it clears the selectors. |
| `DATA [n]` | Starts at the hexadecimal sequence number n, or with the next record to arrive. To resume, ask for one more than the last number that you got for that station. |
| `FETCH [n]` | The same, but sends only what's buffered. |
| `END` | Starts the transfer. Each packet is `SL`, six hexadecimal digits and the record. |
| `INFO ID`, `INFO CAPABILITIES`, `INFO STATIONS` | Sends XML in `SLINFO` packets. It works during a transfer too, as a keepalive. |

Each station has its own sequence numbers, which wrap from FFFFFF to 000000. If n isn't in the
buffer, the server logs a gap and continues from the oldest matching record. It does the same for a
slow client whose place is overwritten. One that seems to read nothing for 60 s while there's data for
it is disconnected, and may resume. The system reports reading in steps of up to 360 KB, so that can
also happen to one that's behind and reads less than about 6 KB a second.

**Left out:**
- Whatever needs a record's time: `TIME` and `INFO STREAMS`, `GAPS` and `ALL`. A time after the
  number in DATA or FETCH is accepted and ignored.
- Uni-station mode, in which a client sends no STATION, and `INFO CONNECTIONS`.
- The extensions of version 3.1 (`BATCH`, `CAPABILITIES` and wildcards in STATION), and version 4.
- Records of any size but 512 bytes.

## What's proved, and what's only tested

**The buffer** (src/ring.stet). It's proved that:
- It never holds more than its size. A new record goes in unchanged, and overwrites only the oldest,
  and only when the buffer is full.
- Each station's buffered records are numbered in order, with no number left out.

**The handshake** (command.stet, selector.stet, request.stet and delivery.stet). It's proved that:
- A station, selector or number that's taken from a line is the one written there. A number that's
  written as in a packet's header is always understood, after DATA or FETCH.
- SELECT, DATA and FETCH change only the latest station. DATA or FETCH replaces any earlier one, and
  leaves the selectors alone.
- DATA n asks for exactly the station's selected records from the buffered one numbered n on,
  wherever the counter wraps. With no n, or the next to be used, it asks for just the new ones. With
  any other n it asks for all of them, and a gap is reported. FETCH asks for the same, apart from
  the records that arrive after it.

**The transfer** (reader.stet, packet.stet and delivery.stet). However a client's reads and the
feed's records interleave, it's proved that:
- As far as it has read, the client is given every record that it asked for, once, in order and
  unchanged, and no others. All that's missing is what was reported in a gap. Each read moves on by
  a whole batch, or to the newest record.
- A gap is reported if the client's next record of a station is gone, and only then, after DATA or
  FETCH alike. It never has a record that's still buffered, and no loss is reported twice.
- A FETCH is finished only once each of its records has been given or reported in a gap, and at the
  latest when the whole buffer has been read.
- A client's first read takes it to the next record of its stations, however large the buffer is.
  The index that finds that record isn't proved, and its answer is checked on every call.
- Each packet is `SL`, its record's sequence number in six hexadecimal digits, and the record.

**The connections** (session.stet and feed.stet). It's proved that:
- The handshake gives the request only the stations, selectors and numbers that it read, and the
  transfer starts from that request.
- Each batch's packets are written to the connection once, and its gaps handed to the log, before
  the next batch is read. END is sent only after the last batch of a finished FETCH.
- Each record that a feed reads goes into the buffer once and unchanged, under the label that came
  before it, and before that feed reads another.

**Where the proofs stop.** Those about a whole transfer are of one buffer and one reader, which
delivery.stet drives as the server does. That the server shares one buffer in that way (buffer.stet
and main.stet) is only tested. The claims about connections say that nothing wrong is passed on, and
not that a command is carried out or answered, or that a waiting client is woken.

**Only tested:**
- Cutting the input into lines and records, which lines are refused, and the replies.
- The wording of the log, INFO, CAT and the generator.
- All that depends on sockets and timing: the timeouts, the limits on connections, the order of
  records from one feed connection to the next, that a slow or flooding client stops nobody, and
  that bursts of records don't overtake a prompt client.

The tests compare handshakes and resuming with plain models, and run the server on a simulated
network. test/load.py runs the built server with 500 clients, with 10,000 stations, and with bursts,
which the simulated network can't make. It hasn't been tried with a real client such as slinktool or
ObsPy.
