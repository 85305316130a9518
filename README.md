# Tremor Station Stream Server

A SeedLink version 3 server. It keeps the newest seismic records in a ring buffer in memory, relays
them undecoded to the clients that select them, and lets a client resume by sequence number after a
dropped connection.

## Running it

    stet build
    tmp/main --listen 127.0.0.1:18000 --feed-port 18001 --generate XX_DEMO

| Option | Meaning |
|-|-|
| `--listen HOST:PORT` | Where clients connect. SeedLink has no sign-in, so whoever can reach it can read every record. |
| `--feed-port PORT` | Take records on this port of 127.0.0.1, from any program on this machine. |
| `--generate NET_STA` | Make up miniSEED records for this station, one a second for each of 00HHZ, 00HHN and 00HHE. It can be repeated. |
| `--records N` | The buffer's size: 100,000 by default (about 70 MB), and at most 4,000,000 (about 2.5 GB). |
| `--network NET` | The network of a station that a client names without one. The default is XX. |
| `--first-sequence N` | Each station's first sequence number, in decimal. The default is random. Try 16777210 to see it wrap. |

In another bash, this reads two packets of the vertical channel:

    exec 3<>/dev/tcp/127.0.0.1/18000
    printf 'STATION DEMO XX\rSELECT HHZ\rDATA\rEND\r' >&3
    head -c 1052 <&3 | grep -ao 'SL[0-9A-F]\{6\}'

To feed a record, send a line with its network, station, location (`--` for none), channel and type
(one of `DECOTL`), and then exactly 512 bytes. Any number of records can follow on one connection.
There's no reply, except that a refused record gets `ERROR` and a reason, and the connection closes.

    { echo 'IU ANMO 00 BHZ D'; head -c 512 /dev/urandom; } > /dev/tcp/127.0.0.1/18001

## The protocol

| Command | What it does |
|-|-|
| `HELLO`, `CAT`, `BYE` | Names the server, lists the stations, or closes the connection. |
| `STATION sta [net]` | Chooses a station. SELECT, DATA and FETCH are about the latest one. |
| `SELECT [pattern]` | Adds a selector: `LLCCC.T`, `LLCCC`, `CCC.T`, `CCC` or `T`. `?` matches any character, and a leading `!` excludes. With no pattern, it clears the selectors. |
| `DATA [n]` | Starts at the hexadecimal sequence number n, or with the next record to arrive. To resume, ask for one more than the last number that you got for that station. |
| `FETCH [n]` | The same, but sends only what's buffered. |
| `END` | Starts the transfer. Each packet is `SL`, six hexadecimal digits and the record. |
| `INFO ID`, `INFO CAPABILITIES`, `INFO STATIONS` | Sends XML in `SLINFO` packets. It works during a transfer too, as a keepalive. |

Each station has its own sequence numbers, which wrap from FFFFFF to 000000. If n isn't in the
buffer, the server logs a gap and continues from the oldest matching record. It does the same for a
slow client whose place is overwritten. One that reads nothing for 60 s while there's data for it is
disconnected.

**Left out:**
- Whatever needs a record's time: `TIME` and `INFO STREAMS`, `GAPS` and `ALL`. A time after the
  number in DATA or FETCH is accepted and ignored.
- Uni-station mode, in which a client sends no STATION, and `INFO CONNECTIONS`.
- The extensions of version 3.1 (`BATCH`, `CAPABILITIES` and wildcards in STATION), and version 4.
- Records of any size but 512 bytes.

## What's proved, and what's only tested

Proved, in src/ring.stet, reader.stet, selector.stet and packet.stet:
- The buffer never holds more than its size. A new record goes in unchanged, and overwrites only
  the oldest, and only when the buffer is full.
- Each station's buffered records are numbered in order, with no number left out.
- A client's next batch has exactly the records that it chose from the next stretch of the buffer,
  unchanged and in order. That stretch begins where the last one ended, or at the oldest record if
  that place is gone. Each record's bytes go into its packet unchanged.
- Asking for a buffered record's sequence number starts at that record, and asking for the number
  after it starts with exactly the station's later records, wherever the counter wraps.
- Any other number, apart from the next to be used, is recognized as a gap, and starts early enough
  for all of the station's buffered records. In real-time mode, the first batch reports that gap.

Only tested: reading commands, selectors and the feed, turning a handshake into a client's choices,
the packets' headers, noticing the gaps of a slow client, writing gaps to the log, where FETCH ends,
INFO, the generator, and all that happens on a socket, including that a slow client holds up nobody.
The tests compare resuming with a model, run the server on a simulated network, and run the built
server with 500 clients and with 10,000 stations (test/load.py). It hasn't been tried with a real
client such as slinktool or ObsPy.
