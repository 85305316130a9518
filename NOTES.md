# Notes

## Open questions
- **Should the buffer survive a restart?** The spec only speaks of dropped connections, so it's
  kept in memory.
- **What about a client that's away for a whole turn of the counter?** A sequence number has 24
  bits, so once a station has had 16,777,216 more records, an old number looks like a recent one.
  The server takes it for the recent one, so the client skips buffered records and no gap is logged.
  The same can happen after a restart, with a chance of the station's buffered records in
  16,777,216, or far more with `--first-sequence`. Telling them apart would take the records' times.
- **Should each client have a quota?** There's none, and all share one core, so rule 5 has limits.
  Dozens of clients that repeat INFO STATIONS about 10,000 stations slow a feed from a million
  records a second to under 10,000. The largest request holds 7 MB, so many of them can use up the
  memory that other clients need. A quota would also limit honest clients.
- **Should a buffer of under 256 records be refused?** It's allowed, though a burst can overwrite
  records in it before a prompt client has seen them. That's logged as a gap.
- **Should a buffer that's too large for the memory be refused at the start?** It isn't. Once memory
  runs short, feeds are disconnected, and the log says why.
- **May the log drop gaps?** If standard error is a pipe that nobody reads, the log keeps 1 MB of
  lines, and then drops lines and says how many. The alternative is to hold up clients.

## Rules that must always hold
1. I get only records of the stations that I chose, and only those that my selectors let through.
2. Each record reaches me byte for byte as it was fed, and in the order in which it was fed.
3. When I resume, I get every record of mine that's still buffered, and none twice, even if the
   sequence number has wrapped around to zero.
4. If my place has been overwritten, the log says so, and I continue from the oldest record of mine
   that's left.
5. A slow or misbehaving client never holds up the feed or another client.
6. The buffer holds the newest records, and never more than its size.
7. If I'm up to date and read promptly, no burst from the feeds or the generator makes me lose a
   record, as long as the buffer holds at least 256.

## Other rules
- All stations share the one buffer, so a busy station overwrites a quiet one's records. A client
  gets the records of all its stations in the order of their arrival.
- A gap is logged when records of a client's station are lost, even if its selectors wouldn't have
  let them through. A number that has never been used counts as a gap too, as after a restart.
- The generator skips any second that it's too busy to make.
- Numbering starts at random, so a number from before a restart is unlikely to name a buffered
  record. If it does, the client resumes from that record.
- STATION accepts a station that hasn't been fed yet, so a client can connect before the feed does.
- A station with no DATA or FETCH gets its new records. Naming a station again goes on with its
  earlier choices.
- DATA with no number means every record that arrives after its OK, even before END.
- Once a STATION is refused, so is every SELECT, DATA and FETCH until another STATION is accepted.
  A refused DATA, FETCH or TIME drops its station from the request, and a refused SELECT changes
  nothing. END is refused if there's no station.
- With only negative selectors, a client gets everything else. `--` selects records with no location.
- A command's case doesn't matter, and it may end with CR, LF or both. A sequence number may start
  with 0x, and 1000000 means 000000.
- During a transfer, any command but INFO and BYE gets ERROR, and closes the connection.
- Once every station of a client has finished its FETCH, the server sends END and closes its side.
  It ignores keepalives while the client reads the rest, for up to 4 minutes or 60 s of silence. One
  that's later than that resets the connection, and the client has to resume.
- A client that closes its sending side gets what's buffered for it, and is then disconnected.
- In INFO STATIONS, `end_seq` is the number that the station's next record will have. A level that
  the server doesn't have gets the reply to INFO ID, on the channel ERR.
- Whatever was written on one feed connection before another was opened goes into the buffer first.
  So new feeds start one at a time, each once the open ones have run out of input or added 100,000
  more records. Records that are written on several open connections have no order among them.
- The feed's labels are in capitals. A record that's cut off by the end of its connection is dropped.
- The limits are 10,000 stations in a run or a request, 64 selectors for a station, 255 bytes in a
  command, 64 in a label, 100 feed connections, and 60 s of silence in a handshake or inside a record.
  A feed too many gets `ERROR busy`, and the others keep their places, however quiet they are.
