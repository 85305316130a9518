# Notes

## Open questions
- Should an idle server stop sending the records that it saved before its segment was cut or its folder
  swapped? As built, it notices at the next record or SYNC, as it does for a removed segment. Until
  then a client can still fetch those records from memory, which may be their only copy.

## Rules that must always hold
1. I get only records of the stations that I chose, and only those that my selectors let through.
2. Each record reaches me byte for byte as it was fed, and in the order in which it was fed.
3. When I resume, I get every record of mine that's still buffered, and none twice, even if the
   sequence number has wrapped around to zero.
4. If my place has been overwritten, the log says so, and I continue from the oldest record of mine
   that's left.
5. A slow or misbehaving client never holds up the feed or another client.
6. The buffer holds the newest records, and never more than its size.
7. If I'm up to date and read promptly, no burst from the feeds or the generator makes me lose a
   record, as long as the buffer holds at least 256. Nor does a slow disk.
8. With `--data`, resuming after a restart of any kind never skips or repeats anything that's still
   buffered, and a lost position is still logged as a gap.
9. With `--data`, a number that I've been sent never names another record of that station, until the
   counter has made a whole turn.
10. An acknowledged record is lost only by being overwritten, or dropped for a smaller size. No
    record ever comes back altered.
11. A feed that doesn't read its acknowledgements holds up no client and no other feed.
12. A start that finds the folder damaged or in use changes nothing, and no start or run touches the
    folder's other files.
13. Once `forgot` has been logged, the station stays unlisted through a restart of any kind, until it's
    fed or generated again.
14. Forgetting a station changes no other station's records, numbers or order.
15. If my feed writes whole records and its connection ends normally, they all reach the buffer in
    order, however busy the other feeds or slow the disk. The only exceptions are a shutdown, short
    memory and the refusals that this file and README.md give.
16. Once its newest segment has been cut or its folder swapped, a server says `OK` for no further
    record that a restart would lose, and never writes in the other folder.

## Other rules
- All stations share the one buffer, so a busy station overwrites a quiet one's records. A client
  gets the records of all its stations in the order of their arrival.
- A gap is logged when records of a client's station are lost, even if its selectors wouldn't have
  let them through. A number that has never been used counts as a gap too, as after a restart.
- The generator skips any second that it's too busy to make.
- A new station's numbering starts at random, so without `--data` a number from before a restart is
  unlikely to name a buffered record. If it does, the client resumes from that record.
- With `--data`, a record arrives in the buffer once it's saved. Until then it isn't sent, fetched or
  counted, and CAT doesn't list a new station for it, though that counts toward the limit.
- The feeds and the generator wait while a buffer's worth of records is on its way through the disk,
  counting a size under 256 as 256 and one over 4,096 as 4,096.
- A new folder logs `restored records=0 stations=0`. A start waits 1 s for a folder that's in use,
  since a server that was just killed may still have it.
- `--data` may be a link, or end in `/` or `/.`. The server follows no link inside the folder, so a
  start refuses a manifest or a needed segment that is one, and names it.
- A forgotten station's buffered records count in `restored records=N`. If it's fed again, it goes on
  from its old numbers, whatever `--first-sequence` says.
- A start forgets all of its `--forget` stations or none. One that's cut short may have forgotten them
  without logging it.
- Damage to the payload of a record that's been overwritten or dropped is ignored. Its label is needed
  for its station's numbering until its segment is removed.
- SYNC is in capitals, alone on a line that ends with LF or CR LF. Each gets its own `OK` and LF,
  before any `ERROR`, and a feed may go on without waiting for it. A feed that has closed its sending
  side or been refused has 60 s to read the rest. A shutdown may leave a SYNC unanswered.
- The server closes a feed's connection only once its records are in the buffer, unless it's
  shutting down or another feed connects first.
- STATION accepts a station that hasn't been fed yet, so a client can connect before the feed does.
- A station with no DATA or FETCH gets its new records. Naming a station again goes on with its
  earlier choices.
- DATA with no number means every record that arrives after its OK, even before END.
- Once a STATION is refused, so is every SELECT, DATA and FETCH until another STATION is accepted.
  A refused DATA, FETCH or TIME drops its station from the request, and a refused SELECT changes
  nothing. END is refused if there's no station.
- With only negative selectors, a client gets everything else. `--` selects records with no location.
- A command's case doesn't matter, and it may end with CR, LF or both. A sequence number may start
  with 0x, and 1000000 means 000000.
- During a transfer, any command but INFO and BYE gets ERROR, and closes the connection.
- Once every station of a client has finished its FETCH, the server sends END and closes its side.
  It ignores keepalives while the client reads the rest, for up to 4 minutes or 60 s of silence. One
  that's later than that resets the connection, and the client has to resume.
- A client that closes its sending side gets what's buffered for it, and is then disconnected.
- In INFO STATIONS, `end_seq` is the number that the station's next record will have. A level that
  the server doesn't have gets the reply to INFO ID, on the channel ERR.
- Whatever was written on one feed connection before another was opened goes into the buffer first,
  unless the first is still flooding (see the limits in README.md).
  So new feeds start in order, each once the open ones have run out of input or sent 100,000
  records' worth since it was accepted. Feeds that come together wait for those together, and none is
  turned away for having waited. Records that are written on several open connections have no order
  among them.
- The feed's labels are in capitals.
- A feed is logged as cut off if any part of a label, a record or a SYNC is left when it ends, even by
  silence or a shutdown. A refusal has its own line instead. A reset isn't logged if it follows a normal
  close, or if the feed sent nothing and wasn't yet accepted, since nothing is lost then.
- The limits are 10,000 stations that are listed or in a request, 64 selectors for a station, 255
  bytes in a command, 64 in a label, 100 feeds that are sending, and 60 s of silence in a handshake or
  inside a record.
- A feed gets `ERROR busy` only if it comes while 100 others still have their sending sides open, and
  that's logged. Those keep their places, however quiet they are. One that has closed its sending side
  has no place, and still gets every `OK`.
