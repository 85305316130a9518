# Notes

README.md says what the server does, and gives its limits. These are the rules that a change must keep.

## Rules that must always hold
1. A client gets only records of the stations that it chose, and only those that its selectors let
   through. Each reaches it byte for byte as it was fed, and in the order in which it was fed.
2. A client that resumes gets every record of its own that's still buffered, and none twice, even if
   the sequence number has wrapped around to zero. If its place has been overwritten, the log says so,
   and it continues from its oldest record that's left. With `--data`, all of this holds across a
   restart of any kind.
3. With `--data`, a number that a client has been sent never names another record of that station,
   until the counter has made a whole turn.
4. The buffer holds the newest records, and never more than its size.
5. No client or feed is held up by a slow or misbehaving client, or by another feed that doesn't read
   its `OK`s.
6. A client that's up to date and reads promptly loses no record to a slow disk, or to a burst from the
   feeds or the generator, as long as the buffer holds at least 256.
7. If a feed writes whole records and its connection ends normally, they all reach the buffer in
   order, however busy the other feeds or slow the disk. The only exceptions are a shutdown, short
   memory and the refusals that this file and README.md give.
8. A record that got an `OK` is lost only by being overwritten, or dropped for a smaller size, and no
   record ever comes back altered. So once its newest segment has been cut or its folder swapped, a
   server says `OK` for no further record that a restart would lose.
9. The server changes only its own files. It never touches the folder's other files, or writes in a
   folder that has taken the place of its own. A start that finds the folder damaged or in use changes
   nothing.
10. Once `forgot` has been logged, the station stays unlisted through a restart of any kind, until it's
    fed or generated again. Forgetting it changes no other station's records, numbers or order.

## Other rules

### Clients
- A command's case doesn't matter, and it may end with CR, LF or both. A sequence number may start
  with 0x, and 1000000 means 000000.
- A request may have 10,000 stations, a station 64 selectors, and a command 255 bytes. A handshake ends
  after 60 s of silence.
- STATION accepts a station that hasn't been fed yet, so a client can connect before the feed does.
- A station with no DATA or FETCH gets its new records. Naming a station again goes on with its
  earlier choices.
- DATA with no number means every record that arrives after its OK, even before END.
- Once a STATION is refused, so is every SELECT, DATA and FETCH until another STATION is accepted.
  A refused DATA, FETCH or TIME drops its station from the request. END is refused if there's no station.
- With only negative selectors, a client gets everything else. `--` selects records with no location.
- A client gets the records of all its stations in the order of their arrival.
- A gap is logged when records of a client's station are lost, even if its selectors wouldn't have
  let them through.
- During a transfer, any command but INFO and BYE gets ERROR, and closes the connection.
- Once every station of a client has finished its FETCH, the server sends END and closes its side.
  It ignores keepalives while the client reads the rest, for up to 4 minutes or 60 s of silence. One
  that's later than that resets the connection, and the client has to resume.
- A client that closes its sending side gets what's buffered for it, and is then disconnected.
- In INFO STATIONS, `end_seq` is the number that the station's next record will have. A level that
  the server doesn't have gets the reply to INFO ID, on the channel ERR.

### Feeds and the generator
- A label is in capitals, and may have 64 bytes. A feed ends after 60 s of silence inside a record.
- SYNC is in capitals, alone on a line that ends with LF or CR LF. Each gets its own `OK` and LF,
  before any `ERROR`. A feed that has closed its sending side or been refused has 60 s to read the
  rest. A shutdown may leave a SYNC unanswered.
- New feeds start in order, each once the open ones have run out of input or sent 100,000 records'
  worth since it was accepted. Feeds that come together wait for those together. Records that are
  written on several open connections have no order among them.
- A feed counts as sending, toward the limit of 100, while its sending side is open, however quiet it is.
- The server closes a feed's connection only once its records are in the buffer, unless it's
  shutting down or another feed connects first.
- A feed is logged as cut off if any part of a label, a record or a SYNC is left when it ends, even by
  silence or a shutdown. A refusal, even as busy, has its own line instead. A reset isn't logged if it
  follows a normal close, or if the feed sent nothing and wasn't yet accepted, since nothing is lost then.
- The generator skips any second that it's too busy to make.

### The data folder
- A new station counts toward the limit of 10,000 as soon as its first record is taken, though CAT
  doesn't list it until that's saved.
- The feeds and the generator wait while a buffer's worth of records is on its way through the disk,
  counting a size under 256 as 256 and one over 4,096 as 4,096.
- A start waits 1 s for a folder that's in use, since a server that was just killed may still have it.
- `--data` may be a link, or end in `/` or `/.`. The server follows no link inside the folder, so a
  start refuses a manifest or a needed segment that is one, and names it.
- Damage to the payload of a record that's been overwritten or dropped is ignored. Its label is needed
  for its station's numbering until its segment is removed.
- A start forgets all of its `--forget` stations or none. One that's cut short may have forgotten them
  without logging it. Their buffered records count in `restored records=N`.
