# Reviews

## 2027-01-06, of a92c5df: no bug found

All of this was tried on the built server, with real sockets and a real disk:
- 560 starts against a plain model, mixing `--forget`, feeding again, new sizes, kills, the wrap to zero
  and the ends of segments. The log, INFO STATIONS, every resumed record and the count of gaps matched.
- 60 kills while feeding, a failed write, a damaged old segment, and SIGTERM just after a burst.
- Folders reached by a link, nested, in use, or holding odd files, and badly written options.
- Pipelined commands, odd selectors, half-closed clients, feeds that trickle or stay quiet for 80 s, the
  server's output fed back in, and more clients than the process has files.
- The largest sizes: 4,000,000 records of 10,000 stations (restored in 3.6 s, forgetting half the
  stations), 64 selectors for each, 10,000 generated stations, and 100,000 gaps at once, all logged.

Not tried: a real power cut, a real client, an unread log, a very slow reader, or running out of memory.

### For the owner to decide
These were all seen, and could hurt a user. README.md doesn't mention the first two.
1. **A running server doesn't notice that its newest segment was cut or replaced.** Feed 20 records, cut
   the segment to 3,000 bytes, and feed 5 more and `SYNC`. The feed gets `OK`, and SIGTERM exits with 0
   and logs nothing. The next start refuses the folder as damaged, even with `--records 1`, so those 5
   are lost after the feed was told that it could discard them. A restart is also refused after an older
   copy of the segment or the folder is put in place under a running server. This isn't counted as a bug
   because outside damage is a known loss, but rule 10 makes no exception for it.
2. **A backup of a running server's folder may not open.** Its files were copied in name order, 1.2 s
   apart, while the generator ran. A start on the copy said that the last segment was damaged.
3. **An older manifest silently loses acknowledged records.** Save the manifest at 10 records, feed 10
   more and `SYNC`, stop, and put it back. The start logs `restored records=10`. After 15 new records, a
   client that resumes from 000014 gets just the last 5, and no gap is logged.
4. **There's no going back.** Once this build has opened a folder, the build before `--forget` calls its
   manifest damaged. The README's cure for damage would then throw away a sound folder.
5. **Forgetting isn't a fresh start** (the open questions in NOTES.md). A forgotten station's buffered
   record is still sent, and if it's fed again it ignores `--first-sequence`. With 100,000 forgotten and
   a buffer of 256, a feed took 17,000 records a second.

The limits that you've already settled are as README.md says. After a whole turn of the counter, a
client got 10 of 1,000 buffered records and no gap was logged. A new feed overtook about 3,000 records
of a flooding one. 30 clients that repeated INFO STATIONS slowed a feed to 3,900 records a second. With
a buffer of 1 and no `--data`, a prompt client lost most of a burst, and gaps were logged.

## 2027-01-06, of 28fad91: two bugs

This review tried what the one above left out, on the built server:
- Feeds that open a connection for each record, with and without SYNC, beside a flood, and on a slow
  disk. A disk with 30 ms syncs means running the server under
  `strace -f --seccomp-bpf -o /dev/null -e trace=fsync -e inject=fsync:delay_enter=30000`.
- Clients that read 1 to 20 KB a second for up to 400 s, clients that were quiet for 330 s, and one that
  flooded commands. A DATA client at 2 KB a second was dropped, as README.md warns. The rest got every record.
- An unread log, a closed log, running out of memory, SIGTERM with 4 s syncs, the order of syncs and
  renames, 30 kills for leftover files, memory after 20,000 clients, and a generated record's header.

Not tried: a real power cut, or a real client.

In both bugs, `rec` is `{ echo 'IU A 00 BHZ D'; head -c 512 /dev/zero; }`, and the server is
`tmp/main --listen 127.0.0.1:18000 --feed-port 18001 --data D --first-sequence 0`, on a new folder.
The records are counted with `STATION A IU`, `FETCH 0` and `END`, once the server is quiet.

### Bug 1: while one feed is busy, most of another's records are lost
**Input.** Add `--records 4000000`, so that nothing is overwritten. On one connection, send 2,000,000
records of IU F at full speed, as a backfill would. Meanwhile, feed ten records a second as README.md shows:

    for i in $(seq 100); do rec > /dev/tcp/127.0.0.1/18001; sleep .1; done

**The right answer** is all 100 records, even if they're late. README.md allows one connection after
another, NOTES.md has a new feed wait its turn, and these are far under the limit of 100 feeds.

**What it did.** It kept 43, 23 and 29 of the 100 in three runs, and all 100 in each of three runs
without the backfill. Every write succeeded, and a client sees no gap. The log has one line, that the
listener is overloaded, which doesn't say that records were lost.
- Without `--data`, it kept 43 of 100. At three records a second, or with the backfill held to 20,000
  records a second, none was lost.
- A slow disk does it with no second feed, though README.md says that one only delays records. With
  `--records 256` and 200 ms syncs, 2,561 of 4,000 records arrived, each sent on its own connection.
- Feeds that do wait for their `OK` get it, but late. With 10 ms syncs and one flooding feed, the last
  of 30 that connected together waited over 70 s.

Turning away late callers is the library's way. This counts as a bug all the same, because the server
was taking over 150,000 records a second, and let in fewer than two new feeds in that time.

### Bug 2: feeds that send SYNC and close shut out other feeds, and lose records
**Input.** With 30 ms syncs, feed 1,000 records, with only one connection open at a time:

    { rec; echo SYNC; } > one
    for i in $(seq 1000); do cat one > /dev/tcp/127.0.0.1/18001; done

**The right answer** is all 1,000 records, which is what it gives without the SYNC. Another feed should
be served meanwhile: by rule 11, a feed that doesn't read its acknowledgements holds up no other feed.

**What it did.** It kept 845, 990 and 961 in three runs, and 301 with 100 ms syncs. Every write
succeeded, and the log has one line, that the limit of 100 connections was reached.
- With 200 ms syncs, 100 such feeds came and closed. A feed of another station then got `ERROR busy`,
  though its connection was the only one that any program had open.
- On the real disk, with `dd` writing 1.5 GB beside it, 92 of 10,000 were lost. On an idle disk, 50,000
  at full speed lost 3,848 to 12,070, with bug 1's line in the log, and some runs stalled for about 10 s.
  Neither lost any without the SYNC.

### For the owner to decide
These were all seen, and could hurt a user. They go on from the five above.

6. **A feed that closes with an `OK` unread can lose its last records.** `cat` sent a file of 20,000
   records with a SYNC after every 100, and exited with 0. About 13,000 arrived, and nothing was logged.
   TCP resets such a connection, so it isn't counted as a bug, but README.md doesn't warn of it.
7. **Changing a `--data` link under a running server ruins the other folder.** The server had 10 records,
   and its link was pointed at a stopped server's folder of 50. One more record got `OK`. The first folder
   then lacked that record, and the second was refused as damaged.
8. **The generator doesn't stop when memory runs short.** With `STET_MEMORY=128M`, `--records 1000000`
   and 3,000 generated stations, the server grew to 365 MB and reset a new client. With `--data`, a
   restart at that size didn't answer a client either. README.md mentions only disconnected feeds.
9. **A client whose only SELECT is refused gets every channel.** `SELECT BHZ LHZ` gets `ERROR`, and a
   client that goes on is sent HHZ too. NOTES.md allows that, though a refused DATA drops its station.
