# Reviews

## 2027-01-06, of a92c5df: no bug found

All of this was tried on the built server, with real sockets and a real disk:
- 560 starts against a plain model, mixing `--forget`, feeding again, new sizes, kills, the wrap to zero
  and the ends of segments. The log, INFO STATIONS, every resumed record and the count of gaps matched.
- 60 kills while feeding, a failed write, a damaged old segment, and SIGTERM just after a burst.
- Folders reached by a link, nested, in use, or holding odd files, and badly written options.
- Pipelined commands, odd selectors, half-closed clients, feeds that trickle or stay quiet for 80 s, the
  server's output fed back in, and more clients than the process has files.
- The largest sizes: 4,000,000 records of 10,000 stations (restored in 3.6 s, forgetting half the
  stations), 64 selectors for each, 10,000 generated stations, and 100,000 gaps at once, all logged.

Not tried: a real power cut, a real client, an unread log, a very slow reader, or running out of memory.

### For the owner to decide
These were all seen, and could hurt a user. README.md doesn't mention the first two.
1. **A running server doesn't notice that its newest segment was cut or replaced.** Feed 20 records, cut
   the segment to 3,000 bytes, and feed 5 more and `SYNC`. The feed gets `OK`, and SIGTERM exits with 0
   and logs nothing. The next start refuses the folder as damaged, even with `--records 1`, so those 5
   are lost after the feed was told that it could discard them. A restart is also refused after an older
   copy of the segment or the folder is put in place under a running server. This isn't counted as a bug
   because outside damage is a known loss, but rule 10 makes no exception for it.
2. **A backup of a running server's folder may not open.** Its files were copied in name order, 1.2 s
   apart, while the generator ran. A start on the copy said that the last segment was damaged.
3. **An older manifest silently loses acknowledged records.** Save the manifest at 10 records, feed 10
   more and `SYNC`, stop, and put it back. The start logs `restored records=10`. After 15 new records, a
   client that resumes from 000014 gets just the last 5, and no gap is logged.
4. **There's no going back.** Once this build has opened a folder, the build before `--forget` calls its
   manifest damaged. The README's cure for damage would then throw away a sound folder.
5. **Forgetting isn't a fresh start** (the open questions in NOTES.md). A forgotten station's buffered
   record is still sent, and if it's fed again it ignores `--first-sequence`. With 100,000 forgotten and
   a buffer of 256, a feed took 17,000 records a second.

The limits that you've already settled are as README.md says. After a whole turn of the counter, a
client got 10 of 1,000 buffered records and no gap was logged. A new feed overtook about 3,000 records
of a flooding one. 30 clients that repeated INFO STATIONS slowed a feed to 3,900 records a second. With
a buffer of 1 and no `--data`, a prompt client lost most of a burst, and gaps were logged.
