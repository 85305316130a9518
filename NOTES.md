# Notes

## Open questions
- **Should the buffer survive a restart?** The spec only speaks of dropped connections, so it's
  kept in memory.
- **What about a client that's away for a whole turn of the counter?** A sequence number has 24
  bits, so once a station has had 16,777,216 more records, an old number looks like a recent one.
  The server takes it for the recent one.

## Rules that must always hold
1. I get only records of the stations that I chose, and only those that my selectors let through.
2. Each record reaches me byte for byte as it was fed, and in the order in which it was fed.
3. When I resume, I get every record of mine that's still buffered, and none twice, even if the
   sequence number has wrapped around to zero.
4. If my place has been overwritten, the log says so, and I continue from the oldest record of mine
   that's left.
5. A slow or misbehaving client never holds up the feed or another client.
6. The buffer holds the newest records, and never more than its size.
