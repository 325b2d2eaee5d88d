# Reviews

## 2027-01-07, after `REINSTATE` (eca4ca0)
**No bug found.** These were tried on the built server:
- About 35,000 random requests from four connections, with drops and kills, against a model written
  for this review. Every reply matched.
- 30 loggers at once through 20 kills and shutdowns. All 29,122 confirmed results were kept, and no
  filed piece was given out again. 200 waiting loggers were served in order when 260 pieces came
  at once.
- `ORIENT` on 20,000 structures that were built from a known strike and dip, with level and vertical
  planes and upward holes. Each came back within 0.013 degrees, from angles rounded to hundredths.
- The largest depths, numbers, strikes, waits and lines, odd numbers and spaces, a line cut off by a
  disconnect, 3,000 requests in one go, lines split across packets, and strangers speaking HTTP.
- Filling 16 to 100 MB of memory with pieces, results, withdrawals and corrections, up to 660,000
  pieces. Each time it refused with `ERR full`, and started again with the same memory and its data.
- A log that was cut short, emptied, removed, changed by one bit, replaced while in use, reached
  through a link or unable to grow, and one written by the build before `REINSTATE`.

### For the owner to decide
Each of these was seen, and could hurt a user. README.md or NOTES.md names the gap, so none is
counted as a bug. The worst is first.
1. **A log that loses its end after a crash opens as if it were whole.** Piece 1 was filed and piece
   3 registered, the server was killed, and bench.0 was cut just before those two records, as an
   unfinished copy might be. It started with no warning, `RESULTS 1` got `QUEUED 1`, and number 3
   went to a new piece. A cut inside a record, or a changed bit in the last one, also loses results,
   with a line in the server's log. After a clean stop, a cut log is refused with exit code 4.
   Should README.md say to copy the data only after a clean stop?
2. **A wrong strike or dip is filed with no warning.** A piece whose structure works out to `180/30`
   was filed as `0/0`. And a plunge of -60, which many mines write for a hole that points down, is
   read as pointing up: `ORIENT 90 -60 45/120` gives `42.87/64.18`, where 60 gives `265.58/37.89`.
3. **Anyone who can connect can withdraw filed work under another's name,** as with `WITHDRAW 1 ann`
   from a connection that isn't Ann's. After a `REINSTATE`, no reply shows that either happened.
4. **A late repeat can undo someone's work.** A `REGISTER` that's sent again after its piece was
   corrected to other depths registers the mistake anew. A `WITHDRAW` that's sent again after a
   `REINSTATE` withdraws the piece again.
5. **Nobody can free a piece whose logger has walked away.** `WITHDRAW` gets `ERR held ann` for as
   long as her connection lasts, which may be an hour after her last line.
6. **A bench that's full of registered pieces can't file any.** With 32 MB and 11,738 pieces of 100
   structures, the first `ACK` got `ERR full`, and so did `WITHDRAW`. It needs more memory to go on.
7. **After a crash with no room for a second copy of the log, results can't even be read.**
   `RESULTS 1` got `BYE disk` until there was room.
8. **Idle clients can keep loggers out.** With 32 MB, 128 connections that had each sent one refused
   command held every place, and a newcomer got `BYE full`.
9. **A drop on a full disk is forgotten by a crash.** Ann held piece 1, Bo dropped piece 2, and the
   server was killed. Piece 1 was then given out first. Only the order was lost.

## 2027-01-07, a second look, where the first didn't (9c25e91)
**No bug found.** These were tried on the built server:
- A kill, an I/O error or a full disk, forced at one file call after another of a start after a
  crash, in 246 runs. Syncs that took 1 to 35 seconds, some during a shutdown. Nothing that was
  confirmed was lost.
- Each data file removed, emptied or damaged after one and two crashes, 40 copies made while it ran,
  an old copy put over newer data, the folder moved away and back, four servers started at once, and
  new data given to the build before `REINSTATE`. Each time it had all its data, or refused to start
  or to save.
- Memory filled, restarted and filled again, at 17 to 35 MB, with the costliest lines sent while it
  was full. A 47 MB log opened in 16 MB.
- 8,000 waiting loggers, who were served in order and then all dropped their pieces at once. `TAKE`
  with 0 seconds among busy loggers, and 25 loggers that left at random as 3,000 pieces came.
- The time limits on the real clock: an hour of silence, a wait of over an hour, a minute of unread
  replies, and half a line behind a `TAKE`. A flood of 253 million blank lines held nobody up.
- Numbers such as `9e1`, `010` and `45,5`, a byte order mark, other line endings, requests in HTTP
  and SIP that begin with `REGISTER`, other signals, closed output, few file descriptors, and odd
  values of `--data` and `--listen`.

### More for the owner to decide
Each of these was seen. The first three are the server library's way of stopping and starting, and
README.md allows the last, so none is counted as a bug. The worst is first.

10. **Gap 1 also follows a clean stop on a full disk,** though README.md reads as if any clean stop
    were safe. Piece 1 was filed and piece 4 registered, a file size limit then refused all writes,
    and SIGTERM ended the server with exit code 0. bench.0 was cut just before those two records. It
    started with no warning, `RESULTS 1` got `QUEUED 1`, and number 4 went to a new piece. A full
    disk is just when someone would stop the bench and copy its data. Should README.md say to check
    a copy against the original?
11. **So does gap 7,** which NOTES.md gives only for a crash. On a full disk, `RESULTS 1` got
    `FILED 1 ann`. After SIGTERM and a restart it got `BYE disk`, until there was room. So
    restarting a bench that says `ERR disk` stops people from reading their results too.
12. **With too little memory for its data, the bench says that it's listening and answers nobody.**
    With 20,000 pieces of 100 structures and `STET_MEMORY` lowered to 40M or 32M, `STATUS` had no
    reply in 70 seconds, not even `BYE full`, and the server didn't exit. Its log says why, and the
    data was whole when it had more memory.
13. **A file of pieces that's piped in may be registered only in part, with no refusal.** A last
    line with no newline is dropped, with no reply. A client that sent 2,000 `REGISTER` lines and
    closed without reading had 2 registered. One that read its replies had all 2,000. Should
    README.md tell drillers to count the `OK`s?
