# Notes

## Open questions about the spec
None.

## Rules that must always hold
1. No two loggers have the same piece at the same time, and nobody is given a piece that has ever
   been filed.
2. A piece's results are filed once, by the logger that has it and acknowledges it. Neither they nor
   the piece's values ever change, even through a withdrawal and a reinstatement.
3. No piece is lost, though one may be withdrawn. If its logger disconnects while holding it, it's
   the next one given out.
4. Pieces that aren't withdrawn never overlap, and every piece ends deeper than it starts.
5. Every dip is from 0 to 90 degrees, and every strike is from 0 up to, but not including, 360.
6. Whatever the bench has confirmed is still there after a shutdown or a crash, with the queue in
   the same order.
7. While the disk works, no line within the length limit, whatever is in it, takes a piece from its
   logger, except that connection's own `ACK` that files it, `WITHDRAW` or `CORRECT`.
8. A connection whose first line that isn't blank is no command changes nothing, whatever it sends
   next.
9. For as long as a piece is withdrawn, it's never given out, filed or listed, and its values and
   any results can still be read. A piece that has been replaced is withdrawn for good.
10. A correction is all or nothing, even through a crash. The old piece is withdrawn exactly when
    its replacement is registered.
11. After a kill or a shutdown, a log that has lost a confirmed change never opens unless someone
    chooses that. README.md gives the losses that can't be told.
12. A line that wasn't finished changes nothing.
13. A logger that holds a piece, or waits for one, is never sent away to make room for a newcomer.

## Other rules
- One piece may start where another ends. Pieces may leave gaps, and be registered in any order.
- A `CORRECT` that gives the piece's own values is a correction like any other.
- `ORIENT` rounds to the nearest hundredth. It gives a level plane a strike of 0, and a vertical
  plane the strike that's under 180. In a vertical hole, the bottom-of-hole line is the side that's
  opposite the trend when the hole points down, and toward the trend when it points up.
- A logger's name only labels the results. A piece belongs to its connection.
- Lines that are sent during a `TAKE` are dealt with in order after its reply, and don't affect the
  logger's place in line.
- A logger that closes just its sending side has disconnected.
- At a shutdown, a waiting logger gets `NONE` and then `BYE stopping`.
- A piece that's held at a crash, or when a shutdown begins, goes back to the place that it was
  taken from. That's ahead of every piece that was never taken, but may be behind one that was
  dropped later. Leaving during a shutdown doesn't count as dropping a piece.
- A dropped piece's move to the front, if the disk refuses it, is tried again every second, before
  each reply to a command and at a shutdown. A restart before it's saved forgets the move.
- Every command gets `BYE disk`, even `RESULTS` and `ORIENT`, in these cases. A logger that sends
  one loses its piece, though not for a blank line or `ERR unknown`.
  - The disk can't be synced.
  - A change is in the log, but the disk refuses to note that in `answered`.
  - There's no room for a second copy of the log, at a start that follows a crash, or a shutdown in
    which a full disk kept the log from closing.
- A withdrawal frees no room. Every piece stays in memory, and the log only grows.
- When memory is nearly full, a dropped piece still goes back, but a client that stalls in a line
  may get `BYE full`.
- There's room for four connections for each MB of the server's memory, which `STET_MEMORY` sets, or
  fewer if it runs short of file descriptors.
- A client that has sent no line but blank ones may lose its place to a newcomer without 5 seconds
  of silence, with `BYE full`: in a flood of new clients, or if it takes that long over a line.
- A client that the server can't write to, since it has left its replies unread, keeps its place on
  a full server until its minute is up.
