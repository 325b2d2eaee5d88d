# Notes

## Open questions about the spec
None.

## Rules that must always hold
1. No two loggers have the same piece at the same time, and nobody is given a piece that's filed.
2. A piece's results are filed once, by the logger that has it and acknowledges it, and never change.
3. No piece is lost, though one may be withdrawn. If its logger disconnects while holding it, it's
   the next one given out.
4. Pieces that aren't withdrawn never overlap, and every piece ends deeper than it starts.
5. Every dip is from 0 to 90 degrees, and every strike is from 0 up to, but not including, 360.
6. Whatever the bench has confirmed is still there after a restart, with the queue in the same order.
7. While the disk works, no line within the length limit, whatever is in it, takes a piece from its
   logger, except that connection's own `ACK` that files it, `WITHDRAW` or `CORRECT`.
8. A connection whose first line that isn't blank is no command changes nothing, whatever it sends
   next.
9. For as long as a piece is withdrawn, it's never given out, filed or listed, and its values and
   any results can still be read, unchanged. A piece that has been replaced is withdrawn for good.
10. A correction is all or nothing, even through a crash. It never leaves both the old piece and its
    replacement registered, or neither.
11. A reinstated piece has exactly the values and results that it had before, and one that had been
    filed is never given out again.
12. A reinstatement that was confirmed is still there after a crash, with the queue in the same
    order.
13. After a kill or a shutdown, a log that has lost a confirmed change never opens unless someone
    chooses that. README.md gives the losses that can't be told.
14. A line that wasn't finished changes nothing.
15. A logger that holds a piece, or waits for one, is never sent away to make room for a newcomer.

## Other rules
- A blank line is empty, or has only spaces, tabs and carriage returns. It gets no reply and changes
  nothing, but that it starts the hour of silence afresh.
- A connection is established once it has had a reply that doesn't begin with `ERR`, even `NONE`.
  A line that isn't a command gets `ERR unknown`, and ends only a connection that isn't established.
  A command in lower case isn't a command, and nor is a line that isn't UTF-8.
- Lines that are sent during a `TAKE` are dealt with in order after its reply, and don't affect the
  logger's place in line.
- A bench serves one borehole, so a second borehole needs a second bench.
- The bench files any results that are in range, and doesn't compare them with the piece's angles.
- One piece may start where another ends. Pieces may leave gaps, and be registered in any order.
- A withdrawal frees no room. Every piece stays in memory, and the log only grows.
- Any connection may withdraw or correct a piece that no other holds, under any name. A `CORRECT`
  that gives the piece's own values is a correction like any other.
- Nothing records who reinstated a piece, and no reply says who had withdrawn it.
- The replacement of a queued or held piece has its place in the queue after a restart too.
- Too few or too many arguments get `ERR syntax`. Otherwise the first bad one decides the refusal.
- A piece that's held at a crash, or when a shutdown begins, goes back to the place that it was
  taken from. That's ahead of every piece that was never taken, but may be behind one that was
  dropped later. Leaving during a shutdown doesn't count as dropping a piece.
- A dropped piece goes to the front even if the disk is full or failing. That move is tried again
  every second, before each reply to a command and at a shutdown. A restart before it's saved
  forgets the move.
- While the disk can't be synced, every command gets `BYE disk`, even `RESULTS` and `ORIENT`, and a
  logger that sends one loses its piece. That also happens at a start, until there's room for a
  second copy of the log, after a crash or a shutdown in which a full disk kept the log from
  closing. Blank lines and `ERR unknown` don't depend on the disk.
- If a change is in the log but the disk refuses to note that in `answered`, every command gets
  `BYE disk` until it can.
- When memory is nearly full, `REGISTER`, `ACK`, `WITHDRAW`, `REINSTATE`, `CORRECT` and `RELOG` get
  `ERR full`, and the logger keeps its piece. Questions, taking and dropping still work, but a
  client that stalls in a line may get `BYE full`.
- No room is kept for results, so registered pieces can fill the memory, and then none can be filed
  until there's more. 100 MB holds about 400,000 pieces with 3 structures, or 37,000 with 100.
- There's room for four connections for each MB of the server's memory, which `STET_MEMORY` sets, or
  fewer if it runs short of file descriptors. A client that there's no room for gets `BYE full`.
- A client that has sent no line but blank ones may lose its place to a newcomer without 5 seconds
  of silence, with `BYE full`: in a flood of new clients, or if it takes that long over a line.
- A client that the server can't write to, since it has left its replies unread, keeps its place on
  a full server until its minute is up.
- A logger's name is 1 to 64 ASCII letters, digits, dots, underscores or hyphens. It only labels the
  results. A piece belongs to its connection, so a logger that reconnects has to take it again.
- A logger that closes just its sending side has disconnected.
- A hole that points down has a positive plunge, though many mines write it as negative.
- An angle that's finer than a hundredth of a degree is refused, and so is a trend or a beta of 360.
- `ORIENT` rounds to the nearest hundredth. It gives a level plane a strike of 0, and a vertical
  plane the strike that's under 180. In a vertical hole, the bottom-of-hole line is the side that's
  opposite the trend when the hole points down, and toward the trend when it points up.
- `ERR overlap` names the shallowest piece that the interval overlaps, leaving out those that are
  withdrawn and the one that's being corrected.
- At a shutdown, a waiting logger gets `NONE` and then `BYE stopping`.
