# Notes

## Open questions about the spec
- **Is there more than one borehole?** The spec names no borehole, and says that intervals never
  overlap. So a bench serves one borehole, and a second borehole needs a second bench.
- **Is "below" deeper, or a smaller number?** It's taken as deeper, so an interval's end has to be
  a larger depth than its start.
- **Are acknowledging and returning results two steps?** They're taken as one, so that no piece can
  be acknowledged and still lack its results.
- **Should the bench check a logger's working?** The spec has the logger work out strike and dip,
  so the bench files any results that are in range, and doesn't compare them with the angles.
- **Which conventions do the angles follow?** The spec gives none. Plunge is positive downward,
  beta is clockwise from the bottom of the hole, and strike follows the right-hand rule. Many mines
  write a downward hole as negative, and would have to change that sign.
- **Should a typing slip cost a logger its piece?** A blank line or a lower-case command gets
  `ERR unknown` and ends the connection, in case the client speaks another protocol. The bench could
  pass over blank lines, and keep a connection that has already sent a good request.
- **Should room be kept for results?** Registered pieces can fill the memory, and then none of them
  can be filed until the server is given more. 100 MB holds about 450,000 pieces with 3 structures,
  or 37,000 with 100. The bench could refuse pieces sooner, and so hold about half as many unfiled.
- **Should questions be answered while the disk can't be synced?** Every request then gets
  `BYE disk`, even `RESULTS` and `ORIENT`, and a logger that asks loses its piece. That also happens
  after a crash, until the disk has room for a second copy of the log. The bench could answer, at
  the risk of showing something that a power failure then undoes.

## Rules that must always hold
1. No two loggers have the same piece at the same time, and nobody is given a piece that's filed.
2. A piece's results are filed once, by the logger that has it and acknowledges it, and never change.
3. No piece is lost. If its logger disconnects before acknowledging it, it's the next one given out.
4. Registered depth intervals never overlap, and each ends deeper than it starts.
5. Every dip is from 0 to 90 degrees, and every strike is from 0 up to, but not including, 360.
6. Whatever the bench has confirmed is still there after a restart, with the queue in the same order.

## Other rules
- One piece may start where another ends. Pieces may leave gaps, and be registered in any order.
- A piece can't be corrected or removed. Every piece stays in memory, and the log only grows.
- A piece that's held at a crash, or when a shutdown begins, goes back to the place that it was
  taken from. That's ahead of every piece that was never taken, but may be behind one that was
  dropped later. Leaving during a shutdown doesn't count as dropping a piece.
- A dropped piece goes to the front even if the disk is full or failing. That move is tried again
  every second, before each reply and at a shutdown. A restart before it's saved forgets the move.
- When memory is nearly full, `REGISTER` and `ACK` get `ERR full`, and the logger keeps its piece.
  Questions, taking and dropping still work, but a client that stalls in a line may get `BYE full`.
- There's room for four connections for each MB of the server's memory, which `STET_MEMORY` sets, or
  fewer if it runs short of file descriptors. A client that there's no room for gets `BYE full`.
- A logger's name is 1 to 64 ASCII letters, digits, dots, underscores or hyphens. It only labels the
  results. A piece belongs to its connection, so a logger that reconnects has to take it again.
- A logger that closes just its sending side has disconnected.
- An angle that's finer than a hundredth of a degree is refused, and so is a trend or a beta of 360.
- `ORIENT` rounds to the nearest hundredth. It gives a level plane a strike of 0, and a vertical
  plane the strike that's under 180. In a vertical hole, the bottom-of-hole line is the side that's
  opposite the trend when the hole points down, and toward the trend when it points up.
- `ERR overlap` names the shallowest piece that the interval overlaps.
- At a shutdown, a waiting logger gets `NONE` and then `BYE stopping`.
