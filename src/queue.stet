// A queue of pieces, in which a piece can leave or be replaced without a search, wherever it is.

// A panic in the middle of a change would end the whole server.
must only panic explicitly

import ./ledger { all_but, replacing }
import ./piece { PieceId }

// The pieces are linked in a ring, through a link that belongs to no piece. That one is ahead of
// the first piece and behind the last, so neither end is a special case.
const ends = 0

data Link { ahead: Size = ends, behind: Size = ends }

pub type Queue {
  links: List<Link> = [Link {}],  // A piece's link is at its number.
  pub readonly size: Size = 0,
  order: ProofOnly<List<PieceId>> = proof_only([]),
}
  claim @size == @order.size and ends < @links.size
  claim every id in @order { id < @links.size }

  // No piece is in the queue twice.
  claim every later in 0..@order.size {
    every earlier in 0..later { @order[earlier] != @order[later] }
  }

  // The links agree with the order.
  claim every at in 0..=@order.size { are_linked(@links, slot(@order, at - 1), slot(@order, at)) }

spec fn slot(order: [PieceId], at: Int) -> Int {
  if 0 <= at < order.size { order[at] } else { ends }
}

spec fn are_linked(links: [Link], ahead: Int, behind: Int) -> Bool {
  links[ahead].behind == behind and links[behind].ahead == ahead
}

// The pieces, front first.
pub spec fn Queue.items(self) -> List<PieceId> { @order }

pub spec fn Queue.can_add(self, id: PieceId) -> Bool {
  not @items().has(id) and id < Size.largest()
}

pub fn Queue.new() -> Queue {
  claim result.items().is_empty()

  Queue {}
}

pub fn Queue.first_where(self, is_wanted: fn(PieceId) -> Bool) -> PieceId? {
  claim result == @items().first_where(is_wanted)

  var next = @links[ends].behind
  for at in 0..@size {
    invariant next == slot(@order, at)
    invariant every earlier in 0..at { not is_wanted(@order[earlier]) }

    if is_wanted(next) { return next }
    next = @links[next].behind
  }

  none
}

pub fn Queue.push_back(edit self, id: PieceId) {
  proved require @can_add(id)
  claim @items() == old @items() + [id]

  @insert(id, @links[ends].ahead, proof_only(@size))
}

pub fn Queue.push_front(edit self, id: PieceId) {
  proved require @can_add(id)
  claim @items() == [id] + old @items()

  @insert(id, ends, proof_only(0))
}

pub fn Queue.remove(edit self, id: PieceId) {
  proved require @items().has(id)
  claim never panics
  claim @items() == all_but(old @items(), id)
  claim @size == old @size - 1

  Link { ahead, behind } = @links[id]
  link(edit @links, ahead, behind)
  @size -= 1
  @order = proof_only(all_but(@order, id))
}

pub fn Queue.replace(edit self, id: PieceId, replacement: PieceId) {
  proved require @items().has(id) and @can_add(replacement)
  claim @items() == replacing(old @items(), id, replacement)

  Link { ahead, behind } = @links[id]
  @links.grow_to(replacement + 1, Link {})
  link(edit @links, ahead, replacement)
  link(edit @links, replacement, behind)
  @order = proof_only(replacing(@order, id, replacement))
}

// Puts the piece just behind `ahead`, which makes its position `at`.
fn Queue.insert(edit self, id: PieceId, ahead: Size, at: ProofOnly<Size>) {
  proved require @can_add(id) and at <= @size and ahead == slot(@order, at - 1)
  claim @items() == (old @items())[..at] + [id] + (old @items())[at..]

  @links.grow_to(id + 1, Link {})
  behind = @links[ahead].behind
  link(edit @links, ahead, id)
  link(edit @links, id, behind)
  @size += 1
  @order = proof_only(@order[..at] + [id] + @order[at..])
}

fn link(edit links: List<Link>, ahead: Size, behind: Size) {
  proved require ahead < links.size and behind < links.size

  links[ahead].behind = behind
  links[behind].ahead = ahead
}
