fn Queue.to_list(self) -> List<PieceId> {
  var ids = List<PieceId>()
  while @first_where(id => not ids.has(id)) is some(id) { ids.push(id) }
  ids
}

// The numbers are small, so that edits often name the same piece.
type Small = Int where 1 <= it <= 6

type Edit = push_back(Small) | push_front(Small) | remove(Small) | replace(Small, Small)

test "the queue keeps the order that a list does" (edits: List<Edit>) {
  var queue = Queue.new(), list = List<PieceId>()
  for step in edits {
    match step {
      :push_back(id) if not list.has(id) => {
        queue.push_back(id)
        list.push(id)
      }
      :push_front(id) if not list.has(id) => {
        queue.push_front(id)
        list.insert(0, id)
      }
      :remove(id) if list.has(id) => {
        queue.remove(id)
        list.retain(other => other != id)
      }
      :replace(id, replacement) if list.find(id) is some(at) and not list.has(replacement) => {
        queue.replace(id, replacement)
        list[at] = replacement
      }
      else => {}
    }

    expect queue.to_list() == list and queue.size == list.size
  }
}
