// Work is saved under a pattern's id, which holds its name, so it has to move when that changes.

// Gives an entry a new id, and keeps its place in the order. It replaces any entry with that id.
pub fn rekey<V: Copy + Owned>(edit saved: Map<Text, V>, from: Str, to: Str) {
  require from != to

  if not saved.has(from) { return }
  var moved = Map<Text, V>()
  for id, value in saved {
    if id == from { moved[to] = copy value } else if id != to { moved[id] = copy value }
  }

  saved = moved
}
