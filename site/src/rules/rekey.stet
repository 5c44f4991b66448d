// Work is saved under a pattern's id, which holds its name, so it has to move when that changes.

// Gives an entry a new id, and keeps its place in the order. It replaces any entry with that id.
pub fn rekey<V: Copy + Equal + Owned>(edit saved: Map<Text, V>, from: Str, to: Str) {
  require from != to
  claim not saved.has(from)
  claim if (old saved).has(from) {
    saved.get(to) == (old saved).get(from)
  } else {
    identical(saved, old saved)
  }

  // No other pattern gains or loses anything.
  claim every other: Text {
    other == from or other == to or saved.get(other) == (old saved).get(other)
  }

  // With an id that's new, every entry stays in its place.
  claim if not (old saved).has(to) {
    saved.keys() == (old saved).keys().map(id => if id == from { to } else { id })
  }

  if not saved.has(from) { return }
  var moved = Map<Text, V>()
  for id, value in saved {
    invariant moved.get(to) == if _rest.has(from) { none } else { saved.get(from) }
    invariant not moved.has(from)
    invariant every other: Text {
      other == from
        or other == to
        or moved.get(other) == if _rest.has(other) { none } else { saved.get(other) }
    }

    invariant if not saved.has(to) {
      moved.keys()
        == saved.keys()[..saved.size - _rest.size()].map(it => if it == from { to } else { it })
    }

    if id == from { moved[to] = copy value } else if id != to { moved[id] = copy value }
  }

  saved = moved
}
