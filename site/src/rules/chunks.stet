// A copy of a list that takes little room, since it shares all that it can with an earlier copy.

const chunk_size = 64

pub type Chunks<T: Owned> { parts: List<Frozen<List<T>>> }

pub fn Chunks.of<T: Copy + Equal + Owned>(items: [T], earlier: read Chunks<T>?) -> Chunks<T> {
  claim result.items() == items

  var parts = List<Frozen<List<T>>>(), from = 0
  while from < items.size {
    to = min(from + chunk_size, items.size)
    if earlier?.parts.get(parts.size) is some(part) and part.value == items[from..to] {
      parts.push(part)
    } else {
      parts.push(Frozen.of(items[from..to].list()))
    }

    from = to
  }

  Chunks { parts }
}

pub spec fn Chunks.items<T: Owned>(self) -> [T] { @parts.flat_map(part => part.value) }

pub fn Chunks.list<T: Copy + Owned>(self) -> List<T> {
  claim result == @items()

  var items = List<T>()
  for part in @parts { items.extend(part.value) }
  items
}

test "a list comes back whole, whatever the earlier copy was" (changed: u8, size: u8) {
  var items = List.filled_by(200, k => k)
  earlier = Chunks.of(items, none)
  items.grow_by(100, 7)
  items[changed] += 1
  items.truncate(size)
  expect Chunks.of(items, earlier).list() == items
}
