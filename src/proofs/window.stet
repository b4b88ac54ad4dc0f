part of window

// Removing one of the latest items makes room for the one before them, if there is one. Removing an
// earlier item leaves them alone.
proof fn removal_moves_window<Item: Key + Copy + Owned>(items: [Item], room: Size, at: Int) {
  require 0 <= at < items.size

  spec start = items.size - room
  claim if at < start { end_of(items.without(at), room) == end_of(items, room) }
  claim if at >= start {
    every item: Item {
      end_of(items.without(at), room).count_of(item)
        == end_of(items, room).count_of(item)
          - Int(items[at] == item)
          + Int(start > 0 and items[start - 1] == item)
    }
  }

  if at >= start and start > 0 {
    prove end_of(items.without(at), room)
      == [items[start - 1]] + end_of(items, room).without(at - start)
  }
}
