// Numbered slots in a line, from the oldest to the newest. Any of them can be taken out without
// moving the rest, since it's a doubly linked list.

// This slot is never in the line. It stands both before the oldest and after the newest.
pub const outside = 0

data Link { older: Size, newer: Size }

pub type Line {
  links: List<Link>,

  // The slots that were taken out, which are used again before any new one is.
  free: List<Size>,

  pub readonly size: Size,
  order: ProofOnly<List<Size>>,
}
  claim @size == @order.size and @links.size == 1 + @size + @free.size
  claim every slot in @order { outside < slot < @links.size }
  claim every slot in @free { outside < slot < @links.size and not @order.has(slot) }
  claim @order.all_distinct(slot => slot) and @free.all_distinct(slot => slot)
  claim every at in -1..@size { @links[@slot_at(at)].newer == @slot_at(at + 1) }
  claim every at in 0..@size + 1 { @links[@slot_at(at)].older == @slot_at(at - 1) }

pub fn Line.new() -> Line {
  claim result.size == 0 and result.slot_count() == 1

  Line {
    links: [Link { older: outside, newer: outside }],
    free: [],
    size: 0,
    order: proof_only([]),
  }
}

// Adds a slot after the newest, and returns it.
internal fn Line.add(edit self) -> Size {
  claim @slots() == (old self).slots() + [result] and not (old self).slots().has(result)
  claim outside < result <= (old self).slot_count()
  claim @slot_count() == max((old self).slot_count(), result + 1)

  link = Link { older: @links[outside].older, newer: outside }
  slot = @free.pop() else @links.size
  if slot == @links.size { @links.push(link) } else { @links[slot] = link }
  @links[link.older].newer = slot
  @links[outside].older = slot
  @size += 1
  @order = proof_only(@order + [slot])
  slot
}

// `at` is the slot's place in the line.
internal fn Line.remove(edit self, slot: Size, at: ProofOnly<Int>) {
  proved require 0 <= at < @size and @slot_at(at) == slot
  claim @slots() == (old self).slots().without(at) and @slot_count() == (old self).slot_count()

  Link { older, newer } = @links[slot]
  @links[older].newer = newer
  @links[newer].older = older
  @free.push(slot)
  @size -= 1
  @order = proof_only(@order.without(at))
}

internal fn Line.newer(self, slot: Size) -> Size {
  proved require slot < @slot_count()
  claim every at in -1..@size {
    if @slot_at(at) == slot { result == @slot_at(at + 1) }
  }

  @links[slot].newer
}

internal fn Line.older(self, slot: Size) -> Size {
  proved require slot < @slot_count()
  claim every at in 0..@size + 1 {
    if @slot_at(at) == slot { result == @slot_at(at - 1) }
  }

  @links[slot].older
}

// The claims are written in terms of these definitions, which are never compiled.

pub spec fn Line.slots(self) -> [Size] { @order }

// How many slots there are, including `outside` and the free ones.
pub spec fn Line.slot_count(self) -> Int { @links.size }

pub spec fn Line.slot_at(self, at: Int) -> Int {
  if 0 <= at < @order.size { @order[at] } else { outside }
}
