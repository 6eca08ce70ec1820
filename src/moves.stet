// The local moves: reversing a run of stops, relocating it, or both.
//
// A move sees only the stops that aren't pinned. Their positions in the order are its *slots*, and
// it counts in those, so stops can pass a pinned one without shifting it.

import ./round { Round }
import ./rules { are_slots_in }

// Takes out the run of `size` stops that begins at slot `from`, and puts it back to begin at `to`.
// A plain reversal has `to == from`.
pub data Move { from: Size, size: Size, to: Size, is_reversed: Bool }

// The same move, in the claims' terms.
pub spec fn Move.meaning(self) -> rules.Move {
  rules.Move { from: @from, size: @size, to: @to, is_reversed: @is_reversed }
}

// The move changes the slots from `first` up to `end`.
pub fn Move.first(self) -> Size { min(@from, @to) }
pub fn Move.end(self) -> Int { max(@from, @to) + @size }

// Returns the slot whose stop this move brings to `slot`.
pub fn Move.source(self, slot: Size) -> Int {
  claim result == @meaning().origin(slot)

  if @to <= slot < @to + @size {
    return @from + if @is_reversed { @to + @size - 1 - slot } else { slot - @to }
  }

  if @from <= slot < @to { return slot + @size }
  if @to + @size <= slot < @from + @size { slot - @size } else { slot }
}

pub fn slots_of(round: Round, order: [Size]) -> List<Size> {
  proved require round.fits(order)
  claim result == rules.slots_of(round, order)
  claim are_slots_in(result, order.size)
  claim every at, household in order { result.has(at) == not round.households[household].is_pinned }

  var slots = List<Size>()
  for at, household in order {
    if not round.households[household].is_pinned { slots.push(at) }
  }

  slots
}

pub fn Move.apply(self, edit order: [Size], slots: [Size]) {
  proved require are_slots_in(slots, order.size), @meaning().fits(slots.size)
  claim is_permutation(order, old order)
  claim every at in 0..order.size { slots.has(at) or order[at] == (old order)[at] }
  claim every slot, at in slots { order[at] == (old order)[slots[@meaning().origin(slot)]] }
  claim order == @meaning().applied(old order, slots) by { @meaning().describe(old order, slots) }

  // Reversing the run together with the stops that it passes exchanges the two, and leaves each
  // backward.
  reverse_slots(edit order, slots, @first(), @end())
  if @from < @to {
    reverse_slots(edit order, slots, @from, @to)
  } else {
    reverse_slots(edit order, slots, @to + @size, @from + @size)
  }

  if not @is_reversed { reverse_slots(edit order, slots, @to, @to + @size) }
}

fn reverse_slots(edit order: [Size], slots: [Size], first: Size, end: Size) {
  proved require are_slots_in(slots, order.size), first <= end <= slots.size
  claim is_permutation(order, old order)
  claim every at in 0..order.size { slots.has(at) or order[at] == (old order)[at] }
  claim every slot, at in slots {
    order[at] == (old order)[slots[if first <= slot < end { first + end - 1 - slot } else { slot }]]
  }

  for done in 0..(end - first) / 2 {
    invariant every slot, at in slots {
      is_swapped = first <= slot < first + done or end - done <= slot < end
      order[at] == (old order)[slots[if is_swapped { first + end - 1 - slot } else { slot }]]
    }

    order.swap(slots[first + done], slots[end - 1 - done])
  }
}
