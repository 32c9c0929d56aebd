// Which free slot each new stub of a call takes.
import ./machine { Layout, is_numbered, stub_sites }
import ./slots { Slots }
import ./span { Span }

pub type SlotChoice =
  // Of the slots that reach the target, the nearest to the jump is the likeliest to be shared by
  // its neighbors. If none does, the nearest to the target makes the shortest chain.
  | nearest
  // The slot nearest to the target, even if others reach it. That leaves the most room for the
  // chains that run beside this one.
  | furthest
  // The call's first stub has been given the slot at this address. The rest go as for `nearest`.
  | starting_at(Int)

// Returns the choice for the stubs that come after a call's first.
pub inline fn SlotChoice.onward(self) -> SlotChoice {
  if self is :starting_at(_) { :nearest } else { self }
}

// Returns the address of the slot to take, for a jump at `from` that reaches this window.
pub inline fn SlotChoice.best_slot(
  self,
  layout: Layout,
  free: Slots,
  window: Span,
  from: Size,
  target: Size,
) -> Int? {
  claim if result is some(address) {
    window.has(address)
      and is_numbered(layout, address)
      and free.is_free(layout.count_before(address))
  }

  proof machine.slots_are_numbered(layout)
  allowed = match self {
    :nearest | :furthest => window
    :starting_at(given) => window.intersection(Span { low: given, high: given })
  }

  if self is not :furthest {
    finishing = allowed.intersection(stub_sites.origins(layout.stub_reach(), target))
    slots = layout.slots_in(finishing)
    last_below = layout.slots_before(from + 1) - 1
    below = free.last_free(slots.up_to(last_below)).map(slot => Int(layout.slot_address(slot)))
    above = free.first_free(slots.after(last_below)).map(slot => Int(layout.slot_address(slot)))
    if below is some(low) and above is some(high) {
      return if from - low <= high - from { low } else { high }
    }

    if (below else above) is some(address) { return address }
  }

  slots = layout.slots_in(allowed)
  furthest = if target > allowed.high { free.last_free(slots) } else { free.first_free(slots) }
  layout.slot_address(try furthest)
}
