// The ways of giving slots to a new block's calls, which are tried in turn at each hole.
import ./choices { SlotChoice }
import ./hops { Hop }
import ./machine { Branch, Layout }
import ./sharing { share_out }
import ./stubs { Blocked, Routing, Stubs }

// They're made in this order. A rehearsal is given the same list as the real thing, so it can't
// turn away a hole where one of them would have worked.
pub table Attempt | is_only_if_costly: Bool {
  nearest_slots   | false
  // A chain that ends in the first slot that it can may block those that run beside it.
  longest_hops    | true
  // The calls before one that's stuck may have taken slots that they could have done without.
  shared_slots    | false
}

pub const ordinary_attempts = Attempt.all.filter(attempt => not attempt.is_only_if_costly)

// Returns how each call would choose its slots, or none if the attempt is sure to fail.
pub fn Attempt.choices(
  self,
  relays: Stubs,
  layout: Layout,
  block: Size,
  branches: [Branch],
) -> List<SlotChoice>? {
  match self {
    :nearest_slots => List<SlotChoice>()
    :longest_hops => List.filled(branches.size, SlotChoice.furthest)
    :shared_slots => share_out(relays, layout, block, branches)
  }
}

// Routes a new block's calls by the first of these attempts that works. A failure has the call that
// was stuck at first, and counts the stubs of every attempt.
pub fn connect_somehow(
  edit relays: Stubs,
  layout: Layout,
  address: Size,
  branches: [Branch],
  edit hops: List<Hop>,
  attempts: [Attempt],
) -> Routing fails Blocked {
  proved require identical(layout, relays.layout) and relays.agrees_with_all(branches)
  claim if succeeds {
    result.address == address and relays.has_connected(old relays, branches, hops, result)
  }

  claim if fails { relays.is_same_as(old relays) }

  var first: Blocked? = none, stubs_made = 0
  for attempt in attempts {
    invariant relays.is_same_as(old relays)

    choices = attempt.choices(relays, layout, address, branches) else continue
    return relays.connect_all(layout, address, branches, edit hops, choices) catch blocked {
      first = first else blocked
      stubs_made += blocked.stubs_made

      // If no other call had taken a slot, this one has no route, however they're chosen.
      if stubs_made == 0 { break }
      continue
    }
  }

  fail Blocked { ..first else panic("the nearest slots are always tried"), stubs_made }
}
