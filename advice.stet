// Tells a search which addresses it needn't try, from where the stubs and the free slots are.
import ./machine { Branch, Layout, stub_sites }
import ./span { Span }
import ./stubs { Blocked, Stubs }

// All that a search learns from an address that had no room for a block's stubs.
pub data Setback {
  // No address outside this span has room.
  passable: Span,
  outlook: Outlook,
  // What the try cost.
  calls: Size,
  stubs_made: Size = 0,
}

// Two spans around such an address. Those that are hopeless are sure to have no room either. Those
// that are unpromising only bring no new slot or stub into reach.
pub data Outlook { hopeless: Span, unpromising: Span }

// The setback of a block whose calls were blocked at this address.
pub fn Setback.new(
  relays: Stubs,
  layout: Layout,
  block: Size,
  branches: [Branch],
  blocked: Blocked,
) -> Setback {
  proved require identical(layout, relays.layout)

  Setback {
    passable: past_dead_end(relays, layout, block, blocked.branch),
    outlook: outlook(relays, layout, block, blocked.branch, branches),
    calls: branches.size,
    stubs_made: blocked.stubs_made,
  }
}

// A setback that says nothing about any other address.
pub fn Setback.only_at(layout: Layout, block: Size, calls: Size) -> Setback {
  here = Span { low: block, high: block }
  Setback {
    passable: layout.region(),
    outlook: Outlook { hopeless: here, unpromising: here },
    calls,
  }
}

// Says what a call that's stuck means for the addresses around its block's. If it only lost its
// slots to the other calls, then a new one for any of them may be enough, and so may another way of
// sharing them out.
fn outlook(
  relays: Stubs,
  layout: Layout,
  block: Size,
  stuck: Branch,
  branches: [Branch],
) -> Outlook {
  short_reach = layout.machine.short_reach
  var unpromising = nothing_new_around(relays, layout, block, stuck)
  if relays.first_free(layout, stuck.sites.destinations(short_reach, block)) is none {
    direct = stuck.sites.origins(short_reach, stuck.target)
    hopeless = if block < direct.low {
      unpromising.up_to(direct.low - 1)
    } else {
      unpromising.after(direct.high)
    }

    return Outlook { hopeless, unpromising }
  }

  for branch in branches {
    if branch.sites.destinations(short_reach, block).has(branch.target) { continue }
    unpromising = unpromising.intersection(nothing_new_around(relays, layout, block, branch))
  }

  Outlook { hopeless: Span { low: block, high: block }, unpromising }
}

// Returns the addresses around a block's from which a call would have no free slot or stub in reach
// that it doesn't have there.
fn nothing_new_around(relays: Stubs, layout: Layout, block: Size, branch: Branch) -> Span {
  window = branch.sites.destinations(layout.machine.short_reach, block)
  below = layout.region().up_to(window.low - 1)
  above = layout.region().after(window.high)
  var around = layout.region()
  stub_below = relays.last_stub(branch.target_row, below)
  for usable in [relays.last_free(layout, below), stub_below] {
    if usable is some(slot) { around = around.after(block - (window.low - slot)) }
  }

  stub_above = relays.first_stub(branch.target_row, above)
  for usable in [relays.first_free(layout, above), stub_above] {
    if usable is some(slot) { around = around.up_to(block + (slot - window.high) - 1) }
  }

  around
}

// If a call's chain runs into full islands that no stub can jump over, returns the addresses from
// which the block's own jump would land beyond them. Otherwise it returns the whole region.
fn past_dead_end(relays: Stubs, layout: Layout, block: Size, branch: Branch) -> Span {
  proved require identical(layout, relays.layout)

  last = relays.dead_end(layout, block, branch) else return layout.region()
  full = stub_sites.destinations(layout.stub_reach(), last)
  short_reach = layout.machine.short_reach
  if branch.target > last {
    Span { ..layout.region(), low: branch.sites.origins(short_reach, full.high + 1).low }
  } else {
    Span { ..layout.region(), high: branch.sites.origins(short_reach, full.low - 1).high }
  }
}

// Estimates how many stubs there would be in the chains of a block at this address.
pub fn chain_lengths(layout: Layout, block: Size, branches: [Branch]) -> i128 {
  if layout.stubs_reach_anywhere() { return 0 }

  // A chain has about one stub in an island at most, however short their reach.
  spacing = max(layout.machine.island_spacing, 1)
  up = max(layout.stub_reach().forward, spacing)
  down = max(layout.stub_reach().back, spacing)
  var total: i128 = 0
  for branch in branches {
    length = if branch.target > block {
      (branch.target - block) / up
    } else {
      (block - branch.target) / down
    }

    total += length
  }

  total
}

// Returns the addresses from which a block's chains needn't cross a bottleneck. That's a stretch as
// long as a stub's reach, with fewer free slots than there are targets that would each need one.
pub fn past_bottlenecks(relays: Stubs, layout: Layout, branches: [Branch]) -> Span {
  // A chain only needs slots until it meets a stub that already leads to its target.
  var lowest = Map<Int, Int>(), highest = Map<Int, Int>()
  for branch in branches {
    Branch { target, target_row, .. } = branch
    lowest[target_row] = relays.first_stub(target_row, layout.region().up_to(target)) else target
    highest[target_row] = relays.last_stub(target_row, layout.region().after(target)) else target
  }

  upward = last_bottleneck(relays, layout, lowest.values(), 1) else return layout.region()
  downward = last_bottleneck(relays, layout, highest.values(), -1) else return layout.region()
  short_reach = layout.machine.short_reach
  var passable = Span { low: Int.max_value(), high: Int.min_value() }
  for branch in branches {
    passable.low = min(passable.low, branch.sites.origins(short_reach, upward).low)
    passable.high = max(passable.high, branch.sites.origins(short_reach, downward).high)
  }

  passable
}

// Returns the address just past the last bottleneck for chains to these goals, if there are any. A
// position here is an address times `direction`, so that the chains always go up.
//
// It works back from the furthest goal. The slots that serve one stretch serve every stretch that
// has them all, so it goes straight to the next that doesn't, or to the next goal.
fn last_bottleneck(relays: Stubs, layout: Layout, goals: [Int], direction: Int) -> Int? {
  reach = if direction > 0 { layout.stub_reach().forward } else { layout.stub_reach().back }
  var nearer = goals.map(goal => direction * goal).sorted(), chains = 0
  var past = try nearer.last()
  loop {
    while nearer.last() is some(goal) and goal >= past {
      _ = nearer.pop()
      chains += 1
    }

    (start, end) = (direction * (past - reach), direction * (past - 1))
    slot = if direction > 0 {
      relays.slots.nth_free(layout.slots_in(Span { low: start, high: end }), chains)
    } else {
      relays.slots.nth_last_free(layout.slots_in(Span { low: end, high: start }), chains)
    }

    last_needed = direction * layout.slot_address(slot else return direction * past)
    past = max(last_needed, nearer.last() else last_needed)
  }
}
