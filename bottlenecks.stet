// Rules out addresses for a block with many long chains, without making any of their stubs.
part of stubs

// Estimates how many stubs there would be in the chains of a block at this address.
pub fn chain_lengths(layout: Layout, block: Size, branches: [Branch]) -> i128 {
  if layout.stubs_reach_anywhere() { return 0 }

  // A chain has about one stub in an island at most, however short their reach.
  spacing = max(layout.machine.island_spacing, 1)
  up = max(layout.stub_reach().forward, spacing)
  down = max(layout.stub_reach().back, spacing)
  var total: i128 = 0
  for branch in branches {
    length = if branch.target > block {
      (branch.target - block) / up
    } else {
      (block - branch.target) / down
    }

    total += length
  }

  total
}

// A copy of the free slots, in which the start of each of a block's chains can be tried.
pub type Rehearsal { slots: Slots }

// A rehearsal follows chains for this many times a stub's reach.
const rehearsed_hops = 16

pub fn Stubs.rehearsal(self) -> Rehearsal { Rehearsal { slots: @slots } }

// Whether each of `connect_somehow`'s attempts is sure to get stuck near the block.
pub fn Rehearsal.always_sticks(
  edit self,
  relays: Stubs,
  layout: Layout,
  block: Size,
  branches: [Branch],
) -> Bool {
  furthest = List.filled(branches.size, SlotChoice.furthest)
  if not @sticks(relays, layout, block, branches, furthest) { return false }
  if not @sticks(relays, layout, block, branches, []) { return false }
  shares = share_out(relays, layout, block, branches) else return true
  @sticks(relays, layout, block, branches, shares)
}

// Takes the slots that `connect_all` would, as far as that can be known without following any chain
// to its end, and then gives them back. Returns true if a call gets stuck.
fn Rehearsal.sticks(
  edit self,
  relays: Stubs,
  layout: Layout,
  block: Size,
  branches: [Branch],
  choices: [SlotChoice],
) -> Bool {
  (short_reach, stub_reach) = (layout.machine.short_reach, layout.stub_reach())
  var made = Map<Int, List<Int>>(), is_stuck = false
  var known = Span {
    low: block - short_reach.back - rehearsed_hops * stub_reach.back,
    high: block + short_reach.forward + rehearsed_hops * stub_reach.forward,
  }

  for call, branch in branches {
    Branch { sites, target, target_row } = branch
    var from = block + sites.first, window = sites.destinations(short_reach, block)
    if is_stuck or not known.contains(window) { break }

    var choice = choices.get(call) else :nearest
    edit own = made.get_or_insert(target_row, [])
    while not window.has(target)
        and not own.any(stub => window.has(stub))
        and relays.live.first_in(target_row, window) is none {
      best = choice.best_slot(layout, @slots, window.intersection(known), from, target)

      // This is the only slot in the known span that the rest of the chain might take.
      if not known.contains(window) {
        if best is some(slot) {
          known = if target > from { known.up_to(slot - 1) } else { known.after(slot) }
        }

        break
      }

      is_stuck = best is none
      from = best else break
      @slots.occupy(layout.slots_before(from))
      own.push(from)
      (window, choice) = (layout.onward_from(from, target), choice.onward())
    }
  }

  for _, stubs in made {
    for stub in stubs { @slots.release(layout.slots_before(stub)) }
  }

  is_stuck
}

// Returns the addresses from which a block's chains needn't cross a bottleneck. That's a stretch as
// long as a stub's reach, with fewer free slots than there are targets that would each need one.
pub fn Stubs.past_bottlenecks(self, layout: Layout, branches: [Branch]) -> Span {
  // A chain only needs slots until it meets a stub that already leads to its target.
  var lowest = Map<Int, Int>(), highest = Map<Int, Int>()
  for branch in branches {
    Branch { target, target_row, .. } = branch
    below = @live.first_in(target_row, layout.region().up_to(target))
    above = @live.last_in(target_row, layout.region().after(target))
    lowest[target_row] = if below is some(stub) { @live.address(stub) } else { target }
    highest[target_row] = if above is some(stub) { @live.address(stub) } else { target }
  }

  upward = @last_bottleneck(layout, lowest.values(), 1) else return layout.region()
  downward = @last_bottleneck(layout, highest.values(), -1) else return layout.region()
  short_reach = layout.machine.short_reach
  var passable = Span { low: Int.max_value(), high: Int.min_value() }
  for branch in branches {
    passable.low = min(passable.low, branch.sites.origins(short_reach, upward).low)
    passable.high = max(passable.high, branch.sites.origins(short_reach, downward).high)
  }

  passable
}

// Returns the address just past the last bottleneck for chains to these goals, if there are any. A
// position here is an address times `direction`, so that the chains always go up.
//
// It works back from the furthest goal. The slots that serve one stretch serve every stretch that
// has them all, so it goes straight to the next that doesn't, or to the next goal.
fn Stubs.last_bottleneck(self, layout: Layout, goals: [Int], direction: Int) -> Int? {
  reach = if direction > 0 { layout.stub_reach().forward } else { layout.stub_reach().back }
  var nearer = goals.map(goal => direction * goal).sorted(), chains = 0
  var past = try nearer.last()
  loop {
    while nearer.last() is some(goal) and goal >= past {
      _ = nearer.pop()
      chains += 1
    }

    (start, end) = (direction * (past - reach), direction * (past - 1))
    slot = if direction > 0 {
      @slots.nth_free(layout.slots_in(Span { low: start, high: end }), chains)
    } else {
      @slots.nth_last_free(layout.slots_in(Span { low: end, high: start }), chains)
    }

    last_needed = direction * layout.slot_address(slot else return direction * past)
    past = max(last_needed, nearer.last() else last_needed)
  }
}
