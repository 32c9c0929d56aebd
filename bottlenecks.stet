// Rules out addresses for a block with many long chains, without making any of their stubs.
part of stubs

// Estimates how many stubs there would be in the chains of a block at this address.
pub fn chain_lengths(layout: Layout, block: Size, branches: [Branch]) -> i128 {
  if layout.stubs_reach_anywhere() { return 0 }

  // A chain has about one stub in an island at most, however short their reach.
  spacing = max(layout.machine.island_spacing, 1)
  up = max(layout.stub_reach().forward, spacing)
  down = max(layout.stub_reach().back, spacing)
  var total: i128 = 0
  for branch in branches {
    length = if branch.target > block {
      (branch.target - block) / up
    } else {
      (block - branch.target) / down
    }

    total += length
  }

  total
}

// Whether a block at this address has too few slots in reach, however its calls share them.
pub fn Stubs.lacks_first_slots(self, layout: Layout, block: Size, branches: [Branch]) -> Bool {
  unshared = @without_sharers(layout, @needs(layout, block, branches))
  @share_by_urgency(layout, unshared, branches.size) is none
}

// Returns the addresses from which a block's chains needn't cross a bottleneck. That's a stretch as
// long as a stub's reach, with fewer free slots than there are targets that would each need one.
pub fn Stubs.past_bottlenecks(self, layout: Layout, branches: [Branch]) -> Span {
  // A chain only needs slots until it meets a stub that already leads to its target.
  var lowest = Map<Int, Int>(), highest = Map<Int, Int>()
  for branch in branches {
    Branch { target, target_row, .. } = branch
    below = @live.first_in(target_row, layout.region().up_to(target))
    above = @live.last_in(target_row, layout.region().after(target))
    lowest[target_row] = if below is some(stub) { @live.address(stub) } else { target }
    highest[target_row] = if above is some(stub) { @live.address(stub) } else { target }
  }

  upward = @last_bottleneck(layout, lowest.values(), 1) else return layout.region()
  downward = @last_bottleneck(layout, highest.values(), -1) else return layout.region()
  short_reach = layout.machine.short_reach
  var passable = Span { low: Int.max_value(), high: Int.min_value() }
  for branch in branches {
    passable.low = min(passable.low, branch.sites.origins(short_reach, upward).low)
    passable.high = max(passable.high, branch.sites.origins(short_reach, downward).high)
  }

  passable
}

// Returns the address just past the last bottleneck for chains to these goals, if there are any. A
// position here is an address times `direction`, so that the chains always go up.
//
// It works back from the furthest goal. The slots that serve one stretch serve every stretch that
// has them all, so it goes straight to the next that doesn't, or to the next goal.
fn Stubs.last_bottleneck(self, layout: Layout, goals: [Int], direction: Int) -> Int? {
  reach = if direction > 0 { layout.stub_reach().forward } else { layout.stub_reach().back }
  var nearer = goals.map(goal => direction * goal).sorted(), chains = 0
  var past = try nearer.last()
  loop {
    while nearer.last() is some(goal) and goal >= past {
      _ = nearer.pop()
      chains += 1
    }

    (start, end) = (direction * (past - reach), direction * (past - 1))
    slot = if direction > 0 {
      @slots.nth_free(layout.slots_in(Span { low: start, high: end }), chains)
    } else {
      @slots.nth_last_free(layout.slots_in(Span { low: end, high: start }), chains)
    }

    last_needed = direction * layout.slot_address(slot else return direction * past)
    past = max(last_needed, nearer.last() else last_needed)
  }
}
