// Shares out the free slots among a block's calls, for when taking them in turn leaves one stuck.
import ./choices { SlotChoice }
import ./machine { Branch, Layout }
import ./span { Span }
import ./stubs { Stubs }

// A call that has neither its target nor a stub in its window, which is what its jump reaches.
data Need { call: Int, target_row: Size, window: Span }

fn is_more_urgent(a: Need, b: Need) -> Bool { (a.window.high, a.call) < (b.window.high, b.call) }

// For a block with no more calls than this, every way of sharing new stubs can be tried.
const most_calls_searched = 12

// Returns where each call's first new stub should go, so that none takes a slot that another needs.
// If the calls are few and stubs reach anywhere, it only fails if there's no way.
pub fn share_out(
  relays: Stubs,
  layout: Layout,
  block: Size,
  branches: [Branch],
) -> List<SlotChoice>? {
  needs = needs_at(relays, layout, block, branches)
  if share_by_urgency(relays, layout, needs, branches.size) is some(shares) { return shares }
  if branches.size > most_calls_searched or not layout.stubs_reach_anywhere() { return none }

  // Urgency only goes wrong where calls could share, so most failures are settled without a search.
  unshared = without_sharers(relays, layout, needs)
  if unshared.size == needs.size { return none }
  _ = try share_by_urgency(relays, layout, unshared, branches.size)

  var shares = List.filled(branches.size, SlotChoice.nearest), dead_ends = Set<(Int, Int)>()
  everyone = (1 << needs.size) - 1
  if share_by_search(relays, layout, needs, everyone, 0, edit shares, edit dead_ends) {
    shares
  } else {
    none
  }
}

// Returns the needs of a block at this address, by where their windows start.
fn needs_at(relays: Stubs, layout: Layout, block: Size, branches: [Branch]) -> List<Need> {
  var needs = List<Need>()
  for call, branch in branches {
    window = branch.sites.destinations(layout.machine.short_reach, block)
    if not window.has(branch.target) and not relays.has_stub(branch.target_row, window) {
      needs.push(Need { call, target_row: branch.target_row, window })
    }
  }

  needs.sort_by(need => need.window.low)
  needs
}

// Leaves out each need that might share a new stub with an earlier one. So the rest each have to
// have a slot of their own.
fn without_sharers(relays: Stubs, layout: Layout, needs: [Need]) -> List<Need> {
  var latest_end_for = Map<Int, Int>(), kept = List<Need>()
  for need in needs {
    end = latest_end_for.get(need.target_row) else -1
    if relays.first_free(layout, need.window.up_to(end)) is not none { continue }
    latest_end_for[need.target_row] = need.window.high
    kept.push(need)
  }

  kept
}

// From the lowest up, each free slot goes to the call whose window ends first. That only fails if
// there's no way to give each call a slot of its own.
fn share_by_urgency(
  relays: Stubs,
  layout: Layout,
  needs: [Need],
  call_count: Size,
) -> List<SlotChoice>? {
  var shares = List.filled(call_count, SlotChoice.nearest), latest_for = Map<Int, Int>()
  var unused = layout.region(), waiting = Heap<Need>(), arrived = 0
  for _ in 0..needs.size {
    if waiting.is_empty() { unused = unused.after(needs[arrived].window.low - 1) }
    free = relays.first_free(layout, unused) else Int.max_value()
    while arrived < needs.size and needs[arrived].window.low <= free {
      waiting.push(needs[arrived], is_more_urgent)
      arrived += 1
    }

    need = waiting.pop(is_more_urgent) else panic("some call's window starts by the free slot")
    var slot = latest_for.get(need.target_row) else free
    if not need.window.has(slot) { slot = free }
    if not need.window.has(slot) { return none }
    latest_for[need.target_row] = slot
    shares[need.call] = :starting_at(slot)
    unused = unused.after(slot)
  }

  shares
}

// Finds slots from `lowest` up for the needs that have a bit in `waiting`. It tries the first slot
// that any of them can use for each of their targets, since leaving it free would help nobody.
// allow(may-not-terminate): each call has fewer needs waiting
fn share_by_search(
  relays: Stubs,
  layout: Layout,
  needs: [Need],
  waiting: Int,
  lowest: Int,
  edit shares: List<SlotChoice>,
  edit dead_ends: Set<(Int, Int)>,
) -> Bool {
  if waiting == 0 { return true }
  window = needs[waiting.trailing_zeros()].window
  slot = relays.first_free(layout, window.after(lowest - 1)) else return false
  if dead_ends.has((waiting, slot)) { return false }

  for chosen, need in needs {
    if waiting & (1 << chosen) == 0 or not need.window.has(slot) { continue }
    var left = waiting
    for index, other in needs {
      is_served = other.target_row == need.target_row and other.window.has(slot)
      if is_served and left & (1 << index) != 0 {
        left -= 1 << index
        shares[other.call] = :starting_at(slot)
      }
    }

    if share_by_search(relays, layout, needs, left, slot + 1, edit shares, edit dead_ends) {
      return true
    }
  }

  dead_ends.add((waiting, slot))
  false
}
