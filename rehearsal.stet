// Rules out an address for a block with many long chains, without making any of their stubs.
import ./attempts { Attempt }
import ./choices { SlotChoice }
import ./machine { Branch, Layout }
import ./slots { Slots }
import ./span { Span }
import ./stubs { Stubs }

// A copy of the free slots, in which the start of each of a block's chains can be tried.
pub type Rehearsal { slots: Slots }

// A rehearsal follows chains for this many times a stub's reach.
const rehearsed_hops = 16

pub fn Rehearsal.new(relays: Stubs) -> Rehearsal { Rehearsal { slots: relays.slots } }

// Whether each of these attempts is sure to get stuck near the block.
pub fn Rehearsal.always_sticks(
  edit self,
  relays: Stubs,
  layout: Layout,
  block: Size,
  branches: [Branch],
  attempts: [Attempt],
) -> Bool {
  for attempt in attempts {
    choices = attempt.choices(relays, layout, block, branches) else continue
    if not @sticks(relays, layout, block, branches, choices) { return false }
  }

  true
}

// Takes the slots that `connect_all` would, as far as that can be known without following any chain
// to its end, and then gives them back. Returns true if a call gets stuck.
fn Rehearsal.sticks(
  edit self,
  relays: Stubs,
  layout: Layout,
  block: Size,
  branches: [Branch],
  choices: [SlotChoice],
) -> Bool {
  (short_reach, stub_reach) = (layout.machine.short_reach, layout.stub_reach())
  var made = Map<Int, List<Int>>(), is_stuck = false
  var known = Span {
    low: block - short_reach.back - rehearsed_hops * stub_reach.back,
    high: block + short_reach.forward + rehearsed_hops * stub_reach.forward,
  }

  for call, branch in branches {
    Branch { sites, target, target_row } = branch
    var from = block + sites.first, window = sites.destinations(short_reach, block)
    if is_stuck or not known.contains(window) { break }

    var choice = choices.get(call) else :nearest
    edit own = made.get_or_insert(target_row, [])
    while not window.has(target)
        and not own.any(stub => window.has(stub))
        and not relays.has_stub(target_row, window) {
      best = choice.best_slot(layout, @slots, window.intersection(known), from, target)

      // This is the only slot in the known span that the rest of the chain might take.
      if not known.contains(window) {
        if best is some(slot) {
          known = if target > from { known.up_to(slot - 1) } else { known.after(slot) }
        }

        break
      }

      is_stuck = best is none
      from = best else break
      @slots.occupy(layout.slots_before(from))
      own.push(from)
      (window, choice) = (layout.onward_from(from, target), choice.onward())
    }
  }

  for _, stubs in made {
    for stub in stubs { @slots.release(layout.slots_before(stub)) }
  }

  is_stuck
}
