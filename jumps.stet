// A stub as a translator writes it, and the words in which claims say how the written stubs change.

// The stub at `from` is a jump to `to`.
pub data Jump { from: Size, to: Size }

// Where the stub at each address jumps.
pub type Jumps = SpecMap<Int, Int>

// Whether each of a way's stubs has been written, as a jump to the next or else to the target.
pub spec fn is_written(jumps: Jumps, stubs: [Int], target: Int) -> Bool {
  every index, stub in stubs { jumps.get(stub) == (stubs.get(index + 1) else target) }
}

// Whether the stubs are those that there were, and these new ones at other addresses.
pub spec fn adds_jumps(before: Jumps, added: [Jump], after: Jumps) -> Bool {
  after.size() == before.size() + added.size
    and is_part_of(before, after)
    and are_the_new_jumps(before, added, after)
}

// Whether the stubs are those that there were, less these.
pub spec fn loses_jumps(before: Jumps, lost: [Int], after: Jumps) -> Bool {
  is_part_of(after, before) and are_the_lost_jumps(before, lost, after)
}

// Whether the stubs are those that there were, with these added where there was none, and less
// these.
pub spec fn swaps_jumps(before: Jumps, added: [Jump], lost: [Int], after: Jumps) -> Bool {
  are_the_new_jumps(before, added, after) and are_the_lost_jumps(before, lost, after)
}

// Whether the addresses that were added to a list are exactly those of the stubs that went.
pub spec fn removes_jumps(before: Jumps, listed: [Int], after: Jumps, freed: [Int]) -> Bool {
  every from: Int {
    freed.count_of(from) + Int(after.has(from)) == listed.count_of(from) + Int(before.has(from))
  }
}

spec fn is_part_of(fewer: Jumps, more: Jumps) -> Bool {
  every from, to in fewer { more.get(from) == to }
}

// Whether these have been written where there was no stub, and any other stub is as it was.
spec fn are_the_new_jumps(before: Jumps, added: [Jump], after: Jumps) -> Bool {
  (every jump in added {
    not before.has(jump.from) and after.get(jump.from) == jump.to
  })
    and every from, to in after {
      before.get(from) == to or any jump in added { jump.from == from }
    }
}

// Whether these are the addresses of the stubs that went, once each.
spec fn are_the_lost_jumps(before: Jumps, lost: [Int], after: Jumps) -> Bool {
  every from: Int {
    lost.count_of(from) == Int(before.has(from) and not after.has(from))
  }
}
