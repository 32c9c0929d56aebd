// The words and lemmas behind the claims in stubs.stet and routing.stet.
part of stubs

// Counts the stubs that jump straight to the one in a row.
spec fn Stubs.feeders(self, row: Int) -> Int { jumps_to(@nexts, stub_hop(row)) }

spec fn jumps_to(nexts: SpecMap<Int, Hop>, hop: Hop) -> Int {
  opaque

  claim result >= 0

  nexts.entry_list().count(entry => entry.value == hop)
}

proof fn counts_new_entry(nexts: SpecMap<Int, Hop>, row: Int, next: Hop) {
  require is_int(row), is_int(next), not nexts.has(row)
  claim every hop in -(1 << 65)..1 << 65 {
    jumps_to(nexts.with_entry(row, next), hop) == jumps_to(nexts, hop) + Int(hop == next)
  }
}

proof fn counts_every_entry(nexts: SpecMap<Int, Hop>) {
  claim every _, next in nexts { jumps_to(nexts, next) > 0 }
}

proof fn counts_lost_entry(nexts: SpecMap<Int, Hop>, row: Int) {
  require nexts.has(row)
  claim every hop in -(1 << 65)..1 << 65 {
    jumps_to(nexts.without(row), hop) == jumps_to(nexts, hop) - Int(hop == nexts[row])
  }
}

spec fn Way.first_hop(self) -> Int { @stubs.first() else @target }

// Whether a live stub's way is its own address and then the way from its next hop, where it jumps.
spec fn Stubs.has_true_way(self, row: Int) -> Bool {
  stub = @live.stub(row)
  way = @ways.get(row) else return false
  if way.stubs.first() != stub.address { return false }
  onward = Way { ..way, stubs: way.stubs[1..] }
  way.target_row == stub.target
    and @leads(stub.next, onward)
    and @jumps.get(stub.address) == onward.first_hop()
}

// The way that a call takes if its jump lands on a hop.
spec fn Stubs.way_for(self, hop: Hop, branch: Branch) -> Way {
  @way(hop) else Way { target_row: branch.target_row, target: branch.target }
}

spec fn Stubs.serves(self, hop: Hop, branch: Branch) -> Bool {
  way = @way_for(hop, branch)
  @leads(hop, way) and way.target_row == branch.target_row and way.target == branch.target
}

// Whether one call that landed on `from` now lands on `to`. A block's calls aren't counted here.
spec fn Stubs.moves_call(self, before: Stubs, from: Hop, to: Hop) -> Bool {
  every hop: Hop {
    not is_stub_hop(hop)
      or @calls_via(hop) == before.calls_via(hop) - Int(hop == from) + Int(hop == to)
  }
}

spec fn with_way(ways: [Way], row: Int, way: Way) -> [Way] {
  range_list(0, max(ways.size, row + 1))
    .map(at => if at == row { way } else { ways.get(at) else Way {} })
}

proof fn slots_differ(layout: Layout, address: Int) {
  claim every slot: Int {
    if layout.has_slot(slot) and layout.start_of(slot) == address {
      slot == layout.count_before(address)
    }
  } by {
    machine.slot_is_in_place(layout, slot)
  }
}

// Whether any new stubs serve a call's target.
spec fn Stubs.adds_only_for(self, before: Stubs, branch: Branch) -> Bool {
  every hop: Hop {
    if before.way(hop) is none and @way(hop) is some(way) {
      way.target_row == branch.target_row and way.target == branch.target
    }
  }
}

pub proof fn jumps_are_sound(stubs: Stubs) {
  claim every from, to in stubs.jumps {
    stubs.layout.machine.is_slot(from) and stubs.layout.machine.stub_reaches(from, to)
  } by {
    machine.slot_is_in_place(stubs.layout, stubs.layout.count_before(from))
  }
}

pub proof fn way_is_written(stubs: Stubs, hop: Hop, way: Way) {
  require stubs.leads(hop, way)
  decreases way.stubs.size
  claim is_written(stubs.jumps, way.stubs, way.target)

  if is_stub_hop(hop) {
    prove stubs.has_true_way(hop_row(hop))
    way_is_written(stubs, stubs.live.stub(hop_row(hop)).next, Way { ..way, stubs: way.stubs[1..] })
  }
}

// Every stub has a user, so going back from user to user ends at a call. This is where it lands.
pub spec fn Stubs.call_through(self, hop: Hop) -> Hop {
  require @way(hop) is not none
  decreases @ways.sum(way => way.stubs.size) - (@way(hop)?.stubs.size else 0)
  claim @calls_via(result) > 0 and 0 <= result < 1 << 57
  claim @way(hop) is some(short)
    and @way(result) is some(long)
    and long.target_row == short.target_row
    and long.target == short.target
    and every stub in short.stubs { long.stubs.has(stub) }

  feeder = @nexts.entry_list().first_where(entry => entry.value == hop) else return hop
  @call_through(stub_hop(feeder.key))
}

// Returns where a call lands that goes through the stub at an address.
pub spec fn Stubs.call_at(self, address: Int) -> Hop {
  opaque

  require @jumps.has(address)
  claim @calls_via(result) > 0 and 0 <= result < 1 << 57
  claim @way(result) is some(way) and way.stubs.has(address)

  @call_through(stub_hop(@rows[address]))
}

proof fn keeps_used_stubs(before: Stubs, after: Stubs, both: Stubs) {
  require both.includes(before), both.includes(after), after.has_more_calls(before, [])
  claim every from, to in before.jumps { after.jumps.get(from) == to } by {
    hop = before.call_at(from)
    if before.way(hop) is some(way) { way_is_written(after, hop, way) }
  }
}

proof fn same_calls_keep_same_stubs(before: Stubs, after: Stubs, both: Stubs) {
  require both.includes(before), both.includes(after), after.has_more_calls(before, [])
  claim after.jumps == before.jumps, after.includes(before), before.includes(after)

  keeps_used_stubs(after, before, both)
  keeps_ways(before, after, both)
  keeps_ways(after, before, both)
}

proof fn keeps_ways(before: Stubs, after: Stubs, both: Stubs) {
  require both.includes(before),
    both.includes(after),
    every from, _ in before.jumps { after.jumps.has(from) }
  claim every hop: Hop { before.way(hop) is none or after.way(hop) == before.way(hop) } by {
    if before.way(hop) is some(way) {
      prove before.has_true_way(hop_row(hop)) and both.has_true_way(hop_row(hop))
      address = way.stubs[0]
      prove before.jumps.has(address)
      row = after.rows[address]
      prove after.has_true_way(row) and after.way(stub_hop(row)) is not none
      prove both.way(stub_hop(row)) == after.way(stub_hop(row)) and both.has_true_way(row)
      prove row == hop_row(hop)
    }
  }
}
