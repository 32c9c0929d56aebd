// Keeps the stubs in the islands, and counts their users. Each stub serves one target, and jumps to
// it or to another of its stubs that's nearer. So a target's stubs form a tree, with no cycles. A
// target outlives its stubs, since each is on the route of some call to it.
part routing, proofs/stubs

import ./choices { SlotChoice }
import ./hops {
  Hop, block_hop, hop_row, hop_to_block, hop_to_stub, is_stub_hop, is_to_stub, row_at, stub_hop,
}
import ./jumps { Jump, Jumps, adds_jumps, is_written, removes_jumps }
import ./machine { Branch, Layout, covers_from_all, is_numbered }
import ./proofs/terms { are_distinct, is_int }
import ./slots { Slots }
import ./span { Span }
import ./tries { Stub, Tries }

// The way that a call takes: through the stubs at these addresses in turn, and then to its target.
pub data Route { stubs: List<Size> = [], target: Size }

// Returns the address that the block's own jump has to go to.
pub fn Route.first_hop(self) -> Size { @stubs.first() else @target }

pub type Stubs {
  pub readonly slots: Slots,
  live: Tries,
  pub readonly layout: ProofOnly<Layout>,
  // Where the stub at each address jumps, as a translator would have written it.
  pub readonly jumps: ProofOnly<Jumps> = proof_only(SpecMap<Int, Int>()),
  // The row of the stub at each address, and for each such row, its next hop and its whole way.
  rows: ProofOnly<SpecMap<Int, Int>> = proof_only(SpecMap<Int, Int>()),
  nexts: ProofOnly<SpecMap<Int, Hop>> = proof_only(SpecMap<Int, Hop>()),
  ways: ProofOnly<List<Way>> = proof_only([]),
}
  // A slot is free exactly when it has no stub.
  claim every slot: Int {
    @slots.is_free(slot) == (@layout.has_slot(slot) and not @jumps.has(@layout.start_of(slot)))
  }
  claim every from, to in @jumps {
    is_numbered(@layout, from) and @layout.machine.stub_reaches(from, to)
  }
  claim every from, _ in @jumps {
    @rows.get(from) is some(row) and @live.stub(row).is_live() and @live.stub(row).address == from
  }
  claim @jumps.size() == @live.count
  claim every row: Int { @nexts.has(row) == @live.stub(row).is_live() }
  claim every row, next in @nexts {
    stub = @live.stub(row)
    stub.next == next and stub.users > 0 and @rows.get(stub.address) == row and row < @ways.size
  }
  claim every row, _ in @nexts { @has_true_way(row) }
  // A stub's count of users takes in every stub that jumps to it. The rest of its users are calls.
  claim every row: Int { @feeders(row) <= @live.stub(row).users }

// The addresses of some stubs, and the row and the address of the block that they lead to.
pub spec data Way { stubs: List<Int> = [], target_row: Int = 0, target: Int = 0 }

// The way from a live stub onward.
pub spec fn Stubs.way(self, hop: Hop) -> Way? {
  if is_stub_hop(hop) and @nexts.has(hop_row(hop)) { @ways.get(hop_row(hop)) } else { none }
}

// Whether a jump that lands on a hop goes on by this way.
pub spec fn Stubs.leads(self, hop: Hop, way: Way) -> Bool {
  if is_stub_hop(hop) {
    @way(hop) == way
  } else {
    hop == block_hop(way.target_row) >= 0 and way.stubs.is_empty()
  }
}

pub spec fn way_of(route: Route, target_row: Int) -> Way {
  Way { stubs: route.stubs, target_row, target: route.target }
}

// Counts the calls whose own jumps land on a stub.
pub spec fn Stubs.calls_via(self, hop: Hop) -> Int {
  claim result >= 0, result == 0 or @way(hop) is not none

  if is_stub_hop(hop) { @live.stub(hop_row(hop)).users - @feeders(hop_row(hop)) } else { 0 }
}

// Whether every stub of `fewer` is here too, and leads the same way.
pub spec fn Stubs.includes(self, fewer: Stubs) -> Bool {
  identical(@layout, fewer.layout)
    and (every hop: Hop { fewer.way(hop) is none or @way(hop) == fewer.way(hop) })
    and every from, to in fewer.jumps { @jumps.get(from) == to }
}

// Whether it has the same stubs and calls, though its spare rows may be in another order.
pub spec fn Stubs.is_same_as(self, other: Stubs) -> Bool {
  @includes(other)
    and other.includes(self)
    and @jumps == other.jumps
    and @count() == other.count()
    and @has_more_calls(other, [])
}

// Whether the calls are those of `fewer`, and one more for each of these hops.
pub spec fn Stubs.has_more_calls(self, fewer: Stubs, hops: [Hop]) -> Bool {
  every hop: Hop {
    not is_stub_hop(hop) or @calls_via(hop) == fewer.calls_via(hop) + hops.count_of(hop)
  }
}

pub fn Stubs.new(layout: Layout) -> Stubs {
  claim identical(result.layout, layout), result.jumps.is_empty()
  claim every hop: Hop { result.calls_via(hop) == 0 }

  Stubs {
    slots: Slots.new(layout.slot_count()),
    live: Tries.new(layout.region()),
    layout: proof_only(layout),
  }
}

pub fn Stubs.count(self) -> Size {
  claim result == @jumps.size()

  @live.count
}

// These return the address of the first or the last free slot in a span.
pub fn Stubs.first_free(self, layout: Layout, span: Span) -> Int? {
  layout.slot_address(try @slots.first_free(layout.slots_in(span)))
}

pub fn Stubs.last_free(self, layout: Layout, span: Span) -> Int? {
  layout.slot_address(try @slots.last_free(layout.slots_in(span)))
}

// These return the address of the first or the last of a target's stubs in a span.
pub inline fn Stubs.first_stub(self, target_row: Size, span: Span) -> Int? {
  @live.address(try @live.first_in(target_row, span))
}

pub inline fn Stubs.last_stub(self, target_row: Size, span: Span) -> Int? {
  @live.address(try @live.last_in(target_row, span))
}

pub inline fn Stubs.has_stub(self, target_row: Size, span: Span) -> Bool {
  @live.first_in(target_row, span) is not none
}

pub inline fn Stubs.prefetch_target(self, row: Size) { @live.prefetch_root(row) }

pub inline fn Stubs.prefetch_hop(self, hop: Hop) { @live.prefetch_stub(row_at(hop)) }

// Adds the stubs that a call goes through to `path`, from where its jump lands.
pub inline fn Stubs.follow(self, first: Hop, edit path: List<Size>) {
  spec onward = @way(first)?.stubs else []

  proved require first >= 0 and (not is_to_stub(first) or @way(first) is not none)
  claim path == old path + onward

  var hop = first
  while is_to_stub(hop) {
    invariant hop >= 0 and (not is_to_stub(hop) or @way(hop) is not none)
    invariant path + (@way(hop)?.stubs else []) == old path + onward

    prove @has_true_way(hop_row(hop))
    path.push(@live.address(row_at(hop)))
    hop = @live.next(row_at(hop))
  }
}

// Returns the row of the block that a call leads to, from where its jump lands.
pub inline fn Stubs.target_row(self, first: Hop) -> Size {
  spec row = @way(first)?.target_row else hop_row(first)

  proved require first >= 0 and (not is_to_stub(first) or @way(first) is not none)
  claim result == row

  var last = first
  while is_to_stub(last) {
    invariant if is_to_stub(last) { @way(last)?.target_row == row } else { hop_row(last) == row }

    last = @live.next(row_at(last))
  }

  row_at(last)
}

// Undoes `connect`, and adds the addresses of the stubs that lost their last user to `freed`.
// Returns the row of the call's target.
pub inline fn Stubs.disconnect(
  edit self,
  layout: Layout,
  first: Hop,
  edit freed: List<Size>,
) -> ignorable Size {
  proved require identical(layout, @layout)
    and first >= 0
    and (not is_to_stub(first) or @calls_via(first) > 0)
  claim result == ((old self).way(first)?.target_row else hop_row(first))
  claim (old self).includes(self)
  claim every hop: Hop {
    not is_stub_hop(hop) or @calls_via(hop) == (old self).calls_via(hop) - Int(hop == first)
  }

  claim removes_jumps(old @jumps, old freed, @jumps, freed)

  target_row = @target_row(first)
  var hop = first
  while is_to_stub(hop) and @live.users(row_at(hop)) == 1 {
    invariant (old self).includes(self), @moves_call(old self, first, hop)
    invariant removes_jumps(old @jumps, old freed, @jumps, freed)

    freed.push(@live.address(row_at(hop)))
    hop = @take_from_front(layout, hop, target_row)
  }

  if is_to_stub(hop) { @add_calls(hop, -1) }
  target_row
}

fn Stubs.disconnect_all(edit self, layout: Layout, hops: [Hop]) {
  proved require identical(layout, @layout)
  proved require every hop: Hop {
    not is_stub_hop(hop) or @calls_via(hop) >= hops.count_of(hop)
  }

  proved require every hop in hops { hop >= 0 }
  claim (old self).includes(self), (old self).has_more_calls(self, hops)

  var freed = List<Size>()
  for done, hop in hops {
    invariant (old self).includes(self), (old self).has_more_calls(self, hops[..done])

    @disconnect(layout, hop, edit freed)
  }
}

inline fn Stubs.add_calls(edit self, hop: Hop, change: Int) {
  proved require @way(hop) is not none and @calls_via(hop) + change >= 0
  proved require @live.stub(hop_row(hop)).users + change > 0
  claim @includes(old self), (old self).includes(self), identical(@jumps, old @jumps)
  claim every other: Hop {
    @calls_via(other) == (old self).calls_via(other) + if other == hop { change } else { 0 }
  }

  @live.add_users(row_at(hop), change)
}

// Makes a stub that jumps to a hop, and has a call that landed there land on the stub instead.
fn Stubs.put_in_front(edit self, layout: Layout, address: Size, branch: Branch, hop: Hop) -> Hop {
  spec onward = (old self).way_for(hop, branch)

  proved require identical(layout, @layout)
    and is_numbered(layout, address)
    and not @jumps.has(address)
  proved require @serves(hop, branch) and (not is_to_stub(hop) or @calls_via(hop) > 0)
  proved require layout.machine.stub_reaches(address, onward.first_hop())
  claim @includes(old self), identical(@jumps, (old @jumps).with_entry(address, onward.first_hop()))
  claim (old self).way(result) is none,
    @way(result) == Way { ..onward, stubs: [address] + onward.stubs }
  claim every other: Hop { other == result or @way(other) == (old self).way(other) }
  claim @moves_call(old self, hop, result)

  prove every row: Int {
    @feeders(row) + Int(stub_hop(row) == hop) <= @live.stub(row).users
  }

  @slots.occupy(layout.slots_before(address))
  stub = @live.add(branch.target_row, address, hop)
  @jumps = proof_only(@jumps.with_entry(address, onward.first_hop()))
  @rows = proof_only(@rows.with_entry(address, stub))
  @nexts = proof_only(@nexts.with_entry(stub, hop))
  @ways = proof_only(with_way(@ways, stub, Way { ..onward, stubs: [address] + onward.stubs }))
  proof slots_differ(layout, address)
  proof counts_new_entry(old @nexts, stub, hop)
  prove (old self).feeders(stub) == 0 and hop != stub_hop(stub)
  prove every row: Int {
    @feeders(row) == (old self).feeders(row) + Int(stub_hop(row) == hop)
  }

  prove every row: Int {
    @live.stub(row).users == (old @live).stub(row).users + Int(row == stub)
  }

  hop_to_stub(stub)
}

// Frees a stub whose only user is a call, and has the call land on the stub's next hop instead.
fn Stubs.take_from_front(edit self, layout: Layout, hop: Hop, target_row: Int) -> Hop {
  spec was = (old self).live.stub(hop_row(hop))

  proved require identical(layout, @layout) and @calls_via(hop) > 0 and was.users == 1
  claim (old self).includes(self), identical(@jumps, (old @jumps).without(was.address))
  claim result == was.next, @moves_call(old self, hop, result)

  proof counts_every_entry(@nexts)
  prove every _, other in @nexts { other != hop }
  stub = row_at(hop)
  address = @live.address(stub)
  next = @live.next(stub)
  @live.remove(target_row, stub)
  @slots.release(layout.slots_before(address))
  @jumps = proof_only(@jumps.without(address))
  @rows = proof_only(@rows.without(address))
  @nexts = proof_only(@nexts.without(stub))
  proof slots_differ(layout, address)
  proof counts_lost_entry(old @nexts, stub)
  prove every row, _ in @nexts { @has_true_way(row) } by {
    prove (old self).has_true_way(row) and (old @nexts).get(row) == @live.stub(row).next
    prove @live.stub(row).address != address and @live.stub(row).next != hop
  }

  next
}
