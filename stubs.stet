// The stubs in the islands, and the routes through them. Each stub serves one target, and jumps to
// it or to another of its stubs that's nearer. So a target's stubs form a tree, with no cycles.
// A target outlives its stubs, since each is on the route of some call to it.
part proofs/stubs

import ./choices { SlotChoice }
import ./hops {
  Hop, block_hop, hop_row, hop_to_block, hop_to_stub, is_stub_hop, is_to_stub, row_at, stub_hop,
}
import ./jumps { Jump, Jumps, adds_jumps, is_written, removes_jumps }
import ./machine { Branch, Layout, covers_from_all, is_numbered }
import ./proofs/terms { are_distinct, is_int }
import ./slots { Slots }
import ./span { Span }
import ./tries { Stub, Tries }

// The way that a call takes: through the stubs at these addresses in turn, and then to its target.
pub data Route { stubs: List<Size> = [], target: Size }

// Returns the address that the block's own jump has to go to.
pub fn Route.first_hop(self) -> Size { @stubs.first() else @target }

// A block's address, and the routes of its calls from there.
pub data Routing { address: Size, routes: List<Route> = [], new_stubs: List<Jump> = [] }

// The call that found no route, its position, and how many stubs were made for the calls before it.
pub data Blocked { branch: Branch, position: Size, stubs_made: Size }

pub type Stubs {
  pub readonly slots: Slots,
  live: Tries,
  pub readonly layout: ProofOnly<Layout>,
  // Where the stub at each address jumps, as a translator would have written it.
  pub readonly jumps: ProofOnly<Jumps> = proof_only(SpecMap<Int, Int>()),
  // The row of the stub at each address, and for each such row, its next hop and its whole way.
  rows: ProofOnly<SpecMap<Int, Int>> = proof_only(SpecMap<Int, Int>()),
  nexts: ProofOnly<SpecMap<Int, Hop>> = proof_only(SpecMap<Int, Hop>()),
  ways: ProofOnly<List<Way>> = proof_only([]),
}
  // A slot is free exactly when it has no stub.
  claim every slot: Int {
    @slots.is_free(slot) == (@layout.has_slot(slot) and not @jumps.has(@layout.start_of(slot)))
  }
  claim every from, to in @jumps {
    is_numbered(@layout, from) and @layout.machine.stub_reaches(from, to)
  }
  claim every from, _ in @jumps {
    @rows.get(from) is some(row) and @live.stub(row).is_live() and @live.stub(row).address == from
  }
  claim @jumps.size() == @live.count
  claim every row: Int { @nexts.has(row) == @live.stub(row).is_live() }
  claim every row, next in @nexts {
    stub = @live.stub(row)
    stub.next == next and stub.users > 0 and @rows.get(stub.address) == row and row < @ways.size
  }
  claim every row, _ in @nexts { @has_true_way(row) }
  // A stub's count of users takes in every stub that jumps to it. The rest of its users are calls.
  claim every row: Int { @feeders(row) <= @live.stub(row).users }

// The addresses of some stubs, and the row and the address of the block that they lead to.
pub spec data Way { stubs: List<Int> = [], target_row: Int = 0, target: Int = 0 }

// The way from a live stub onward.
pub spec fn Stubs.way(self, hop: Hop) -> Way? {
  if is_stub_hop(hop) and @nexts.has(hop_row(hop)) { @ways.get(hop_row(hop)) } else { none }
}

// Whether a jump that lands on a hop goes on by this way.
pub spec fn Stubs.leads(self, hop: Hop, way: Way) -> Bool {
  if is_stub_hop(hop) {
    @way(hop) == way
  } else {
    hop == block_hop(way.target_row) >= 0 and way.stubs.is_empty()
  }
}

pub spec fn way_of(route: Route, target_row: Int) -> Way {
  Way { stubs: route.stubs, target_row, target: route.target }
}

// Counts the calls whose own jumps land on a stub.
pub spec fn Stubs.calls_via(self, hop: Hop) -> Int {
  claim result >= 0, result == 0 or @way(hop) is not none

  if is_stub_hop(hop) { @live.stub(hop_row(hop)).users - @feeders(hop_row(hop)) } else { 0 }
}

// Whether every stub of `fewer` is here too, and leads the same way.
pub spec fn Stubs.includes(self, fewer: Stubs) -> Bool {
  identical(@layout, fewer.layout)
    and (every hop: Hop { fewer.way(hop) is none or @way(hop) == fewer.way(hop) })
    and every from, to in fewer.jumps { @jumps.get(from) == to }
}

// Whether any stubs that serve a call's target have its address right.
pub spec fn Stubs.agrees_with(self, branch: Branch) -> Bool {
  every hop: Hop {
    if @way(hop) is some(way) and way.target_row == branch.target_row {
      way.target == branch.target
    }
  }
}

pub spec fn Stubs.agrees_with_all(self, branches: [Branch]) -> Bool {
  every branch in branches {
    @agrees_with(branch) and every other in branches {
      other.target_row != branch.target_row or other.target == branch.target
    }
  }
}

// Whether it has the same stubs and calls, though its spare rows may be in another order.
pub spec fn Stubs.is_same_as(self, other: Stubs) -> Bool {
  @includes(other)
    and other.includes(self)
    and @jumps == other.jumps
    and @count() == other.count()
    and @has_more_calls(other, [])
}

// Whether it's as it was, but for the calls and the new stubs of one more block.
pub spec fn Stubs.has_connected(
  self,
  before: Stubs,
  branches: [Branch],
  hops: [Hop],
  routing: Routing,
) -> Bool {
  hops.size == branches.size == routing.routes.size
    and @includes(before)
    and @has_more_calls(before, hops)
    and adds_jumps(before.jumps, routing.new_stubs, @jumps)
    and every index, branch in branches {
      @routes(routing.address, branch, hops[index], routing.routes[index])
    }
}

// Whether the calls are those of `fewer`, and one more for each of these hops.
pub spec fn Stubs.has_more_calls(self, fewer: Stubs, hops: [Hop]) -> Bool {
  every hop: Hop {
    not is_stub_hop(hop) or @calls_via(hop) == fewer.calls_via(hop) + hops.count_of(hop)
  }
}

// Whether a call from a block at this address can jump to a hop, and then follows this route.
pub spec fn Stubs.routes(self, block: Int, branch: Branch, hop: Hop, route: Route) -> Bool {
  route.target == branch.target
    and (route.stubs.is_empty() or not is_direct(@layout, block, branch))
    and @leads(hop, way_of(route, branch.target_row))
    and covers_from_all(
      @layout.machine.short_reach,
      block,
      branch.sites,
      route.stubs.first() else route.target,
    )
}

pub spec fn is_direct(layout: Layout, block: Int, branch: Branch) -> Bool {
  covers_from_all(layout.machine.short_reach, block, branch.sites, branch.target)
}

pub fn Stubs.new(layout: Layout) -> Stubs {
  claim identical(result.layout, layout), result.jumps.is_empty()
  claim every hop: Hop { result.calls_via(hop) == 0 }

  Stubs {
    slots: Slots.new(layout.slot_count()),
    live: Tries.new(layout.region()),
    layout: proof_only(layout),
  }
}

pub fn Stubs.count(self) -> Size {
  claim result == @jumps.size()

  @live.count
}

// These return the address of the first or the last free slot in a span.
pub fn Stubs.first_free(self, layout: Layout, span: Span) -> Int? {
  layout.slot_address(try @slots.first_free(layout.slots_in(span)))
}

pub fn Stubs.last_free(self, layout: Layout, span: Span) -> Int? {
  layout.slot_address(try @slots.last_free(layout.slots_in(span)))
}

// These return the address of the first or the last of a target's stubs in a span.
pub inline fn Stubs.first_stub(self, target_row: Size, span: Span) -> Int? {
  @live.address(try @live.first_in(target_row, span))
}

pub inline fn Stubs.last_stub(self, target_row: Size, span: Span) -> Int? {
  @live.address(try @live.last_in(target_row, span))
}

pub inline fn Stubs.has_stub(self, target_row: Size, span: Span) -> Bool {
  @live.first_in(target_row, span) is not none
}

pub inline fn Stubs.prefetch_target(self, row: Size) { @live.prefetch_root(row) }

pub inline fn Stubs.prefetch_hop(self, hop: Hop) { @live.prefetch_stub(row_at(hop)) }

// Routes all the calls of a block at this address, or else none of them. Fills `hops` with where
// the block's own jumps land. Calls take free slots in turn, each by its own choice if there is
// one, and otherwise the nearest.
pub fn Stubs.connect_all(
  edit self,
  layout: Layout,
  address: Size,
  branches: [Branch],
  edit hops: List<Hop>,
  choices: [SlotChoice] = [],
) -> Routing fails Blocked {
  proved require identical(layout, @layout) and @agrees_with_all(branches)
  claim if succeeds {
    result.address == address and @has_connected(old self, branches, hops, result)
  }

  claim if fails { @is_same_as(old self) }

  // Direct calls need no room, and take none.
  claim if every branch in branches { is_direct(layout, address, branch) } {
    succeeds
      and identical(self, old self)
      and result.new_stubs.is_empty()
      and every route in result.routes { route.stubs.is_empty() }
  }

  var routing = Routing { address }
  routing.routes.reserve_exact(branches.size)
  hops.clear()
  for done, branch in branches {
    invariant routing.address == address and hops.size == routing.routes.size == done
    invariant @includes(old self), @has_more_calls(old self, hops)
    invariant every other in branches { @agrees_with(other) }
    invariant adds_jumps(old @jumps, routing.new_stubs, @jumps)
    invariant every index in 0..done {
      @routes(address, branches[index], hops[index], routing.routes[index])
    }

    invariant if every other in branches { is_direct(layout, address, other) } {
      identical(self, old self)
        and routing.new_stubs.is_empty()
        and every route in routing.routes { route.stubs.is_empty() }
    }

    var route = Route { target: branch.target }, hop = hop_to_block(branch.target_row)
    if not branch.sites.destinations(layout.machine.short_reach, address).has(branch.target) {
      choice = choices.get(done) else :nearest
      hop = @connect(
        layout,
        address,
        branch,
        choice,
        edit route.stubs,
        edit routing.new_stubs,
      ) else {
        spec fullest = self
        @disconnect_all(layout, hops)
        proof same_calls_keep_same_stubs(old self, self, fullest)
        fail Blocked { branch, position: done, stubs_made: routing.new_stubs.size }
      }
    }

    routing.routes.push(route)
    hops.push(hop)
  }

  routing
}

// If a call's chain would run into full islands, returns the last slot that it could get to.
pub fn Stubs.dead_end(self, layout: Layout, block: Size, branch: Branch) -> Size? {
  proved require identical(layout, @layout)

  var path = List<Size>()
  if @plan(layout, block, branch, :nearest, edit path) is none { path.last() } else { none }
}

// Routes a call from a block at this address, and returns where the block's own jump lands. It puts
// the route's stubs in `path`, which starts empty, and adds those that it makes to `created`. If
// there's no route, no stub changes.
fn Stubs.connect(
  edit self,
  layout: Layout,
  block: Size,
  branch: Branch,
  choice: SlotChoice,
  edit path: List<Size>,
  edit created: List<Jump>,
) -> Hop? {
  proved require identical(layout, @layout) and path.is_empty() and @agrees_with(branch)
  claim if result is none { identical(self, old self) and created == old created }
  claim if result is some(first) {
    route = Route { stubs: path, target: branch.target }
    @leads(first, way_of(route, branch.target_row))
      and covers_from_all(layout.machine.short_reach, block, branch.sites, route.first_hop())
      and @moves_call(old self, block_hop(branch.target_row), first)
  }

  claim @includes(old self), @adds_only_for(old self, branch)
  claim (old created).is_prefix_of(created),
    adds_jumps(old @jumps, created[old created.size..], @jumps)

  end = try @plan(layout, block, branch, choice, edit path)
  spec onward = @way_for(end, branch)
  if is_to_stub(end) { @add_calls(end, 1) }
  var first = end
  for index, address in reverse path {
    invariant @leads(first, Way { ..onward, stubs: path[index..] + onward.stubs }),
      @leads(end, onward)
    invariant @includes(old self),
      @adds_only_for(old self, branch),
      @moves_call(old self, block_hop(branch.target_row), first)
    invariant every at in 0..index { not @jumps.has(path[at]) }
    invariant every from, _ in @jumps {
      (old @jumps).has(from) or any at in index..path.size { path[at] == from }
    }

    invariant @jumps.size() == (old @jumps).size() + path.size - index

    first = @put_in_front(layout, address, branch, first)
  }

  spec made = path
  spec whole = Way { ..onward, stubs: made + onward.stubs }
  proof way_is_written(self, first, whole)

  new_count = path.size
  @follow(end, edit path)
  prove path == whole.stubs
  for index in 0..new_count {
    invariant created.size == old created.size + index and (old created).is_prefix_of(created)
    invariant every at in 0..index {
      jump = created[old created.size + at]
      jump.from == made[at] and @jumps.get(jump.from) == jump.to
    }

    created.push(Jump { from: path[index], to: path.get(index + 1) else branch.target })
  }

  first
}

// Adds the stubs that a call goes through to `path`, from where its jump lands.
pub inline fn Stubs.follow(self, first: Hop, edit path: List<Size>) {
  spec onward = @way(first)?.stubs else []

  proved require first >= 0 and (not is_to_stub(first) or @way(first) is not none)
  claim path == old path + onward

  var hop = first
  while is_to_stub(hop) {
    invariant hop >= 0 and (not is_to_stub(hop) or @way(hop) is not none)
    invariant path + (@way(hop)?.stubs else []) == old path + onward

    prove @has_true_way(hop_row(hop))
    path.push(@live.address(row_at(hop)))
    hop = @live.next(row_at(hop))
  }
}

// Returns the row of the block that a call leads to, from where its jump lands.
pub inline fn Stubs.target_row(self, first: Hop) -> Size {
  spec row = @way(first)?.target_row else hop_row(first)

  proved require first >= 0 and (not is_to_stub(first) or @way(first) is not none)
  claim result == row

  var last = first
  while is_to_stub(last) {
    invariant if is_to_stub(last) { @way(last)?.target_row == row } else { hop_row(last) == row }

    last = @live.next(row_at(last))
  }

  row_at(last)
}

// Undoes `connect`, and adds the addresses of the stubs that lost their last user to `freed`.
// Returns the row of the call's target.
pub inline fn Stubs.disconnect(
  edit self,
  layout: Layout,
  first: Hop,
  edit freed: List<Size>,
) -> ignorable Size {
  proved require identical(layout, @layout)
    and first >= 0
    and (not is_to_stub(first) or @calls_via(first) > 0)
  claim result == ((old self).way(first)?.target_row else hop_row(first))
  claim (old self).includes(self)
  claim every hop: Hop {
    not is_stub_hop(hop) or @calls_via(hop) == (old self).calls_via(hop) - Int(hop == first)
  }

  claim removes_jumps(old @jumps, old freed, @jumps, freed)

  target_row = @target_row(first)
  var hop = first
  while is_to_stub(hop) and @live.users(row_at(hop)) == 1 {
    invariant (old self).includes(self), @moves_call(old self, first, hop)
    invariant removes_jumps(old @jumps, old freed, @jumps, freed)

    freed.push(@live.address(row_at(hop)))
    hop = @take_from_front(layout, hop, target_row)
  }

  if is_to_stub(hop) { @add_calls(hop, -1) }
  target_row
}

fn Stubs.disconnect_all(edit self, layout: Layout, hops: [Hop]) {
  proved require identical(layout, @layout)
  proved require every hop: Hop {
    not is_stub_hop(hop) or @calls_via(hop) >= hops.count_of(hop)
  }

  proved require every hop in hops { hop >= 0 }
  claim (old self).includes(self), (old self).has_more_calls(self, hops)

  var freed = List<Size>()
  for done, hop in hops {
    invariant (old self).includes(self), (old self).has_more_calls(self, hops[..done])

    @disconnect(layout, hop, edit freed)
  }
}

inline fn Stubs.add_calls(edit self, hop: Hop, change: Int) {
  proved require @way(hop) is not none and @calls_via(hop) + change >= 0
  proved require @live.stub(hop_row(hop)).users + change > 0
  claim @includes(old self), (old self).includes(self), identical(@jumps, old @jumps)
  claim every other: Hop {
    @calls_via(other) == (old self).calls_via(other) + if other == hop { change } else { 0 }
  }

  @live.add_users(row_at(hop), change)
}

// Makes a stub that jumps to a hop, and has a call that landed there land on the stub instead.
fn Stubs.put_in_front(edit self, layout: Layout, address: Size, branch: Branch, hop: Hop) -> Hop {
  spec onward = (old self).way_for(hop, branch)

  proved require identical(layout, @layout)
    and is_numbered(layout, address)
    and not @jumps.has(address)
  proved require @serves(hop, branch) and (not is_to_stub(hop) or @calls_via(hop) > 0)
  proved require layout.machine.stub_reaches(address, onward.first_hop())
  claim @includes(old self), identical(@jumps, (old @jumps).with_entry(address, onward.first_hop()))
  claim (old self).way(result) is none,
    @way(result) == Way { ..onward, stubs: [address] + onward.stubs }
  claim every other: Hop { other == result or @way(other) == (old self).way(other) }
  claim @moves_call(old self, hop, result)

  prove every row: Int {
    @feeders(row) + Int(stub_hop(row) == hop) <= @live.stub(row).users
  }

  @slots.occupy(layout.slots_before(address))
  stub = @live.add(branch.target_row, address, hop)
  @jumps = proof_only(@jumps.with_entry(address, onward.first_hop()))
  @rows = proof_only(@rows.with_entry(address, stub))
  @nexts = proof_only(@nexts.with_entry(stub, hop))
  @ways = proof_only(with_way(@ways, stub, Way { ..onward, stubs: [address] + onward.stubs }))
  proof slots_differ(layout, address)
  proof counts_new_entry(old @nexts, stub, hop)
  prove (old self).feeders(stub) == 0 and hop != stub_hop(stub)
  prove every row: Int {
    @feeders(row) == (old self).feeders(row) + Int(stub_hop(row) == hop)
  }

  prove every row: Int {
    @live.stub(row).users == (old @live).stub(row).users + Int(row == stub)
  }

  hop_to_stub(stub)
}

// Frees a stub whose only user is a call, and has the call land on the stub's next hop instead.
fn Stubs.take_from_front(edit self, layout: Layout, hop: Hop, target_row: Int) -> Hop {
  spec was = (old self).live.stub(hop_row(hop))

  proved require identical(layout, @layout) and @calls_via(hop) > 0 and was.users == 1
  claim (old self).includes(self), identical(@jumps, (old @jumps).without(was.address))
  claim result == was.next, @moves_call(old self, hop, result)

  proof counts_every_entry(@nexts)
  prove every _, other in @nexts { other != hop }
  stub = row_at(hop)
  address = @live.address(stub)
  next = @live.next(stub)
  @live.remove(target_row, stub)
  @slots.release(layout.slots_before(address))
  @jumps = proof_only(@jumps.without(address))
  @rows = proof_only(@rows.without(address))
  @nexts = proof_only(@nexts.without(stub))
  proof slots_differ(layout, address)
  proof counts_lost_entry(old @nexts, stub)
  prove every row, _ in @nexts { @has_true_way(row) } by {
    prove (old self).has_true_way(row) and (old @nexts).get(row) == @live.stub(row).next
    prove @live.stub(row).address != address and @live.stub(row).next != hop
  }

  next
}

// Adds the free slots that a call would go through to `path`, and returns where it would get to
// from the last of them. That's its target or a stub that's already there, or none at a dead end.
inline fn Stubs.plan(
  self,
  layout: Layout,
  block: Size,
  branch: Branch,
  choice: SlotChoice,
  edit path: List<Size>,
) -> Hop? {
  proved require identical(layout, @layout) and path.is_empty()
  claim every address in path { is_numbered(layout, address) and not @jumps.has(address) }
  claim are_distinct(path)

  claim if result is some(end) and @agrees_with(branch) {
    last = @way_for(end, branch).first_hop()
    @serves(end, branch)
      and covers_from_all(layout.machine.short_reach, block, branch.sites, path.first() else last)
      and every index, address in path {
        layout.machine.stub_reaches(address, path.get(index + 1) else last)
      }
  }

  target = branch.target
  var from = block + branch.sites.first, next_choice = choice
  var window = branch.sites.destinations(layout.machine.short_reach, block)
  while not window.has(target) {
    // The path so far takes only free slots, and none of them twice.
    invariant every address in path { is_numbered(layout, address) and not @jumps.has(address) }
    invariant are_distinct(path)

    invariant every index in 1..path.size {
      layout.machine.stub_reaches(path[index - 1], path[index])
    }

    invariant if path.last() is some(last) {
      covers_from_all(layout.machine.short_reach, block, branch.sites, path[0])
        and (window.is_empty()
          or (layout.machine.stub_reaches(last, window.low)
            and layout.machine.stub_reaches(last, window.high)))
    } else {
      window == branch.sites.destinations(layout.machine.short_reach, block)
    }

    // Each slot is nearer to the target, so none is taken twice.
    invariant window.is_empty() or window.has(target) or every address in path {
      if target > window.high {
        not window.low <= address <= target
      } else {
        not target <= address <= window.high
      }
    }

    shared = if target > window.high {
      @live.last_in(branch.target_row, window)
    } else {
      @live.first_in(branch.target_row, window)
    }

    if shared is some(stub) { return hop_to_stub(stub) }
    from = try next_choice.best_slot(layout, @slots, window, from, target)
    path.push(from)
    (window, next_choice) = (layout.onward_from(from, target), choice.onward())
  }

  hop_to_block(branch.target_row)
}
