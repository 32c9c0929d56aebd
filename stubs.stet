// The stubs in the islands, and the routes through them. Each stub serves one target, and jumps to
// it or to another of its stubs that's nearer. So a target's stubs form a tree, with no cycles.
import ./machine { Branch, Layout, Machine, Sites, covers_from_all }
import ./slots { Slots }
import ./span { Span }
import ./tries { Tries }

// The way that a call takes: through the stubs at these addresses in turn, and then to its target.
pub data Route { stubs: List<Size> = [], target: Size }

// Returns the address that the block's own jump has to go to.
pub fn Route.first_hop(self) -> Size { @stubs.first() else @target }

// Tests each jump of a call's route by the rule itself, with none of the search's arithmetic.
pub fn is_in_range(route: Route, machine: Machine, block: Size, sites: Sites) -> Bool {
  claim result
    == (covers_from_all(machine.short_reach, block, sites, route.first_hop())
      and stubs_in_range(route, machine))

  reach = machine.short_reach
  if not reach.covers(block + sites.first, route.first_hop()) { return false }
  if not reach.covers(block + sites.last, route.first_hop()) { return false }
  stub_reach = machine.stub_reach else return true
  for index, stub in route.stubs {
    if not stub_reach.covers(stub, route.stubs.get(index + 1) else route.target) { return false }
  }

  true
}

pub spec fn stubs_in_range(route: Route, machine: Machine) -> Bool {
  limit = machine.stub_reach else return true
  every index, stub in route.stubs {
    -limit.back
      <= (if index + 1 < route.stubs.size { route.stubs[index + 1] } else { route.target }) - stub
      <= limit.forward
  }
}

// The stub at `from` is a jump to `to`.
pub data Jump { from: Size, to: Size }

// A block's address, and the routes of its calls from there.
pub data Routing { address: Size, routes: List<Route> = [], new_stubs: List<Jump> = [] }

// The call that found no route.
pub data Blocked { branch: Branch }

// What a jump lands on, as one number: twice the row of a block, or twice that of a stub, plus 1.
// A target outlives its stubs, since each is on the route of some call to it.
pub type Hop = Int

fn hop_to_block(row: Int) -> Hop { 2 * row }

fn hop_to_stub(row: Int) -> Hop { 2 * row + 1 }

pub fn is_to_stub(hop: Hop) -> Bool { hop & 1 == 1 }

pub type Stubs { slots: Slots, live: Tries }

// A stub's jump is at its first byte.
const stub_sites = Sites { first: 0, last: 0 }

pub fn Stubs.new(layout: Layout) -> Stubs {
  Stubs { slots: Slots.new(layout.slot_count()), live: Tries.new(layout.region()) }
}

pub fn Stubs.count(self) -> Size { @live.count }

pub inline fn Stubs.prefetch_target(self, row: Size) { @live.prefetch_root(row) }

pub inline fn Stubs.prefetch_hop(self, hop: Hop) { @live.prefetch_stub(hop >> 1) }

// Routes all the calls of a block at this address, or else none of them. Fills `hops` with where
// the block's own jumps land.
pub fn Stubs.connect_all(
  edit self,
  layout: Layout,
  address: Size,
  branches: [Branch],
  edit hops: List<Hop>,
) -> Routing fails Blocked {
  var routing = Routing { address }
  routing.routes.reserve_exact(branches.size)
  hops.clear()
  for branch in branches {
    var route = Route { target: branch.target }, hop = hop_to_block(branch.target_row)
    if not branch.sites.destinations(layout.machine.short_reach, address).has(branch.target) {
      hop = @connect(layout, address, branch, edit route.stubs, edit routing.new_stubs) else {
        var freed = List<Size>()
        for made in hops { @disconnect(layout, made, edit freed) }
        fail Blocked { branch }
      }
    }

    routing.routes.push(route)
    hops.push(hop)
  }

  routing
}

// Returns the addresses around a block's from which a call would have no free slot or stub in reach
// that it doesn't have there.
pub fn Stubs.hopeless_around(self, layout: Layout, block: Size, branch: Branch) -> Span {
  window = branch.sites.destinations(layout.machine.short_reach, block)
  below = layout.region().up_to(window.low - 1)
  above = layout.region().after(window.high)
  var hopeless = layout.region()
  stub_below = @live.last_in(branch.target_row, below)
  for usable in [@last_free(layout, below), stub_below.map(stub => Int(@live.address(stub)))] {
    if usable is some(slot) { hopeless = hopeless.after(block - (window.low - slot)) }
  }

  stub_above = @live.first_in(branch.target_row, above)
  for usable in [@first_free(layout, above), stub_above.map(stub => Int(@live.address(stub)))] {
    if usable is some(slot) { hopeless = hopeless.up_to(block + (slot - window.high) - 1) }
  }

  hopeless
}

// If a call's chain runs into full islands that no stub can jump over, returns the addresses from
// which the block's own jump would land beyond them. Otherwise it returns the whole region.
pub fn Stubs.past_dead_end(self, layout: Layout, block: Size, branch: Branch) -> Span {
  var path = List<Size>()
  if @plan(layout, block, branch, edit path) is not none { return layout.region() }
  last = path.last() else return layout.region()

  full = stub_sites.destinations(layout.stub_reach(), last)
  short_reach = layout.machine.short_reach
  if branch.target > last {
    Span { ..layout.region(), low: branch.sites.origins(short_reach, full.high + 1).low }
  } else {
    Span { ..layout.region(), high: branch.sites.origins(short_reach, full.low - 1).high }
  }
}

// Routes a call from a block at this address, and returns where the block's own jump lands. It puts
// the route's stubs in `path`, which starts empty, and adds those that it makes to `created`. If
// there's no route, no stub changes.
fn Stubs.connect(
  edit self,
  layout: Layout,
  block: Size,
  branch: Branch,
  edit path: List<Size>,
  edit created: List<Jump>,
) -> Hop? {
  end = try @plan(layout, block, branch, edit path)
  var first = end
  for address in reverse path {
    @slots.occupy(layout.slots_before(address))
    first = hop_to_stub(@live.add(branch.target_row, address, first))
  }

  new_count = path.size
  if is_to_stub(end) { @live.add_users(end >> 1, 1) }
  var hop = end
  while is_to_stub(hop) {
    path.push(@live.address(hop >> 1))
    hop = @live.next(hop >> 1)
  }

  for index in 0..new_count {
    created.push(Jump { from: path[index], to: path.get(index + 1) else branch.target })
  }

  first
}

// Undoes `connect`, and adds the addresses of the stubs that lost their last user to `freed`.
// Returns the row of the call's target.
pub inline fn Stubs.disconnect(
  edit self,
  layout: Layout,
  first: Hop,
  edit freed: List<Size>,
) -> ignorable Size {
  var last = first
  while is_to_stub(last) { last = @live.next(last >> 1) }

  var hop = first
  while is_to_stub(hop) and @live.add_users(hop >> 1, -1) == 0 {
    stub = hop >> 1
    address = @live.address(stub)
    hop = @live.next(stub)
    @live.remove(last >> 1, stub)
    @slots.release(layout.slots_before(address))
    freed.push(address)
  }

  last >> 1
}

// Adds the free slots that a call would go through to `path`, and returns where it would get to
// from the last of them. That's its target or a stub that's already there, or none at a dead end.
inline fn Stubs.plan(
  self,
  layout: Layout,
  block: Size,
  branch: Branch,
  edit path: List<Size>,
) -> Hop? {
  target = branch.target
  var from = block + branch.sites.first
  var window = branch.sites.destinations(layout.machine.short_reach, block)
  while not window.has(target) {
    shared = if target > window.high {
      @live.last_in(branch.target_row, window)
    } else {
      @live.first_in(branch.target_row, window)
    }

    if shared is some(stub) { return hop_to_stub(stub) }
    from = try @best_free_slot(layout, window, from, target)
    path.push(from)

    onward = stub_sites.destinations(layout.stub_reach(), from)
    window = if target > from { onward.after(from) } else { onward.up_to(from - 1) }
  }

  hop_to_block(branch.target_row)
}

// Of the slots in the window that reach the target, the nearest to the jump is the likeliest to be
// shared by its neighbors. If none does, the nearest to the target makes the shortest chain.
fn Stubs.best_free_slot(self, layout: Layout, window: Span, from: Size, target: Size) -> Int? {
  finishing = window.intersection(stub_sites.origins(layout.stub_reach(), target))
  slots = layout.slots_in(finishing)
  last_below = layout.slots_before(from + 1) - 1
  below = @slots.last_free(slots.up_to(last_below)).map(slot => Int(layout.slot_address(slot)))
  above = @slots.first_free(slots.after(last_below)).map(slot => Int(layout.slot_address(slot)))
  if below is some(low) and above is some(high) {
    return if from - low <= high - from { low } else { high }
  }

  if (below else above) is some(address) { return address }
  if target > window.high { @last_free(layout, window) } else { @first_free(layout, window) }
}

fn Stubs.first_free(self, layout: Layout, span: Span) -> Int? {
  layout.slot_address(try @slots.first_free(layout.slots_in(span)))
}

fn Stubs.last_free(self, layout: Layout, span: Span) -> Int? {
  layout.slot_address(try @slots.last_free(layout.slots_in(span)))
}
