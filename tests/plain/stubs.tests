// The stubs in the islands, and the routes through them. Each stub serves one target, and jumps to
// it or to another of its stubs that's nearer. So a target's stubs form a tree, with no cycles.
import sorted { SortedMap }
import /reach { Jump, Route }
import /machine { Sites }
import /span { Span }
import ./layout { Layout }
import ./search { Outlook }

pub data Branch { sites: Sites, target: Size }

// A block's address, and the routes of its calls from there.
pub data Routing { address: Size, routes: List<Route> = [], new_stubs: List<Jump> = [] }

// The call that found no route, and how many stubs had been made for the calls before it.
pub data Blocked { branch: Branch, stubs_made: Size }

// Its users are the calls and the other stubs that jump straight to it.
type Stub { next: Size, users: Size }

// The key is the target's address and then the stub's. A target outlives its stubs, since each is
// on the route of some call to it. The free slots are a sorted list of addresses.
pub type Stubs { free: List<Int>, live: SortedMap<(Int, Int), Stub> }

// The free slots that a call would go through, and the address that it would get to from the last
// of them. That's its target or a stub that's already there, or none at a dead end.
type Plan { path: List<Size>, end: Size? }

// A stub's jump is at its first byte.
const stub_sites = Sites { first: 0, last: 0 }

pub fn Stubs.new(layout: Layout) -> Stubs { Stubs { free: layout.slots, live: SortedMap.new() } }

pub fn Stubs.count(self) -> Size { @live.size }

// Routes all the calls of a block at this address, or else none of them. `shares` has the slots
// that some of them have to take.
pub fn Stubs.connect_all(
  edit self,
  layout: Layout,
  address: Size,
  branches: [Branch],
  shares: Map<Int, Int> = Map(),
) -> Routing fails Blocked {
  var routing = Routing { address }
  for call, branch in branches {
    route = @connect(layout, address, branch, shares.get(call), edit routing.new_stubs) else {
      var freed = List<Size>()
      for made in routing.routes { @disconnect(made.first_hop(), made.target, edit freed) }

      fail Blocked { branch, stubs_made: routing.new_stubs.size }
    }

    routing.routes.push(route)
  }

  routing
}

// Whether a block would be granted, if this address were tried.
pub fn Stubs.fit_at(self, layout: Layout, address: Size, branches: [Branch]) -> Bool {
  var draft = copy self
  _ = draft.connect_all(layout, address, branches) catch _ {
    shares = @share_out(layout, address, branches) else return false
    draft.connect_all(layout, address, branches, shares) catch _ { return false }
  }

  true
}

// Chooses a slot for each call that needs one.
pub fn Stubs.share_out(self, layout: Layout, block: Size, branches: [Branch]) -> Map<Int, Int>? {
  windows = branches.map(branch => branch.sites.destinations(layout.machine.short_reach, block))
  needy = List.filled_by(branches.size, call => call).filter(call => {
    not windows[call].has(branches[call].target)
      and @first_stub(windows[call], branches[call].target) is none
  })

  if @share_by_urgency(layout, branches, windows, needy) is some(shares) { return shares }
  last = layout.region().high
  is_anywhere = layout.stub_reach().covers(0, last) and layout.stub_reach().covers(last, 0)
  if branches.size > 12 or not is_anywhere { return none }

  // Each free slot in turn goes to each target that can use it. Of the ways that leave the same
  // calls waiting, only the first is kept.
  var ways = Map.of_pairs([(needy.sorted_by(call => windows[call].low), Map<Int, Int>())])
  for slot in @free.filter(slot => needy.any(call => windows[call].has(slot))) {
    for waiting, shares in replace(edit ways, Map()) {
      users = waiting.filter(call => windows[call].has(slot))
      if waiting.any(call => windows[call].high < slot) { continue }
      if users.is_empty() { _ = ways.get_or_insert(waiting, shares) }
      for user in users {
        served = users.filter(call => branches[call].target == branches[user].target)
        _ = ways.get_or_insert_by(waiting.filter(call => not served.has(call)), () => {
          var more = copy shares
          for call in served { more[call] = slot }
          more
        })
      }
    }
  }

  copy ways.get(List<Int>())
}

// From the lowest up, each slot goes to the call whose window ends first, unless that can share the
// latest slot that was chosen for its target.
fn Stubs.share_by_urgency(
  self,
  layout: Layout,
  branches: [Branch],
  windows: [Span],
  take needy: List<Int>,
) -> Map<Int, Int>? {
  var shares = Map<Int, Int>(), latest_for = Map<Int, Int>(), unused = layout.region()
  while needy.map(call => windows[call].low).min() is some(lowest) {
    free = @first_free(unused.after(lowest - 1)) else Int.max_value()
    call =
      try needy.filter(other => windows[other].low <= free).min_by(other => windows[other].high)
    target = branches[call].target
    slot = try [latest_for.get(target) else free, free].first_where(at => windows[call].has(at))
    shares[call] = slot
    latest_for[target] = slot
    unused = unused.after(slot)
    needy.retain(other => other != call)
  }

  shares
}

// Says what a call that's stuck means for the addresses around its block's. If it only lost its
// slots to the other calls, then a new one for any of them may be enough, and so may another way of
// sharing them out.
pub fn Stubs.outlook(
  self,
  layout: Layout,
  block: Size,
  stuck: Branch,
  branches: [Branch],
) -> Outlook {
  short_reach = layout.machine.short_reach
  var unpromising = @nothing_new_around(layout, block, stuck)
  if @first_free(stuck.sites.destinations(short_reach, block)) is none {
    direct = stuck.sites.origins(short_reach, stuck.target)
    hopeless = if block < direct.low {
      unpromising.up_to(direct.low - 1)
    } else {
      unpromising.after(direct.high)
    }

    return Outlook { hopeless, unpromising }
  }

  for branch in branches {
    if branch.sites.destinations(short_reach, block).has(branch.target) { continue }
    unpromising = unpromising.intersection(@nothing_new_around(layout, block, branch))
  }

  Outlook { hopeless: Span { low: block, high: block }, unpromising }
}

// Returns the addresses around a block's from which a call would have no free slot or stub in reach
// that it doesn't have there.
fn Stubs.nothing_new_around(self, layout: Layout, block: Size, branch: Branch) -> Span {
  window = branch.sites.destinations(layout.machine.short_reach, block)
  below = layout.region().up_to(window.low - 1)
  above = layout.region().after(window.high)
  var around = layout.region()
  for usable in [@last_free(below), @last_stub(below, branch.target)] {
    if usable is some(slot) { around = around.after(block - (window.low - slot)) }
  }

  for usable in [@first_free(above), @first_stub(above, branch.target)] {
    if usable is some(slot) { around = around.up_to(block + (slot - window.high) - 1) }
  }

  around
}

// If a call's chain runs into full islands that no stub can jump over, returns the addresses from
// which the block's own jump would land beyond them. Otherwise it returns the whole region.
pub fn Stubs.past_dead_end(self, layout: Layout, block: Size, branch: Branch) -> Span {
  plan = @plan(layout, block, branch, none)
  if plan.end is not none { return layout.region() }
  last = plan.path.last() else return layout.region()

  full = stub_sites.destinations(layout.stub_reach(), last)
  short_reach = layout.machine.short_reach
  if branch.target > last {
    Span { ..layout.region(), low: branch.sites.origins(short_reach, full.high + 1).low }
  } else {
    Span { ..layout.region(), high: branch.sites.origins(short_reach, full.low - 1).high }
  }
}

// Routes a call from a block at this address, and adds the stubs that it makes to `created`. If
// there's no route, it changes nothing.
fn Stubs.connect(
  edit self,
  layout: Layout,
  block: Size,
  branch: Branch,
  share: Int?,
  edit created: List<Jump>,
) -> Route? {
  target = branch.target
  plan = @plan(layout, block, branch, share)
  var joined = try plan.end, stubs = take plan.path
  for index, from in stubs {
    to = stubs.get(index + 1) else joined
    _ = @free.remove(@free.partition_point(slot => slot < from))
    _ = @live.put((target, from), Stub { next: to, users: 1 })
    created.push(Jump { from, to })
  }

  if joined != target { @stub(target, joined).users += 1 }
  while joined != target {
    stubs.push(joined)
    joined = @stub(target, joined).next
  }

  Route { stubs, target }
}

// Undoes `connect`, and adds the addresses of the stubs that lost their last user to `freed`.
pub fn Stubs.disconnect(edit self, first_hop: Size, target: Size, edit freed: List<Size>) {
  var address = first_hop
  while address != target {
    edit stub = @stub(target, address)
    stub.users -= 1
    if stub.users > 0 { return }

    next = stub.next
    _ = @live.remove((target, address))
    @free.insert(@free.partition_point(slot => slot < address), address)
    freed.push(address)
    address = next
  }
}

fn Stubs.plan(self, layout: Layout, block: Size, branch: Branch, share: Int?) -> Plan {
  target = branch.target
  var path = List<Size>(), from = block + branch.sites.first
  var window = branch.sites.destinations(layout.machine.short_reach, block)
  while not window.has(target) {
    shared = if target > window.high {
      @last_stub(window, target)
    } else {
      @first_stub(window, target)
    }

    if shared is some(stub) { return Plan { path, end: stub } }
    if path.is_empty() and share is some(slot) { window = Span { low: slot, high: slot } }
    from = @best_free_slot(layout, window, from, target) else return Plan { path, end: none }
    path.push(from)

    onward = stub_sites.destinations(layout.stub_reach(), from)
    window = if target > from { onward.after(from) } else { onward.up_to(from - 1) }
  }

  Plan { path, end: target }
}

// Of the slots in the window that reach the target, the nearest to the jump is the likeliest to be
// shared by its neighbors. If none does, the nearest to the target makes the shortest chain.
fn Stubs.best_free_slot(self, layout: Layout, window: Span, from: Size, target: Size) -> Int? {
  finishing = window.intersection(stub_sites.origins(layout.stub_reach(), target))
  below = @last_free(finishing.up_to(from))
  above = @first_free(finishing.after(from))
  if below is some(low) and above is some(high) {
    return if from - low <= high - from { low } else { high }
  }

  if (below else above) is some(address) { return address }
  if target > window.high { @last_free(window) } else { @first_free(window) }
}

fn Stubs.stub(self, target: Size, address: Size) -> edit Stub {
  @live.get((target, address)) else panic("a stub stays until its last user has gone")
}

fn Stubs.first_stub(self, span: Span, target: Size) -> Int? {
  key = (try @live.iter().at_least((target, span.low)).first()).key
  if key <= (target, span.high) { key.1 } else { none }
}

fn Stubs.last_stub(self, span: Span, target: Size) -> Int? {
  key = (try @live.iter().at_most((target, span.high)).descending().first()).key
  if key >= (target, span.low) { key.1 } else { none }
}

fn Stubs.first_free(self, span: Span) -> Int? {
  slot = try @free.get(@free.partition_point(slot => slot < span.low))
  if slot <= span.high { slot } else { none }
}

fn Stubs.last_free(self, span: Span) -> Int? {
  slot = try @free.get(@free.partition_point(slot => slot <= span.high) - 1)
  if slot >= span.low { slot } else { none }
}
