// Checks each of the allocator's answers against the spec. It tries every byte of a small region,
// and in a large one, each address at which anything changes. The model uses none of the package's
// arithmetic.
import random { Rng }
import reach {
  Allocator, BlockId, Call, Jump, LinkRefusal, Linked, ListedCall, Machine, Placement, Reach,
  RedirectRefusal, Redirection, Refusal, Route,
}

const largest_small_region = 500

data Request { size: Int, calls: List<Call>, near: Int? }

type Block { address: Int, size: Int, next_number: Int }

data Routed { caller: BlockId, number: Int, call: Call, route: Route }

// `stubs` has what a translator would have written: where the stub at each address jumps.
type Model {
  machine: Machine,
  blocks: Map<BlockId, Block> = Map(),
  calls: List<Routed> = [],
  freed: List<BlockId> = [],
  stubs: Map<Int, Int> = Map(),
  outcomes: Map<Text, Int> = Map(),
}

fn is_within(limit: Reach, from: Int, to: Int) -> Bool { -limit.back <= to - from <= limit.forward }

fn Model.is_small(self) -> Bool { @machine.region_size <= largest_small_region }

fn Model.stub_reaches(self, from: Int, to: Int) -> Bool {
  if @machine.stub_reach is some(limit) { is_within(limit, from, to) } else { true }
}

fn Model.call_reaches(self, address: Int, size: Int, call: Call, to: Int) -> Bool {
  if call.offset is some(offset) { return is_within(@machine.short_reach, address + offset, to) }
  last = size - @machine.jump_size
  for offset in 0..=last by if @is_small() { 1 } else { max(last, 1) } {
    if not is_within(@machine.short_reach, address + offset, to) { return false }
  }

  true
}

fn Model.distant_calls(self, request: Request, address: Int) -> List<Call> {
  request.calls.filter(call => {
    not @call_reaches(address, request.size, call, @blocks[call.target].address)
  })
}

fn Model.slots(self) -> List<Int> {
  var slots = List<Int>(), island = 0
  while island + @machine.stubs_per_island * @machine.stub_size <= @machine.region_size {
    for number in 0..@machine.stubs_per_island { slots.push(island + number * @machine.stub_size) }
    island += @machine.island_spacing
  }

  slots
}

// Returns every address at which a block would overlap no block and no island.
fn Model.every_fit(self, size: Int) -> List<Int> {
  var is_used = List.filled(@machine.region_size, false), fits = List<Int>(), run = 0
  for slot in @slots() { is_used[slot..slot + @machine.stub_size].fill(true) }
  for _, block in @blocks {
    is_used[block.address..block.address + block.size].fill(true)
  }

  for address in reverse 0..is_used.size {
    run = if is_used[address] { 0 } else { run + 1 }
    if run >= size and address % @machine.alignment == 0 { fits.push(address) }
  }

  fits
}

// Returns the first and last aligned address of each gap at which a block would fit.
fn Model.ranges_that_fit(self, size: Int) -> List<(Int, Int)> {
  var used = @slots().map(slot => (slot, slot + @machine.stub_size))
  for _, block in @blocks { used.push((block.address, block.address + block.size)) }
  used.push((@machine.region_size, @machine.region_size))

  var ranges = List<(Int, Int)>(), gap = 0
  for (start, end) in used.sorted() {
    low = gap + (-gap).floor_mod(@machine.alignment)
    high = start - size - (start - size).floor_mod(@machine.alignment)
    if low <= high { ranges.push((low, high)) }
    gap = end
  }

  ranges
}

// The best fit is at the end of a gap, at the end of some call's reach, or beside the anchor.
fn Model.likely_fits(self, request: Request) -> List<Int> {
  var marks: List<Int> = [@anchor(request)]
  for call in request.calls {
    target = @blocks[call.target].address
    marks.push(target - @machine.short_reach.forward - (call.offset else 0))
    last = call.offset else request.size - @machine.jump_size
    marks.push(target + @machine.short_reach.back - last)
  }

  var fits = List<Int>()
  for (low, high) in @ranges_that_fit(request.size) {
    fits.extend([low, high])
    for mark in marks {
      below = mark - mark.floor_mod(@machine.alignment)
      fits.extend([below, below + @machine.alignment].filter(address => low < address < high))
    }
  }

  fits
}

fn Model.fits(self, request: Request) -> List<Int> {
  if @is_small() { @every_fit(request.size) } else { @likely_fits(request) }
}

fn Model.anchor(self, request: Request) -> Int {
  if request.near is some(near) { return near }
  var anchor = 0, most = -1
  for call in request.calls {
    if call.weight > most { (anchor, most) = (@blocks[call.target].address, call.weight) }
  }

  anchor
}

fn Model.best(self, request: Request, fits: [Int]) -> Int? {
  anchor = @anchor(request)
  fits.min_by(address => {
    distant = @distant_calls(request, address)
    (distant.sum(call => Int(call.weight)), distant.size, (address - anchor).abs(), address)
  })
}

fn Model.final_target(self, stub: Int) -> Int {
  var address = stub
  while @stubs.get(address) is some(next) { address = next }
  address
}

// Whether a call could get through, if it had all the free slots to itself.
fn Model.has_route(self, address: Int, size: Int, call: Call) -> Bool {
  target = @blocks[call.target].address
  usable = @slots().filter(slot => not @stubs.has(slot) or @final_target(slot) == target)
  var reached = usable.filter(slot => @call_reaches(address, size, call, slot)), done = 0
  while reached.get(done) is some(found) {
    from = copy found
    if @stubs.has(from) or @stub_reaches(from, target) { return true }
    for slot in usable.filter(slot => @stub_reaches(from, slot)) { _ = reached.push_unique(slot) }
    done += 1
  }

  false
}

fn Model.stubs_reach_anywhere(self) -> Bool {
  @stub_reaches(0, @machine.region_size - 1) and @stub_reaches(@machine.region_size - 1, 0)
}

// Whether there's a route from an address for the only distant call. Or, if stubs reach anywhere,
// whether any choice of a target for each free slot leaves every such call with a stub in reach.
fn Model.is_surely_routable(self, request: Request, address: Int) -> Bool {
  distant = @distant_calls(request, address)
  if distant.size == 1 { return @has_route(address, request.size, distant[0]) }
  if not @stubs_reach_anywhere() { return distant.is_empty() }

  // Each choice so far is known by the calls that it serves, with a bit for each.
  var choices = Set.of([0])
  for slot in @slots() {
    var served = Map<Int, Int>()
    for index, call in distant {
      target = @blocks[call.target].address
      if @call_reaches(address, request.size, call, slot)
          and (@stubs.get(slot) else target) == target {
        served.get_or_insert(target, 0) += 1 << index
      }
    }

    if served.is_empty() { continue }
    choices = Set.of(choices.keys().flat_map(calls => served.values().map(more => calls | more)))
  }

  choices.has((1 << distant.size) - 1)
}

// Whether a call would reach its target or a stub that was right beside its block, on either side.
fn Model.can_get_out(self, size: Int, call: Call) -> Bool {
  padded =
    [size, @blocks[call.target].size].map(bytes => bytes + (-bytes).floor_mod(@machine.alignment))
  [padded[0], -padded[1], -@machine.stub_size].any(to => @call_reaches(0, size, call, to))
}

fn Model.check_refusal(edit self, request: Request, refusal: Refusal) {
  if request.calls.find_where(call => not @can_get_out(request.size, call)) is some(index) {
    expect refusal == :jump_trapped(index)
    @outcomes.increment("allocate: trapped")
  } else if @best(request, @fits(request)) is some(best) {
    expect refusal == :no_stub_room and not @is_surely_routable(request, best)
    @outcomes.increment("allocate: no stub room")
  } else {
    expect refusal == :no_hole
    @outcomes.increment("allocate: no hole")
  }
}

fn Model.check_placement(edit self, request: Request, placed: Placement) {
  fits = @fits(request)
  expect placed.address % @machine.alignment == 0 and placed.routes.size == request.calls.size
  expect @ranges_that_fit(request.size).any(((low, high)) => low <= placed.address <= high)
  expect fits.has(placed.address) or not @is_small()
  expect not @blocks.has(placed.block) and not @freed.has(placed.block)
  if fits.any(address => @distant_calls(request, address).is_empty()) {
    expect placed.routes.all(route => route.stubs.is_empty())
    if request.calls.size > 7 { @outcomes.increment("allocate: many calls, all direct") }
  } else if request.calls.size > 7 {
    @outcomes.increment("allocate: many calls, some distant")
  }

  best = @best(request, fits) else panic("the block's own address fits")
  if @is_surely_routable(request, best) {
    expect placed.address == best
    if request.near is none { @outcomes.increment("allocate: no near") }
  }

  @blocks[placed.block] = Block {
    address: placed.address,
    size: request.size,
    next_number: request.calls.size,
  }

  older_stubs = @write_stubs(placed.new_stubs)
  for number, call in request.calls {
    @add_call(
      Routed { caller: placed.block, number, call, route: placed.routes[number] },
      older_stubs,
    )
  }
}

// Returns the stubs that were there before.
fn Model.write_stubs(edit self, new_stubs: [Jump]) -> List<Int> {
  older_stubs = @stubs.keys()
  for jump in new_stubs {
    expect @slots().has(jump.from) and not @stubs.has(jump.from)
    @stubs[jump.from] = jump.to
  }

  older_stubs
}

fn Model.add_call(edit self, routed: Routed, older_stubs: [Int]) {
  Routed { caller, call, route, .. } = routed
  Block { address, size, .. } = copy @blocks[caller]
  target = @blocks[call.target].address
  expect route.target == target
  expect @call_reaches(address, size, call, route.first_hop())
  expect route.stubs.is_empty() == @call_reaches(address, size, call, target)

  var at: Int = route.first_hop()
  for stub in route.stubs {
    expect at == stub and @stub_reaches(stub, @stubs[stub])
    at = @stubs[stub]
  }

  expect at == target
  can_share = at != route.first_hop() and older_stubs.any(stub => {
    @final_target(stub) == target and @call_reaches(address, size, call, stub)
  })

  if can_share {
    expect @calls.any(earlier => earlier.route.stubs.has(route.first_hop()))
    @outcomes.increment("route: shared")
  }

  @outcomes.increment("route: {["direct", "one stub", "chain"][min(route.stubs.size, 2)]}")
  @calls.push(routed)
}

// Why a call from a block that has been placed can't be routed, if it can't.
fn Model.obstacle(self, caller: BlockId, call: Call) -> LinkRefusal? {
  Block { address, size, .. } = @blocks.get(caller) else return :unknown_caller
  target = @blocks.get(call.target) else return :unknown_target
  if not 0 <= (call.offset else 0) <= size - @machine.jump_size { return :jump_outside_block }
  if @call_reaches(address, size, call, target.address) or @has_route(address, size, call) {
    return none
  }

  if @can_get_out(size, call) { :no_stub_room } else { :jump_trapped }
}

// Returns none if the link was refused.
fn Model.check_link(edit self, edit code: Allocator, caller: BlockId, call: Call) -> Linked? {
  if @obstacle(caller, call) is some(expected) {
    expect code.link(caller, call.target, call.offset) fails refusal and refusal == expected
    @outcomes.increment("link: {expected.name}")
    return none
  }

  linked = code.link(caller, call.target, call.offset)
  expect linked.number == @blocks[caller].next_number
  @blocks[caller].next_number += 1
  older_stubs = @write_stubs(linked.new_stubs)
  @add_call(Routed { caller, number: linked.number, call, route: linked.route }, older_stubs)
  @outcomes.increment(if caller == call.target { "link: to itself" } else { "link: to another" })
  if linked.new_stubs.size > 1 { @outcomes.increment("link: chain") }
  linked
}

// Returns true if the call was removed.
fn Model.check_unlink(edit self, edit code: Allocator, caller: BlockId, number: Int) -> Bool {
  index = @calls.find_where(routed => routed.caller == caller and routed.number == number) else {
    expect code.unlink(caller, number) fails refusal
      and refusal == if @blocks.has(caller) { :unknown_call } else { :unknown_block }
    @outcomes.increment("unlink: refused")
    return false
  }

  _ = @calls.remove(index)
  freed = code.unlink(caller, number)
  @erase_stubs(freed)
  @outcomes.increment(if freed.is_empty() { "unlink: no stub" } else { "unlink: stubs" })
  true
}

// A redirect has to do just what linking each call would, and then unlinking the old ones. So
// that's done to a copy, under a copy of the model. Returns true if it wasn't refused.
fn Model.check_redirect(edit self, edit code: Allocator, source: BlockId, target: BlockId) -> Bool {
  if not @blocks.has(source) or not @blocks.has(target) {
    expect code.redirect(source, target) fails refusal
      and refusal == if @blocks.has(source) { :unknown_target } else { :unknown_source }
    @outcomes.increment("redirect: unknown block")
    return false
  }

  listed = if source == target { List<ListedCall>() } else { @callers_of(source) }
  var by_hand = copy code, judge = copy self, expected = Redirection {}
  for call in listed {
    moved = Call { target, offset: call.offset }
    linked = judge.check_link(edit by_hand, call.caller, moved) else {
      is_trapped = judge.obstacle(call.caller, moved) == :jump_trapped
      (caller, number) = (call.caller, call.number)
      reason: RedirectRefusal = if is_trapped {
        :jump_trapped(caller, number)
      } else {
        :no_stub_room(caller, number)
      }

      expect code.redirect(source, target) fails refusal and refusal == reason
      @outcomes.increment(if is_trapped { "redirect: trapped" } else { "redirect: no stub room" })
      if not expected.new_stubs.is_empty() { @outcomes.increment("redirect: stubs made in vain") }
      return false
    }

    expected.calls.push(ListedCall { ..call, route: linked.route })
    expected.new_stubs.extend(linked.new_stubs)
  }

  for call in listed {
    expected.freed_stubs.extend(by_hand.unlink(call.caller, call.number))
  }

  expect code.redirect(source, target) == expected

  older_stubs = @write_stubs(expected.new_stubs)
  @calls.retain(routed => source == target or routed.call.target != source)
  for call in expected.calls {
    ListedCall { caller, number, offset, route } = call
    @add_call(Routed { caller, number, call: Call { target, offset }, route }, older_stubs)
  }

  @erase_stubs(expected.freed_stubs)
  if expected.new_stubs.size > 0 and expected.freed_stubs.size > 0 {
    @outcomes.increment("redirect: stubs come and go")
  }

  true
}

fn Model.erase_stubs(edit self, freed: [Size]) {
  for stub in freed { expect @stubs.swap_remove(stub) is not none }
}

fn Model.callers_of(self, id: BlockId) -> List<ListedCall> {
  @calls
    .filter(routed => routed.call.target == id)
    .sorted_by(routed => (@blocks[routed.caller].address, routed.number))
    .map(routed => ListedCall {
      caller: routed.caller,
      number: routed.number,
      offset: routed.call.offset,
      route: routed.route,
    })
}

// Returns true if the block was freed.
fn Model.check_free(edit self, edit code: Allocator, id: BlockId) -> Bool {
  calls = @callers_of(id).count(call => call.caller != id)
  if calls > 0 {
    expect code.free(id) fails :still_called(count) and count == calls
    return false
  }

  _ = @blocks.swap_remove(id)
  @calls.retain(routed => routed.caller != id)
  @freed.push(id)
  @erase_stubs(code.free(id))
  true
}

// Returns true if the blocks were freed.
fn Model.check_free_group(edit self, edit code: Allocator, group: [BlockId]) -> Bool {
  if group.find_where(id => not @blocks.has(id)) is some(first) {
    expect code.free_group(group) fails :unknown_block(position) and position == first
    @outcomes.increment("group: unknown block")
    return false
  }

  outside = group.map(id => @callers_of(id).count(call => not group.has(call.caller)))
  if outside.find_where(count => count > 0) is some(first) {
    expect code.free_group(group) fails :still_called(position, count)
      and (position, count) == (first, outside[first])
    @outcomes.increment("group: still called")
    return false
  }

  if group.all(id => code.incoming_calls(id) != 0) and not group.is_empty() {
    @outcomes.increment("group: cycle")
  }

  for id in group {
    if @blocks.swap_remove(id) is not none { @freed.push(id) }
  }

  @calls.retain(routed => not group.has(routed.caller))
  @erase_stubs(code.free_group(group))
  true
}

// Whether a block of this size would end in the region, and overlap no other block and no island.
fn Model.has_room(self, id: BlockId, size: Int) -> Bool {
  address = @blocks[id].address
  var walls = @slots() + [@machine.region_size]
  for _, block in @blocks { walls.push(block.address) }
  not walls.any(wall => address < wall < address + size + (-size).floor_mod(@machine.alignment))
}

// Returns true if the resize wasn't refused.
fn Model.check_resize(edit self, edit code: Allocator, id: BlockId, size: Int) -> Bool {
  was = copy @blocks.get(id) else {
    expect code.resize(id, size) fails :unknown_block
    @outcomes.increment("resize: unknown block")
    return false
  }

  if size < 1 or not @has_room(id, size) {
    expect code.resize(id, size) fails refusal
      and refusal == if size < 1 { :bad_size } else { :no_room }
    @outcomes.increment(if size < 1 { "resize: bad size" } else { "resize: no room" })
    return false
  }

  own = @calls.filter(routed => routed.caller == id)
  outside = own.filter(routed => (routed.call.offset else 0) + @machine.jump_size > size)
  if not outside.is_empty() {
    expect code.resize(id, size) fails :jump_outside_block(number)
      and outside.any(routed => routed.number == number)
    @outcomes.increment("resize: jump outside")
    return false
  }

  too_far = own.filter(
    routed => not @call_reaches(was.address, size, routed.call, routed.route.first_hop())
  )
  if not too_far.is_empty() {
    expect code.resize(id, size) fails :jump_out_of_range(number)
      and too_far.any(routed => routed.number == number)
    @outcomes.increment("resize: out of range")
    return false
  }

  code.resize(id, size)
  @blocks[id].size = size
  @outcomes.increment("resize: {["smaller", "same", "larger"][1 + (size - was.size).sign()]}")
  true
}

// Asks about every block that there has ever been.
fn Model.check_state(self, code: Allocator) {
  in_use = Set.of(@calls.flat_map(routed => routed.route.stubs.map(stub => Int(stub))))
  expect Set.of(@stubs.keys()) == in_use and code.stub_count() == in_use.size

  for id, block in @blocks {
    expect code.address_of(id) == block.address
    listed = @callers_of(id)
    expect code.callers_of(id) == listed
    expect code.incoming_calls(id) == listed.count(call => call.caller != id)
  }

  for id in @freed {
    expect code.address_of(id) is none and code.incoming_calls(id) is none
    expect code.callers_of(id) is none
  }
}

// Many calls can seldom all be direct, unless their targets are close together.
fn Model.random_targets(self, edit rng: Rng) -> List<BlockId> {
  var among = @blocks.keys()
  count = if rng.chance(0.25) { rng.between(5, 12) } else { rng.below(5) }
  if count > 4 and rng.chance(0.7) and rng.choice(among) is some(id) {
    center = @blocks[id].address
    among.retain(other => is_within(@machine.short_reach, center, @blocks[other].address))
  }

  var targets = List<BlockId>()
  for _ in 0..count { targets.push(rng.choice(among) else break) }
  targets
}

fn Model.random_request(self, edit rng: Rng, scale: Scale) -> Request {
  size = @machine.jump_size + rng.below(scale.unit * if rng.chance(0.1) { 60 } else { 14 })
  calls = @random_targets(edit rng).map(target => Call {
    target,
    weight: rng.below(4),
    offset: if rng.chance(0.7) { some(rng.below(size - @machine.jump_size + 1)) } else { none },
  })

  near = rng.below(@machine.region_size + 40 * scale.unit) - 20 * scale.unit
  Request { size, calls, near: if rng.chance(0.7) { near } else { none } }
}

// It's usually a block that's allocated.
fn Model.random_block(self, edit rng: Rng) -> BlockId {
  among = if rng.chance(0.05) { @freed } else { @blocks.keys() }
  rng.choice(among) else BlockId.from_number(u64(1 << 20))
}

// It's often a block and all that leads to it, with repeats.
fn Model.random_group(self, edit rng: Rng) -> List<BlockId> {
  var group = List.filled_by(rng.below(3), _ => @random_block(edit rng))
  for _ in 0..rng.below(4) {
    group.append(Set.of(group).keys().flat_map(id => @callers_of(id).map(call => call.caller)))
  }

  rng.shuffle(edit group)
  group
}

// Makes a random change to the calls. The twin is only given it if it isn't refused.
fn Model.edit_calls(edit self, edit rng: Rng, edit code: Allocator, edit twin: Allocator) {
  var block = @random_block(edit rng)
  if rng.chance(0.25) {
    block = @blocks.keys().max_by(id => @blocks[id].size) else block
  }

  other = if rng.chance(0.25) { block } else { @random_block(edit rng) }
  match rng.below(24) {
    0..=4 => {
      number = rng.between(-1, @blocks.get(block)?.next_number else 0)
      if @check_unlink(edit code, block, number) { twin.unlink(block, number) }
    }
    5..=10 => {
      // Most blocks have no callers, and only a call to its own block is likely to become trapped.
      among = if rng.chance(0.3) {
        @calls.filter(routed => routed.caller == routed.call.target)
      } else {
        @calls
      }

      source = if rng.chance(0.8) { rng.choice(among)?.call.target else block } else { block }
      if @check_redirect(edit code, source, other) { _ = twin.redirect(source, other) }
    }
    11 => {
      group = @random_group(edit rng)
      if @check_free_group(edit code, group) { twin.free_group(group) }
    }
    else => {
      size = @blocks.get(block)?.size else 1
      edge = @machine.short_reach.back + rng.between(-1, 1)
      given = if edge < size and rng.chance(0.5) { edge } else { rng.between(-1, size) }
      offset = if rng.chance(0.7) { some(given) } else { none }
      if @check_link(edit code, block, Call { target: other, offset }) is some(linked) {
        expect twin.link(block, other, offset) == linked
      }
    }
  }
}

// It's often within a byte of a size at which the answer changes.
fn Model.random_size(self, edit rng: Rng, id: BlockId) -> Int {
  Block { address, size, .. } = @blocks.get(id) else return rng.below(3)
  if rng.chance(0.3) { return rng.below(2 * size) }

  var edges: List<Int> = [1, size]
  for (low, high) in @ranges_that_fit(@machine.alignment) {
    if address < low < address + size + @machine.alignment {
      edges.push(high + @machine.alignment - address)
    }
  }

  for routed in @calls.filter(routed => routed.caller == id) {
    last_in_range = routed.route.first_hop() + @machine.short_reach.back - address
    edges.push((routed.call.offset else last_in_range) + @machine.jump_size)
  }

  edges[rng.below(edges.size)] + rng.between(-1, 1)
}

// Lengths grow with the unit, but aren't multiples of it. `spread` adds islands.
data Scale { unit: Int = 1, spread: Int = 1 }

fn random_machine(edit rng: Rng, scale: Scale) -> Machine {
  unit = scale.unit
  alignment = 1 << rng.below(2 + u64(unit).bit_width())
  stub_reach = Reach { back: rng.below(200 * unit), forward: rng.below(200 * unit) }
  Machine {
    region_size: alignment * (scale.spread * (100 * unit + rng.below(400 * unit)) / alignment),
    short_reach: Reach { back: rng.below(70 * unit), forward: rng.below(70 * unit) },
    jump_size: 1 + rng.below(3),
    stub_reach: if rng.chance(0.5) { stub_reach } else { none },
    stub_size: alignment * (1 + rng.below(max(2 * unit / alignment, 2))),
    island_spacing: alignment * ((44 * unit + rng.below(50 * unit)) / alignment),
    stubs_per_island: rng.below(6),
    alignment,
  }
}

// Runs a random machine, and returns how often each outcome came up. The twin is never given a
// request that's refused, so it would drift if a refusal changed anything. `edits` is how often
// calls are changed after each block that comes or goes, and `resizes` how often a size is.
fn run(seed: Int, scale: Scale, edits: Int = 0, resizes: Int = 0) -> Map<Text, Int> {
  var rng = random.new(seed), model = Model { machine: random_machine(edit rng, scale) }
  var code = Allocator.new(model.machine), twin = Allocator.new(model.machine)
  if model.slots().size > 64 { model.outcomes.increment("over 64 slots") }
  for _ in 0..80 {
    if rng.chance(0.4) and rng.choice(model.blocks.keys()) is some(id) {
      if model.check_free(edit code, id) { twin.free(id) }
    } else {
      request = model.random_request(edit rng, scale)
      {
        placed = code.allocate(request.size, request.calls, request.near)
        expect twin.allocate(request.size, request.calls, request.near) == placed
        model.check_placement(request, placed)
      } catch refusal {
        model.check_refusal(request, refusal)
      }
    }

    model.check_state(code)
    for _ in 0..edits {
      model.edit_calls(edit rng, edit code, edit twin)
      model.check_state(code)
    }

    for _ in 0..resizes {
      id = model.random_block(edit rng)
      size = model.random_size(edit rng, id)
      if model.check_resize(edit code, id, size) { twin.resize(id, size) }
      model.check_state(code)
    }
  }

  model.outcomes
}

// The runs would show little if they seldom got to some outcome.
fn expect_outcomes(runs: [Map<Text, Int>], operation: Str, names: [Str]) {
  expect names.filter(name => runs.sum(outcomes => outcomes.get("{operation}: {name}") else 0) < 50)
    == []
}

const route_outcomes = ["direct", "one stub", "chain", "shared"]

const request_outcomes = [
  "no near",
  "many calls, all direct",
  "many calls, some distant",
  "no hole",
  "no stub room",
  "trapped",
]

test "every answer on a small machine is what the spec asks for" {
  set_time_limit(120s)
  runs = List.filled_by(400, seed => run(seed, Scale {}))
  expect_outcomes(runs, "route", route_outcomes)
  expect_outcomes(runs, "allocate", request_outcomes)
}

// The regions have up to 2^55 bytes, and some straddle 2^32.
test "every answer on a large machine is what the spec asks for" {
  set_time_limit(120s)
  runs = List.filled_by(200, seed => {
    run(seed, Scale { unit: 1 << [4, 12, 22, 24, 32, 42][seed % 6], spread: 1 + seed % 13 })
  })

  expect_outcomes(runs, "route", route_outcomes)
  expect_outcomes(runs, "allocate", request_outcomes)
  expect runs.count(outcomes => outcomes.has("over 64 slots")) >= 50
}

test "every answer is what the spec asks for when calls are changed after placement" {
  set_time_limit(120s)
  runs = List.filled_by(500, seed => {
    unit = 1 << [0, 0, 0, 12, 24, 42][seed % 6]
    run(seed, Scale { unit, spread: if unit > 1 { 1 + seed % 5 } else { 1 } }, edits: 1 + seed % 4)
  })

  links = ["to itself", "to another", "chain"][..] + LinkRefusal.all.map(refusal => refusal.name)
  expect_outcomes(runs, "link", links)
  expect_outcomes(runs, "unlink", ["no stub", "stubs", "refused"])
  refusals = ["unknown block", "trapped", "no stub room", "stubs made in vain"]
  expect_outcomes(runs, "redirect", refusals[..] + ["stubs come and go"])
  expect_outcomes(runs, "group", ["unknown block", "still called", "cycle"])
}

test "every answer is what the spec asks for when blocks are resized" {
  set_time_limit(120s)
  runs = List.filled_by(300, seed => {
    unit = 1 << [0, 0, 0, 12, 24, 42][seed % 6]
    run(seed, Scale { unit }, edits: seed % 5, resizes: 2)
  })

  refusals = ["unknown block", "bad size", "no room", "jump outside", "out of range"]
  expect_outcomes(runs, "resize", refusals[..] + ["smaller", "same", "larger"])
}

// The targets are out of reach of every hole, and there are about as many of them as a block has
// slots in reach. So a request often only fits if the right calls share each stub.
fn run_short_of_slots(seed: Int) -> Map<Text, Int> {
  var rng = random.new(seed)
  machine = Machine {
    region_size: 64 * 24,
    short_reach: Reach { back: rng.between(60, 150), forward: rng.between(60, 150) },
    stub_reach: if seed % 4 == 0 {
      some(Reach { back: 64 * 24 - 1, forward: 1 << 56 })
    } else {
      none
    },
    stub_size: 2,
    island_spacing: 64,
    stubs_per_island: rng.between(1, 2),
  }

  var code = Allocator.new(machine), model = Model { machine }
  gap = Request { size: 64 - 2 * machine.stubs_per_island, calls: [], near: 0 }
  for _ in 0..13 { model.check_placement(gap, code.allocate(gap.size)) }
  targets = model.blocks.keys()
  slots = machine.stubs_per_island * (machine.short_reach.back + machine.short_reach.forward) / 64
  for _ in 0..40 {
    (size, target_count) = (rng.between(40, gap.size), slots + rng.between(0, 1))
    calls = List.filled_by(rng.between(target_count, 12), index => Call {
      target: targets[if index < target_count { index } else { rng.below(target_count) }],
      offset: if rng.chance(0.9) { some(rng.below(size)) } else { none },
    })

    var request = Request { size, calls, near: rng.between(64 * 13, machine.region_size) }
    rng.shuffle(edit request.calls)
    placed = code.allocate(size, request.calls, request.near) catch refusal {
      model.check_refusal(request, refusal)
      continue
    }

    model.check_placement(request, placed)
    model.check_state(code)
    if rng.chance(0.9) { expect model.check_free(edit code, placed.block) }
  }

  model.outcomes
}

test "up to twelve calls get the best hole whenever their stubs fit there" {
  set_time_limit(120s)
  runs = List.filled_by(300, seed => run_short_of_slots(seed))
  expect_outcomes(runs, "route", ["one stub", "shared"])
  expect_outcomes(runs, "allocate", ["many calls, some distant", "no stub room"])
}
