// Checks each of the allocator's answers against the spec, by trying every byte of a small region.
// The model uses none of the package's arithmetic.
import random { Rng }
import reach { Allocator, BlockId, Call, Machine, Placement, Reach, Refusal }

data Request { size: Int, calls: List<Call>, near: Int }

type Block { address: Int, size: Int, targets: List<BlockId>, stubs: List<Int> }

// `stubs` has what a translator would have written: where the stub at each address jumps.
type Model {
  machine: Machine,
  blocks: Map<BlockId, Block> = Map(),
  stubs: Map<Int, Int> = Map(),
  outcomes: Map<Text, Int> = Map(),
}

fn is_within(limit: Reach, from: Int, to: Int) -> Bool { -limit.back <= to - from <= limit.forward }

fn Model.stub_reaches(self, from: Int, to: Int) -> Bool {
  if @machine.stub_reach is some(limit) { is_within(limit, from, to) } else { true }
}

fn Model.call_reaches(self, address: Int, size: Int, call: Call, to: Int) -> Bool {
  if call.offset is some(offset) { return is_within(@machine.short_reach, address + offset, to) }
  for offset in 0..=size - @machine.jump_size {
    if not is_within(@machine.short_reach, address + offset, to) { return false }
  }

  true
}

fn Model.distant_calls(self, request: Request, address: Int) -> List<Call> {
  request.calls.filter(call => {
    not @call_reaches(address, request.size, call, @blocks[call.target].address)
  })
}

fn Model.slots(self) -> List<Int> {
  var slots = List<Int>(), island = 0
  while island + @machine.stubs_per_island * @machine.stub_size <= @machine.region_size {
    for number in 0..@machine.stubs_per_island { slots.push(island + number * @machine.stub_size) }
    island += @machine.island_spacing
  }

  slots
}

// Returns every address at which a block would overlap no block and no island.
fn Model.fits(self, size: Int) -> List<Int> {
  var is_used = List.filled(@machine.region_size, false), fits = List<Int>(), run = 0
  for slot in @slots() { is_used[slot..slot + @machine.stub_size].fill(true) }
  for _, block in @blocks {
    is_used[block.address..block.address + block.size].fill(true)
  }

  for address in reverse 0..is_used.size {
    run = if is_used[address] { 0 } else { run + 1 }
    if run >= size and address % @machine.alignment == 0 { fits.push(address) }
  }

  fits
}

fn Model.best(self, request: Request, fits: [Int]) -> Int? {
  fits.min_by(address => {
    distant = @distant_calls(request, address)
    (distant.sum(call => Int(call.weight)), distant.size, (address - request.near).abs(), address)
  })
}

fn Model.final_target(self, stub: Int) -> Int {
  var address = stub
  while @stubs.get(address) is some(next) { address = next }
  address
}

// Whether a call could get through, if it had all the free slots to itself.
fn Model.has_route(self, address: Int, size: Int, call: Call) -> Bool {
  target = @blocks[call.target].address
  usable = @slots().filter(slot => not @stubs.has(slot) or @final_target(slot) == target)
  var reached = usable.filter(slot => @call_reaches(address, size, call, slot)), done = 0
  while reached.get(done) is some(found) {
    from = copy found
    if @stubs.has(from) or @stub_reaches(from, target) { return true }
    for slot in usable.filter(slot => @stub_reaches(from, slot)) { _ = reached.push_unique(slot) }
    done += 1
  }

  false
}

// Whether the calls can be routed from an address, however they compete for slots.
fn Model.is_surely_routable(self, request: Request, address: Int) -> Bool {
  distant = @distant_calls(request, address)
  if distant.size == 1 { return @has_route(address, request.size, distant[0]) }
  free = @slots().filter(slot => not @stubs.has(slot))
  distant.all(call => {
    @machine.stub_reach is none
      and free.count(slot => @call_reaches(address, request.size, call, slot)) >= distant.size
  })
}

fn Model.check_refusal(edit self, request: Request, refusal: Refusal) {
  if refusal is :jump_trapped(index) {
    expect not [-1, request.size].any(
      to => @call_reaches(0, request.size, request.calls[index], to)
    )
  } else if @best(request, @fits(request.size)) is some(best) {
    expect refusal == :no_stub_room and not @is_surely_routable(request, best)
    @outcomes.increment("no stub room")
  } else {
    expect refusal == :no_hole
    @outcomes.increment("no hole")
  }
}

fn Model.check_placement(edit self, request: Request, placed: Placement) {
  fits = @fits(request.size)
  expect fits.has(placed.address) and placed.routes.size == request.calls.size
  if fits.any(address => @distant_calls(request, address).is_empty()) {
    expect placed.routes.all(route => route.stubs.is_empty())
  }

  best = @best(request, fits) else panic("the block's own address fits")
  if @is_surely_routable(request, best) { expect placed.address == best }

  older_stubs = @stubs.keys()
  for jump in placed.new_stubs {
    expect @slots().has(jump.from) and not @stubs.has(jump.from)
    @stubs[jump.from] = jump.to
  }

  for index, call in request.calls {
    route = placed.routes[index]
    target = @blocks[call.target].address
    expect route.target == target
    expect @call_reaches(placed.address, request.size, call, route.first_hop())
    expect route.stubs.is_empty() == @call_reaches(placed.address, request.size, call, target)

    var at: Int = route.first_hop()
    for stub in route.stubs {
      expect at == stub and @stub_reaches(stub, @stubs[stub])
      at = @stubs[stub]
    }

    expect at == target
    can_share = at != route.first_hop() and older_stubs.any(stub => {
      @final_target(stub) == target and @call_reaches(placed.address, request.size, call, stub)
    })

    if can_share {
      expect older_stubs.has(route.first_hop())
        or placed.routes[..index].any(earlier => earlier.stubs.has(route.first_hop()))
      @outcomes.increment("shared")
    }

    @outcomes.increment(["direct", "one stub", "chain"][min(route.stubs.size, 2)])
  }

  @blocks[placed.block] = Block {
    address: placed.address,
    size: request.size,
    targets: request.calls.map(call => call.target),
    stubs: placed.routes.flat_map(route => route.stubs.map(stub => Int(stub))),
  }
}

// Returns true if the block was freed.
fn Model.check_free(edit self, edit code: Allocator, id: BlockId) -> Bool {
  calls = @blocks.values().sum(block => block.targets.count(target => target == id))
  if calls > 0 {
    expect code.free(id) fails :still_called(count) and count == calls
    return false
  }

  _ = @blocks.swap_remove(id)
  for stub in code.free(id) { expect @stubs.swap_remove(stub) is not none }
  true
}

fn Model.random_request(self, edit rng: Rng) -> Request {
  size = @machine.jump_size + rng.below(if rng.chance(0.1) { 60 } else { 14 })
  var calls = List<Call>()
  for _ in 0..rng.below(5) {
    target = rng.choice(@blocks.keys()) else break
    offset = if rng.chance(0.7) { some(rng.below(size - @machine.jump_size + 1)) } else { none }
    calls.push(Call { target, weight: rng.below(4), offset })
  }

  Request { size, calls, near: rng.below(@machine.region_size + 40) - 20 }
}

fn random_machine(edit rng: Rng) -> Machine {
  alignment = 1 << rng.below(3)
  stub_reach = Reach { back: rng.below(200), forward: rng.below(200) }
  Machine {
    region_size: alignment * ((100 + rng.below(400)) / alignment),
    short_reach: Reach { back: rng.below(70), forward: rng.below(70) },
    jump_size: 1 + rng.below(3),
    stub_reach: if rng.chance(0.5) { stub_reach } else { none },
    stub_size: alignment * (1 + rng.below(2)),
    island_spacing: alignment * ((44 + rng.below(50)) / alignment),
    stubs_per_island: rng.below(6),
    alignment,
  }
}

// Runs a random machine, and returns how often each outcome came up. The twin is never given a
// request that's refused, so it would drift if a refusal changed anything.
fn run(seed: Int) -> Map<Text, Int> {
  var rng = random.new(seed), model = Model { machine: random_machine(edit rng) }
  var code = Allocator.new(model.machine), twin = Allocator.new(model.machine)
  for _ in 0..80 {
    if rng.chance(0.4) and rng.choice(model.blocks.keys()) is some(id) {
      if model.check_free(edit code, id) { twin.free(id) }
    } else {
      request = model.random_request(edit rng)
      {
        placed = code.allocate(request.size, request.calls, request.near)
        expect twin.allocate(request.size, request.calls, request.near) == placed
        model.check_placement(request, placed)
      } catch refusal {
        model.check_refusal(request, refusal)
      }
    }

    in_use = Set.of(model.blocks.values().flat_map(block => block.stubs))
    expect Set.of(model.stubs.keys()) == in_use and code.stub_count() == in_use.size
  }

  model.outcomes
}

test "every answer is what the spec asks for" {
  set_time_limit(120s)
  var totals = Map<Text, Int>()
  for seed in 0..400 {
    for outcome, count in run(seed) { totals.get_or_insert(outcome, 0) += count }
  }

  // The runs would show little if they never got to some outcome.
  for outcome in ["direct", "one stub", "chain", "shared", "no hole", "no stub room"] {
    expect totals[outcome] >= 50
  }
}
