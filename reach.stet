// An allocator for machine code that places each block within short-branch distance of the blocks
// that it calls, and relays the calls that it can't through shared stubs.

pub module

import idmap
import ./blocks { Blocks, row_of, stamp_of }
import ./holes { Holes }
import ./machine { Branch, Layout, Sites }
import ./runs { Runs }
import ./search { Partner, Search, Wish }
import ./stubs { Hop, Routing, Stubs, is_to_stub, is_in_range, stubs_in_range }

pub type Machine = machine.Machine
pub type Reach = machine.Reach
pub type BadMachine = machine.BadMachine
pub type Route = stubs.Route
pub type Jump = stubs.Jump
pub type Block = blocks.Block

// Names a block in the allocator that placed it. Once the block is freed, its id finds nothing.
pub type BlockId = idmap.Id<Block>

pub data Call {
  target: BlockId,
  // How much it matters that this call is direct, such as how often it runs.
  weight: Size = 1,
  // Where in the block the jump starts. Without one, the route works for a jump anywhere in it.
  offset: Int? = none,
}

pub data Placement {
  block: BlockId,
  address: Size,
  // There's one for each call, in the same order.
  routes: List<Route>,
  // The stubs that were made for this block, which the caller has to write. The rest are shared.
  new_stubs: List<Jump>,
}

// Why a block wasn't placed. The number in a case is the position of the call that's at fault.
pub type Refusal =
  | bad_size
  | unknown_target(Int)
  | jump_outside_block(Int)
  | jump_trapped(Int)
  | no_hole
  | no_stub_room

pub Refusal is Shown {
  fn text(self) -> Text {
    match self {
      :bad_size => "a block must have at least one byte"
      :unknown_target(call) => "call {call} is to a block that isn't allocated"
      :jump_outside_block(call) => "the jump of call {call} doesn't fit inside its block"
      :jump_trapped(call) => "the jump of call {call} may be too far inside its block to leave it"
      :no_hole => "no hole is large enough for the block"
      :no_stub_room => "no hole was found with room nearby for the block's stubs"
    }
  }
}

// Why a block wasn't freed. `still_called` has the number of calls that lead to it.
pub type FreeRefusal = unknown_block | still_called(Size)

pub FreeRefusal is Shown {
  fn text(self) -> Text {
    match self {
      :unknown_block => "the block isn't allocated"
      :still_called(calls) => "the block is still the target of {calls.with_noun("call", "calls")}"
    }
  }
}

// A block's links are what it has to remember of its calls, to undo them: where each jump lands.
pub type Allocator { layout: Layout, holes: Holes, stubs: Stubs, blocks: Blocks, links: Runs }
  // No two blocks have the same run of links.
  claim every row: Int {
    @blocks.entry(row).links == 0 or not @links.numbers(@blocks.entry(row).links).is_empty()
  }
  claim every row: Int, other: Int {
    row == other
      or @blocks.entry(row).links == 0
      or @blocks.entry(row).links != @blocks.entry(other).links
  }
  // Once a block has been freed, its id never finds anything again.
  claim every pub method {
    every id: BlockId {
      if (old self).was_freed(id) { @was_freed(id) and @address_of(id) is none }
    }
  }

// Takes time and memory in proportion to the number of islands.
pub fn Allocator.new(description: Machine) -> Allocator fails BadMachine {
  layout = Layout.new(description)
  var free_bytes = Holes.new()
  layout.each_gap((start, size) => free_bytes.release(start, size))
  Allocator {
    layout,
    holes: free_bytes,
    stubs: Stubs.new(layout),
    blocks: Blocks.new(),
    links: Runs.new(),
  }
}

// Places a block, and routes its calls. If some hole makes every call direct, the block goes in
// one. Otherwise it goes where the most weight is direct, and the other calls go through stubs.
// Among equals it takes the address nearest to `near`, which by default is the target of the
// heaviest call, or else 0.
pub fn Allocator.allocate(edit self, size: Int, calls: [Call] = [], near: Int? = none) -> Placement
    fails Refusal {
  // The block's id is new, and no other block moves or goes.
  claim if succeeds {
    (old self).address_of(result.block) is none and every id: BlockId {
      @address_of(id)
        == if id == result.block { some(result.address) } else { (old self).address_of(id) }
    }
  }

  claim if fails and not (fails :no_stub_room) { identical(self, old self) }
  claim if succeeds {
    result.routes.size == calls.size and every index, call in calls {
      (old self).is_sound(result.routes[index], call, result.address, size)
    }
  }

  if size < 1 { fail :bad_size }
  if size > @layout.machine.region_size { fail :no_hole }
  for call in calls {
    @blocks.prefetch(row_of(call.target))
    @stubs.prefetch_target(row_of(call.target))
  }

  branches = @checked_branches(size, calls)
  wish = @wish(size, calls, branches, near)
  var hops = List<Hop>()
  hops.reserve(calls.size)
  Routing { address, routes, new_stubs } = @find_routing(wish, branches, edit hops)
  check_routes(@layout.machine, address, branches, routes)

  @holes.occupy(address, wish.size)
  prove every branch in branches { @blocks.entry(branch.target_row).is_live() }
  for branch in branches {
    invariant every row: Int { @blocks.keeps_block(old @blocks, row) }

    @blocks.add_call(branch.target_row)
  }

  block = @blocks.add(address, wish.size, @links.add(hops))
  proof blocks.only_one_id_matches(block)
  Placement { block, address, routes, new_stubs }
}

// Frees a block that no other block calls. Returns the addresses of the stubs that went with it.
//
// It's inlined so that a caller who ignores the reason for a refusal doesn't pay to look it up.
pub inline fn Allocator.free(edit self, id: BlockId) -> ignorable List<Size> fails FreeRefusal {
  claim succeeds == ((old self).incoming_calls(id) == 0)
  claim if fails { identical(self, old self) }
  claim if succeeds { @address_of(id) is none and @was_freed(id) }
  claim every other: BlockId {
    other == id or @address_of(other) == (old self).address_of(other)
  }

  proof blocks.only_one_id_matches(id)
  if @blocks.is_uncalled(row_of(id)) { return @free_uncalled(id) }
  if not @blocks.has(id) { fail :unknown_block }
  fail :still_called(@blocks.calls_if_called(row_of(id)))
}

// Returns none if the block has been freed.
pub fn Allocator.address_of(self, id: BlockId) -> Size? {
  if @blocks.has(id) { @blocks.address(row_of(id)) } else { none }
}

// Counts the calls that lead to a block, or returns none if it has been freed.
pub fn Allocator.incoming_calls(self, id: BlockId) -> Size? {
  if @blocks.has(id) { @blocks.incoming_calls(row_of(id)) } else { none }
}

pub fn Allocator.stub_count(self) -> Size { @stubs.count() }

fn Allocator.free_uncalled(edit self, id: BlockId) -> List<Size> fails FreeRefusal {
  proved require @blocks.is_uncalled(row_of(id))
  claim succeeds == (old @blocks).has(id)
  claim if fails { identical(self, old self) }
  claim if succeeds {
    @blocks.entry(row_of(id)).stamp == stamp_of(id) + 1
      and every row: Int { row == row_of(id) or @blocks.keeps_block(old @blocks, row) }
  }

  @blocks.prefetch(row_of(id))
  if not @blocks.has(id) { fail :unknown_block }

  row = row_of(id)
  run = @blocks.links(row)
  length = @links.each(run, hop => {
    if is_to_stub(hop) { @stubs.prefetch_hop(hop) } else { @blocks.prefetch(hop >> 1) }
  })

  @holes.release(@blocks.address(row), @blocks.size(row))
  var freed = List<Size>()
  for index in 0..length {
    invariant @blocks.entry(row).calls == 0
    invariant every other: Int { @blocks.keeps_block(old @blocks, other) }

    @blocks.remove_call(@stubs.disconnect(@layout, @links.get(run, index), edit freed))
  }

  @links.remove(run, length)
  @blocks.remove(row)
  freed
}

fn Allocator.checked_branches(self, size: Size, calls: [Call]) -> List<Branch> fails Refusal {
  claim if succeeds {
    result.size == calls.size and every index, call in calls {
      @address_of(call.target) == result[index].target
        and result[index].target_row == row_of(call.target)
        and result[index].sites.first == (call.offset else 0)
        and result[index].sites.last == (call.offset else size - @layout.machine.jump_size)
    }
  }

  var branches = List<Branch>()
  branches.reserve_exact(calls.size)
  last_site = size - @layout.machine.jump_size
  for index, call in calls {
    target = @address_of(call.target) else fail :unknown_target(index)
    (first, last) = if call.offset is some(offset) { (offset, offset) } else { (0, last_site) }
    if not 0 <= first <= last <= last_site { fail :jump_outside_block(index) }

    sites = Sites { first, last }
    reachable = sites.destinations(@layout.machine.short_reach, 0)
    if reachable.low >= 0 and reachable.high < size { fail :jump_trapped(index) }
    branches.push(Branch { sites, target, target_row: row_of(call.target) })
  }

  branches
}

fn Allocator.wish(self, size: Size, calls: [Call], branches: [Branch], near: Int?) -> Wish {
  partners = List.filled_by(calls.size, index => Partner {
    window: branches[index].sites.origins(@layout.machine.short_reach, branches[index].target),
    weight: calls[index].weight,
  })

  heaviest = calls.find_max_by(call => call.weight)
  anchor = near else heaviest.map(index => branches[index].target) else 0

  // An anchor outside the region ranks the addresses just as the region's nearer end does.
  Wish {
    size: @layout.padded(size),
    anchor: anchor.clamp(0, @layout.machine.region_size),
    partners,
  }
}

// Chooses the block's address, and makes the stubs that it needs there.
fn Allocator.find_routing(
  edit self,
  wish: Wish,
  branches: [Branch],
  edit hops: List<Hop>,
) -> Routing fails Refusal {
  claim identical(self, Allocator { ..old self, stubs: @stubs })
  claim if fails and not (fails :no_stub_room) { identical(@stubs, old @stubs) }

  var refusal = Refusal.no_hole
  if search.quick_address(@holes, @layout, wish) is some(address) {
    {
      return @stubs.connect_all(@layout, address, branches, edit hops)
    } catch _ {
      refusal = :no_stub_room
    }
  }

  var candidates = Search.new(@layout, wish)
  while candidates.best(@holes) is some(address) {
    invariant refusal is :no_stub_room or identical(@stubs, old @stubs)

    return @stubs.connect_all(@layout, address, branches, edit hops) catch blocked {
      candidates.restrict(@layout, @stubs.past_dead_end(@layout, address, blocked.branch))
      candidates.reject(@layout, @stubs.hopeless_around(@layout, address, blocked.branch))
      refusal = :no_stub_room
      continue
    }
  }

  fail refusal
}

// A jump that's out of range would silently run the wrong code, so none leaves unchecked.
fn check_routes(description: Machine, address: Size, branches: [Branch], routes: [Route]) {
  require routes.size == branches.size
  claim every index, branch in branches {
    routes[index].target == branch.target
      and is_in_range(routes[index], description, address, branch.sites)
  }

  for index, branch in branches {
    route = routes[index]
    if route.target != branch.target or not is_in_range(route, description, address, branch.sites) {
      panic("a route leads to its target by jumps that are in range")
    }
  }
}

spec fn Allocator.was_freed(self, id: BlockId) -> Bool {
  @blocks.entry(row_of(id)).stamp > stamp_of(id)
}

// Whether a route ends at a call's target, and each of its jumps is in range, from every place in
// the block where the call's jump may be.
spec fn Allocator.is_sound(self, route: Route, call: Call, address: Int, size: Int) -> Bool {
  limit = @layout.machine.short_reach
  first_hop = if route.stubs.is_empty() { route.target } else { route.stubs[0] }
  @address_of(call.target) == route.target
    and stubs_in_range(route, @layout.machine)
    and every offset in (call.offset else 0)..=(call.offset else size - @layout.machine.jump_size) {
      -limit.back <= first_hop - (address + offset) <= limit.forward
    }
}
