// An allocator for machine code that places each block within short-branch distance of the blocks
// that it calls, and relays the calls that it can't through shared stubs.

pub module

part bookkeeping
part proofs/bytes
part proofs/calls
part proofs/direct
part proofs/groups
part proofs/redirect
part proofs/resize
part rules

import idmap
import ./advice { Setback }
import ./attempts { connect_somehow }
import ./blocks { Blocks, row_of, stamp_of }
import ./holes { Holes }
import ./hops { Hop, is_stub_hop, is_to_stub, row_at }
import ./jumps { Jumps, adds_jumps, is_written, loses_jumps, removes_jumps, swaps_jumps }
import ./links { Link, Links, LiveCall, LiveCalls, is_key }
import ./machine { Branch, Layout, Sites }
import ./proofs/terms { are_distinct, is_int }
import ./search { Partner, Search, Wish }
import ./span { Span }
import ./stubs { Routing, Stubs, way_of }

pub type Machine = machine.Machine
pub type Reach = machine.Reach
pub type BadMachine = machine.BadMachine
pub type Route = stubs.Route
pub type Jump = jumps.Jump
pub type Block = blocks.Block

// Names a block in the allocator that placed it. Once the block is freed, its id finds nothing.
pub type BlockId = idmap.Id<Block>

pub data Call {
  target: BlockId,
  // How much it matters that this call is direct, such as how often it runs.
  weight: Size = 1,
  // Where in the block the jump starts. Without one, the route works for a jump anywhere in it.
  offset: Int? = none,
}

pub data Placement {
  block: BlockId,
  address: Size,
  // There's one for each call, in the same order.
  routes: List<Route>,
  // The stubs that were made for this block, which the caller has to write. The rest are shared.
  new_stubs: List<Jump>,
}

// A call that was added to a block, and the stubs that were made for it, which the caller has to
// write.
pub data Linked { number: Int, route: Route, new_stubs: List<Jump> }

// A call that leads to some block. A caller's calls are numbered from 0, in the order it got them.
pub data ListedCall { caller: BlockId, number: Int, offset: Int?, route: Route }

// To keep every call working throughout, write the new stubs, then patch the calls' jumps, and then
// erase the stubs that were freed.
pub data Redirection {
  // The calls that were moved, with their new routes, in the order that they're listed.
  calls: List<ListedCall> = [],
  new_stubs: List<Jump> = [],
  freed_stubs: List<Size> = [],
}

// Why a block wasn't placed. The number in a case is the position of the call that's at fault.
pub type Refusal =
  | bad_size
  | unknown_target(Int)
  | jump_outside_block(Int)
  | jump_trapped(Int)
  | no_hole
  | no_stub_room

pub Refusal is Shown {
  fn text(self) -> Text {
    match self {
      :bad_size => "a block must have at least one byte"
      :unknown_target(call) => "call {call} is to a block that isn't allocated"
      :jump_outside_block(call) => "the jump of call {call} doesn't fit inside its block"
      :jump_trapped(call) => "the jump of call {call} may be too far inside its block to leave it"
      :no_hole => "no hole is large enough for the block"
      :no_stub_room => "no hole was found with room nearby for the block's stubs"
    }
  }
}

// Why a block wasn't freed. `still_called` has the number of calls that lead to it.
pub type FreeRefusal = unknown_block | still_called(Size)

pub FreeRefusal is Shown {
  fn text(self) -> Text {
    match self {
      :unknown_block => "the block isn't allocated"
      :still_called(calls) => "the block is still the target of {calls.with_noun("call", "calls")}"
    }
  }
}

// Why a group wasn't freed. Each case has the position of the first block that's at fault, and
// `still_called` then has the number of calls that lead to it from outside the group.
pub type GroupRefusal = unknown_block(Int) | still_called(Int, Size)

pub GroupRefusal is Shown {
  fn text(self) -> Text {
    match self {
      :unknown_block(position) => "block {position} of the group isn't allocated"
      :still_called(position, calls) =>
        "block {position} is still the target of {calls.with_noun("call", "calls")} from outside"
    }
  }
}

pub table LinkRefusal | message: Str {
  unknown_caller      | "the calling block isn't allocated"
  unknown_target      | "the call is to a block that isn't allocated"
  jump_outside_block  | "the jump doesn't fit inside its block"
  jump_trapped        | "the jump may be too far inside its block to leave it"
  no_stub_room        | "every way to the target needs a stub where there's no room for one"
}

pub LinkRefusal is Shown {
  fn text(self) -> Text { @message }
}

pub table UnlinkRefusal | message: Str {
  unknown_block         | "the block isn't allocated"
  unknown_call          | "the block has no call with that number"
}

pub UnlinkRefusal is Shown {
  fn text(self) -> Text { @message }
}

// Why no call was moved. The last two cases have the caller and number of the first that can't be.
pub type RedirectRefusal =
  | unknown_source
  | unknown_target
  | jump_trapped(BlockId, Int)
  | no_stub_room(BlockId, Int)

pub RedirectRefusal is Shown {
  fn text(self) -> Text {
    match self {
      :unknown_source => "the block that the calls lead to isn't allocated"
      :unknown_target => "the block that the calls would move to isn't allocated"
      :jump_trapped(_, call) =>
        "call {call} of a caller may be too far inside its block to leave it"
      :no_stub_room(_, call) => "call {call} of a caller needs a stub where there's no room for one"
    }
  }
}

// Why a block wasn't resized. The last two cases have the number of a call that would stop working.
pub type ResizeRefusal =
  | unknown_block
  | bad_size
  | no_room
  | jump_outside_block(Int)
  | jump_out_of_range(Int)

pub ResizeRefusal is Shown {
  fn text(self) -> Text {
    match self {
      :unknown_block => "the block isn't allocated"
      :bad_size => "a block must have at least one byte"
      :no_room => "the block would run into another block, an island or the region's end"
      :jump_outside_block(call) => "the jump of call {call} would no longer fit inside its block"
      :jump_out_of_range(call) =>
        "call {call} has no offset, and its jump would be out of range from the block's end"
    }
  }
}

// The other tables all agree with the calls in `links`.
pub type Allocator { layout: Layout, holes: Holes, stubs: Stubs, blocks: Blocks, links: Links }
  claim identical(@stubs.layout, @layout), @holes.is_valid(), shares_bytes(@layout, @holes, @blocks)
  claim agree(@layout, @blocks, @stubs, @links)
  claim records_routes(@stubs, @links.calls), numbers_blocks(@blocks, @links)
  claim every pub method { @layout.machine == old @layout.machine }
  // Once a block has been freed, its id never finds anything again.
  claim every pub method {
    every id: BlockId {
      if (old self).was_freed(id) { @was_freed(id) and @address_of(id) is none }
    }
  }
  // A block never takes back a number.
  claim every pub method {
    every id: BlockId {
      if @address_of(id) is not none and (old self).address_of(id) is not none {
        @numbers_used(id) >= (old self).numbers_used(id)
      }
    }
  }

// Takes time and memory in proportion to the number of islands, and a bit for each slot.
pub fn Allocator.new(description: Machine) -> Allocator fails BadMachine {
  claim if succeeds {
    result.layout.machine == description and result.calls().is_empty() and result.jumps().is_empty()
  }

  claim if succeeds {
    every id: BlockId { result.address_of(id) is none }
  }

  layout = Layout.new(description)
  var free_bytes = Holes.new()
  for number in 0..layout.gap_count() {
    invariant free_bytes.is_valid() and every byte: Int {
      free_bytes.is_free(byte)
        == (0 <= byte < layout.gap_start(number) and not layout.machine.is_in_island(byte))
    }

    gap = layout.gap(number)
    if not gap.is_empty() { free_bytes.release(gap.low, gap.size()) }
  }

  (relays, table, known) = (Stubs.new(layout), Blocks.new(), Links.new())
  prove every row: Int {
    calls_to(known.calls, row) == 0 and calls_onto(known.calls, row) == 0
  }

  prove counts_calls(layout, table, known.calls)
  prove routes_calls(relays, known.calls)
  prove shares_bytes(layout, free_bytes, table)
  Allocator { layout, holes: free_bytes, stubs: relays, blocks: table, links: known }
}

// Places a block, and routes its calls. If some hole makes every call direct, the block goes in
// one. Otherwise it goes where the most weight is direct, and the other calls go through stubs.
// Among equals it takes the address nearest to `near`, which by default is the target of the
// heaviest call, or else 0. If the stubs don't fit there, it samples the other holes.
pub fn Allocator.allocate(edit self, size: Int, calls: [Call] = [], near: Int? = none) -> Placement
    fails Refusal {
  // The block's id is new, and no other block moves or goes.
  claim if succeeds {
    (old self).address_of(result.block) is none and every id: BlockId {
      @address_of(id)
        == if id == result.block { some(result.address) } else { (old self).address_of(id) }
    }
  }

  claim if succeeds {
    every id: BlockId {
      @size_asked(id) == if id == result.block { size } else { (old self).size_asked(id) }
    }
  }

  // Its calls are numbered in order, with the routes that it returns, and their jumps are in range.
  claim if succeeds {
    result.routes.size == calls.size == @numbers_used(result.block) and every index, call in calls {
      @has_call(result.block, index, call.target, call.offset, result.routes[index])
        and (old self).is_sound(result.routes[index], call, result.address, size)
    }
  }

  claim if succeeds {
    every id: BlockId, number: Int {
      (id == result.block and 0 <= number < calls.size)
        or @call(id, number) == (old self).call(id, number)
    }
  }

  // Writing the new stubs makes every route work, and overwrites no other stub.
  claim if succeeds {
    adds_jumps((old self).jumps(), result.new_stubs, @jumps())
      and (every jump in result.new_stubs {
        @layout.machine.is_slot(jump.from) and @layout.machine.stub_reaches(jump.from, jump.to)
      })
      and every route in result.routes { is_written(@jumps(), route.stubs, route.target) }
  }

  // If some hole reaches all the targets directly, the request is granted, and uses no stub.
  claim if any address: Size { (old self).is_direct_hole(address, size, calls) } {
    succeeds
      and result.new_stubs.is_empty()
      and every route in result.routes { route.stubs.is_empty() }
  }

  // A refusal changes nothing.
  claim if fails { @is_unchanged_from(old self) }
  claim if fails and not (fails :no_stub_room) { identical(self, old self) }

  proof direct_hole_is_usable(self, size, calls)
  if size < 1 { fail :bad_size }
  if size > @layout.machine.region_size { fail :no_hole }
  for call in calls {
    @blocks.prefetch(row_of(call.target))
    @stubs.prefetch_target(row_of(call.target))
    @links.prefetch_target(row_of(call.target))
  }

  branches = @checked_branches(size, calls)
  for branch in branches { @links.prefetch_caller_of(branch.target_row) }
  wish = @wish(size, calls, branches, near)
  var hops = List<Hop>()
  hops.reserve(calls.size)
  proof {
    targets_are_known(self, branches)
    direct_hole_meets_wish(self, size, calls, branches, wish)
  }

  Routing { address, routes, new_stubs } =
    find_routing(@layout, @holes, edit @stubs, wish, branches, edit hops)

  @holes.occupy(address, wish.size)
  block = @blocks.add(address, size)
  proof {
    takes_free_bytes(@layout, old @holes, @holes, old @blocks, @blocks, row_of(block))
    changes_unused_row(@layout, old @blocks, @blocks, @links.calls, row_of(block))
    keeps_routes(old @stubs, @stubs, @links.calls, hops)
    prove every index, call in calls {
      jump_reaches(@layout, address, size, call.offset, routes[index].first_hop())
    } by {
      sites_reach(
        @layout,
        address,
        size,
        call.offset,
        branches[index].sites,
        routes[index].first_hop(),
      )
    }
  }

  spec uncounted = @blocks
  add_calls(@layout, edit @blocks, @stubs, edit @links, block, calls, hops, routes)
  proof {
    keeps_bytes(@layout, @holes, uncounted, @blocks)
    blocks.only_one_id_matches(block)
    prove every index, route in routes { is_written(@stubs.jumps, route.stubs, route.target) } by {
      stubs.way_is_written(@stubs, hops[index], way_of(route, branches[index].target_row))
    }

    stubs.jumps_are_sound(@stubs)
  }

  Placement { block, address, routes, new_stubs }
}

// Moves a block's end. Its calls keep their offsets and routes, which have to suit the new size.
pub fn Allocator.resize(edit self, id: BlockId, size: Int) fails ResizeRefusal {
  spec is_known = (old self).address_of(id) is not none

  // The block gets its new size, and no other's changes. No block moves, and no call changes.
  claim every other: BlockId {
    @address_of(other) == (old self).address_of(other)
      and @size_asked(other)
        == if succeeds and other == id { size } else { (old self).size_asked(other) }
  }

  claim identical(@links.calls, old @links.calls), @links.keeps_numbers(old @links)
  claim identical(@stubs, old @stubs)

  // It only takes bytes that were vacant, and those that it gives up are vacant now.
  claim every byte: Int {
    @is_own_or_vacant(byte, id) == (old self).is_own_or_vacant(byte, id)
  }

  // It's only refused for these reasons.
  claim (fails :unknown_block) == not is_known, (fails :bad_size) == (is_known and size < 1)
  claim (fails :no_room) == (is_known and size > 0 and not (old self).has_room(id, size))
  claim if fails :jump_outside_block(number) { (old self).would_cut_off(id, number, size) }
  claim if fails :jump_out_of_range(number) { (old self).would_outgrow(id, number, size) }

  // A refusal may have indexed the block's calls, but they're the same.
  claim if fails { identical(self, Allocator { ..old self, links: @links }) }
  claim if is_known and size == (old self).size_asked(id) { succeeds and identical(self, old self) }

  address = @address_of(id) else fail :unknown_block
  if size < 1 { fail :bad_size }
  row = row_of(id)
  proof {
    block_has_its_bytes(@layout, @holes, @blocks, row)
    room_is_free(self, id, size)
  }

  if size > @layout.machine.region_size { fail :no_room }
  if size == @blocks.size(row) { return }

  (end, new_end) = (address + @layout.padded(@blocks.size(row)), address + @layout.padded(size))
  if new_end > end and @holes.first_fit(Span { low: end, high: end }, new_end - end) is none {
    fail :no_room
  }

  @check_calls(id, size)
  if new_end > end { @holes.occupy(end, new_end - end) }
  if new_end < end { @holes.release(new_end, end - new_end) }
  @blocks.resize(row, size)
  proof {
    moves_end(@layout, old @holes, @holes, old @blocks, @blocks, row)
    resizes_caller(@layout, old @blocks, @blocks, @links.calls, row)
    blocks.only_one_id_matches(id)
    loses_no_byte(old self, self, id)
  }
}

// Adds a call to a block that has been placed, which may be its own target. The call is direct if
// it's in range from there, and otherwise it shares or makes stubs.
pub fn Allocator.link(edit self, caller: BlockId, target: BlockId, offset: Int? = none) -> Linked
    fails LinkRefusal {
  // The call gets a number that its block has never used. No other call changes, nor any block.
  claim if succeeds {
    result.number == (old self).numbers_used(caller)
      and @numbers_used(caller) == result.number + 1
      and @has_call(caller, result.number, target, offset, result.route)
      and @keeps_other_calls(old self, caller, result.number)
  }

  claim @keeps_blocks_apart_from(old self, [])
  claim if succeeds { adds_jumps((old self).jumps(), result.new_stubs, @jumps()) }
  claim if (old self).is_direct(caller, Call { target, offset }) {
    succeeds and result.route.stubs.is_empty() and result.new_stubs.is_empty()
  }

  claim if fails :unknown_caller { (old self).address_of(caller) is none }
  claim if fails :unknown_target { (old self).address_of(target) is none }
  claim if fails :jump_outside_block {
    not (old self).is_inside(Call { target, offset }, (old self).size_asked(caller))
  }

  claim if fails { @is_unchanged_from(old self) }

  address = @address_of(caller) else fail :unknown_caller
  target_address = @address_of(target) else fail :unknown_target
  size = @blocks.size(row_of(caller))
  sites = @layout.sites(size, offset) else fail :jump_outside_block
  branches = [Branch { sites, target: target_address, target_row: row_of(target) }]
  var hops = List<Hop>()
  proof targets_are_known(self, branches)
  Routing { routes, new_stubs, .. } = @stubs.connect_all(
    @layout,
    address,
    branches,
    edit hops,
  ) catch _ {
    if @is_trapped(size, sites, row_of(target)) { fail :jump_trapped }
    fail :no_stub_room
  }

  proof {
    keeps_routes(old @stubs, @stubs, @links.calls, hops)
    sites_reach(@layout, address, size, offset, sites, routes[0].first_hop())
  }

  number = @links.take_number(row_of(caller))
  add_call(
    @layout,
    edit @blocks,
    @stubs,
    edit @links,
    caller,
    number,
    Call { target, offset },
    hops[0],
    routes[0],
  )
  proof { keeps_bytes(@layout, @holes, old @blocks, @blocks) }

  Linked { number, route: routes[0], new_stubs }
}

// Removes one of a block's calls. Returns the addresses of the stubs that went with it.
pub fn Allocator.unlink(edit self, caller: BlockId, number: Int) -> ignorable List<Size>
    fails UnlinkRefusal {
  claim succeeds == ((old self).call(caller, number) is not none)
  claim (fails :unknown_block) == ((old self).address_of(caller) is none)
  claim if fails { identical(self, old self) }
  claim @call(caller, number) is none, @keeps_other_calls(old self, caller, number)
  claim @keeps_blocks_apart_from(old self, [])
  claim if succeeds { loses_jumps((old self).jumps(), result, @jumps()) }

  if not @blocks.has(caller) { fail :unknown_block }
  found = @links.get(row_of(caller), number) else fail :unknown_call
  var freed = List<Size>()
  remove_call(@layout, edit @blocks, edit @stubs, edit @links, found, edit freed)
  proof { keeps_bytes(@layout, @holes, old @blocks, @blocks) }

  freed
}

// Moves every call that leads to one block over to another, or else none. They're routed in turn as
// links would be, and only then give up their old routes.
pub fn Allocator.redirect(edit self, source: BlockId, target: BlockId) -> Redirection
    fails RedirectRefusal {
  // Every call to the source is moved, with its number and offset, and no other call changes.
  claim if succeeds and source != target {
    @has_moved(old self, result.calls, source, target) and @is_in_order(result.calls)
  }

  claim if succeeds and source == target { identical(self, old self) and result == Redirection {} }
  claim @keeps_blocks_apart_from(old self, [])

  // No new stub takes the slot of one that was there, even one that goes.
  claim if succeeds {
    swaps_jumps((old self).jumps(), result.new_stubs, result.freed_stubs, @jumps())
  }

  claim if succeeds {
    every call in result.calls {
      call.route.stubs.is_empty()
        or not @is_direct(call.caller, Call { target, offset: call.offset })
    }
  }

  claim (fails :unknown_source) == ((old self).address_of(source) is none)
  claim if fails :unknown_target { (old self).address_of(target) is none }
  claim if fails { @is_unchanged_from(old self) }

  if not @blocks.has(source) { fail :unknown_source }
  if not @blocks.has(target) { fail :unknown_target }
  if source == target { return Redirection {} }

  listed = @callers_of(source) else panic("the source is allocated")
  branches = listed.map(call => @branch_in_region(call, target))
  var hops = List<Hop>()
  proof targets_are_known(self, branches)
  Routing { routes, new_stubs, .. } = @stubs.connect_all(
    @layout,
    0,
    branches,
    edit hops,
  ) catch blocked {
    proof keeps_routes(old @stubs, @stubs, @links.calls, [])
    stuck = listed[blocked.position]
    if @is_trapped(@blocks.size(row_of(stuck.caller)), @sites_of(stuck), row_of(target)) {
      fail :jump_trapped(stuck.caller, stuck.number)
    }

    fail :no_stub_room(stuck.caller, stuck.number)
  }

  calls = List.filled_by(listed.size, index => ListedCall { ..listed[index], route: routes[index] })
  spec fullest = @stubs
  proof {
    keeps_routes(old @stubs, @stubs, @links.calls, hops)
    routes_suit_calls(old self, @stubs, listed, calls, source, target, branches, hops)
  }

  freed_stubs = move_calls(@layout, edit @blocks, edit @stubs, edit @links, calls, target, hops)
  proof {
    keeps_bytes(@layout, @holes, old @blocks, @blocks)
    moves_listed_calls(old self, self, listed, calls, source, target, hops)
    new_stubs_stay(old @stubs, fullest, @stubs, hops, new_stubs, freed_stubs)
  }

  Redirection { calls, new_stubs, freed_stubs }
}

// Frees a block that no other block calls. Returns the addresses of the stubs that went with it.
//
// It's inlined so that a caller who ignores the reason for a refusal doesn't pay to look it up.
pub inline fn Allocator.free(edit self, id: BlockId) -> ignorable List<Size> fails FreeRefusal {
  claim succeeds == ((old self).incoming_calls(id) == 0)
  claim if fails :still_called(count) { (old self).incoming_calls(id) == count }
  claim if fails :unknown_block { (old self).address_of(id) is none }
  claim if fails { identical(self, old self) }

  // The block's own calls go with it, and it returns each stub that went, once.
  claim if succeeds { @keeps_calls_apart_from(old self, [id]) }
  claim if succeeds { loses_jumps((old self).jumps(), result, @jumps()) }
  claim if succeeds { @keeps_blocks_apart_from(old self, [id]) }

  if @blocks.is_uncalled(row_of(id)) { return @free_uncalled(id) }
  if not @blocks.has(id) { fail :unknown_block }
  fail :still_called(@blocks.calls_if_called(row_of(id)))
}

// Frees blocks that are only called by each other, or else none of them. Repeats count once.
// Returns the addresses of the stubs that went with them.
pub fn Allocator.free_group(edit self, group: [BlockId]) -> ignorable List<Size>
    fails GroupRefusal {
  claim succeeds == every id in group {
    (old self).address_of(id) is not none and (old self).outside_calls(id, group) == 0
  }

  claim if fails :unknown_block(position) {
    group.find_where(id => (old self).address_of(id) is none) == position
  }

  claim if fails :still_called(position, count) {
    (every id in group { (old self).address_of(id) is not none })
      and 0 <= position < group.size
      and (old self).outside_calls(group[position], group) == count > 0
      and every id in group[..position] { (old self).outside_calls(id, group) == 0 }
  }

  claim if fails { identical(self, old self) }
  claim if succeeds {
    @keeps_blocks_apart_from(old self, group) and @keeps_calls_apart_from(old self, group)
  }

  claim if succeeds { loses_jumps((old self).jumps(), result, @jumps()) }

  if group.find_where(id => not @blocks.has(id)) is some(position) { fail :unknown_block(position) }
  outside_calls = @count_outside_calls(group)
  rows = outside_calls.keys()
  proof rows_name_group(self, group, rows)
  for position, id in group {
    invariant every earlier in group[..position] { @outside_calls(earlier, group) == 0 }

    count = outside_calls[row_of(id)]
    if count > 0 { fail :still_called(position, count) }
  }

  @remove_blocks(rows)
}

// Returns none if the block has been freed.
pub fn Allocator.address_of(self, id: BlockId) -> Size? {
  if @blocks.has(id) { @blocks.address(row_of(id)) } else { none }
}

// Counts the calls that lead to a block from others, or returns none if it has been freed.
pub fn Allocator.incoming_calls(self, id: BlockId) -> Size? {
  if @blocks.has(id) { @blocks.incoming_calls(row_of(id)) } else { none }
}

// Lists the calls that lead to a block, by their callers' addresses and then by number. Returns
// none if it has been freed.
pub fn Allocator.callers_of(self, id: BlockId) -> List<ListedCall>? {
  claim (result is none) == (@address_of(id) is none)
  claim if result is some(listed) { @lists_calls(listed, id) and @is_in_order(listed) }

  target = try @address_of(id)
  var found = @links.leading_to(row_of(id))
  spec unsorted = found
  found.sort_by(link => (@blocks.address(link.caller_row), link.number))
  prove every link in unsorted { found.has(link) }
  prove every link in found {
    @links.has(link)
      and row_of(@links.calls[link.key()].target) == row_of(id)
      and joins_blocks(@layout, @blocks, @links.calls[link.key()])
      and @blocks.entry(link.caller_row).is_live()
  } by {
    call_is_counted(@layout, @blocks, @stubs, @links.calls, link.key())
  }

  prove found.all_distinct(link => link.key())

  prove every j in 0..found.size {
    every i in 0..j {
      (@blocks.entry(found[i].caller_row).address, found[i].number)
        <= (@blocks.entry(found[j].caller_row).address, found[j].number)
    }
  }

  listed = found.map(link => @listed_call(link, target))
  proof links_are_listed(self, id, found, listed)
  listed
}

pub fn Allocator.stub_count(self) -> Size {
  claim result == @jumps().size()

  @stubs.count()
}

fn Allocator.free_uncalled(edit self, id: BlockId) -> List<Size> fails FreeRefusal {
  proved require @blocks.is_uncalled(row_of(id))
  claim if (old @blocks).has(id) { succeeds } else { fails :unknown_block }
  claim if fails { identical(self, old self) }
  claim if succeeds {
    @blocks.entry(row_of(id)).stamp == stamp_of(id) + 1
      and (every row: Int { row == row_of(id) or @blocks.keeps_block(old @blocks, row) })
      and @keeps_calls_apart_from(old self, [id])
      and loses_jumps((old self).jumps(), result, @jumps())
  }

  @blocks.prefetch(row_of(id))
  @links.prefetch_block(row_of(id))
  if not @blocks.has(id) { fail :unknown_block }

  var freed = List<Size>()
  @remove_block(row_of(id), edit freed)
  freed
}

fn Allocator.checked_branches(self, size: Size, calls: [Call]) -> List<Branch> fails Refusal {
  claim if every call in calls { @is_fair(call, size) } { succeeds }
  claim if succeeds {
    result.size == calls.size and every index, call in calls {
      @address_of(call.target) == result[index].target
        and result[index].target_row == row_of(call.target)
        and result[index].sites.first == (call.offset else 0)
        and result[index].sites.last == (call.offset else size - @layout.machine.jump_size)
        and @is_inside(call, size)
    }
  }

  var branches = List<Branch>()
  branches.reserve_exact(calls.size)
  for index, call in calls {
    target = @address_of(call.target) else fail :unknown_target(index)
    sites = @layout.sites(size, call.offset) else fail :jump_outside_block(index)
    target_row = row_of(call.target)
    if @is_trapped(size, sites, target_row) { fail :jump_trapped(index) }
    branches.push(Branch { sites, target, target_row })
  }

  branches
}

// Fails unless each of a block's calls would still work if the block had this size.
fn Allocator.check_calls(edit self, id: BlockId, size: Size) fails ResizeRefusal {
  proved require @blocks.has(id)
  claim identical(self, Allocator { ..old self, links: @links })
  claim identical(@links.calls, old @links.calls), @links.keeps_numbers(old @links)
  claim if succeeds {
    suits_calls(@layout, @blocks, @links.calls, row_of(id), size)
  }

  claim succeeds or (fails :jump_outside_block(_)) or (fails :jump_out_of_range(_))
  claim if fails :jump_outside_block(number) { (old self).would_cut_off(id, number, size) }
  claim if fails :jump_out_of_range(number) { (old self).would_outgrow(id, number, size) }

  (least, greatest) = @links.outer_marks(row_of(id)) else return
  last_site = size - @layout.machine.jump_size
  deepest_site = if greatest.has_offset() { greatest.offset } else { 0 }
  if deepest_site > last_site { fail :jump_outside_block(greatest.number) }

  // Growing only adds sites at the end, so it's only the reach back that can fall short.
  lowest_landing = @blocks.address(row_of(id)) + last_site - @layout.machine.short_reach.back
  if not least.has_offset() and least.landing < lowest_landing {
    proof call_is_counted(@layout, @blocks, @stubs, @links.calls, (least.row, least.number))
    fail :jump_out_of_range(least.number)
  }

  prove every key, call in @links.calls {
    if key.0 == row_of(id) {
      jump_reaches(@layout, @blocks.entry(key.0).address, size, call.offset, call.route.first_hop())
    }
  } by {
    call_is_counted(@layout, @blocks, @stubs, @links.calls, key)
    prove least <= links.mark_of(key, call) <= greatest
  }
}

inline fn Allocator.listed_call(self, found: Link, target: Size) -> ListedCall {
  proved require @links.has(found) and @links.calls[found.key()].route.target == target
  claim @describes(result, found)

  proof call_is_counted(@layout, @blocks, @stubs, @links.calls, found.key())
  var route = Route { target }
  @stubs.follow(found.hop, edit route.stubs)
  caller = @blocks.id_in(found.caller_row)
  ListedCall { caller, number: found.number, offset: found.offset, route }
}

fn Allocator.sites_of(self, call: ListedCall) -> Sites {
  size = @blocks.size(row_of(call.caller))
  @layout.sites(size, call.offset) else panic("a call's jump is inside its block")
}

// Measures a call's sites from the start of the region, so that the calls of many blocks can be
// routed together, as if they were those of one block at 0.
fn Allocator.branch_in_region(self, call: ListedCall, target: BlockId) -> Branch {
  claim @is_branch_in_region(result, call, target)

  (address, sites) = (@blocks.address(row_of(call.caller)), @sites_of(call))
  Branch {
    sites: Sites { first: address + sites.first, last: address + sites.last },
    target: @blocks.address(row_of(target)),
    target_row: row_of(target),
  }
}

// A jump has to get past its block's padding, or else back over all of its target or a stub. That
// doesn't go for one that reaches the start of its own block, if that's its target.
inline fn Allocator.is_trapped(self, size: Size, sites: Sites, target_row: Size) -> Bool {
  reachable = sites.destinations(@layout.machine.short_reach, 0)
  reachable.high < @layout.padded(size)
    and -reachable.low < min(@layout.padded(@blocks.size(target_row)), @layout.machine.stub_size)
}

fn Allocator.wish(self, size: Size, calls: [Call], branches: [Branch], near: Int?) -> Wish {
  proved require branches.size == calls.size
  claim result.size == @layout.machine.padded(size) >= size, has_windows(result, @layout, branches)

  partners = List.filled_by(calls.size, index => Partner {
    window: branches[index].sites.origins(@layout.machine.short_reach, branches[index].target),
    weight: calls[index].weight,
  })

  heaviest = calls.find_max_by(call => call.weight)
  anchor = near else heaviest.map(index => branches[index].target) else 0

  // An anchor outside the region ranks the addresses just as the region's nearer end does.
  Wish {
    size: @layout.padded(size),
    anchor: anchor.clamp(0, @layout.machine.region_size),
    partners,
  }
}

// Chooses the block's address, and makes the stubs that it needs there.
fn find_routing(
  layout: Layout,
  free_bytes: Holes,
  edit relays: Stubs,
  wish: Wish,
  branches: [Branch],
  edit hops: List<Hop>,
  stub_budget: Size = search.usual_stub_budget,
) -> Routing fails Refusal {
  proved require free_bytes.is_valid()
  proved require identical(layout, relays.layout) and relays.agrees_with_all(branches)
  claim if succeeds { relays.has_connected(old relays, branches, hops, result) }
  proved require has_windows(wish, layout, branches)
  claim if succeeds { free_bytes.fits(result.address, wish.size) }
  claim if wish.can_be_met(free_bytes, layout) {
    succeeds
      and result.new_stubs.is_empty()
      and every route in result.routes { route.stubs.is_empty() }
  }

  claim if fails { relays.is_same_as(old relays) }
  claim if fails and not (fails :no_stub_room) { identical(relays, old relays) }

  var refusal = Refusal.no_hole
  if search.quick_address(free_bytes, layout, wish) is some(address) {
    prove if wish.is_direct_at(address) {
      every branch in branches { stubs.is_direct(layout, address, branch) }
    }

    {
      return relays.connect_all(layout, address, branches, edit hops)
    } catch _ {
      refusal = :no_stub_room
    }
  }

  prove not wish.can_be_met(free_bytes, layout)
  var candidates = Search.new(layout, wish, stub_budget)
  while candidates.best(free_bytes) is some(address) {
    invariant relays.is_same_as(old relays) and candidates.size == wish.size
    invariant refusal is :no_stub_room or identical(relays, old relays)

    refusal = :no_stub_room
    attempts = candidates.attempts_at(relays, layout, address, branches) else continue
    {
      return connect_somehow(edit relays, layout, address, branches, edit hops, attempts)
    } catch blocked {
      candidates.reject(layout, Setback.new(relays, layout, address, branches, blocked))
    }
  }

  fail refusal
}
