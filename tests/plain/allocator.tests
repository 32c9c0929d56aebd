// A slow and obvious allocator, with plain lists of holes, slots and calls. The package has to give
// the same answers, down to which slot each stub gets and each id's number, so a change of behavior
// is made in both. It leaves out what's done for a costly request. All that they share is spans and
// the ranges of a jump, which are proved.
import idmap { IdMap }
import /reach {
  BlockId, Call, FreeRefusal, GroupRefusal, Jump, LinkRefusal, Linked, ListedCall, Machine,
  Placement, RedirectRefusal, Redirection, Refusal, ResizeRefusal, Route, UnlinkRefusal,
}
import /machine { Sites }
import /span { Span }
import ./holes { Holes }
import ./layout { Layout }
import ./search { Partner, Search, Wish }
import ./stubs { Branch, Routing, Stubs }

type Block {
  address: Size,
  size: Size,
  padded_size: Size,
  incoming_calls: Size = 0,
  links: List<Link> = [],
  next_number: Int,
}

type Link { number: Int, target: BlockId, offset: Int?, route: Route }

pub type Allocator { layout: Layout, holes: Holes, stubs: Stubs, blocks: IdMap<Block> }

pub fn Allocator.new(description: Machine) -> Allocator {
  layout = Layout.new(description)
  var free_bytes = Holes.new()
  free_bytes.release(0, description.region_size)
  for slot in layout.slots { free_bytes.occupy(slot, description.stub_size) }
  Allocator { layout, holes: free_bytes, stubs: Stubs.new(layout), blocks: IdMap.new() }
}

pub fn Allocator.allocate(edit self, size: Int, calls: [Call] = [], near: Int? = none) -> Placement
    fails Refusal {
  if size < 1 { fail :bad_size }
  if size > @layout.machine.region_size { fail :no_hole }
  branches = @checked_branches(size, calls)
  wish = @wish(size, calls, branches, near)
  Routing { address, routes, new_stubs } = @find_routing(wish, branches)

  @holes.occupy(address, wish.size)
  added = @blocks.add(Block { address, size, padded_size: wish.size, next_number: calls.size })
  block = BlockId.from_number(added.number())
  for number, call in calls {
    @add_link(block, Link {
      number,
      target: call.target,
      offset: call.offset,
      route: routes[number],
    })
  }

  Placement { block, address, routes, new_stubs }
}

// Whether a block's stubs would fit at every hole from one to another that's over `width` further.
pub fn Allocator.has_wide_room(self, size: Size, calls: [Call], width: Int) -> Bool {
  branches = @checked_branches(size, calls)
  fits = List.filled_by(@layout.machine.region_size, address => address).filter(address => {
    @holes.first_fit(@layout.aligned(Span { low: address, high: address }), @layout.padded(size))
      is not none
  })

  var first = 0
  while fits.get(first) is some(low) and fits.find_where(high => high > low + width) is some(last) {
    stuck =
      fits[first..=last].find_last_where(address => not @stubs.fit_at(@layout, address, branches))
    first += 1 + (stuck else return true)
  }

  false
}

// It frees the block's bytes in a copy of the holes, and takes the new ones from there.
pub fn Allocator.resize(edit self, id: BlockId, size: Int) fails ResizeRefusal {
  edit block = @blocks.get(key(id)) else fail :unknown_block
  if size < 1 { fail :bad_size }
  var draft = copy @holes
  draft.release(block.address, block.padded_size)
  padded_size = @layout.padded(size)
  _ = draft.first_fit(Span { low: block.address, high: block.address }, padded_size)
    else fail :no_room
  draft.occupy(block.address, padded_size)

  last_site = size - @layout.machine.jump_size
  outside = block.links.filter(link => (link.offset else 0) > last_site)
  deepest = outside.max_by(
    link => (link.offset else -1, link.offset else link.route.first_hop(), link.number)
  )
  if deepest is some(link) { fail :jump_outside_block(link.number) }

  too_far = block.links.filter(link => {
    site = block.address + (link.offset else last_site)
    not @layout.machine.short_reach.covers(site, link.route.first_hop())
  })

  if too_far.min_by(link => (link.route.first_hop(), link.number)) is some(link) {
    fail :jump_out_of_range(link.number)
  }

  (block.size, block.padded_size) = (size, padded_size)
  @holes = draft
}

pub fn Allocator.link(edit self, caller: BlockId, target: BlockId, offset: Int?) -> Linked
    fails LinkRefusal {
  var new_stubs = List<Jump>()
  route = @route(caller, target, offset, edit new_stubs)
  number = @blocks.at(key(caller)).next_number
  @blocks.at(key(caller)).next_number += 1
  @add_link(caller, Link { number, target, offset, route })
  Linked { number, route, new_stubs }
}

pub fn Allocator.unlink(edit self, caller: BlockId, number: Int) -> List<Size> fails UnlinkRefusal {
  edit block = @blocks.get(key(caller)) else fail :unknown_block
  gone = block.links.remove(
    block.links.find_where(link => link.number == number) else fail :unknown_call
  )
  if gone.target != caller { @blocks.at(key(gone.target)).incoming_calls -= 1 }
  var freed = List<Size>()
  @stubs.disconnect(gone.route.first_hop(), gone.route.target, edit freed)
  freed
}

pub fn Allocator.callers_of(self, id: BlockId) -> List<ListedCall>? {
  _ = try @address_of(id)
  var listed = List<ListedCall>()
  for caller in @blocks.ids().sorted_by(other => @blocks.at(other).address) {
    for link in @blocks.at(caller).links.filter(link => link.target == id) {
      Link { number, offset, route, .. } = link
      listed.push(ListedCall {
        caller: BlockId.from_number(caller.number()),
        number,
        offset,
        route,
      })
    }
  }

  listed
}

// It works on a copy, which a refusal throws away.
pub fn Allocator.redirect(edit self, source: BlockId, target: BlockId) -> Redirection
    fails RedirectRefusal {
  listed = @callers_of(source) else fail :unknown_source
  _ = @address_of(target) else fail :unknown_target
  var draft = copy self, moved = Redirection {}
  if source == target { return moved }
  for call in listed {
    route = draft.route(call.caller, target, call.offset, edit moved.new_stubs) catch refusal {
      if refusal == :jump_trapped { fail :jump_trapped(call.caller, call.number) }
      fail :no_stub_room(call.caller, call.number)
    }

    moved.calls.push(ListedCall { ..call, route })
  }

  for call in moved.calls {
    ListedCall { caller, number, offset, route } = call
    moved.freed_stubs.append(draft.unlink(caller, number) catch _ { panic("the call was listed") })
    draft.add_link(caller, Link { number, target, offset, route })
  }

  self = draft
  moved
}

pub fn Allocator.free_group(edit self, group: [BlockId]) -> List<Size> fails GroupRefusal {
  lists = List.filled_by(
    group.size,
    position => @callers_of(group[position]) else fail GroupRefusal.unknown_block(position),
  )
  for position, listed in lists {
    outside = listed.count(call => not group.has(call.caller))
    if outside > 0 { fail :still_called(position, outside) }
  }

  members = Set.of(group).keys()
  freed = members.flat_map(id => @unlink_all(id))
  for id in members {
    @free(id) catch _ { panic("nothing calls the block") }
  }

  freed
}

pub fn Allocator.free(edit self, id: BlockId) -> ignorable List<Size> fails FreeRefusal {
  calls = @incoming_calls(id) else fail :unknown_block
  if calls > 0 { fail :still_called(calls) }

  freed = @unlink_all(id)
  block = @blocks.remove(key(id)) else panic("the block was just found")
  @holes.release(block.address, block.padded_size)
  freed
}

pub fn Allocator.address_of(self, id: BlockId) -> Size? { @blocks.get(key(id))?.address }

pub fn Allocator.incoming_calls(self, id: BlockId) -> Size? { @blocks.get(key(id))?.incoming_calls }

pub fn Allocator.stub_count(self) -> Size { @stubs.count() }

fn Allocator.add_link(edit self, caller: BlockId, take added: Link) {
  if added.target != caller { @blocks.at(key(added.target)).incoming_calls += 1 }
  edit links = @blocks.at(key(caller)).links
  links.insert(links.partition_point(link => link.number < added.number), added)
}

fn Allocator.unlink_all(edit self, id: BlockId) -> List<Size> {
  numbers = @blocks.at(key(id)).links.map(link => link.number)
  numbers.flat_map(number => @unlink(id, number) catch _ { panic("the block has the call") })
}

// Makes the stubs for a call from a block that has been placed.
fn Allocator.route(
  edit self,
  caller: BlockId,
  target: BlockId,
  offset: Int?,
  edit new_stubs: List<Jump>,
) -> Route fails LinkRefusal {
  address = @address_of(caller) else fail :unknown_caller
  to = @address_of(target) else fail :unknown_target
  size = @blocks.at(key(caller)).size
  branches = @checked_branches(size, [Call { target, offset }]) catch refusal {
    if refusal is :jump_outside_block(_) { fail :jump_outside_block }

    // A jump that can't leave its block may still get back to its start.
    last_site = offset else size - @layout.machine.jump_size
    if caller == target and last_site <= @layout.machine.short_reach.back {
      return Route { target: to }
    }

    fail :jump_trapped
  }

  routing = @stubs.connect_all(@layout, address, branches) catch _ { fail :no_stub_room }
  new_stubs.extend(routing.new_stubs)
  routing.routes[0]
}

fn Allocator.checked_branches(self, size: Size, calls: [Call]) -> List<Branch> fails Refusal {
  var branches = List<Branch>()
  last_site = size - @layout.machine.jump_size
  for index, call in calls {
    target = @address_of(call.target) else fail :unknown_target(index)
    (first, last) = if call.offset is some(offset) { (offset, offset) } else { (0, last_site) }
    if not 0 <= first <= last <= last_site { fail :jump_outside_block(index) }

    sites = Sites { first, last }
    reachable = sites.destinations(@layout.machine.short_reach, 0)
    shortest = min(@blocks.at(key(call.target)).padded_size, @layout.machine.stub_size)
    if reachable.low > -shortest and reachable.high < @layout.padded(size) {
      fail :jump_trapped(index)
    }

    branches.push(Branch { sites, target })
  }

  branches
}

fn Allocator.wish(self, size: Size, calls: [Call], branches: [Branch], near: Int?) -> Wish {
  partners = List.filled_by(calls.size, index => Partner {
    window: branches[index].sites.origins(@layout.machine.short_reach, branches[index].target),
    weight: calls[index].weight,
  })

  heaviest = calls.find_max_by(call => call.weight)
  anchor = near else heaviest.map(index => branches[index].target) else 0

  // An anchor outside the region ranks the addresses just as the region's nearer end does.
  Wish {
    size: @layout.padded(size),
    anchor: anchor.clamp(0, @layout.machine.region_size),
    partners,
  }
}

// Chooses the block's address, and makes the stubs that it needs there.
fn Allocator.find_routing(edit self, wish: Wish, branches: [Branch]) -> Routing fails Refusal {
  if search.direct_address(@holes, @layout, wish) is some(address) {
    return Routing { address, routes: branches.map(branch => Route { target: branch.target }) }
  }

  var candidates = Search.new(@layout, wish), refusal = Refusal.no_hole
  while candidates.best(@holes) is some(address) {
    return @stubs.connect_all(@layout, address, branches) catch blocked {
      var jumps = branches.size + blocked.stubs_made
      if blocked.stubs_made > 0 and @stubs.share_out(@layout, address, branches) is some(shares) {
        {
          return @stubs.connect_all(@layout, address, branches, shares)
        } catch again {
          jumps += again.stubs_made
        }
      }

      candidates.restrict(@layout, @stubs.past_dead_end(@layout, address, blocked.branch))
      candidates.reject(@layout, @stubs.outlook(@layout, address, blocked.branch, branches), jumps)
      refusal = :no_stub_room
      continue
    }
  }

  fail refusal
}

fn key(id: BlockId) -> idmap.Id<Block> { idmap.Id<Block>.from_number(id.number()) }
