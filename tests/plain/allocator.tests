// The allocator as it was before it was tuned, but with plain lists of holes and of slots. The
// package has to give the same answers, down to which slot each stub gets and each id's number. All
// that they share is spans and the ranges of a jump, which are proved.
import idmap { IdMap }
import /reach { BlockId, Call, FreeRefusal, Machine, Placement, Refusal, Route }
import /machine { Sites }
import ./holes { Holes }
import ./layout { Layout }
import ./search { Partner, Search, Wish }
import ./stubs { Branch, Routing, Stubs }

type Block { address: Size, padded_size: Size, incoming_calls: Size = 0, links: List<Link> }

// What a block has to remember of a call, to undo it.
type Link { target: BlockId, first_hop: Size }

pub type Allocator { layout: Layout, holes: Holes, stubs: Stubs, blocks: IdMap<Block> }

pub fn Allocator.new(description: Machine) -> Allocator {
  layout = Layout.new(description)
  var free_bytes = Holes.new()
  free_bytes.release(0, description.region_size)
  for slot in layout.slots { free_bytes.occupy(slot, description.stub_size) }
  Allocator { layout, holes: free_bytes, stubs: Stubs.new(layout), blocks: IdMap.new() }
}

pub fn Allocator.allocate(edit self, size: Int, calls: [Call] = [], near: Int? = none) -> Placement
    fails Refusal {
  if size < 1 { fail :bad_size }
  if size > @layout.machine.region_size { fail :no_hole }
  branches = @checked_branches(size, calls)
  wish = @wish(size, calls, branches, near)
  Routing { address, routes, new_stubs } = @find_routing(wish, branches)

  @holes.occupy(address, wish.size)
  for call in calls { @blocks.at(key(call.target)).incoming_calls += 1 }
  links = List.filled_by(calls.size, index => Link {
    target: calls[index].target,
    first_hop: routes[index].first_hop(),
  })

  block = @blocks.add(Block { address, padded_size: wish.size, links })
  Placement { block: BlockId.from_number(block.number()), address, routes, new_stubs }
}

pub fn Allocator.free(edit self, id: BlockId) -> ignorable List<Size> fails FreeRefusal {
  calls = @incoming_calls(id) else fail :unknown_block
  if calls > 0 { fail :still_called(calls) }

  block = @blocks.remove(key(id)) else panic("the block was just found")
  @holes.release(block.address, block.padded_size)
  var freed = List<Size>()
  for link in block.links {
    edit target = @blocks.at(key(link.target))
    target.incoming_calls -= 1
    @stubs.disconnect(link.first_hop, target.address, edit freed)
  }

  freed
}

pub fn Allocator.address_of(self, id: BlockId) -> Size? { @blocks.get(key(id))?.address }

pub fn Allocator.incoming_calls(self, id: BlockId) -> Size? { @blocks.get(key(id))?.incoming_calls }

pub fn Allocator.stub_count(self) -> Size { @stubs.count() }

fn Allocator.checked_branches(self, size: Size, calls: [Call]) -> List<Branch> fails Refusal {
  var branches = List<Branch>()
  last_site = size - @layout.machine.jump_size
  for index, call in calls {
    target = @address_of(call.target) else fail :unknown_target(index)
    (first, last) = if call.offset is some(offset) { (offset, offset) } else { (0, last_site) }
    if not 0 <= first <= last <= last_site { fail :jump_outside_block(index) }

    sites = Sites { first, last }
    reachable = sites.destinations(@layout.machine.short_reach, 0)
    shortest = min(@blocks.at(key(call.target)).padded_size, @layout.machine.stub_size)
    if reachable.low > -shortest and reachable.high < @layout.padded(size) {
      fail :jump_trapped(index)
    }

    branches.push(Branch { sites, target })
  }

  branches
}

fn Allocator.wish(self, size: Size, calls: [Call], branches: [Branch], near: Int?) -> Wish {
  partners = List.filled_by(calls.size, index => Partner {
    window: branches[index].sites.origins(@layout.machine.short_reach, branches[index].target),
    weight: calls[index].weight,
  })

  heaviest = calls.find_max_by(call => call.weight)
  anchor = near else heaviest.map(index => branches[index].target) else 0

  // An anchor outside the region ranks the addresses just as the region's nearer end does.
  Wish {
    size: @layout.padded(size),
    anchor: anchor.clamp(0, @layout.machine.region_size),
    partners,
  }
}

// Chooses the block's address, and makes the stubs that it needs there.
fn Allocator.find_routing(edit self, wish: Wish, branches: [Branch]) -> Routing fails Refusal {
  if search.direct_address(@holes, @layout, wish) is some(address) {
    return Routing { address, routes: branches.map(branch => Route { target: branch.target }) }
  }

  var candidates = Search.new(@layout, wish), refusal = Refusal.no_hole
  while candidates.best(@holes) is some(address) {
    return @stubs.connect_all(@layout, address, branches) catch blocked {
      var jumps = branches.size + blocked.stubs_made
      if blocked.stubs_made > 0 and @stubs.share_out(@layout, address, branches) is some(shares) {
        {
          return @stubs.connect_all(@layout, address, branches, shares)
        } catch again {
          jumps += again.stubs_made
        }
      }

      candidates.restrict(@layout, @stubs.past_dead_end(@layout, address, blocked.branch))
      hopeless = @stubs.hopeless_around(@layout, address, blocked.branch, branches)
      candidates.reject(@layout, hopeless, jumps)
      refusal = :no_stub_room
      continue
    }
  }

  fail refusal
}

fn key(id: BlockId) -> idmap.Id<Block> { idmap.Id<Block>.from_number(id.number()) }
