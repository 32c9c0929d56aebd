// Plans each call's route to its target, and makes the stubs that are missing from it.
part of stubs

// A block's address, and the routes of its calls from there.
pub data Routing { address: Size, routes: List<Route> = [], new_stubs: List<Jump> = [] }

// The call that found no route, its position, and how many stubs were made for the calls before it.
pub data Blocked { branch: Branch, position: Size, stubs_made: Size }

// Whether any stubs that serve a call's target have its address right.
pub spec fn Stubs.agrees_with(self, branch: Branch) -> Bool {
  every hop: Hop {
    if @way(hop) is some(way) and way.target_row == branch.target_row {
      way.target == branch.target
    }
  }
}

pub spec fn Stubs.agrees_with_all(self, branches: [Branch]) -> Bool {
  every branch in branches {
    @agrees_with(branch) and every other in branches {
      other.target_row != branch.target_row or other.target == branch.target
    }
  }
}

// Whether it's as it was, but for the calls and the new stubs of one more block.
pub spec fn Stubs.has_connected(
  self,
  before: Stubs,
  branches: [Branch],
  hops: [Hop],
  routing: Routing,
) -> Bool {
  hops.size == branches.size == routing.routes.size
    and @includes(before)
    and @has_more_calls(before, hops)
    and adds_jumps(before.jumps, routing.new_stubs, @jumps)
    and every index, branch in branches {
      @routes(routing.address, branch, hops[index], routing.routes[index])
    }
}

// Whether a call from a block at this address can jump to a hop, and then follows this route.
pub spec fn Stubs.routes(self, block: Int, branch: Branch, hop: Hop, route: Route) -> Bool {
  route.target == branch.target
    and (route.stubs.is_empty() or not is_direct(@layout, block, branch))
    and @leads(hop, way_of(route, branch.target_row))
    and covers_from_all(
      @layout.machine.short_reach,
      block,
      branch.sites,
      route.stubs.first() else route.target,
    )
}

pub spec fn is_direct(layout: Layout, block: Int, branch: Branch) -> Bool {
  covers_from_all(layout.machine.short_reach, block, branch.sites, branch.target)
}

// Routes all the calls of a block at this address, or else none of them. Fills `hops` with where
// the block's own jumps land. Calls take free slots in turn, each by its own choice if there is
// one, and otherwise the nearest.
pub fn Stubs.connect_all(
  edit self,
  layout: Layout,
  address: Size,
  branches: [Branch],
  edit hops: List<Hop>,
  choices: [SlotChoice] = [],
) -> Routing fails Blocked {
  proved require identical(layout, @layout) and @agrees_with_all(branches)
  claim if succeeds {
    result.address == address and @has_connected(old self, branches, hops, result)
  }

  claim if fails { @is_same_as(old self) }

  // Direct calls need no room, and take none.
  claim if every branch in branches { is_direct(layout, address, branch) } {
    succeeds
      and identical(self, old self)
      and result.new_stubs.is_empty()
      and every route in result.routes { route.stubs.is_empty() }
  }

  var routing = Routing { address }
  routing.routes.reserve_exact(branches.size)
  hops.clear()
  for done, branch in branches {
    invariant routing.address == address and hops.size == routing.routes.size == done
    invariant @includes(old self), @has_more_calls(old self, hops)
    invariant every other in branches { @agrees_with(other) }
    invariant adds_jumps(old @jumps, routing.new_stubs, @jumps)
    invariant every index in 0..done {
      @routes(address, branches[index], hops[index], routing.routes[index])
    }

    invariant if every other in branches { is_direct(layout, address, other) } {
      identical(self, old self)
        and routing.new_stubs.is_empty()
        and every route in routing.routes { route.stubs.is_empty() }
    }

    var route = Route { target: branch.target }, hop = hop_to_block(branch.target_row)
    if not branch.sites.destinations(layout.machine.short_reach, address).has(branch.target) {
      choice = choices.get(done) else :nearest
      hop = @connect(
        layout,
        address,
        branch,
        choice,
        edit route.stubs,
        edit routing.new_stubs,
      ) else {
        spec fullest = self
        @disconnect_all(layout, hops)
        proof same_calls_keep_same_stubs(old self, self, fullest)
        fail Blocked { branch, position: done, stubs_made: routing.new_stubs.size }
      }
    }

    routing.routes.push(route)
    hops.push(hop)
  }

  routing
}

// If a call's chain would run into full islands, returns the last slot that it could get to.
pub fn Stubs.dead_end(self, layout: Layout, block: Size, branch: Branch) -> Size? {
  proved require identical(layout, @layout)

  var path = List<Size>()
  if @plan(layout, block, branch, :nearest, edit path) is none { path.last() } else { none }
}

// Routes a call from a block at this address, and returns where the block's own jump lands. It puts
// the route's stubs in `path`, which starts empty, and adds those that it makes to `created`. If
// there's no route, no stub changes.
inline fn Stubs.connect(
  edit self,
  layout: Layout,
  block: Size,
  branch: Branch,
  choice: SlotChoice,
  edit path: List<Size>,
  edit created: List<Jump>,
) -> Hop? {
  proved require identical(layout, @layout) and path.is_empty() and @agrees_with(branch)
  claim if result is none { identical(self, old self) and created == old created }
  claim if result is some(first) {
    route = Route { stubs: path, target: branch.target }
    @leads(first, way_of(route, branch.target_row))
      and covers_from_all(layout.machine.short_reach, block, branch.sites, route.first_hop())
      and @moves_call(old self, block_hop(branch.target_row), first)
  }

  claim @includes(old self), @adds_only_for(old self, branch)
  claim (old created).is_prefix_of(created),
    adds_jumps(old @jumps, created[old created.size..], @jumps)

  end = try @plan(layout, block, branch, choice, edit path)
  spec onward = @way_for(end, branch)
  first = @make_chain(layout, path, branch, end)
  spec made = path
  spec whole = Way { ..onward, stubs: made + onward.stubs }
  proof way_is_written(self, first, whole)

  new_count = path.size
  @follow(end, edit path)
  prove path == whole.stubs
  for index in 0..new_count {
    invariant created.size == old created.size + index and (old created).is_prefix_of(created)
    invariant every at in 0..index {
      jump = created[old created.size + at]
      jump.from == made[at] and @jumps.get(jump.from) == jump.to
    }

    created.push(Jump { from: path[index], to: path.get(index + 1) else branch.target })
  }

  first
}

// Makes a stub in each of a path's slots, with the last jumping to `end`, and counts one call
// through them. Returns where that call's own jump lands.
inline fn Stubs.make_chain(
  edit self,
  layout: Layout,
  path: [Size],
  branch: Branch,
  end: Hop,
) -> Hop {
  spec onward = (old self).way_for(end, branch)

  proved require identical(layout, @layout) and @serves(end, branch) and are_distinct(path)
  proved require every address in path { is_numbered(layout, address) and not @jumps.has(address) }
  proved require every index, address in path {
    layout.machine.stub_reaches(address, path.get(index + 1) else onward.first_hop())
  }

  claim @leads(result, Way { ..onward, stubs: path + onward.stubs }), @leads(end, onward)
  claim @includes(old self), @adds_only_for(old self, branch)
  claim @moves_call(old self, block_hop(branch.target_row), result)
  claim @jumps.size() == (old @jumps).size() + path.size
  claim every from, _ in @jumps { (old @jumps).has(from) or path.has(from) }

  if is_to_stub(end) { @add_calls(end, 1) }
  var first = end
  for index, address in reverse path {
    invariant @leads(first, Way { ..onward, stubs: path[index..] + onward.stubs }),
      @leads(end, onward)
    invariant @includes(old self), @adds_only_for(old self, branch)
    invariant @moves_call(old self, block_hop(branch.target_row), first)
    invariant every at in 0..index { not @jumps.has(path[at]) }
    invariant every from, _ in @jumps {
      (old @jumps).has(from) or any at in index..path.size { path[at] == from }
    }

    invariant @jumps.size() == (old @jumps).size() + path.size - index

    prove every at in 0..index { path[at] != address }
    first = @put_in_front(layout, address, branch, first)
  }

  first
}

// Adds the free slots that a call would go through to `path`, and returns where it would get to
// from the last of them. That's its target or a stub that's already there, or none at a dead end.
inline fn Stubs.plan(
  self,
  layout: Layout,
  block: Size,
  branch: Branch,
  choice: SlotChoice,
  edit path: List<Size>,
) -> Hop? {
  proved require identical(layout, @layout) and path.is_empty()
  claim every address in path { is_numbered(layout, address) and not @jumps.has(address) }
  claim are_distinct(path)

  claim if result is some(end) and @agrees_with(branch) {
    last = @way_for(end, branch).first_hop()
    @serves(end, branch)
      and covers_from_all(layout.machine.short_reach, block, branch.sites, path.first() else last)
      and every index, address in path {
        layout.machine.stub_reaches(address, path.get(index + 1) else last)
      }
  }

  target = branch.target
  var from = block + branch.sites.first, next_choice = choice
  var window = branch.sites.destinations(layout.machine.short_reach, block)
  while not window.has(target) {
    // The path so far takes only free slots.
    invariant every address in path { is_numbered(layout, address) and not @jumps.has(address) }

    // It takes none of them twice.
    invariant are_distinct(path)

    invariant every index in 1..path.size {
      layout.machine.stub_reaches(path[index - 1], path[index])
    }

    invariant if path.last() is some(last) {
      covers_from_all(layout.machine.short_reach, block, branch.sites, path[0])
        and (window.is_empty()
          or (layout.machine.stub_reaches(last, window.low)
            and layout.machine.stub_reaches(last, window.high)))
    } else {
      window == branch.sites.destinations(layout.machine.short_reach, block)
    }

    // Each slot is nearer to the target, so none is taken twice.
    invariant window.is_empty() or window.has(target) or every address in path {
      if target > window.high {
        not window.low <= address <= target
      } else {
        not target <= address <= window.high
      }
    }

    shared = if target > window.high {
      @live.last_in(branch.target_row, window)
    } else {
      @live.first_in(branch.target_row, window)
    }

    if shared is some(stub) { return hop_to_stub(stub) }
    from = try next_choice.best_slot(layout, @slots, window, from, target)
    path.push(from)
    (window, next_choice) = (layout.onward_from(from, target), choice.onward())
  }

  hop_to_block(branch.target_row)
}
