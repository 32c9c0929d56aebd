// Why a block's list has exactly the calls that lead to it, and a redirect moves just those.
part of reach

spec fn key_of(call: ListedCall) -> (Int, Int) { (row_of(call.caller), call.number) }

spec fn Allocator.describes(self, call: ListedCall, found: Link) -> Bool {
  key_of(call) == found.key()
    and @call(call.caller, call.number) is some(live)
    and live.offset == call.offset
    and live.route == call.route
}

spec fn Allocator.is_branch_in_region(
  self,
  branch: Branch,
  call: ListedCall,
  target: BlockId,
) -> Bool {
  caller = @blocks.entry(row_of(call.caller))
  last = caller.size - @layout.machine.jump_size
  branch.target_row == row_of(target)
    and (not @blocks.has(target) or branch.target == @blocks.entry(row_of(target)).address)
    and if caller.is_live() {
      branch.sites.first == caller.address + (call.offset else 0)
        and branch.sites.last == caller.address + (call.offset else last)
        and 0 <= (call.offset else 0) <= last
    }
}

spec fn moved_call(call: ListedCall, target: BlockId, hop: Hop) -> LiveCall {
  LiveCall { caller: call.caller, target, offset: call.offset, route: call.route, hop }
}

// Whether these calls are all there, with none twice, and their new routes would serve them.
spec fn can_move(
  layout: Layout,
  table: Blocks,
  relays: Stubs,
  calls: LiveCalls,
  moved: [ListedCall],
  target: BlockId,
  hops: [Hop],
) -> Bool {
  moved.size == hops.size
    and (every index, call in moved {
      live = moved_call(call, target, hops[index])
      calls.has(key_of(call)) and joins_blocks(layout, table, live) and follows_route(relays, live)
    })
    and moved.all_distinct(call => key_of(call))
}

spec fn has_moved_calls(
  calls: LiveCalls,
  before: LiveCalls,
  moved: [ListedCall],
  target: BlockId,
  hops: [Hop],
) -> Bool {
  opaque
  moved.size <= hops.size
    and (every index, call in moved {
      calls.get(key_of(call)) == moved_call(call, target, hops[index])
    })
    and every key: (Int, Int) {
      calls.get(key) == before.get(key) or any call in moved { key_of(call) == key }
    }
}

proof fn links_are_listed(code: Allocator, id: BlockId, found: [Link], listed: [ListedCall]) {
  require code.blocks.has(id), listed.size == found.size
  require every index, link in found {
    code.describes(listed[index], link)
      and code.links.calls.has(link.key())
      and row_of(code.links.calls[link.key()].target) == row_of(id)
  }

  require every key, call in code.links.calls {
    row_of(call.target) != row_of(id) or any link in found { link.key() == key }
  }

  require found.all_distinct(link => link.key())
  require every j in 0..found.size {
    every i in 0..j {
      (code.blocks.entry(found[i].caller_row).address, found[i].number)
        <= (code.blocks.entry(found[j].caller_row).address, found[j].number)
    }
  }

  claim code.lists_calls(listed, id), code.is_in_order(listed)

  blocks.only_one_id_matches(id)
  prove every call in listed {
    code.has_call(call.caller, call.number, id, call.offset, call.route)
  } by {
    call_is_counted(code.layout, code.blocks, code.stubs, code.links.calls, key_of(call))
  }

  prove every caller: BlockId, number: Int {
    if code.call(caller, number)?.target == id { names_call(listed, caller, number) }
  } by {
    blocks.only_one_id_matches(caller)
    index = found.find_where(link => link.key() == (row_of(caller), number)) else 0
    prove listed[index].caller == caller and listed[index].number == number
  }

  prove every a: Size, b: Size {
    if code.blocks.entry(a).is_live() and code.blocks.entry(b).is_live() and a != b {
      code.blocks.entry(a).address != code.blocks.entry(b).address
    }
  } by {
    addresses_differ(code.layout, code.holes, code.blocks, a, b)
  }
}

proof fn routes_suit_calls(
  code: Allocator,
  relays: Stubs,
  listed: [ListedCall],
  moved: [ListedCall],
  source: BlockId,
  target: BlockId,
  branches: [Branch],
  hops: [Hop],
) {
  require every hop in hops { is_int(hop) }
  require code.lists_calls(listed, source), code.is_in_order(listed), code.blocks.has(target)
  require identical(relays.layout, code.layout),
    listed.size == moved.size == branches.size == hops.size
  require every index, call in moved {
    call == ListedCall { ..listed[index], route: call.route }
      and code.is_branch_in_region(branches[index], listed[index], target)
      and relays.routes(0, branches[index], hops[index], call.route)
  }

  claim can_move(code.layout, code.blocks, relays, code.links.calls, moved, target, hops)
  claim every call in moved {
    call.route.stubs.is_empty()
      or not code.is_direct(call.caller, Call { target, offset: call.offset })
  }

  prove every index, call in moved {
    code.links.calls.has(key_of(call))
      and joins_blocks(code.layout, code.blocks, moved_call(call, target, hops[index]))
  }
}

proof fn next_call_can_move(
  layout: Layout,
  old_table: Blocks,
  table: Blocks,
  old_relays: Stubs,
  relays: Stubs,
  old_calls: LiveCalls,
  calls: LiveCalls,
  moved: [ListedCall],
  target: BlockId,
  hops: [Hop],
  index: Int,
) {
  spec live = moved_call(moved[index], target, hops[index])

  require every hop in hops { is_int(hop) }
  require can_move(layout, old_table, old_relays, old_calls, moved, target, hops),
    0 <= index < moved.size
  require keeps_entries(table, old_table), old_relays.includes(relays)
  require not is_stub_hop(hops[index]) or unrecorded(relays, calls, hops[index]) > 0

  claim joins_blocks(layout, table, live), follows_route(relays, live)
}

proof fn moves_next_call(
  first: LiveCalls,
  before: LiveCalls,
  calls: LiveCalls,
  moved: [ListedCall],
  target: BlockId,
  hops: [Hop],
  index: Int,
) {
  spec key = key_of(moved[index])

  require every hop in hops { is_int(hop) }
  require 0 <= index < moved.size,
    moved.size == hops.size,
    has_moved_calls(before, first, moved[..index], target, hops)
  require every i in 0..index { key_of(moved[i]) != key }
  require identical(
    calls,
    before.without(key).with_entry(key, moved_call(moved[index], target, hops[index])),
  )

  claim has_moved_calls(calls, first, moved[..index + 1], target, hops)
}

proof fn moves_listed_calls(
  before: Allocator,
  code: Allocator,
  listed: [ListedCall],
  moved: [ListedCall],
  source: BlockId,
  target: BlockId,
  hops: [Hop],
) {
  require every hop in hops { is_int(hop) }
  require before.lists_calls(listed, source), before.is_in_order(listed), listed.size == moved.size
  require every index, call in moved { call == ListedCall { ..listed[index], route: call.route } }
  require keeps_entries(code.blocks, before.blocks)
  require has_moved_calls(code.links.calls, before.links.calls, moved, target, hops)
  claim code.has_moved(before, moved, source, target), code.is_in_order(moved)

  prove every id: BlockId { code.address_of(id) == before.address_of(id) }
  prove every index, call in moved {
    before.has_call(call.caller, call.number, source, call.offset, listed[index].route)
      and code.has_call(call.caller, call.number, target, call.offset, call.route)
  }

  prove every id: BlockId, number: Int {
    if before.call(id, number)?.target == source { names_call(moved, id, number) }
  } by {
    index = listed.find_where(call => call.caller == id and call.number == number) else 0
    prove moved[index].caller == id and moved[index].number == number
  }

  prove every id: BlockId, number: Int {
    if before.call(id, number)?.target != source {
      code.call(id, number) == before.call(id, number)
    }
  } by {
    blocks.only_one_id_matches(id)
  }
}

// A new stub is only on new routes, so it doesn't go with an old one.
proof fn new_stubs_stay(
  before: Stubs,
  fullest: Stubs,
  after: Stubs,
  hops: [Hop],
  added: [Jump],
  freed: [Int],
) {
  require fullest.includes(before),
    fullest.has_more_calls(before, hops),
    adds_jumps(before.jumps, added, fullest.jumps)
  require fullest.includes(after), removes_jumps(fullest.jumps, [], after.jumps, freed)
  require every hop in hops { not is_stub_hop(hop) or after.calls_via(hop) > 0 }
  claim swaps_jumps(before.jumps, added, freed, after.jumps)

  prove every jump in added { after.jumps.has(jump.from) } by {
    hop = fullest.call_at(jump.from)
    if before.way(hop) is some(way) { stubs.way_is_written(before, hop, way) }
    prove before.way(hop) is none and before.calls_via(hop) == 0 and hops.count_of(hop) > 0
    if after.way(hop) is some(way) { stubs.way_is_written(after, hop, way) }
  }
}
