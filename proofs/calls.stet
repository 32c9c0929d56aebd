// How the allocator's tables agree with its calls, and why they still do after one comes or goes.
part of reach

// Counts the calls that lead to the block in a row from other blocks.
spec fn calls_to(calls: LiveCalls, row: Int) -> Int {
  opaque

  claim result >= 0

  calls.entry_list().count(entry => is_incoming(entry.key.0, entry.value, row))
}

spec fn is_incoming(caller_row: Int, call: LiveCall, row: Int) -> Bool {
  row_of(call.target) == row and caller_row != row
}

spec fn calls_onto(calls: LiveCalls, hop: Hop) -> Int {
  opaque

  claim result >= 0

  calls.entry_list().count(entry => entry.value.hop == hop)
}

// Counts the routes that start at a stub, and have been made for calls that aren't recorded yet.
spec fn unrecorded(relays: Stubs, calls: LiveCalls, hop: Hop) -> Int {
  if is_stub_hop(hop) { relays.calls_via(hop) - calls_onto(calls, hop) } else { 0 }
}

// Whether a jump is inside its block, and can get to an address from wherever it may be there.
spec fn jump_reaches(layout: Layout, address: Int, size: Int, offset: Int?, to: Int) -> Bool {
  opaque
  limit = layout.machine.short_reach
  first = offset else 0
  last = offset else size - layout.machine.jump_size
  0 <= first <= last <= size - layout.machine.jump_size
    and address + last - limit.back <= to <= address + first + limit.forward
}

// Both ends of a call are allocated, and its route starts in its jump's reach and ends at its
// target.
spec fn joins_blocks(layout: Layout, table: Blocks, call: LiveCall) -> Bool {
  caller = table.entry(row_of(call.caller))
  table.has(call.caller)
    and table.has(call.target)
    and table.entry(row_of(call.target)).address == call.route.target
    and jump_reaches(layout, caller.address, caller.size, call.offset, call.route.first_hop())
}

spec fn follows_route(relays: Stubs, call: LiveCall) -> Bool {
  relays.leads(call.hop, way_of(call.route, row_of(call.target)))
}

// Each call joins two blocks, and each block counts the calls to it.
spec fn counts_calls(layout: Layout, table: Blocks, calls: LiveCalls) -> Bool {
  opaque
  (every _, call in calls { joins_blocks(layout, table, call) })
    and every row: Int { table.entry(row).calls == calls_to(calls, row) }
}

// Each call's hop leads on by its route, and each stub counts at least the calls that land on it.
spec fn routes_calls(relays: Stubs, calls: LiveCalls) -> Bool {
  opaque
  (every _, call in calls { follows_route(relays, call) })
    and every hop: Hop { unrecorded(relays, calls, hop) >= 0 }
}

// Whether the tables agree, though some routes may have yet to be recorded.
spec fn agree(layout: Layout, table: Blocks, relays: Stubs, known: Links) -> Bool {
  known.is_valid()
    and counts_calls(layout, table, known.calls)
    and routes_calls(relays, known.calls)
}

spec fn records_routes(relays: Stubs, calls: LiveCalls) -> Bool {
  every hop: Hop { unrecorded(relays, calls, hop) == 0 }
}

// Whether the routes that have been made, but not recorded, are those that start at these hops.
spec fn awaits(relays: Stubs, calls: LiveCalls, hops: [Hop]) -> Bool {
  every hop: Hop {
    not is_stub_hop(hop) or unrecorded(relays, calls, hop) == hops.count_of(hop)
  }
}

// Whether only the routes of calls that went have gone, and their stubs were added to `freed`.
spec fn gives_up_routes(
  relays: Stubs,
  calls: LiveCalls,
  freed: [Int],
  old_relays: Stubs,
  old_calls: LiveCalls,
  old_freed: [Int],
) -> Bool {
  old_relays.includes(relays)
    and removes_jumps(old_relays.jumps, old_freed, relays.jumps, freed)
    and every hop: Hop {
      unrecorded(relays, calls, hop) == unrecorded(old_relays, old_calls, hop)
    }
}

spec fn live_call(caller: BlockId, call: Call, hop: Hop, route: Route) -> LiveCall {
  LiveCall { caller, target: call.target, offset: call.offset, route, hop }
}

// Whether a block has gained these calls, with the first numbers, and the rest are as they were.
spec fn has_new_calls(
  calls: LiveCalls,
  before: LiveCalls,
  caller: BlockId,
  added: [Call],
  hops: [Hop],
  routes: [Route],
) -> Bool {
  added.size <= hops.size == routes.size and every key: (Int, Int) {
    if key.0 == row_of(caller) and 0 <= key.1 < added.size {
      calls.get(key) == live_call(caller, added[key.1], hops[key.1], routes[key.1])
    } else {
      calls.get(key) == before.get(key)
    }
  }
}

spec fn lacks_calls_of(calls: LiveCalls, before: LiveCalls, rows: [Int]) -> Bool {
  every key: (Int, Int) {
    calls.get(key) == if rows.has(key.0) { none } else { before.get(key) }
  }
}

spec fn lacks_blocks(code: Allocator, before: Allocator, rows: [Int]) -> Bool {
  identical(code.layout, before.layout) and every row: Int {
    if rows.has(row) {
      code.blocks.entry(row).stamp == before.blocks.entry(row).stamp + 1
    } else {
      code.blocks.keeps_block(before.blocks, row)
        and code.links.numbers_used(row) == before.links.numbers_used(row)
    }
  }
}

// A spare row's next block will number its calls from 0.
spec fn numbers_blocks(table: Blocks, known: Links) -> Bool {
  every row: Int { table.entry(row).is_live() or known.numbers_used(row) == 0 }
}

spec fn keeps_entries(table: Blocks, before: Blocks) -> Bool {
  every row: Int { table.keeps_block(before, row) }
}

proof fn counts_new_call(calls: LiveCalls, key: (Int, Int), call: LiveCall) {
  require is_key(key), not calls.has(key)
  claim every row: Int {
    calls_to(calls.with_entry(key, call), row)
      == calls_to(calls, row) + Int(is_incoming(key.0, call, row))
  }

  claim every hop: Hop {
    calls_onto(calls.with_entry(key, call), hop) == calls_onto(calls, hop) + Int(call.hop == hop)
  }
}

proof fn counts_lost_call(calls: LiveCalls, key: (Int, Int)) {
  require calls.has(key)
  claim every row: Int {
    calls_to(calls.without(key), row)
      == calls_to(calls, row) - Int(is_incoming(key.0, calls[key], row))
  }

  claim every hop: Hop {
    calls_onto(calls.without(key), hop) == calls_onto(calls, hop) - Int(calls[key].hop == hop)
  }
}

proof fn counts_every_call(calls: LiveCalls) {
  claim every _, call in calls { calls_onto(calls, call.hop) > 0 }
  claim every key, call in calls {
    key.0 == row_of(call.target) or calls_to(calls, row_of(call.target)) > 0
  }
}

proof fn some_call_lands_on(relays: Stubs, calls: LiveCalls, hop: Hop) {
  require routes_calls(relays, calls), records_routes(relays, calls)
  require relays.calls_via(hop) > 0, 0 <= hop < 1 << 57
  claim any _, call in calls {
    call.hop == hop and relays.way(hop) == way_of(call.route, row_of(call.target))
  }

  prove unrecorded(relays, calls, hop) == 0 and calls_onto(calls, hop) > 0
}

// Every stub is on some call's route, so its target is still there.
proof fn targets_are_known(code: Allocator, branches: [Branch]) {
  require every branch in branches {
    code.blocks.entry(branch.target_row).address == branch.target
  }

  claim code.stubs.agrees_with_all(branches)

  prove every hop: Hop {
    if code.stubs.way(hop) is some(way) { code.blocks.entry(way.target_row).address == way.target }
  } by {
    if code.stubs.way(hop) is some(way) {
      some_call_lands_on(code.stubs, code.links.calls, code.stubs.call_through(hop))
      prove every _, call in code.links.calls { joins_blocks(code.layout, code.blocks, call) }
    }
  }
}

// Routes that are made or given up for nothing leave the recorded ones alone.
proof fn keeps_routes(before: Stubs, relays: Stubs, calls: LiveCalls, hops: [Hop]) {
  require routes_calls(before, calls), records_routes(before, calls)
  require relays.includes(before), relays.has_more_calls(before, hops)
  claim routes_calls(relays, calls), awaits(relays, calls, hops)
}

proof fn adds_call(
  layout: Layout,
  before: Blocks,
  table: Blocks,
  relays: Stubs,
  calls: LiveCalls,
  key: (Int, Int),
  call: LiveCall,
) {
  spec more = calls.with_entry(key, call)

  require is_key(key)
  require counts_calls(layout, before, calls), routes_calls(relays, calls), not calls.has(key)
  require joins_blocks(layout, before, call), follows_route(relays, call)
  require not is_stub_hop(call.hop) or unrecorded(relays, calls, call.hop) > 0
  require keeps_entries(table, before),
    every row: Int {
      table.entry(row).calls == before.entry(row).calls + Int(is_incoming(key.0, call, row))
    }

  claim counts_calls(layout, table, more), routes_calls(relays, more)
  claim every hop: Hop {
    not is_stub_hop(hop)
      or unrecorded(relays, more, hop) == unrecorded(relays, calls, hop) - Int(hop == call.hop)
  }

  counts_new_call(calls, key, call)
}

proof fn call_is_counted(
  layout: Layout,
  table: Blocks,
  relays: Stubs,
  calls: LiveCalls,
  key: (Int, Int),
) {
  spec call = calls[key]
  spec row = row_of(call.target)

  require counts_calls(layout, table, calls), routes_calls(relays, calls), calls.has(key)

  claim joins_blocks(layout, table, call), follows_route(relays, call)
  claim call.hop >= 0, not is_stub_hop(call.hop) or relays.calls_via(call.hop) > 0
  claim key.0 == row or table.entry(row).calls > 0

  counts_every_call(calls)
}

proof fn uncounts_call(
  layout: Layout,
  before: Blocks,
  table: Blocks,
  calls: LiveCalls,
  key: (Int, Int),
) {
  require counts_calls(layout, before, calls), calls.has(key), keeps_entries(table, before)
  require every row: Int {
    table.entry(row).calls == before.entry(row).calls - Int(is_incoming(key.0, calls[key], row))
  }

  claim counts_calls(layout, table, calls.without(key))

  counts_lost_call(calls, key)
}

proof fn unroutes_call(before: Stubs, relays: Stubs, calls: LiveCalls, key: (Int, Int)) {
  spec fewer = calls.without(key)

  require routes_calls(before, calls), calls.has(key), before.includes(relays)
  require every hop: Hop {
    not is_stub_hop(hop)
      or relays.calls_via(hop) == before.calls_via(hop) - Int(hop == calls[key].hop)
  }

  claim routes_calls(relays, fewer)
  claim every hop: Hop {
    unrecorded(relays, fewer, hop) == unrecorded(before, calls, hop)
  }

  counts_lost_call(calls, key)
  counts_every_call(fewer)
  prove every hop: Hop {
    unrecorded(relays, fewer, hop) == unrecorded(before, calls, hop) >= 0
  }

  prove every _, call in fewer { follows_route(relays, call) }
}

// A row that no call names can get a block, or lose one.
proof fn changes_unused_row(
  layout: Layout,
  before: Blocks,
  table: Blocks,
  calls: LiveCalls,
  row: Size,
) {
  require counts_calls(layout, before, calls), table.is_update_of(before, row, table.entry(row))
  require before.entry(row).calls == 0, table.entry(row).calls == 0
  require every key, call in calls { key.0 == row_of(call.caller) }
  require not before.entry(row).is_live() or every key, _ in calls { key.0 != row }
  claim counts_calls(layout, table, calls)

  counts_every_call(calls)
}

proof fn sites_reach(layout: Layout, address: Int, size: Int, offset: Int?, sites: Sites, to: Int) {
  require sites.first == (offset else 0),
    sites.last == (offset else size - layout.machine.jump_size)
  require sites.last <= size - layout.machine.jump_size
  require machine.covers_from_all(layout.machine.short_reach, address, sites, to)
  claim jump_reaches(layout, address, size, offset, to)
}

proof fn takes_next_hop(hops: [Hop], index: Int) {
  require 0 <= index < hops.size
  claim every hop: Hop {
    hops[index..].count_of(hop) == hops[index + 1..].count_of(hop) + Int(hop == hops[index])
  }
}

proof fn only_own_calls_lead_to(
  layout: Layout,
  before: Blocks,
  table: Blocks,
  old_calls: LiveCalls,
  calls: LiveCalls,
  row: Size,
) {
  require counts_calls(layout, before, old_calls), counts_calls(layout, table, calls)
  require before.entry(row).calls == 0, lacks_calls_of(calls, old_calls, [row])
  claim table.entry(row).calls == 0

  counts_every_call(old_calls)
  prove every key, call in calls { not is_incoming(key.0, call, row) }
}
