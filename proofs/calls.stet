// How the allocator's tables agree with its calls.
part of reach

spec fn calls_to(calls: LiveCalls, row: Int) -> Int {
  opaque
  calls.entry_list().count(entry => row_of(entry.value.target) == row and entry.key.0 != row)
}

spec fn calls_onto(calls: LiveCalls, hop: Int) -> Int {
  opaque
  calls.entry_list().count(entry => entry.value.hop == hop)
}

// Both ends of each call are allocated, and each block counts the calls to it from others.
spec fn counts_calls(table: Blocks, calls: LiveCalls) -> Bool {
  opaque
  (every _, call in calls {
    table.has(call.caller)
      and table.has(call.target)
      and table.entry(row_of(call.target)).address == call.route.target
  }) and every row: Int { table.entry(row).calls == calls_to(calls, row) }
}

// Each call's hop leads on by its route, and each stub counts the calls that land on it.
spec fn routes_calls(relays: Stubs, calls: LiveCalls) -> Bool {
  opaque
  (every _, call in calls {
    relays.leads(call.hop, way_of(call.route, row_of(call.target)))
  })
    and every hop: Int {
      hop % 2 != 1 or relays.calls_via(hop) == calls_onto(calls, hop)
    }
}
