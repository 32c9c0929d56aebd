// How the allocator's tables agree with its list of calls, and why they still do after a block's
// calls are added to it or taken out.
part of reach

spec fn calls_from(calls: [LiveCall], row: Int) -> [LiveCall] {
  calls.filter(call => row_of(call.caller) == row)
}

spec fn calls_to(calls: [LiveCall], row: Int) -> Int {
  calls.count(call => row_of(call.target) == row)
}

spec fn hops_of(calls: [LiveCall]) -> [Int] { calls.map(call => call.hop) }

// Both ends of each call are allocated, and each block counts the calls to it.
spec fn counts_calls(table: Blocks, calls: [LiveCall]) -> Bool {
  opaque
  (every call in calls {
    table.has(call.caller)
      and table.has(call.target)
      and table.entry(row_of(call.target)).address == call.route.target
  }) and every row: Int { table.entry(row).calls == calls_to(calls, row) }
}

// Each block has a run of links to itself, which says where its calls land.
spec fn links_calls(table: Blocks, links: Runs, calls: [LiveCall]) -> Bool {
  opaque
  (every row: Int {
    run = table.entry(row).links
    links.numbers(run) == hops_of(calls_from(calls, row))
      and (run == 0 or not links.numbers(run).is_empty())
  })
    and every row: Int, other: Int {
      row == other
        or table.entry(row).links == 0
        or table.entry(row).links != table.entry(other).links
    }
}

// Each call's hop leads on by its route, and each stub counts the calls that land on it.
spec fn routes_calls(relays: Stubs, calls: [LiveCall]) -> Bool {
  opaque
  (every call in calls {
    relays.leads(call.hop, way_of(call.route, row_of(call.target))) and call.hop < 1 << 58
  })
    and every hop: Int {
      hop % 2 != 1 or relays.calls_via(hop) == hops_of(calls).count_of(hop)
    }
}

spec fn has_more_calls(table: Blocks, before: Blocks, branches: [Branch]) -> Bool {
  every row: Int {
    table.keeps_block(before, row)
      and table.entry(row).calls
        == before.entry(row).calls + branches.count(branch => branch.target_row == row)
  }
}

spec fn has_fewer_calls(table: Blocks, before: Blocks, calls: [LiveCall]) -> Bool {
  every row: Int {
    table.keeps_block(before, row)
      and table.entry(row).calls == before.entry(row).calls - calls_to(calls, row)
  }
}

proof fn some_call_lands_on(relays: Stubs, calls: [LiveCall], hop: Int) {
  require routes_calls(relays, calls), relays.calls_via(hop) > 0, 0 <= hop < 1 << 57
  claim any call in calls {
    call.hop == hop and relays.way(hop) == way_of(call.route, row_of(call.target))
  }

  prove hops_of(calls).has(hop)
}

// Every stub is on some call's route, so its target is still there.
proof fn targets_are_known(table: Blocks, relays: Stubs, calls: [LiveCall], branches: [Branch]) {
  require counts_calls(table, calls), routes_calls(relays, calls)
  require every branch in branches { table.entry(branch.target_row).address == branch.target }
  claim relays.agrees_with_all(branches)

  prove every hop: Int {
    if relays.way(hop) is some(way) { table.entry(way.target_row).address == way.target }
  } by {
    if relays.way(hop) is not none { some_call_lands_on(relays, calls, relays.call_through(hop)) }
  }
}

proof fn counts_added_calls(
  before: Blocks,
  counted: Blocks,
  table: Blocks,
  calls: [LiveCall],
  added: [LiveCall],
  branches: [Branch],
  block: BlockId,
) {
  require counts_calls(before, calls), has_more_calls(counted, before, branches)
  require not counted.entry(row_of(block)).is_live(),
    table.has(block),
    table.entry(row_of(block)).calls == 0
  require table.is_update_of(counted, row_of(block), table.entry(row_of(block)))
  require added.size == branches.size and every index, call in added {
    call.caller == block
      and before.has(call.target)
      and row_of(call.target) == branches[index].target_row
      and before.entry(row_of(call.target)).address == call.route.target
  }

  claim counts_calls(table, calls + added)

  prove every row: Int {
    calls_to(added, row) == branches.count(branch => branch.target_row == row)
  } by {
    counts_match(added, branches, row)
  }
}

proof fn counts_match(added: [LiveCall], branches: [Branch], row: Int) {
  require added.size == branches.size
    and every index, call in added { row_of(call.target) == branches[index].target_row }
  claim calls_to(added, row) == branches.count(branch => branch.target_row == row)
}

proof fn links_added_calls(
  before: Blocks,
  table: Blocks,
  old_links: Runs,
  links: Runs,
  calls: [LiveCall],
  added: [LiveCall],
  hops: [Int],
  block: BlockId,
) {
  spec run = table.entry(row_of(block)).links

  require links_calls(before, old_links, calls), before.entry(row_of(block)).links == 0
  require every row: Int {
    row == row_of(block) or table.entry(row).links == before.entry(row).links
  }

  require (run == 0) == hops.is_empty(),
    old_links.numbers(run).is_empty(),
    links.numbers(run) == hops
  require every other: Int {
    other == run or links.numbers(other) == old_links.numbers(other)
  }

  require hops_of(added) == hops, every call in added { call.caller == block }

  claim links_calls(table, links, calls + added)

  prove every row: Int {
    hops_of(calls_from(calls + added, row))
      == if row == row_of(block) { hops } else { hops_of(calls_from(calls, row)) }
  } by {
    prove calls_from(added, row) == if row == row_of(block) { added } else { [] }
  }
}

proof fn routes_added_calls(
  before: Stubs,
  relays: Stubs,
  calls: [LiveCall],
  added: [LiveCall],
  hops: [Int],
) {
  require routes_calls(before, calls), relays.includes(before), relays.has_more_calls(before, hops)
  require hops_of(added) == hops
  require every call in added {
    relays.leads(call.hop, way_of(call.route, row_of(call.target))) and call.hop < 1 << 58
  }

  claim routes_calls(relays, calls + added)
}

// Whether the tables count at least these calls.
spec fn are_counted(table: Blocks, relays: Stubs, own: [LiveCall]) -> Bool {
  (every row: Int { table.entry(row).calls >= calls_to(own, row) })
    and (every hop: Int {
      hop % 2 != 1 or relays.calls_via(hop) >= hops_of(own).count_of(hop)
    })
    and every call in own {
      relays.leads(call.hop, way_of(call.route, row_of(call.target))) and call.hop < 1 << 58
    }
}

proof fn own_calls_are_counted(
  table: Blocks,
  links: Runs,
  relays: Stubs,
  calls: [LiveCall],
  id: BlockId,
) {
  spec own = calls_from(calls, row_of(id))
  spec run = table.entry(row_of(id)).links

  require counts_calls(table, calls),
    links_calls(table, links, calls),
    routes_calls(relays, calls),
    table.has(id)

  claim are_counted(table, relays, own),
    links.numbers(run) == hops_of(own),
    run == 0 or not own.is_empty()
  claim calls.filter(call => call.caller != id) == other_calls(calls, row_of(id))

  blocks.only_one_id_matches(id)
  splits_counts(calls, row_of(id))
}

proof fn next_call_is_counted(
  old_table: Blocks,
  table: Blocks,
  old_relays: Stubs,
  relays: Stubs,
  own: [LiveCall],
  hops: [Int],
  index: Int,
) {
  require 0 <= index < own.size, hops == hops_of(own), are_counted(old_table, old_relays, own)
  require has_fewer_calls(table, old_table, own[..index])
  require old_relays.includes(relays), old_relays.has_more_calls(relays, hops[..index])
  claim hops[index] >= 0, hops[index] % 2 != 1 or relays.calls_via(hops[index]) > 0
  claim (relays.way(hops[index])?.target_row else hops[index] / 2) == row_of(own[index].target)
  claim table.entry(row_of(own[index].target)).calls > 0
}

spec fn other_calls(calls: [LiveCall], row: Int) -> [LiveCall] {
  calls.filter(call => row_of(call.caller) != row)
}

proof fn splits_counts(calls: [LiveCall], caller: Int) {
  spec own = calls_from(calls, caller)
  spec others = other_calls(calls, caller)

  claim every row: Int {
    calls_to(calls, row) == calls_to(own, row) + calls_to(others, row)
  }

  claim every hop: Int {
    hops_of(calls).count_of(hop) == hops_of(own).count_of(hop) + hops_of(others).count_of(hop)
  } by {
    splits_hops(calls, caller, hop)
  }
}

proof fn splits_hops(calls: [LiveCall], caller: Int, hop: Int) {
  spec own = calls_from(calls, caller)
  spec others = other_calls(calls, caller)

  claim hops_of(calls).count_of(hop) == hops_of(own).count_of(hop) + hops_of(others).count_of(hop)

  last = calls.last() else return
  rest = calls[..calls.size - 1]
  splits_hops(rest, caller, hop)
  prove calls == rest + [last] and hops_of(calls) == hops_of(rest) + [last.hop]
  if row_of(last.caller) == caller {
    prove hops_of(own) == hops_of(calls_from(rest, caller)) + [last.hop]
      and others == other_calls(rest, caller)
  } else {
    prove hops_of(others) == hops_of(other_calls(rest, caller)) + [last.hop]
      and own == calls_from(rest, caller)
  }
}

proof fn counts_other_calls(
  before: Blocks,
  counted: Blocks,
  table: Blocks,
  calls: [LiveCall],
  id: BlockId,
) {
  require counts_calls(before, calls),
    has_fewer_calls(counted, before, calls_from(calls, row_of(id)))
  require before.entry(row_of(id)).calls == 0, table.entry(row_of(id)).calls == 0
  require table.is_update_of(counted, row_of(id), table.entry(row_of(id)))
  claim counts_calls(table, other_calls(calls, row_of(id)))

  splits_counts(calls, row_of(id))
  prove calls_to(calls, row_of(id)) == 0
  prove every call in calls { row_of(call.target) != row_of(id) }
}

proof fn links_other_calls(
  before: Blocks,
  table: Blocks,
  old_links: Runs,
  links: Runs,
  calls: [LiveCall],
  id: BlockId,
) {
  require links_calls(before, old_links, calls), table.entry(row_of(id)).links == 0
  require every row: Int {
    row == row_of(id) or table.entry(row).links == before.entry(row).links
  }

  require every run: Int {
    run == before.entry(row_of(id)).links or links.numbers(run) == old_links.numbers(run)
  }

  claim links_calls(table, links, other_calls(calls, row_of(id)))

  prove every row: Int {
    calls_from(other_calls(calls, row_of(id)), row)
      == if row == row_of(id) { [] } else { calls_from(calls, row) }
  } by {
    filters_again(calls, row_of(id), row)
  }
}

proof fn filters_again(calls: [LiveCall], caller: Int, row: Int) {
  claim calls_from(other_calls(calls, caller), row)
    == if row == caller { [] } else { calls_from(calls, row) }
}

proof fn routes_other_calls(before: Stubs, relays: Stubs, calls: [LiveCall], caller: Int) {
  require routes_calls(before, calls), before.includes(relays)
  require before.has_more_calls(relays, hops_of(calls_from(calls, caller)))
  claim routes_calls(relays, other_calls(calls, caller))

  splits_counts(calls, caller)
  others = other_calls(calls, caller)
  prove every call in others { hops_of(others).count_of(call.hop) > 0 }
}
