// Adds and removes calls in the allocator's tables, so that they go on agreeing with each other.
part of reach

// Records a call whose route has been made.
inline fn add_call(
  _layout: Layout,
  edit table: Blocks,
  _relays: Stubs,
  edit known: Links,
  caller: BlockId,
  number: Int,
  call: Call,
  hop: Hop,
  route: Route,
) {
  spec key = (row_of(caller), number)
  spec live = LiveCall { caller, target: call.target, offset: call.offset, route, hop }

  proved require agree(_layout, table, _relays, known)
  proved require 0 <= number < known.numbers_used(key.0) and not known.calls.has(key)
  proved require joins_blocks(_layout, table, live) and follows_route(_relays, live)
  proved require not is_stub_hop(hop) or unrecorded(_relays, known.calls, hop) > 0
  claim agree(_layout, table, _relays, known)
  claim identical(known.calls, (old known.calls).with_entry(key, live))
  claim known.keeps_numbers(old known), keeps_entries(table, old table)
  claim every other: Hop {
    not is_stub_hop(other)
      or unrecorded(_relays, known.calls, other)
        == unrecorded(_relays, old known.calls, other) - Int(other == hop)
  }

  known.add(caller, number, call.target, call.offset, hop, route)
  if row_of(call.target) != row_of(caller) { table.add_call(row_of(call.target)) }
  proof adds_call(_layout, old table, table, _relays, old known.calls, key, live)
}

// Records the calls of a new block.
inline fn add_calls(
  layout: Layout,
  edit table: Blocks,
  relays: Stubs,
  edit known: Links,
  caller: BlockId,
  calls: [Call],
  hops: [Hop],
  routes: [Route],
) {
  proved require agree(layout, table, relays, known)
  proved require known.numbers_used(row_of(caller)) == 0 and awaits(relays, known.calls, hops)
  proved require calls.size == hops.size == routes.size and every number, call in calls {
    live = live_call(caller, call, hops[number], routes[number])
    joins_blocks(layout, table, live) and follows_route(relays, live)
  }

  claim agree(layout, table, relays, known)
  claim records_routes(relays, known.calls), keeps_entries(table, old table)
  claim known.renumbers(old known, row_of(caller), calls.size)
  claim has_new_calls(known.calls, old known.calls, caller, calls, hops, routes)

  known.open(row_of(caller), calls.size)
  for number, call in calls {
    invariant agree(layout, table, relays, known)
    invariant awaits(relays, known.calls, hops[number..]), keeps_entries(table, old table)
    invariant known.renumbers(old known, row_of(caller), calls.size)
    invariant has_new_calls(known.calls, old known.calls, caller, calls[..number], hops, routes)

    proof takes_next_hop(hops, number)
    add_call(
      layout,
      edit table,
      relays,
      edit known,
      caller,
      number,
      call,
      hops[number],
      routes[number],
    )
  }
}

// Forgets a call, and adds the stubs that lost their last user to `freed`.
inline fn remove_call(
  layout: Layout,
  edit table: Blocks,
  edit relays: Stubs,
  edit known: Links,
  link: Link,
  edit freed: List<Size>,
) {
  proved require agree(layout, table, relays, known)
  proved require identical(layout, relays.layout) and known.has(link)
  claim agree(layout, table, relays, known)
  claim identical(known.calls, (old known.calls).without(link.key()))
  claim known.keeps_numbers(old known), keeps_entries(table, old table)
  claim gives_up_routes(relays, known.calls, freed, old relays, old known.calls, old freed)

  proof call_is_counted(layout, table, relays, known.calls, link.key())
  target_row = relays.disconnect(layout, link.hop, edit freed)
  known.remove(link, target_row)
  if target_row != link.caller_row { table.remove_call(target_row) }
  proof {
    uncounts_call(layout, old table, table, old known.calls, link.key())
    unroutes_call(old relays, relays, old known.calls, link.key())
  }
}

// Removes all of a block's own calls, in order.
inline fn remove_calls(
  layout: Layout,
  edit table: Blocks,
  edit relays: Stubs,
  edit known: Links,
  row: Size,
  edit freed: List<Size>,
) {
  proved require agree(layout, table, relays, known)
  proved require identical(layout, relays.layout)
  claim agree(layout, table, relays, known)
  claim lacks_calls_of(known.calls, old known.calls, [row])
  claim known.keeps_numbers(old known), keeps_entries(table, old table)
  claim gives_up_routes(relays, known.calls, freed, old relays, old known.calls, old freed)

  var lowest = 0
  while known.first_from(row, lowest) is some(link) {
    invariant agree(layout, table, relays, known)
    invariant lowest >= 0 and every key: (Int, Int) {
      known.calls.get(key)
        == if key.0 == row and key.1 < lowest { none } else { (old known.calls).get(key) }
    }

    invariant known.keeps_numbers(old known), keeps_entries(table, old table)
    invariant gives_up_routes(relays, known.calls, freed, old relays, old known.calls, old freed)

    remove_call(layout, edit table, edit relays, edit known, link, edit freed)
    lowest = link.number + 1
  }
}

// Gives calls a new target, and the routes that have been made to it. Returns the stubs that went
// with their old routes.
fn move_calls(
  layout: Layout,
  edit table: Blocks,
  edit relays: Stubs,
  edit known: Links,
  calls: [ListedCall],
  target: BlockId,
  hops: [Hop],
) -> List<Size> {
  proved require agree(layout, table, relays, known)
  proved require identical(layout, relays.layout) and awaits(relays, known.calls, hops)
  proved require can_move(layout, table, relays, known.calls, calls, target, hops)
  claim agree(layout, table, relays, known)
  claim records_routes(relays, known.calls),
    known.keeps_numbers(old known),
    keeps_entries(table, old table)
  claim has_moved_calls(known.calls, old known.calls, calls, target, hops)
  claim (old relays).includes(relays), removes_jumps(old relays.jumps, [], relays.jumps, result)
  claim every hop in hops { not is_stub_hop(hop) or relays.calls_via(hop) > 0 }

  var freed = List<Size>()
  for index, listed in calls {
    invariant awaits(relays, known.calls, hops[index..]),
      known.keeps_numbers(old known),
      keeps_entries(table, old table)
    invariant has_moved_calls(known.calls, old known.calls, calls[..index], target, hops)
    invariant (old relays).includes(relays),
      removes_jumps(old relays.jumps, [], relays.jumps, freed)

    ListedCall { caller, number, offset, route } = listed
    found = known.get(row_of(caller), number) else panic("the call was just listed")
    spec earlier = known.calls
    remove_call(layout, edit table, edit relays, edit known, found, edit freed)
    proof {
      takes_next_hop(hops, index)
      next_call_can_move(
        layout,
        old table,
        table,
        old relays,
        relays,
        old known.calls,
        known.calls,
        calls,
        target,
        hops,
        index,
      )
    }

    add_call(
      layout,
      edit table,
      relays,
      edit known,
      caller,
      number,
      Call { target, offset },
      hops[index],
      route,
    )
    proof moves_next_call(old known.calls, earlier, known.calls, calls, target, hops, index)
  }

  prove every index, hop in hops { not is_stub_hop(hop) or relays.calls_via(hop) > 0 } by {
    call_is_counted(layout, table, relays, known.calls, key_of(calls[index]))
  }

  freed
}

// Removes a block that no other calls, with its own calls.
inline fn Allocator.remove_block(edit self, row: Size, edit freed: List<Size>) {
  proved require @blocks.entry(row).is_live() and @blocks.entry(row).calls == 0
  claim lacks_blocks(self, old self, [row]), lacks_calls_of(@links.calls, old @links.calls, [row])
  claim (old @stubs).includes(@stubs),
    removes_jumps(old @stubs.jumps, old freed, @stubs.jumps, freed)

  @links.prefetch_calls(row, hop => {
    if is_to_stub(hop) {
      @stubs.prefetch_hop(hop)
    } else {
      @blocks.prefetch(row_at(hop))
      @links.prefetch_target(row_at(hop))
    }
  })

  // The bytes go first, while all that is loading.
  proof block_has_its_bytes(@layout, @holes, @blocks, row)
  @holes.release(@blocks.address(row), @layout.padded(@blocks.size(row)))
  remove_calls(@layout, edit @blocks, edit @stubs, edit @links, row, edit freed)
  proof only_own_calls_lead_to(@layout, old @blocks, @blocks, old @links.calls, @links.calls, row)
  spec counted = @blocks
  @links.close(row)
  @blocks.remove(row)
  proof {
    gives_back_bytes(@layout, old @holes, @holes, old @blocks, @blocks, row)
    changes_unused_row(@layout, counted, @blocks, @links.calls, row)
  }
}

// Removes blocks that only call each other, and returns the stubs that went with them.
fn Allocator.remove_blocks(edit self, rows: [Size]) -> List<Size> {
  proved require are_distinct(rows) and every row in rows {
    @blocks.entry(row).is_live() and calls_from_outside(@links.calls, row, rows) == 0
  }

  claim lacks_blocks(self, old self, rows), lacks_calls_of(@links.calls, old @links.calls, rows)
  claim loses_jumps((old self).jumps(), result, @jumps())

  var freed = List<Size>()
  for done, row in rows {
    invariant agree(@layout, @blocks, @stubs, @links)
    invariant @links.keeps_numbers(old @links), keeps_entries(@blocks, old @blocks)
    invariant lacks_calls_of(@links.calls, old @links.calls, rows[..done])
    invariant gives_up_routes(@stubs, @links.calls, freed, old @stubs, old @links.calls, [])

    remove_calls(@layout, edit @blocks, edit @stubs, edit @links, row, edit freed)
  }

  proof keeps_bytes(@layout, @holes, old @blocks, @blocks)
  for done, row in rows {
    invariant lacks_blocks(self, old self, rows[..done]),
      lacks_calls_of(@links.calls, old @links.calls, rows)
    invariant (old @stubs).includes(@stubs),
      removes_jumps(old @stubs.jumps, [], @stubs.jumps, freed)

    proof member_is_uncalled(@layout, @blocks, old @links.calls, @links.calls, rows, row)
    @remove_block(row, edit freed)
  }

  freed
}

// Counts the calls that lead to each of a group's rows from outside it. Going by their lists of
// callers would visit all of those calls, so it takes the group's own off the totals instead.
fn Allocator.count_outside_calls(self, group: [BlockId]) -> Map<Size, Int> {
  proved require every id in group { @blocks.has(id) }
  claim every row: Size {
    result.has(row) == any id in group { row_of(id) == row }
  }

  claim every row, count in result {
    count == calls_from_outside(@links.calls, row, result.keys())
  }

  var counts = Map<Size, Int>()
  for id in group {
    invariant every row, count in counts { count == calls_to(@links.calls, row) }

    counts[row_of(id)] = @blocks.incoming_calls(row_of(id))
  }

  rows = counts.keys()
  for done, row in rows {
    invariant every member, count in counts {
      count == calls_from_outside(@links.calls, member, rows[..done])
    }

    @discount_calls(row, edit counts)
    proof discounts_member(@links.calls, rows, done)
  }

  counts
}

// Takes a block's calls off the counts of any other blocks that they lead to.
fn Allocator.discount_calls(self, row: Size, edit counts: Map<Size, Int>) {
  claim counts.keys() == (old counts).keys()
  claim every target, count in counts {
    (old counts).get(target) == count + calls_between(@links.calls, row, target, 0)
  }

  var lowest = 0
  while @links.first_from(row, lowest) is some(link) {
    invariant lowest >= 0 and counts.keys() == (old counts).keys()
    invariant every target, count in counts {
      (old counts).get(target)
        == count
          + calls_between(@links.calls, row, target, 0)
          - calls_between(@links.calls, row, target, lowest)
    }

    proof {
      call_is_counted(@layout, @blocks, @stubs, @links.calls, link.key())
      passes_next_call(@links.calls, link.key(), lowest)
    }

    target_row = @stubs.target_row(link.hop)
    if target_row != row and counts.has(target_row) { counts[target_row] -= 1 }
    lowest = link.number + 1
  }

  proof passes_last_call(@links.calls, row, lowest)
}
