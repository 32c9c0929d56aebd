// The rules that hold of every allocator, whatever has been done to it, and the words that the
// claims in reach.stet use. None of this is built.
part of reach

// Every call of every block that's allocated.
spec fn Allocator.calls(self) -> [LiveCall] { @links.calls.entry_list().map(entry => entry.value) }

// The call that has a number, if its block is allocated and has one.
spec fn Allocator.call(self, caller: BlockId, number: Int) -> LiveCall? {
  if @blocks.has(caller) { @links.calls.get((row_of(caller), number)) } else { none }
}

spec fn Allocator.has_call(
  self,
  caller: BlockId,
  number: Int,
  target: BlockId,
  offset: Int?,
  route: Route,
) -> Bool {
  @call(caller, number) is some(call)
    and call.target == target
    and call.offset == offset
    and call.route == route
}

// Whether nothing has changed. Any stubs that were tried have gone again, though they may have left
// the spare rows of their table in another order.
spec fn Allocator.is_unchanged_from(self, before: Allocator) -> Bool {
  identical(self, Allocator { ..before, stubs: @stubs }) and @jumps() == before.jumps()
}

// Whether every call but one is as it was.
spec fn Allocator.keeps_other_calls(
  self,
  before: Allocator,
  caller: BlockId,
  changed: Int,
) -> Bool {
  every id: BlockId, number: Int {
    (id == caller and number == changed) or @call(id, number) == before.call(id, number)
  }
}

// Whether a list has all the calls that lead to a block, as they are, and no others.
spec fn Allocator.lists_calls(self, listed: [ListedCall], target: BlockId) -> Bool {
  (every call in listed {
    @has_call(call.caller, call.number, target, call.offset, call.route)
  })
    and every id: BlockId, number: Int {
      @call(id, number)?.target != target or names_call(listed, id, number)
    }
}

spec fn names_call(listed: [ListedCall], caller: BlockId, number: Int) -> Bool {
  any call in listed { call.caller == caller and call.number == number }
}

// Whether calls are ordered by their callers' addresses and then by number, with none twice.
spec fn Allocator.is_in_order(self, listed: [ListedCall]) -> Bool {
  every later, b in listed {
    every a in listed[..later] {
      (@address_of(a.caller) else 0, a.number) < (@address_of(b.caller) else 0, b.number)
    }
  }
}

// Whether the calls that led to one block are these, and now lead to another by these routes. They
// keep their numbers and offsets, and all other calls are as they were.
spec fn Allocator.has_moved(
  self,
  before: Allocator,
  moved: [ListedCall],
  source: BlockId,
  target: BlockId,
) -> Bool {
  (every call in moved {
    before.call(call.caller, call.number) is some(was)
      and was.target == source
      and was.offset == call.offset
      and @has_call(call.caller, call.number, target, call.offset, call.route)
  })
    and every id: BlockId, number: Int {
      if before.call(id, number)?.target == source {
        names_call(moved, id, number)
      } else {
        @call(id, number) == before.call(id, number)
      }
    }
}

// Counts the calls that lead to a block from blocks that aren't in a group.
spec fn Allocator.outside_calls(self, id: BlockId, group: [BlockId]) -> Int {
  @calls().count(call => call.target == id and not group.has(call.caller))
}

// Whether the calls of these blocks have gone, and all others are as they were.
spec fn Allocator.keeps_calls_apart_from(self, before: Allocator, gone: [BlockId]) -> Bool {
  every id: BlockId, number: Int {
    @call(id, number) == if gone.has(id) { none } else { before.call(id, number) }
  }
}

// Where the stub at each address jumps, for a translator that writes each stub that an operation
// returns as new, and erases each that it returns as freed.
spec fn Allocator.jumps(self) -> Jumps { @stubs.jumps }

// The size that a block was given, or 0 if it isn't allocated.
spec fn Allocator.size_asked(self, id: BlockId) -> Int {
  if @blocks.has(id) { @blocks.entry(row_of(id)).size } else { 0 }
}

// The bytes that a block takes, with its padding.
spec fn Allocator.size_of(self, id: BlockId) -> Int { @layout.machine.padded(@size_asked(id)) }

// How many numbers a block has given to calls, including those that have gone.
spec fn Allocator.numbers_used(self, id: BlockId) -> Int { @links.numbers_used(row_of(id)) }

// Whether these blocks have been freed, and no other has come, gone, moved or changed its size.
spec fn Allocator.keeps_blocks_apart_from(self, before: Allocator, gone: [BlockId]) -> Bool {
  every id: BlockId {
    if gone.has(id) {
      @address_of(id) is none and @was_freed(id)
    } else {
      @address_of(id) == before.address_of(id) and @size_asked(id) == before.size_asked(id)
    }
  }
}

spec fn Allocator.is_in_block(self, byte: Int, id: BlockId) -> Bool {
  @address_of(id) is some(address) and address <= byte < address + @size_of(id)
}

spec fn Allocator.is_in_stub(self, byte: Int, stub: Int) -> Bool {
  @jumps().has(stub) and stub <= byte < stub + @layout.machine.stub_size
}

// Each byte of a block is in the region, and isn't in an island or in another block.
pub proof fn blocks_never_overlap(code: Allocator, byte: Int, id: BlockId, other: BlockId) {
  require code.is_in_block(byte, id)
  claim 0 <= byte < code.layout.machine.region_size and not code.layout.machine.is_in_island(byte)
  claim other == id or not code.is_in_block(byte, other)

  blocks.only_one_id_matches(id)
  prove covers(code.layout, code.blocks, row_of(id), byte)
  prove not code.is_in_block(byte, other) or covers(code.layout, code.blocks, row_of(other), byte)
}

// Each byte of a stub is in the region and in an island, and so in no block. Nor is it in another
// stub.
pub proof fn stubs_never_overlap(code: Allocator, byte: Int, stub: Int, other: Int) {
  require code.is_in_stub(byte, stub)
  claim 0 <= byte < code.layout.machine.region_size and code.layout.machine.is_in_island(byte)
  claim other == stub or not code.is_in_stub(byte, other)

  stubs.jumps_are_sound(code.stubs)
  machine.slot_is_in_island(code.layout, stub, byte)
  if other != stub and code.jumps().has(other) {
    machine.slots_are_apart(code.layout, min(stub, other), max(stub, other))
  }
}

// A block's count of incoming calls is right, so it can be freed exactly when nothing calls it.
pub proof fn incoming_calls_are_counted(code: Allocator, id: BlockId) {
  claim if code.address_of(id) is not none {
    code.incoming_calls(id) == code.calls().count(call => call.target == id and call.caller != id)
  }

  // The table counts calls by row, and a row has one live id.
  blocks.only_one_id_matches(id)
  prove every key, call in code.links.calls {
    code.address_of(id) is none
      or (call.target == id and call.caller != id) == is_incoming(key.0, call, row_of(id))
  } by {
    call_is_counted(code.layout, code.blocks, code.stubs, code.links.calls, key)
  }

  prove if code.address_of(id) is not none {
    code.blocks.entry(row_of(id)).calls == calls_to(code.links.calls, row_of(id))
  }
}

// For as long as a call is there, its jump is inside its block, and its route leads through live
// stubs to its target, with every jump in range. So no jump leads into bytes that have been freed.
pub proof fn every_route_works(code: Allocator, caller: BlockId, number: Int) {
  claim if code.call(caller, number) is some(live) {
    call = Call { target: live.target, offset: live.offset }
    code.address_of(caller) is some(address)
      and code.is_inside(call, code.size_asked(caller))
      and code.is_sound(live.route, call, address, code.size_asked(caller))
      and is_written(code.jumps(), live.route.stubs, live.route.target)
  }

  live = code.call(caller, number) else return
  call_is_counted(code.layout, code.blocks, code.stubs, code.links.calls, (row_of(caller), number))
  stubs.way_is_written(code.stubs, live.hop, way_of(live.route, row_of(live.target)))
  stubs.jumps_are_sound(code.stubs)
}

// The calls that are counted, and that keep stubs in use, are just those of allocated blocks.
pub proof fn calls_have_callers(code: Allocator) {
  claim every call in code.calls() {
    any number: Int { code.call(call.caller, number) == call }
  }

  prove every key, call in code.links.calls { code.call(call.caller, key.1) == call }
}

// A call's number is one that its block has used, so `link` never gives it to another.
pub proof fn numbers_are_used(code: Allocator, caller: BlockId, number: Int) {
  claim code.call(caller, number) is none or 0 <= number < code.numbers_used(caller)
}

// There's a stub at an address exactly when some call goes through it. So a stub is freed with its
// last user, and no sooner.
pub proof fn stubs_are_those_in_use(code: Allocator, address: Size) {
  claim code.jumps().has(address) == code.calls().any(call => call.route.stubs.has(address))

  prove every _, call in code.links.calls {
    is_written(code.jumps(), call.route.stubs, call.route.target)
  } by {
    stubs.way_is_written(code.stubs, call.hop, way_of(call.route, row_of(call.target)))
  }

  if code.jumps().has(address) {
    some_call_lands_on(code.stubs, code.links.calls, code.stubs.call_at(address))
  }
}

spec fn Allocator.was_freed(self, id: BlockId) -> Bool {
  @blocks.entry(row_of(id)).stamp > stamp_of(id)
}

// Whether a block could go at an address, and reach each of its targets directly from there.
spec fn Allocator.is_direct_hole(self, address: Int, size: Int, calls: [Call]) -> Bool {
  size > 0
    and @layout.machine.may_start_at(address)
    and (every byte in address..address + @layout.machine.padded(size) { @is_vacant(byte) })
    and every call in calls {
      @address_of(call.target) is some(target)
        and @is_inside(call, size)
        and @reaches(call, address, size, target)
    }
}

spec fn Allocator.is_inside(self, call: Call, size: Int) -> Bool {
  0 <= (call.offset else 0) <= size - @layout.machine.jump_size
}

// Whether a block that has been placed could call another with no stub.
spec fn Allocator.is_direct(self, caller: BlockId, call: Call) -> Bool {
  @address_of(caller) is some(address)
    and @address_of(call.target) is some(target)
    and @is_inside(call, @size_asked(caller))
    and @reaches(call, address, @size_asked(caller), target)
}

spec fn Allocator.is_own_or_vacant(self, byte: Int, id: BlockId) -> Bool {
  @is_in_block(byte, id) or @is_vacant(byte)
}

// Whether a block could have every byte that it would take at this size.
spec fn Allocator.has_room(self, id: BlockId, size: Int) -> Bool {
  @address_of(id) is some(address)
    and every byte in address..address + @layout.machine.padded(size) {
      @is_own_or_vacant(byte, id)
    }
}

// Whether a block has a call whose jump wouldn't fit inside it at this size.
spec fn Allocator.would_cut_off(self, id: BlockId, number: Int, size: Int) -> Bool {
  @call(id, number) is some(live)
    and not @is_inside(Call { target: live.target, offset: live.offset }, size)
}

// Whether a block has a call with no offset, which would be out of range from its end at this size.
spec fn Allocator.would_outgrow(self, id: BlockId, number: Int, size: Int) -> Bool {
  @address_of(id) is some(address)
    and @call(id, number) is some(live)
    and live.offset is none
    and address + size - @layout.machine.jump_size - live.route.first_hop()
      > @layout.machine.short_reach.back
}

spec fn Allocator.is_vacant(self, byte: Int) -> Bool {
  0 <= byte < @layout.machine.region_size
    and not @layout.machine.is_in_island(byte)
    and every id: BlockId { not @is_in_block(byte, id) }
}

// Whether a call's own jump can get to an address, from every place in the block where it may be.
spec fn Allocator.reaches(self, call: Call, address: Int, size: Int, to: Int) -> Bool {
  limit = @layout.machine.short_reach
  every offset in (call.offset else 0)..=(call.offset else size - @layout.machine.jump_size) {
    -limit.back <= to - (address + offset) <= limit.forward
  }
}

// Whether a route ends at a call's target, and each of its jumps is in range.
spec fn Allocator.is_sound(self, route: Route, call: Call, address: Int, size: Int) -> Bool {
  @address_of(call.target) == route.target
    and @reaches(call, address, size, route.stubs.first() else route.target)
    and every index, stub in route.stubs {
      @layout.machine.stub_reaches(stub, route.stubs.get(index + 1) else route.target)
    }
}
