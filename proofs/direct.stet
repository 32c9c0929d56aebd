// Why a request that some hole could serve directly gets as far as the search, and is found there.
part of reach

// Whether a call passes the checks on a request.
spec fn Allocator.is_fair(self, call: Call, size: Int) -> Bool {
  reach = @layout.machine.short_reach
  first = call.offset else 0
  last = call.offset else size - @layout.machine.jump_size
  @address_of(call.target) is not none
    and 0 <= first <= last <= size - @layout.machine.jump_size
    and (reach.back - last >= @size_of(call.target)
      or first + reach.forward >= @layout.machine.padded(size))
}

spec fn has_windows(wish: Wish, layout: Layout, branches: [Branch]) -> Bool {
  wish.partners.size == branches.size and every index, branch in branches {
    wish.partners[index].window == branch.sites.origins(layout.machine.short_reach, branch.target)
  }
}

proof fn vacant_byte_is_free(code: Allocator, byte: Int) {
  require code.is_vacant(byte)
  claim code.holes.is_free(byte)

  prove every row: Int { not covers(code.layout, code.blocks, row, byte) } by {
    if covers(code.layout, code.blocks, row, byte) {
      prove code.is_in_block(byte, code.blocks.id_in(row))
    }
  }
}

// No part of the target is in the hole, so a jump that reaches it isn't trapped.
proof fn direct_call_is_fair(code: Allocator, address: Size, size: Int, calls: [Call], call: Call) {
  require code.is_direct_hole(address, size, calls), calls.has(call)
  claim code.is_fair(call, size)

  target = code.address_of(call.target) else return
  prove code.is_in_block(target, call.target) and not code.is_vacant(target)
  prove code.is_vacant(address) and not code.is_in_block(address, call.target)
}

proof fn direct_hole_is_usable(code: Allocator, size: Int, calls: [Call]) {
  claim every address: Size {
    if code.is_direct_hole(address, size, calls) {
      size <= code.layout.machine.region_size and every call in calls { code.is_fair(call, size) }
    }
  } by {
    prove code.layout.machine.padded(size) >= size and code.is_vacant(address + size - 1)
    prove every call in calls { code.is_fair(call, size) } by {
      direct_call_is_fair(code, address, size, calls, call)
    }
  }
}

proof fn direct_hole_meets_wish(
  code: Allocator,
  size: Int,
  calls: [Call],
  branches: [Branch],
  wish: Wish,
) {
  require wish.size == code.layout.machine.padded(size), has_windows(wish, code.layout, branches)
  require branches.size == calls.size and every index, call in calls {
    code.address_of(call.target) == branches[index].target
      and branches[index].sites.first == (call.offset else 0)
      and branches[index].sites.last == (call.offset else size - code.layout.machine.jump_size)
  }

  claim every address: Size {
    if code.is_direct_hole(address, size, calls) {
      wish.is_met_at(code.holes, code.layout, address)
    }
  } by {
    prove every byte in address..address + wish.size { code.holes.is_free(byte) } by {
      vacant_byte_is_free(code, byte)
    }
  }
}
