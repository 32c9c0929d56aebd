// Why the bytes are still shared out, and the calls still work, after a block's end has moved.
part of reach

// Whether the calls of the block in a row would all work if it had this size.
spec fn suits_calls(layout: Layout, table: Blocks, calls: LiveCalls, row: Int, size: Int) -> Bool {
  every key, call in calls {
    key.0 != row
      or jump_reaches(layout, table.entry(row).address, size, call.offset, call.route.first_hop())
  }
}

spec fn end_of(layout: Layout, table: Blocks, row: Int) -> Int {
  table.entry(row).address + layout.machine.padded(table.entry(row).size)
}

// Whether only one block's size has changed.
spec fn is_resized(table: Blocks, before: Blocks, row: Int) -> Bool {
  before.entry(row).is_live() and table.is_update_of(before, row, blocks.Entry {
    ..before.entry(row),
    size: table.entry(row).size,
  })
}

proof fn free_bytes_are_vacant(code: Allocator) {
  claim every byte: Int { code.holes.is_free(byte) == code.is_vacant(byte) } by {
    if code.is_vacant(byte) { vacant_byte_is_free(code, byte) }
    prove every id: BlockId {
      code.is_in_block(byte, id)
        == (code.blocks.has(id) and covers(code.layout, code.blocks, row_of(id), byte))
    }
  }
}

proof fn room_is_free(code: Allocator, id: BlockId, size: Int) {
  spec end = end_of(code.layout, code.blocks, row_of(id))
  spec new_end = code.blocks.entry(row_of(id)).address + code.layout.machine.padded(size)

  require code.blocks.has(id), size > 0

  claim code.has_room(id, size) == code.holes.fits(end, new_end - end)
  claim if code.has_room(id, size) { size <= code.layout.machine.region_size }

  free_bytes_are_vacant(code)
  block_has_its_bytes(code.layout, code.holes, code.blocks, row_of(id))
  prove not code.has_room(id, size) or code.is_own_or_vacant(new_end - 1, id)
}

proof fn moves_end(
  layout: Layout,
  old_holes: Holes,
  new_holes: Holes,
  before: Blocks,
  table: Blocks,
  row: Size,
) {
  spec end = end_of(layout, before, row)
  spec new_end = end_of(layout, table, row)

  require shares_bytes(layout, old_holes, before), is_resized(table, before, row)
  require table.entry(row).size > 0, old_holes.fits(end, new_end - end)
  require new_holes.has_marked(old_holes, min(end, new_end), (new_end - end).abs(), new_end < end)

  claim shares_bytes(layout, new_holes, table)
  claim every byte: Int {
    (new_holes.is_free(byte) or covers(layout, table, row, byte))
      == (old_holes.is_free(byte) or covers(layout, before, row, byte))
  }

  block_has_its_bytes(layout, old_holes, before, row)
  prove every other: Int, byte: Int {
    other == row or covers(layout, table, other, byte) == covers(layout, before, other, byte)
  }

  prove every byte: Int {
    (new_holes.is_free(byte) or covers(layout, table, row, byte))
      == (old_holes.is_free(byte) or covers(layout, before, row, byte))
  }
}

proof fn resizes_caller(
  layout: Layout,
  before: Blocks,
  table: Blocks,
  calls: LiveCalls,
  row: Size,
) {
  require counts_calls(layout, before, calls), is_resized(table, before, row)
  require every key, call in calls { key.0 == row_of(call.caller) }
  require suits_calls(layout, before, calls, row, table.entry(row).size)
  claim counts_calls(layout, table, calls)
}

proof fn loses_no_byte(before: Allocator, code: Allocator, id: BlockId) {
  require before.blocks.has(id), code.blocks.has(id)
  require every byte: Int {
    (code.holes.is_free(byte) or covers(code.layout, code.blocks, row_of(id), byte))
      == (before.holes.is_free(byte) or covers(before.layout, before.blocks, row_of(id), byte))
  }

  claim every byte: Int {
    code.is_own_or_vacant(byte, id) == before.is_own_or_vacant(byte, id)
  }

  free_bytes_are_vacant(before)
  free_bytes_are_vacant(code)
}
