// How the region's bytes are shared out, and why they still are after a block comes or goes.
part of reach

spec fn covers(layout: Layout, table: Blocks, row: Int, byte: Int) -> Bool {
  opaque

  claim not result or table.entry(row).is_live()

  block = table.entry(row)
  block.is_live() and block.address <= byte < block.address + layout.machine.padded(block.size)
}

spec fn is_for_blocks(layout: Layout, byte: Int) -> Bool {
  0 <= byte < layout.machine.region_size and not layout.machine.is_in_island(byte)
}

// Each byte of the region that's outside the islands is either free or in exactly one block.
spec fn shares_bytes(layout: Layout, free_bytes: Holes, table: Blocks) -> Bool {
  opaque
  (every byte: Int { not free_bytes.is_free(byte) or is_for_blocks(layout, byte) })
    and (every row: Int, byte: Int {
      if covers(layout, table, row, byte) {
        is_for_blocks(layout, byte) and not free_bytes.is_free(byte)
      }
    })
    and (every row: Int, other: Int, byte: Int {
      row == other or not (covers(layout, table, row, byte) and covers(layout, table, other, byte))
    })
    and (every row: Int { not table.entry(row).is_live() or table.entry(row).size > 0 })
    and every byte: Int {
      if is_for_blocks(layout, byte) and not free_bytes.is_free(byte) {
        any row: Int { covers(layout, table, row, byte) }
      }
    }
}

proof fn takes_free_bytes(
  layout: Layout,
  old_holes: Holes,
  new_holes: Holes,
  before: Blocks,
  table: Blocks,
  row: Size,
) {
  spec block = table.entry(row)
  spec size = layout.machine.padded(block.size)

  require shares_bytes(layout, old_holes, before), not before.entry(row).is_live(), block.size > 0
  require every other: Int { other == row or table.keeps_block(before, other) }
  require old_holes.fits(block.address, size),
    new_holes.has_marked(old_holes, block.address, size, false)

  claim shares_bytes(layout, new_holes, table)

  prove every other: Int, byte: Int {
    other == row or covers(layout, table, other, byte) == covers(layout, before, other, byte)
  }

  prove every byte: Int {
    covers(layout, table, row, byte) == (old_holes.is_free(byte) and not new_holes.is_free(byte))
  }
}

proof fn block_has_its_bytes(layout: Layout, free_bytes: Holes, table: Blocks, row: Size) {
  spec block = table.entry(row)
  spec size = layout.machine.padded(block.size)

  require shares_bytes(layout, free_bytes, table), block.is_live()

  claim size > 0, block.address + size <= layout.machine.region_size
  claim every byte in block.address..block.address + size { not free_bytes.is_free(byte) }

  prove covers(layout, table, row, block.address + size - 1)
}

proof fn gives_back_bytes(
  layout: Layout,
  old_holes: Holes,
  new_holes: Holes,
  before: Blocks,
  table: Blocks,
  row: Size,
) {
  spec block = before.entry(row)
  spec size = layout.machine.padded(block.size)

  require shares_bytes(layout, old_holes, before), block.is_live(), not table.entry(row).is_live()
  require every other: Int { other == row or table.keeps_block(before, other) }
  require new_holes.has_marked(old_holes, block.address, size, true)

  claim shares_bytes(layout, new_holes, table)

  prove every other: Int, byte: Int {
    covers(layout, table, other, byte) == (other != row and covers(layout, before, other, byte))
  }

  prove every byte: Int {
    new_holes.is_free(byte) == (old_holes.is_free(byte) or covers(layout, before, row, byte))
  }
}

proof fn keeps_bytes(layout: Layout, free_bytes: Holes, before: Blocks, table: Blocks) {
  require shares_bytes(layout, free_bytes, before), keeps_entries(table, before)
  claim shares_bytes(layout, free_bytes, table)

  prove every row: Int, byte: Int {
    covers(layout, table, row, byte) == covers(layout, before, row, byte)
  }
}

proof fn addresses_differ(layout: Layout, free_bytes: Holes, table: Blocks, a: Size, b: Size) {
  require shares_bytes(layout, free_bytes, table),
    table.entry(a).is_live(),
    table.entry(b).is_live(),
    a != b
  claim table.entry(a).address != table.entry(b).address

  prove covers(layout, table, a, table.entry(a).address)
    and covers(layout, table, b, table.entry(b).address)
}
