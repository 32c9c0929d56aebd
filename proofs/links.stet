// How the cells, the maps and the lists in links.stet agree with its calls.
part of links

// The cell that has a call, or is kept for it. Otherwise it's 0.
spec fn Links.cell_of(self, key: (Int, Int)) -> Int {
  if @is_placed(key) { @placed.at(key.0, run) + key.1 } else { @linked.get(key) else 0 }
}

spec fn Links.is_placed(self, key: (Int, Int)) -> Bool { 0 <= key.1 < @placed.at(key.0, length) }

// The inverse of `cell_of`.
spec fn Links.key_in(self, cell: Int) -> (Int, Int) {
  row = @row_of_cell(cell)
  (row, @numbers.get(cell) else (cell - @placed.at(row, run)))
}

spec fn Links.is_sound(self) -> Bool {
  opaque

  claim not result or @linked.is_valid()

  @linked.is_valid()
    and (every row: Int { @is_sound_row(row) })
    and (every key: (Int, Int) { @is_sound_key(key) })
    and every cell: Int { @is_sound_cell(cell) }
}

spec fn Links.is_sound_row(self, row: Int) -> Bool {
  opaque
  @cells.length(@placed.at(row, run)) == @placed.at(row, length)
    and (@placed.at(row, length) > 0 or @placed.at(row, run) == 0)
    and (not @next_numbers.has(row) or @next_numbers[row] > @placed.at(row, length))
}

// A call has a cell to itself, which describes it. One that a block was placed with leaves its cell
// vacant, and one that was linked gives its cell back.
spec fn Links.is_sound_key(self, key: (Int, Int)) -> Bool {
  opaque
  cell = @cell_of(key)
  if not @is_placed(key) and not @linked.has(key) { return not @calls.has(key) }
  @cells.is_taken(cell)
    and @row_of_cell(cell) == key.0
    and (if @is_placed(key) {
      not @numbers.has(cell) and not @linked.has(key)
    } else {
      @numbers.get(cell) == key.1 and @cells.length(cell) == 1 and @calls.has(key)
    })
    and if @calls.get(key) is some(call) {
      @stores(cell, call)
    } else {
      @kind_of_cell(cell) == vacant
    }
}

spec fn Links.stores(self, cell: Int, call: LiveCall) -> Bool {
  @kind_of_cell(cell) == (if call.offset is none { anywhere } else { at_offset })
    and @cells.at(cell, hop) == call.hop
    and @cells.at(cell, detail) == (call.offset else call.route.first_hop())
    and @callers.list_of(cell) == row_of(call.target)
}

// Only a cell with a call is on a list.
spec fn Links.is_sound_cell(self, cell: Int) -> Bool {
  opaque
  (@cells.is_taken(cell) or not @numbers.has(cell))
    and (@callers.list_of(cell) == -1
      or (@calls.has(@key_in(cell)) and @cell_of(@key_in(cell)) == cell))
}

// Whether a cell that was in use still is, and says the same.
spec fn Links.keeps_cell(self, before: Links, cell: Int) -> Bool {
  @cells.is_taken(cell)
    and @cells.at(cell, tag) == before.cells.at(cell, tag)
    and @cells.at(cell, hop) == before.cells.at(cell, hop)
    and @cells.at(cell, detail) == before.cells.at(cell, detail)
}

proof fn key_has_cell(known: Links, key: (Int, Int)) {
  spec cell = known.cell_of(key)

  require is_key(key), known.is_valid()

  claim known.is_sound_key(key), known.is_sound_row(key.0)
  claim cell == 0 or (known.cells.is_taken(cell) and known.key_in(cell) == key)
  claim known.calls.has(key) == (cell != 0 and known.kind_of_cell(cell) != vacant)
  claim if known.calls.get(key) is some(call) {
    known.stores(cell, call) and 0 <= key.1 < known.numbers_used(key.0)
  }
}

proof fn cell_has_key(known: Links, cell: Int) {
  spec key = known.key_in(cell)

  require known.is_valid(), is_int(cell)

  claim known.cells.is_taken(cell) or not known.numbers.has(cell)
  claim if known.callers.list_of(cell) != -1 {
    known.calls.has(key) and known.cell_of(key) == cell and known.cells.is_taken(cell)
  }
}

// Adding or removing a call only changes its own key and cell.
proof fn edits_call(before: Links, after: Links, key: (Int, Int), cell: Size) {
  require is_key(key),
    before.is_valid(),
    after.linked.is_valid(),
    indexes(after.marks, after.indexed, after.calls),
    lists_pages(after.pages, after.placed, after.calls)
  require identical(after.placed, before.placed), identical(after.next_numbers, before.next_numbers)
  require if before.is_placed(key) or before.linked.has(key) {
    before.cell_of(key) == cell
  } else {
    not before.cells.is_taken(cell) and before.cells.length(cell) == 0 and cell > 0
  }

  require every other: (Int, Int) {
    other == key
      or (after.linked.get(other) == before.linked.get(other)
        and after.calls.get(other) == before.calls.get(other))
  }

  require every other: Int {
    other == cell
      or (after.numbers.get(other) == before.numbers.get(other)
        and after.callers.list_of(other) == before.callers.list_of(other)
        and after.cells.length(other) == before.cells.length(other)
        and (not before.cells.is_taken(other) or after.keeps_cell(before, other)))
  }

  require not before.is_placed(key) or after.cells.length(cell) == before.cells.length(cell)
  require after.is_sound_key(key), after.is_sound_cell(cell)
  require if after.calls.get(key) is some(call) {
    key.0 == row_of(call.caller) and 0 <= key.1 < before.numbers_used(key.0)
  }

  claim after.is_valid(), after.keeps_numbers(before)

  key_has_cell(before, key)
  prove after.keeps_numbers(before)
  prove every row: Int { after.is_sound_row(row) } by {
    key_has_cell(before, (row, 0))
    prove before.is_placed(key) or before.placed.at(row, run) != cell
  }

  prove every other: (Int, Int) {
    if other != key { after.is_sound_key(other) }
  } by {
    key_has_cell(before, other)
    prove after.cell_of(other) == before.cell_of(other) and before.cell_of(other) != cell
  }

  prove every other: Int {
    if other != cell { after.is_sound_cell(other) }
  } by {
    cell_has_key(before, other)
    if before.callers.list_of(other) != -1 {
      prove after.key_in(other) == before.key_in(other) and before.key_in(other) != key
      prove after.cell_of(before.key_in(other)) == other
    }
  }
}

// Giving a block with no calls a run of vacant cells, or taking it away, changes no call.
proof fn edits_run(before: Links, after: Links, row: Size) {
  spec first = after.placed.at(row, run)
  spec count = after.placed.at(row, length)
  spec old_first = before.placed.at(row, run)
  spec old_count = before.placed.at(row, length)

  require before.is_valid(), every key, _ in before.calls { key.0 != row }
  require identical(after, Links {
    ..before,
    cells: after.cells,
    placed: after.placed,
    next_numbers: after.next_numbers,
    indexed: after.indexed,
  })

  require every other: Int {
    other == row or after.indexed.has(other) == before.indexed.has(other)
  }

  require every other: Int {
    other == row
      or (after.placed.at(other, run) == before.placed.at(other, run)
        and after.placed.at(other, length) == before.placed.at(other, length)
        and after.next_numbers.get(other) == before.next_numbers.get(other))
  }

  require after.is_sound_row(row)
  require every cell in first..first + count {
    after.cells.is_taken(cell)
      and not before.cells.is_taken(cell)
      and after.row_of_cell(cell) == row
      and after.kind_of_cell(cell) == vacant
  }

  require every cell: Int {
    not before.cells.is_taken(cell)
      or old_first <= cell < old_first + old_count
      or (after.keeps_cell(before, cell) and after.cells.length(cell) == before.cells.length(cell))
  }

  claim after.is_valid(), after.renumbers(before, row, after.numbers_used(row))

  prove every cell: Int {
    if old_first <= cell < old_first + old_count {
      before.row_of_cell(cell) == row and not before.numbers.has(cell)
    }
  } by {
    key_has_cell(before, (row, cell - old_first))
  }

  prove every other: Int {
    if other != row { after.is_sound_row(other) }
  } by {
    key_has_cell(before, (other, 0))
  }

  // Another block's key keeps its cell, and this block's can only have one of the new vacant ones.
  prove every key: (Int, Int) { after.is_sound_key(key) } by {
    key_has_cell(before, key)
    if key.0 != row {
      prove before.cell_of(key) == 0 or after.keeps_cell(before, before.cell_of(key))
    } else {
      if after.is_placed(key) { cell_has_key(before, first + key.1) }
    }
  }

  prove every cell: Int { after.is_sound_cell(cell) } by { cell_has_key(before, cell) }
  prove indexes(after.marks, after.indexed, after.calls)
}
