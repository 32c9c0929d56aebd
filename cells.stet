// Which cell a call gets, and what that says about it. Only this file knows how a tag is packed.
part of links

// The columns of a cell. `tag` holds the caller's row and one of the kinds below. A call that's
// `at_offset` has its offset in `detail`. One whose jump may be `anywhere` has the address where
// that jump lands.
const tag = 0
const hop = 1
const detail = 2

const vacant = 0
const anywhere = 1
const at_offset = 2

// A tag is the row, and then two bits for the kind.
inline fn tag_for(row: Int, kind: Int) -> Int { 4 * row + kind }

// These two take a tag apart for claims, and the next two for code.
spec fn Links.row_of_cell(self, cell: Int) -> Int { @cells.at(cell, tag) / 4 }

spec fn Links.kind_of_cell(self, cell: Int) -> Int { @cells.at(cell, tag) % 4 }

inline fn Links.row_in(self, cell: Int) -> Size { @cells.get(cell, tag) >> 2 }

inline fn Links.kind_in(self, cell: Int) -> Int { @cells.get(cell, tag) & 3 }

inline fn Links.is_vacant(self, cell: Int) -> Bool { @kind_in(cell) == vacant }

// Returns the cell for a new call. That's in its block's run, or else a new one, which is tied to
// the call's number.
inline fn Links.take_cell(edit self, row: Size, number: Int) -> Int {
  if number < @placed.get(row, length) { return @placed.get(row, run) + number }

  cell = @cells.add(1)
  _ = @linked.put((row, number), cell)
  @numbers[cell] = number
  cell
}

// Undoes `take_cell` and `fill`.
inline fn Links.give_up_cell(edit self, link: Link) {
  @vacate(link.cell, link.caller_row)
  if link.number < @placed.get(link.caller_row, length) { return }

  _ = @linked.remove((link.caller_row, link.number))
  @numbers.swap_remove(link.cell)
  @cells.remove(link.cell, 1)
}

inline fn Links.fill(edit self, cell: Int, row: Size, site: Int?, landing: Hop, route: Route) {
  proved require @cells.is_taken(cell)

  @cells.set(cell, tag, tag_for(row, if site is none { anywhere } else { at_offset }))
  @cells.set(cell, hop, landing)
  @cells.set(cell, detail, site else route.first_hop())
}

// A vacant cell still belongs to its block.
inline fn Links.vacate(edit self, cell: Int, row: Size) {
  proved require @cells.is_taken(cell)

  @cells.set(cell, tag, tag_for(row, vacant))
}

inline fn Links.link_in(self, cell: Int, number: Int) -> Link? {
  (caller_row, kind) = (@row_in(cell), @kind_in(cell))
  if kind == vacant { return none }
  Link {
    cell,
    caller_row,
    number,
    hop: @cells.get(cell, hop),
    offset: if kind == at_offset { some(Int(@cells.get(cell, detail))) } else { none },
  }
}

inline fn Links.mark_in(self, cell: Int, number: Int) -> Mark {
  (row, value) = (@row_in(cell), @cells.get(cell, detail))
  if @kind_in(cell) == at_offset {
    Mark { row, offset: value, number }
  } else {
    Mark { row, landing: value, number }
  }
}
