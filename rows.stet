// A table of numbers with n columns, in half the memory that Ints would take. The upper halves of
// the numbers are only stored once one of them needs more than 32 bits, which few machines do.

import hint

// Any address fits, and so does any index.
pub type Cell = Int where 0 <= it < 1 << 56

type UpperHalf = u32 where it < 1 << 24

pub type Rows<n> { low: List<[u32; n]> = [], high: List<[UpperHalf; n]> = [] }

pub fn Rows.new() -> Rows<n> { Rows {} }

pub fn Rows.count(self) -> Size { @low.size }

// Adds a row of zeros, and returns its index.
pub inline fn Rows.add(edit self) -> Size {
  @low.push([0; n])
  if not @high.is_empty() { @high.push([0; n]) }
  @low.size - 1
}

pub inline fn Rows.add_many(edit self, count: Size) {
  @low.grow_by(count, [0; n])
  if not @high.is_empty() { @high.grow_by(count, [0; n]) }
}

// These keep a list of spare rows, linked by their first column. Row 0 ends it, so is never spare.
pub inline fn Rows.reuse(edit self, edit first_spare: Int) -> Int {
  if first_spare == 0 { @add() } else { replace(edit first_spare, @get(first_spare, 0)) }
}

pub inline fn Rows.discard(edit self, row: Int, edit first_spare: Int) {
  @set(row, 0, replace(edit first_spare, row))
}

pub inline fn Rows.get(self, row: Int, column: Int) -> Cell {
  low = Int(@low[row][column])
  high = @high.get(row) else return low
  (Int(high[column]) << 32) + low
}

// The number has to be a Cell, which only needs testing if it has an upper half.
pub inline fn Rows.set(edit self, row: Int, column: Int, number: Int) {
  @low[row][column] = u32.wrap(number)
  if (number >> 32 != 0) | (row < @high.size) { @set_high(row, column, number) }
}

fn Rows.set_high(edit self, row: Int, column: Int, number: Cell) {
  hint.no_inline()
  @high.grow_to(@low.size, [0; n])
  @high[row][column] = u32(number >> 32)
}
