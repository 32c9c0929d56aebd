// A table of numbers with n columns, in half the memory that Ints would take. The upper halves of
// the numbers are only stored once one of them needs more than 32 bits, which few machines do.
import ./proofs/terms { are_distinct }

// Any address fits, and so does any index.
pub type Cell = Int where 0 <= it < 1 << 56

// A list that doubles leaves a trail of gaps in the heap. So a table that outgrows the first size
// moves straight to the second, whose pages take no memory until they're written.
const small_bytes = 1 << 20
const large_bytes = 32 << 20

type UpperHalf = u32 where it < 1 << 24

pub type Rows<n> { low: List<[u32; n]> = [], high: List<[UpperHalf; n]> = [] }
  claim @high.is_empty() or @high.size == @low.size

// The number in a cell, which is 0 outside the table.
pub spec fn Rows.at(self, row: Int, column: Int) -> Int {
  opaque

  claim 0 <= result < 1 << 56
  claim result == 0 or (0 <= row < @low.size and 0 <= column < n)

  if not (0 <= row < @low.size and 0 <= column < n) { return 0 }
  @low[row][column] + if row < @high.size { @high[row][column] * (1 << 32) } else { 0 }
}

// Whether every cell but one has the same number in both tables.
pub spec fn Rows.agrees_apart_from(self, other: Rows<n>, row: Int, column: Int) -> Bool {
  every r: Int, c: Int { (r == row and c == column) or @at(r, c) == other.at(r, c) }
}

pub spec fn Rows.agrees_with(self, other: Rows<n>) -> Bool {
  every r: Int, c: Int { @at(r, c) == other.at(r, c) }
}

// Whether a mask has a bit for just those of a row's first columns that are at most a limit.
pub spec fn Rows.marks_at_most(self, mask: u32, row: Int, limit: Int, columns: Int) -> Bool {
  every column in 0..32 {
    has_bit32(mask, column) == (column < columns and @at(row, column) <= limit)
  }
}

// Whether these rows, which are all different, are linked by a column from the last to the first.
pub spec fn Rows.links_spares(self, spares: [Int], first: Int, column: Int, end: Int) -> Bool {
  first == (spares.last() else end)
    and (every i, row in spares {
      0 <= row < @count()
        and row != end
        and @at(row, column) == if i > 0 { spares[i - 1] } else { end }
    })
    and are_distinct(spares)
}

// A table's spare rows, which are linked by their first column. Row 0 ends them, so is never spare.
pub data Spares { first: Int = 0, rows: ProofOnly<List<Int>> = proof_only([]) }

pub spec fn Rows.has_spares(self, spares: Spares) -> Bool {
  @links_spares(spares.rows, spares.first, 0, 0)
}

pub fn Rows.new() -> Rows<n> {
  claim result.count() == 0

  Rows {}
}

pub fn Rows.count(self) -> Size { @low.size }

// Adds a row of zeros, and returns its index.
pub inline fn Rows.add(edit self) -> Size {
  claim result == (old self).count(), @count() == result + 1, @agrees_with(old self)

  @prepare_for(1)
  @low.push([0; n])
  if not @high.is_empty() { @high.push([0; n]) }
  @low.size - 1
}

pub inline fn Rows.add_many(edit self, count: Size) {
  claim @count() == (old self).count() + count, @agrees_with(old self)

  @prepare_for(count)
  @low.grow_by(count, [0; n])
  if not @high.is_empty() { @high.grow_by(count, [0; n]) }
}

// Adds rows of zeros until there are at least this many.
pub inline fn Rows.grow_to(edit self, count: Int) {
  claim @count() == max((old self).count(), count), @agrees_with(old self)

  if count > @count() { @add_many(count - @count()) }
}

// Returns a spare row, or else a new one.
pub inline fn Rows.reuse(edit self, edit spares: Spares) -> Int {
  proved require @count() > 0 and @has_spares(spares)
  claim @has_spares(spares),
    @agrees_with(old self),
    0 < result < @count(),
    @count() >= (old self).count()
  claim not spares.rows.has(result), result == (old self).count() or (old spares.rows).has(result)
  claim every row in spares.rows { (old spares.rows).has(row) }

  if spares.first == 0 { return @add() }
  spares.rows = proof_only(spares.rows[..spares.rows.size - 1])
  replace(edit spares.first, @get(spares.first, 0))
}

pub inline fn Rows.discard(edit self, row: Int, edit spares: Spares) {
  proved require @has_spares(spares) and row != 0 and not spares.rows.has(row)
  claim @has_spares(spares), spares.rows == old spares.rows + [row]
  claim @agrees_apart_from(old self, row, 0), @count() == (old self).count()

  @set(row, 0, replace(edit spares.first, row))
  spares.rows = proof_only(spares.rows + [row])
}

// Starts loading a row that will soon be needed. It needn't exist.
pub inline fn Rows.prefetch(self, row: Int) { @low.prefetch(row) }

pub inline fn Rows.get(self, row: Int, column: Int) -> Cell {
  claim 0 <= row < @count(), result == @at(row, column)

  low = Int(@low[row][column])
  high = @high.get(row) else return low
  (Int(high[column]) << 32) + low
}

// The number has to be a Cell, which only needs testing if it has an upper half.
pub inline fn Rows.set(edit self, row: Int, column: Int, number: Int) {
  claim 0 <= row < @count(), @count() == (old self).count()
  claim @at(row, column) == number, @agrees_apart_from(old self, row, column)

  @low[row][column] = u32.wrap(number)
  if (number >> 32 != 0) | (row < @high.size) { @set_high(row, column, number) }
}

// Returns a bit for each of a row's columns, which is set if its number is at most the limit.
pub inline fn Rows.at_most(self, row: Int, limit: Int) -> u32 {
  claim @marks_at_most(result, row, limit, n)

  if limit < 0 { return 0 }
  if not @high.is_empty() or limit >> 32 != 0 { return @wide_at_most(row, limit) }
  numbers = @low[row]
  narrow_limit = u32(limit)
  var mask: u32 = 0
  for column in 0..n {
    mask |= if numbers[column] <= narrow_limit { u32(1) << column } else { 0 }
  }

  mask
}

pub inline fn Rows.largest(self, row: Int) -> Int {
  claim every column in 0..n { @at(row, column) <= result }

  if not @high.is_empty() { return @wide_largest(row) }
  var largest: u32 = 0
  for number in @low[row] { largest = max(largest, number) }
  largest
}

// Moves a row's numbers up a column, from this one on, and drops the last.
pub inline fn Rows.open_column(edit self, row: Int, column: Int) {
  claim @count() == (old self).count(), column >= 0
  claim every r: Int, c: Int {
    @at(r, c) == (old self).at(r, if r == row and column < c < n { c - 1 } else { c })
  }

  @low[row] = opened(@low[row], column)
  if row < @high.size { @high[row] = opened(@high[row], column) }
}

// Drops a number from a row, moves those after it down a column, and puts 0 in the last.
pub inline fn Rows.close_column(edit self, row: Int, column: Int) {
  claim @count() == (old self).count(), column >= 0
  claim every r: Int, c: Int {
    column >= n or @at(r, c) == (old self).at(r, if r == row and column <= c { c + 1 } else { c })
  }

  @low[row] = closed(@low[row], column, 0)
  if row < @high.size { @high[row] = closed(@high[row], column, 0) }
}

inline fn Rows.prepare_for(edit self, more: Size) {
  small_count = small_bytes / (4 * n)
  if @low.size <= small_count < @low.size + more { @low.reserve(large_bytes / (4 * n)) }
}

inline fn opened<T: Plain + Copy, n>(numbers: [T; n], column: Int) -> [T; n] {
  claim every to in 0..n {
    identical(result[to], numbers[if to > column >= 0 { to - 1 } else { to }])
  }

  var moved = numbers
  from = u32(column)
  for to in 1..n {
    moved[to] = if u32(to) > from { numbers[to - 1] } else { numbers[to] }
  }

  moved
}

inline fn closed<T: Plain + Copy, n>(numbers: [T; n], column: Int, zero: T) -> [T; n] {
  claim every to in 0..n - 1 {
    identical(result[to], numbers[if to >= column { to + 1 } else { to }])
  }

  claim identical(result[n - 1], zero)

  var moved = [zero; n]
  from = u32(column)
  for to in 0..n - 1 {
    moved[to] = if u32(to) >= from { numbers[to + 1] } else { numbers[to] }
  }

  moved
}

simd fn Rows.wide_at_most(self, row: Int, limit: Int) -> u32 {
  claim @marks_at_most(result, row, limit, n)

  numbers = @wide_row(row)
  var mask: u32 = 0
  for column in 0..n {
    mask |= if numbers[column] <= limit { u32(1) << column } else { 0 }
  }

  mask
}

simd fn Rows.wide_largest(self, row: Int) -> Int {
  claim every column in 0..n { @at(row, column) <= result }

  var largest = 0
  for number in @wide_row(row) { largest = max(largest, number) }
  largest
}

inline fn Rows.wide_row(self, row: Int) -> [Int; n] {
  claim every column in 0..n { result[column] == @at(row, column) }

  low = @low[row]
  var numbers = [0; n]
  for column in 0..n { numbers[column] = low[column] }
  if @high.get(row) is some(high) {
    for column in 0..n { numbers[column] += Int(high[column]) << 32 }
  }

  numbers
}

fn Rows.set_high(edit self, row: Int, column: Int, number: Cell) {
  @high.grow_to(@low.size, [0; n])
  @high[row][column] = u32(number >> 32)
}
