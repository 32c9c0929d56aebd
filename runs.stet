// Many short lists of numbers, kept in one table so that none needs an allocation of its own.
import ./rows { Rows }

// A run of up to this many numbers takes just that many cells. A longer one takes a power of two,
// so that its cells can be reused by runs of other lengths.
const longest_exact = 16

// A cell holds twice its number, plus 1 if it's the last of its run. A run is named by its first
// cell, and 0 names the empty run. The spare runs of each capacity are linked by their first cells.
pub type Runs { cells: Rows<1> = Rows.new(), first_spares: List<Int> = [] }

pub fn Runs.new() -> Runs {
  var runs = Runs {}
  _ = runs.cells.add()
  runs
}

pub inline fn Runs.add(edit self, length: Size, number_at: fn(Int) -> Int) -> Int {
  if length == 0 { return 0 }
  run = @claim_cells(length)
  for index in 0..length {
    @cells.set(run + index, 0, 2 * number_at(index) + Int(index == length - 1))
  }

  run
}

pub inline fn Runs.prefetch(self, run: Int) { @cells.prefetch(run) }

// Visits a run's numbers in order, and returns its length.
pub inline fn Runs.each(self, run: Int, visit: fn(Int)) -> ignorable Int {
  if run == 0 { return 0 }
  var length = 0
  loop {
    cell = @cells.get(run + length, 0)
    length += 1
    visit(cell >> 1)
    if cell & 1 == 1 { return length }
  }
}

// Removes a run, and visits its numbers in order.
pub inline fn Runs.remove(edit self, run: Int, visit: fn(Int)) {
  length = @each(run, visit)
  if length > 0 {
    @cells.set(run, 0, replace(edit @first_spares[size_class(length)], run))
  }
}

fn Runs.claim_cells(edit self, length: Size) -> Int {
  class = size_class(length)
  if class >= @first_spares.size { @first_spares.grow_to(class + 1, 0) }
  spare = @first_spares[class]
  if spare != 0 {
    @first_spares[class] = @cells.get(spare, 0)
    return spare
  }

  run = @cells.count()
  @cells.add_many(if length <= longest_exact { length } else { 1 << (class - longest_exact) })
  run
}

fn size_class(length: Int) -> Int {
  if length <= longest_exact { length } else { longest_exact + u64(length - 1).bit_width() }
}
