// Many short lists of numbers, kept in one table so that none needs an allocation of its own.
import ./rows { Rows }

// A run of up to this many numbers takes just that many cells. A longer one takes a power of two,
// so that its cells can be reused by runs of other lengths.
const longest_exact = 16

// A cell holds twice its number, plus 1 if it's the last of its run. A run is named by its first
// cell, and 0 names the empty run. The spare runs of each capacity are linked by their first cells.
pub type Runs {
  cells: Rows<1> = Rows.new(),
  first_spares: List<Int> = [],
  // The size class of every run that has been made, and the numbers of those that are in use.
  classes: ProofOnly<SpecMap<Int, Int>> = proof_only(SpecMap<Int, Int>()),
  held: ProofOnly<SpecMap<Int, List<Int>>> = proof_only(SpecMap<Int, List<Int>>()),
  spares: ProofOnly<List<List<Int>>> = proof_only([]),
}
  claim @cells.count() > 0 and @spares.size == @first_spares.size
  claim every run, class in @classes {
    run > 0 and class > 0 and run + capacity(class) <= @cells.count()
  }
  claim every run, class in @classes {
    every later, _ in @classes { later <= run or run + capacity(class) <= later }
  }
  claim every run, numbers in @held {
    0 < numbers.size <= 1 << 56
      and @classes.get(run) == size_class(numbers.size)
      and spells(@cells, run, numbers)
  }
  claim every class, runs in @spares {
    @cells.links_spares(runs, @first_spares[class], 0, 0)
      and every run in runs { @classes.get(run) == class and not @held.has(run) }
  }

// The numbers of a run, which has none unless it's in use.
pub spec fn Runs.numbers(self, run: Int) -> [Int] {
  opaque

  claim run != 0 or result.is_empty()

  @held.get(run) else []
}

pub fn Runs.new() -> Runs {
  claim every run: Int { result.numbers(run).is_empty() }

  var cells = Rows<1>.new()
  _ = cells.add()
  Runs { cells }
}

pub inline fn Runs.add(edit self, numbers: [Int]) -> Int {
  claim (result == 0) == numbers.is_empty(), (old self).numbers(result).is_empty()
  claim @numbers(result) == numbers
  claim every other: Int {
    other == result or @numbers(other) == (old self).numbers(other)
  }

  if numbers.is_empty() { return 0 }
  run = @claim_cells(numbers.size)
  for index, number in numbers {
    invariant every cell in run..run + index { @cells.at(cell, 0) == cell_for(numbers, cell - run) }

    @cells.set(run + index, 0, 2 * number + Int(index == numbers.size - 1))
  }

  @held = proof_only(@held.with_entry(run, numbers))
  run
}

pub inline fn Runs.prefetch(self, run: Int) { @cells.prefetch(run) }

pub inline fn Runs.get(self, run: Int, index: Size) -> Int {
  claim if index < @numbers(run).size { result == @numbers(run)[index] }

  @cells.get(run + index, 0) >> 1
}

// Visits a run's numbers in order, and returns its length.
pub inline fn Runs.each(self, run: Int, visit: fn(Int)) -> ignorable Size {
  proved require run == 0 or not @numbers(run).is_empty()
  claim result == @numbers(run).size

  if run == 0 { return 0 }
  var length = 0
  loop {
    invariant 0 <= length < @numbers(run).size

    cell = @cells.get(run + length, 0)
    prove cell == cell_for(@numbers(run), length)
    prove (cell & 1 == 1) == (length == @numbers(run).size - 1)
    length += 1
    visit(cell >> 1)
    if cell & 1 == 1 { return length }
  }
}

pub inline fn Runs.remove(edit self, run: Int, length: Size) {
  proved require length == @numbers(run).size
  claim every other: Int { other == run or @numbers(other) == (old self).numbers(other) }

  if length == 0 { return }
  class = size_class(length)
  @cells.set(run, 0, replace(edit @first_spares[class], run))
  @held = proof_only(@held.without(run))
  @spares = proof_only(@spares.with_item_at(class, @spares[class] + [run]))
}

// Returns a run that's neither in use nor spare.
fn Runs.claim_cells(edit self, length: Size) -> Int {
  proved require length > 0
  claim @classes.get(result) == size_class(length),
    identical(@held, old @held),
    not @held.has(result)
  claim every runs in @spares { not runs.has(result) }

  class = size_class(length)
  if class >= @first_spares.size {
    @first_spares.grow_to(class + 1, 0)
    @spares = proof_only(range_list(0, class + 1).map(at => @spares.get(at) else []))
  }

  spare = @first_spares[class]
  if spare != 0 {
    @first_spares[class] = @cells.get(spare, 0)
    @spares = proof_only(@spares.with_item_at(class, @spares[class][..@spares[class].size - 1]))
    return spare
  }

  run = @cells.count()
  @cells.add_many(if length <= longest_exact { length } else { 1 << (class - longest_exact) })
  @classes = proof_only(@classes.with_entry(run, class))
  run
}

fn size_class(length: Size) -> Size {
  claim length <= capacity(result), (result <= longest_exact) == (length <= longest_exact)
  claim if length <= longest_exact { result == length }

  if length <= longest_exact { length } else { longest_exact + u64(length - 1).bit_width() }
}

spec fn capacity(class: Int) -> Int {
  claim class <= 0 or result > 0

  if class <= longest_exact { class } else { 1 << (class - longest_exact) }
}

spec fn spells(cells: Rows<1>, run: Int, numbers: [Int]) -> Bool {
  every cell in run..run + numbers.size { cells.at(cell, 0) == cell_for(numbers, cell - run) }
}

spec fn cell_for(numbers: [Int], index: Int) -> Int {
  2 * (numbers.get(index) else 0) + Int(index == numbers.size - 1)
}
