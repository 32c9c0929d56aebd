// Many short runs of cells, kept in one table so that none needs an allocation of its own. A cell
// has n numbers.
import ./rows { Cell, Rows }

// A run of up to this length takes just that many cells. A longer one takes a power of two,
// so that its cells can be reused by runs of other lengths.
const longest_exact = 16

// A run is named by its first cell, and 0 names the empty run. The spare runs of each capacity are
// linked by their first cells.
pub type Runs<n> {
  cells: Rows<n> = Rows.new(),
  first_spares: List<Int> = [],
  // The size class of every run that has been made, and the length of those that are in use.
  classes: ProofOnly<SpecMap<Int, Int>> = proof_only(SpecMap<Int, Int>()),
  held: ProofOnly<SpecMap<Int, Int>> = proof_only(SpecMap<Int, Int>()),
  spares: ProofOnly<List<List<Int>>> = proof_only([]),
}
  claim @cells.count() > 0 and @spares.size == @first_spares.size
  claim every run, class in @classes {
    run > 0 and class > 0 and run + capacity(class) <= @cells.count()
  }
  claim every run, class in @classes {
    every later, _ in @classes { later <= run or run + capacity(class) <= later }
  }
  claim every run, length in @held {
    0 < length <= 1 << 56 and @classes.get(run) == size_class(length)
  }
  claim every class, runs in @spares {
    @cells.links_spares(runs, @first_spares[class], 0, 0)
      and every run in runs { @classes.get(run) == class and not @held.has(run) }
  }

// The length of a run, which is 0 unless it's in use.
pub spec fn Runs.length(self, run: Int) -> Int {
  opaque

  claim run != 0 or result == 0

  @held.get(run) else 0
}

// Whether a cell is in a run that's in use.
pub spec fn Runs.is_taken(self, cell: Int) -> Bool {
  opaque

  claim not result or cell > 0

  any run, length in @held { run <= cell < run + length }
}

pub spec fn Runs.at(self, cell: Int, column: Int) -> Int { @cells.at(cell, column) }

// Whether one run is now of this length, and the others are as they were.
pub spec fn Runs.is_update_of(self, before: Runs<n>, run: Int, length: Int) -> Bool {
  (every other: Int {
    @length(other) == if other == run { length } else { before.length(other) }
  })
    and (every cell: Int {
      @is_taken(cell)
        == (run <= cell < run + length
          or (before.is_taken(cell) and not run <= cell < run + before.length(run)))
    })
    and every cell: Int, column: Int {
      not (@is_taken(cell) and before.is_taken(cell))
        or @at(cell, column) == before.at(cell, column)
    }
}

pub fn Runs.new() -> Runs<n> {
  claim every run: Int { result.length(run) == 0 and not result.is_taken(run) }

  var cells = Rows<n>.new()
  _ = cells.add()
  Runs { cells }
}

// Returns a new run, whose cells may hold anything.
pub inline fn Runs.add(edit self, length: Size) -> Int {
  claim (result == 0) == (length == 0),
    (old self).length(result) == 0,
    @is_update_of(old self, result, length)
  claim every cell in result..result + length { not (old self).is_taken(cell) }

  if length == 0 { return 0 }
  run = @claim_cells(length)
  @held = proof_only(@held.with_entry(run, length))

  run
}

pub inline fn Runs.get(self, cell: Int, column: Int) -> Cell {
  claim result == @at(cell, column)

  @cells.get(cell, column)
}

pub inline fn Runs.set(edit self, cell: Int, column: Int, number: Int) {
  proved require @is_taken(cell)
  claim every other: Int {
    @length(other) == (old self).length(other) and @is_taken(other) == (old self).is_taken(other)
  }

  claim every other: Int, c: Int {
    @at(other, c) == if other == cell and c == column { number } else { (old self).at(other, c) }
  }

  @cells.set(cell, column, number)
}

pub inline fn Runs.remove(edit self, run: Int, length: Size) {
  proved require length == @length(run)
  claim @is_update_of(old self, run, 0)

  if length == 0 { return }
  class = size_class(length)
  @cells.set(run, 0, replace(edit @first_spares[class], run))
  @held = proof_only(@held.without(run))
  @spares = proof_only(@spares.with_item_at(class, @spares[class] + [run]))
}

// Returns a run that's neither in use nor spare.
fn Runs.claim_cells(edit self, length: Size) -> Int {
  proved require length > 0
  claim @classes.get(result) == size_class(length),
    identical(@held, old @held),
    not @held.has(result)
  claim every runs in @spares { not runs.has(result) }

  class = size_class(length)
  if class >= @first_spares.size {
    @first_spares.grow_to(class + 1, 0)
    @spares = proof_only(range_list(0, class + 1).map(at => @spares.get(at) else []))
  }

  spare = @first_spares[class]
  if spare != 0 {
    @first_spares[class] = @cells.get(spare, 0)
    @spares = proof_only(@spares.with_item_at(class, @spares[class][..@spares[class].size - 1]))
    return spare
  }

  run = @cells.count()
  @cells.add_many(if length <= longest_exact { length } else { 1 << (class - longest_exact) })
  @classes = proof_only(@classes.with_entry(run, class))
  run
}

fn size_class(length: Size) -> Size {
  claim length <= capacity(result), (result <= longest_exact) == (length <= longest_exact)
  claim if length <= longest_exact { result == length }

  if length <= longest_exact { length } else { longest_exact + u64(length - 1).bit_width() }
}

spec fn capacity(class: Int) -> Int {
  claim class <= 0 or result > 0

  if class <= longest_exact { class } else { 1 << (class - longest_exact) }
}
