// The calls of the blocks that are allocated. A call is named by its block's row and its number.
//
// The calls that a block was placed with have a run of cells, in order, so their numbers needn't be
// stored. A call that's linked later has a run of one cell, which maps tie to its number.
import idmap { Id }
import sorted { SortedMap }
import ./blocks { Block, row_of }
import ./lists { Lists }
import ./rows { Rows }
import ./runs { Runs }
import ./stubs { Hop, Route }

// The columns of a cell. `tag` is 4 times the caller's row, plus one of the kinds below.
const tag = 0
const hop = 1
const offset = 2

const vacant = 0
const anywhere = 1
const at_offset = 2

// The columns of a block's row in `placed`.
const run = 0
const length = 1

// A call, with the route that it was given, and where its jump lands. Only proofs have these.
pub data LiveCall { caller: Id<Block>, target: Id<Block>, offset: Int?, route: Route, hop: Hop }

pub type LiveCalls = SpecMap<(Int, Int), LiveCall>

// What's stored of a call. It's only good until the call is removed.
pub type Link {
  cell: Int,
  pub readonly caller_row: Size,
  pub readonly number: Int,
  pub readonly hop: Hop,
  pub readonly offset: Int?,
}

pub type Links {
  cells: Runs<3> = Runs.new(),
  placed: Rows<2> = Rows.new(),
  // The cell of each linked call, and the number of the call in each such cell.
  linked: SortedMap<(Int, Int), Int> = SortedMap.new(),
  numbers: Map<Int, Int> = Map(),
  // Only a block that has linked a call is here.
  next_numbers: Map<Int, Int> = Map(),
  // Each block's row has a list of the cells whose calls lead to it.
  callers: Lists = Lists.new(),
  pub readonly calls: ProofOnly<LiveCalls> = proof_only(SpecMap<(Int, Int), LiveCall>()),
}

// The number that a block's next call would get.
pub spec fn Links.numbers_used(self, row: Int) -> Int {
  @next_numbers.get(row) else @placed.at(row, length)
}

pub fn Links.new() -> Links {
  claim result.calls.is_empty() and every row: Int { result.numbers_used(row) == 0 }

  Links {}
}

pub inline fn Links.prefetch_block(self, row: Size) { @placed.prefetch(row) }

pub inline fn Links.prefetch_target(self, row: Size) { @callers.prefetch_list(row) }

pub inline fn Links.prefetch_caller_of(self, row: Size) { @callers.prefetch_first(row) }

// Starts loading what it takes to remove the calls that a block was placed with. `prefetch_hop`
// gets where each lands, or last landed.
pub inline fn Links.prefetch_calls(self, row: Size, prefetch_hop: fn(Hop)) {
  first = @placed.get(row, run)
  for cell in first..first + @placed.get(row, length) {
    prefetch_hop(@cells.get(cell, hop))
    @callers.prefetch_neighbors(cell)
  }
}

pub fn Links.get(self, row: Size, number: Int) -> Link? {
  if 0 <= number < @placed.get(row, length) {
    @link_in(@placed.get(row, run) + number, number)
  } else {
    @link_in(try @linked.get((row, number)), number)
  }
}

// Returns the first of a block's calls that has at least this number.
pub inline fn Links.first_from(self, row: Size, lowest: Int) -> Link? {
  for number in lowest..@placed.get(row, length) {
    if @link_in(@placed.get(row, run) + number, number) is some(link) { return link }
  }

  if not @next_numbers.has(row) { return none }
  entry = try @linked.iter().at_least((row, lowest)).first()
  if entry.key.0 == row { @link_in(entry.value, entry.key.1) } else { none }
}

// Returns the calls that lead to a block, in no particular order.
pub fn Links.leading_to(self, target_row: Size) -> List<Link> {
  @callers.items_of(target_row).map(cell => {
    number = @numbers.get(cell) else (cell - @placed.get(@cells.get(cell, tag) >> 2, run))
    @link_in(cell, number) else panic("a cell that's on a list has a call")
  })
}

// Takes the first numbers of a new block, for the calls that it's placed with.
pub inline fn Links.open(edit self, row: Size, count: Size) {
  first = @cells.add(count)
  for cell in first..first + count { @cells.set(cell, tag, 4 * row + vacant) }
  @placed.grow_to(row + 1)
  @placed.set(row, run, first)
  @placed.set(row, length, count)
}

// Takes a block's next number, for a call that's being linked.
pub fn Links.take_number(edit self, row: Size) -> Int {
  number = @next_numbers.get(row) else @placed.get(row, length)
  @next_numbers[row] = number + 1
  number
}

// Forgets a block that has no calls left.
pub inline fn Links.close(edit self, row: Size) {
  @cells.remove(@placed.get(row, run), @placed.get(row, length))
  @placed.set(row, length, 0)
  @next_numbers.swap_remove(row)
}

// Records a call, under a number that its block has taken.
pub inline fn Links.add(
  edit self,
  caller: Id<Block>,
  number: Int,
  target: Id<Block>,
  site: Int?,
  landing: Hop,
  _route: Route,
) {
  row = row_of(caller)
  is_placed = number < @placed.get(row, length)
  cell = if is_placed { @placed.get(row, run) + number } else { @cells.add(1) }
  if not is_placed {
    _ = @linked.put((row, number), cell)
    @numbers[cell] = number
  }

  @cells.set(cell, tag, 4 * row + if site is none { anywhere } else { at_offset })
  @cells.set(cell, hop, landing)
  @cells.set(cell, offset, site else 0)
  @callers.add(row_of(target), cell)
  @calls = proof_only(
    @calls.with_entry((row, number), LiveCall {
      caller,
      target,
      offset: site,
      route: _route,
      hop: landing,
    })
  )
}

pub inline fn Links.remove(edit self, link: Link, target_row: Size) {
  @callers.remove(target_row, link.cell)
  @cells.set(link.cell, tag, 4 * link.caller_row + vacant)
  if link.number >= @placed.get(link.caller_row, length) {
    _ = @linked.remove((link.caller_row, link.number))
    @numbers.swap_remove(link.cell)
    @cells.remove(link.cell, 1)
  }

  @calls = proof_only(@calls.without((link.caller_row, link.number)))
}

inline fn Links.link_in(self, cell: Int, number: Int) -> Link? {
  (caller_row, kind) = (@cells.get(cell, tag) >> 2, @cells.get(cell, tag) & 3)
  if kind == vacant { return none }
  Link {
    cell,
    caller_row,
    number,
    hop: @cells.get(cell, hop),
    offset: if kind == at_offset { some(Int(@cells.get(cell, offset))) } else { none },
  }
}
