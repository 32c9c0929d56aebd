// The calls of the blocks that are allocated. A call is named by its block's row and its number.
//
// The calls that a block was placed with have a run of cells, in order, so their numbers needn't be
// stored. A call that's linked later has a run of one cell, which maps tie to its number.
//
// The cells are in cells.stet. Three indexes lead to them: the lists of callers here, the pages in
// pages.stet and the marks in marks.stet. `add` and `remove` tell each about every call.
part cells, marks, pages, proofs/links, proofs/marks, proofs/pages

import idmap { Id }
import sorted { SortedMap }
import ./blocks { Block, row_of }
import ./hops { Hop }
import ./lists { Lists }
import ./proofs/terms { is_int }
import ./rows { Rows }
import ./runs { Runs }
import ./stubs { Route }

// The columns of a block's row in `placed`.
const run = 0
const length = 1

// A call, with the route that it was given, and where its jump lands. Only proofs have these.
pub data LiveCall { caller: Id<Block>, target: Id<Block>, offset: Int?, route: Route, hop: Hop }

pub type LiveCalls = SpecMap<(Int, Int), LiveCall>

// What's stored of a call. It's only good until the call is removed.
pub type Link {
  cell: Int,
  pub readonly caller_row: Size,
  pub readonly number: Int,
  pub readonly hop: Hop,
  pub readonly offset: Int?,
}

pub type Links {
  cells: Runs<3> = Runs.new(),
  placed: Rows<2> = Rows.new(),
  // The row and the page number of each page that still has a call, apart from a run's first.
  pages: SortedMap<(Int, Int), ()> = SortedMap.new(),
  // The cell of each linked call, and the number of the call in each such cell.
  linked: SortedMap<(Int, Int), Int> = SortedMap.new(),
  numbers: Map<Int, Int> = Map(),
  // Only a block that has linked a call is here.
  next_numbers: Map<Int, Int> = Map(),
  // Each block's row has a list of the cells whose calls lead to it.
  callers: Lists = Lists.new(),
  // Once a block with many calls is resized, its row is indexed, and its marks are kept in order.
  indexed: Set<Int> = Set(),
  marks: SortedMap<Mark, ()> = SortedMap.new(),
  pub readonly calls: ProofOnly<LiveCalls> = proof_only(SpecMap<(Int, Int), LiveCall>()),
}

pub spec fn Links.is_valid(self) -> Bool {
  @is_sound()
    and indexes(@marks, @indexed, @calls)
    and lists_pages(@pages, @placed, @calls)
    and every key, call in @calls {
      key.0 == row_of(call.caller) and 0 <= key.1 < @numbers_used(key.0)
    }
}

// The number that a block's next call would get.
pub spec fn Links.numbers_used(self, row: Int) -> Int {
  opaque
  @next_numbers.get(row) else @placed.at(row, length)
}

pub spec fn is_key(key: (Int, Int)) -> Bool { is_int(key.0) and is_int(key.1) }

pub spec fn Link.key(self) -> (Int, Int) { (@caller_row, @number) }

// Whether a link is that of a call which hasn't been removed.
pub spec fn Links.has(self, link: Link) -> Bool {
  @calls.get(link.key()) is some(call)
    and call.hop == link.hop
    and call.offset == link.offset
    and link.cell == @cell_of(link.key())
}

// Whether a block has now used this many numbers, and the others as many as before.
pub spec fn Links.renumbers(self, before: Links, row: Int, count: Int) -> Bool {
  every other: Int {
    @numbers_used(other) == if other == row { count } else { before.numbers_used(other) }
  }
}

pub spec fn Links.keeps_numbers(self, before: Links) -> Bool {
  every row: Int { @numbers_used(row) == before.numbers_used(row) }
}

pub fn Links.new() -> Links {
  claim result.is_valid(),
    result.calls.is_empty() and every row: Int { result.numbers_used(row) == 0 }

  Links {}
}

pub inline fn Links.prefetch_block(self, row: Size) { @placed.prefetch(row) }

pub inline fn Links.prefetch_target(self, row: Size) { @callers.prefetch_list(row) }

pub inline fn Links.prefetch_caller_of(self, row: Size) { @callers.prefetch_first(row) }

// Starts loading what it takes to remove the calls in a block's first page. `prefetch_hop`
// gets where each lands, or last landed.
pub inline fn Links.prefetch_calls(self, row: Size, prefetch_hop: fn(Hop)) {
  first = @placed.get(row, run)
  for cell in first..first + min(@placed.get(row, length), page_size) {
    prefetch_hop(@cells.get(cell, hop))
    @callers.prefetch_neighbors(cell)
  }
}

pub fn Links.get(self, row: Size, number: Int) -> Link? {
  proved require @is_valid()
  claim if result is some(link) {
    @has(link) and link.key() == (row, number)
  } else {
    not @calls.has((row, number))
  }

  proof key_has_cell(self, (row, number))
  if 0 <= number < @placed.get(row, length) {
    @link_in(@placed.get(row, run) + number, number)
  } else {
    @link_in(try @linked.get((row, number)), number)
  }
}

// Returns the first of a block's calls that has at least this number.
pub inline fn Links.first_from(self, row: Size, lowest: Int) -> Link? {
  proved require @is_valid() and lowest >= 0
  claim if result is some(link) {
    @has(link) and link.caller_row == row and link.number >= lowest
  }

  claim every key, _ in @calls {
    if key.0 == row and key.1 >= lowest { result is some(link) and link.number <= key.1 }
  }

  var number = lowest
  while number < @placed.get(row, length) {
    invariant number >= lowest
    invariant every key, _ in @calls {
      not (key.0 == row and @is_placed(key) and lowest <= key.1 < number)
    }

    proof key_has_cell(self, (row, number))
    if @link_in(@placed.get(row, run) + number, number) is some(link) { return link }
    number += 1
    if number % page_size == 0 { number = @skip_vacant_pages(row, number) }
  }

  prove every key, _ in @calls {
    if key.0 == row and key.1 >= lowest { @linked.has(key) and @next_numbers.has(row) }
  } by {
    key_has_cell(self, key)
  }

  if not @next_numbers.has(row) { return none }
  entry = try @linked.iter().at_least((row, lowest)).first()
  prove @linked.get(entry.key) == entry.value and entry.key >= (row, lowest)
  prove every key: (Int, Int) {
    if @linked.has(key) and key >= (row, lowest) { entry.key <= key }
  }

  proof key_has_cell(self, entry.key)
  if entry.key.0 == row { @link_in(entry.value, entry.key.1) } else { none }
}

// Returns the calls that lead to a block, in no particular order.
pub fn Links.leading_to(self, target_row: Size) -> List<Link> {
  proved require @is_valid()
  claim every link in result {
    @has(link) and row_of(@calls[link.key()].target) == target_row
  }

  claim every key, call in @calls {
    row_of(call.target) != target_row or any link in result { link.key() == key }
  }

  claim result.all_distinct(link => link.key())

  listed = @callers.items_of(target_row)

  // An importer's release can't prove this function if it uses `map` here.
  var found = List<Link>()
  found.reserve_exact(listed.size)
  for done, cell in listed {
    invariant found.size == done and every index, link in found {
      @has(link)
        and link.cell == listed[index]
        and link.key() == @key_in(link.cell)
        and row_of(@calls[link.key()].target) == target_row
    }

    found.push(@listed_link(cell))
  }

  prove every key, call in @calls {
    if row_of(call.target) == target_row {
      any link in found { link.key() == key }
    }
  } by {
    key_has_cell(self, key)
    prove listed.has(@cell_of(key))
    prove found[listed.find(@cell_of(key)) else 0].key() == key
  }

  found
}

// Takes the first numbers of a new block, for the calls that it's placed with.
pub inline fn Links.open(edit self, row: Size, count: Size) {
  proved require @is_valid() and @numbers_used(row) == 0
  claim @is_valid(), identical(@calls, old @calls), @renumbers(old self, row, count)

  prove @is_sound_row(row) and not @next_numbers.has(row) and @placed.at(row, length) == 0
  first = @cells.add(count)
  for cell in first..first + count { @vacate(cell, row) }

  @placed.grow_to(row + 1)
  @placed.set(row, run, first)
  @placed.set(row, length, count)
  proof edits_run(old self, self, row)
}

// Takes a block's next number, for a call that's being linked.
pub fn Links.take_number(edit self, row: Size) -> Int {
  proved require @is_valid()
  claim result == (old self).numbers_used(row) >= 0, @renumbers(old self, row, result + 1)
  claim @is_valid(), identical(@calls, old @calls)

  number = @next_number(row)
  @next_numbers[row] = number + 1
  number
}

// Forgets a block that has no calls left.
pub inline fn Links.close(edit self, row: Size) {
  proved require @is_valid() and every key, _ in @calls { key.0 != row }
  claim @is_valid(), identical(@calls, old @calls), @renumbers(old self, row, 0)

  @cells.remove(@placed.get(row, run), @placed.get(row, length))
  @placed.set(row, run, 0)
  @placed.set(row, length, 0)
  @next_numbers.swap_remove(row)
  @indexed.swap_remove(row)
  proof edits_run(old self, self, row)
}

// Records a call, under a number that its block has taken.
pub inline fn Links.add(
  edit self,
  caller: Id<Block>,
  number: Int,
  target: Id<Block>,
  site: Int?,
  landing: Hop,
  route: Route,
) {
  spec key = (row_of(caller), number)
  spec call = LiveCall { caller, target, offset: site, route, hop: landing }

  proved require @is_valid() and 0 <= number < @numbers_used(key.0) and not @calls.has(key)
  claim @is_valid(), identical(@calls, (old @calls).with_entry(key, call)), @keeps_numbers(old self)

  row = row_of(caller)
  cell = @take_cell(row, number)
  proof {
    key_has_cell(old self, key)
    key_has_cell(old self, (row, max(number - 1, 0)))
    cell_has_key(old self, cell)
  }

  @fill(cell, row, site, landing, route)
  @callers.add(row_of(target), cell)
  @list_page(row, number, cell)
  prove @mark_in(cell, number) == mark_of(key, call)
  @add_mark(row, number, cell)

  @calls = proof_only(@calls.with_entry(key, call))
  prove @cell_of(key) == cell
  prove @key_in(cell) == key and @stores(cell, call)
  proof indexes_call(old self, self, key)
  proof pages_call(old self, self, key)
  proof edits_call(old self, self, key, cell)
}

pub inline fn Links.remove(edit self, link: Link, target_row: Size) {
  proved require @is_valid() and @has(link) and row_of(@calls[link.key()].target) == target_row
  claim @is_valid(), identical(@calls, (old @calls).without(link.key())), @keeps_numbers(old self)

  proof key_has_cell(self, link.key())
  @unlist_page(link)
  @remove_mark(link)
  @callers.remove(target_row, link.cell)
  @give_up_cell(link)

  @calls = proof_only(@calls.without(link.key()))
  proof indexes_call(old self, self, link.key())
  proof pages_call(old self, self, link.key())
  proof edits_call(old self, self, link.key(), link.cell)
}

inline fn Links.next_number(self, row: Size) -> Int {
  @next_numbers.get(row) else @placed.get(row, length)
}

fn Links.listed_link(self, cell: Int) -> Link {
  proved require @is_valid() and @callers.list_of(cell) >= 0
  claim @has(result), result.cell == cell, result.key() == @key_in(cell)
  claim row_of(@calls[result.key()].target) == @callers.list_of(cell)

  proof {
    cell_has_key(self, cell)
    key_has_cell(self, @key_in(cell))
  }

  number = @numbers.get(cell) else (cell - @placed.get(@row_in(cell), run))
  @link_in(cell, number) else panic("a cell that's on a list has a call")
}
