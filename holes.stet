// The free bytes of a region, as a B+ tree that's ordered by address. Each entry of an inner node
// knows the largest hole below it, so a search skips every subtree whose holes are too small, and
// each operation visits a few nodes on each level.
import ./rows { Rows }
import ./span { Span }

// A node's starts then fill one cache line, and are compared all at once. So are its sizes.
const fanout = 16

// In a leaf, an entry is a hole, and its child isn't used. In an inner node, it has the start of
// its child's first hole and the size of its largest.
type Entry { start: Int, size: Int, child: u32 = 0 }

// Only an inner node has a row of children.
type Node { count: u8 = 0, parent: u32? = none, children_row: u32? = none }

// Where an entry is. It's only good until the tree next changes.
type Position { node: u32, index: Int }

// No two holes touch. Nodes are dropped when they're empty and are never merged, which keeps the
// height logarithmic in the number of insertions.
//
// Each node has two rows of `entries`: the starts, and then the sizes less 1, since a hole can be a
// byte longer than the last address. An unused entry is all zeros.
pub type Holes {
  nodes: List<Node> = [],
  entries: Rows<fanout> = Rows.new(),
  children: Rows<fanout> = Rows.new(),
  spare_leaves: List<u32> = [],
  spare_inner_nodes: List<u32> = [],
  root: u32 = 0,
}

pub fn Holes.new() -> Holes {
  var holes = Holes {}
  holes.root = holes.add_node(is_leaf: true)
  holes
}

// Returns the lowest address in the span at which `size` bytes are free.
pub inline fn Holes.first_fit(self, span: Span, size: Int) -> Int? {
  require size > 0

  if span.is_empty() { none } else { @first_fit_under(@root, span, size) }
}

// Returns the highest address in the span at which `size` bytes are free.
pub inline fn Holes.last_fit(self, span: Span, size: Int) -> Int? {
  require size > 0

  if span.is_empty() { none } else { @last_fit_under(@root, span, size) }
}

// Marks free bytes as used.
pub simd fn Holes.occupy(edit self, start: Int, size: Int) {
  require start >= 0, size > 0

  position = @seek(start)
  hole = @entry(position)
  before = Entry { start: hole.start, size: start - hole.start }
  after = Entry { start: start + size, size: hole.end() - (start + size) }
  if after.size < 0 { panic("only free bytes can be occupied") }

  if before.size > 0 {
    @replace(position, before)
    if after.size > 0 { @insert_after(position, after) }
  } else if after.size > 0 {
    @replace(position, after)
  } else {
    @remove(position)
  }
}

// Marks used bytes as free, and joins them to the holes that they touch.
pub simd fn Holes.release(edit self, start: Int, size: Int) {
  require start >= 0, size > 0

  var end = start + size, position = @seek(end), next: Position? = none
  if position.index >= 0 and @entry(position).start == end {
    (next, end) = (position, @entry(position).end())
    position = if position.index > 0 {
      Position { ..position, index: position.index - 1 }
    } else {
      @seek(start)
    }
  }

  if position.index >= 0 {
    previous = @entry(position)
    if previous.end() > start { panic("only used bytes can be released") }
    if previous.end() == start {
      @replace(position, Entry { start: previous.start, size: end - previous.start })
      if next is some(joined) { @remove(joined) }
      return
    }
  }

  hole = Entry { start, size: end - start }
  if next is some(joined) { @replace(joined, hole) } else { @insert_after(position, hole) }
}

// Only the child that straddles the span's near end can have a large hole and yet no fit, unless
// the search is over. So this and `last_fit_under` follow at most two paths down the tree.
// allow(may-not-terminate): each call is one level further down the tree
simd fn Holes.first_fit_under(self, id: u32, span: Span, size: Int) -> Int? {
  var candidates = @candidates(id, span, size)
  while candidates != 0 {
    index = candidates.trailing_zeros()
    if @nodes[id].children_row is some(row) {
      child = u32(@children.get(row, index))
      if @first_fit_under(child, span, size) is some(address) { return address }
    } else {
      hole = @entry(Position { node: id, index })
      address = max(hole.start, span.low)
      if address + size <= hole.end() { return address }
    }

    candidates &= candidates - 1
  }

  none
}

// allow(may-not-terminate): each call is one level further down the tree
simd fn Holes.last_fit_under(self, id: u32, span: Span, size: Int) -> Int? {
  var candidates = @candidates(id, span, size)
  while candidates != 0 {
    index = candidates.bit_width() - 1
    row = @nodes[id].children_row else {
      address = min(@entry(Position { node: id, index }).end() - size, span.high)
      return if address >= span.low { address } else { none }
    }

    child = u32(@children.get(row, index))
    if @last_fit_under(child, span, size) is some(address) { return address }
    candidates ^= u32(1) << index
  }

  none
}

// Returns a bit for each of a node's entries that's large enough, and may overlap the span.
inline fn Holes.candidates(self, id: u32, span: Span, size: Int) -> u32 {
  too_low = @starting_by(id, span.low) >> 1
  too_small = @entries.at_most(sizes_row(id), size - 2)
  @starting_by(id, span.high) & ~too_low & ~too_small
}

// Returns a bit for each of a node's entries that starts at or before an address.
inline fn Holes.starting_by(self, id: u32, address: Int) -> u32 {
  @entries.at_most(starts_row(id), address) & ((u32(1) << @nodes[id].count) - 1)
}

// Finds the last hole that starts at or before an address. If there's none, the index is -1.
inline fn Holes.seek(self, address: Int) -> Position {
  var id = @root
  loop {
    index = @starting_by(id, address).bit_width() - 1
    row = @nodes[id].children_row else return Position { node: id, index }
    id = u32(@children.get(row, max(index, 0)))
  }
}

// The entry's child is left out.
inline fn Holes.entry(self, position: Position) -> Entry {
  Entry {
    start: @entries.get(starts_row(position.node), position.index),
    size: @entries.get(sizes_row(position.node), position.index) + 1,
  }
}

inline fn Holes.set(edit self, position: Position, entry: Entry) {
  @entries.set(starts_row(position.node), position.index, entry.start)
  @entries.set(sizes_row(position.node), position.index, entry.size - 1)
}

inline fn Holes.replace(edit self, position: Position, entry: Entry) {
  @set(position, entry)
  @refresh_above(position.node)
}

// allow(may-not-terminate): each call is one level further up the tree
simd fn Holes.insert_after(edit self, position: Position, entry: Entry) {
  var id = position.node, index = position.index + 1
  if @nodes[id].count == fanout {
    upper = @split(id)
    if index > fanout / 2 { (id, index) = (upper, index - fanout / 2) }
  }

  @insert_in_node(Position { node: id, index }, entry)
  @refresh_above(id)
}

// allow(may-not-terminate): each call is one level further up the tree
simd fn Holes.remove(edit self, position: Position) {
  id = position.node
  @remove_from_node(position)
  if @nodes[id].count > 0 { return @refresh_above(id) }

  if @nodes[id].children_row is none { @spare_leaves.push(id) } else { @spare_inner_nodes.push(id) }
  if @position_in_parent(id) is some(above) {
    @remove(above)
  } else {
    @root = @add_node(is_leaf: true)
  }
}

inline fn Holes.insert_in_node(edit self, position: Position, entry: Entry) {
  id = position.node
  @entries.open_column(starts_row(id), position.index)
  @entries.open_column(sizes_row(id), position.index)
  @set(position, entry)
  @nodes[id].count += 1
  row = @nodes[id].children_row else return
  @children.open_column(row, position.index)
  @children.set(row, position.index, entry.child)
  @nodes[entry.child].parent = id
}

inline fn Holes.remove_from_node(edit self, position: Position) {
  id = position.node
  @entries.close_column(starts_row(id), position.index)
  @entries.close_column(sizes_row(id), position.index)
  @nodes[id].count -= 1
  if @nodes[id].children_row is some(row) { @children.close_column(row, position.index) }
}

// Moves the upper half of a full node to a new one, and returns that.
fn Holes.split(edit self, id: u32) -> u32 {
  position = @position_in_parent(id) else { @add_root() }
  upper = @add_node(is_leaf: @nodes[id].children_row is none)
  for index in 0..fanout / 2 {
    from = Position { node: id, index: fanout / 2 + index }
    to = Position { node: upper, index }
    @set(to, @entry(from))
    @set(from, Entry { start: 0, size: 1 })
    if @nodes[id].children_row is some(row) and @nodes[upper].children_row is some(upper_row) {
      child = @children.get(row, from.index)
      @children.set(upper_row, index, child)
      @nodes[child].parent = upper
    }
  }

  @nodes[id].count = fanout / 2
  @nodes[upper].count = fanout / 2
  @replace(position, @summary(id))
  @insert_after(position, @summary(upper))
  upper
}

// Makes the tree one level taller, and returns where the old root now is.
fn Holes.add_root(edit self) -> Position {
  entry = @summary(@root)
  @root = @add_node(is_leaf: false)
  position = Position { node: @root, index: 0 }
  @insert_in_node(position, entry)
  position
}

fn Holes.add_node(edit self, is_leaf: Bool) -> u32 {
  if (if is_leaf { @spare_leaves.pop() } else { @spare_inner_nodes.pop() }) is some(id) {
    @nodes[id].parent = none
    return id
  }

  @entries.add_many(2)
  @nodes.push(if is_leaf { Node {} } else { Node { children_row: u32(@children.add()) } })
  u32(@nodes.size - 1)
}

// Updates the entries above a node that has changed, as far as they're affected.
simd fn Holes.refresh_above(edit self, changed: u32) {
  var id = changed
  while @position_in_parent(id) is some(position) {
    summary = @summary(id)
    stale = @entry(position)
    if (stale.start == summary.start) & (stale.size == summary.size) { return }
    @set(position, summary)
    id = position.node
  }
}

// Returns the entry that stands for a node in its parent.
inline fn Holes.summary(self, id: u32) -> Entry {
  Entry {
    start: @entries.get(starts_row(id), 0),
    size: @entries.largest(sizes_row(id)) + 1,
    child: id,
  }
}

inline fn Holes.position_in_parent(self, id: u32) -> Position? {
  parent = try @nodes[id].parent
  row = @nodes[parent].children_row else panic("a parent has children")

  // An unused entry may match too, but it comes after the real one.
  matches = @children.at_most(row, id) & ~@children.at_most(row, Int(id) - 1)
  Position { node: parent, index: matches.trailing_zeros() }
}

fn Entry.end(self) -> Int { @start + @size }

fn starts_row(id: u32) -> Int { 2 * Int(id) }

fn sizes_row(id: u32) -> Int { 2 * Int(id) + 1 }
