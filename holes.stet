// The free bytes of a region, as a B+ tree that's ordered by address. Each entry of an inner node
// knows the largest hole below it, so a search skips every subtree whose holes are too small, and
// each operation visits a few nodes on each level.
import ./nodes { Entry, Nodes, Position, fanout, half }
import ./span { Span }

// In a leaf, an entry is a hole. In an inner node, it has the start of its child's first hole and
// the size of its largest.
//
// No two holes touch. Nodes are dropped when they're empty and are never merged, which keeps the
// height logarithmic in the number of insertions.
pub type Holes { nodes: Nodes, root: u32 }

pub fn Holes.new() -> Holes {
  var first = Nodes.new()
  root = first.add(is_leaf: true)
  Holes { nodes: first, root }
}

// Returns the lowest address in the span at which `size` bytes are free.
pub inline fn Holes.first_fit(self, span: Span, size: Int) -> Int? {
  require size > 0

  if span.is_empty() { none } else { @first_fit_under(@root, span, size) }
}

// Returns the highest address in the span at which `size` bytes are free.
pub inline fn Holes.last_fit(self, span: Span, size: Int) -> Int? {
  require size > 0

  if span.is_empty() { none } else { @last_fit_under(@root, span, size) }
}

// Marks free bytes as used.
pub simd fn Holes.occupy(edit self, start: Int, size: Int) {
  require start >= 0, size > 0

  position = @seek(start)
  hole = @nodes.entry(position)
  before = Entry { start: hole.start, size: start - hole.start }
  after = Entry { start: start + size, size: hole.end() - (start + size) }
  if after.size < 0 { panic("only free bytes can be occupied") }

  if before.size > 0 {
    @replace(position, before)
    if after.size > 0 { @insert_after(position, after) }
  } else if after.size > 0 {
    @replace(position, after)
  } else {
    @remove(position)
  }
}

// Marks used bytes as free, and joins them to the holes that they touch.
pub simd fn Holes.release(edit self, start: Int, size: Int) {
  require start >= 0, size > 0

  var end = start + size, position = @seek(end), next: Position? = none
  if position.index >= 0 and @nodes.entry(position).start == end {
    (next, end) = (position, @nodes.entry(position).end())
    position = if position.index > 0 {
      Position { ..position, index: position.index - 1 }
    } else {
      @seek(start)
    }
  }

  if position.index >= 0 {
    previous = @nodes.entry(position)
    if previous.end() > start { panic("only used bytes can be released") }
    if previous.end() == start {
      if next is some(joined) { @remove(joined) }
      return @replace(position, Entry { start: previous.start, size: end - previous.start })
    }
  }

  hole = Entry { start, size: end - start }
  if next is some(joined) { @replace(joined, hole) } else { @insert_after(position, hole) }
}

// Only the child that straddles the span's near end can have a large hole and yet no fit, unless
// the search is over. So this and `last_fit_under` follow at most two paths down the tree.
// allow(may-not-terminate): each call is one level further down the tree
simd fn Holes.first_fit_under(self, id: u32, span: Span, size: Int) -> Int? {
  var candidates = @candidates(id, span, size)
  while candidates != 0 {
    position = Position { node: id, index: candidates.trailing_zeros() }
    if @nodes.child(position) is some(child) {
      if @first_fit_under(child, span, size) is some(address) { return address }
    } else {
      hole = @nodes.entry(position)
      address = max(hole.start, span.low)
      if address + size <= hole.end() { return address }
    }

    candidates &= candidates - 1
  }

  none
}

// allow(may-not-terminate): each call is one level further down the tree
simd fn Holes.last_fit_under(self, id: u32, span: Span, size: Int) -> Int? {
  var candidates = @candidates(id, span, size)
  while candidates != 0 {
    position = Position { node: id, index: candidates.bit_width() - 1 }
    child = @nodes.child(position) else {
      address = min(@nodes.entry(position).end() - size, span.high)
      return if address >= span.low { address } else { none }
    }

    if @last_fit_under(child, span, size) is some(address) { return address }
    candidates ^= u32(1) << position.index
  }

  none
}

// Returns a bit for each of a node's entries that's large enough, and may overlap the span.
inline fn Holes.candidates(self, id: u32, span: Span, size: Int) -> u32 {
  too_low = @nodes.starting_by(id, span.low) >> 1
  @nodes.starting_by(id, span.high) & ~too_low & ~@nodes.smaller_than(id, size)
}

// Finds the last hole that starts at or before an address. If there's none, the index is -1.
inline fn Holes.seek(self, address: Int) -> Position {
  var id = @root
  loop {
    index = @nodes.starting_by(id, address).bit_width() - 1
    id = @nodes.child(Position { node: id, index: max(index, 0) })
      else return Position { node: id, index }
  }
}

inline fn Holes.replace(edit self, position: Position, hole: Entry) {
  @nodes.set(position, hole)
  @refresh_above(position.node)
}

simd fn Holes.insert_after(edit self, position: Position, hole: Entry) {
  var id = position.node, index = position.index + 1
  if @nodes.count(id) == fanout {
    upper = @split(id)
    if index > half { (id, index) = (upper, index - half) }
  }

  @nodes.insert(Position { node: id, index }, hole)
  @refresh_above(id)
}

simd fn Holes.remove(edit self, position: Position) {
  @nodes.remove(position)
  var id = position.node
  while @nodes.count(id) == 0 {
    above = @nodes.position_in_parent(id) else {
      @nodes.discard(id)
      @root = @nodes.add(is_leaf: true)
      return
    }

    @nodes.remove(above, id)
    @nodes.discard(id)
    id = above.node
  }

  @refresh_above(id)
}

// Moves the upper half of a full node to a new one beside it, and returns that. It first makes room
// in the parent, so that the tree is whole between the steps.
// allow(may-not-terminate): each call is one level further up the tree
fn Holes.split(edit self, id: u32) -> u32 {
  if @nodes.position_in_parent(id) is some(above) {
    if @nodes.count(above.node) == fanout { _ = @split(above.node) }
  } else {
    @add_root()
  }

  position = @nodes.position_in_parent(id) else panic("the node now has a parent")
  upper = @nodes.split(id)
  @nodes.set(position, @nodes.summary(id))
  @nodes.insert(Position { ..position, index: position.index + 1 }, @nodes.summary(upper), upper)
  @refresh_above(position.node)
  upper
}

// Makes the tree one level taller.
fn Holes.add_root(edit self) {
  below = replace(edit @root, @nodes.add(is_leaf: false))
  @nodes.insert(Position { node: @root, index: 0 }, @nodes.summary(below), below)
}

// Updates the entries above a node that has changed, as far as they're affected.
simd fn Holes.refresh_above(edit self, changed: u32) {
  var id = changed
  while @nodes.position_in_parent(id) is some(position) {
    summary = @nodes.summary(id)
    stale = @nodes.entry(position)
    if (stale.start == summary.start) & (stale.size == summary.size) { return }
    @nodes.set(position, summary)
    id = position.node
  }
}
