// The free bytes of a region, as a B+ tree that's ordered by address. Each entry of an inner node
// knows the largest hole below it, so a search skips every subtree whose holes are too small, and
// each operation visits a few nodes on each level.
part proofs/holes, proofs/hole_edits

import ./nodes { Entry, Header, Item, Nodes, Position, fanout, half }
import ./span { Span }

// In a leaf, an entry is a hole. In an inner node, it has the start of its child's first hole and
// the size of its largest.
//
// No two holes touch. Nodes are dropped when they're empty and are never merged, which keeps the
// height logarithmic in the number of insertions.
pub type Holes {
  nodes: Nodes,
  root: u32,
  // A flag for each byte, which the tree has to agree with, and the addresses under each node.
  flags: ProofOnly<List<Bool>> = proof_only([]),
  extents: ProofOnly<List<Extent>> = proof_only([]),
}

pub spec fn Holes.is_free(self, byte: Int) -> Bool { is_set(@flags, byte) }

pub spec fn Holes.fits(self, address: Int, size: Int) -> Bool {
  every byte in address..address + size { @is_free(byte) }
}

pub spec fn Holes.is_valid(self) -> Bool { @is_ordered() and @is_fresh(-1) }

// Whether an address that fits was found in a span, or else none there fits.
pub spec fn Holes.answers(self, span: Span, size: Int, found: Int?) -> Bool {
  if found is some(address) {
    span.has(address) and @fits(address, size)
  } else {
    every address: Int { not (span.has(address) and @fits(address, size)) }
  }
}

// Whether some bytes are now all free or all used, and the others are as they were.
pub spec fn Holes.has_marked(self, before: Holes, start: Int, size: Int, is_free: Bool) -> Bool {
  every byte: Int {
    @is_free(byte) == if start <= byte < start + size { is_free } else { before.is_free(byte) }
  }
}

pub fn Holes.new() -> Holes {
  claim result.is_valid() and every byte: Int { not result.is_free(byte) }

  var first = Nodes.new()
  root = first.add(is_leaf: true)
  Holes { nodes: first, root, extents: proof_only(with_extent([], root, Extent {})) }
}

// Returns the lowest address in the span at which `size` bytes are free.
pub inline fn Holes.first_fit(self, span: Span, size: Int) -> Int? {
  require size > 0
  proved require @is_valid()
  claim @answers(span, size, result)

  if span.is_empty() { none } else { @first_fit_under(@root, span, size) }
}

// Returns the highest address in the span at which `size` bytes are free.
pub inline fn Holes.last_fit(self, span: Span, size: Int) -> Int? {
  require size > 0
  proved require @is_valid()
  claim @answers(span, size, result)

  if span.is_empty() { none } else { @last_fit_under(@root, span, size) }
}

// Marks free bytes as used.
pub simd fn Holes.occupy(edit self, start: Int, size: Int) {
  require start >= 0, size > 0
  proved require @is_valid() and @fits(start, size)
  claim @is_valid(), @has_marked(old self, start, size, false)

  position = @seek(start)
  hole = @nodes.entry(position)
  before = Entry { start: hole.start, size: start - hole.start }
  after = Entry { start: start + size, size: hole.end() - (start + size) }
  if after.size < 0 { panic("only free bytes can be occupied") }

  if before.size > 0 {
    @replace(position, before)
    proof position_is_hole(self, position)
    if after.size > 0 { @insert_after(position, after) }
  } else if after.size > 0 {
    @replace(position, after)
  } else {
    @remove(position)
  }
}

// Marks used bytes as free, and joins them to the holes that they touch.
pub simd fn Holes.release(edit self, start: Int, size: Int) {
  require start >= 0, size > 0
  proved require @is_valid() and start + size <= most_bytes
  proved require every byte in start..start + size { not @is_free(byte) }
  claim @is_valid(), @has_marked(old self, start, size, true)

  var end = start + size, position = @seek(end), next: Position? = none
  if position.index >= 0 and @nodes.entry(position).start == end {
    (next, end) = (position, @nodes.entry(position).end())
    position = if position.index > 0 {
      Position { ..position, index: position.index - 1 }
    } else {
      @seek(start)
    }
  }

  prove @covers(position, start)
  if position.index >= 0 {
    previous = @nodes.entry(position)
    if previous.end() > start { panic("only used bytes can be released") }
    if previous.end() == start {
      if next is some(joined) { @remove(joined) }
      return @replace(position, Entry { start: previous.start, size: end - previous.start })
    }
  }

  hole = Entry { start, size: end - start }
  if next is some(joined) { @replace(joined, hole) } else { @insert_after(position, hole) }
}

// Only the child that straddles the span's near end can have a large hole and yet no fit, unless
// the search is over. So this and `last_fit_under` follow at most two paths down the tree.
// allow(may-not-terminate): each call is one level further down the tree
simd fn Holes.first_fit_under(self, id: u32, span: Span, size: Int) -> Int? {
  proved require @is_valid() and @nodes.header(id).is_live and size > 0 and not span.is_empty()
  claim @answers_under(id, span, size, result)

  var candidates = @candidates(id, span, size)
  while candidates != 0 {
    invariant @are_candidates(candidates, id, span, size)

    position = Position { node: id, index: candidates.trailing_zeros() }
    proof {
      drops_lowest_bit(candidates)
      entry_has_its_fits(self, id, position.index, size)
    }

    if @nodes.child(position) is some(child) {
      if @first_fit_under(child, span, size) is some(address) { return address }
    } else {
      hole = @nodes.entry(position)
      address = max(hole.start, span.low)
      if address + size <= hole.end() { return address }
    }

    candidates &= candidates - 1
  }

  none
}

// allow(may-not-terminate): each call is one level further down the tree
simd fn Holes.last_fit_under(self, id: u32, span: Span, size: Int) -> Int? {
  proved require @is_valid() and @nodes.header(id).is_live and size > 0 and not span.is_empty()
  claim @answers_under(id, span, size, result)

  var candidates = @candidates(id, span, size)
  while candidates != 0 {
    invariant @are_candidates(candidates, id, span, size)

    position = Position { node: id, index: candidates.bit_width() - 1 }
    proof {
      drops_highest_bit(candidates)
      entry_has_its_fits(self, id, position.index, size)
    }

    child = @nodes.child(position) else {
      address = min(@nodes.entry(position).end() - size, span.high)
      return if address >= span.low { address } else { none }
    }

    if @last_fit_under(child, span, size) is some(address) { return address }
    candidates ^= u32(1) << position.index
  }

  none
}

// Returns a bit for each of a node's entries that's large enough, and may overlap the span.
inline fn Holes.candidates(self, id: u32, span: Span, size: Int) -> u32 {
  proved require @is_valid() and @nodes.header(id).is_live and size > 0
  claim @are_candidates(result, id, span, size)

  by_low = @nodes.starting_by(id, span.low)
  by_high = @nodes.starting_by(id, span.high)
  too_small = @nodes.smaller_than(id, size)
  proof fits_are_in_entries(self, id, size)

  by_high & ~(by_low >> 1) & ~too_small
}

// Finds the last hole that starts at or before an address. If there's none, the index is -1.
inline fn Holes.seek(self, address: Int) -> Position {
  proved require @is_valid() and address <= most_bytes
  claim @covers(result, address)

  var id = @root
  loop {
    // The hole that's wanted is under this node.
    invariant @is_on_way_to(id, address)

    starting = @nodes.starting_by(id, address)
    index = starting.bit_width() - 1
    proof {
      drops_highest_bit(starting)
      step_leads_on(self, id, index, address)
    }

    id = @nodes.child(Position { node: id, index: max(index, 0) })
      else return Position { node: id, index }
  }
}

// The new hole has to overlap the old one, and touch no other.
inline fn Holes.replace(edit self, position: Position, hole: Entry) {
  spec was = (old @nodes).item(position.node, position.index)

  proved require @is_valid() and @has_hole(position) and @may_replace(was, hole)
  claim @is_valid(), @flags == replaced(old @flags, was, hole)
  claim @has_hole(position), @nodes.item(position.node, position.index).start == hole.start

  @nodes.set(position, hole)
  @flags = proof_only(replaced(@flags, was, hole))
  @extents = proof_only(rekeyed(@extents, was.start, hole.start))
  proof replacing_keeps_order(old self, self, position, hole)
  @refresh_above(position.node)
}

simd fn Holes.insert_after(edit self, position: Position, hole: Entry) {
  proved require @is_valid() and @covers(position, hole.start) and @may_replace(Item {}, hole)
  claim @is_valid(), @flags == marked(old @flags, hole.start, hole.size, true)

  var id = position.node, index = position.index + 1
  if @nodes.count(id) == fanout {
    upper = @split(id)
    proof halves_cover(old self, self, position, upper, hole.start)
    if index > half { (id, index) = (upper, index - half) }
  }

  spec before = self
  @nodes.insert(Position { node: id, index }, hole)
  @flags = proof_only(marked(@flags, hole.start, hole.size, true))
  @extents =
    proof_only(if index == 0 { rekeyed(@extents, @extent(id).low, hole.start) } else { @extents })
  proof inserting_keeps_order(before, self, id, index, hole)
  @refresh_above(id)
}

simd fn Holes.remove(edit self, position: Position) {
  spec was = (old @nodes).item(position.node, position.index)

  proved require @is_valid() and @has_hole(position)
  claim @is_valid(), @flags == marked(old @flags, was.start, was.size, false)
  claim @keeps_holes_but(old self, position)

  @nodes.remove(position)
  @flags = proof_only(marked(@flags, was.start, was.size, false))
  @extents =
    proof_only(rekeyed(@extents, was.start, (old self).bound(position.node, position.index + 1)))
  proof removing_keeps_order(old self, self, position)

  var id = position.node
  while @nodes.count(id) == 0 {
    // Only this node's entry in its parent may be out of date.
    invariant @is_ordered() and @is_fresh(id) and @nodes.header(id).is_live
    invariant @keeps_holes_but(old self, position)

    spec before = self
    above = @nodes.position_in_parent(id) else {
      proof empty_root_is_alone(self, id)
      @nodes.discard(id)
      @root = @nodes.add(is_leaf: true)
      @extents = proof_only(with_extent(@extents, @root, Extent {}))
      proof empty_tree_is_valid(self)
      return
    }

    @nodes.remove(above, id)
    spec detached = @nodes
    @nodes.discard(id)
    proof dropping_keeps_order(before, detached, self, id)
    id = above.node
  }

  @refresh_above(id)
}

// Moves the upper half of a full node to a new one beside it, and returns that. It first makes room
// in the parent, so that the tree is whole between the steps.
// allow(may-not-terminate): each call is one level further up the tree
fn Holes.split(edit self, id: u32) -> u32 {
  proved require @is_valid() and @nodes.header(id).count == fanout
  claim @is_valid(), @has_halved(old self, id, result)

  proof parent_is_above(self, id)
  if @nodes.position_in_parent(id) is some(above) {
    if @nodes.count(above.node) == fanout { _ = @split(above.node) }
  } else {
    @add_root()
  }

  prove @keeps_levels(old self, (old self).extent(id).level)
  position = @nodes.position_in_parent(id) else panic("the node now has a parent")
  spec before = self
  upper = @nodes.split(id)
  spec halved = @nodes
  lower_entry = @nodes.summary(id)
  upper_entry = @nodes.summary(upper)
  @nodes.set(position, lower_entry)
  spec noted = @nodes
  @nodes.insert(Position { ..position, index: position.index + 1 }, upper_entry, upper)
  @extents = proof_only(before.halved_extents(id, upper))
  proof splitting_keeps_order(before, halved, noted, self, id, upper, lower_entry, upper_entry)
  @refresh_above(position.node)
  upper
}

// Makes the tree one level taller.
fn Holes.add_root(edit self) {
  proved require @is_valid() and @nodes.header(@root).count > 0
  claim @is_valid(), @keeps_levels(old self, (old self).extent(old @root).level)
  claim @nodes.header(old @root).parent == @root, @nodes.header(@root).count == 1

  below = replace(edit @root, @nodes.add(is_leaf: false))
  spec added = @nodes
  summary = @nodes.summary(below)
  @nodes.insert(Position { node: @root, index: 0 }, summary, below)
  @extents = proof_only(
    with_extent(@extents, @root, Extent { ..@extent(below), level: @extent(below).level + 1 })
  )
  proof new_root_keeps_order(old self, added, self, summary)
}

// Updates the entries above a node that has changed, as far as they're affected.
simd fn Holes.refresh_above(edit self, changed: u32) {
  proved require @is_ordered() and @is_fresh(changed) and @nodes.header(changed).count > 0
  claim @is_valid(), @has_same_shape(old self, @extent(changed).level)

  var id = changed
  while @nodes.position_in_parent(id) is some(position) {
    // Only this node's entry in its parent may be out of date.
    invariant @is_ordered() and @is_fresh(id) and @nodes.header(id).count > 0
    invariant @has_same_shape(old self, @extent(changed).level)
      and @extent(id).level >= @extent(changed).level

    proof parent_is_above(self, id)
    summary = @nodes.summary(id)
    stale = @nodes.entry(position)
    if (stale.start == summary.start) & (stale.size == summary.size) { break }
    spec before = self
    @nodes.set(position, summary)
    proof summing_up_keeps_order(before, self, id, summary)
    id = position.node
  }

  proof nothing_is_stale(self, id)
}
