// What it means for the tree to agree with the flags, and why a search of it then finds every fit.
//
// Each node has an extent, from the start of its first hole to that of the first hole after it. The
// tree is *ordered* if each node's entries cut its extent into pieces, which in a leaf each have
// one hole, at their start. It's *fresh* if each inner entry sums up its child.
part of holes

const most_bytes = 1 << 56

// Where the hole after the last one is taken to start.
const beyond = 1 << 57

// A leaf's level is 0.
spec data Extent { level: Int = 0, low: Int = beyond, high: Int = beyond }

spec fn Holes.extent(self, id: Int) -> Extent { extent_in(@extents, id) }

spec fn extent_in(extents: [Extent], id: Int) -> Extent {
  opaque
  extents.get(id) else Extent {}
}

spec fn is_set(flags: [Bool], byte: Int) -> Bool {
  opaque

  claim not result or 0 <= byte < most_bytes

  byte < most_bytes and flags.get(byte) == true
}

spec fn is_start(flags: [Bool], address: Int) -> Bool {
  address == beyond or (is_set(flags, address) and not is_set(flags, address - 1))
}

// Whether there's a hole here, and the next one starts at the limit.
spec fn is_hole(flags: [Bool], start: Int, size: Int, limit: Int) -> Bool {
  0 <= start < start + size < limit
    and start + size <= most_bytes
    and is_start(flags, start)
    and is_start(flags, limit)
    and is_set(flags, start + size - 1)
    and not is_set(flags, start + size)
    and every byte in start..limit { is_set(flags, byte) == (byte < start + size) }
}

// Where an entry's piece of its node's extent begins. The last one ends at `bound(id, count)`.
spec fn Holes.bound(self, id: Int, index: Int) -> Int {
  opaque
  if index >= @nodes.header(id).count { return @extent(id).high }
  item = @nodes.item(id, index)
  if @nodes.header(id).is_leaf { item.start } else { @extent(item.child).low }
}

spec fn Holes.is_ordered(self) -> Bool {
  opaque
  @nodes.header(@root).is_live
    and @nodes.header(@root).parent == -1
    and @extent(@root).high == beyond
    and (every byte: Int { not @is_free(byte) or byte >= @extent(@root).low })
    and (every id: Int {
      not @nodes.header(id).is_live or (@is_in_tree(id) and @is_cut_up(id))
    })
    and every a: Int, b: Int { @are_apart(a, b) }
}

spec fn Holes.is_in_tree(self, id: Int) -> Bool {
  extent = @extent(id)
  extent.level >= 0
    and @nodes.header(id).is_leaf == (extent.level == 0)
    and (id == @root or (@nodes.header(id).parent != -1 and extent.level < @extent(@root).level))
    and is_start(@flags, extent.low)
    and is_start(@flags, extent.high)
    and extent.low <= extent.high
}

spec fn Holes.is_cut_up(self, id: Int) -> Bool {
  opaque
  count = @nodes.header(id).count
  @extent(id).low == @bound(id, 0)
    and (every i: Int, j: Int { not 0 <= i <= j <= count or @bound(id, i) <= @bound(id, j) })
    and every index in 0..count { @fills_piece(id, index) }
}

spec fn Holes.fills_piece(self, id: Int, index: Int) -> Bool {
  opaque
  item = @nodes.item(id, index)
  if @nodes.header(id).is_leaf {
    return is_hole(@flags, item.start, item.size, @bound(id, index + 1))
  }

  @extent(item.child).level == @extent(id).level - 1
    and @extent(item.child).high == @bound(id, index + 1)
}

// No hole is in two leaves.
spec fn Holes.are_apart(self, a: Int, b: Int) -> Bool {
  if a != b and @is_leaf(a) and @is_leaf(b) {
    @extent(a).high <= @extent(b).low or @extent(b).high <= @extent(a).low
  }
}

spec fn Holes.is_leaf(self, id: Int) -> Bool {
  @nodes.header(id).is_live and @nodes.header(id).is_leaf
}

// One node may be stale, while a change to it is passed up the tree.
spec fn Holes.is_fresh(self, stale: Int) -> Bool {
  opaque
  every id: Int {
    id == stale or not @nodes.header(id).is_live or is_summed_up(@nodes, id)
  }
}

spec fn is_summed_up(tree: Nodes, id: Int) -> Bool {
  opaque
  node = tree.header(id)
  if node.parent == -1 { return node.count > 0 or node.is_leaf }
  above = tree.item(node.parent, node.index)
  sums_up(tree, id, above.start, above.size)
}

spec fn sums_up(tree: Nodes, id: Int, start: Int, size: Int) -> Bool {
  tree.header(id).count > 0
    and start == tree.item(id, 0).start
    and every index in 0..tree.header(id).count { tree.item(id, index).size <= size }
}

spec fn Holes.has_hole(self, at: Position) -> Bool {
  @nodes.has(at) and @nodes.header(at.node).is_leaf
}

// Whether a position is that of the last hole to start at or before an address.
spec fn Holes.covers(self, at: Position, address: Int) -> Bool {
  item = @nodes.item(at.node, at.index)
  limit = @bound(at.node, at.index + 1)
  @is_leaf(at.node)
    and address < limit
    and if at.index == -1 {
      limit == @extent(at.node).low == @extent(@root).low
        and is_start(@flags, limit)
        and every byte: Int { byte >= limit or not @is_free(byte) }
    } else {
      @nodes.has(at) and item.start <= address and is_hole(@flags, item.start, item.size, limit)
    }
}

spec fn Holes.is_on_way_to(self, id: Int, address: Int) -> Bool {
  extent = @extent(id)
  @nodes.header(id).is_live
    and address < extent.high
    and (extent.low <= address or extent.low == @extent(@root).low)
}

spec fn Holes.fits_under(self, id: Int, address: Int, size: Int) -> Bool {
  @extent(id).low <= address < @extent(id).high and @is_fit(address, size)
}

spec fn Holes.is_fit(self, address: Int, size: Int) -> Bool {
  opaque

  claim result == @fits(address, size)

  @fits(address, size)
}

spec fn Holes.answers_under(self, id: Int, span: Span, size: Int, found: Int?) -> Bool {
  if found is some(address) {
    span.has(address) and @is_fit(address, size)
  } else {
    every address: Int { not (span.has(address) and @fits_under(id, address, size)) }
  }
}

// The entry whose piece has an address.
spec fn Holes.index_for(self, id: Int, address: Int) -> Int {
  opaque

  claim if @bound(id, 0) <= address < @extent(id).high {
    0 <= result < @nodes.header(id).count and @bound(id, result) <= address < @bound(id, result + 1)
  }

  @index_below(id, address, @nodes.header(id).count)
}

spec fn Holes.index_below(self, id: Int, address: Int, past: Int) -> Int {
  decreases past
  claim if past >= 0 and @bound(id, 0) <= address < @bound(id, past) {
    0 <= result < past and @bound(id, result) <= address < @bound(id, result + 1)
  }

  if past <= 0 or @bound(id, past - 1) <= address {
    past - 1
  } else {
    @index_below(id, address, past - 1)
  }
}

// Whether a mask only has entries that are worth a look, and has each one that holds a fit.
spec fn Holes.are_candidates(self, mask: u32, id: Int, span: Span, size: Int) -> Bool {
  (every index: Int {
    item = @nodes.item(id, index)
    not has_bit32(mask, index)
      or (index < @nodes.header(id).count and item.start <= span.high and item.size >= size)
  })
    and every address: Int {
      if span.has(address) and @fits_under(id, address, size) {
        has_bit32(mask, @index_for(id, address))
      }
    }
}

proof fn root_has_everything(holes: Holes) {
  require holes.is_ordered()
  claim holes.nodes.header(holes.root).is_live and holes.nodes.header(holes.root).parent == -1
  claim holes.extent(holes.root).high == beyond
  claim every byte: Int {
    not holes.is_free(byte) or byte >= holes.extent(holes.root).low
  }
}

proof fn node_is_in_tree(holes: Holes, id: Int) {
  require holes.is_ordered(), holes.nodes.header(id).is_live
  claim holes.is_in_tree(id), holes.is_cut_up(id)
  claim holes.extent(id).low == holes.bound(id, 0),
    holes.extent(id).high == holes.bound(id, holes.nodes.header(id).count)
}

proof fn bounds_rise(holes: Holes, id: Int) {
  require holes.is_ordered(), holes.nodes.header(id).is_live
  claim every i: Int, j: Int {
    not 0 <= i <= j <= holes.nodes.header(id).count or holes.bound(id, i) <= holes.bound(id, j)
  }

  node_is_in_tree(holes, id)
}

proof fn entry_fills_piece(holes: Holes, id: Int, index: Int) {
  spec item = holes.nodes.item(id, index)
  spec child = holes.nodes.header(item.child)

  require holes.is_ordered(), 0 <= index < holes.nodes.header(id).count

  claim holes.extent(id).low
    <= holes.bound(id, index)
    <= holes.bound(id, index + 1)
    <= holes.extent(id).high
  claim if holes.nodes.header(id).is_leaf {
    holes.bound(id, index) == item.start
      and is_hole(holes.flags, item.start, item.size, holes.bound(id, index + 1))
  } else {
    child.is_live
      and child.parent == id
      and child.index == index
      and holes.extent(item.child) == Extent {
        level: holes.extent(id).level - 1,
        low: holes.bound(id, index),
        high: holes.bound(id, index + 1),
      }
  }

  node_is_in_tree(holes, id)
  prove holes.fills_piece(id, index)
}

proof fn parent_is_above(holes: Holes, id: Int) {
  spec node = holes.nodes.header(id)

  require holes.is_ordered(), node.is_live

  claim holes.extent(id).level >= 0, (node.parent == -1) == (id == holes.root)
  claim if node.parent != -1 {
    holes.extent(node.parent).level == holes.extent(id).level + 1
      and not holes.nodes.header(node.parent).is_leaf
      and 0 <= node.index < holes.nodes.header(node.parent).count
      and holes.nodes.item(node.parent, node.index).child == id
  }

  if node.parent != -1 { entry_fills_piece(holes, node.parent, node.index) }
}

proof fn start_is_bound(holes: Holes, id: Int, index: Int) {
  spec item = holes.nodes.item(id, index)

  require holes.is_valid(), 0 <= index < holes.nodes.header(id).count
  decreases holes.extent(id).level

  claim item.start == holes.bound(id, index) < holes.bound(id, index + 1)

  entry_fills_piece(holes, id, index)
  if not holes.nodes.header(id).is_leaf {
    prove is_summed_up(holes.nodes, item.child)
    node_is_in_tree(holes, item.child)
    start_is_bound(holes, item.child, 0)
  }
}

proof fn fit_is_in_entry(holes: Holes, id: Int, address: Int, size: Int) {
  spec index = holes.index_for(id, address)
  spec item = holes.nodes.item(id, index)

  require holes.is_valid(),
    holes.nodes.header(id).is_live,
    size > 0,
    holes.fits_under(id, address, size)
  decreases holes.extent(id).level

  claim 0 <= index < holes.nodes.header(id).count, item.start <= address, item.size >= size
  claim index + 1 == holes.nodes.header(id).count or address < holes.nodes.item(id, index + 1).start

  node_is_in_tree(holes, id)
  entry_fills_piece(holes, id, index)
  start_is_bound(holes, id, index)
  if not holes.nodes.header(id).is_leaf {
    prove is_summed_up(holes.nodes, item.child)
    fit_is_in_entry(holes, item.child, address, size)
  }
}

proof fn fits_are_in_entries(holes: Holes, id: Int, size: Int) {
  require holes.is_valid(), holes.nodes.header(id).is_live, size > 0
  claim every address: Int {
    if holes.fits_under(id, address, size) {
      index = holes.index_for(id, address)
      0 <= index < holes.nodes.header(id).count
        and holes.nodes.item(id, index).start <= address
        and holes.nodes.item(id, index).size >= size
        and (index + 1 == holes.nodes.header(id).count
          or address < holes.nodes.item(id, index + 1).start)
    }
  } by {
    fit_is_in_entry(holes, id, address, size)
  }
}

// The fits that are at an entry are in its hole or under its child, and earlier entries' are lower.
proof fn entry_has_its_fits(holes: Holes, id: Int, index: Int, size: Int) {
  spec item = holes.nodes.item(id, index)
  spec is_leaf = holes.nodes.header(id).is_leaf

  require holes.is_valid(), 0 <= index < holes.nodes.header(id).count, size > 0

  claim is_leaf or holes.nodes.header(item.child).is_live
  claim every address: Int {
    if is_leaf and item.start <= address and address + size <= item.start + item.size {
      holes.is_fit(address, size)
    }
  }

  claim every address: Int {
    if holes.fits_under(id, address, size) and holes.index_for(id, address) <= index {
      if is_leaf {
        address + size <= item.start + item.size or address < item.start
      } else {
        holes.index_for(id, address) < index or holes.fits_under(item.child, address, size)
      }
    }
  }

  claim every address: Int {
    if holes.fits_under(id, address, size) and holes.index_for(id, address) == index {
      item.start <= address
    }
  }

  node_is_in_tree(holes, id)
  entry_fills_piece(holes, id, index)
  start_is_bound(holes, id, index)
}

// `index` is that of the node's last entry to start at or before the address.
proof fn step_leads_on(holes: Holes, id: u32, index: Int, address: Int) {
  spec count = holes.nodes.header(id).count

  require holes.is_valid(), holes.is_on_way_to(id, address), -1 <= index < count
  require index == -1 or holes.nodes.item(id, index).start <= address
  require index + 1 == count or address < holes.nodes.item(id, index + 1).start

  claim if holes.nodes.header(id).is_leaf {
    holes.covers(Position { node: id, index }, address)
  } else {
    count > 0 and holes.is_on_way_to(holes.nodes.item(id, max(index, 0)).child, address)
  }

  prove is_summed_up(holes.nodes, id)
  if index + 1 < count { start_is_bound(holes, id, index + 1) }
  if count > 0 { entry_fills_piece(holes, id, max(index, 0)) }
}

proof fn position_is_hole(holes: Holes, at: Position) {
  spec item = holes.nodes.item(at.node, at.index)

  require holes.is_valid(), holes.has_hole(at)

  claim is_hole(holes.flags, item.start, item.size, holes.bound(at.node, at.index + 1))
}

proof fn drops_lowest_bit(mask: u32) {
  require mask != 0
  claim has_bit32(mask, mask.trailing_zeros())
  claim every index in 0..32 {
    has_bit32(mask & (mask - 1), index)
      == (has_bit32(mask, index) and index != mask.trailing_zeros())
  } by bits
}

proof fn drops_highest_bit(mask: u32) {
  spec top = mask.bit_width() - 1

  claim mask == 0 or has_bit32(mask, top)
  claim every index in 0..32 { index <= top or not has_bit32(mask, index) } by bits
  claim every index in 0..32 {
    mask == 0
      or has_bit32(mask ^ (u32(1) << top), index) == (has_bit32(mask, index) and index != top)
  } by bits
}
