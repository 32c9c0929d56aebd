// Why each change to the tree of holes leaves it ordered, and with at most one stale node.
part of holes

spec fn marked(flags: [Bool], start: Int, size: Int, is_free: Bool) -> [Bool] {
  opaque

  claim every byte: Int {
    is_set(result, byte)
      == if start <= byte < start + size {
        is_free and 0 <= byte < most_bytes
      } else {
        is_set(flags, byte)
      }
  }

  range_list(0, most_bytes)
    .map(byte => if start <= byte < start + size { is_free } else { is_set(flags, byte) })
}

spec fn replaced(flags: [Bool], was: Item, hole: Entry) -> [Bool] {
  marked(marked(flags, was.start, was.size, false), hole.start, hole.size, true)
}

spec fn with_extent(extents: [Extent], id: Int, extent: Extent) -> [Extent] {
  opaque

  claim every other: Int {
    extent_in(result, other) == if other == id >= 0 { extent } else { extent_in(extents, other) }
  }

  range_list(0, max(extents.size, id + 1))
    .map(other => if other == id { extent } else { extent_in(extents, other) })
}

// When the start of a hole moves, so do the ends of the extents that were there.
spec fn rekeyed(extents: [Extent], from: Int, to: Int) -> [Extent] {
  opaque

  claim every id: Int {
    not 0 <= id < 1 << 32 or extent_in(result, id) == moved_extent(extent_in(extents, id), from, to)
  }

  range_list(0, 1 << 32).map(id => moved_extent(extent_in(extents, id), from, to))
}

spec fn moved_extent(extent: Extent, from: Int, to: Int) -> Extent {
  Extent {
    ..extent,
    low: if extent.low == from { to } else { extent.low },
    high: moved(extent.high, from, to),
  }
}

spec fn moved(limit: Int, from: Int, to: Int) -> Int {
  if limit == from and from != beyond { to } else { limit }
}

spec fn Holes.halved_extents(self, id: Int, upper: Int) -> [Extent] {
  middle = @bound(id, half)
  with_extent(with_extent(@extents, id, Extent { ..@extent(id), high: middle }), upper, Extent {
    ..@extent(id),
    low: middle,
  })
}

// Whether a hole overlaps an old one, if there is one, and touches no other.
spec fn Holes.may_replace(self, was: Item, hole: Entry) -> Bool {
  0 <= hole.start < hole.start + hole.size <= most_bytes
    and (was.size == 0
      or (hole.start < was.start + was.size and was.start < hole.start + hole.size))
    and every byte in hole.start - 1..hole.start + hole.size + 1 {
      not @is_free(byte) or was.start <= byte < was.start + was.size
    }
}

// Whether only the starts and sizes of the entries above a level have changed.
spec fn Holes.has_same_shape(self, before: Holes, level: Int) -> Bool {
  @root == before.root
    and @flags == before.flags
    and @extents == before.extents
    and (every id: Int { @nodes.header(id) == before.nodes.header(id) })
    and every id: Int, index: Int {
      @nodes.item(id, index).child == before.nodes.item(id, index).child
        and ((@extent(id).level > level and not @nodes.header(id).is_leaf)
          or @nodes.item(id, index) == before.nodes.item(id, index))
    }
}

// Whether the nodes up to a level are as they were, apart from their parents.
spec fn Holes.keeps_levels(self, before: Holes, level: Int) -> Bool {
  @flags == before.flags
    and @extent(@root).low == before.extent(before.root).low
    and (every id: Int {
      if before.nodes.header(id).is_live and before.extent(id).level <= level {
        @extent(id) == before.extent(id)
          and @nodes.header(id) == Header {
            ..before.nodes.header(id),
            parent: @nodes.header(id).parent,
            index: @nodes.header(id).index,
          }
      }
    })
    and every id: Int, index: Int {
      if before.nodes.header(id).is_live and before.extent(id).level <= level {
        @nodes.item(id, index) == before.nodes.item(id, index)
      }
    }
}

spec fn Holes.has_halved(self, before: Holes, id: Int, upper: Int) -> Bool {
  was = before.nodes.header(id)
  @keeps_levels(before, before.extent(id).level - 1)
    and @nodes.header(id).count == @nodes.header(upper).count == half
    and @nodes.header(id).is_leaf == was.is_leaf
    and @nodes.header(upper).is_leaf == was.is_leaf
    and (every child: Int {
      before.nodes.header(child).parent != id
        or @nodes.header(child).parent == id
        or @nodes.header(child).parent == upper
    })
    and if was.is_leaf {
      @extent(id).low == before.extent(id).low
        and @extent(id).high == before.nodes.item(id, half).start
        and @extent(upper).high == before.extent(id).high
        and (every index in 0..half { @nodes.item(id, index) == before.nodes.item(id, index) })
        and every index in 0..half {
          @nodes.item(upper, index) == before.nodes.item(id, half + index)
        }
    }
}

// Whether each hole is where it was, unless it was at a position or after it in the same leaf.
spec fn Holes.keeps_holes_but(self, before: Holes, at: Position) -> Bool {
  every id: Int, index: Int {
    if before.is_leaf(id)
        and 0 <= index < before.nodes.header(id).count
        and (id != at.node or index < at.index) {
      @is_leaf(id)
        and index < @nodes.header(id).count
        and @nodes.item(id, index) == before.nodes.item(id, index)
    }
  }
}

// Whether the flags only differ around the hole at `touched`, and one start has moved past no
// other.
spec fn moves_one_start(before: [Bool], after: [Bool], touched: Int, from: Int, to: Int) -> Bool {
  is_start(before, from)
    and is_start(after, to)
    and (every start: Int {
      if start != from and is_start(before, start) {
        is_start(after, start) and if start < from { start <= to } else { to <= start }
      }
    })
    and keeps_other_holes(before, after, touched, from, to)
}

spec fn keeps_other_holes(before: [Bool], after: [Bool], touched: Int, from: Int, to: Int) -> Bool {
  opaque
  every start: Int, size: Int, limit: Int {
    if start != touched and is_whole_hole(before, start, size, limit) {
      is_whole_hole(after, start, size, moved(limit, from, to))
    }
  }
}

spec fn is_whole_hole(flags: [Bool], start: Int, size: Int, limit: Int) -> Bool {
  opaque
  is_hole(flags, start, size, limit)
}

// Whether only one leaf's entries have changed.
spec fn Holes.has_edited(self, before: Holes, leaf: Int) -> Bool {
  @root == before.root
    and before.is_leaf(leaf)
    and @nodes.header(leaf)
      == Header { ..before.nodes.header(leaf), count: @nodes.header(leaf).count }
    and (every id: Int { id == leaf or @nodes.header(id) == before.nodes.header(id) })
    and every id: Int, index: Int {
      id == leaf or @nodes.item(id, index) == before.nodes.item(id, index)
    }
}

spec fn Holes.has_moved_start(
  self,
  before: Holes,
  leaf: Int,
  touched: Int,
  from: Int,
  to: Int,
) -> Bool {
  extent = before.extent(leaf)
  @has_edited(before, leaf)
    and moves_one_start(before.flags, @flags, touched, from, to)
    and (every id: Int {
      not 0 <= id < 1 << 32 or @extent(id) == moved_extent(before.extent(id), from, to)
    })
    and (touched == -1 or extent.low <= touched < extent.high)
    and (leaf == @root or extent.low <= from < extent.high)
}

proof fn other_node_stays_cut_up(
  before: Holes,
  after: Holes,
  leaf: Int,
  touched: Int,
  from: Int,
  to: Int,
  id: Int,
) {
  spec count = before.nodes.header(id).count

  require before.is_ordered(), after.has_moved_start(before, leaf, touched, from, to)
  require id != leaf, before.nodes.header(id).is_live

  claim after.is_cut_up(id)

  node_is_in_tree(before, id)
  node_is_in_tree(before, leaf)
  bounds_rise(before, id)
  prove from != beyond and before.are_apart(id, leaf)
  prove every index in 0..count + 1 {
    after.bound(id, index) == moved(before.bound(id, index), from, to)
      and is_start(before.flags, before.bound(id, index))
  } by {
    if index < count {
      entry_fills_piece(before, id, index)
      if not before.nodes.header(id).is_leaf {
        node_is_in_tree(before, before.nodes.item(id, index).child)
      }
    }
  }

  prove every index in 0..count { after.fills_piece(id, index) } by {
    entry_fills_piece(before, id, index)
    prove after.bound(id, index + 1) == moved(before.bound(id, index + 1), from, to)
    if before.nodes.header(id).is_leaf { hole_stays(before, after, touched, from, to, id, index) }
  }
}

proof fn hole_stays(
  before: Holes,
  after: Holes,
  touched: Int,
  from: Int,
  to: Int,
  id: Int,
  index: Int,
) {
  spec item = before.nodes.item(id, index)
  spec limit = before.bound(id, index + 1)

  require before.is_ordered(), keeps_other_holes(before.flags, after.flags, touched, from, to)
  require before.is_leaf(id), 0 <= index < before.nodes.header(id).count, item.start != touched

  claim is_hole(after.flags, item.start, item.size, moved(limit, from, to))
}

// What's left to show after a leaf has changed is that the leaf itself is cut up.
proof fn editing_keeps_order(
  before: Holes,
  after: Holes,
  leaf: Int,
  touched: Int,
  from: Int,
  to: Int,
) {
  require before.is_valid(),
    after.has_moved_start(before, leaf, touched, from, to),
    after.is_cut_up(leaf)
  require every byte: Int {
    not after.is_free(byte) or byte >= after.extent(after.root).low
  }

  claim after.is_ordered(), after.is_fresh(leaf)

  root_has_everything(before)
  node_is_in_tree(before, leaf)
  prove every id: Int {
    not after.nodes.header(id).is_live or (after.is_in_tree(id) and after.is_cut_up(id))
  } by {
    if before.nodes.header(id).is_live {
      node_is_in_tree(before, id)
      if id != leaf {
        other_node_stays_cut_up(before, after, leaf, touched, from, to, id)
      }
    }
  }

  prove every a: Int, b: Int { after.are_apart(a, b) } by {
    if before.is_leaf(a) and before.is_leaf(b) {
      node_is_in_tree(before, a)
      node_is_in_tree(before, b)
      prove before.are_apart(a, b)
    }
  }

  prove every id: Int {
    id == leaf or not after.nodes.header(id).is_live or is_summed_up(after.nodes, id)
  } by {
    if before.nodes.header(id).is_live {
      parent_is_above(before, id)
      prove is_summed_up(before.nodes, id)
    }
  }
}

// A leaf is cut up if each entry is a hole, and the next hole is the next entry.
proof fn leaf_is_cut_up(holes: Holes, leaf: Int) {
  spec count = holes.nodes.header(leaf).count

  require holes.is_leaf(leaf), holes.extent(leaf).low == holes.bound(leaf, 0)
  require every index in 0..count { holes.fills_piece(leaf, index) }

  claim holes.is_cut_up(leaf)

  prove every i: Int, j: Int {
    not 0 <= i <= j <= count or holes.bound(leaf, i) <= holes.bound(leaf, j)
  } by {
    if 0 <= i <= j <= count { holes_rise(holes, leaf, i, j) }
  }
}

proof fn holes_rise(holes: Holes, leaf: Int, low: Int, high: Int) {
  require holes.is_leaf(leaf), 0 <= low <= high <= holes.nodes.header(leaf).count
  require every index in 0..holes.nodes.header(leaf).count { holes.fills_piece(leaf, index) }
  decreases high
  claim holes.bound(leaf, low) + (high - low) <= holes.bound(leaf, high)

  if low < high { holes_rise(holes, leaf, low, high - 1) }
}

proof fn starts_differ(holes: Holes, leaf: Int, i: Int, j: Int) {
  require holes.is_ordered(), holes.is_leaf(leaf), 0 <= i < j <= holes.nodes.header(leaf).count
  claim holes.bound(leaf, i) < holes.bound(leaf, j)

  holes_rise(holes, leaf, i, j)
}

proof fn replacing_moves_one_start(holes: Holes, was: Item, limit: Int, hole: Entry) {
  spec after = replaced(holes.flags, was, hole)

  require is_hole(holes.flags, was.start, was.size, limit), holes.may_replace(was, hole)

  claim moves_one_start(holes.flags, after, was.start, was.start, hole.start),
    is_hole(after, hole.start, hole.size, limit)
}

proof fn replacing_keeps_order(before: Holes, after: Holes, at: Position, hole: Entry) {
  spec was = before.nodes.item(at.node, at.index)
  spec count = before.nodes.header(at.node).count

  require before.is_valid(), before.has_hole(at), before.may_replace(was, hole)
  require after.has_edited(before, at.node), after.nodes.header(at.node).count == count
  require every index: Int {
    after.nodes.item(at.node, index)
      == if index == at.index {
        Item { ..was, start: hole.start, size: hole.size }
      } else {
        before.nodes.item(at.node, index)
      }
  }

  require after.flags == replaced(before.flags, was, hole),
    after.extents == rekeyed(before.extents, was.start, hole.start)

  claim after.is_ordered(), after.is_fresh(at.node)

  root_has_everything(before)
  node_is_in_tree(before, at.node)
  entry_fills_piece(before, at.node, at.index)
  replacing_moves_one_start(before, was, before.bound(at.node, at.index + 1), hole)
  prove every index in 0..count + 1 {
    after.bound(at.node, index) == moved(before.bound(at.node, index), was.start, hole.start)
      and (index == at.index or before.bound(at.node, index) != was.start)
  } by {
    if index != at.index {
      starts_differ(before, at.node, min(index, at.index), max(index, at.index))
    }
  }

  prove every index in 0..count { after.fills_piece(at.node, index) } by {
    entry_fills_piece(before, at.node, index)
  }

  leaf_is_cut_up(after, at.node)
  editing_keeps_order(before, after, at.node, was.start, was.start, hole.start)
}

proof fn removing_moves_one_start(flags: [Bool], was: Item, limit: Int) {
  spec after = marked(flags, was.start, was.size, false)

  require is_hole(flags, was.start, was.size, limit)

  claim moves_one_start(flags, after, was.start, was.start, limit)
}

proof fn removing_keeps_order(before: Holes, after: Holes, at: Position) {
  spec was = before.nodes.item(at.node, at.index)
  spec limit = before.bound(at.node, at.index + 1)
  spec count = after.nodes.header(at.node).count

  require before.is_valid(), before.has_hole(at), after.root == before.root
  require after.nodes.has_removed(before.nodes, at.node, at.index)
  require after.flags == marked(before.flags, was.start, was.size, false),
    after.extents == rekeyed(before.extents, was.start, limit)

  claim after.is_ordered(),
    after.is_fresh(at.node),
    after.keeps_holes_but(before, at),
    after.is_leaf(at.node)

  node_is_in_tree(before, at.node)
  entry_fills_piece(before, at.node, at.index)
  removing_moves_one_start(before.flags, was, limit)
  prove after.has_edited(before, at.node) and count == before.nodes.header(at.node).count - 1
  prove every index in 0..count + 2 {
    index == at.index or before.bound(at.node, index) != was.start
  } by {
    if index != at.index {
      starts_differ(before, at.node, min(index, at.index), max(index, at.index))
    }
  }

  prove every index in 0..count + 1 {
    after.bound(at.node, index) == before.bound(at.node, index + Int(index >= at.index))
  }

  prove every index in 0..count { after.fills_piece(at.node, index) } by {
    source = index + Int(index >= at.index)
    entry_fills_piece(before, at.node, source)
  }

  leaf_is_cut_up(after, at.node)
  editing_keeps_order(before, after, at.node, was.start, was.start, limit)
}

// The new hole is after `previous`, or is the first if that has no size. The next is at `limit`.
proof fn inserting_moves_one_start(holes: Holes, previous: Item, limit: Int, hole: Entry) {
  spec after = marked(holes.flags, hole.start, hole.size, true)

  require holes.may_replace(Item {}, hole), hole.start < limit, is_start(holes.flags, limit)
  require if previous.size > 0 {
    previous.start <= hole.start and is_hole(holes.flags, previous.start, previous.size, limit)
  } else {
    every byte: Int { byte >= limit or not holes.is_free(byte) }
  }

  claim is_hole(after, hole.start, hole.size, limit)
  claim if previous.size > 0 {
    moves_one_start(holes.flags, after, previous.start, previous.start, previous.start)
      and is_hole(after, previous.start, previous.size, hole.start)
  } else {
    moves_one_start(holes.flags, after, -1, limit, hole.start)
  }
}

proof fn inserting_keeps_order(before: Holes, after: Holes, leaf: u32, at: Int, hole: Entry) {
  spec previous = before.nodes.item(leaf, at - 1)
  spec limit = before.bound(leaf, at)
  spec count = after.nodes.header(leaf).count

  require 0 <= at < fanout,
    before.is_valid(),
    before.covers(Position { node: leaf, index: at - 1 }, hole.start)
  require before.may_replace(Item {}, hole), after.root == before.root
  require after.nodes.has_inserted(before.nodes, leaf, at, Item {
    start: hole.start,
    size: hole.size,
  })

  require after.flags == marked(before.flags, hole.start, hole.size, true)
  require after.extents
    == if at == 0 {
      rekeyed(before.extents, before.extent(leaf).low, hole.start)
    } else {
      before.extents
    }

  claim after.is_ordered(), after.is_fresh(leaf), count > 0

  (touched, from, to) = if at == 0 {
    (-1, limit, Int(hole.start))
  } else {
    (previous.start, previous.start, previous.start)
  }

  node_is_in_tree(before, leaf)
  prove is_summed_up(before.nodes, leaf)
  if count > 1 { entry_fills_piece(before, leaf, max(at - 1, 0)) }
  inserting_moves_one_start(before, previous, limit, hole)
  prove after.has_edited(before, leaf) and count == before.nodes.header(leaf).count + 1
  prove after.has_moved_start(before, leaf, touched, from, to)
  prove after.extent(leaf).high == before.extent(leaf).high
  prove every index in 0..count + 1 {
    after.bound(leaf, index)
      == if index == at { hole.start } else { before.bound(leaf, index - Int(index > at)) }
  }

  prove every index in 0..count { after.fills_piece(leaf, index) } by {
    if index != at and index != at - 1 {
      source = index - Int(index > at)
      entry_fills_piece(before, leaf, source)
    }
  }

  leaf_is_cut_up(after, leaf)
  editing_keeps_order(before, after, leaf, touched, from, to)
}

proof fn halves_cover(before: Holes, after: Holes, at: Position, upper: u32, address: Int) {
  require before.covers(at, address),
    before.nodes.header(at.node).count == fanout,
    after.has_halved(before, at.node, upper)
  claim after.covers(
    if at.index >= half { Position { node: upper, index: at.index - half } } else { at },
    address,
  )
}

// A node stays cut up if it has the same holes, or children with the same extents.
proof fn same_node_stays_cut_up(before: Holes, after: Holes, id: Int) {
  spec node = before.nodes.header(id)

  require before.is_ordered(),
    node.is_live,
    after.flags == before.flags,
    after.extent(id) == before.extent(id)
  require after.nodes.header(id).count == node.count, after.nodes.header(id).is_leaf == node.is_leaf
  require every index in 0..node.count {
    item = before.nodes.item(id, index)
    if node.is_leaf {
      after.nodes.item(id, index) == item
    } else {
      after.nodes.item(id, index).child == item.child
        and after.extent(item.child) == before.extent(item.child)
    }
  }

  claim after.is_cut_up(id)

  node_is_in_tree(before, id)
  prove every index in 0..node.count + 1 { after.bound(id, index) == before.bound(id, index) }
}

proof fn summing_up_keeps_order(before: Holes, after: Holes, id: Int, summary: Entry) {
  spec node = before.nodes.header(id)

  require before.is_ordered(),
    before.is_fresh(id),
    node.parent != -1,
    sums_up(before.nodes, id, summary.start, summary.size)
  require after.root == before.root, after.flags == before.flags, after.extents == before.extents
  require has_set(after.nodes, before.nodes, node.parent, node.index, summary)

  claim after.is_ordered(), after.is_fresh(node.parent)

  parent_is_above(before, id)
  prove every other: Int {
    not after.nodes.header(other).is_live or (after.is_in_tree(other) and after.is_cut_up(other))
  } by {
    if before.nodes.header(other).is_live { same_node_stays_cut_up(before, after, other) }
  }

  prove every a: Int, b: Int { after.are_apart(a, b) } by { prove before.are_apart(a, b) }
  prove every other: Int {
    other == node.parent
      or not after.nodes.header(other).is_live
      or is_summed_up(after.nodes, other)
  } by {
    if before.nodes.header(other).is_live and other != id {
      prove is_summed_up(before.nodes, other)
    }
  }
}

spec fn has_set(after: Nodes, before: Nodes, node: Int, at: Int, entry: Entry) -> Bool {
  (every id: Int { after.header(id) == before.header(id) }) and every id: Int, index: Int {
    was = before.item(id, index)
    after.item(id, index)
      == if id == node and index == at {
        Item { ..was, start: entry.start, size: entry.size }
      } else {
        was
      }
  }
}

proof fn nothing_is_stale(holes: Holes, id: Int) {
  spec node = holes.nodes.header(id)
  spec above = holes.nodes.item(node.parent, node.index)

  require holes.is_fresh(id),
    node.count > 0,
    node.parent == -1 or sums_up(holes.nodes, id, above.start, above.size)

  claim holes.is_fresh(-1)
}

proof fn root_is_above(holes: Holes, id: Int) {
  require holes.is_ordered(), holes.nodes.header(id).is_live, id != holes.root
  decreases holes.extent(holes.root).level - holes.extent(id).level
  claim holes.nodes.header(holes.root).count > 0

  parent_is_above(holes, id)
  if holes.nodes.header(id).parent != holes.root {
    root_is_above(holes, holes.nodes.header(id).parent)
  }
}

proof fn empty_root_is_alone(holes: Holes, id: Int) {
  require holes.is_ordered(),
    holes.nodes.header(id).is_live,
    holes.nodes.header(id).count == 0,
    holes.nodes.header(id).parent == -1
  claim every byte: Int { not holes.is_free(byte) }
  claim every other: Int { other == id or not holes.nodes.header(other).is_live } by {
    if other != id and holes.nodes.header(other).is_live { root_is_above(holes, other) }
  }
}

proof fn empty_tree_is_valid(holes: Holes) {
  require every byte: Int { not holes.is_free(byte) }, holes.extent(holes.root) == Extent {}
  require every id: Int {
    holes.nodes.header(id) == Header { is_live: id == holes.root }
  }

  claim holes.is_valid()
}

// An empty node's piece of its parent is empty, so taking it out moves no other bound.
proof fn dropping_keeps_order(before: Holes, detached: Nodes, after: Holes, id: Int) {
  spec parent = before.nodes.header(id).parent
  spec at = before.nodes.header(id).index
  spec count = after.nodes.header(parent).count

  require before.is_ordered(), before.is_fresh(id), parent != -1, before.nodes.header(id).count == 0
  require after.root == before.root, after.flags == before.flags, after.extents == before.extents
  require detached.has_removed(before.nodes, parent, at)
  require every other: Int {
    after.nodes.header(other) == if other == id { Header {} } else { detached.header(other) }
  }

  require every other: Int, index: Int {
    after.nodes.item(other, index) == detached.item(other, index)
  }

  claim after.is_ordered(), after.is_fresh(parent), after.nodes.header(parent).is_live

  parent_is_above(before, id)
  node_is_in_tree(before, parent)
  entry_fills_piece(before, parent, at)
  prove count == before.nodes.header(parent).count - 1
    and before.bound(parent, at) == before.bound(parent, at + 1)
  prove every index in 0..count + 1 {
    after.bound(parent, index) == before.bound(parent, index + Int(index >= at))
  }

  prove every index in 0..count { after.fills_piece(parent, index) } by {
    source = index + Int(index >= at)
    entry_fills_piece(before, parent, source)

    // The dropped node's piece was empty, so every other piece ends where it did.
    prove after.bound(parent, index + 1) == before.bound(parent, source + 1)
  }

  // The parent is the only node whose entries changed.
  prove after.is_cut_up(parent)
  prove every other: Int {
    not after.nodes.header(other).is_live or (after.is_in_tree(other) and after.is_cut_up(other))
  } by {
    if after.nodes.header(other).is_live {
      // Each of the others keeps its place under its own parent.
      node_is_in_tree(before, other)
      if other != parent { same_node_stays_cut_up(before, after, other) }
    }
  }

  prove every a: Int, b: Int { after.are_apart(a, b) } by { prove before.are_apart(a, b) }
  prove every other: Int {
    other == parent or not after.nodes.header(other).is_live or is_summed_up(after.nodes, other)
  } by {
    if after.nodes.header(other).is_live {
      parent_is_above(before, other)
      prove is_summed_up(before.nodes, other)
    }
  }
}

proof fn new_root_keeps_order(before: Holes, added: Nodes, after: Holes, summary: Entry) {
  spec below = before.extent(before.root)

  require before.is_valid(),
    not before.nodes.header(after.root).is_live,
    after.flags == before.flags
  require every id: Int {
    added.header(id)
      == if id == after.root {
        Header { is_live: true, is_leaf: false }
      } else {
        before.nodes.header(id)
      }
  }

  require every id: Int, index: Int { added.item(id, index) == before.nodes.item(id, index) }
  require sums_up(added, before.root, summary.start, summary.size)
  require after.nodes.has_inserted(added, after.root, 0, Item {
    start: summary.start,
    size: summary.size,
    child: before.root,
  })

  require after.extents
    == with_extent(before.extents, after.root, Extent { ..below, level: below.level + 1 })

  claim after.is_valid(), after.keeps_levels(before, below.level)

  node_is_in_tree(before, before.root)
  prove after.is_cut_up(after.root)
  prove every id: Int {
    not after.nodes.header(id).is_live
      or (after.is_in_tree(id) and after.is_cut_up(id) and is_summed_up(after.nodes, id))
  } by {
    if before.nodes.header(id).is_live {
      parent_is_above(before, id)
      same_node_stays_cut_up(before, after, id)
    }
  }

  prove every a: Int, b: Int { after.are_apart(a, b) } by { prove before.are_apart(a, b) }
}

// The whole of a split, in terms of the nodes as they were.
spec fn Holes.has_split(
  self,
  before: Holes,
  id: Int,
  upper: Int,
  lower_entry: Entry,
  upper_entry: Entry,
) -> Bool {
  was = before.nodes.header(id)
  @root == before.root
    and @flags == before.flags
    and @extents == before.halved_extents(id, upper)
    and was.count == fanout
    and was.parent != -1
    and upper >= 0
    and not before.nodes.header(upper).is_live
    and @nodes.header(upper) == Header { ..was, count: half, index: was.index + 1 }
    and (every other: Int {
      node = before.nodes.header(other)
      is_moved = node.parent == id and node.index >= half
      other == upper
        or @nodes.header(other) == Header {
          ..node,
          count: if other == id { half } else { node.count + Int(other == was.parent) },
          parent: if is_moved { upper } else { node.parent },
          index: if is_moved {
            node.index - half
          } else {
            node.index + Int(node.parent == was.parent and node.index > was.index)
          },
        }
    })
    and (every other: Int, index: Int {
      other == id
        or other == upper
        or other == was.parent
        or @nodes.item(other, index) == before.nodes.item(other, index)
    })
    and (every index in 0..half { @nodes.item(id, index) == before.nodes.item(id, index) })
    and (every index in 0..half {
      @nodes.item(upper, index) == before.nodes.item(id, half + index)
    })
    and @nodes.item(was.parent, was.index)
      == Item { start: lower_entry.start, size: lower_entry.size, child: id }
    and @nodes.item(was.parent, was.index + 1)
      == Item { start: upper_entry.start, size: upper_entry.size, child: upper }
    and every index: Int {
      was.index <= index <= was.index + 1
        or @nodes.item(was.parent, index)
          == before.nodes.item(was.parent, index - Int(index > was.index))
    }
}

proof fn half_is_cut_up(
  before: Holes,
  after: Holes,
  id: Int,
  upper: Int,
  lower_entry: Entry,
  upper_entry: Entry,
  node: Int,
  first: Int,
) {
  require before.is_ordered(), after.has_split(before, id, upper, lower_entry, upper_entry)
  require (node == id and first == 0) or (node == upper and first == half)
  claim after.is_cut_up(node), after.is_in_tree(node)

  node_is_in_tree(before, id)
  parent_is_above(before, id)
  root_has_everything(before)
  bounds_rise(before, id)
  entry_fills_piece(before, id, half)
  if not before.nodes.header(id).is_leaf {
    node_is_in_tree(before, before.nodes.item(id, half).child)
  }

  prove after.nodes.header(node).count == half
    and after.nodes.header(node).is_leaf == before.nodes.header(id).is_leaf
  prove every index in 0..half + 1 { after.bound(node, index) == before.bound(id, first + index) }

  prove every index in 0..half { after.fills_piece(node, index) } by {
    entry_fills_piece(before, id, first + index)
    prove after.bound(node, index + 1) == before.bound(id, first + index + 1)
  }
}

proof fn parent_of_halves_is_cut_up(
  before: Holes,
  after: Holes,
  id: Int,
  upper: Int,
  lower_entry: Entry,
  upper_entry: Entry,
) {
  spec parent = before.nodes.header(id).parent
  spec at = before.nodes.header(id).index
  spec count = after.nodes.header(parent).count

  require before.is_ordered(), after.has_split(before, id, upper, lower_entry, upper_entry)

  claim after.is_cut_up(parent)

  parent_is_above(before, id)
  node_is_in_tree(before, parent)
  bounds_rise(before, parent)
  entry_fills_piece(before, parent, at)
  entry_fills_piece(before, id, half)
  prove count == before.nodes.header(parent).count + 1 and not after.nodes.header(parent).is_leaf
  prove every index in 0..count + 1 {
    after.bound(parent, index)
      == if index == at + 1 {
        before.bound(id, half)
      } else {
        before.bound(parent, index - Int(index > at))
      }
  } by {
    if index < count { entry_fills_piece(before, parent, index - Int(index > at)) }
  }

  prove every index in 0..count { after.fills_piece(parent, index) } by {
    source = index - Int(index > at)
    entry_fills_piece(before, parent, source)
    prove after.bound(parent, index + 1)
      == if index == at { before.bound(id, half) } else { before.bound(parent, source + 1) }
  }
}

proof fn halves_are_ordered(
  before: Holes,
  after: Holes,
  id: Int,
  upper: Int,
  lower_entry: Entry,
  upper_entry: Entry,
) {
  require before.is_ordered(), after.has_split(before, id, upper, lower_entry, upper_entry)
  claim after.is_ordered()

  root_has_everything(before)
  parent_is_above(before, id)
  entry_fills_piece(before, id, half)
  half_is_cut_up(before, after, id, upper, lower_entry, upper_entry, id, 0)
  half_is_cut_up(before, after, id, upper, lower_entry, upper_entry, upper, half)
  parent_of_halves_is_cut_up(before, after, id, upper, lower_entry, upper_entry)
  prove every other: Int {
    not after.nodes.header(other).is_live or (after.is_in_tree(other) and after.is_cut_up(other))
  } by {
    if before.nodes.header(other).is_live and other != id {
      node_is_in_tree(before, other)
      if other != before.nodes.header(id).parent { same_node_stays_cut_up(before, after, other) }
    }
  }

  prove every a: Int, b: Int { after.are_apart(a, b) } by {
    prove before.are_apart(a, b) and before.are_apart(a, id) and before.are_apart(id, b)
  }
}

proof fn halves_are_fresh(
  before: Holes,
  after: Holes,
  id: Int,
  upper: Int,
  lower_entry: Entry,
  upper_entry: Entry,
) {
  spec parent = before.nodes.header(id).parent

  require before.is_valid(), after.has_split(before, id, upper, lower_entry, upper_entry)
  require sums_up(after.nodes, id, lower_entry.start, lower_entry.size),
    sums_up(after.nodes, upper, upper_entry.start, upper_entry.size)

  claim after.is_fresh(parent)

  parent_is_above(before, id)
  prove is_summed_up(after.nodes, id) and is_summed_up(after.nodes, upper)
  prove every other: Int {
    other == parent or not after.nodes.header(other).is_live or is_summed_up(after.nodes, other)
  } by {
    if before.nodes.header(other).is_live and other != id and other != parent {
      was = before.nodes.header(other)
      now = after.nodes.header(other)
      parent_is_above(before, other)
      prove is_summed_up(before.nodes, other)
      prove was.parent == -1
        or after.nodes.item(now.parent, now.index) == before.nodes.item(was.parent, was.index)
    }
  }
}

proof fn splitting_keeps_order(
  before: Holes,
  halved: Nodes,
  noted: Nodes,
  after: Holes,
  id: Int,
  upper: Int,
  lower_entry: Entry,
  upper_entry: Entry,
) {
  spec node = before.nodes.header(id)

  require before.is_valid(),
    node.count == fanout,
    node.parent != -1,
    halved.has_split(before.nodes, id, upper)
  require has_set(noted, halved, node.parent, node.index, lower_entry)
  require after.nodes.has_inserted(noted, node.parent, node.index + 1, Item {
    start: upper_entry.start,
    size: upper_entry.size,
    child: upper,
  })

  require sums_up(halved, id, lower_entry.start, lower_entry.size),
    sums_up(halved, upper, upper_entry.start, upper_entry.size)
  require after.root == before.root,
    after.flags == before.flags,
    after.extents == before.halved_extents(id, upper)

  claim after.is_ordered(), after.is_fresh(node.parent), after.has_halved(before, id, upper)
  claim after.nodes.header(node.parent).count > 0,
    after.extent(node.parent).level > before.extent(id).level

  root_has_everything(before)
  parent_is_above(before, id)
  halves_are_ordered(before, after, id, upper, lower_entry, upper_entry)
  halves_are_fresh(before, after, id, upper, lower_entry, upper_entry)
}
