// The nodes of the tree of holes: how they're stored, and which is whose child. What their entries
// mean is left to holes.stet.
import ./proofs/terms { are_distinct }
import ./rows { Rows }

// A node's starts then fill one cache line, and are compared all at once. So are its sizes.
pub const fanout = 16
pub const half = fanout / 2

pub data Entry { start: Int, size: Int }

pub fn Entry.end(self) -> Int { @start + @size }

// Where an entry is. It's only good until its node next changes.
pub data Position { node: u32, index: Int }

// Only an inner node has a row of children.
type Node { count: u8 = 0, parent: u32? = none, children_row: u32? = none }

// Each node has two rows of `entries`: the starts, and then the sizes less 1, since a hole can be a
// byte longer than the last address. An unused entry is all zeros.
pub type Nodes {
  list: List<Node> = [],
  entries: Rows<fanout> = Rows.new(),
  children: Rows<fanout> = Rows.new(),
  spare_leaves: List<u32> = [],
  spare_inner_nodes: List<u32> = [],
  // Each node's index in its parent, which is 0 if it has none and -1 if it's spare.
  indexes: ProofOnly<List<Int>> = proof_only([]),
}
  claim @entries.count() == 2 * @list.size, @indexes.size == @list.size <= 1 << 32
  claim every node in @list {
    node.count <= fanout and (node.children_row else -1) < @children.count()
  }
  claim every j, node in @list {
    node.children_row is none or every i in 0..j { @list[i].children_row != node.children_row }
  }
  claim @are_spare(@spare_leaves, true), @are_spare(@spare_inner_nodes, false)
  // A node and its parent agree.
  claim every id: Int {
    node = @header(id)
    parent = @header(node.parent)
    node.parent == -1
      or (not parent.is_leaf
        and 0 <= node.index < parent.count
        and @item(node.parent, node.index).child == id)
  }
  claim every id: Int, index: Int {
    child = @header(@item(id, index).child)
    @header(id).is_leaf
      or not 0 <= index < @header(id).count
      or (child.is_live and child.parent == id and child.index == index)
  }

// What's known of a node. One that isn't in use has the defaults, and -1 means no parent.
pub spec data Header {
  is_live: Bool = false,
  is_leaf: Bool = true,
  count: Int = 0,
  parent: Int = -1,
  index: Int = 0,
}

// An entry, and in an inner node its child. One that isn't in use has the defaults.
pub spec data Item { start: Int = 0, size: Int = 0, child: Int = -1 }

pub spec fn Nodes.header(self, id: Int) -> Header {
  opaque

  claim 0 <= result.count <= fanout, -1 <= result.parent < 1 << 32
  claim if result.is_live { 0 <= id < 1 << 32 } else { result == Header {} }

  node = @list.get(id) else return Header {}
  index = @indexes.get(id) else -1
  if index < 0 or id >= 1 << 32 { return Header {} }
  Header {
    is_live: true,
    is_leaf: node.children_row is none,
    count: min(node.count, fanout),
    parent: node.parent.map(parent => Int(parent)) else -1,
    index,
  }
}

pub spec fn Nodes.item(self, id: Int, index: Int) -> Item {
  opaque

  claim 0 <= result.start < 1 << 56, 0 <= result.size <= 1 << 56, -1 <= result.child < 1 << 56
  claim if 0 <= index < @header(id).count { result.size > 0 } else { result == Item {} }

  if not 0 <= index < @header(id).count { return Item {} }
  Item {
    start: @entries.at(2 * id, index),
    size: @entries.at(2 * id + 1, index) + 1,
    child: if @list.get(id)?.children_row is some(row) { @children.at(row, index) } else { -1 },
  }
}

// The links between nodes, for a proof to use where it needs them.
pub proof fn is_in_parent(nodes: Nodes, id: Int) {
  spec node = nodes.header(id)

  require node.parent != -1

  claim not nodes.header(node.parent).is_leaf, 0 <= node.index < nodes.header(node.parent).count
  claim nodes.item(node.parent, node.index).child == id
}

pub fn Nodes.new() -> Nodes {
  claim every id: Int { not result.header(id).is_live }

  Nodes {}
}

// Counts the nodes, including the spare ones.
pub fn Nodes.total(self) -> Size { @list.size }

pub inline fn Nodes.count(self, id: u32) -> Int {
  claim if @header(id).is_live { result == @header(id).count }

  @list[id].count
}

pub inline fn Nodes.is_leaf(self, id: u32) -> Bool {
  claim if @header(id).is_live { result == @header(id).is_leaf }

  @list[id].children_row is none
}

pub inline fn Nodes.entry(self, at: Position) -> Entry {
  claim if @has(at) {
    result.start == @item(at.node, at.index).start and result.size == @item(at.node, at.index).size
  }

  entry_in(@entries, at)
}

// Returns none in a leaf.
pub inline fn Nodes.child(self, at: Position) -> u32? {
  claim if @header(at.node).is_live { (result is none) == @header(at.node).is_leaf }
  claim if @has(at) and result is some(child) { child == @item(at.node, at.index).child }

  u32(@children.get(try @list[at.node].children_row, at.index))
}

pub inline fn Nodes.position_in_parent(self, id: u32) -> Position? {
  proved require @header(id).is_live
  claim if result is some(at) {
    at.node == @header(id).parent and at.index == @header(id).index
  } else {
    @header(id).parent == -1
  }

  parent = try @list[id].parent
  row = @list[parent].children_row else panic("a parent has children")

  // An unused entry may match too, but it comes after the real one.
  matches = @children.at_most(row, id) & ~@children.at_most(row, Int(id) - 1)
  prove every index in 0..@header(parent).count {
    has_bit32(matches, index) == (@item(parent, index).child == id)
  }

  prove has_bit32(matches, @header(id).index)
  Position { node: parent, index: matches.trailing_zeros() }
}

// Returns a bit for each of a node's entries that starts at or before an address.
pub inline fn Nodes.starting_by(self, id: u32, address: Int) -> u32 {
  proved require @header(id).is_live
  claim every index: Int {
    has_bit32(result, index)
      == (0 <= index < @header(id).count and @item(id, index).start <= address)
  }

  @entries.at_most(starts_row(id), address) & ((u32(1) << @list[id].count) - 1)
}

// Returns a bit for each of a node's entries that's smaller than a size, and for some unused ones.
pub inline fn Nodes.smaller_than(self, id: u32, size: Int) -> u32 {
  claim every index in 0..@header(id).count {
    has_bit32(result, index) == (@item(id, index).size < size)
  }

  @entries.at_most(sizes_row(id), size - 2)
}

// Returns the start of a node's first entry, and the size of its largest.
pub inline fn Nodes.summary(self, id: u32) -> Entry {
  claim if @header(id).count > 0 { result.start == @item(id, 0).start }
  claim every index in 0..@header(id).count { @item(id, index).size <= result.size }

  Entry { start: @entries.get(starts_row(id), 0), size: @entries.largest(sizes_row(id)) + 1 }
}

// Returns an empty node that has no parent.
pub fn Nodes.add(edit self, is_leaf: Bool) -> u32 {
  claim not (old self).header(result).is_live, @header(result) == Header { is_live: true, is_leaf }
  claim every id: Int { id == result or @header(id) == (old self).header(id) }
  claim every id: Int, index: Int { @item(id, index) == (old self).item(id, index) }

  if (if is_leaf { @spare_leaves.pop() } else { @spare_inner_nodes.pop() }) is some(id) {
    @list[id].parent = none
    @indexes = proof_only(@indexes.with_item_at(id, 0))
    return id
  }

  @entries.add_many(2)
  @list.push(if is_leaf { Node {} } else { Node { children_row: u32(@children.add()) } })
  @indexes = proof_only(@indexes + [0])
  u32(@list.size - 1)
}

// Keeps an empty node that has no parent, to be used again.
pub inline fn Nodes.discard(edit self, id: u32) {
  proved require @header(id).is_live and @header(id).count == 0 and @header(id).parent == -1
  claim every other: Int {
    @header(other) == if other == id { Header {} } else { (old self).header(other) }
  }

  claim every other: Int, index: Int { @item(other, index) == (old self).item(other, index) }

  if @list[id].children_row is none { @spare_leaves.push(id) } else { @spare_inner_nodes.push(id) }
  @indexes = proof_only(@indexes.with_item_at(id, -1))
}

pub inline fn Nodes.set(edit self, at: Position, entry: Entry) {
  proved require @has(at)
  claim every id: Int { @header(id) == (old self).header(id) }
  claim every id: Int, index: Int {
    was = (old self).item(id, index)
    @item(id, index)
      == if id == at.node and index == at.index {
        Item { ..was, start: entry.start, size: entry.size }
      } else {
        was
      }
  }

  write(edit @entries, at, entry)
}

// Adds an entry to a node that has room. In an inner node, it's for a child that has no parent yet.
pub inline fn Nodes.insert(edit self, at: Position, entry: Entry, child: u32? = none) {
  spec added = child.map(id => Int(id)) else -1

  proved require @header(at.node).is_live and 0 <= at.index <= @header(at.node).count < fanout
  proved require @header(at.node).is_leaf == (child is none)
  proved require child is none
    or (@header(added).is_live and @header(added).parent == -1 and added != at.node)
  claim @has_inserted(old self, at.node, at.index, Item {
    start: entry.start,
    size: entry.size,
    child: added,
  })

  id = at.node
  @entries.open_column(starts_row(id), at.index)
  @entries.open_column(sizes_row(id), at.index)
  write(edit @entries, at, entry)
  @list[id].count += 1
  if @list[id].children_row is some(row) and child is some(new_child) {
    @children.open_column(row, at.index)
    @children.set(row, at.index, new_child)
    @list[new_child].parent = id
  }

  @indexes = proof_only(
    range_list(0, @list.size).map(other => {
      if other == added {
        at.index
      } else {
        (old @indexes)[other] + Int((old self).is_child_from(other, id, at.index))
      }
    })
  )

  prove every other: Int {
    @header(other) == (old self).header_after_insert(other, id, at.index, added)
  }

  prove every other: Int, index: Int {
    other == id or @item(other, index) == (old self).item(other, index)
  }

  prove @has_inserted(old self, id, at.index, Item {
    start: entry.start,
    size: entry.size,
    child: added,
  })
}

// Takes an entry out of a node. In an inner node, that leaves its child with no parent.
pub inline fn Nodes.remove(edit self, at: Position, child: u32? = none) {
  spec removed = (old self).item(at.node, at.index).child

  proved require @has(at) and removed == (child.map(id => Int(id)) else -1) and removed != at.node
  claim @has_removed(old self, at.node, at.index)

  id = at.node
  @entries.close_column(starts_row(id), at.index)
  @entries.close_column(sizes_row(id), at.index)
  @list[id].count -= 1
  if @list[id].children_row is some(row) and child is some(old_child) {
    @children.close_column(row, at.index)
    @list[old_child].parent = none
  }

  @indexes = proof_only(
    range_list(0, @list.size).map(other => {
      if other == removed {
        0
      } else {
        (old @indexes)[other] - Int((old self).is_child_from(other, id, at.index))
      }
    })
  )

  prove every other: Int {
    @header(other) == (old self).header_after_remove(other, id, at.index)
  }

  prove every other: Int, index: Int {
    other == id or @item(other, index) == (old self).item(other, index)
  }

  prove @has_removed(old self, id, at.index)
}

// Moves the upper half of a full node to a new one that has no parent, and returns that.
pub fn Nodes.split(edit self, id: u32) -> u32 {
  proved require @header(id).count == fanout
  claim @has_split(old self, id, result)

  upper = @add(is_leaf: @is_leaf(id))
  spec before = self
  for index in 0..half {
    invariant @entries.count() == before.entries.count() and every row: Int, column: Int {
      @entries.at(row, column)
        == if row / 2 == upper and row >= 0 and 0 <= column < index {
          before.entries.at(2 * id + row % 2, half + column)
        } else if row / 2 == id and half <= column < half + index {
          0
        } else {
          before.entries.at(row, column)
        }
    }

    from = Position { node: id, index: half + index }
    write(edit @entries, Position { node: upper, index }, entry_in(@entries, from))
    write(edit @entries, from, Entry { start: 0, size: 1 })
  }

  if @list[id].children_row is some(row) and @list[upper].children_row is some(upper_row) {
    for index in 0..half {
      invariant @children.count() == before.children.count() and every r: Int, column: Int {
        @children.at(r, column)
          == if r == upper_row and 0 <= column < index {
            before.children.at(row, half + column)
          } else {
            before.children.at(r, column)
          }
      }

      invariant @list.size == before.list.size and every other, node in before.list {
        is_moved =
          before.is_child_from(other, id, half) and before.header(other).index < half + index
        @list[other] == if is_moved { Node { ..node, parent: upper } } else { node }
      }

      child = @children.get(row, half + index)
      prove child == before.item(id, half + index).child
      @children.set(upper_row, index, child)
      @list[child].parent = upper
    }
  }

  @list[id].count = half
  @list[upper].count = half
  @indexes = proof_only(
    range_list(0, @list.size).map(other => {
      before.indexes[other] - if before.is_child_from(other, id, half) { half } else { 0 }
    })
  )

  prove every other: Int {
    @header(other) == (old self).header_after_split(other, id, upper)
  }

  prove every index in 0..half { @item(id, index) == before.item(id, index) }
  prove every index in 0..half { @item(upper, index) == before.item(id, half + index) }
  prove every other: Int, index: Int {
    other == id or other == upper or @item(other, index) == before.item(other, index)
  }

  prove every other: Int, index: Int {
    @item(other, index) == (old self).item_after_split(other, index, id, upper)
  }

  upper
}

pub spec fn Nodes.has(self, at: Position) -> Bool { 0 <= at.index < @header(at.node).count }

pub spec fn Nodes.has_inserted(self, before: Nodes, node: Int, at: Int, item: Item) -> Bool {
  (every id: Int {
    @header(id) == before.header_after_insert(id, node, at, item.child)
  })
    and every id: Int, index: Int {
      @item(id, index)
        == if id != node or index < at {
          before.item(id, index)
        } else if index == at {
          item
        } else {
          before.item(id, index - 1)
        }
    }
}

pub spec fn Nodes.has_removed(self, before: Nodes, node: Int, at: Int) -> Bool {
  (every id: Int { @header(id) == before.header_after_remove(id, node, at) })
    and every id: Int, index: Int {
      @item(id, index) == before.item(id, if id != node or index < at { index } else { index + 1 })
    }
}

pub spec fn Nodes.has_split(self, before: Nodes, node: Int, upper: Int) -> Bool {
  not before.header(upper).is_live
    and (every id: Int { @header(id) == before.header_after_split(id, node, upper) })
    and every id: Int, index: Int {
      @item(id, index) == before.item_after_split(id, index, node, upper)
    }
}

spec fn Nodes.header_after_split(self, id: Int, node: Int, upper: Int) -> Header {
  was = @header(id)
  if id == upper {
    return Header { is_live: true, is_leaf: @header(node).is_leaf, count: half }
  }

  count = if id == node { half } else { was.count }
  if @is_child_from(id, node, half) {
    Header { ..was, count, parent: upper, index: was.index - half }
  } else {
    Header { ..was, count }
  }
}

spec fn Nodes.item_after_split(self, id: Int, index: Int, node: Int, upper: Int) -> Item {
  if id != node and id != upper { return @item(id, index) }
  if 0 <= index < half {
    @item(node, if id == upper { half + index } else { index })
  } else {
    Item {}
  }
}

spec fn Nodes.is_child_from(self, id: Int, parent: Int, index: Int) -> Bool {
  @header(id).parent == parent and @header(id).index >= index
}

spec fn Nodes.header_after_insert(self, id: Int, node: Int, at: Int, child: Int) -> Header {
  was = @header(id)
  if id == child >= 0 { return Header { ..was, parent: node, index: at } }
  Header {
    ..was,
    count: was.count + Int(id == node),
    index: was.index + Int(@is_child_from(id, node, at)),
  }
}

spec fn Nodes.header_after_remove(self, id: Int, node: Int, at: Int) -> Header {
  was = @header(id)
  if was.parent == node and was.index == at { return Header { ..was, parent: -1, index: 0 } }
  Header {
    ..was,
    count: was.count - Int(id == node),
    index: was.index - Int(@is_child_from(id, node, at)),
  }
}

spec fn Nodes.are_spare(self, ids: [u32], are_leaves: Bool) -> Bool {
  (every id in ids {
    @list.get(id) is some(node)
      and node.count == 0
      and (node.children_row is none) == are_leaves
      and @indexes.get(id) == -1
  }) and are_distinct(ids)
}

inline fn entry_in(entries: Rows<fanout>, at: Position) -> Entry {
  Entry {
    start: entries.get(starts_row(at.node), at.index),
    size: entries.get(sizes_row(at.node), at.index) + 1,
  }
}

inline fn write(edit entries: Rows<fanout>, at: Position, entry: Entry) {
  entries.set(starts_row(at.node), at.index, entry.start)
  entries.set(sizes_row(at.node), at.index, entry.size - 1)
}

fn starts_row(id: u32) -> Int { 2 * Int(id) }

fn sizes_row(id: u32) -> Int { 2 * Int(id) + 1 }
