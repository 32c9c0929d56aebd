// The free bytes of a region, as a B+ tree that's ordered by address. Each entry of an inner node
// knows the largest hole below it, so a search skips every subtree whose holes are too small, and
// each operation visits a few nodes on each level.
import ./span { Span }

const fanout = 16

// An unused entry starts after every address, so that `rank` needs no test of the node's count.
const unused_start = Int.max_value()

// In a leaf, an entry is a hole, and its child isn't used. In an inner node, it has the start of
// its child's first hole and the size of its largest.
type Entry { start: Int, size: Int, child: u32 = 0 }

type Node {
  starts: [Int; fanout] = [unused_start; fanout],
  sizes: [Int; fanout] = [0; fanout],
  children: [u32; fanout] = [0; fanout],
  count: Int = 0,
  parent: u32? = none,
  is_leaf: Bool,
}

// Where an entry is. It's only good until the tree next changes.
type Position { node: u32, index: Int }

// No two holes touch. Nodes are dropped when they're empty and are never merged, which keeps the
// height logarithmic in the number of insertions.
pub type Holes { nodes: List<Node>, spare_nodes: List<u32> = [], root: u32 = 0 }

pub fn Holes.new() -> Holes {
  // With an empty hole before address 0, every address has a hole at or before it.
  var leaf = Node { is_leaf: true }
  leaf.insert(0, Entry { start: -1, size: 0 })
  Holes { nodes: [leaf] }
}

// Returns the lowest address in the span at which `size` bytes are free.
pub fn Holes.first_fit(self, span: Span, size: Int) -> Int? {
  require size > 0

  if span.is_empty() { none } else { @first_fit_under(@root, span, size) }
}

// Returns the highest address in the span at which `size` bytes are free.
pub fn Holes.last_fit(self, span: Span, size: Int) -> Int? {
  require size > 0

  if span.is_empty() { none } else { @last_fit_under(@root, span, size) }
}

// Marks free bytes as used.
pub fn Holes.occupy(edit self, start: Int, size: Int) {
  require start >= 0, size > 0

  position = @seek(start)
  hole = @entry(position)
  before = Entry { start: hole.start, size: start - hole.start }
  after = Entry { start: start + size, size: hole.end() - (start + size) }
  if after.size < 0 { panic("only free bytes can be occupied") }

  if before.size > 0 {
    @replace(position, before)
    if after.size > 0 { @insert_after(position, after) }
  } else if after.size > 0 {
    @replace(position, after)
  } else {
    @remove(position)
  }
}

// Marks used bytes as free, and joins them to the holes that they touch.
pub fn Holes.release(edit self, start: Int, size: Int) {
  require start >= 0, size > 0

  var end = start + size, position = @seek(end)
  next = @entry(position)
  if next.start == end {
    @remove(position)
    end = next.end()
    position = @seek(end)
  }

  previous = @entry(position)
  if previous.end() > start { panic("only used bytes can be released") }
  if previous.end() == start {
    @replace(position, Entry { start: previous.start, size: end - previous.start })
  } else {
    @insert_after(position, Entry { start, size: end - start })
  }
}

// Only the child that straddles the span's near end can have a large hole and yet no fit, unless
// the search is over. So this and `last_fit_under` follow at most two paths down the tree.
// allow(may-not-terminate): each call is one level further down the tree
fn Holes.first_fit_under(self, id: u32, span: Span, size: Int) -> Int? {
  node = @nodes[id]
  for index in max(node.rank(span.low) - 1, 0)..node.count {
    if node.starts[index] > span.high { break }
    if node.sizes[index] < size { continue }
    if node.is_leaf {
      address = max(node.starts[index], span.low)
      if address + size <= node.entry(index).end() { return address }
    } else if @first_fit_under(node.children[index], span, size) is some(address) {
      return address
    }
  }

  none
}

// allow(may-not-terminate): each call is one level further down the tree
fn Holes.last_fit_under(self, id: u32, span: Span, size: Int) -> Int? {
  node = @nodes[id]
  for index in reverse 0..node.rank(span.high) {
    if node.sizes[index] >= size {
      if node.is_leaf {
        address = min(node.entry(index).end() - size, span.high)
        return if address >= span.low { address } else { none }
      }

      if @last_fit_under(node.children[index], span, size) is some(address) { return address }
    }

    if node.starts[index] <= span.low { break }
  }

  none
}

// Finds the last hole that starts at or before an address.
fn Holes.seek(self, address: Int) -> Position {
  var id = @root
  loop {
    node = @nodes[id]
    index = node.rank(address) - 1
    if node.is_leaf { return Position { node: id, index } }
    id = node.children[index]
  }
}

fn Holes.entry(self, position: Position) -> Entry { @nodes[position.node].entry(position.index) }

fn Holes.replace(edit self, position: Position, entry: Entry) {
  @nodes[position.node].set(position.index, entry)
  @refresh_above(position.node)
}

// allow(may-not-terminate): each call is one level further up the tree
fn Holes.insert_after(edit self, position: Position, entry: Entry) {
  var id = position.node, index = position.index + 1
  if @nodes[id].count == fanout {
    upper = @split(id)
    if index > fanout / 2 { (id, index) = (upper, index - fanout / 2) }
  }

  @nodes[id].insert(index, entry)
  if not @nodes[id].is_leaf { @nodes[entry.child].parent = id }
  @refresh_above(id)
}

// allow(may-not-terminate): each call is one level further up the tree
fn Holes.remove(edit self, position: Position) {
  @nodes[position.node].remove(position.index)
  if @nodes[position.node].count > 0 { return @refresh_above(position.node) }

  @spare_nodes.push(position.node)
  @remove(@position_in_parent(position.node) else panic("the root keeps the hole before address 0"))
}

// Moves the upper half of a full node to a new one, and returns that.
fn Holes.split(edit self, id: u32) -> u32 {
  position = @position_in_parent(id) else { @add_root() }
  upper = @add_node(@nodes[id].is_leaf)
  for index in reverse fanout / 2..fanout {
    entry = @nodes[id].entry(index)
    @nodes[id].remove(index)
    @nodes[upper].insert(0, entry)
    if not @nodes[id].is_leaf { @nodes[entry.child].parent = upper }
  }

  @replace(position, @summary(id))
  @insert_after(position, @summary(upper))
  upper
}

// Makes the tree one level taller, and returns where the old root now is.
fn Holes.add_root(edit self) -> Position {
  entry = @summary(@root)
  @root = @add_node(false)
  @nodes[@root].insert(0, entry)
  @nodes[entry.child].parent = @root
  Position { node: @root, index: 0 }
}

fn Holes.add_node(edit self, is_leaf: Bool) -> u32 {
  if @spare_nodes.pop() is some(id) {
    @nodes[id] = Node { is_leaf }
    return id
  }

  @nodes.push(Node { is_leaf })
  u32(@nodes.size - 1)
}

// Updates the entries above a node that has changed, as far as they're affected.
fn Holes.refresh_above(edit self, changed: u32) {
  var id = changed
  while @position_in_parent(id) is some(position) {
    summary = @summary(id)
    if @entry(position) == summary { return }
    @nodes[position.node].set(position.index, summary)
    id = position.node
  }
}

// Returns the entry that stands for a node in its parent.
fn Holes.summary(self, id: u32) -> Entry {
  node = @nodes[id]
  var largest = 0
  for size in node.sizes { largest = max(largest, size) }
  Entry { start: node.starts[0], size: largest, child: id }
}

fn Holes.position_in_parent(self, id: u32) -> Position? {
  parent = try @nodes[id].parent
  index = @nodes[parent].children.find(id) else panic("a node is among its parent's children")
  Position { node: parent, index }
}

fn Entry.end(self) -> Int { @start + @size }

// Counts the entries that start at or before an address.
fn Node.rank(self, address: Int) -> Int {
  var rank = 0
  for start in @starts { rank += Int(start <= address) }
  rank
}

fn Node.entry(self, index: Int) -> Entry {
  Entry { start: @starts[index], size: @sizes[index], child: @children[index] }
}

fn Node.set(edit self, index: Int, entry: Entry) {
  @starts[index] = entry.start
  @sizes[index] = entry.size
  @children[index] = entry.child
}

fn Node.insert(edit self, index: Int, entry: Entry) {
  for from in reverse index..@count { @set(from + 1, @entry(from)) }
  @set(index, entry)
  @count += 1
}

fn Node.remove(edit self, index: Int) {
  @count -= 1
  for to in index..@count { @set(to, @entry(to + 1)) }
  @set(@count, Entry { start: unused_start, size: 0 })
}
