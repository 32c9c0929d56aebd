// The stubs that are in use, with a trie for each target that orders its stubs by address. Most
// targets have only a few, which make a short sorted list and need no node. A list that grows too
// long bursts into a node, which splits it by the next four bits of the address. So a lookup reads
// a few cache lines even for a target with thousands of stubs.
import ./rows { Rows }
import ./span { Span }

const digit_bits = 4
const fanout = 1 << digit_bits
const longest_list = 4

// The columns of a stub's row. `sibling` is the next stub in its list, and `next` is where it
// jumps. Its users are the calls and the other stubs that jump straight to it.
const address = 0
const sibling = 1
const next = 2
const users = 3

// Twice the row of a list's first stub, or twice the row of a node, plus 1. Row 0 of each table
// isn't used, so 0 is an empty trie.
type Trie = Int

// A target is named by a small number, which is its index in `roots`. The spare rows of each table
// are linked by their first column.
pub type Tries {
  stubs: Rows<4> = Rows.new(),
  nodes: Rows<fanout> = Rows.new(),
  roots: Rows<1> = Rows.new(),
  spare_stub: Int = 0,
  spare_node: Int = 0,
  region: Span,
  // How far an address is shifted to get its digit in a root.
  root_shift: Shift,
  pub readonly count: Size = 0,
}

type Shift = Int where 0 <= it < 56

pub fn Tries.new(region: Span) -> Tries {
  var tries = Tries { region, root_shift: shift_below(u64(region.high).bit_width()) }
  _ = tries.stubs.add()
  _ = tries.nodes.add()
  tries
}

pub inline fn Tries.address(self, stub: Int) -> Size { @stubs.get(stub, address) }

pub inline fn Tries.next(self, stub: Int) -> Int { @stubs.get(stub, next) }

// Adds to the number of a stub's users, and returns the new number.
pub inline fn Tries.add_users(edit self, stub: Int, change: Int) -> ignorable Int {
  count = @stubs.get(stub, users) + change
  @stubs.set(stub, users, count)
  count
}

pub inline fn Tries.prefetch_root(self, target: Int) { @roots.prefetch(target) }

pub inline fn Tries.prefetch_stub(self, stub: Int) { @stubs.prefetch(stub) }

// Returns the lowest of a target's stubs that's in a span.
pub inline fn Tries.first_in(self, target: Int, span: Span) -> Int? {
  inside = span.intersection(@region)
  if target >= @roots.count() or inside.is_empty() { return none }
  stub = @first_under(@roots.get(target, 0), @root_shift, inside)
  if stub != 0 { stub } else { none }
}

// Returns the highest of a target's stubs that's in a span.
pub inline fn Tries.last_in(self, target: Int, span: Span) -> Int? {
  inside = span.intersection(@region)
  if target >= @roots.count() or inside.is_empty() { return none }
  stub = @last_under(@roots.get(target, 0), @root_shift, inside)
  if stub != 0 { stub } else { none }
}

// Adds a stub that has one user.
pub fn Tries.add(edit self, target: Int, at: Size, hop: Int) -> Int {
  stub = @stubs.reuse(edit @spare_stub)
  @stubs.set(stub, address, at)
  @stubs.set(stub, next, hop)
  @stubs.set(stub, users, 1)
  if target >= @roots.count() { @roots.add_many(target + 1 - @roots.count()) }
  @roots.set(target, 0, @with_stub(@roots.get(target, 0), @root_shift, stub))
  @count += 1
  stub
}

pub fn Tries.remove(edit self, target: Int, stub: Int) {
  @roots.set(target, 0, @without_stub(@roots.get(target, 0), @root_shift, stub))
  @stubs.discard(stub, edit @spare_stub)
  @count -= 1
}

// The span has to start among the addresses that the trie is for. Returns 0 if it has no stub.
// allow(may-not-terminate): each call is one level further down the trie
fn Tries.first_under(self, trie: Trie, shift: Shift, span: Span) -> Int {
  if not is_node(trie) {
    var stub = trie >> 1
    while stub != 0 and @address(stub) < span.low { stub = @stubs.get(stub, sibling) }
    return if stub != 0 and @address(stub) <= span.high { stub } else { 0 }
  }

  var low = span.low
  for digit in digit_of(low, shift)..fanout {
    child = @nodes.get(trie >> 1, digit)
    if child != 0 {
      stub = @first_under(child, shift_below(shift), Span { ..span, low })
      if stub != 0 { return stub }
    }

    low = ((low >> shift) + 1) << shift
    if low > span.high { break }
  }

  0
}

// The span has to end among the addresses that the trie is for.
// allow(may-not-terminate): each call is one level further down the trie
fn Tries.last_under(self, trie: Trie, shift: Shift, span: Span) -> Int {
  if not is_node(trie) {
    var stub = trie >> 1, last = 0
    while stub != 0 and @address(stub) <= span.high {
      if @address(stub) >= span.low { last = stub }
      stub = @stubs.get(stub, sibling)
    }

    return last
  }

  var high = span.high
  for digit in reverse 0..digit_of(high, shift) + 1 {
    child = @nodes.get(trie >> 1, digit)
    if child != 0 {
      stub = @last_under(child, shift_below(shift), Span { ..span, high })
      if stub != 0 { return stub }
    }

    high = ((high >> shift) << shift) - 1
    if high < span.low { break }
  }

  0
}

// Puts a stub in a trie, and returns what now stands for the trie.
// allow(may-not-terminate): each call is one level further down the trie, or follows a burst
fn Tries.with_stub(edit self, trie: Trie, shift: Shift, stub: Int) -> Trie {
  at = @address(stub)
  if is_node(trie) {
    digit = digit_of(at, shift)
    child = @with_stub(@nodes.get(trie >> 1, digit), shift_below(shift), stub)
    @nodes.set(trie >> 1, digit, child)
    return trie
  }

  var before = 0, after = trie >> 1, length = 0, member = trie >> 1
  while member != 0 {
    following = @stubs.get(member, sibling)
    if @address(member) < at { (before, after) = (member, following) }
    (member, length) = (following, length + 1)
  }

  if length == longest_list { return @with_stub(@burst(trie >> 1, shift), shift, stub) }
  @stubs.set(stub, sibling, after)
  if before == 0 { return 2 * stub }
  @stubs.set(before, sibling, stub)
  trie
}

// Moves the stubs of a list to a new node.
fn Tries.burst(edit self, first: Int, shift: Shift) -> Trie {
  node = @nodes.reuse(edit @spare_node)
  @nodes.set(node, 0, 0)  // A spare node is empty, apart from its link to the next.
  var stub = first
  while stub != 0 {
    following = @stubs.get(stub, sibling)
    _ = @with_stub(2 * node + 1, shift, stub)
    stub = following
  }

  2 * node + 1
}

// Takes a stub out of a trie, and returns what now stands for the trie. An empty node is dropped.
// allow(may-not-terminate): each call is one level further down the trie
fn Tries.without_stub(edit self, trie: Trie, shift: Shift, stub: Int) -> Trie {
  if is_node(trie) {
    (node, digit) = (trie >> 1, digit_of(@address(stub), shift))
    child = @without_stub(@nodes.get(node, digit), shift_below(shift), stub)
    @nodes.set(node, digit, child)
    for other in 0..fanout {
      if child != 0 or @nodes.get(node, other) != 0 { return trie }
    }

    @nodes.discard(node, edit @spare_node)
    return 0
  }

  var before = trie >> 1
  if before == stub { return 2 * @stubs.get(stub, sibling) }
  while @stubs.get(before, sibling) != stub {
    if before == 0 { panic("a stub is in its target's trie") }
    before = @stubs.get(before, sibling)
  }

  @stubs.set(before, sibling, @stubs.get(stub, sibling))
  trie
}

fn is_node(trie: Trie) -> Bool { trie & 1 == 1 }

fn digit_of(at: Int, shift: Shift) -> Int { (at >> shift) & (fanout - 1) }

// The last digit may overlap the one above it, which does no harm: those bits are the same in
// every address under the node.
fn shift_below(shift: Int) -> Shift { max(shift - digit_bits, 0) }
