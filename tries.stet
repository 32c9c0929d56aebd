// The stubs that are in use, with a trie for each target that orders its stubs by address. Most
// targets have only a few, which make a short sorted list and need no node. A list that grows too
// long bursts into a node, which splits it by the next four bits of the address. So a lookup reads
// a few cache lines even for a target with thousands of stubs.
part proofs/tries

import ./rows { Rows, Spares }
import ./span { Span }

const digit_bits = 4
const fanout = 1 << digit_bits
const longest_list = 4

// The columns of a stub's row. `sibling` is the next stub in its list, and `next` is where it
// jumps. Its users are the calls and the other stubs that jump straight to it.
const address = 0
const sibling = 1
const next = 2
const users = 3

// Twice the row of a list's first stub, or twice the row of a node, plus 1. Row 0 of each table
// isn't used, so 0 is an empty trie.
type Trie = Int

// Where a trie hangs: from a target's root, from a digit of a node, or after a stub in a list.
type Hook = root(Int) | child(Int, Int) | after(Int)

// A target is named by a small number, which is its index in `roots`.
pub type Tries {
  stubs: Rows<4> = Rows.new(),
  nodes: Rows<fanout> = Rows.new(),
  roots: Rows<1> = Rows.new(),
  spare_stubs: Spares = Spares {},
  spare_nodes: Spares = Spares {},
  // The target of each stub and node that's in use.
  targets: ProofOnly<SpecMap<Trie, Int>> = proof_only(SpecMap<Trie, Int>()),
  region: Span,
  // How far an address is shifted to get its digit in a root.
  root_shift: Shift,
  pub readonly count: Size = 0,
}
  // A hook only leads to something of the same target's, and no two lead to the same thing. So a
  // stub can't be found once it has been taken off its hook. That every stub can be found is only
  // tested.
  claim every hook: Hook { @trie_on(hook) == 0 or @is_for(@trie_on(hook), @owner(hook)) }
  claim every hook: Hook, other: Hook {
    @trie_on(hook) == 0 or @trie_on(hook) != @trie_on(other) or hook == other
  }
  claim @stubs.count() > 0, @nodes.count() > 0
  claim every trie, target in @targets {
    trie >= 2
      and target >= 0
      and trie / 2 < if trie % 2 == 1 { @nodes.count() } else { @stubs.count() }
  }
  claim @stubs.has_spares(@spare_stubs), @nodes.has_spares(@spare_nodes)
  claim every row in @spare_stubs.rows { not @targets.has(2 * row) }
  claim every row in @spare_nodes.rows {
    not @targets.has(2 * row + 1) and every digit: Int { digit == 0 or @nodes.at(row, digit) == 0 }
  }

// What a stub's row says. A row that isn't in use has no target.
pub spec data Stub { target: Int = -1, address: Int = 0, next: Int = 0, users: Int = 0 }

pub spec fn Stub.is_live(self) -> Bool { @target >= 0 }

pub spec fn Tries.stub(self, row: Int) -> Stub {
  opaque

  claim result.users >= 0, result.next >= 0, 0 <= result.address < 1 << 56
  claim if result.is_live() { 0 < row < 1 << 56 } else { result == Stub {} }

  target = @targets.get(2 * row) else return Stub {}
  Stub {
    target,
    address: @stubs.at(row, address),
    next: @stubs.at(row, next),
    users: @stubs.at(row, users),
  }
}

// Whether one row now has this stub, and the others are as they were.
pub spec fn Tries.is_update_of(self, before: Tries, row: Int, stub: Stub) -> Bool {
  @stub(row) == stub and every other: Int { other == row or @stub(other) == before.stub(other) }
}

type Shift = Int where 0 <= it < 56

pub fn Tries.new(region: Span) -> Tries {
  claim result.count == 0 and every row: Int { not result.stub(row).is_live() }

  var stubs = Rows<4>.new(), nodes = Rows<fanout>.new()
  _ = stubs.add()
  _ = nodes.add()
  Tries { stubs, nodes, region, root_shift: shift_below(u64(region.high).bit_width()) }
}

pub inline fn Tries.address(self, stub: Int) -> Size {
  claim if @stub(stub).is_live() { result == @stub(stub).address }

  @stubs.get(stub, address)
}

pub inline fn Tries.next(self, stub: Int) -> Int {
  claim if @stub(stub).is_live() { result == @stub(stub).next }

  @stubs.get(stub, next)
}

pub inline fn Tries.users(self, stub: Int) -> Int {
  claim if @stub(stub).is_live() { result == @stub(stub).users }

  @stubs.get(stub, users)
}

pub inline fn Tries.add_users(edit self, stub: Int, change: Int) {
  spec was = (old self).stub(stub)

  claim @count == old @count
  claim if was.is_live() {
    @is_update_of(old self, stub, Stub { ..was, users: was.users + change })
  }

  @stubs.set(stub, users, @stubs.get(stub, users) + change)
}

pub inline fn Tries.prefetch_root(self, target: Int) { @roots.prefetch(target) }

pub inline fn Tries.prefetch_stub(self, stub: Int) { @stubs.prefetch(stub) }

// Returns the lowest of a target's stubs that's in a span.
pub inline fn Tries.first_in(self, target: Int, span: Span) -> Int? {
  claim if result is some(row) {
    @stub(row).target == target and target >= 0 and span.has(@stub(row).address)
  }

  inside = span.intersection(@region)
  if target >= @roots.count() or inside.is_empty() { return none }
  stub = @first_under(@follow(:root(target)), @root_shift, inside)
  if stub != 0 { stub } else { none }
}

// Returns the highest of a target's stubs that's in a span.
pub inline fn Tries.last_in(self, target: Int, span: Span) -> Int? {
  claim if result is some(row) {
    @stub(row).target == target and target >= 0 and span.has(@stub(row).address)
  }

  inside = span.intersection(@region)
  if target >= @roots.count() or inside.is_empty() { return none }
  stub = @last_under(@follow(:root(target)), @root_shift, inside)
  if stub != 0 { stub } else { none }
}

// Adds a stub that has one user.
pub fn Tries.add(edit self, target: Size, at: Size, hop: Int) -> Int {
  claim not (old self).stub(result).is_live(), @count == old @count + 1
  claim @is_update_of(old self, result, Stub { target, address: at, next: hop, users: 1 })

  stub = @new_stub(target, at, hop)
  if target >= @roots.count() { @add_roots(target + 1 - @roots.count()) }
  trie = @detach(:root(target))
  @attach(:root(target), @with_stub(trie, @root_shift, stub))
  @count += 1
  stub
}

pub fn Tries.remove(edit self, target: Int, stub: Int) {
  require stub > 0
  claim @is_update_of(old self, stub, Stub {}), @count == old @count - 1

  trie = @detach(:root(target))
  @attach(:root(target), @without_stub(trie, @root_shift, stub))
  @discard_stub(stub)
  @count -= 1
}

// The span has to start among the addresses that the trie is for. Returns 0 if it has no stub.
// allow(may-not-terminate): each call is one level further down the trie
fn Tries.first_under(self, trie: Trie, shift: Shift, span: Span) -> Int {
  proved require trie == 0 or @targets.has(trie)
  claim result == 0 or (@is_for(2 * result, @targets.get(trie)) and span.has(@stub(result).address))

  if not is_node(trie) {
    var stub = trie >> 1
    while stub != 0 and @address(stub) < span.low {
      invariant stub == 0 or @is_for(2 * stub, @targets.get(trie))

      stub = @sibling(stub)
    }

    return if stub != 0 and @address(stub) <= span.high { stub } else { 0 }
  }

  var low = span.low
  for digit in digit_of(low, shift)..fanout {
    invariant low >= span.low

    child = @follow(:child(trie >> 1, digit))
    if child != 0 {
      stub = @first_under(child, shift_below(shift), Span { ..span, low })
      if stub != 0 { return stub }
    }

    low = ((low >> shift) + 1) << shift
    if low > span.high { break }
  }

  0
}

// The span has to end among the addresses that the trie is for.
// allow(may-not-terminate): each call is one level further down the trie
fn Tries.last_under(self, trie: Trie, shift: Shift, span: Span) -> Int {
  proved require trie == 0 or @targets.has(trie)
  claim result == 0 or (@is_for(2 * result, @targets.get(trie)) and span.has(@stub(result).address))

  if not is_node(trie) {
    var stub = trie >> 1, last = 0
    while stub != 0 and @address(stub) <= span.high {
      invariant stub == 0 or @is_for(2 * stub, @targets.get(trie))

      if @address(stub) >= span.low { last = stub }
      stub = @sibling(stub)
    }

    return last
  }

  var high = span.high
  for digit in reverse 0..digit_of(high, shift) + 1 {
    invariant high <= span.high

    child = @follow(:child(trie >> 1, digit))
    if child != 0 {
      stub = @last_under(child, shift_below(shift), Span { ..span, high })
      if stub != 0 { return stub }
    }

    high = ((high >> shift) << shift) - 1
    if high < span.low { break }
  }

  0
}

// Puts a stub in a trie, and returns what now stands for the trie. Neither may be on a hook.
// allow(may-not-terminate): each call is one level further down the trie, or follows a burst
fn Tries.with_stub(edit self, trie: Trie, shift: Shift, stub: Int) -> Trie {
  spec target = (old @targets).get(2 * stub)

  proved require @is_loose(2 * stub, target)
    and trie != 2 * stub
    and (trie == 0 or @is_loose(trie, target))
  claim @is_loose(result, target), @is_rearranged(old self, trie, 2 * stub, result)
  claim if is_node(trie) { result == trie }

  at = @address(stub)
  if is_node(trie) {
    hook = Hook.child(trie >> 1, digit_of(at, shift))
    child = @detach(hook)
    @attach(hook, @with_stub(child, shift_below(shift), stub))
    return trie
  }

  var before = 0, length = 0, member = trie >> 1
  while member != 0 {
    invariant member == 0 or @is_for(2 * member, target), before == 0 or @is_for(2 * before, target)
    invariant trie != 0 or (member == 0 and before == 0 and length == 0)

    if @address(member) < at { before = member }
    (member, length) = (@sibling(member), length + 1)
  }

  if length == longest_list { return @with_stub(@burst(trie >> 1, shift), shift, stub) }
  if before == 0 {
    @attach(:after(stub), trie)
    return 2 * stub
  }

  @attach(:after(stub), @detach(:after(before)))
  @attach(:after(before), 2 * stub)
  trie
}

// Moves the stubs of a list to a new node.
fn Tries.burst(edit self, first: Int, shift: Shift) -> Trie {
  spec target = (old @targets).get(2 * first)

  proved require @is_loose(2 * first, target)
  claim is_node(result), @is_loose(result, target), @is_rearranged(old self, 2 * first, 0, result)

  node = @new_node(first)
  var stub = first
  while stub != 0 {
    invariant @is_loose(node, target) and @is_rearranged(old self, 2 * first, 0, 2 * stub)
    invariant stub == 0 or @is_loose(2 * stub, target)

    following = @detach(:after(stub)) >> 1
    _ = @with_stub(node, shift, stub)
    stub = following
  }

  node
}

// Takes a stub out of a trie that's on no hook, and returns what now stands for the trie. An empty
// node is dropped.
// allow(may-not-terminate): each call is one level further down the trie
fn Tries.without_stub(edit self, trie: Trie, shift: Shift, stub: Int) -> Trie {
  spec target = (old @targets).get(trie)

  proved require stub > 0 and (trie == 0 or @is_loose(trie, target))
  claim @is_loose(2 * stub, target), 2 * stub == trie or not (old self).is_loose(2 * stub, target)
  claim result == 0 or @is_loose(result, target), result != 2 * stub
  claim @is_rearranged(old self, trie, 0, result)

  if is_node(trie) {
    hook = Hook.child(trie >> 1, digit_of(@address(stub), shift))
    child = @without_stub(@detach(hook), shift_below(shift), stub)
    @attach(hook, child)

    // Without these two steps, the proof only just passes, and an importer has to find it afresh.
    prove @is_loose(2 * stub, target)
    prove 2 * stub == trie or not (old self).is_loose(2 * stub, target)
    for other in 0..fanout {
      if child != 0 or @nodes.get(trie >> 1, other) != 0 { return trie }
    }

    @discard_node(trie >> 1)
    return 0
  }

  var before = trie >> 1
  if before == stub { return @detach(:after(stub)) }
  loop {
    invariant before == 0 or @is_for(2 * before, target)

    if before == 0 { panic("a stub is in its target's trie") }
    if @sibling(before) == stub { break }
    before = @sibling(before)
  }

  _ = @detach(:after(before))
  @attach(:after(before), @detach(:after(stub)))
  trie
}

inline fn Tries.sibling(self, stub: Int) -> Int { @follow(:after(stub)) >> 1 }

inline fn Tries.follow(self, hook: Hook) -> Trie {
  proved require @owner(hook) is not none
  claim result == @trie_on(hook), if hook is :after(_) { not is_node(result) }

  match hook {
    :root(target) => @roots.get(target, 0)
    :child(node, digit) => @nodes.get(node, digit)
    :after(stub) => 2 * @stubs.get(stub, sibling)
  }
}

// Hangs a trie from a hook, in place of whatever was there.
inline fn Tries.attach(edit self, hook: Hook, trie: Trie) {
  proved require @owner(hook) is not none and (trie == 0 or @is_loose(trie, @owner(hook)))
  proved require if hook is :after(_) { not is_node(trie) }
  claim @has_same_stubs(old self), identical(@targets, old @targets)
  claim every other: Hook {
    @trie_on(other) == if other == hook { trie } else { (old self).trie_on(other) }
  }

  match hook {
    :root(target) => @roots.set(target, 0, trie)
    :child(node, digit) => @nodes.set(node, digit, trie)
    :after(stub) => @stubs.set(stub, sibling, trie >> 1)
  }
}

// Takes a trie off its hook, and returns it.
inline fn Tries.detach(edit self, hook: Hook) -> Trie {
  proved require @owner(hook) is not none
  claim result == (old self).trie_on(hook), if hook is :after(_) { not is_node(result) }
  claim result == 0 or @is_loose(result, @owner(hook))
  claim @is_rearranged(old self, 0, 0, result), identical(@targets, old @targets)

  trie = @follow(hook)
  @attach(hook, 0)
  trie
}

inline fn Tries.new_stub(edit self, target: Size, at: Size, hop: Int) -> Int {
  claim not (old self).stub(result).is_live(), @count == old @count, @is_loose(2 * result, target)
  claim @is_update_of(old self, result, Stub { target, address: at, next: hop, users: 1 })

  stub = @stubs.reuse(edit @spare_stubs)
  @stubs.set(stub, address, at)
  @stubs.set(stub, sibling, 0)
  @stubs.set(stub, next, hop)
  @stubs.set(stub, users, 1)
  @targets = proof_only(@targets.with_entry(2 * stub, target))
  prove every hook: Hook { @trie_on(hook) == (old self).trie_on(hook) }
  stub
}

// Returns an empty node for a stub's target.
inline fn Tries.new_node(edit self, _stub: Int) -> Trie {
  proved require @targets.has(2 * _stub)
  claim is_node(result),
    not (old @targets).has(result),
    @is_loose(result, (old @targets).get(2 * _stub))
  claim @is_rearranged(old self, 0, 0, result)

  node = @nodes.reuse(edit @spare_nodes)
  @nodes.set(node, 0, 0)  // A spare node is empty, apart from its link to the next.
  @targets = proof_only(@targets.with_entry(2 * node + 1, @targets[2 * _stub]))
  prove every hook: Hook { @trie_on(hook) == (old self).trie_on(hook) }
  2 * node + 1
}

inline fn Tries.add_roots(edit self, count: Size) {
  claim @is_rearranged(old self, 0, 0, 0)

  @roots.add_many(count)
  prove every hook: Hook { @trie_on(hook) == (old self).trie_on(hook) }
}

inline fn Tries.discard_stub(edit self, stub: Int) {
  proved require @is_loose(2 * stub, @targets.get(2 * stub))
  claim @is_update_of(old self, stub, Stub {}), @count == old @count

  @stubs.discard(stub, edit @spare_stubs)
  @targets = proof_only(@targets.without(2 * stub))
  prove every hook: Hook {
    @trie_on(hook) == 0 or @trie_on(hook) == (old self).trie_on(hook)
  }
}

inline fn Tries.discard_node(edit self, node: Int) {
  proved require @is_loose(2 * node + 1, @targets.get(2 * node + 1))
  proved require every digit: Int { @nodes.at(node, digit) == 0 }
  claim @is_rearranged(old self, 2 * node + 1, 0, 0)

  @nodes.discard(node, edit @spare_nodes)
  @targets = proof_only(@targets.without(2 * node + 1))
  prove every hook: Hook { @trie_on(hook) == (old self).trie_on(hook) }
}

fn is_node(trie: Trie) -> Bool { trie & 1 == 1 }

fn digit_of(at: Int, shift: Shift) -> Int { (at >> shift) & (fanout - 1) }

// The last digit may overlap the one above it, which does no harm: those bits are the same in
// every address under the node.
fn shift_below(shift: Int) -> Shift { max(shift - digit_bits, 0) }
