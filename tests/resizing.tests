// Blocks that shrink or grow where they stand.
import reach { Allocator, Call, Machine, Reach, Route }
import ./four_blocks { by_new_stub, direct, machine, place_four }
import ./helpers { place_at }

test "a trim frees its bytes at once, and they join the hole that follows" {
  var code = Allocator.new(machine)
  (p, _, _, _) = place_four(edit code)
  code.resize(p, 18)
  expect code.address_of(p) == 8 and code.allocate(112, near: 0).address == 28
}

test "a block grows to the byte, up to another block or an island" {
  var code = Allocator.new(machine)
  (p, q, _, _) = place_four(edit code)
  expect code.resize(p, 133) fails :no_room
  code.resize(p, 132)
  expect code.resize(q, 117) fails :no_room
  code.resize(q, 116)
  expect code.allocate(4, near: 0).address == 264
}

test "a resize is refused for an unknown block, a bad size or no room, in that order" {
  var code = Allocator.new(machine)
  _ = place_four(edit code)
  t = place_at(edit code, 4056)
  expect code.resize(t, each(41, 1 << 56, Int.max_value())) fails :no_room
  expect code.resize(t, each(0, -1, Int.min_value())) fails :bad_size
  code.resize(t, 40)
  code.free(t)
  expect code.resize(t, each(40, 0)) fails :unknown_block
}

test "a block grows into its own padding, which its jumps can then use" {
  var code = Allocator.new(machine)
  (p, q, _, _) = place_four(edit code)
  t = place_at(edit code, 48)
  expect code.link(p, q, 36) fails :jump_outside_block
  code.resize(p, 40)
  expect code.link(p, q, 36) == direct(0, 140)
  expect code.resize(p, 41) fails :no_room
  code.free(t)
  code.resize(p, 41)
  expect code.allocate(4, near: 0).address == 52
  expect code.link(p, q, 38) fails :jump_outside_block
}

test "calls to and from a resized block stay as they were" {
  var code = Allocator.new(machine)
  (p, q, r, _) = place_four(edit code)
  expect code.link(r, q, 0) == by_new_stub(0, 1024, 140) and code.link(p, q, 8) == direct(0, 140)
  listed = code.callers_of(q)
  code.resize(q, 100)
  code.resize(r, 16)
  expect code.callers_of(q) == listed and code.stub_count() == 1
  expect code.link(r, q, 13) fails :jump_outside_block
  shared = code.link(r, q, 12)
  expect shared.number == 1 and shared.route.stubs == [1024] and shared.new_stubs == []
  expect code.free(r) == [1024] and code.allocate(248, near: 1032).address == 1032
}

test "a trim saves a stub" {
  var code = Allocator.new(machine)
  (_, q, _, _) = place_four(edit code)
  var untrimmed = copy code
  code.resize(q, 4)
  calls = [Call { target: q, offset: 8 }]
  placed = code.allocate(112, calls)
  expect placed.address == 144 and placed.routes == [Route { target: 140 }]
  relayed = untrimmed.allocate(112, calls)
  expect relayed.address == 264 and relayed.new_stubs.size == 1
}

test "a trim never cuts off a call's jump" {
  var code = Allocator.new(machine)
  (_, _, _, s) = place_four(edit code)
  t = code.allocate(40, [Call { target: s }, Call { target: s, offset: 13 }]).block
  expect code.link(t, t, 30).number == 2
  expect code.resize(t, each(33, 1)) fails :jump_outside_block(2)
  expect code.allocate(4, near: 2096).address == 2136
  code.resize(t, 34)

  code.unlink(t, 2)
  expect code.resize(t, 16) fails :jump_outside_block(1)
  code.resize(t, 17)

  // A jump with no offset still has to fit somewhere.
  code.unlink(t, 1)
  expect code.resize(t, 3) fails :jump_outside_block(0)
  code.resize(t, 4)
  code.unlink(t, 0)
  code.resize(t, 1)
}

test "a call with no offset stays in range from all of a block that grows" {
  var code = Allocator.new(machine)
  (_, _, r, s) = place_four(edit code)
  t = place_at(edit code, 1100)

  // The first limit is the stub's, and not its target's.
  expect code.link(t, r) == direct(0, 1032) and code.link(t, s) == by_new_stub(1, 1024, 2056)
  expect code.resize(t, 57) fails :jump_out_of_range(1)
  expect code.resize(t, 181) fails :no_room
  code.resize(t, 56)

  _ = code.redirect(s, t)
  expect code.resize(t, 65) fails :jump_out_of_range(0)
  code.resize(t, 64)

  code.unlink(t, 0)
  expect code.link(t, r, 60) == direct(2, 1032)
  expect code.resize(t, 133) fails :jump_out_of_range(1)
  code.unlink(t, 1)
  code.resize(t, 180)
}

test "a block can grow to fill the largest region, and give it all back" {
  most = 1 << 56
  var code = Allocator.new(Machine {
    ..machine,
    region_size: most,
    short_reach: Reach { back: most, forward: most },
    stubs_per_island: 0,
  })

  (low, high) = (place_at(edit code, 0), place_at(edit code, most - 4, 4))
  expect code.link(low, high) == direct(0, most - 4)
  expect code.resize(each(low, high), most) fails :no_room
  code.resize(low, most - 4)
  code.resize(low, 4)
  code.free_group([low, high])

  whole = place_at(edit code, 0)
  code.resize(whole, most)
  expect code.allocate(1) fails :no_hole
  code.resize(whole, 1)
  _ = place_at(edit code, 4, most - 4)
}

// A block that has had many calls finds the one to name in an index, and any other walks them.
test "of several calls that would stop working, a resize names the one that limits it most" {
  var code = Allocator.new(machine)
  (a, b, t) = (place_at(edit code, 1032), place_at(edit code, 1072), place_at(edit code, 1112))
  for target in [b, a, a, b] { _ = code.link(t, target) }
  for (target, offset) in [(a, 20), (b, 20), (b, 8)] { _ = code.link(t, target, offset) }
  for number in List.filled_by(each(0, 20), _ => code.link(t, t, 0).number) {
    code.unlink(t, number)
  }

  expect code.resize(t, 23) fails :jump_outside_block(5)
  for size in [93, 53] { expect code.resize(t, size) fails :jump_out_of_range(1) }
  code.resize(t, 52)
  for number in 4..=6 { code.unlink(t, number) }
  expect code.resize(t, 3) fails :jump_outside_block(3)
}
