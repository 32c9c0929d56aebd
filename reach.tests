const no_islands = Machine {
  region_size: 1000,
  short_reach: Reach { back: 100, forward: 60 },
  stub_size: 4,
  island_spacing: 0,
  stubs_per_island: 0,
}

fn Allocator.place_at(edit self, address: Int, size: Int = 10) -> BlockId {
  placement = @allocate(size, near: address)
  expect placement.address == address
  placement.block
}

test "blocks with no calls are packed from the start, and padded to the alignment" {
  var code = Allocator.new(Machine { ..no_islands, alignment: 4 })
  expect [5, 4, 1].map(size => code.allocate(size).address) == [0, 8, 12]
}

test "a block goes beside the target of its heaviest call, or the first of those" {
  var code = Allocator.new(no_islands)
  low = code.place_at(500)
  high = code.place_at(540)
  expect code.allocate(4, [Call { target: low }, Call { target: high, weight: 2 }]).address == 536
  expect code.allocate(4, [Call { target: low }, Call { target: high }]).address == 496
}

test "a jump at a given offset can use its whole reach, to the byte" {
  var code = Allocator.new(no_islands)
  calls = [Call { target: code.place_at(500), offset: 7 }]
  expect code.allocate(20, calls, near: Int.min_value()).address == 500 - 60 - 7
  expect code.allocate(20, calls, near: Int.max_value()).address == 500 + 100 - 7
}

test "a call with no offset is in reach from both ends of its block" {
  var code = Allocator.new(Machine { ..no_islands, jump_size: 3 })
  calls = [Call { target: code.place_at(500) }]
  expect code.allocate(20, calls, near: 0).address == 500 - 60
  expect code.allocate(20, calls, near: 999).address == 500 + 100 - 17
}

test "a block can't be freed until its last caller has been" {
  var code = Allocator.new(no_islands)
  target = code.place_at(500)
  twice = code.allocate(8, [Call { target }, Call { target }]).block
  once = code.allocate(8, [Call { target }]).block
  expect code.free(target) fails :still_called(3)
  code.free(twice)
  expect code.free(target) fails :still_called(1)
  code.free(once)
  code.free(target)
  expect code.allocate(1000).address == 0
}

test "a freed block's id isn't mistaken for the block that takes its place" {
  var code = Allocator.new(no_islands)
  freed = code.place_at(0)
  code.free(freed)
  live = code.place_at(0)
  expect code.address_of(freed) is none and code.address_of(live) == 0
  expect code.free(freed) fails :unknown_block
  expect code.allocate(8, [Call { target: live }, Call { target: freed }]) fails :unknown_target(1)
}

test "sizes and offsets that can't be right are refused" {
  var code = Allocator.new(Machine { ..no_islands, jump_size: 3 })
  target = code.place_at(0)
  for size in [0, -1, Int.min_value()] { expect code.allocate(size) fails :bad_size }
  for size in [991, 1001, Int.max_value()] { expect code.allocate(size) fails :no_hole }
  for offset in [-1, 6, Int.min_value(), Int.max_value()] {
    expect code.allocate(8, [Call { target, offset }]) fails :jump_outside_block(0)
  }

  expect code.allocate(2, [Call { target }]) fails :jump_outside_block(0)
  expect code.allocate(8, [Call { target, offset: 5 }]).address == 10
}
