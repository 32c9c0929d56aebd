import random
import ./attempts { ordinary_attempts }
import ./tests/helpers { place_at }

const no_islands = Machine {
  region_size: 1000,
  short_reach: Reach { back: 100, forward: 60 },
  stub_size: 4,
  island_spacing: 0,
  stubs_per_island: 0,
}

test "blocks with no calls are packed from the start, and padded to the alignment" {
  var code = Allocator.new(Machine { ..no_islands, alignment: 4 })
  expect [5, 4, 1].map(size => code.allocate(size).address) == [0, 8, 12]
}

test "a block goes beside the target of its heaviest call, or the first of those" {
  var code = Allocator.new(no_islands)
  low = place_at(edit code, 500, 10)
  high = place_at(edit code, 540, 10)
  expect code.allocate(4, [Call { target: low }, Call { target: high, weight: 2 }]).address == 536
  expect code.allocate(4, [Call { target: low }, Call { target: high }]).address == 496
}

test "a jump at a given offset can use its whole reach, to the byte" {
  var code = Allocator.new(no_islands)
  calls = [Call { target: place_at(edit code, 500, 10), offset: 7 }]
  expect code.allocate(20, calls, near: Int.min_value()).address == 500 - 60 - 7
  expect code.allocate(20, calls, near: Int.max_value()).address == 500 + 100 - 7
}

test "a call with no offset is in reach from both ends of its block" {
  var code = Allocator.new(Machine { ..no_islands, jump_size: 3 })
  calls = [Call { target: place_at(edit code, 500, 10) }]
  expect code.allocate(20, calls, near: 0).address == 500 - 60
  expect code.allocate(20, calls, near: 999).address == 500 + 100 - 17
}

test "a block can't be freed until its last caller has been" {
  var code = Allocator.new(no_islands)
  target = place_at(edit code, 500, 10)
  twice = code.allocate(8, [Call { target }, Call { target }]).block
  once = code.allocate(8, [Call { target }]).block
  expect code.free(target) fails :still_called(3)
  code.free(twice)
  expect code.free(target) fails :still_called(1)
  code.free(once)
  code.free(target)
  expect code.allocate(1000).address == 0
}

test "a freed block's id isn't mistaken for the block that takes its place" {
  var code = Allocator.new(no_islands)
  freed = place_at(edit code, 0, 10)
  code.free(freed)
  live = place_at(edit code, 0, 10)
  expect code.address_of(freed) is none and code.address_of(live) == 0
  expect code.free(freed) fails :unknown_block
  expect code.allocate(8, [Call { target: live }, Call { target: freed }]) fails :unknown_target(1)
}

test "sizes and offsets that can't be right are refused" {
  var code = Allocator.new(Machine { ..no_islands, jump_size: 3 })
  target = place_at(edit code, 0, 10)
  for size in [0, -1, Int.min_value()] { expect code.allocate(size) fails :bad_size }
  for size in [991, 1001, Int.max_value()] { expect code.allocate(size) fails :no_hole }
  for offset in [-1, 6, Int.min_value(), Int.max_value()] {
    expect code.allocate(8, [Call { target, offset }]) fails :jump_outside_block(0)
  }

  expect code.allocate(2, [Call { target }]) fails :jump_outside_block(0)
  expect code.allocate(8, [Call { target, offset: 5 }]).address == 10
}

// There are slots at 0, 4, 100, 104, 200, 204 and so on.
const with_islands = Machine { ..no_islands, island_spacing: 100, stubs_per_island: 2 }

fn call_at_start(target: BlockId, weight: Size = 1) -> Call { Call { target, weight, offset: 0 } }

test "one byte decides between the only direct address and a stub" {
  var code = Allocator.new(with_islands)
  low = call_at_start(place_at(edit code, 320, 10))
  just_in_reach = code.allocate(10, [low, call_at_start(place_at(edit code, 480, 1))])
  expect just_in_reach.address == 420 and code.stub_count() == 0

  code.free(just_in_reach.block)
  too_far = code.allocate(10, [low, call_at_start(place_at(edit code, 481, 10))])
  expect too_far.routes == [Route { target: 320 }, Route { stubs: [304], target: 481 }]
  expect too_far.new_stubs == [Jump { from: 304, to: 481 }]
}

test "the side with more weight stays direct, even against the heaviest call" {
  var code = Allocator.new(with_islands)
  heaviest = call_at_start(place_at(edit code, 120, 10), 3)
  pair = [820, 840].map(address => call_at_start(place_at(edit code, address, 10), 2))
  placed = code.allocate(10, [heaviest] + pair)
  expect placed.address == 780 and placed.routes.map(route => route.first_hop()) == [800, 820, 840]
}

test "weights too large to add up in an Int are still compared exactly" {
  var code = Allocator.new(with_islands)
  heavy = call_at_start(place_at(edit code, 120, 10), 1 << 56)
  heavier = call_at_start(place_at(edit code, 820, 10), 1 << 56)
  calls = List.filled(200, heavy)
    + List.filled(199, heavier)
    + [Call { ..heavier, weight: (1 << 56) - 1 }, Call { ..heavier, weight: 2 }]
  expect code.allocate(10, calls).address == 760
}

test "a shared stub is freed with its last user, and keeps its target alive until then" {
  var code = Allocator.new(with_islands)
  calls = [
    call_at_start(place_at(edit code, 120, 10), 9),
    call_at_start(place_at(edit code, 820, 10)),
  ]
  first = code.allocate(10, calls)
  second = code.allocate(10, calls)
  expect second.routes == first.routes and second.new_stubs.is_empty()
  expect code.free(first.block) == [] and code.stub_count() == 1
  expect code.free(calls[1].target) fails :still_called(1)
  expect code.free(second.block) == [104] and code.stub_count() == 0
}

test "a block whose stubs fit nowhere takes none of them" {
  var code = Allocator.new(with_islands)
  calls =
    [20, 220, 420, 620, 820, 980].map(address => call_at_start(place_at(edit code, address, 10)))
  extra = [240, 640].map(address => call_at_start(place_at(edit code, address, 10)))
  expect code.allocate(10, calls + extra) fails :no_stub_room
  expect code.stub_count() == 0 and calls.all(call => code.incoming_calls(call.target) == 0)
  expect code.allocate(93, calls) fails :no_hole
}

test "a call leaves a slot to another that can reach no other, whichever is listed first" {
  var code = Allocator.new(Machine { ..with_islands, stubs_per_island: 1 })
  reaches_both = Call { target: place_at(edit code, 104, 96), offset: 40 }
  reaches_one = Call { target: place_at(edit code, 4, 96), offset: 0 }
  calls = each([reaches_one, reaches_both], [reaches_both, reaches_one])
  placed = code.allocate(90, calls, near: 504)
  expect placed.address == 504
  expect placed.new_stubs.map(stub => (stub.from, stub.to)).sorted() == [(500, 4), (600, 104)]
}

test "calls that leave a slot to another still share a stub" {
  var code = Allocator.new(Machine { ..with_islands, stubs_per_island: 1 })
  shared_target = place_at(edit code, 104, 96)
  calls = [40, 42, 44].map(offset => Call { target: shared_target, offset })
  placed = code.allocate(90, calls + [call_at_start(place_at(edit code, 4, 96))], near: 504)
  expect placed.routes.map(route => route.first_hop()) == [600, 600, 600, 500]
}

test "a block whose calls want the same slot moves until either has another" {
  var code = Allocator.new(Machine { ..with_islands, stubs_per_island: 1 })
  ahead = Call { target: place_at(edit code, 104, 96), offset: 9 }
  behind = call_at_start(place_at(edit code, 4, 96))
  expect code.allocate(62, each([ahead, behind], [behind, ahead]), near: 0).address == 300 - 60 - 9
}

test "a jump that can't get out of its own block is refused" {
  var code = Allocator.new(no_islands)
  target = place_at(edit code, 500, 10)
  expect code.allocate(102, [Call { target }]) fails :jump_trapped(0)
  expect code.allocate(161, [Call { target, offset: 100 }]) fails :jump_trapped(0)
  expect code.allocate(160, [Call { target, offset: 100 }]).address == 340
}

test "a jump that only gets as far as its padding, or the end of a neighbor, is trapped too" {
  var code = Allocator.new(Machine { ..with_islands, island_spacing: 400, alignment: 4 })
  target = place_at(edit code, 500, 12)

  // These jumps get from byte 1 to the padding, and from 3 bytes before the block to its last byte.
  expect code.allocate(161, [Call { target, offset: 101 }]) fails :jump_trapped(0)
  expect code.allocate(158, [Call { target, offset: 97 }]) fails :jump_trapped(0)
  expect code.allocate(158, [Call { target, offset: 96 }]).routes[0].stubs == [804]
}

// A region of 200 islands, each with one slot. `target` is at the start, with no hole in its reach.
type Crowded { code: Allocator, target: BlockId }

fn Crowded.new() -> Crowded {
  var code = Allocator.new(Machine { ..with_islands, region_size: 20_000, stubs_per_island: 1 })
  target = place_at(edit code, 4, 96)
  _ = place_at(edit code, 104, 96)
  Crowded { code, target }
}

// Takes an island's slot, for a stub to a block at the other end of the region.
fn Crowded.fill_island(edit self, island: Int) {
  far = call_at_start(@code.allocate(1, near: if island < 100 { 19_990 } else { 290 }).block, 0)
  beside = call_at_start(@code.allocate(1, near: 100 * max(island, 2) + 4).block)
  expect @code.allocate(1, [beside, far]).new_stubs[0].from == 100 * island
}

test "a block passes any number of full islands to get to the only one with room" {
  room = each(20, 77, 150)
  var crowded = Crowded.new()
  for island in 2..200 {
    if island != room { crowded.fill_island(island) }
  }

  upward = crowded.code.allocate(1, [call_at_start(crowded.target)], near: 0)
  expect upward.address == 100 * room - 60 and upward.routes[0].stubs == [100 * room]

  // The island is now full too, but its stub can be shared.
  downward = crowded.code.allocate(1, [call_at_start(crowded.target)], near: 20_000)
  expect downward.address == 100 * room + 100 - 1 and downward.routes == upward.routes
}

test "a block that needs two slots gets past a long run of islands that can only give it one" {
  var crowded = Crowded.new()
  for island in 2..196 {
    if island % 2 == 1 { crowded.fill_island(island) }
  }

  other = crowded.code.allocate(1, near: 10_050).block
  for address in [9_904, 10_004, 10_104] {
    while crowded.code.allocate(1, near: address).address < 10_200 {}
  }

  placed = crowded.code.allocate(1, [crowded.target, other].map(id => call_at_start(id)), near: 0)
  expect placed.address > 19_500 and placed.new_stubs.size == 2
}

test "a block that needs two slots finds the tenth of the region where the stubs are unused" {
  unused = each(30, 60, 90, 120, 150)
  var crowded = Crowded.new()
  for island in 3..200 by 2 {
    if not unused <= island < unused + 20 { crowded.fill_island(island) }
  }

  other = crowded.code.allocate(1, near: 19_850).block
  while crowded.code.allocate(1, near: 20_000).address >= 19_600 {}

  placed = crowded.code.allocate(1, [crowded.target, other].map(id => call_at_start(id)), near: 0)
  expect unused - 1 <= placed.address / 100 < unused + 20 and placed.new_stubs.size == 2
}

test "a block with thousands of calls to one cluster goes there, despite heavier ones elsewhere" {
  var code = Allocator.new(Machine {
    ..with_islands,
    region_size: 1 << 24,
    short_reach: Reach { back: 4096, forward: 4096 },
    island_spacing: 4096,
    stubs_per_island: 64,
  })

  light = List.filled_by(2000, _ => call_at_start(code.allocate(1, near: 5_000_000).block))
  heavy = List.filled_by(40, i => call_at_start(code.allocate(1, near: i << 16).block, 1 << 20))
  placed = code.allocate(10, light + heavy)
  expect placed.new_stubs.size == 40 and (placed.address - 5_000_000).abs() < 4096
}

test "a block moves to its target's side of an island that no chain can pass" {
  var code =
    Allocator.new(Machine { ..with_islands, stub_reach: Reach { back: 110, forward: 110 } })
  target = call_at_start(place_at(edit code, 908, 92))
  _ = place_at(edit code, 808, 92)
  beside = call_at_start(place_at(edit code, 480, 10), 9)
  for address in [680, 690] {
    _ = code.allocate(1, [beside, call_at_start(place_at(edit code, address, 10))])
  }

  expect code.stub_count() == 4  // They fill the islands at 500 and 600.
  placed = code.allocate(10, [target], near: 0)
  expect placed.address == 640 and placed.routes[0].stubs == [700, 800]
}

test "the largest region works up to its last byte" {
  most = 1 << 56
  var code = Allocator.new(Machine {
    ..with_islands,
    region_size: most,
    island_spacing: most / 4,
    short_reach: Reach { back: most / 8, forward: most / 8 },
    stub_reach: each(none, some(Reach { back: most, forward: most })),
  })

  calls = [
    call_at_start(place_at(edit code, most - 1, 1), 0),
    call_at_start(place_at(edit code, 8, 1)),
  ]
  placed = code.allocate(10, calls)
  expect placed.address == 9 and placed.new_stubs == [Jump { from: 4, to: most - 1 }]
  expect code.allocate(most) fails :no_hole
}

test "one block can fill the largest region" {
  var code = Allocator.new(Machine { ..no_islands, region_size: 1 << 56 })
  code.free(code.allocate(1 << 56).block)
  expect code.allocate(1 << 56).address == 0
}

test "a block's callers are listed by address and then by number, until it's freed" {
  var code = Allocator.new(with_islands)
  (near, far) = (place_at(edit code, 120, 10), place_at(edit code, 820, 10))
  high = code.allocate(10, [Call { target: far }, call_at_start(near, 9), call_at_start(far)]).block
  low = code.allocate(10, [call_at_start(near, 9), Call { target: far, offset: 3 }], near: 20).block
  last = code.allocate(10, [call_at_start(far)]).block
  expect [low, high, last].map(id => code.address_of(id) else 0) == [60, 110, 810]

  relayed = Route { stubs: [104], target: 820 }
  expect code.callers_of(far) == [
    ListedCall { caller: low, number: 1, offset: 3, route: relayed },
    ListedCall { caller: high, number: 0, offset: none, route: relayed },
    ListedCall { caller: high, number: 2, offset: 0, route: relayed },
    ListedCall { caller: last, number: 0, offset: 0, route: Route { target: 820 } },
  ]

  for id in [high, low, last] { code.free(id) }
  expect code.callers_of(far) == []
  code.free(far)
  expect code.callers_of(far) is none
}

// Whether a block would be granted if this address were tried, by a search that isn't costly.
fn Allocator.has_stub_room(self, address: Size, branches: [Branch]) -> Bool {
  var draft = copy @stubs, hops = List<Hop>()
  _ = connect_somehow(
    edit draft,
    @layout,
    address,
    branches,
    edit hops,
    ordinary_attempts,
  ) catch _ {
    return false
  }

  true
}

// Here it takes only a few stubs to make a request costly.
test "a costly request is only refused if its room is narrower than a spacing" (seed: u32) {
  var rng = random.new(seed), hops = List<Hop>()
  var code = Allocator.new(Machine {
    ..with_islands,
    region_size: 3000,
    short_reach: Reach { back: rng.between(60, 200), forward: rng.between(60, 200) },
    stub_reach: Reach { back: rng.between(100, 300), forward: rng.between(100, 300) },
    alignment: 4,
  })

  blocks = List.filled_by(rng.between(2, 12), _ => code.allocate(4, near: rng.below(3000)).block)
  for _ in 0..rng.below(5) {
    _ = code.link(blocks[rng.below(blocks.size)], blocks[rng.below(blocks.size)]) catch _ {
      continue
    }
  }

  calls = List.filled_by(rng.between(2, 12), _ => Call {
    target: blocks[rng.below(blocks.size)],
    offset: rng.below(40),
  })

  branches = code.checked_branches(40, calls)
  (wish, budget) = (code.wish(40, calls, branches, none), rng.below(100))
  var relays = copy code.stubs
  _ = find_routing(
    code.layout,
    code.holes,
    edit relays,
    wish,
    branches,
    edit hops,
    budget,
  ) catch refusal {
    expect refusal == :no_stub_room and relays.count() == code.stub_count()
    var room_start: Int? = none
    for address in 0..3000 by 4 {
      if code.holes.first_fit(Span { low: address, high: address }, 40) is none { continue }
      room_start = if code.has_stub_room(address, branches) {
        room_start else address
      } else {
        none
      }

      expect address - (room_start else address) < 100
    }

    return
  }
}
