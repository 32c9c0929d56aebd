// Blocks whose stubs only fit in one way, or in one part of the region.
import random { Rng }
import reach { Allocator, Call, Machine, Reach, Route }
import ./helpers { place_at }
import ./pair { Pair, outcome }

const scarce = Machine {
  region_size: 4096,
  short_reach: Reach { back: 300, forward: 300 },
  jump_size: 4,
  stub_size: 8,
  island_spacing: 256,
  stubs_per_island: 1,
  alignment: 4,
}

// Fills the first four gaps with the blocks T, U, V and W, and returns five calls to them.
fn place_targets(edit code: Allocator) -> List<Call> {
  targets = [8, 264, 520, 776].map(address => place_at(edit code, address, 248))
  [(0, 0), (1, 12), (0, 92), (2, 112), (3, 100)].map(((target, offset)) => Call {
    target: targets[target],
    offset,
  })
}

// Each number below the factorial of the list's size gives another order.
fn in_order(calls: [Call], order: Int) -> List<Call> {
  var left = copy calls, digits = order, ordered = List<Call>()
  for count in reverse 1..=calls.size {
    ordered.push(left.remove(digits % count))
    digits /= count
  }

  ordered
}

test "two calls share a new stub so that all four fit, in any order" {
  var code = Allocator.new(Machine { ..scarce, region_size: each(4096, 64 << 20) })
  calls = in_order(place_targets(edit code)[..4], each(0..24))
  placed = code.allocate(248, calls)
  expect placed.address == 1032
  stubs = placed.new_stubs.map(stub => (stub.from, stub.to)).sorted()
  expect stubs == [(768, 264), (1024, 8), (1280, 520)]
    or stubs == [(768, 264), (1024, 520), (1280, 8)]
  for index, route in placed.routes {
    expect code.address_of(calls[index].target) == route.target
    expect route.stubs.size == 1 and stubs.has((route.stubs[0], route.target))
  }

  expect code.free(placed.block).sorted() == [768, 1024, 1280]
}

test "four distant targets don't fit in three slots, in any order" {
  var code = Allocator.new(scarce)
  calls = in_order(place_targets(edit code), each(0..120))
  expect code.allocate(248, calls) fails :no_stub_room
  expect code.stub_count() == 0 and code.allocate(248).address == 1032
}

test "a block with any number of calls finds the 6% of the region where it needs no new stub" {
  var code = Allocator.new(Machine {
    ..scarce,
    region_size: 1 << 20,
    short_reach: Reach { back: 32_768, forward: 32_768 },
    island_spacing: 16_384,
  })

  blocks =
    List.filled_by(64, i => place_at(edit code, if i == 16 { 266_144 } else { 16_384 * i + 8 }, 64))
  for i, block in blocks { _ = code.link(block, blocks[(i + 32) % 64], 0) }
  last_target = place_at(edit code, 790_000, 64)

  (count, lowest, highest) =
    each((256, 756_208, 818_172), (300, 756_032, 817_996), (1000, 753_736, 815_196))
  calls = List.filled_by(count + 1, index => Call {
    target: if index < count { blocks[16] } else { last_target },
    offset: 4 * index,
  })

  placed = code.allocate(4 * calls.size, calls)
  expect lowest <= placed.address <= highest and placed.new_stubs.is_empty()
  expect placed.routes
    == List.filled(count, Route { stubs: [786_432], target: 266_144 }) + [Route { target: 790_000 }]
}

// Links take most of the slots, so a block mostly has to find stubs that are already there.
fn crowded_pair(edit rng: Rng, machine: Machine) -> Pair {
  var pair = Pair.new(machine)
  for island in 0..machine.region_size by machine.island_spacing {
    pair.allocate(1, [], near: island)
  }

  for _ in 0..rng.between(1, 5) * machine.stubs_per_island * pair.live.size {
    (a, b) = (pair.live[rng.below(pair.live.size)], pair.live[rng.below(pair.live.size)])
    expect outcome(() => pair.fast.link(a, b, 0)) == outcome(() => pair.plain.link(a, b, 0))
  }

  pair
}

test "however many calls a block has, it isn't refused if it has room for a whole spacing" {
  set_time_limit(120s)
  var rng = random.new(1), refusals = 0, grants = 0
  for _ in 0..200 {
    machine = Machine {
      region_size: 128 * rng.between(16, 32),
      short_reach: Reach { back: rng.between(130, 300), forward: rng.between(130, 300) },
      stub_reach: if rng.chance(0.3) { some(Reach { back: 1000, forward: 700 }) } else { none },
      stub_size: 1,
      island_spacing: 128,
      stubs_per_island: rng.between(1, 2),
    }

    var pair = crowded_pair(edit rng, machine)
    for _ in 0..4 {
      (size, usual) = (rng.between(60, 120), pair.live[rng.below(pair.live.size)])
      count = 1 << if rng.chance(0.5) { rng.below(9) } else { rng.between(9, 11) }
      var calls = List.filled_by(count, _ => Call { target: usual, offset: rng.below(size) })

      // There's often a stub for the usual target beside a block that calls it.
      callers = (pair.plain.callers_of(usual) else []).map(call => call.caller)
      for _ in 0..rng.between(1, 2) {
        target = rng.choice(if rng.chance(0.8) { callers } else { pair.live }) else usual
        calls.insert(rng.below(calls.size + 1), Call { target, offset: rng.below(size) })
      }

      before = pair.live.size
      pair.allocate(size, calls)
      if pair.live.size > before {
        expect pair.free(pair.live.remove(before))
        grants += 1
      } else {
        expect not pair.plain.has_wide_room(size, calls, machine.island_spacing)
        refusals += 1
      }
    }
  }

  expect min(refusals, grants) >= 50
}
