// Loads for test/scale.sh. Each takes about a second, and would take many minutes if a request
// walked the region's holes or its islands.
import random
import reach { Allocator, BlockId, Call, Machine, Reach }
import /bench/machines { code_cache }
import ./checks { Wrong, check }

const large = Machine {
  ..code_cache,
  short_reach: Reach { back: 32_768, forward: 32_764 },
  stubs_per_island: 1,
}

fn pass_small_holes() {
  count = 500_000
  var code = Allocator.new(Machine { ..large, stubs_per_island: 0 })
  blocks = List.filled_by(2 * count, _ => code.allocate(16).block)
  for index in 0..blocks.size by 2 { code.free(blocks[index]) }
  for index in 0..count {
    check(code.allocate(32).address == 32 * (count + index), "a block takes the first large hole")
  }
}

// Blocks call any others at random, so stubs run short. Then everything is freed.
fn run_out_of_stubs(machine: Machine) {
  var code = Allocator.new(machine), rng = random.new(1), blocks = List<BlockId>(), refusals = 0
  for _ in 0..200_000 {
    calls = List.filled_by(min(rng.below(5), blocks.size), _ => Call {
      target: blocks[rng.below(blocks.size)],
    })

    placed = code.allocate(128, calls) catch refusal {
      check(refusal == :no_stub_room, "only stubs run short")
      refusals += 1
      continue
    }

    blocks.push(placed.block)
  }

  check(refusals > 10_000 and code.stub_count() > 10_000, "stubs run short")
  for block in reverse blocks { code.free(block) }
  check(code.stub_count() == 0, "no stub outlives its users")
}

// A dispatcher calls more scattered blocks than it has slots in reach, each by a long chain.
fn refuse_many_calls() {
  stub_reach = Reach { back: 1 << 20, forward: 1 << 20 }
  var code = Allocator.new(Machine { ..large, stubs_per_island: 256, stub_reach })
  var rng = random.new(1)
  calls = List.filled_by(1500, index => Call {
    target: code.allocate(64, near: rng.below(large.region_size)).block,
    offset: 4 * index,
  })

  _ = code.allocate(4 * calls.size, calls) catch refusal {
    return check(refusal == :no_stub_room, "only stubs run short")
  }

  fail Wrong { what: "1500 stubs don't fit in four islands" }
}

fn main() {
  pass_small_holes()
  run_out_of_stubs(large)
  stub_reach = Reach { back: 1 << 20, forward: 1 << 20 }
  run_out_of_stubs(Machine { ..large, stubs_per_island: 128, stub_reach })
  refuse_many_calls()
}
