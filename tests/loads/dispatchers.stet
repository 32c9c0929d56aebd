// Loads for test/dispatchers.sh. A dispatcher calls hundreds of distant blocks, each by a chain of
// thousands of stubs. Trying all those chains at each hole would take minutes.
import random { Rng }
import reach { Allocator, Call, Machine, Placement, Reach }
import /bench/machines { code_cache }
import ./checks { check }

const short_stubs = Machine { ..code_cache, stub_reach: Reach { back: 32_768, forward: 32_768 } }

fn place_targets(edit code: Allocator, addresses: [Int]) -> List<Call> {
  List.filled_by(addresses.size, index => Call {
    target: code.allocate(64, near: addresses[index]).block,
    offset: 4 * index,
  })
}

// Asks for a block with these calls, and checks the answer and its time. Returns the block's
// address, or none if it's refused.
fn dispatch(
  edit code: Allocator,
  machine: Machine,
  calls: [Call],
  near: Int? = none,
) -> ignorable Size? {
  (start, stubs_before) = (Clock.monotonic(), code.stub_count())
  answer = some(code.allocate(4 * calls.size, calls, near)) catch refusal {
    check(refusal == :no_stub_room, "only stubs run short")
    none
  }

  time = Clock.monotonic() - start
  outcome = if answer is some(placed) { "{placed.new_stubs.size} new stubs" } else { "refused" }
  Console.print("{calls.size} calls in {machine.region_size >> 20} MiB: {outcome}, {time.ms()} ms")
  check(time < 10s, "the answer comes within ten seconds")
  check(code.stub_count() == stubs_before + (answer?.new_stubs.size else 0), "no stub is left over")

  placed = try answer
  check_jumps(code, machine, calls, placed)
  placed.address
}

fn check_jumps(code: Allocator, machine: Machine, calls: [Call], placed: Placement) {
  for index, route in placed.routes {
    check(code.address_of(calls[index].target) == route.target, "a route ends at its target")
    var from = placed.address + (calls[index].offset else 0), limit = machine.short_reach
    for to in route.stubs + [route.target] {
      check(-limit.back <= to - from <= limit.forward, "every jump is in range")
      (from, limit) = (to, machine.stub_reach else panic("these stubs have a reach"))
    }
  }
}

// Returns the block's address and the number of its stubs, or none if it's refused.
fn evenly_spread(region_size: Size, count: Size, step: Int, near: Int? = none) -> (Int, Int)? {
  machine = Machine { ..short_stubs, region_size }
  var code = Allocator.new(machine)
  calls = place_targets(edit code, List.filled_by(count, index => step * index))
  (try dispatch(edit code, machine, calls, near), code.stub_count())
}

fn spread_targets_evenly() {
  check(evenly_spread(256 << 20, 520, 516_222) == (3_580_756, 2_069_867), "520 calls are granted")
  check(evenly_spread(256 << 20, 1020, 263_172) == (133_393_408, 2_089_012), "1020 are granted")
  check(evenly_spread(256 << 20, 1030, 260_616) is none, "1030 are refused")
  check(evenly_spread(1 << 30, 600, 1_789_569) == (155_659_388, 7_381_754), "600 are granted")
  middle = evenly_spread(256 << 20, 1020, 263_172, near: 134_217_728)
  check(middle is some((134_219_776, _)), "1020 calls are granted in the middle")
}

// The block fills a gap, and the jumps at each end only reach the island there. There are enough
// slots for one stub to each target, but those that are called from both ends need two.
fn call_from_both_ends() {
  machine = Machine { ..short_stubs, short_reach: Reach { back: 8192, forward: 8192 } }
  var code = Allocator.new(machine)
  calls = place_targets(edit code, List.filled_by(400, index => 671_088 * index))
  from_start = List.filled_by(200, index => Call { ..calls[2 * index], offset: 0 })
  from_end = List.filled_by(3384, index => Call { ..calls[index % 400], offset: 14_332 })
  check(
    dispatch(edit code, machine, from_start + from_end) is none,
    "400 stubs don't fit in an island",
  )
}

// Each target is called three times, and there are just as many as a jump has slots in reach. The
// chains get in each other's way beside the block, but only for the last few calls.
fn crowd_every_slot() {
  machine = Machine {
    ..short_stubs,
    short_reach: Reach { back: 24_576, forward: 24_576 },
    stub_reach: Reach { back: 32_768, forward: 20_000 },
  }

  var code = Allocator.new(machine), rng = random.new(1)
  centers = [100_000, 1_000_000, machine.region_size - 100_000]
  once = place_targets(edit code, List.filled_by(768, index => centers[index / 256]))
  var calls = once + once + once
  rng.shuffle(edit calls)
  for index in 0..calls.size { calls[index].offset = 4 * index }
  dispatch(edit code, machine, calls)
}

// The targets are scattered, or packed in a few clusters.
fn random_calls(edit code: Allocator, edit rng: Rng, machine: Machine) -> List<Call> {
  count = rng.between(400, 1200)
  centers = List.filled_by(if rng.chance(0.5) { count } else { rng.between(2, 8) }, _ => {
    rng.below(machine.region_size)
  })

  var calls =
    place_targets(edit code, List.filled_by(count, i => centers[i % centers.size]).sorted())
  match rng.below(3) {
    0 => calls.reverse()
    1 => rng.shuffle(edit calls)
    else => {}
  }

  if rng.chance(0.3) { calls[rng.below(count)].weight = 1000 }
  if rng.chance(0.3) {
    calls.append(calls[..100].map(call => Call { ..call, offset: none }))
  }

  calls
}

// Some ask for two dispatchers, so that the second meets the chains of the first.
fn random_dispatchers(seed: Int) {
  var rng = random.new(seed)
  limits = List.filled_by(2, _ => [32_768, 32_768, 40_000, 65_536, 131_072][rng.below(5)])
  machine = Machine {
    ..short_stubs,
    stub_reach: Reach { back: limits[0], forward: limits[rng.below(2)] },
  }

  var code = Allocator.new(machine)
  for _ in 0..rng.between(1, 2) {
    calls = random_calls(edit code, edit rng, machine)
    dispatch(edit code, machine, calls)
  }
}

// Its argument is how many random machines to try.
fn main() {
  for seed in 0..(Env.args().first()?.to_int() else 8) { random_dispatchers(seed) }
  spread_targets_evenly()
  call_from_both_ends()
  crowd_every_slot()
}
