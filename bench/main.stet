// Times the allocator on a translator's kind of load. Its argument is the number of blocks.
import random { Rng }
import reach { Allocator, BlockId, Call, Machine, Reach }
import ./machines { code_cache }

// The region grows with the load, and a sixteenth of it is kept for stubs.
fn machine_for(blocks: Int) -> Machine {
  Machine {
    ..code_cache,
    region_size: (blocks * 256).round_up(16_384),
    short_reach: Reach { back: 32_768, forward: 32_764 },
    stubs_per_island: 128,
  }
}

type Load {
  code: Allocator,
  rng: Rng,
  blocks: List<BlockId> = [],
  calls: List<Call> = [],
  direct: Int = 0,
  relayed: Int = 0,
  refused: Int = 0,
}

// Most calls are to recent blocks. The rest are to one of a few helpers, or to any block at all.
fn Load.pick_target(edit self, distant_percent: Int) -> BlockId {
  count = @blocks.size
  if @rng.below(100) >= distant_percent { return @blocks[count - 1 - @rng.below(min(count, 50))] }
  @blocks[@rng.below(if @rng.below(4) > 0 { min(count, 16) } else { count })]
}

fn Load.allocate(edit self, distant_percent: Int) {
  size = 16 + 4 * @rng.below(56)
  @calls.clear()
  for _ in 0..min(@rng.below(5), @blocks.size) {
    target = @pick_target(distant_percent)
    @calls.push(Call { target, weight: 1 + @rng.below(100), offset: 4 * @rng.below(size / 4) })
  }

  placed = @code.allocate(size, @calls) catch _ {
    @refused += 1
    return
  }

  @blocks.push(placed.block)
  for route in placed.routes {
    if route.stubs.is_empty() { @direct += 1 } else { @relayed += 1 }
  }
}

fn report(name: Str, count: Int, start: MonotonicTime) {
  Console.print("{name.pad_end(34)}{(Clock.monotonic() - start).micros() * 1000 / count} ns each")
}

fn time_load(name: Str, count: Int, distant_percent: Int) {
  var load = Load { code: Allocator.new(machine_for(count)), rng: random.new(1) }
  var start = Clock.monotonic()
  for _ in 0..count { load.allocate(distant_percent) }
  report("allocate, {name}", count, start)
  Console.print(
    "  {load.direct} direct calls, {load.relayed} through {load.code.stub_count()} stubs, "
      + "{load.refused} refusals"
  )

  start = Clock.monotonic()
  for block in reverse load.blocks { load.code.free(block) }
  report("free", load.blocks.size, start)
}

// Every other block is freed, and then no hole but the last is large enough.
fn time_fragmented(count: Int) {
  var code = Allocator.new(Machine { ..machine_for(count), stubs_per_island: 0 })
  blocks = List.filled_by(2 * count, _ => code.allocate(16).block)
  for index in 0..blocks.size by 2 { code.free(blocks[index]) }

  var rng = random.new(1)
  start = Clock.monotonic()
  for _ in 0..count { _ = code.allocate(32, near: rng.below(32 * count)) }
  report("allocate, past small holes", count, start)
}

fn main() -> u8 {
  count = (Env.args().first()?.to_int()) else 0
  if count < 1 {
    Log.line("usage: bench BLOCKS")
    return 2
  }

  time_load("local calls", count, 0)
  time_load("10% distant calls", count, 10)
  time_load("50% distant calls", count, 50)
  time_fragmented(count)
  0
}
