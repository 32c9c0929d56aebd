// Times a translator's code cache in steady use. It fills the cache with routines, and then places
// more, each after freeing one at random. The digest covers every address and route, so two builds
// that print the same one agree.
//
// With no arguments it takes many minutes. The replacements use up the routines that nobody calls,
// and from then on it takes tens of thousands of tries to find one.
import random { Rng }
import reach { Allocator, BlockId, Call, Machine, Placement, Reach }
import ./machines { code_cache }

const helper_count = 200
const recent_count = 50

type Cache {
  code: Allocator,
  rng: Rng = random.new(1),
  helpers: List<BlockId> = [],
  live: List<BlockId> = [],
  // The latest routines that are still live, oldest first.
  recent: Deque<BlockId> = Deque(),
  calls: List<Call> = [],
  refused_blocks: Int = 0,
  refused_frees: Int = 0,
  digest: u64 = 0,
}

fn Cache.note(edit self, number: Int) { @digest = (@digest ^ u64(number)) *% 0x100_0000_01b3 }

fn Cache.note_placement(edit self, placed: Placement) {
  @note(placed.address)
  for route in placed.routes {
    for stub in route.stubs { @note(stub) }
    @note(route.target)
  }

  for stub in placed.new_stubs { @note(stub.from + stub.to) }
}

fn Cache.pick_size(edit self) -> Int {
  4 * @rng.between(4, if @rng.below(50) == 0 { 1024 } else { 64 })
}

fn Cache.pick_target(edit self) -> BlockId {
  kind = @rng.below(10)
  if kind < 3 or @recent.is_empty() { return @helpers[@rng.below(@helpers.size)] }
  if kind < 9 { @recent[@rng.below(@recent.size)] } else { @live[@rng.below(@live.size)] }
}

fn Cache.place_routine(edit self) {
  size = @pick_size()
  @calls.clear()
  for _ in 0..@rng.below(7) {
    target = @pick_target()
    @calls.push(Call { target, weight: 1 << @rng.below(10), offset: 4 * @rng.below(size / 4) })
  }

  placed = @code.allocate(size, @calls) catch _ {
    @refused_blocks += 1
    return
  }

  @note_placement(placed)
  @live.push(placed.block)
  if @recent.size == recent_count { _ = @recent.pop_front() }
  @recent.push_back(placed.block)
}

fn Cache.free_routine(edit self) {
  loop {
    index = @rng.below(@live.size)
    stubs = @code.free(@live[index]) catch _ {
      @refused_frees += 1
      continue
    }

    for stub in stubs { @note(stub) }
    freed = @live.swap_remove(index)
    if @recent.any(block => block == freed) { @recent.retain(block => block != freed) }
    return
  }
}

fn run(name: Str, stub_reach: Reach?, routines: Int, replacements: Int) {
  start = Clock.monotonic()
  var cache = Cache { code: Allocator.new(Machine { ..code_cache, stub_reach }) }
  for _ in 0..helper_count {
    cache.helpers.push(cache.code.allocate(cache.pick_size()).block)
  }

  for _ in 0..routines { cache.place_routine() }

  filled = Clock.monotonic()
  for _ in 0..replacements {
    cache.free_routine()
    cache.place_routine()
  }

  end = Clock.monotonic()
  Log.line("{(filled - start).ms()} ms to fill, and {(end - filled).ms()} ms to replace")
  Console.print(
    "{name}: {cache.code.stub_count()} stubs, {cache.refused_blocks} blocks and "
      + "{cache.refused_frees} frees refused, digest {cache.digest}"
  )
}

fn main() -> u8 {
  counts = Env.args().map(argument => argument.to_int() else 0)
  routines = counts.get(0) else 1_000_000
  replacements = counts.get(1) else 2_000_000
  if min(routines, replacements) < 1 {
    Log.line("usage: cache [ROUTINES [REPLACEMENTS]]")
    return 2
  }

  run("stubs reach anywhere", none, routines, replacements)
  run("stubs reach 32 MiB", Reach { back: 32 << 20, forward: 32 << 20 }, routines, replacements)
  0
}
