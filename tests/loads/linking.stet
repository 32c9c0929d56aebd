// Loads for test/linking.sh. Each takes under a second, and would take many minutes if an operation
// walked the calls or the blocks that it doesn't touch.
import random { Rng }
import reach { Allocator, BlockId, Call, Machine, Reach }
import /bench/machines { code_cache }
import ./checks { Wrong, check, timed }

const cache = Machine { ..code_cache, region_size: 64 << 20 }
const busy_count = 200_000

// Every block calls the helper, and the dispatcher is linked to every block.
type Busy { code: Allocator, helper: BlockId, dispatcher: BlockId, blocks: List<BlockId> }

fn Busy.new() -> Busy {
  everywhere = Reach { back: cache.region_size, forward: cache.region_size }
  var code = Allocator.new(Machine { ..cache, short_reach: everywhere })
  (helper, dispatcher) = (code.allocate(64).block, code.allocate(64).block)
  blocks = List.filled_by(busy_count, _ => code.allocate(32, [Call { target: helper }]).block)
  for block in blocks { _ = code.link(dispatcher, block) }
  Busy { code, helper, dispatcher, blocks }
}

fn take_apart_busy_blocks() {
  var busy = Busy.new(), rng = random.new(1)
  edit code = busy.code
  second_helper = code.allocate(64).block
  check(code.callers_of(busy.helper)?.size == busy_count, "every call is listed")
  check(code.redirect(busy.helper, second_helper).calls.size == busy_count, "every call is moved")

  var calls = busy.blocks.map(block => (block, 0))
  for number in 0..busy_count { calls.push((busy.dispatcher, number)) }
  rng.shuffle(edit calls)
  for (block, number) in calls { code.unlink(block, number) }
  for block in busy.blocks + [busy.helper, second_helper, busy.dispatcher] { code.free(block) }
}

// Each of these touches only a call or two of the helper's and the dispatcher's.
fn work_beside_busy_blocks() {
  var busy = Busy.new(), refusals = 0
  edit code = busy.code
  for block in busy.blocks {
    code.unlink(busy.dispatcher, code.link(busy.dispatcher, busy.helper).number)
    check(code.redirect(busy.helper, busy.helper).calls.is_empty(), "nothing is moved")
    code.free_group([busy.helper, block]) catch _ { refusals += 1 }

    better = code.allocate(32, [Call { target: busy.helper }]).block
    check(code.redirect(block, better).calls.size == 1, "only the dispatcher's call is moved")
    code.free_group([block])
  }

  check(refusals == busy_count, "the helper is always called from outside")
}

// The block is placed with many calls to the other, and loses all of them or all but the last.
fn refuse_a_group_that_lost_its_calls(kept: Int) {
  var code = Allocator.new(Machine { ..cache, region_size: 1 << 20 })
  other = code.allocate(64).block
  block = code.allocate(64, List.filled(busy_count, Call { target: other, offset: 0 })).block
  for number in 0..busy_count - kept { code.unlink(block, number) }
  _ = code.link(other, block, 0)

  for _ in 0..1_000_000 {
    check(is_called_once(edit code, [block]), "the group is refused")
  }

  check(code.free_group([other, block]).is_empty(), "the two are freed together, with no stub")
}

// A block gets many calls, when it's placed or later. Some are redirected, and all but a few go, in
// any order. The refusals should then take some 20 ms, whatever its history.
fn refuse_a_group_with_any_history(edit rng: Rng) {
  var code = Allocator.new(Machine { ..cache, region_size: 1 << 20 })
  others = List.filled_by(3, _ => code.allocate(64).block)
  calls = List.filled_by(busy_count, _ => Call { target: others[rng.below(2)] })
  placed_count = if rng.chance(0.7) { busy_count } else { rng.below(busy_count) }
  block = code.allocate(64, calls[..placed_count]).block
  for call in calls[placed_count..] { _ = code.link(block, call.target) }
  _ = code.link(others[0], block)

  kept = List.filled_by(rng.below(6), _ => rng.below(busy_count))
  var lost = List.filled_by(busy_count, number => number).filter(number => not kept.has(number))
  match rng.below(3) {
    0 => lost.reverse()
    1 => rng.shuffle(edit lost)
    else => {}
  }

  redirect_at = rng.below(lost.size)
  for done, number in lost {
    if done == redirect_at { _ = code.redirect(others[1], others[2]) }
    code.unlink(block, number)
  }

  start = Clock.monotonic()
  for _ in 0..50_000 {
    check(is_called_once(edit code, [block]), "the group is refused")
  }

  check(Clock.monotonic() - start < 1s, "a refusal only pays for the calls that are left")
}

// Whether a group is refused, for one call from outside to its first block.
fn is_called_once(edit code: Allocator, group: [BlockId]) -> Bool {
  code.free_group(group) catch refusal { return refusal == :still_called(0, 1) }
  false
}

fn place_routine(edit code: Allocator, edit rng: Rng, edit live: List<BlockId>) {
  size = rng.between(16, 256)
  calls = List.filled_by(min(rng.below(5), live.size), _ => Call {
    target: live[rng.below(live.size)],
    offset: rng.below(size - 3),
  })

  live.push(code.allocate(size, calls).block)
}

fn evict_at_random() {
  var code = Allocator.new(cache), rng = random.new(1), live = List<BlockId>()
  for _ in 0..50_000 { place_routine(edit code, edit rng, edit live) }
  for _ in 0..200_000 {
    victim = live.swap_remove(rng.below(live.size))
    callers = code.callers_of(victim) else fail Wrong { what: "a live routine has a list" }
    for call in callers { code.unlink(call.caller, call.number) }
    code.free(victim)
    place_routine(edit code, edit rng, edit live)
  }

  stubs = code.stub_count()
  check(stubs > 10_000 and code.free_group(live).size == stubs, "every stub is returned")
  check(code.stub_count() == 0, "no stub outlives its users")
}

fn main() {
  timed("take apart busy blocks", () => take_apart_busy_blocks())
  timed("work beside busy blocks", () => work_beside_busy_blocks())
  timed("refuse a group with no calls left", () => refuse_a_group_that_lost_its_calls(0))
  timed("refuse a group with one call left", () => refuse_a_group_that_lost_its_calls(1))
  var rng = random.new(1)
  timed("refuse groups with any history", () => {
    for _ in 0..12 { refuse_a_group_with_any_history(edit rng) }
  })

  timed("evict at random", () => evict_at_random())
}
