// Loads for test/resizing.sh. Each takes under a second, and would take many minutes if a resize
// walked the blocks or the calls that it doesn't touch.
import reach { Allocator, BlockId, Call, Machine, Reach }
import /bench/machines { code_cache }
import ./checks { check, timed }

const cache = Machine { ..code_cache, region_size: 64 << 20 }
const busy_count = 200_000

fn count_pages(take code: Allocator) -> Int {
  var count = 0
  loop {
    _ = code.allocate(4096) catch _ { return count }
    count += 1
  }
}

fn reserve_and_trim() {
  var code = Allocator.new(cache), blocks = List<BlockId>()
  check(count_pages(code) == 12_288, "few blocks fit untrimmed")
  for _ in 0..300_000 {
    block = code.allocate(4096).block
    code.resize(block, 128)
    blocks.push(block)
  }

  for block in blocks { code.free(block) }
  check(count_pages(code) == 12_288, "no byte is lost")
}

// Every block calls the dispatcher, which gains four bytes and two calls for each, and then loses
// them again.
fn resize_a_busy_block() {
  everywhere = Reach { back: cache.region_size, forward: cache.region_size }
  var code = Allocator.new(Machine { ..cache, short_reach: everywhere, stubs_per_island: 0 })
  dispatcher = code.allocate(4, near: 32 << 20).block
  var refusals = 0
  for index in 0..busy_count {
    block = code.allocate(32, [Call { target: dispatcher }], near: 0).block
    code.resize(dispatcher, 4 * index + 4)
    for offset in [some(4 * index), none] { _ = code.link(dispatcher, block, offset) }
  }

  for index in reverse 1..busy_count {
    code.resize(dispatcher, 4 * index) catch _ { refusals += 1 }
    for number in [2 * index, 2 * index + 1] { code.unlink(dispatcher, number) }
    code.resize(dispatcher, 4 * index)
  }

  check(refusals == busy_count - 1, "a trim has to wait until its last call is unlinked")
}

fn main() {
  timed("reserve and trim", () => reserve_and_trim())
  timed("resize a busy block", () => resize_a_busy_block())
}
