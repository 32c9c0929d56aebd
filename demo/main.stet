// A tiny translator. It lays out a few routines, prints the jumps that it would write, and then
// throws some of them away.
import reach { Allocator, BlockId, Call, Machine, Reach }

const machine = Machine {
  region_size: 4096,
  short_reach: Reach { back: 256, forward: 252 },
  jump_size: 4,
  stub_reach: Reach { back: 2048, forward: 2044 },
  stub_size: 4,
  island_spacing: 256,
  stubs_per_island: 4,
  alignment: 4,
}

fn emit(edit code: Allocator, name: Str, size: Int, calls: [Call], near: Int? = none) -> BlockId {
  placed = code.allocate(size, calls, near)
  Console.print("{name} is at {placed.address}")
  for route in placed.routes {
    way = if route.stubs.is_empty() { "directly" } else { "through {route.stubs}" }
    Console.print("  it calls {route.target} {way}")
  }

  for stub in placed.new_stubs { Console.print("  write a stub at {stub.from} to {stub.to}") }
  placed.block
}

fn discard(edit code: Allocator, name: Str, block: BlockId) {
  stubs = code.free(block) catch refusal {
    Console.print("{name} stays: {refusal}")
    return
  }

  Console.print("{name} is freed, with {stubs.size.with_noun("stub", "stubs")}")
}

fn main() {
  var code = Allocator.new(machine)
  copy_bytes = emit(edit code, "copy_bytes", 64, [])
  report_error = emit(edit code, "report_error", 96, [], near: 3900)

  // No address reaches both, so the call that runs more often is the one that stays direct.
  calls = [Call { target: copy_bytes, weight: 100, offset: 8 }, Call { target: report_error }]
  read_line = emit(edit code, "read_line", 48, calls)
  read_block = emit(edit code, "read_block", 40, calls)

  discard(edit code, "report_error", report_error)
  discard(edit code, "read_line", read_line)
  discard(edit code, "read_block", read_block)
  discard(edit code, "report_error", report_error)
}
