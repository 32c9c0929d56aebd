// The machine that the benchmarks here and the loads in tests/loads start from.
import reach { Machine, Reach }

// Jumps reach 32 KiB either way, and an eighth of the region is kept for stubs.
pub const code_cache = Machine {
  region_size: 256 << 20,
  short_reach: Reach { back: 32 << 10, forward: 32 << 10 },
  jump_size: 4,
  stub_size: 8,
  island_spacing: 16 << 10,
  stubs_per_island: 256,
  alignment: 4,
}
