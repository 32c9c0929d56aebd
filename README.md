# reach

An allocator for simulated machine code, as a Stet package. It places each block within short-branch
distance of the blocks that it calls. When no hole reaches them all, it keeps the heaviest set of
calls direct, and relays the rest through shared stubs in reserved islands. It only hands out
addresses, and writing the code is up to you.

Add it to a project with `stet add PATH/TO/THIS/FOLDER local/reach`.

```stet
import local/reach { Allocator, Call, Machine, Reach }

fn main() {
  var code = Allocator.new(Machine {
    region_size: 65_536,
    short_reach: Reach { back: 1024, forward: 1020 },
    jump_size: 4,
    stub_size: 8,
    island_spacing: 1024,
    stubs_per_island: 8,
    alignment: 4,
  })

  hot = code.allocate(200).block
  cold = code.allocate(80, near: 50_000).block
  placed = code.allocate(48, [Call { target: hot, weight: 90, offset: 8 }, Call { target: cold }])

  Console.print("block at {placed.address}")  // 264
  for route in placed.routes { Console.print("jump to {route.first_hop()}") }  // 64, then 56
  for stub in placed.new_stubs { Console.print("stub at {stub.from} to {stub.to}") }  // 56 to 50000

  code.free(placed.block)  // The stub goes too, and now hot and cold can be freed.
}
```

demo/main.stet is a longer example, with a chain of stubs that two routines share.

| Call | What it does |
|-|-|
| `Allocator.new(machine)` | Starts with an empty region, or fails with a `BadMachine`. |
| `allocate(size, calls, near)` | Returns the block's id and address, a route for each call, and the new stubs to write. It fails with a `Refusal`. |
| `free(block)` | Returns the addresses of the stubs that were freed with it. It fails if the block is still called, or is already free. |
| `address_of(block)`, `incoming_calls(block)` | Return none once the block has been freed. |
| `stub_count()` | Counts the stubs in use. |

- **A reach** is measured from the jump's first byte, and includes both limits. If your processor
  measures from the end of an n-byte jump, take n from `back` and add it to `forward`.
- **A call's `offset`** says where its jump is in the block. Without one, the route works for a jump
  anywhere in the block, which leaves fewer places for it.
- **A stub** reaches the whole region, unless the machine has a `stub_reach`. Then a route may be a
  chain of stubs.
- **An island** starts at each multiple of `island_spacing`, and a block has to fit between two. So
  make the spacing larger than your largest block, and no larger than the short reach.
- **`no_stub_room`** means that the islands were too full near every hole that was tried, or on a
  chain's way from it. The best hole is always tried, but the rest are sampled, so that a request
  never walks the region. More `stubs_per_island` is the cure, unless a jump or a stub is too short
  to get to the next island.
- **A block's id** is only good in the allocator that gave it out. Another may take it for one of
  its own blocks.

## Speed
Finding a hole takes logarithmic time. With a million blocks of up to four calls each, a request
takes about 0.25 µs when its calls are local, and about 0.45 µs when half are distant. Freeing takes
a third as long. A large request that's refused can cost a few hundred times as much as granting it
would: 40 ms for a thousand calls, or 2 s if each needs a chain of a hundred stubs.

A block takes 25 bytes, a call 4 and a stub about 20. They take up to twice as much in a region of
over 4 GiB. A new allocator takes about 0.1 µs and 20 bytes for each island, and a bit for each
slot, however little of the region you use.

bench/cache.stet is a translator's code cache of a million routines, run with and without a limit on
a stub's reach. These times are from a machine where they vary by half between runs.

| Step | Stubs reach anywhere | Stubs reach 32 MiB |
|-|-|-|
| Place a million routines | 0.6 s | 0.8 s |
| Replace the first 200,000, each after freeing one at random | 0.5 s | 0.8 s |
| Replace two million | 13 minutes | 13 minutes |
| Peak memory, with the caller's list of ids | about 70 MB | 85 to 100 MB |

**Don't look for a block to free by trying ids at random.** After some 260,000 replacements, fewer
than twenty of those million routines are uncalled, and finding one takes 60,000 tries. A refused
`free` adds only 1 or 2 ns to the 4 or 5 that it takes to pick the id (or 10, if you look at the
reason), but the last row has 100 billion of them. Instead, keep a list of the uncalled blocks: a
new block is one, and after a `free`, so is each of its targets whose `incoming_calls` is 0.

    mkdir -p tmp && stet build bench/main.stet -o tmp/bench && tmp/bench 1000000
    stet build bench/cache.stet -o tmp/cache && tmp/cache 1000000 200000

## What's proved, checked and tested
**Proved,** for every machine and any series of operations, by claims in reach.stet and rules.stet:
- **Jumps are in range.** Each call gets a route that ends at its target, and every jump on it is in
  range to the byte, including the jumps in `new_stubs`.
- **The stubs that you write form the routes.** If you write each of `new_stubs`, and erase those
  that `free` returns, every route works for as long as its block is allocated. A new stub never
  overwrites one that's in use.
- **No stub is used when some hole reaches all the targets directly,** however many there are, and
  such a request is never refused. A hole here is any aligned run of bytes that's in no block or
  island and has room for the padded block.
- **Blocks and stubs never overlap** or leave the region. Stubs are in islands, and blocks never
  are. A block never moves.
- **A stub is freed with its last user, and no sooner.** `free` returns exactly the stubs that went,
  and `stub_count` counts those that are left.
- **`incoming_calls` is right.** It's the number of calls to the block from blocks that are
  allocated. `free` succeeds exactly when the block is allocated and that number is zero, and
  otherwise gives the right reason.
- **A freed block's id never finds anything again,** and no other block moves or goes.
- **A refusal changes nothing.** After `no_stub_room`, that means the same blocks, holes, routes and
  stubs.

**Where the proofs stop:**
- They're about operations that return. It isn't proved that one always ends, or never panics. Some
  things are still checked at run time, and it's only tested that they pass: indexes, overflow, and
  the tables' consistency, such as that a stub that's being freed is listed under its target.
- They promise that a request is granted if all its calls can be direct. Granting one that needs
  stubs is only tested, and so is the reason that `allocate` gives for a refusal, and which machines
  `Allocator.new` accepts.
- They say that a block's bytes were free, but not which free bytes it gets, or that its address is
  aligned.
- `no_stub_room` may leave the stubs' private tables arranged differently. It's only tested that no
  later answer shows this, against a twin that's never given the refused requests.

**Only tested,** by the model in tests/model.tests, which also checks the rules above:
- A block goes at the aligned address where the most weight is direct, if its stubs are sure to fit
  there. They are if it has one distant call and that has a route, or if stubs reach anywhere and
  each distant call can have an existing stub or a slot of its own. Ties are broken by `near`, or by
  its default.
- A call that can be direct from there is, even when the block's other calls need stubs.
- A stub that's in reach is shared.
- `no_hole` means that no hole fits, and `no_stub_room` that the best one may lack room for stubs.
- `jump_trapped` means that a call could land on neither its target nor a stub, wherever they were.

The model's requests have up to twelve calls. It tries every byte of 400 small random machines. On
200 large ones, of up to 2^55 bytes, it tries each address at which anything changes.

Every answer is also compared with that of the plain allocator in tests/plain, on random machines
and a small code cache. That has its own islands, slots and holes, and shares only the arithmetic of
spans and of a jump's range. test/cache.sh compares a digest of a full-size cache's answers.

That requests don't walk the region is tested by a time limit, on half a million holes. Other
tests check that the sampling visits every part of the region, and that its work only grows in
proportion to the block's jumps.
