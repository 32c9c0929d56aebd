# reach

This Stet package decides where a translator should put its machine code, on a processor whose short
jumps only reach a limited distance. It places each routine within reach of those that it calls, and
finds a way around for the calls that are too far. It only hands out addresses, and you write the
code.

A **block** is the run of bytes that holds one routine, and a **hole** is a run of free bytes. A
call is **direct** if its jump reaches the block that it calls, which is its target. Otherwise it
goes through a **stub**, which is one long jump that calls to the same target can share. If stubs
have a limited reach too, a call may need a **chain** of them. Stubs are kept in **islands**, which
are reserved at even spacings through the region. A **slot** is the room for one stub in an island.

## Placing blocks and writing their stubs
Add the package to your project with `stet add PATH/TO/THIS/FOLDER local/reach`. Your first
`stet release` proves its claims again, which takes a few minutes.

Describe your machine, and then ask for each block with its size and its calls. If some hole makes
all the calls direct, the block goes in one. Otherwise it goes where the most weight is direct.
Each call gets a route, which lists any stubs on its way. Write the stubs in `new_stubs`, and then
aim each call's jump at its route's `first_hop()`. Jumps within a block are your own business.

```stet
import local/reach { Allocator, Call, Machine, Reach }

fn main() {
  var code = Allocator.new(Machine {
    region_size: 65_536,
    short_reach: Reach { back: 1024, forward: 1020 },
    jump_size: 4,
    stub_size: 8,
    island_spacing: 1024,
    stubs_per_island: 8,
    alignment: 4,
  })

  hot = code.allocate(200).block
  cold = code.allocate(80, near: 50_000).block

  // No hole reaches both targets, so the lighter call gets a stub.
  calls = [Call { target: hot, weight: 90, offset: 8 }, Call { target: cold, offset: 20 }]
  placed = code.allocate(48, calls)
  Console.print("put the block at {placed.address}")
  for stub in placed.new_stubs { Console.print("write a stub at {stub.from} to {stub.to}") }
  for number, route in placed.routes { Console.print("aim call {number} at {route.first_hop()}") }

  // Move cold's callers to a better translation, and only erase the old stubs at the end.
  moved = code.redirect(cold, code.allocate(64).block)
  for stub in moved.new_stubs { Console.print("write a stub at {stub.from} to {stub.to}") }
  for call in moved.calls { Console.print("aim call {call.number} at {call.route.first_hop()}") }
  for address in moved.freed_stubs { Console.print("erase the stub at {address}") }
  code.free(cold)
}
```

It prints these lines. demo/main.stet is a longer example, in which two routines share a chain.

```text
put the block at 264
write a stub at 56 to 50000
aim call 0 at 64
aim call 1 at 56
aim call 1 at 312
erase the stub at 56
```

| Method | What it does |
|-|-|
| `allocate(size, calls, near)` | It places a block and routes its calls. `near` breaks ties between addresses. |
| `resize(block, size)` | It moves the block's end, to give bytes back or to grow into the next hole. |
| `link(caller, target, offset)` | It adds a call to a block, and returns its number, its route and any new stubs. |
| `unlink(caller, number)` | It removes a call, and returns the stubs to erase. |
| `redirect(source, target)` | It moves all the calls to one block over to another. |
| `free(block)` | It frees a block that no other calls, and returns the stubs to erase. |
| `free_group(blocks)` | It does the same for blocks that are only called by each other. |
| `callers_of(block)` | It lists the calls to a block, by their callers' addresses and then by number. |
| `address_of(block)`, `incoming_calls(block)` | They give a block's address, and count the calls to it from other blocks. |
| `stub_count()` | It counts the stubs in use. |

An operation that's refused fails with its reason, which you can match or print. A question about a
freed block returns none. A block numbers its calls from 0, in the order that it got them, and may
call itself. To evict a block, unlink or redirect each call in `callers_of`, and then free it.
Trying ids at random can take tens of thousands of tries to find a block that nothing calls.

## Limits
- A reach is measured from the jump's first byte, and includes both ends. If your processor measures
  from the end of an n-byte jump, take n from `back` and add it to `forward`. A stub reaches the
  whole region unless you give a `stub_reach`. Sizes, reaches and weights go up to 2^56.
- An island starts at each multiple of `island_spacing`, and a block has to fit between two. So make
  the spacing larger than your largest block, and no larger than the short reach.
- Give each call the `offset` of its jump if you can. Without one, the route has to work from
  anywhere in the block, which leaves fewer holes for it and can stop it from growing. A call is
  refused as `jump_trapped` if its jump may be too deep in its block to reach even a target or a
  stub that's right beside it.
- A resize is refused if it would cut off a call's jump or put it out of range. The refusal names a
  call, which you can unlink, or link again with another offset.
- `allocate` always tries the best hole, but only samples the others. So it can say `no_stub_room`
  when there's room that's narrower than about a hundredth of the region, or one spacing. If a block
  has chains or over twelve calls, their order can also cost it a hole. More `stubs_per_island` is
  the cure, unless a jump or a stub is too short to get to the next island.
- A run of full islands that's longer than a stub's reach is a wall that no new chain can cross. A
  dispatcher, which is a block with hundreds of distant targets, can fill the islands on one side
  with its chains, and so wall off later calls. A `near` in the middle of its targets helps, because
  its chains then go both ways.
- A block's id is only good in the allocator that gave it out. Another may take it for one of its
  own blocks, and give away bytes that you're still using.

## Costs
Finding a hole and resizing a block take logarithmic time. Among a million blocks, an ordinary
request takes under a microsecond. The first resize of a block that has had over 16 calls also
indexes them, which takes up to 1 µs and 60 bytes for each.

Linking and unlinking both walk the call's whole chain, even if it's shared. A link and its unlink
take about 0.4 µs through 31 stubs, and 36 µs through 8,191. Listing, redirecting and freeing do the
same for each call that they touch.

A large request can take seconds, whether it's granted or refused, and no time limit is enforced.
These are the worst known cases, for jumps that reach 32 KiB and 256 slots every 16 KiB.

| Request | Stubs reach | Answer | Time |
|-|-|-|-|
| 200,000 calls to 1300 targets across 256 MiB | anywhere or 1 MiB | refused | 9 s |
| 600 targets across 1 GiB | 32 KiB | 7 million stubs | 3 s |
| 512 targets at each end of 1 GiB | 32 KiB | 17 million stubs | 8 s |
| 600 targets across 4 GiB | 32 KiB | 30 million stubs | 11 s |

These times grow with the calls and the stubs, and a request needs about 50 bytes for each stub. One
whose chains kept getting stuck far from the block could take minutes, though none has been found.

A block takes 33 bytes, a call that it's placed with 20, a linked call about 100 and a stub about
20. They take up to twice as much in a region of over 4 GiB. A call from placement keeps its bytes
until its block is freed. A new allocator takes about 20 bytes for each island and a bit for each
slot, however little of the region you use.

## What's proved and what's only tested
The claims in reach.stet and rules.stet prove these rules for any machine and any operations.
- Each call's jump is inside its block, its route ends at its target, and every jump on the way is
  in range to the byte.
- If you write each new stub and erase each freed one, every route works for as long as its call is
  there. A new stub never overwrites one that's in use.
- If some hole reaches all of a new block's targets directly, the block is granted and uses no stub.
  A link that's in range is granted and direct, and a redirected call that's in range is direct.
- Blocks and stubs never overlap or leave the region. Stubs are in islands, and blocks never are. A
  block never moves, and the bytes that it gives up are in a hole again.
- A resize only changes one block's size. It's only refused if the block is unknown, the size is
  below 1, there's no room, or the call that it names would stop working.
- A stub is freed with its last user and no sooner, and each operation returns exactly those that
  went. `stub_count`, `incoming_calls` and `callers_of` are exact.
- A call keeps its number, which is never reused. `unlink` removes just the call that you name, and
  a redirect moves every call to its source and no other.
- You can free a block or a group exactly when it's allocated and nothing outside it calls in. Only
  those blocks go, and their ids never find anything again.
- A refusal changes no block, hole, call, route or stub.

The proofs are about operations that return. That each one ends, and never panics, is only tested.
So are these things:
- A block goes at the aligned address where the most weight is direct, if its stubs are sure to fit
  there, and a stub that's in reach is shared. Sampling misses no wide room.
- A block or a link that needs stubs is granted when it should be, and so is a redirect. A link only
  fails with `no_stub_room` if no route exists.
- `Allocator.new` accepts the right machines, and `allocate` gives the right reason for a refusal.
  So do `link` and `redirect` when they find no route, and a redirect or a resize names the right
  call when several are at fault.
- A refusal never affects a later answer, though it may rearrange private tables.
- No request walks the region, and endless linking and unlinking doesn't grow memory.

## Working on the package
NOTES.md has the rules that a change has to keep. Start reading at reach.stet, which has the whole
interface. It finds a hole with search.stet, keeps stubs in stubs.stet and keeps calls in
links.stet.

Run `stet prove --thorough` and `stet test --thorough --scripts`. The tests check the answers on
random machines against the model in tests/model.tests and the plain allocator in tests/plain. Keep
both apart from the code that they check. The scripts in test/ put time limits on the full-size
loads in tests/loads. Then run slow/release.sh, which checks that programs that import the package
can still be released.

bench/ has two benchmarks, which time single operations and a translator's code cache.

    mkdir -p tmp && stet build bench/main.stet -o tmp/bench && tmp/bench 1000000
    stet build bench/cache.stet -o tmp/cache && tmp/cache 1000000 200000
