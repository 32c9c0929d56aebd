# reach

An allocator for simulated machine code, as a Stet package. It places each block within short-branch
distance of the blocks that it calls. When no hole reaches them all, it keeps the heaviest set of
calls direct, and relays the rest through shared stubs in reserved islands. Calls can also be
linked, unlinked and redirected later, and a block can be resized where it stands. It only hands out
addresses, and writing the code is up to you.

Add it to a project with `stet add PATH/TO/THIS/FOLDER local/reach`. Your first `stet release`
proves the package's claims again, which takes a couple of minutes.

```stet
import local/reach { Allocator, Call, Machine, Reach }

fn main() {
  var code = Allocator.new(Machine {
    region_size: 65_536,
    short_reach: Reach { back: 1024, forward: 1020 },
    jump_size: 4,
    stub_size: 8,
    island_spacing: 1024,
    stubs_per_island: 8,
    alignment: 4,
  })

  hot = code.allocate(200).block
  cold = code.allocate(80, near: 50_000).block
  placed = code.allocate(48, [Call { target: hot, weight: 90, offset: 8 }, Call { target: cold }])

  Console.print("block at {placed.address}")  // 264
  for route in placed.routes { Console.print("jump to {route.first_hop()}") }  // 64, then 56
  for stub in placed.new_stubs { Console.print("stub at {stub.from} to {stub.to}") }  // 56 to 50000

  // The routine turned out to be shorter, so give the rest back.
  code.resize(placed.block, 32)

  // Move cold's callers to a better translation. Write the new stubs, patch the calls, and only
  // then erase the stubs that went.
  better = code.allocate(64).block
  moved = code.redirect(cold, better)
  for call in moved.calls { Console.print("patch call {call.number}: {call.route.first_hop()}") }
  Console.print("erase {moved.freed_stubs}")  // [56]
  code.free(cold)

  // This makes a cycle, which has to be freed as a group.
  Console.print("hot's call {code.link(hot, placed.block, offset: 16).number}")  // 0
  code.free_group([hot, placed.block])
}
```

demo/main.stet is a longer example, with a chain of stubs that two routines share.

| Call | What it does |
|-|-|
| `Allocator.new(machine)` | Starts with an empty region, or fails with a `BadMachine`. |
| `allocate(size, calls, near)` | Returns the block's id and address, a route for each call, and the new stubs to write. It fails with a `Refusal`. |
| `resize(block, size)` | Moves the block's end, to give bytes back or to grow into the hole after it. Its address and all calls stay as they are. It fails with a `ResizeRefusal`. |
| `link(caller, target, offset)` | Adds a call to a block that has been placed. Returns its number, its route and the new stubs to write. It fails with a `LinkRefusal`. |
| `unlink(caller, number)` | Removes a call, and returns the addresses of the stubs that were freed with it. It fails with an `UnlinkRefusal`. |
| `callers_of(block)` | Lists each call to the block, with its caller, number, offset and route, by the caller's address and then by number. Returns none once the block has been freed. |
| `redirect(source, target)` | Moves all the calls to one block over to another, or none. Returns the moved calls, the new stubs and the freed stubs. It fails with a `RedirectRefusal`. |
| `free(block)` | Returns the addresses of the stubs that were freed with it. It fails if another block still calls it, or it's already free. |
| `free_group(blocks)` | Does the same for blocks that only call each other. It fails with a `GroupRefusal`. |
| `address_of(block)`, `incoming_calls(block)` | Return none once the block has been freed. |
| `stub_count()` | Counts the stubs in use. |

- **A reach** is measured from the jump's first byte, and includes both limits. If your processor
  measures from the end of an n-byte jump, take n from `back` and add it to `forward`.
- **A call's `offset`** says where its jump is in the block. Without one, the route works for a jump
  anywhere in the block, which leaves fewer places for it.
- **A resize has to suit the block's own calls.** It's refused as `jump_outside_block` if it would
  cut off a jump, and as `jump_out_of_range` if a call with no offset would be out of range from the
  block's new end. Each names a call, which you can unlink, or link again with another offset.
- **A call's number** counts from 0 in its block: first the calls that it was placed with, then each
  that's linked. It never shifts, and is never reused.
- **A block may call itself.** That's listed and redirected like any other call, but isn't counted
  by `incoming_calls`, and doesn't stop a free.
- **A stub** reaches the whole region, unless the machine has a `stub_reach`. Then a route may be a
  chain of stubs.
- **An island** starts at each multiple of `island_spacing`, and a block has to fit between two. So
  make the spacing larger than your largest block, and no larger than the short reach.
- **`no_stub_room`** from `allocate` means that the islands were too full near every hole that was
  tried, or on a chain's way from it. The best hole is always tried, but the rest are sampled, so
  that a request never walks the region. That can only miss room that's narrower than about a
  hundredth of the region, or one spacing, however many calls the block has. From `link`, it means
  that no route exists. In a redirect, the old routes and those of earlier calls hold their slots.
  More `stubs_per_island` is the cure, unless a jump or a stub is too short to get to the next
  island.
- **A block of up to twelve calls** takes any hole that's tried if its stubs fit there, in any order
  of its calls, as long as stubs reach anywhere. Calls to one target share a new stub if that makes
  them fit. With more calls, or with chains, a hole may be passed over that another order would get.
- **A block's id** is only good in the allocator that gave it out. Another may take it for one of
  its own blocks.

## Speed
Finding a hole takes logarithmic time. With a million blocks of up to four calls each, a request
takes about 0.3 µs when its calls are local, and about 0.5 µs when half are distant. Freeing takes
a third as long.

**A large request can take seconds, whether it's granted or refused.** It may try a few hundred
holes, and each try costs up to 0.2 µs for each call and each stub. Once it would waste about a
second on stubs, it counts slots and rehearses its chains first, so that it seldom builds them at a
hole where they won't fit. Here jumps reach 32 KiB, with 256 slots every 16 KiB.

| Request | Stubs reach | Answer | Time |
|-|-|-|-|
| 1300 targets across 256 MiB | anywhere | refused | 0.06 s |
| The same, with 200,000 calls | anywhere or 1 MiB | refused | up to 9 s |
| 1020 targets across 256 MiB | 32 KiB | 2 million stubs | 1.5 s |
| 600 targets across 1 GiB | 32 KiB | 7 million stubs | 3 s |
| 512 targets at each end of 1 GiB | 32 KiB | 17 million stubs, in every slot | 8 s |
| 600 targets across 4 GiB | 32 KiB | 30 million stubs | 11 s |

The 9 s refusal is the slowest that's known, and the 8 s grant is the slowest known in 1 GiB. Both
grow in proportion to the calls and the stubs, and a request needs about 50 bytes for each stub. No
time limit is enforced. If chains passed both checks and still got stuck far from the block, about a
hundred holes could be tried in full, which would take minutes at these sizes. No such request has
been found, in over 2,000 random ones.

Linking and unlinking take logarithmic time, about 0.3 µs each. Listing and redirecting take about
0.2 and 0.6 µs for each call to the block. `free_group` takes time in proportion to the group's own
calls, even if it's refused, however many come from outside and however many its blocks have lost.

Resizing takes logarithmic time, about 0.2 µs. A block that has had up to 16 calls has them walked.
One with more has them indexed by its first resize, even one that's refused because of a call. That
takes up to about 1 µs and 60 bytes for each, and so does each call that it gains later.

A block takes 33 bytes, a call that it's placed with 20, a linked call about 100 and a stub about
20. They take up to twice as much in a region of over 4 GiB. An unlinked call's memory is reused,
though that of one from placement waits until its block is freed. A new allocator takes about 0.1 µs
and 20 bytes for each island, and a bit for each slot, however little of the region you use.

bench/cache.stet is a translator's code cache of a million routines, run with and without a limit on
a stub's reach. These times are from a machine where they vary by half between runs.

| Step | Stubs reach anywhere | Stubs reach 32 MiB |
|-|-|-|
| Place a million routines | 0.7 s | 0.9 s |
| Replace the first 200,000, each after freeing one at random | 0.6 s | 0.8 s |

Its memory peaks at about 145 MB, with the caller's list of ids.

**Don't look for a block to free by trying ids at random.** After some 260,000 replacements, fewer
than twenty of those million routines are uncalled, and finding one takes 60,000 tries. Instead,
evict the block that you want: unlink or redirect each call in `callers_of`, and then free it.
test/loads/linking.stet does that 200,000 times among 50,000 routines in 0.4 s.

    mkdir -p tmp && stet build bench/main.stet -o tmp/bench && tmp/bench 1000000
    stet build bench/cache.stet -o tmp/cache && tmp/cache 1000000 200000
    stet build test/loads/linking.stet -o tmp/linking && tmp/linking
    stet build test/loads/resizing.stet -o tmp/resizing && tmp/resizing
    stet build test/loads/dispatchers.stet -o tmp/dispatchers && tmp/dispatchers 100

## What's proved, checked and tested
**Proved,** for every machine and any series of operations, by claims in reach.stet and rules.stet:
- **Jumps are in range.** Each call's jump is inside its block, its route ends at its target, and
  every jump on it is in range to the byte, including the jumps in `new_stubs`.
- **The stubs that you write form the routes.** If you write each new stub, and erase those that are
  returned as freed, every route works for as long as its call is there. A new stub never overwrites
  one that's in use, even one that the same redirect frees.
- **A new block uses no stub if some hole reaches all its targets directly,** and such a request is
  never refused. A hole here is any aligned run of bytes that's in no block or island and has room
  for the padded block.
- **A call that's in range is direct** when it's linked or redirected, and such a link is never
  refused.
- **Blocks and stubs never overlap** or leave the region. Stubs are in islands, and blocks never
  are. A block never moves.
- **A resize changes one block's size, and no address, call or stub.** It only grows into free
  bytes. It's only refused if the block is unknown, the size is below 1 or there's no room, in that
  order, or else if the call that it names would stop working.
- **No byte is lost.** What a block gives up, by shrinking or by being freed, is in a hole again.
- **A stub is freed with its last user, and no sooner.** Each operation returns exactly the stubs
  that went, once each, and `stub_count` counts those that are left.
- **`callers_of` is exactly the calls that lead to the block,** in order, with their offsets and
  routes. No call leads to a block that has been freed.
- **A call keeps its number,** and `link` never reuses one. `unlink` removes just the call that you
  name, and succeeds exactly when it's there.
- **A redirect moves every call that leads to a block, or none.** It returns the calls that it
  moved, and changes no other.
- **You can free a block exactly when no other calls it,** and a group when no block outside it
  calls in. The blocks have to be allocated. A refusal gives the right reason, position and count,
  and `incoming_calls` is the number of calls from other blocks.
- **Freeing removes only the blocks that you name,** and their ids never find anything again.
- **A refusal changes no block, hole, call, route or stub.**

**Where the proofs stop:**
- They're about operations that return. It isn't proved that one always ends, or never panics. Some
  things are still checked at run time, and it's only tested that they pass: indexes, overflow, and
  the tables' consistency, such as that a stub that's being freed is listed under its target.
- They only promise that a request or a link is granted if all its calls can be direct. `allocate`
  can refuse a block whose stubs would fit, if its room lies between two samples, or it has chains
  or over twelve calls. Granting anything that needs stubs is only tested, as is granting a
  redirect, and which machines `Allocator.new` accepts.
- They take an id to mean whichever block it names in this allocator. If you pass `free` or `resize`
  an id from another, it may give away the bytes of a block that you're still using.
- The reason that `allocate` gives for a refusal is only tested. So is when `link` or `redirect`
  says `jump_trapped` or `no_stub_room`, and which call a redirect names. So is which call a resize
  names, if several would stop working.
- They say that a block's bytes were free, but not which free bytes it gets, or that its address is
  aligned.
- A refusal may rearrange the allocator's private tables. That this never affects a later answer is
  only tested, against an allocator that keeps nothing from a refused request.

**Only tested,** by the model in tests/model.tests, which also checks the rules above:
- A block goes at the aligned address where the most weight is direct, if its stubs are sure to fit
  there. They are if it has one distant call and that has a route, or if it has up to twelve calls,
  stubs reach anywhere, and some choice of targets for the free slots serves them all. Ties are
  broken by `near`, or by its default.
- A call that can be direct from there is, even when the block's other calls need stubs.
- A stub that's in reach is shared.
- `no_hole` means that no hole fits, and `no_stub_room` that the best one may lack room for stubs.
- `jump_trapped` means that a call could land on neither its target nor a stub, wherever they were.
- A link is only refused for `no_stub_room` if a search of every slot finds no route.
- A redirect gives just what linking each call in turn, and then unlinking the old ones, would.

The model's requests have up to twelve calls. It tries every byte of 400 small random machines. On
200 large ones, of up to 2^55 bytes, it tries each address at which anything changes. On 500 more
of both kinds, it mixes in links, unlinks, redirects and groups, and on another 300, resizes too.
On 300 more, each request has about as many distant targets as it has slots in reach.

Every answer is also compared with that of the plain allocator in tests/plain, on random machines
and a small code cache. That has its own islands, slots and holes, and shares only the arithmetic of
spans and of a jump's range. test/cache.sh compares a digest of a full-size cache's answers.

That sampling misses no wide room is tested on crowded machines, for blocks of up to 2050 calls, by
trying every hole after a refusal. The plain allocator leaves out what's done for requests with
millions of stubs. That's tested on small machines with a lower limit, and test/dispatchers.sh gives
full-size ones ten seconds each.

slow/release.sh releases programs that import the package, including the example above. The gate
doesn't run it, so run it after any change to the code or its proofs.

That requests don't walk the region is tested by a time limit, on half a million holes. Other
tests check that the sampling's work only grows in proportion to the block's jumps, and that it
leaves no wide part unsampled unless that's sure to fail. test/linking.sh puts a time limit on the
other operations, beside blocks that have 200,000 calls or have lost them, and test/resizing.sh does
the same for resizing. That linking and unlinking don't grow the tables is only tested too.
