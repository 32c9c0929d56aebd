# Notes

## Open questions about the spec
- **Where in a block is a call's jump?** The spec's request has only a size and weighted targets,
  but a distance in exact bytes needs a starting point. A call may give its jump's offset. If it
  doesn't, its route has to work wherever in the block the jump is put.
- **How far does a stub jump?** The spec doesn't say, so the caller does. By default a stub reaches
  the whole region. If it reaches less, a route is a chain of stubs.
- **What are the weights for?** They're taken to say how often each call runs. When no hole reaches
  every target, the block goes where the most weight is direct.
- **May a request be refused while some hole could still serve it?** Trying every hole for room for
  stubs would walk the region, which the spec forbids. So once the best hole's islands prove full,
  the others are sampled, at steps of up to about a hundredth of the region (or one spacing, if
  that's more). `no_stub_room` can miss room that lies between two samples, even in an empty
  region if the block only fits at a few distances from an island. A block whose calls could all be
  direct is never refused.
- **Should islands keep slots back for chains that are passing through?** They don't. If stubs have
  a limited reach, a run of full islands that's longer than that walls in the blocks behind it,
  which may then get no new callers. With 128 stubs every 16 KiB, a stub reach of 1 MiB and random
  calls, that happened after 1 MiB of a 64 MiB region. Keeping slots back would refuse other
  requests sooner.
- **Must routines be able to call each other?** A request can only name blocks that are already
  placed, so mutually recursive routines have to share a block. Allowing cycles would need a way to
  add calls later, and to free a cycle.
- **Should an allocator recognize another's ids?** It doesn't, so `free` with such an id may free an
  unrelated block. Telling them apart would need a tag from the caller, and wider ids.
- **Is the code cache's load meant to be nearly all refusals?** The tuning ticket frees "live
  routines at random until one goes". After about 260,000 of its two million replacements hardly any
  routine is uncalled, so a run makes 100 billion refused frees, whatever the allocator.
  bench/cache.stet does just that, and takes "the 50 latest routines" to mean ones that are live.

## Rules that must always hold
1. Every jump that I'm given, from a block or from a stub, is within its range to the byte, and each
   route ends at the block that I asked to call.
2. I get no stub when some hole reaches all my targets directly.
3. Nothing overwrites my code: blocks and stubs never overlap or leave the region, and only stubs
   are in islands.
4. A stub stays for as long as some call goes through it, and is freed with the last one.
5. I can't free a block that another still calls, and I can free any other.
6. A refused request changes nothing.
7. Finding a hole never walks the whole region.

## Other rules
- Jumps within a block are the translator's business.
- Blocks and stubs never move, and a route never changes.
- Among addresses with the same direct weight, the one with the most direct calls wins, then the
  one nearest to `near`, then the lower. So a call of weight 0 is still direct where that's free.
- If many holes turn out to have no room for a block's stubs (at least 32, at a cost of 65,536
  jumps), the search stops going by weight, and tries where the most calls are direct. After as many
  again, it takes any room that it finds, working outward from `near`.
- Otherwise `near` only breaks ties. It may be outside the region. By default it's the target of the
  first of the heaviest calls, or 0 for a block with no calls.
- A call shares a stub that's in reach, even if a new one would make a shorter chain. Calls take
  the nearest free slots in the order that they're listed. If that leaves one without, the slots are
  shared out afresh, so that each has one if that's possible. That only covers a chain's first stub.
- A block's size is rounded up to the alignment. A call's offset needn't be aligned.
- There's no island where only part of one would fit, and none at all if `stubs_per_island` is 0.
- A call is refused as `jump_trapped` if its jump may be too deep in its block to reach its target
  or a stub, even one that's right beside the block. Giving the jump's offset often cures that.
- Sizes, reaches and weights go up to 2^56.
