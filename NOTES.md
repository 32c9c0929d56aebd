# Notes

## Rules that must always hold
1. Every jump that I'm given, from a block or from a stub, is within its range to the byte, and each
   route ends at the block that I asked to call. A call's jump stays inside its block and in range,
   so a resize that would cut it off or put it out of range is refused.
2. When I place a block, I get no stub if some hole reaches all my targets directly. When I link or
   redirect a call, I get none if it's in range from where its block is.
3. Nothing overwrites my code. Blocks and stubs never move, overlap or leave the region, and only
   stubs are in islands, however a block is resized. No stub that a redirect makes takes the slot of
   one that it frees.
4. Nothing is freed while it's in use, and nothing is lost. A stub stays for as long as some call
   goes through it, and is freed with the last one. What a block gives up, by shrinking or by being
   freed, can be allocated again.
5. I can't free a block that another still calls, unless I free that one in the same group. I can
   free any other block or group. A block's calls to itself don't count.
6. A refused operation changes nothing, so a redirect moves every call or none.
7. Finding a hole never walks the whole region, and no other operation is slowed much by blocks or
   calls that it doesn't touch. Calls that have gone don't slow it either, and endless linking and
   unlinking doesn't grow memory.
8. A block's list of callers is exactly the calls that lead to it.
9. A call's number never shifts, and its block never gives that number to another. Its route only
   changes when it's redirected.
10. A link is only refused for `no_stub_room` if no route exists.
11. If stubs have no `stub_reach`, or one that spans the region both ways, a block of up to twelve
    calls is never turned away from a hole that's tried and has room for its stubs, whatever the
    order of its calls.
12. However many calls a block has, it's granted if it would be granted at every hole from one to
    another that's more than the gap between samples away. So no search is cut short for its time.

## Other rules
Where a block goes:
- Among addresses with the same direct weight, the one with the most direct calls wins, then the
  one nearest to `near`, then the lower. So a call of weight 0 is still direct where that's free.
- `near` may be outside the region. By default it's the target of the first of the heaviest calls,
  or 0 for a block with no calls.
- The gap between samples is at most a hundredth of the region, rounded down to whole spacings, plus
  8/13 of a spacing. Even an empty region can be refused, if the block only fits at a few distances
  from an island. Holes that bring no new slot or stub into reach are sampled last.
- If many holes turn out to have no room for a block's stubs (at least 32, at a cost of 65,536
  jumps), the search stops going by weight, and tries where the most calls are direct. After as many
  again, it takes any room that it finds, working outward from `near`.
- A request is costly once its chains at the next hole, with the stubs that it has made in vain,
  come to 2^23. If its calls then get stuck at a hole, each stub takes the furthest free slot
  instead. After 2^24 stubs in vain, it takes any room that it finds, working outward from the
  middle of its targets.
- A dispatcher with a thousand chains across 1 GiB is answered within ten seconds, with no `near`,
  as far as rule 12 allows.

Where a stub goes:
- A call shares a stub that's in reach, even if a new one would make a shorter chain. Calls take
  the nearest free slots in the order that they're listed. If that leaves a call of a new block
  without one, the slots are shared out afresh, so that each has its own if that's possible. That
  only covers a chain's first stub.
- A redirect never shares the slots out afresh, and the old routes hold theirs until it's done.
- There's no island where only part of one would fit, and none at all if `stubs_per_island` is 0.

Sizes and offsets:
- A block's size is rounded up to the alignment, when it's placed or resized. Its jumps have to fit
  in the size that was last asked for, without that padding. A call's offset needn't be aligned.

What an answer names:
- If several reasons for a refusal apply, a link gives the first of: unknown caller, unknown target,
  jump outside the block, trapped jump, no stub room. A redirect names an unknown source before an
  unknown target, and is refused even if they're the same block.
- A resize gives the first of: unknown block, bad size, no room, jump outside the block, jump out of
  range. Of several jumps outside, it names the one with the largest offset, or else the one that
  lands highest, with ties to the higher number. Of several out of range, it names the one that
  lands lowest, with ties to the lower number.
- A group's positions count its repeats. Its outside calls are those from blocks that aren't in it.
- Stubs that go are listed call by call: by number for a block, block by block for a group, and in
  the list's order for a redirect.
