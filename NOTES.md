# Notes

## Open questions about the spec
- **Where in a block is a call's jump?** The spec's request has only a size and weighted targets,
  but a distance in exact bytes needs a starting point. A call may give its jump's offset. If it
  doesn't, its route has to work wherever in the block the jump is put.
- **How far does a stub jump?** The spec doesn't say, so the caller does. By default a stub reaches
  the whole region. If it reaches less, a route is a chain of stubs.
- **What are the weights for?** They're taken to say how often each call runs. When no hole reaches
  every target, the block goes where the most weight is direct.

## Rules that must always hold
1. Every jump that I'm given, from a block or from a stub, is within its range to the byte, and each
   route ends at the block that I asked to call.
2. I get no stub when some hole reaches all my targets directly.
3. Nothing overwrites my code: blocks and stubs never overlap or leave the region, and only stubs
   are in islands.
4. A stub stays for as long as some call goes through it, and is freed with the last one.
5. I can't free a block that another still calls, and I can free any other.
6. A refused request changes nothing.
7. Finding a hole never walks the whole region.
