# Reviews

## 2027-01-09, at 31ebeb7

Two bugs. In both, `allocate` refuses a block that has room. I saw no bad jump, overlap, lost byte
or panic, and nothing wrong in `resize`.

**Tried.** A separate model checked the answers to every operation, and the reasons for refusals, on
18,000 random machines of up to 2^56 bytes, with stale ids, ties, and extreme sizes, offsets and
weights. I also reordered a request's calls, varied their number, filled the islands, and ran the
README's example. Speed and memory held up with five million blocks, a refused request of 200,000
calls (2 s), a resize of a block with a million calls, and ten million rounds of link, resize and
unlink (14 MB throughout).

All the machines below have an alignment of 4, jumps of 4 bytes and stubs of 8. Unless it says
otherwise, an island has one slot, a stub reaches anywhere, and a call has weight 1.

### Bug 1: with every island empty, the order of a block's calls gets it refused
- **Input.** The region is 64 MiB (4096 bytes shows it too), jumps reach 300 each way, and there's
  an island every 256 bytes. Place four blocks of 248 bytes with no calls: T at 8, U at 264, V at
  520, and one more at 776. Ask for 248 bytes that call T at offset 0, U at 12, T at 92 and V at
  112.
- **Right answer.** It goes at 1032, with stubs at 768 for U, 1024 for both calls to T, and 1280 for
  V. That's just what the program gives if the call to U is listed last. The spec routes distant
  calls through shared stubs, NOTES.md says that slots are shared out so that each call "has one if
  that's possible", and README.md says that `no_stub_room` means the islands were too full.
- **What it did.** It refused with `no_stub_room`, though there's no stub anywhere and nearly all of
  the region is free. Of the 24 orders of those calls, 14 are refused. The random machines also
  showed such a block being granted, but at a worse address than one where its stubs fit.

### Bug 2: a block with over 256 calls is refused, though 6% of the region has room for it
- **Input.** The region is 1 MiB, jumps reach 32,768 each way, and there's an island every 16,384.
  1. For i from 0 to 63, place B[i], of 64 bytes, near 16,384 i + 8. But put B[16] near 266,144.
  2. For each i, link B[i] to B[(i + 32) mod 64] at offset 0. That fills every island, and the stub
     at 786,432 leads to B[16].
  3. Place X, of 64 bytes, near 790,000.
  4. Ask for 1204 bytes, with 300 calls to B[16] at offsets 0, 4, …, 1196, and then one to X at
     1200.
- **Right answer.** It goes in a hole from 756,032 to 817,996, where the call to X is direct and the
  others share the stub at 786,432, so no new stub is needed. NOTES.md only lets `allocate` miss
  room between samples about a hundredth of the region or one spacing apart. This is nearly four
  spacings.
- **What it did.** It refused with `no_stub_room`, as it does with 256 or 1000 calls to B[16]. It
  grants the request with 250 of them, or with `near: 790_000`, or if X's call has weight 10,000.

### For the owner to decide
README.md or NOTES.md names each of these, so they aren't counted as bugs. You closed the first
three before there was a `resize`, and the fourth is the open question in NOTES.md.
- **Another allocator's id now lets a resize give away live code.** Place 40 bytes in one allocator
  and 100 in another, both at 8. Resize the first's id to 4 in the second. That succeeds, and the
  second's next block of 96 bytes goes at 12, on top of the routine that's there.
- **Sampling nearly always misses a lone island with room.** The region is 256 KiB, jumps reach 100,
  and there are two slots every 256 bytes. Of the islands in reach of a hole, all but one have a
  stub. A block that needed two new stubs was refused for 19 of 20 choices of that island, and
  granted with `near` beside it.
- **One chain can wall off the region.** On the ticket's small machine, with stubs that reach 256,
  link P to R at offset 0. Linking S to Q is then refused until that call is unlinked.
- **A block that's placed with a call that has no offset may hardly be able to grow.** On the
  ticket's small machine, left empty, place 100 bytes, and then 16 that call them. They go at 108,
  and can't grow past 32 bytes (`jump_out_of_range`), though there's room for 148.
- **With chains, the order of the calls matters too,** since only first stubs are shared out. The
  region is 4096 bytes, jumps reach 300 and stubs 512, with an island every 256. Fill it with blocks
  of 248 bytes, and free the one at 3592. Another that calls 1800 at offset 108 and then 2056 at 212
  is refused, and is granted with the calls the other way round.
- **A large region costs memory before it's used.** A new allocator for 256 GiB, with 256 slots
  every 16 KiB, took 2 s and about 1.2 GB.
