# Reviews

## 2027-01-09, at 31ebeb7

Two bugs. In both, `allocate` refuses a block that has room. I saw no bad jump, overlap, lost byte
or panic, and nothing wrong in `resize`.

**Tried.** A separate model checked the answers to every operation, and the reasons for refusals, on
18,000 random machines of up to 2^56 bytes, with stale ids, ties, and extreme sizes, offsets and
weights. I also reordered a request's calls, varied their number, filled the islands, and ran the
README's example. Speed and memory held up with five million blocks, a refused request of 200,000
calls (2 s), a resize of a block with a million calls, and ten million rounds of link, resize and
unlink (14 MB throughout).

All the machines below have an alignment of 4, jumps of 4 bytes and stubs of 8. Unless it says
otherwise, an island has one slot, a stub reaches anywhere, and a call has weight 1.

### Bug 1: with every island empty, the order of a block's calls gets it refused
- **Input.** The region is 64 MiB (4096 bytes shows it too), jumps reach 300 each way, and there's
  an island every 256 bytes. Place four blocks of 248 bytes with no calls: T at 8, U at 264, V at
  520, and one more at 776. Ask for 248 bytes that call T at offset 0, U at 12, T at 92 and V at
  112.
- **Right answer.** It goes at 1032, with stubs at 768 for U, 1024 for both calls to T, and 1280 for
  V. That's just what the program gives if the call to U is listed last. The spec routes distant
  calls through shared stubs, NOTES.md says that slots are shared out so that each call "has one if
  that's possible", and README.md says that `no_stub_room` means the islands were too full.
- **What it did.** It refused with `no_stub_room`, though there's no stub anywhere and nearly all of
  the region is free. Of the 24 orders of those calls, 14 are refused. The random machines also
  showed such a block being granted, but at a worse address than one where its stubs fit.

### Bug 2: a block with over 256 calls is refused, though 6% of the region has room for it
- **Input.** The region is 1 MiB, jumps reach 32,768 each way, and there's an island every 16,384.
  1. For i from 0 to 63, place B[i], of 64 bytes, near 16,384 i + 8. But put B[16] near 266,144.
  2. For each i, link B[i] to B[(i + 32) mod 64] at offset 0. That fills every island, and the stub
     at 786,432 leads to B[16].
  3. Place X, of 64 bytes, near 790,000.
  4. Ask for 1204 bytes, with 300 calls to B[16] at offsets 0, 4, …, 1196, and then one to X at
     1200.
- **Right answer.** It goes in a hole from 756,032 to 817,996, where the call to X is direct and the
  others share the stub at 786,432, so no new stub is needed. NOTES.md only lets `allocate` miss
  room between samples about a hundredth of the region or one spacing apart. This is nearly four
  spacings.
- **What it did.** It refused with `no_stub_room`, as it does with 256 or 1000 calls to B[16]. It
  grants the request with 250 of them, or with `near: 790_000`, or if X's call has weight 10,000.

### For the owner to decide
README.md or NOTES.md names each of these, so they aren't counted as bugs. You closed the first
three before there was a `resize`, and the fourth is the open question in NOTES.md.
- **Another allocator's id now lets a resize give away live code.** Place 40 bytes in one allocator
  and 100 in another, both at 8. Resize the first's id to 4 in the second. That succeeds, and the
  second's next block of 96 bytes goes at 12, on top of the routine that's there.
- **Sampling nearly always misses a lone island with room.** The region is 256 KiB, jumps reach 100,
  and there are two slots every 256 bytes. Of the islands in reach of a hole, all but one have a
  stub. A block that needed two new stubs was refused for 19 of 20 choices of that island, and
  granted with `near` beside it.
- **One chain can wall off the region.** On the ticket's small machine, with stubs that reach 256,
  link P to R at offset 0. Linking S to Q is then refused until that call is unlinked.
- **A block that's placed with a call that has no offset may hardly be able to grow.** On the
  ticket's small machine, left empty, place 100 bytes, and then 16 that call them. They go at 108,
  and can't grow past 32 bytes (`jump_out_of_range`), though there's room for 148.
- **With chains, the order of the calls matters too,** since only first stubs are shared out. The
  region is 4096 bytes, jumps reach 300 and stubs 512, with an island every 256. Fill it with blocks
  of 248 bytes, and free the one at 3592. Another that calls 1800 at offset 108 and then 2056 at 212
  is refused, and is granted with the calls the other way round.
- **A large region costs memory before it's used.** A new allocator for 256 GiB, with 256 slots
  every 16 KiB, took 2 s and about 1.2 GB.

## 2027-01-09, at 0eb06d4

Two more bugs: a program that imports the package can't be released, and one `allocate` can take
minutes. I looked where the review above didn't, and didn't retry its bugs, since the code is the
same.

**Tried.** I added the package to other projects, and built, proved and released them. A separate
model followed 1,230 small machines for 2,500 steps each, with over 600 stubs to one target, and
checked sharing, the order of freed stubs and which call a resize names. I ran the code cache with
fewer slots and shorter stubs, and tested some 2,000 of its refusals by placing the block and then
linking its calls, at 1,000 addresses each. Two had room, in less than the hundredth of the region
that sampling may miss. I also reused one id's row over 2^32 times. Memory stayed flat while 40
million calls were redirected, and over 20 million resizes of a busy block. None of that showed a
bug.

### Bug 1: a program that imports the package can't be released
- **Input.** With Stet 55, run `stet new app tool`. In app, remove the sample's rules and tests, and
  make README.md's example its src/main.stet. Run `stet add PATH/TO/THIS/FOLDER local/reach`, and
  then `stet release`. A program that only calls `Allocator.new` and `allocate(40)` shows it too.
- **Right answer.** It's released. The spec asks for "a package that other programs import", and a
  release is how a Stet program ships. The smaller program is released with the package as it was at
  5bbdbcf, before linking, but not as it was at 7973447.
- **What it did.** It built nothing, and said `release: FAILED: 2 claims aren't proved
  (deps/local.reach/proofs/calls.stet:234, deps/local.reach/proofs/links.stet:83)`. The program's
  `stet prove` fails on the same two. It's no better with `--fresh` or `--thorough`, or with this
  project's proofs/found copied in.
- **The gate doesn't show it.** `stet prove --thorough` and `stet release` pass in this project. In
  the program, `stet prove deps` passes, and `stet run` and `stet build` work. I haven't settled
  whether the package or the toolchain is at fault.

### Bug 2: placing one block takes over three minutes, where half a second would do
- **Input.** The region is 1 GiB, with an alignment of 4, jumps of 4 bytes, and an island of 256
  stubs of 8 bytes every 16 KiB. Both jumps and stubs reach 32 KiB each way. For i from 0 to 599,
  place B[i], of 64 bytes, near 1,789,569 i. Then ask for a dispatcher of 2400 bytes that calls each
  B[i] at offset 4 i, with weight 1 and no `near`.
- **Right answer.** It's granted in seconds at most, as it is with `near: 536_870_912`, which takes
  0.4 s. The region is all but empty, and has no stub. README.md only warns of such a cost for a
  request that's refused, and the worst time that it gives is 2 s.
- **What it did.** It granted the request after 194 s, in an optimized build. The same layout in
  256 MiB takes 45 s, or 0.1 s with `near` in the middle. There, 500 targets take 0.2 s without
  `near`, and 520 take 20 s.

### For the owner to decide
README.md or NOTES.md names the first three, so they aren't counted as bugs.
- **A refusal can take over a minute, and still miss room.** In bug 2's layout in 256 MiB, a
  dispatcher for 1020 targets was refused after 90 s. With `near` in the middle, it's granted in
  0.2 s.
- **Walls of full islands come up in the ordinary cache load.** In bench/cache.stet, if stubs reach
  1 MiB, 7,800 of the first 200,000 routines are refused, with 11% of the slots in use. Of the whole
  million, 13% are. None of the 336 refusals that I probed had room at any address that I tried.
- **A refused `free_group` keeps paying for calls that are gone.** For a block that was placed with
  200,000 calls and has lost them all, each refusal takes 150 µs. That bends rule 7 in NOTES.md.
- **With chains, linking and unlinking aren't logarithmic,** as README.md says they are. Through a
  shared chain of 8,191 stubs, each takes about 18 µs, even an unlink that frees nothing.
