# reach

An allocator for simulated machine code, as a Stet package. It places each block within short-branch
distance of the blocks that it calls, and relays the calls that it can't through shared stubs.
