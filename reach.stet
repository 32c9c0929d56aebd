// An allocator for machine code that places each block within short-branch distance of the blocks
// that it calls, and relays the calls that it can't through shared stubs.

pub module
