#!/bin/sh
# Fails unless programs that import the package can be released, and then print what they should.
# An importer proves the package's claims again, without proofs/found, and this project's own proofs
# can pass where those don't. It takes a few minutes. Run it from the project's top.
set -eu

package=$PWD
work=$(mktemp -d)
trap 'rm -rf "$work"' EXIT

# Releases a new program whose whole source is standard input, and runs it.
release() {
  stet new "$work/$1" tool >&2
  (
    cd "$work/$1"
    rm -r src/rules.stet src/main.tests test
    cat > src/main.stet
    stet add "$package" local/reach >&2
    stet release -o out/program >&2
    out/program
  )
}

sed -n '/^```stet$/,/^```$/p' README.md | grep -v '^```' | release example > "$work/printed"
diff - "$work/printed" <<END
block at 264
jump to 64
jump to 56
stub at 56 to 50000
patch call 1: 296
erase [56]
hot's call 0
END

release smallest > "$work/printed" <<END
import local/reach { Allocator, Machine, Reach }

fn main() {
  var code = Allocator.new(Machine {
    region_size: 65_536,
    short_reach: Reach { back: 1024, forward: 1020 },
    jump_size: 4,
    stub_size: 8,
    island_spacing: 1024,
    stubs_per_island: 8,
    alignment: 4,
  })

  Console.print("{code.allocate(40).address}")
}
END
echo 64 | diff - "$work/printed"
