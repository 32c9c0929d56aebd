#!/bin/sh
# Fails unless programs that import the package can be released, and then print what they should.
# An importer proves the package's claims again, without proofs/found, and this project's own proofs
# can pass where those don't. It takes a few minutes. Run it from the project's top.
set -eu

package=$PWD
work=$(mktemp -d)
trap 'rm -rf "$work"' EXIT

# Releases a new program whose whole source is standard input, and runs it.
release() {
  stet new "$work/$1" tool >&2
  (
    cd "$work/$1"
    rm -r src/rules.stet src/main.tests test
    cat > src/main.stet
    stet add "$package" local/reach >&2
    stet release -o out/program >&2
    out/program
  )
}

fenced() { sed -n "/^\`\`\`$1\$/,/^\`\`\`\$/p" README.md | grep -v '^```'; }

fenced stet | release example > "$work/printed"
fenced text | diff - "$work/printed"

# Releases a program that makes an allocator for the example's machine, and then runs these lines.
release_lines() {
  release "$1" > "$work/printed" <<END
import local/reach { Allocator, Machine, Reach }

fn main() {
  var code = Allocator.new(Machine {
    region_size: 65_536,
    short_reach: Reach { back: 1024, forward: 1020 },
    jump_size: 4,
    stub_size: 8,
    island_spacing: 1024,
    stubs_per_island: 8,
    alignment: 4,
  })

$2
}
END
}

release_lines smallest '  Console.print("{code.allocate(40).address}")'
echo 64 | diff - "$work/printed"

# What has to be proved depends on which operations a program uses, so try each, and then all.
count=0
all='  id = code.allocate(40).block'
for line in \
  '_ = code.link(id, id)' \
  '_ = code.callers_of(id)' \
  '_ = code.redirect(id, id)' \
  '_ = code.unlink(id, 0) catch _ {}' \
  'code.resize(id, 8)' \
  'Log.line("{code.address_of(id) else 0} {code.incoming_calls(id) else 0} {code.stub_count()}")' \
  'code.free(id)' \
  '_ = code.free_group([id]) catch _ {}'
do
  count=$((count + 1))
  release_lines "only_$count" "  id = code.allocate(40).block
  $line"
  all="$all
  $line"
done
release_lines all "$all"
