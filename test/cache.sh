#!/bin/sh
# Fails if the code cache's answers differ from those that the untuned allocator gave. The first load
# is full size, and stops as uncalled routines run out. The second is small, and goes well past that.
set -e

mkdir -p tmp
stet build bench/cache.stet -o tmp/cache
tmp/cache 1000000 262000 > tmp/cache.txt
tmp/cache 20000 40000 >> tmp/cache.txt
diff - tmp/cache.txt <<END
stubs reach anywhere: 1021733 stubs, 0 blocks and 23532343 frees refused, digest 14418116598262289888
stubs reach 32 MiB: 1733233 stubs, 0 blocks and 23532343 frees refused, digest 6266795226803120416
stubs reach anywhere: 19734 stubs, 0 blocks and 48559995 frees refused, digest 5732071884908473764
stubs reach 32 MiB: 19734 stubs, 0 blocks and 48559995 frees refused, digest 5732071884908473764
END
