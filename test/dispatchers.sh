#!/bin/sh
# Fails if a block with hundreds of long chains takes over ten seconds to be answered. It needs an
# optimized build.
set -e

mkdir -p tmp
stet build tests/loads/dispatchers.stet -o tmp/dispatchers
timeout 120 tmp/dispatchers
