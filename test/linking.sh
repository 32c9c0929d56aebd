#!/bin/sh
# Fails if busy blocks or eviction make the operations on calls slow. It needs an optimized build.
set -e

mkdir -p tmp
stet build tests/loads/linking.stet -o tmp/linking
timeout 20 tmp/linking
