#!/bin/sh
# Fails if large, fragmented or crowded regions make requests slow. It needs an optimized build.
set -e

mkdir -p tmp
stet build tests/loads/scale.stet -o tmp/scale
timeout 60 tmp/scale
