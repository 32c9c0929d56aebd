#!/bin/sh
# Fails if trimming loses bytes, or if other blocks or a block's calls make a resize slow. It needs
# an optimized build.
set -e

mkdir -p tmp
stet build tests/loads/resizing.stet -o tmp/resizing
timeout 20 tmp/resizing
