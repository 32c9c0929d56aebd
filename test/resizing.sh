#!/bin/sh
# Fails if trimming loses bytes, or if other blocks or a block's calls make a resize slow. It needs
# an optimized build.
set -e

mkdir -p tmp
stet build test/loads/resizing.stet -o tmp/resizing
timeout 20 tmp/resizing
