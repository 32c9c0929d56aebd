#!/bin/sh
# Fails if a lemma leaves the prover to infer that its numbers fit in code's. That's enough in this
# project, but can fail in a program that imports it, and stop its release. So say it in a `require`.
set -e

mkdir -p tmp
lemmas=$(sed -n 's/^\(pub \)\{0,1\}proof fn \([a-z_0-9]*\).*/\2/p' *.stet proofs/*.stet)
stet prove reach.stet $lemmas --thorough -v > tmp/lemmas.txt 2>&1
grep -q '^proofs/.*: proved' tmp/lemmas.txt
if grep 'for values that code can hold' tmp/lemmas.txt; then exit 1; fi
