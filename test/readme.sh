#!/bin/sh
# Fails unless the example in README.md prints the lines that are shown below it.
set -e

fenced() { sed -n "/^\`\`\`$1\$/,/^\`\`\`\$/p" README.md | grep -v '^```'; }

mkdir -p tmp
trap 'rm -f tmp/readme.stet' EXIT
fenced stet | sed 's#local/reach#reach#' > tmp/readme.stet
stet run tmp/readme.stet > tmp/readme.txt
fenced text | diff - tmp/readme.txt
