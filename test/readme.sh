#!/bin/sh
# Runs each example in README.md, and checks that it prints what its comments say.
set -eu
mkdir -p tmp
trap 'rm -f tmp/readme.stet' EXIT

examples=$(grep -c '^```stet$' README.md)
for wanted in $(seq "$examples"); do
  # Inside the package, its name has no scope.
  awk -v wanted="$wanted" '/^```/ { is_inside = /stet/ && ++seen == wanted; next } is_inside' \
    README.md | sed 's|^import clocks/|import |' > tmp/readme.stet
  expected=$(sed -n 's|.*Console\.print.*  // ||p' tmp/readme.stet)
  printed=$(stet run tmp/readme.stet)
  if [ -z "$printed" ] || [ "$printed" != "$expected" ]; then
    printf 'Example %s should print:\n%s\nbut printed:\n%s\n' "$wanted" "$expected" "$printed"
    exit 1
  fi
done
