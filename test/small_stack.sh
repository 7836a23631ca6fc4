#!/bin/sh
# JavaScript and Wasm have far less stack than a native test, and JavaScript's numbers are narrower.
# So this runs the tests of the default depth_limit there, and any others that say "on all targets".
set -eu
for target in --js --wasm; do
  stet test tests/small_stack.tests $target
  stet test tests --only 'on all targets' $target
done
