#!/bin/sh
# JavaScript and Wasm have far less stack than a native test, so this runs the tests of the default
# depth_limit, and of lower ones, there.
set -eu
stet test tests/small_stack.tests --js
stet test tests/small_stack.tests --wasm
