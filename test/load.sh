#!/bin/sh
# Runs the load that the package is tuned for. The checksums are the ones that its plain version,
# which is now in tests/plain, gave.
set -e

stet build bench/load.stet -o tmp/load
test "$(timeout 60 tmp/load numbers 1000000)" = 2188137872160860
test "$(timeout 60 tmp/load parts 1000000)" = 59252209187
