#!/bin/sh
# Runs every kind of call on a chain of a million keys. That takes seconds, and would take hours if
# a call walked along the chain, so the time limit can be generous.
set -e

stet build bench/main.stet -o tmp/bench
timeout 300 tmp/bench 1000000
