#!/bin/sh
# The program's time limits are for optimized code, which a .stet script doesn't get.
set -e
stet build test_programs/streamed.stet -o tmp/streamed
tmp/streamed
