#!/bin/sh
# Checks that a long random run takes seconds.
set -eu

timeout 60 "$PROGRAM" random --steps 100000 > out
grep -q '^seed 1: ok,' out
