#!/bin/sh
# Tries the built program, $PROGRAM, on a real disk. It runs in an empty folder.
set -eu

"$PROGRAM" init --coins 20
"$PROGRAM" status | grep -qx 'tube 0.50: 20'
