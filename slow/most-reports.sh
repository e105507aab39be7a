#!/bin/sh
# Runs the largest walk with 196 reports about each badge, which is close to the limit of 200. It
# takes about five minutes and 6 GB. Like a script in test/, it needs an empty folder to start in,
# and PROGRAM, PORT and URL.
set -e
SCANS=4 exec "$(dirname "$0")/../test/largest.py"
