#!/bin/sh
# Builds and runs the programs in checks/, which deal thousands of sheets. As scripts of their own
# they wouldn't be optimized, and would take minutes.
set -e
built=$PWD
cd "$(dirname "$0")/.."
for check in known_sheets grades counting opening_zoom; do
  stet build "checks/$check.stet" -o "$built/$check"
  "$built/$check"
done
