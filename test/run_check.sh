# Builds and runs the program in checks/ that $1 names. Each deals thousands of sheets, and as a
# script of its own it wouldn't be optimized, and would take minutes.
set -e
built=$PWD
cd "$(dirname "$0")/.."
stet build "checks/$1.stet" -o "$built/$1"
"$built/$1"
