#!/bin/bash
# Runs test/largest.py with its slow last part, in which a REBASE reaches its limit on work. Set
# PROGRAM to the built server's full path, and PORT to a free port.
set -e
largest="$(cd "$(dirname "$0")/../test" && pwd)/largest.py"
folder="$(mktemp -d)"
trap 'rm -r "$folder"' EXIT
cd "$folder"
"$largest" --tangle
