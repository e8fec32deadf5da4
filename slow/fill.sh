#!/bin/bash
# Runs test/fill_time.py on a plan that's at every quota. Set PROGRAM to the built server's full
# path, and PORT to a free port.
set -e
script="$(cd "$(dirname "$0")/../test" && pwd)/fill_time.py"
folder="$(mktemp -d)"
trap 'rm -r "$folder"' EXIT
cd "$folder"
"$script" --largest
