#!/bin/bash
# Runs test/trail_time.py with as many households and guests as the quotas allow. Set PROGRAM to the
# built server's full path, and PORT to a free port.
set -e
script="$(cd "$(dirname "$0")/../test" && pwd)/trail_time.py"
folder="$(mktemp -d)"
trap 'rm -r "$folder"' EXIT
cd "$folder"
"$script" --largest
