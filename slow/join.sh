#!/bin/bash
# Runs test/join_time.py with nearly as many requests as the quota allows. Set PROGRAM to the built
# server's full path, and PORT to a free port.
set -e
script="$(cd "$(dirname "$0")/../test" && pwd)/join_time.py"
folder="$(mktemp -d)"
trap 'rm -r "$folder"' EXIT
cd "$folder"
"$script" --largest
