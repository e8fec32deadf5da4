#!/bin/bash
# Runs scripts from test/ with --slow, which takes each to the quotas, and takes minutes.
#
#     slow/quotas.sh [fill_time] [join_time] [trail_time] [largest]
#
# With no names, it runs all four. Set PROGRAM to the built server's full path, and PORT to a free
# port.
set -e
tests="$(cd "$(dirname "$0")/../test" && pwd)"
folder="$(mktemp -d)"
trap 'rm -r "$folder"' EXIT

[ $# -gt 0 ] || set -- fill_time join_time trail_time largest
for name in "$@"; do
  echo "$name"
  (cd "$(mktemp -d -p "$folder")" && "$tests/$name.py" --slow)
done
