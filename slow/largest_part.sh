#!/bin/sh
# Runs test/large.py with a part of 5 GiB, so it needs that much free disk, and hashes a file of
# 20 GiB. PROGRAM is the built server's full path, and PORT is a free port.
set -e
script="$(cd "$(dirname "$0")/../test" && pwd)/large.py"
folder="$(mktemp -d)"
trap 'rm -rf "$folder"' EXIT
cd "$folder"
PART_MIB=5120 "$script"
