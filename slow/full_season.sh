#!/bin/sh
# Runs test/season.py on 24 episodes of 45 minutes, which takes minutes unless the build is optimized.
# Usage: slow/full_season.sh PROGRAM
set -e

PROGRAM=$(realpath "$1")
export PROGRAM
script=$(realpath "$(dirname "$0")/../test/season.py")
folder=$(mktemp -d)
trap 'rm -r "$folder"' EXIT
cd "$folder"
python3 "$script" 24 45
echo "Every marker is where it should be."
