#!/bin/sh
# Runs tests/wide.stet, whose time limits are for optimized code.
set -eu

folder="tmp/wide_$$"
mkdir -p "$folder"
trap 'rm -rf "$folder"' EXIT

stet build tests/wide.stet -o "$folder/wide"
"$folder/wide"
