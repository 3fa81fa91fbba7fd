#!/bin/sh
# Runs each example in README.md that's followed by "It prints:", and compares what it prints.
set -eu

folder="tmp/readme_$$"
mkdir -p "$folder"
trap 'rm -rf "$folder"' EXIT

# Inside this package, its name is just `validate`.
sed 's|^import forms/validate|import validate|' README.md | awk -v folder="$folder" '
  /^```stet/ { in_code = 1; code = ""; next }
  /^```/ { in_code = 0; next }
  in_code { code = code $0 "\n"; next }
  /^It prints:/ { example = folder "/example_" ++count; printf "%s", code > (example ".stet"); next }
  example && /^    / { print substr($0, 5) > (example ".expected"); next }
  /./ { example = "" }
'

for example in "$folder"/*.stet; do
  stet run "$example" > "$folder/printed"
  diff "${example%.stet}.expected" "$folder/printed"
done
