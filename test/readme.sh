#!/bin/sh
# Follows README.md's commands from an empty folder, and runs each of its examples there. What one
# prints has to match the comments beside the calls that print.
set -e
work=$(mktemp -d)
trap 'rm -rf "$work"' EXIT
mkdir "$work/sparse" "$work/program"

# The package is added from a copy, since the other scripts are writing to tmp/ meanwhile.
cp -R ./*.stet support "$work/sparse"

awk -v work="$work" '
  /^```sh$/ { file = work "/commands"; next }
  /^```text$/ { file = work "/first_output"; next }
  /^```stet$/ { file = work "/example" ++examples ".stet"; next }
  /^```$/ { file = "" }
  file { sub(/ DIR /, " ../sparse "); print > file }' README.md

cd "$work/program"
sh -e ../commands

status=0
for example in ../example*.stet; do
  cp "$example" src/main.stet
  sed -n 's|.*Console\.print.*  // ||p' "$example" > "$example.expected"
  stet run > "$example.printed" && diff "$example.expected" "$example.printed" || {
    echo "This example doesn't print what its comments say:"
    cat "$example"
    status=1
  }
done

diff ../first_output ../example1.stet.printed
exit $status
