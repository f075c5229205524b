#!/bin/sh
# Runs each example in README.md. Each line that it prints has to end with the comment beside the
# call that printed it.
mkdir -p tmp/readme
trap 'rm -r tmp/readme' EXIT
status=0

awk '
  /^```stet$/ { file = "tmp/readme/example" ++examples ".stet"; next }
  /^```$/ { file = "" }
  file { sub(/local\/sparse/, "sparse"); print > file }' README.md

for example in tmp/readme/*.stet; do
  sed -n 's|.*Console\.print.*  // ||p' "$example" > tmp/readme/expected
  stet run "$example" > tmp/readme/printed &&
    paste tmp/readme/printed tmp/readme/expected |
    awk -F '\t' '$2 == "" || substr($1, length($1) - length($2) + 1) != $2 { exit 1 }' || {
      echo "This example doesn't print what its comments say:"
      cat "$example" tmp/readme/printed
      status=1
    }
done

exit $status
