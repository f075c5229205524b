#!/bin/sh
# Runs each program in test/optimized. They check speeds that only an optimized build has, and a
# script that's written in Stet isn't optimized.
set -e
mkdir -p tmp/optimized
trap 'rm -r tmp/optimized' EXIT

for program in test/optimized/*.stet; do
  stet build "$program" -o tmp/optimized/program
  tmp/optimized/program
done
