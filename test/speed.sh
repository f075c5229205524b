#!/bin/sh
# Runs each program in speed/. They check speeds that only an optimized build has, and a
# script that's written in Stet isn't optimized.
set -e
mkdir -p tmp/speed
trap 'rm -r tmp/speed' EXIT

for program in $(grep -l '^fn main' speed/*.stet); do
  stet build "$program" -o tmp/speed/program
  tmp/speed/program
done
