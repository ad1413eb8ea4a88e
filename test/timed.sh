#!/bin/sh
# Runs the checks in timed/. Their limits are for optimized code, and a .stet script in this folder
# runs a few times slower.
set -e
for name in runs sorts; do
  stet build "timed/$name.stet" -o "tmp/$name"
  "tmp/$name"
done
