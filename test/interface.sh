#!/bin/sh
# The proofs that nothing panics take a function's `require` as given, but an importer who breaks
# one gets a panic. So no call that can be imported may have one.
set -eu

modules=$(grep -l '^pub module' *.stet)
for module in $modules; do
  interface=$(stet doc "$module" -v)
  if printf '%s\n' "$interface" | sed 's://.*::' | grep -w require; then
    echo "$module offers a call that some arguments would crash"
    exit 1
  fi
done
