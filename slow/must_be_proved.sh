#!/bin/sh
# SPEC.md requires every claim to be proved, so `stet prove` has to refuse one that's left to tests.
# `must be proved` only covers what its file imports, so this tries each file that has a claim.
# It takes over a minute with no proofs cached, so run it by hand, from the project's top.
set -eu

copy=$(mktemp -d)
trap 'rm -rf "$copy"' EXIT
cp -R ./*.stet proofs rules "$copy"
cd "$copy"

# Leaves the file's first claim to tests, expects that to be refused, and puts the file back.
expect_refusal() {
  cp "$1" original
  awk '!done && sub(/^  claim /, "  tested claim ") { done = 1 } 1' original > "$1"
  if stet prove > report 2>&1 || ! grep -q "^$1:.*must be proved" report; then
    cat report
    echo "a claim in $1 can be left to tests"
    exit 1
  fi

  mv original "$1"
}

files=$(grep -l '^  claim ' ./*.stet proofs/*.stet proofs/proved/*.stet rules/*.stet)
for file in $files; do
  expect_refusal "${file#./}"
done
