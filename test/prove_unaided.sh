#!/bin/sh
# Proves every claim with only what an importer gets: the source, and no saved proofs, cache or longer
# search. The package's own `stet prove --thorough` has all three, so it can pass while they fail.
set -eu

work=$(mktemp -d)
trap 'rm -rf "$work"' EXIT
mkdir "$work/package"
cp -r ./*.stet promises proofs "$work/package"
rm -rf "$work/package/proofs/found"
cd "$work/package"
STET_CACHE="$work/cache" stet prove --time-limit none
