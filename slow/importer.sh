#!/bin/sh
# A program that imports the package proves its guards again, without proofs/found/. This checks
# that the README's example gets through that. Run it from the package's top folder.
set -eu

package=$PWD
user=$(mktemp -d)
trap 'rm -rf "$user"' EXIT
cd "$user"

stet new . tool empty
stet add "$package" my/streets
awk '/^```/ { is_code = /stet/; next } is_code' "$package/README.md" > src/main.stet
stet run src/main.stet
stet prove
