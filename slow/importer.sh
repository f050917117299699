#!/bin/sh
# A program that imports the package proves its guards again, without proofs/found/. This checks
# that the README's example gets through that, and prints what the README shows. Run it from the
# package's top folder.
set -eu

package=$PWD
user=$(mktemp -d)
trap 'rm -rf "$user"' EXIT
cd "$user"

stet new . tool empty
stet add "$package" my/streets

# Prints the README's fenced block in one language.
block() {
  awk -v name="$1" '/^```/ { is_in = substr($0, 4) == name; next } is_in' "$package/README.md"
}

block stet > src/main.stet
stet run src/main.stet > printed.txt
block text | diff - printed.txt
stet prove
