#!/bin/sh
# A project that adds the package, and has README.md's first program, passes its own `stet prove`.
set -eu
package=$PWD
folder=$(mktemp -d)
trap 'rm -rf "$folder"' EXIT
stet new "$folder/user" tool empty
cd "$folder/user"
stet add "$package" acme/structure_guard
rm -f src/main.tests
awk '/^```stet/ { is_code = 1; next } /^```/ && is_code { exit } is_code' "$package/README.md" > src/main.stet
stet prove
