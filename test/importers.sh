#!/bin/sh
# Adds the package to a new project, as a user would, and releases a program that imports it. Such
# a release proves much of the package again, under stricter rules than our own proofs have.
set -eu

package=$PWD
project=$(mktemp -d)
trap 'rm -rf "$project"' EXIT

stet new "$project" tool empty
cd "$project"
rm -f src/main.tests
stet add "$package" local/lowmem

sed -n '/^```stet$/,/^```$/{/^```/!p;}' "$package/README.md" > src/main.stet
stet release
stet run src/main.stet | grep -Fx 'peak 84, alive [0, 2], optimal true'
