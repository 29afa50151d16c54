#!/bin/sh
# Proves the package from a program that imports it. `stet add` doesn't copy proofs/found/, so a
# proof that only `--thorough` can find passes here, and fails for every user.
set -e
package=$(cd "$(dirname "$0")/.." && pwd)
work=$(mktemp -d)
trap 'rm -rf "$work"' EXIT

stet new "$work/app" tool empty
cd "$work/app"
stet add "$package" kitchen/contingent
sed 's|^import contingent|import kitchen/contingent|' "$package/demo/main.stet" > src/main.stet
rm -f src/main.tests
stet prove --fresh
stet prove deps --fresh
