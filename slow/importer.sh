#!/bin/sh
# Proves the README's example in a new project. A project that adds this package proves the claims
# that it relies on again, without proofs/found/, so a proof that only just passes here can fail
# there. Run it from the package's top after changing a proof. It takes about a minute and a half.
set -e
package=$PWD
work=$(mktemp -d)
trap 'rm -rf "$work"' EXIT

stet new "$work/importer" tool empty
cd "$work/importer"
stet add "$package" local/parcels
rm -f src/main.tests
sed -n '/^```stet$/,/^```$/p' "$package/README.md" | grep -v '^```' > src/main.stet
stet prove --fresh
