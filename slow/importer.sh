#!/bin/sh
# Proves and runs the README's examples in a new project. A project that adds this package proves
# the claims that it relies on again, without proofs/found/, so a proof that only just passes here
# can fail there. Run it from the package's top after changing a proof. It takes a few minutes.
set -e
package=$PWD
work=$(mktemp -d)
trap 'rm -rf "$work"' EXIT

stet new "$work/importer" tool empty
cd "$work/importer"
stet add "$package" local/parcels
rm -f src/main.tests
for example in $(seq "$(grep -c '^```stet$' "$package/README.md")"); do
  awk -v wanted="$example" '/^```/ { is_inside = /stet/ && ++seen == wanted; next } is_inside' \
    "$package/README.md" > src/main.stet
  stet needs src/main.stet --fix
  stet prove --fresh

  # Each line that prints ends in a comment with the number that it should show.
  sed -n 's|.*Console.print.*// ||p' src/main.stet > "$work/expected"
  stet run src/main.stet > "$work/printed"
  tr -cd '0-9\n' < "$work/printed" | diff "$work/expected" -
done
