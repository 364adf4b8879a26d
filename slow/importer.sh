#!/bin/sh
# The demo is inside this package, where no grant is asked for. This runs it as a program of its
# own, which adds the package and grants it just what README.md says.
# Run it from the package's top. With a cold cache, `stet add` takes about a minute.
set -eu

package=$PWD
folder=$(mktemp -d)
trap 'rm -rf "$folder"' EXIT

stet new "$folder/importer" tool empty
cd "$folder/importer"
stet add "$package" fleet/deferred
echo '  may use tasks' >> package.stet
sed 's|^import deferred|import fleet/deferred|' "$package/demo/main.stet" > src/main.stet
stet run src/main.stet | grep 'grounded: The spar fitting must be replaced'
