#!/bin/sh
# The demo is inside this package, where no grant is asked for and a release can use every claim.
# This releases it and every_call.stet as programs of their own, which add the package and grant it
# just what README.md says.
# Run it from the package's top. With a cold cache, `stet add` takes about two minutes.
set -eu

package=$PWD
folder=$(mktemp -d)
trap 'rm -rf "$folder"' EXIT

stet new "$folder/importer" tool empty
cd "$folder/importer"
stet add "$package" fleet/deferred
echo '  may use tasks' >> package.stet

# Takes a program's file, and what it should print once it's released.
release() {
  sed 's|^import deferred|import fleet/deferred|' "$package/$1" > src/main.stet
  stet accept
  stet release
  out/main > "$folder/printed"
  echo "$2" | diff - "$folder/printed"
}

demo=$(cd "$package" && stet run demo/main.stet)
release demo/main.stet "$demo"
release slow/every_call.stet 'refused W
paged P
grounded G
failed W'
