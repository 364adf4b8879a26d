#!/bin/sh
# An importer's release checks the code that runs actions again, with that program's providers and
# without this package's claims. So no guard in deferred.stet or any of its parts may need a claim.
# This says so in a second, where slow/importer.sh takes minutes to make real releases.
set -eu

report=$(stet check -v deferred.stet 2>&1)

# This leaves out the modules that run no action, so that any new file is covered.
if echo "$report" | grep -E '^[^ :]+\.stet:[0-9]' \
  | grep -Ev '^(logbook|step|thresholds|totals)\.stet:' \
  | grep -v "It's an explicit panic"
then
  echo 'Move these guards into logbook.stet, behind a `proved require`.'
  exit 1
fi
