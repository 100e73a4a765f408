#!/bin/sh
# Each importer would have to prove a `proved require` again, and that can leave its own guards
# unproved. slow/importer.sh tries a real importer.
if grep -n '^ *proved require' intersect.stet src/*.stet; then
  echo "make that claim conditional, in place of the proved require"
  exit 1
fi
