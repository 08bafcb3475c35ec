#!/bin/sh
# Runs the built program, $PROGRAM, on the example. It starts in an empty folder.
set -eu
example=$(dirname "$0")/../example

"$PROGRAM" "$example/harbor" "$example/pine" --policy "$example/policy.json" --out maps
grep -q '^jsmith@harbor.example.john\.a\.smith@harborpine.example$' maps/postfix/virtual

# The order of the companies changes nothing, and an empty folder may be filled.
mkdir swapped
"$PROGRAM" "$example/pine/" "$example/harbor/" --policy "$example/policy.json" --out swapped/
diff -r maps swapped
