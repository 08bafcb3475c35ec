#!/bin/sh
# Runs the built program, $PROGRAM, on the example. It starts in an empty folder.
set -eu
example=$(dirname "$0")/../example

"$PROGRAM" "$example/harbor" "$example/pine" --policy "$example/policy.json" --out maps 2> warnings
[ ! -s warnings ]
grep -q '^jsmith@harbor.example.john\.a\.smith@harborpine.example$' maps/postfix/virtual
grep -q "added by merger" maps/list_reach.csv
grep -q "^Dear Jürgen Weiß,$" maps/notices/juergen.weiss.txt
[ "$(ls maps/notices | wc -l)" -eq 7 ]

# The order of the companies changes nothing, and an empty folder may be filled.
mkdir swapped
"$PROGRAM" "$example/pine/" "$example/harbor/" --policy "$example/policy.json" --out swapped/
diff -r maps swapped
