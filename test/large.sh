#!/bin/sh
# Runs the built program on 20,000 people who all have the same name. They're in 400 teams, and each
# company has a list of its teams.
set -eu
each_company=${EACH_COMPANY:-10000}

for company in a b; do
  mkdir $company
  awk -v n="$each_company" -v c=$company 'BEGIN {
    staff = c "/staff.csv"; lists = c "/lists.csv"
    print "address,given,middle,family,started,aliases" > staff
    print "address,aliases,members" > lists
    for (i = 0; i < n; i++) {
      print "p" i "@" c ",Wei,,Wang,," > staff
      print "team" int(i / 50) "@" c ",,p" i "@" c > lists
      if (i % 50 == 0) print "all@" c ",,team" i / 50 "@" c > lists
    }
  }'
  echo address,targets > $company/forwards.csv
done

cat > policy.json <<'END'
{"domain": "new", "companies": {"A": ["a"], "B": ["b"]}, "mergers": {"all": ["all@a", "all@b"]},
 "person_patterns": ["{given}.{family}", "{given}.{family}{n}"]}
END

"$PROGRAM" a b --policy policy.json --out maps 2> warnings
everyone=$((2 * each_company))
[ "$(ls maps/notices | wc -l)" -eq $everyone ]
[ "$(awk '$1 == "all@new" { print NF - 1 }' maps/postfix/virtual)" -eq $everyone ]
grep -q "virtual_alias_expansion_limit of at least $everyone" warnings

# A tenth of the first company leaves, and as many namesakes join. Nobody else's address changes.
sed -i.bak 's/p\([0-9]*7\)@a/q\1@a/' a/staff.csv a/lists.csv
"$PROGRAM" a b --policy policy.json --out second --previous maps/addresses.csv > changes 2> warnings
turnover=$((each_company / 10))
[ "$(grep -c '^p.* -> none$' changes)" -eq $turnover ]
[ "$(grep -c '^q.*: none -> ' changes)" -eq $turnover ]
[ "$(wc -l < changes)" -eq $((2 * turnover)) ]
[ "$(sort -u maps/postfix/mailboxes second/postfix/mailboxes | grep -c '^wei')" -eq $((everyone + turnover)) ]

"$PROGRAM" a b --policy policy.json --out third --previous second/addresses.csv > changes 2> warnings
[ ! -s changes ]
diff -r second/postfix third/postfix

# Another tenth leaves, but stays in the teams. Skipping them is the same as deleting those rows.
sed -i.bak '/^p[0-9]*3@a/d' a/staff.csv
"$PROGRAM" a b --policy policy.json --out skipped --previous third/addresses.csv --skip-unknown \
  > changes 2> warnings
[ "$(grep -c ' skips p[0-9]*3@a, ' warnings)" -eq $turnover ]
sed -i.bak '/,p[0-9]*3@a/d' a/lists.csv
"$PROGRAM" a b --policy policy.json --out edited --previous third/addresses.csv > changes 2> warnings
diff -r skipped edited

# Everyone in the second company takes a new main address. Each gets one warning, in just that run.
sed -i.bak 's/^p\([0-9]*\)@b,.*/r\1@b,Wei,,Li,,p\1@b/' b/staff.csv
"$PROGRAM" a b --policy policy.json --out moved --previous edited/addresses.csv > changes 2> warnings
[ "$(grep -c ' the mailbox wei\.wang.* is replaced by wei\.li' warnings)" -eq "$each_company" ]
"$PROGRAM" a b --policy policy.json --out settled --previous moved/addresses.csv > changes 2> warnings
[ "$(grep -c ' is replaced by ' warnings)" -eq 0 ]
