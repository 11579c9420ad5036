#!/bin/sh
# Runs the built program on a nationwide chain, and audits the printed tables against its input.
set -eu

awk 'BEGIN {
  srand(1)
  print "store,flavor,wanted,minimum,shelf"
  for (store = 1; store <= 20000; store++) {
    for (flavor = 1; flavor <= 5; flavor++) {
      wanted = 4 + int(rand() * 36)
      print "s" store "," flavor "," wanted "," int(wanted / 2) "," wanted + 12
    }
    print "s" store ",total,,48," 90 + int(rand() * 90)
  }
}' > stores.csv

"$PROGRAM" stores.csv --size 24 --mixes 3 > report

awk '
  function check(holds, rule) {
    if (!holds) { print "expected " rule ": " $0; failed = 1; exit 1 }
  }
  FILENAME == "stores.csv" {
    split($0, cell, ",")
    key = cell[1] SUBSEP cell[2]
    wanted[key] = cell[3]; minimum[key] = cell[4]; shelf[key] = cell[5]
    next
  }
  /^(Recipes|Orders|Unserved|Why)/ { section = $1; next }
  /^New / { stated_unserved = $2; stated_off = $3 }
  section == "Recipes," && /^Mix [0-9]/ {
    mixes++
    for (flavor = 1; flavor <= 5; flavor++) recipe[mixes, flavor] = $(2 + flavor)
    check($3 + $4 + $5 + $6 + $7 == 24, "a full carton")
  }
  section == "Orders:" && /^s[0-9]/ {
    stores++
    if ($2 == "unserved") {
      unserved++
      for (flavor = 1; flavor <= 5; flavor++) off += wanted[$1, flavor]
      next
    }
    total = surplus = short = 0
    for (flavor = 1; flavor <= 5; flavor++) {
      units = 0
      for (mix = 1; mix <= mixes; mix++) units += $(1 + mix) * recipe[mix, flavor]
      check(minimum[$1, flavor] <= units && units <= shelf[$1, flavor], "a flavor within limits")
      extra = units - wanted[$1, flavor]
      if (extra > 0) surplus += extra; else short -= extra
      total += units
    }
    check(minimum[$1, "total"] <= total && total <= shelf[$1, "total"], "a total within limits")
    check($(NF - 1) == surplus && $NF == short, "the true surplus and shortage")
    off += surplus + short
  }
  section == "Unserved" && NF > 0 { listed++ }
  END {
    if (failed) exit 1
    check(mixes == 3 && stores == 20000, "three mixes and every store")
    check(unserved == listed && unserved == stated_unserved, "every unserved store to be listed")
    check(off == stated_off, "the true score")
    check(unserved < 2000, "nine stores in ten to be served")
  }
' stores.csv report
