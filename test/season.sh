#!/bin/sh
# Settles a large terminal's whole season, and adds up the results independently.
set -eu

# 1,000 trucks come twice a day for 150 days, for 20 sellers. One load in a hundred isn't tested.
awk 'BEGIN {
  for (trip = 0; trip < 300; trip++) {
    day = int(trip / 2)
    hour = sprintf("2027-%02d-%02dT%02d", 1 + day / 25, 1 + day % 25, 6 + trip % 2 * 8)
    for (truck = 0; truck < 1000; truck++)
      printf "GROSS %s:00:00Z T%d S%d %dkg\n", hour, truck, truck % 20, 40000 + truck + trip
    for (truck = 0; truck < 1000; truck++)
      if ((truck + trip) % 100)
        printf "TEST %s:10:00Z T%d moisture=%d%% impurities=%d%% damage=%d%%\n",
          hour, truck, 12 + truck % 7, truck % 5, trip % 16
    for (truck = 0; truck < 1000; truck++)
      printf "TARE %s:40:00Z T%d %dkg\n", hour, truck, 14000 - trip
  }
}' > scale.log

awk 'BEGIN {
  print "contract,seller,signed,open_kg"
  for (n = 0; n < 20000; n++) printf "C%d,S%d,2026-%02d-01,400000\n", n, n % 20, 1 + n % 11
}' > contracts.csv

"$PROGRAM" --log scale.log --deductions "$(dirname "$0")/../example/deductions.csv" \
  --contracts contracts.csv --out season > summary

# Prints the sum of the columns of the result file $1 whose names match $2.
total() {
  awk -F, -v pattern="$2" '
    NR == 1 { for (i = 1; i <= NF; i++) if ($i ~ pattern) wanted[i] = 1; next }
    { for (i in wanted) sum += $i }
    END { printf "%.0f\n", sum }' "season/$1"
}

expect_equal() {
  [ "$2" = "$3" ] || { echo "$1: expected $3, but got $2"; exit 1; }
}

deducted=$(total settlements.csv _deducted_kg)
allocated=$(total allocations.csv kg)
surplus=$(total settlements.csv surplus_kg)
still_open=$(total open-contracts.csv open_kg)

expect_equal summary "$(cat summary)" '300,000 visits: 297,000 settled, 3,000 incomplete'
expect_equal 'net weight' $((deducted + allocated + surplus)) "$(total settlements.csv net_kg)"
expect_equal 'contracted weight' $((allocated + still_open)) $((20000 * 400000))

# The next run's log repeats the whole season, and has the 3,000 results that were missing.
awk 'BEGIN {
  for (trip = 0; trip < 300; trip++) {
    day = int(trip / 2)
    hour = sprintf("2027-%02d-%02dT%02d", 1 + day / 25, 1 + day % 25, 6 + trip % 2 * 8)
    for (truck = 0; truck < 1000; truck++)
      if ((truck + trip) % 100 == 0)
        printf "TEST %s:10:00Z T%d moisture=14%% impurities=1%% damage=3%%\n", hour, truck
  }
}' >> scale.log

# Runs the log into season/, with the options that it's given.
settle_in_time() {
  timeout 45 "$PROGRAM" --log scale.log --deductions "$(dirname "$0")/../example/deductions.csv" \
    --contracts contracts.csv --out season "$@" > summary 2> warnings \
    || { echo "exit code $?, where 124 means that it was too slow"; head warnings; exit 1; }
}

mv season earlier
rm earlier/*.csv
settle_in_time --after earlier

expect_equal 'later summary' "$(cat summary)" \
  '300,000 visits: 3,000 settled, 0 incomplete, 297,000 already settled'
expect_equal 'weight that was left' \
  $(($(total allocations.csv kg) + $(total open-contracts.csv open_kg))) "$still_open"

# The same run again, forgetting all but the last week, has the same results and a smaller chain.
mv season whole
settle_in_time --after earlier --forget-before 2027-06-19T00:00:00Z
expect_equal 'what was forgotten' "$(sed 1d summary)" 'forgot 286,000 visits, 0 not settled'
for result in whole/*.csv; do cmp "$result" "season/${result#whole/}"; done

expect_a_quarter() {
  whole_size=$(wc -c < whole/chain.bin)
  size=$(wc -c < season/chain.bin)
  [ $((size * 4)) -lt $whole_size ] || { echo "chain.bin has $size of $whole_size bytes"; exit 1; }
}

expect_a_quarter

# Even so, none of the season's loads is settled again.
mv season last_week
settle_in_time --after last_week
expect_equal 'summary after forgetting' "$(cat summary)" \
  '300,000 visits: 0 settled, 0 incomplete, 300,000 already settled'

# A season in which nothing was tested shrinks as well, and is then taken up as it was at first.
grep -v '^TEST' scale.log > untested.log
mv untested.log scale.log
rm -r season whole
settle_in_time
mv season whole
settle_in_time --forget-before 2027-06-19T00:00:00Z
expect_a_quarter

mv season untested
settle_in_time --after untested
expect_equal 'untested summary' "$(cat summary)" \
  '300,000 visits: 0 settled, 300,000 incomplete, 0 already settled'
