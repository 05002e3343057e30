#!/bin/sh
# Runs a large terminal's whole season through the built program, in seven runs. Each has a folder
# of its own, and follows the one that it's listed under:
#
#   first                 one load in a hundred has no result yet
#     completed           the season again, with the late results
#     trimmed             the same, forgetting all but the last week
#       repeated          the season once more
#   untested              no load has a result
#   untested_trimmed      the same, forgetting all but the last week
#     untested_repeated   that season once more
set -eu
. "$(dirname "$0")/helpers.sh"

last_week=2027-06-19T00:00:00Z

# 1,000 trucks come twice a day for 150 days, for 20 sellers.
awk 'BEGIN {
  for (trip = 0; trip < 300; trip++) {
    day = int(trip / 2)
    hour = sprintf("2027-%02d-%02dT%02d", 1 + day / 25, 1 + day % 25, 6 + trip % 2 * 8)
    for (truck = 0; truck < 1000; truck++)
      printf "GROSS %s:00:00Z T%d S%d %dkg\n", hour, truck, truck % 20, 40000 + truck + trip
    for (truck = 0; truck < 1000; truck++)
      if ((truck + trip) % 100)
        printf "TEST %s:10:00Z T%d moisture=%d%% impurities=%d%% damage=%d%%\n",
          hour, truck, 12 + truck % 7, truck % 5, trip % 16
      else
        printf "TEST %s:10:00Z T%d moisture=14%% impurities=1%% damage=3%%\n",
          hour, truck > "late_results.log"
    for (truck = 0; truck < 1000; truck++)
      printf "TARE %s:40:00Z T%d %dkg\n", hour, truck, 14000 - trip
  }
}' > first.log

cat first.log late_results.log > complete.log
grep -v '^TEST' first.log > untested.log

awk 'BEGIN {
  print "contract,seller,signed,open_kg"
  for (n = 0; n < 20000; n++) printf "C%d,S%d,2026-%02d-01,400000\n", n, n % 20, 1 + n % 11
}' > contracts.csv

# Prints the sum of the columns of the file $1 whose names match $2.
total() {
  awk -F, -v pattern="$2" '
    NR == 1 { for (i = 1; i <= NF; i++) if ($i ~ pattern) wanted[i] = 1; next }
    { for (i in wanted) sum += $i }
    END { printf "%.0f\n", sum }' "$1"
}

expect_summary() {
  expect_equal "$1.summary" "$(cat "$1.summary")" "$2"
}

# The chain in the folder $1 is under a quarter the size of the one in $2.
expect_a_quarter() {
  size=$(wc -c < "$1/chain.bin")
  whole_size=$(wc -c < "$2/chain.bin")
  [ $((size * 4)) -lt $whole_size ] || { echo "$1 keeps $size of $whole_size bytes"; exit 1; }
}

# The results add up, when they're summed independently.
settle_in_time first.log first
expect_summary first '300,000 visits: 297,000 settled, 3,000 incomplete'
net=$(total first/settlements.csv net_kg)
deducted=$(total first/settlements.csv _deducted_kg)
allocated=$(total first/allocations.csv kg)
surplus=$(total first/settlements.csv surplus_kg)
still_open=$(total first/open-contracts.csv open_kg)
expect_equal 'net weight' $((deducted + allocated + surplus)) "$net"
expect_equal 'contracted weight' $((allocated + still_open)) $((20000 * 400000))

# A later run needs only chain.bin. It settles just the late loads, out of the weight that was left.
rm first/*.csv
settle_in_time complete.log completed --after first
expect_summary completed '300,000 visits: 3,000 settled, 0 incomplete, 297,000 already settled'
expect_equal 'weight that was left' \
  $(($(total completed/allocations.csv kg) + $(total completed/open-contracts.csv open_kg))) \
  "$still_open"

# Forgetting gives the same results and a smaller chain.
settle_in_time complete.log trimmed --after first --forget-before $last_week
expect_equal 'what was forgotten' "$(sed 1d trimmed.summary)" 'forgot 286,000 visits, 0 not settled'
for result in completed/*.csv; do cmp "$result" "trimmed/${result#completed/}"; done
expect_a_quarter trimmed completed

# Even so, none of the season's loads is settled again.
settle_in_time complete.log repeated --after trimmed
expect_summary repeated '300,000 visits: 0 settled, 0 incomplete, 300,000 already settled'

# A season in which nothing was tested shrinks as well.
settle_in_time untested.log untested
settle_in_time untested.log untested_trimmed --forget-before $last_week
expect_a_quarter untested_trimmed untested

# It's then taken up as it was at first.
settle_in_time untested.log untested_repeated --after untested_trimmed
expect_summary untested_repeated '300,000 visits: 0 settled, 300,000 incomplete, 0 already settled'
