#!/bin/sh
# Settles seasons whose loads aren't spread evenly. Each should take a few seconds, as season.sh
# does. Work that grows with the square of the loads takes minutes.
set -eu
. "$(dirname "$0")/helpers.sh"

loads=300000

# Expects every load in scale.log to be settled into the folder $1. The rest are more options.
expect_all_settled() {
  settle_in_time scale.log "$@"
  grep -q '300,000 settled, 0 incomplete' "$1.summary" \
    || { echo "$1: $(cat "$1.summary")"; exit 1; }
}

# Shares loads of 1 kg among $1 trucks, $2 sellers and $3 times. For each load there's a contract,
# with $4 kg open.
check_season() {
  awk -v loads=$loads -v trucks="$1" -v sellers="$2" -v times="$3" -v open_kg="$4" 'BEGIN {
    print "contract,seller,signed,open_kg" > "contracts.csv"
    for (n = 0; n < loads; n++) {
      who = sprintf("2027-01-08T06:00:00.%06dZ T%d", n % times, n % trucks)
      # A prime keeps the weights possible, and different for one truck at one time.
      tare = 14000 + n % 100003
      printf "GROSS %s S%d %dkg\n", who, n % sellers, tare + 1
      protein = int(n / trucks) % 10000 / 100  # So that no test is a reprint.
      printf "TEST %s moisture=0%% impurities=0%% damage=0%% protein=%.2f%%\n", who, protein
      printf "TARE %s %dkg\n", who, tare
      printf "C%d,S%d,2026-01-01,%d\n", n, n % sellers, open_kg > "contracts.csv"
    }
  }' > scale.log

  season=season_$1_$2_$3_$4
  expect_all_settled "$season"

  # Each load fills the contract that has its own number, if that has room.
  filled=$(awk -F, '$6 == "C" ($1 - 1) { kg += $7 } END { print kg + 0 }' "$season/allocations.csv")
  expect_equal "$season, weight in the right contracts" "$filled" $((loads * $4))
  rm -r "$season"
}

check_season 1 $loads $loads 1  # One truck carries for everyone.
check_season 100 20 1 1         # The terminal's clock has stopped.
check_season $loads 1 1 0       # One seller's contracts are all full from the start.
check_season $loads 1 1 1       # One seller's contracts fill up one by one.

# Every load has a seller and a factor of its own, and the desk's files know of none of them.
awk -v loads=$loads 'BEGIN {
  for (n = 0; n < loads; n++) {
    who = "2027-01-08T06:00:00Z T" n
    printf "GROSS %s UNKNOWN%d 42000kg\n", who, n
    printf "TEST %s moisture=0%% impurities=0%% damage=0%% f%d=1%%\n", who, n
    printf "TARE %s 14000kg\n", who
  }
}' > scale.log

expect_all_settled unknown_names
for warning in 'has no contract, so 28000 kg is surplus' 'has no table'; do
  expect_equal "warnings that say '$warning'" "$(grep -c "$warning" unknown_names.warnings)" $loads
done

# The next run has as many loads again, and every contract's row says more than was left.
sed -i.old 's/2027-01-08/2027-01-09/' scale.log
sed -i.old 's/,1$/,2/' contracts.csv
expect_all_settled later --after unknown_names
expect_equal "warnings about a contract's weight" \
  "$(grep -c 'starts with 1 kg open, not 2' later.warnings)" $loads
