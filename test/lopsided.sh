#!/bin/sh
# Settles seasons whose loads aren't spread evenly. Each should take a few seconds, as season.sh
# does. Work that grows with the square of the loads takes minutes.
set -eu

loads=300000

# Expects every load to be settled in time. $1 names the season, and the rest are more options.
settle_season() {
  name=$1
  shift
  timeout 45 "$PROGRAM" --log scale.log --deductions "$(dirname "$0")/../example/deductions.csv" \
    --contracts contracts.csv --out season "$@" > summary 2> warnings \
    || { echo "$name: exit code $?, where 124 means that it was too slow"; head warnings; exit 1; }

  grep -q '300,000 settled, 0 incomplete' summary || { echo "$name: $(cat summary)"; exit 1; }
}

# Shares loads of 1 kg among $1 trucks, $2 sellers and $3 times. For each load there's a contract,
# with $4 kg open.
check_season() {
  awk -v loads=$loads -v trucks="$1" -v sellers="$2" -v times="$3" -v open_kg="$4" 'BEGIN {
    print "contract,seller,signed,open_kg" > "contracts.csv"
    for (n = 0; n < loads; n++) {
      who = sprintf("2027-01-08T06:00:00.%06dZ T%d", n % times, n % trucks)
      # A prime keeps the weights possible, and different for one truck at one time.
      tare = 14000 + n % 100003
      printf "GROSS %s S%d %dkg\n", who, n % sellers, tare + 1
      protein = int(n / trucks) % 10000 / 100  # So that no test is a reprint.
      printf "TEST %s moisture=0%% impurities=0%% damage=0%% protein=%.2f%%\n", who, protein
      printf "TARE %s %dkg\n", who, tare
      printf "C%d,S%d,2026-01-01,%d\n", n, n % sellers, open_kg > "contracts.csv"
    }
  }' > scale.log

  settle_season "$*"

  # Each load fills the contract that has its own number, if that has room.
  filled=$(awk -F, '$6 == "C" ($1 - 1) { kg += $7 } END { print kg + 0 }' season/allocations.csv)
  [ "$filled" = $((loads * $4)) ] || { echo "$*: $filled kg went to the right contracts"; exit 1; }
  rm -r season
}

check_season 1 $loads $loads 1  # One truck carries for everyone.
check_season 100 20 1 1         # The terminal's clock has stopped.
check_season $loads 1 1 0       # One seller's contracts are all full from the start.
check_season $loads 1 1 1       # One seller's contracts fill up one by one.

# Every load has a seller and a factor of its own, and the desk's files know of none of them.
awk -v loads=$loads 'BEGIN {
  for (n = 0; n < loads; n++) {
    who = "2027-01-08T06:00:00Z T" n
    printf "GROSS %s UNKNOWN%d 42000kg\n", who, n
    printf "TEST %s moisture=0%% impurities=0%% damage=0%% f%d=1%%\n", who, n
    printf "TARE %s 14000kg\n", who
  }
}' > scale.log

settle_season 'unknown names'
for warning in 'has no contract, so 28000 kg is surplus' 'has no table'; do
  count=$(grep -c "$warning" warnings || true)
  [ "$count" = $loads ] || { echo "$count warnings said '$warning'"; exit 1; }
done

# The next run has as many loads again, and every contract's row says more than was left.
sed -i.old 's/2027-01-08/2027-01-09/' scale.log
sed -i.old 's/,1$/,2/' contracts.csv
mv season earlier
settle_season 'a later run' --after earlier
count=$(grep -c 'starts with 1 kg open, not 2' warnings || true)
[ "$count" = $loads ] || { echo "$count warnings were about a contract's weight"; exit 1; }
