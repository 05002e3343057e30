# What season.sh and lopsided.sh share. It has no #! line, so it isn't run as a test.

# Settles the log $1 into the new folder $2, with any other options that follow, and fails if that's
# slow. What the run prints goes in $2.summary and $2.warnings.
settle_in_time() {
  log=$1 out=$2
  shift 2
  timeout 45 "$PROGRAM" --log "$log" --deductions "$(dirname "$0")/../example/deductions.csv" \
    --contracts contracts.csv --out "$out" "$@" > "$out.summary" 2> "$out.warnings" || {
    echo "$out: exit code $?, where 124 means that it was too slow"
    head "$out.warnings"
    exit 1
  }
}

# $1 says what was measured, $2 is what it came to, and $3 is what it should be.
expect_equal() {
  [ "$2" = "$3" ] || { echo "$1: expected $3, but got $2"; exit 1; }
}
