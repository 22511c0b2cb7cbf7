# What the scripts in this folder share. Each of them reads this file in, and it isn't run by itself.

# Runs the program with these arguments. Leaves its output in the file report, and its exit code in $code.
run() {
  code=0
  timeout 50 "$PROGRAM" "$@" > report || code=$?
}

# Ends the script with this message, and then shows the start and the end of any files that are named.
fail() {
  echo "exit code $code: $1"
  shift
  for shown in "$@"; do
    head -n 100 "$shown"
    tail -n +101 "$shown" | tail
  done
  exit 1
}

# Compares the folder old with the file listing. Takes the exit code, part of the last line, and any options.
expect_totals() {
  wanted=$1 totals=$2
  shift 2
  run --quiet "$@" listing old
  if [ "$code" != "$wanted" ] || ! tail -n 1 report | grep -qF "$totals"; then
    fail "expected exit code $wanted and '$totals'" report
  fi
}

# Takes a listing, a tree in which nothing may be missing or changed, and how the listing was made.
expect_no_loss() {
  run "$1" "$2"
  if [ "$code" != 0 ] && [ "$code" != 3 ]; then fail "from $3" "$1" report; fi
}
