# What the scripts share. Each runs in an empty folder, and $PROGRAM is the built program.

example="$(dirname "$0")/../example"
inputs='--scheme scheme.txt --peers peers.txt --customers customers.txt'

fail() {
  printf '%s\n' "$1" >&2
  exit 1
}

# expect_exit CODE COMMAND...
# Runs the command, saves what it prints in the files out and err, and checks its exit code.
expect_exit() {
  expected_code=$1
  shift
  code=0
  "$@" > out 2> err || code=$?
  [ "$code" = "$expected_code" ] ||
    fail "$*: expected exit code $expected_code, but got $code: $(cat err)"
}

# expect_error CODE MESSAGE COMMAND...
# Expects the command to exit with this code, and to print just this error.
expect_error() {
  error_code=$1
  message="communities: $2"
  shift 2
  expect_exit "$error_code" "$@"
  [ ! -s out ] || fail "$*: expected no output, but got: $(head out)"
  printf '%s\n' "$message" | cmp -s - err || fail "$*: expected '$message', but got: $(cat err)"
}

# expect_text FILE TEXT
expect_text() {
  grep -qF -- "$2" "$1" || fail "expected '$2' in $1, but got: $(cat "$1")"
}

# expect_count COUNT PATTERN FILE
# Expects this many of the file's lines to match.
expect_count() {
  count=$(grep -c -- "$2" "$3" || true)
  [ "$count" = "$1" ] || fail "expected $1 lines with '$2' in $3, but got $count"
}

# write_peers COUNT PASSWORD [AS_COUNT]
# Writes peers p1, p2 and so on, with five lines each, in regions r0 to r3. A %d in the password is
# the peer's number. So is its AS number, which starts again from 1 after AS_COUNT.
write_peers() {
  awk -v count="$1" -v password="$2" -v as_count="${3:-$1}" 'BEGIN {
    for (i = 1; i <= count; i++) {
      printf "peer p%d\naddress 10.0.%d.%d\n", i, i / 256, i % 256
      printf "as %d\nregion r%d\npassword " password "\n", (i - 1) % as_count + 1, i % 4, i
    }
  }' > peers.txt
}

# edit FILE SED_SCRIPT
edit() {
  sed "$2" "$1" > edited
  mv edited "$1"
}

# apply_changes OPTION...
# Leaves the diff from policy.conf in the file changes, and applies it. Expects it to withhold
# nothing, and to lead to the new policy.
apply_changes() {
  expect_exit 0 "$PROGRAM" "$@" --diff policy.conf
  mv out changes
  expect_count 0 withheld changes
  patch --silent policy.conf changes
  expect_exit 0 "$PROGRAM" "$@"
  cmp out policy.conf
}

# expect_changes ADDED REMOVED
# Expects the last diff to have added and removed this many indented lines.
expect_changes() {
  expect_count "$1" '^+ ' changes
  expect_count "$2" '^- ' changes
}
