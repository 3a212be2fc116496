#!/bin/sh
# Runs the built program, $PROGRAM, on 30,000 peers whose passwords all begin with text that's in
# every rule. A run takes about a second, or minutes if it tries each password at each rule.
set -eu
. "$(dirname "$0")/helpers.sh"

printf 'regions r0 r1 r2 r3\n64500:666 discard\n' > scheme.txt
awk 'BEGIN { for (i = 1; i <= 40; i++) print "customer c" i, "64500:666" }' > customers.txt

# The first peer gets the shortest password, and the others begin with the prefix.
compile_with_passwords() {
  prefix=$1 shortest=$2
  write_peers 30000 "$prefix%d!"
  edit peers.txt "5s/.*/password $shortest/"
  expect_exit 0 timeout 30 "$PROGRAM" $inputs
  expect_count 30000 '^  auth-ref ' out
}

# The passwords begin with each word of a rule in turn, and the shortest is as long as that word.
for word in from c1 tag 64500:666 discard; do
  compile_with_passwords "$word" "$(echo "$word" | sed 's/./!/g')"
done
compile_with_passwords 64500 cisco
