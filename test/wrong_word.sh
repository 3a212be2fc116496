#!/bin/sh
# Runs the built program, $PROGRAM, on a customer whose line has 65,536 tags and then a wrong word.
# There are 30,000 passwords to search that word for.
set -eu
. "$(dirname "$0")/helpers.sh"

awk 'BEGIN {
  print "regions r0 r1 r2 r3" > "scheme.txt"
  printf "customer acme" > "start"
  for (i = 0; i <= 65535; i++) {
    print "64500:" i, "discard" > "scheme.txt"
    printf " 64500:%d", i > "start"
  }
}'
write_peers 30000 'Secret-%d-x 9998'

# Ends the customer's line with these words, and expects this error about it.
expect_wrong_word() {
  { cat start; printf ' %s\n' "$1"; } > customers.txt
  expect_error 1 "line 1 of the customers file: $2" timeout 30 "$PROGRAM" $inputs
}

bad_tag='a tag must be two numbers from 0 to 65535, joined by a colon'
expect_wrong_word '{"1:\2"}' "$bad_tag (word 65539: "'{"1:\2"})'
expect_wrong_word 'Secret-30000-x 9998' "$bad_tag (word 65539)"
expect_wrong_word '@Secret-30000-x 9998' "a class on this line isn't defined (word 65539)"

# This word has a part of every password, so the whole line is searched for them. That takes
# under a second, or minutes if it's done for each in turn.
expect_wrong_word '64501:9998' "a tag on this line isn't in the scheme (word 65539: 64501:9998)"
