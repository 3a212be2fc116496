#!/bin/sh
# Runs the built program, $PROGRAM, on a customer whose line has 65,536 tags and then a wrong word.
# There are 30,000 passwords to search that word for.
set -eu

awk 'BEGIN {
  print "regions r" > "scheme.txt"
  printf "customer acme" > "start"
  for (i = 0; i <= 65535; i++) {
    print "64500:" i, "discard" > "scheme.txt"
    printf " 64500:%d", i > "start"
  }
  for (i = 1; i <= 30000; i++) {
    printf "peer p%d\naddress 10.0.%d.%d\n", i, i / 256, i % 256 > "peers.txt"
    printf "as %d\nregion r\npassword Secret-%d-x 9998\n", i, i > "peers.txt"
  }
}'

# Ends the customer's line with these words, and expects this error about it.
expect_error() {
  { cat start; printf ' %s\n' "$1"; } > customers.txt
  code=0
  timeout 30 "$PROGRAM" --scheme scheme.txt --peers peers.txt --customers customers.txt \
    > out 2> err || code=$?
  test "$code" = 1
  test ! -s out
  printf '%s\n' "communities: line 1 of the customers file: $2" | diff - err
}

bad_tag='a tag must be two numbers from 0 to 65535, joined by a colon'
expect_error '{"1:\2"}' "$bad_tag (word 65539: "'{"1:\2"})'
expect_error 'Secret-30000-x 9998' "$bad_tag (word 65539)"
expect_error '@Secret-30000-x 9998' "a class on this line isn't defined (word 65539)"

# This word has a part of every password, so the whole line is searched for them. That takes
# under a second, or minutes if it's done for each in turn.
expect_error '64501:9998' "a tag on this line isn't in the scheme (word 65539: 64501:9998)"
