#!/bin/sh
# Runs the built program, $PROGRAM, on a large network: 2,000 peers and 100 customers by default.
set -eu
. "$(dirname "$0")/helpers.sh"

peers=${1:-2000}
customers=${2:-100}

awk -v customers="$customers" 'BEGIN {
  print "regions r0 r1 r2 r3\n64500:666 discard" > "scheme.txt"
  for (i = 0; i < 4; i++) {
    print "64500:" i, "prepend", i + 1 > "scheme.txt"
    print "64500:" 100 + i, "no-announce region r" i > "scheme.txt"
  }
  for (i = 1; i <= customers; i++) {
    printf "customer c%d 64500:666", i > "customers.txt"
    for (j = 0; j < 4; j++) printf " 64500:%d 64500:%d", j, 100 + j > "customers.txt"
    print "" > "customers.txt"
  }
}'
write_peers "$peers" 'Secret-%d-x'

expect_exit 0 "$PROGRAM" $inputs --out policy.conf
expect_count "$peers" '^peer ' policy.conf
expect_count $((peers * customers * 6)) '^    from ' policy.conf
expect_count 0 Secret policy.conf

# A new customer adds one rule to every stanza, and changes nothing else.
echo 'customer new 64500:666' >> customers.txt
apply_changes $inputs
expect_changes "$peers" 0

# The first customer and the first peer go, and the last peer gets another AS number.
edit customers.txt 1d
edit peers.txt "1,5d; s/^as $peers\$/as 4200000000/"
apply_changes $inputs
