#!/bin/sh
# Runs the built program, $PROGRAM, on a large network: 2,000 peers and 100 customers by default.
set -eu
peers=${1:-2000}
customers=${2:-100}

awk -v peers="$peers" -v customers="$customers" 'BEGIN {
  print "regions r0 r1 r2 r3\n64500:666 discard" > "scheme.txt"
  for (i = 0; i < 4; i++) {
    print "64500:" i, "prepend", i + 1 > "scheme.txt"
    print "64500:" 100 + i, "no-announce region r" i > "scheme.txt"
  }
  for (i = 1; i <= peers; i++) {
    printf "peer p%d\naddress 10.0.%d.%d\n", i, i / 256, i % 256 > "peers.txt"
    printf "as %d\nregion r%d\npassword Secret-%d-x\n", i, i % 4, i > "peers.txt"
  }
  for (i = 1; i <= customers; i++) {
    printf "customer c%d 64500:666", i > "customers.txt"
    for (j = 0; j < 4; j++) printf " 64500:%d 64500:%d", j, 100 + j > "customers.txt"
    print "" > "customers.txt"
  }
}'
inputs='--scheme scheme.txt --peers peers.txt --customers customers.txt'

"$PROGRAM" $inputs --out policy.conf
test "$(grep -c '^peer ' policy.conf)" = "$peers"
test "$(grep -c '^    from ' policy.conf)" = $((peers * customers * 6))
test "$(grep -c Secret policy.conf)" = 0

# A new customer adds one rule to every stanza, and changes nothing else.
echo 'customer new 64500:666' >> customers.txt
"$PROGRAM" $inputs --diff policy.conf > changes
test "$(grep -c '^+ ' changes)" = "$peers"
test "$(grep -c '^- ' changes)" = 0
patch --silent policy.conf changes
"$PROGRAM" $inputs | cmp - policy.conf

# The first customer and the first peer go, and the last peer gets another AS number.
sed 1d customers.txt > edited && mv edited customers.txt
sed "1,5d; s/^as $peers\$/as 4200000000/" peers.txt > edited && mv edited peers.txt
"$PROGRAM" $inputs --diff policy.conf > changes
test "$(grep -c withheld changes)" = 0
patch --silent policy.conf changes
"$PROGRAM" $inputs | cmp - policy.conf
