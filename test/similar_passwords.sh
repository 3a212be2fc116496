#!/bin/sh
# Runs the built program, $PROGRAM, on 30,000 peers whose passwords all begin with text that's in
# every rule. A run takes about a second, or minutes if it tries each password at each rule.
set -eu

compile_with_passwords() {
  awk -v prefix="$1" -v shortest="$2" 'BEGIN {
    print "regions r\n64500:666 discard" > "scheme.txt"
    for (i = 1; i <= 40; i++) print "customer c" i, "64500:666" > "customers.txt"
    for (i = 1; i <= 30000; i++) {
      printf "peer p%d\naddress 10.0.%d.%d\n", i, i / 256, i % 256 > "peers.txt"
      printf "as %d\nregion r\npassword %s\n", i, (i == 1 ? shortest : prefix i "!") > "peers.txt"
    }
  }'
  timeout 30 "$PROGRAM" --scheme scheme.txt --peers peers.txt --customers customers.txt \
    > policy.conf
  test "$(grep -c '^  auth-ref ' policy.conf)" = 30000
}

# The passwords begin with each word of a rule in turn, and the shortest is as long as that word.
for word in from c1 tag 64500:666 discard; do
  compile_with_passwords "$word" "$(echo "$word" | sed 's/./!/g')"
done
compile_with_passwords 64500 cisco
