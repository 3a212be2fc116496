#!/bin/sh
# Runs the built program, $PROGRAM, on a network whose customers share three classes of 185 tags.
# It has 200 peers and 300 customers by default.
set -eu
peers=${1:-200}
customers=${2:-300}

awk -v peers="$peers" -v customers="$customers" 'BEGIN {
  print "regions r0 r1 r2 r3\n64500:666 discard" > "scheme.txt"
  for (i = 0; i < 4; i++) print "64500:" i, "prepend", i + 1 > "scheme.txt"
  for (i = 1; i <= 180; i++) print "64501:" i, "no-announce as", i > "scheme.txt"
  print "class c0 all\nclass c1 all except 64500:666\nclass c2 64500:0 64500:1" > "classes.txt"
  for (i = 1; i <= peers; i++) {
    printf "peer p%d\naddress 10.0.%d.%d\n", i, i / 256, i % 256 > "peers.txt"
    printf "as %d\nregion r%d\npassword Secret-%d-x\n", i % 180 + 1, i % 4, i > "peers.txt"
  }
  for (i = 1; i <= customers; i++) print "customer c" i, "@c" i % 3, "64500:0" > "customers.txt"
}'
inputs='--scheme scheme.txt --peers peers.txt --classes classes.txt --customers customers.txt'

# A stanza has 6, 5 and 2 rules for the classes, however many customers there are.
"$PROGRAM" $inputs --out policy.conf
test "$(grep -c '^  member ' policy.conf)" = "$customers"
test "$(grep -c '^    from ' policy.conf)" = $((peers * 13))
test "$(grep -c Secret policy.conf)" = 0

# Expects the diff to add and remove this many lines, and to lead to the new policy.
apply_changes() {
  "$PROGRAM" $inputs --diff policy.conf > changes
  test "$(grep -c '^+ ' changes)" = "$1"
  test "$(grep -c '^- ' changes)" = "$2"
  patch --silent policy.conf changes
  "$PROGRAM" $inputs | cmp - policy.conf
}

# A customer that comes or goes changes one line.
echo 'customer new @c1' >> customers.txt
apply_changes 1 0
grep -q '^@@ .* @@ class c1 {$' changes
sed 1d customers.txt > edited && mv edited customers.txt
apply_changes 0 1

# A new tag is typed once, and reaches both classes that have `all`.
echo '64500:9 prepend 9' >> scheme.txt
apply_changes $((peers * 2)) 0
