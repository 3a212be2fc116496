#!/bin/sh
# Runs the built program, $PROGRAM, on a network whose customers share three classes of 185 tags.
# It has 200 peers and 300 customers by default.
set -eu
. "$(dirname "$0")/helpers.sh"

peers=${1:-200}
customers=${2:-300}

awk -v customers="$customers" 'BEGIN {
  print "regions r0 r1 r2 r3\n64500:666 discard" > "scheme.txt"
  for (i = 0; i < 4; i++) print "64500:" i, "prepend", i + 1 > "scheme.txt"
  for (i = 1; i <= 180; i++) print "64501:" i, "no-announce as", i > "scheme.txt"
  print "class c0 all\nclass c1 all except 64500:666\nclass c2 64500:0 64500:1" > "classes.txt"
  for (i = 1; i <= customers; i++) print "customer c" i, "@c" i % 3, "64500:0" > "customers.txt"
}'
write_peers "$peers" 'Secret-%d-x' 180
inputs="$inputs --classes classes.txt"

# A stanza has 6, 5 and 2 rules for the classes, however many customers there are.
expect_exit 0 "$PROGRAM" $inputs --out policy.conf
expect_count "$customers" '^  member ' policy.conf
expect_count $((peers * 13)) '^    from ' policy.conf
expect_count 0 Secret policy.conf

# A customer that comes or goes changes one line.
echo 'customer new @c1' >> customers.txt
apply_changes $inputs
expect_changes 1 0
grep -q '^@@ .* @@ class c1 {$' changes
edit customers.txt 1d
apply_changes $inputs
expect_changes 0 1

# A new tag is typed once, and reaches both classes that have `all`.
echo '64500:9 prepend 9' >> scheme.txt
apply_changes $inputs
expect_changes $((peers * 2)) 0
