#!/bin/sh
# Tests the output and exit codes of the built program, $PROGRAM. It runs in an empty folder.
set -eu
. "$(dirname "$0")/helpers.sh"

cp "$example"/* .

expect_exit 0 "$PROGRAM" $inputs
diff policy.conf out

# The peers may come through a pipe, so that their passwords needn't be on a disk.
cat peers.txt | expect_exit 0 "$PROGRAM" --scheme scheme.txt --peers /dev/stdin \
  --customers customers.txt --store peers.txt
diff policy.conf out

# A pipe or a descriptor is no place to look a password up later, so those need --store.
others='--scheme scheme.txt --customers customers.txt'
needs_store="--store is needed, since the peers don't come from a named file"
for descriptor in /dev/stdin /dev/fd/0; do
  cat peers.txt | expect_error 2 "$needs_store" "$PROGRAM" $others --peers $descriptor
  expect_error 2 "$needs_store" "$PROGRAM" $others --peers $descriptor < peers.txt
done

mkfifo pipe
timeout 60 sh -c 'cat peers.txt > pipe' &
expect_error 2 "$needs_store" "$PROGRAM" $others --peers pipe
wait

# An export that failed leaves an empty pipe, which is refused before --store is asked for.
true | expect_error 1 'the customers file lists no customers' \
  "$PROGRAM" --scheme scheme.txt --peers /dev/fd/3 --customers /dev/stdin 3< peers.txt

# With no passwords there are no references.
grep -v password peers.txt | expect_exit 0 "$PROGRAM" $others --peers /dev/stdin
grep -v auth-ref policy.conf | diff - out

expect_exit 0 "$PROGRAM" $inputs --out saved.conf
diff policy.conf saved.conf

ln -s peers.txt link
expect_exit 2 "$PROGRAM" $inputs --out link
expect_text peers.txt tulip-Example-41

expect_exit 0 "$PROGRAM" $others --peers link
expect_text out 'auth-ref link#ams-1'

# A link to a regular file is taken to last, even if it goes through /dev/stdin.
ln -s /dev/stdin indirect
expect_exit 0 "$PROGRAM" $others --peers indirect < peers.txt
expect_text out 'auth-ref indirect#ams-1'

echo '64500:65536 discard' >> scheme.txt
expect_exit 1 "$PROGRAM" $inputs
expect_text err 'line 8 of the scheme'

expect_exit 0 "$PROGRAM" --help
expect_text out usage

expect_error 3 "can't write the output: the disk is full" sh -c '"$PROGRAM" --help > /dev/full'
