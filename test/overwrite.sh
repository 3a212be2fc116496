#!/bin/sh
# Gives the built program, $PROGRAM, an --out that's the file of each other option, with both named
# in every way. It runs in an empty folder.
set -eu
. "$(dirname "$0")/helpers.sh"

cp "$example"/* .
echo 'ams-1 tulip-Example-41' > store.txt
mkdir folder
ln -s folder linked_folder

# Runs with this file for this option, the usual files for the others, and this --out.
save() {
  scheme=scheme.txt peers=peers.txt classes=classes.txt customers=customers.txt store=store.txt
  eval "$1=\$2"
  "$PROGRAM" --scheme "$scheme" --peers "$peers" --classes "$classes" --customers "$customers" \
    --store="$store" --out "$3"
}

expect_saved() {
  expect_exit 0 save "$@"
  [ ! -s out ] && [ ! -s err ] || fail "$*: expected nothing to be printed, but got: $(cat out err)"
}

for title in scheme 'peers file' 'classes file' 'customers file' store; do
  option=${title% file}
  file=$option.txt
  cp "$file" before
  ln -f "$file" hard
  ln -sf "../$file" folder/link
  ln -sf folder/link chain
  set -- "$file" "./$file" "$PWD/$file" "folder/../$file" \
    hard folder/./link linked_folder/link chain
  for given in "$@"; do
    for out in "$@"; do
      expect_error 2 "--out would overwrite the $title" save "$option" "$given" "$out"
      cmp before "$given"
      cmp before "$out"
    done
  done
done

# A store that's another file, is no file or can't be looked up doesn't stop a save.
ln -s loop loop
ln -s gone dangling
for place in store.txt vault:bgp - . folder loop dangling store.txt/x "$(printf '%0300d' 1)"; do
  echo 'the old policy' > saved.conf
  expect_saved store "$place" saved.conf
  sed "s|peers.txt#|$place#|" policy.conf | cmp - saved.conf
done

expect_saved store new.conf new.conf

# Other errors come first.
expect_error 2 '--out would overwrite the peers file' save store peers.txt peers.txt
for place in folder folder/link; do
  expect_error 3 "can't write the output: it's a folder" save store "$place" folder
done
expect_error 2 "--store: can't be empty (see --help)" save store '' store.txt
expect_error 1 'the customers file lists no customers' save customers /dev/null store.txt
