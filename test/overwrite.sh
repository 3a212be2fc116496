#!/bin/sh
# Gives the built program, $PROGRAM, an --out that's the file of each other option, with both named
# in every way. It runs in an empty folder.
set -eu

example="$(dirname "$0")/../example"
cp "$example"/* .
echo 'ams-1 tulip-Example-41' > store.txt
mkdir folder
ln -s folder linked_folder

# Runs with this file for this option, the usual files for the others, and this --out.
save() {
  scheme=scheme.txt peers=peers.txt classes=classes.txt customers=customers.txt store=store.txt
  eval "$1=\$2"
  code=0
  "$PROGRAM" --scheme "$scheme" --peers "$peers" --classes "$classes" --customers "$customers" \
    --store="$store" --out "$3" > out 2>&1 || code=$?
}

# Expects the last run to have had this exit code, and to have printed just this.
expect() {
  if [ "$code" != "$1" ] || [ "$(cat out)" != "$2" ]; then
    echo "expected $1 and '$2', but got $code and '$(cat out)'"
    exit 1
  fi
}

for title in scheme 'peers file' 'classes file' 'customers file' store; do
  option=${title% file}
  file=$option.txt
  cp "$file" before
  ln -f "$file" hard
  ln -sf "../$file" folder/link
  ln -sf folder/link chain
  set -- "$file" "./$file" "$PWD/$file" "folder/../$file" \
    hard folder/./link linked_folder/link chain
  for given in "$@"; do
    for out in "$@"; do
      save "$option" "$given" "$out"
      expect 2 "communities: --out would overwrite the $title"
      cmp before "$given"
      cmp before "$out"
    done
  done
done

# A store that's another file, is no file or can't be looked up doesn't stop a save.
ln -s loop loop
ln -s gone dangling
for place in store.txt vault:bgp - . folder loop dangling store.txt/x "$(printf '%0300d' 1)"; do
  echo 'the old policy' > saved.conf
  save store "$place" saved.conf
  expect 0 ''
  sed "s|peers.txt#|$place#|" policy.conf | cmp - saved.conf
done

save store new.conf new.conf
expect 0 ''

# Other errors come first.
save store peers.txt peers.txt
expect 2 'communities: --out would overwrite the peers file'
for place in folder folder/link; do
  save store "$place" folder
  expect 3 "communities: can't write the output: it's a folder"
done
save store '' store.txt
expect 2 "communities: --store: can't be empty (see --help)"
save customers /dev/null store.txt
expect 1 'communities: the customers file lists no customers'
