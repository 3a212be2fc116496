# Reviews

## 2027-01-07, at d9d49e0

Two small bugs, both in a diff against a previous output that was changed after it was written. No
wrong policy, panic or slow run was found, and no password of the peers file was ever shown whole.

### What was tried
- 3,000 random networks against a separate model, with classes, names that are keywords, leading
  zeros, tabs, CR LF and byte-order marks. Each policy matched, and `patch` applied each diff.
- About 2,250 of those with one wrong word. The line, the word's number and the word were right.
- Passwords in options, in `--store` and typed as tags, whole, in part and encoded.
- `--out` through links and onto each input, with a write that fails, and with four runs at once.
  Odd file names, files cut short, pipes that stall for two minutes, and piping it into itself.
- 2,000 peers with 100 customers (43 MB), reordered and renamed, then 100,000 peers, 100,000
  customers and 65,536 tags. No run took over 5 seconds.

### Bugs
Run these in example/, with README.md's alias.

**1. A hunk's header names the wrong peer when the old `peer` line is withheld.** Someone has put a
comment on sin-1's first line in the previous output, which also has a rule that sin-1 now loses:

    sed -e 's/^peer sin-1 {/& # Singapore/' \
        -e '24a\    from initech tag 64500:13 prepend 3' policy.conf > old.conf
    communities --diff old.conf

- Right: no header names ams-1, whose stanza hasn't changed. NOTES.md says that a header names the
  peer of its first change, and has `OLD -> NEW` if the removed lines are another peer's.
- Seen: the first hunk is under `peer ams-1 {`, and the second tells the reviewer that it's ams-1
  that had the removed rule:

      @@ -22,7 +22,6 @@ peer ams-1 { -> peer sin-1 {
      ...
      -    from initech tag 64500:13 prepend 3

  If sin-1 is dropped from the peers file, all its removed lines are under `peer ams-1 {`.

**2. `patch` can't apply a diff that withholds nothing, if the previous output has CR LF endings,**
as it may after a checkout on Windows.

    sed 's/hold-time 90/hold-time 30/; s/$/\r/' policy.conf > old.conf
    communities --diff old.conf > changes
    patch old.conf changes

- Right: it applies, since README.md says that "`patch` can apply a diff that withholds nothing".
  NOTES.md's rule 7 promises less, so the owner may have meant only the program's own output.
- Seen: nothing is withheld, and `patch` says `Hunk #1 FAILED at 2 (different line endings)`. It also
  fails if the file is cut short with no final LF, as by `head -n 20 policy.conf | head -c -1`.

### For the owner to decide
Each of these was seen. None breaks a written rule, but each could hurt.
1. **A file that's cut short is accepted, with exit code 0.** `head -5 peers.txt` gives ams-1 no
   `auth-ref`, and sin-1 no stanza. A customers line that's cut before `64500:666` loses its
   `discard`, even though it has no final LF. Only an empty list is taken for a failed export.
2. **`--out` may overwrite the file that `--store` names.** `--store secrets.txt --out secrets.txt`
   replaces the passwords with the policy, and exits with 0. With piped peers, that may be their
   only copy.
3. **A comment or quotes on a `password` line leave the real password unguarded,** since they count
   as part of it. With `password tulip-Example-41 # rotated in May`, the option
   `--store https://u:tulip-Example-41@vault` puts it in the policy. With that line, or with the
   password in quotes, it's shown if it's typed as a tag.
4. **A wrong word that's nearly a password is shown.** For `Tulip-Example-41`, an error shows
   `tulip-Example-41` or `Tulip-Example-4`. For `horse battery`, it shows `horse` if the line has a
   tab for the space. For `p@ss word`, it shows `p%40ss` from `p%40ss word`.
5. **A current password in the scheme is shown if the peers file doesn't give it,** as when that's
   an empty pipe from a decryption that failed, or has `pasword`. The scheme is refused first.
6. **The gaps that README.md names are real.** A diff shows `region old-Secret-9`, and a password in
   base64 in `--store` reaches the policy. Also, `--peers //dev/stdin < peers.txt` needs no
   `--store`, and writes references to `//dev/stdin`.

## 2027-01-07, at 54da194

A second review of the same code, which looked where the first didn't. It found two very small bugs,
and no wrong policy, panic or lost data. The first review's two bugs are still open.

### What was tried
- 1,500 diffs between the program's own outputs, after one to three edits to peers, customers,
  memberships or tags. Each led to the new policy, and each changed line's owner was named in its
  hunk. The 500 larger ones were at most three times as long as GNU diff's.
- 13 edits at 200 peers, 300 customers and 185 tags. Each diff took at most half a second, and was
  as short as GNU diff's, but for a swap of two peers, which was a third longer.
- Previous outputs that were empty, random bytes, or had a byte-order mark or stray CRs.
- `--out` as `peers.txt/`, `no/../peers.txt`, a hard link, a dangling link, a device and a
  descriptor. Signals during reading and during a large run. Closed, full and non-blocking streams.
  Options that lack their value. Odd addresses and numbers.
- 2,000 passwords with `%`, `+` and spaces, encoded up to three times in `--store`. All were
  refused. Every character beyond ASCII in `--store` decoded back from its reference.
- Four tags for each peer's AS. At 2,000 peers and 4,001 tags, 300 customers that list them all took
  10 seconds, and 1,000 classes of `all` took 43 seconds, for a policy of 370 MB.

### Bugs
Run these in example/, with README.md's alias.

**3. After a rename, the hunk's header has only the old name.**

    sed s/ams-1/ams-0/ policy.conf > old.conf
    communities --diff old.conf

- Right: `@@ -1,9 +1,9 @@ peer ams-0 { -> peer ams-1 {`. NOTES.md says that if the removed lines are
  one's and the added lines another's, "as after a rename", the header says `OLD -> NEW`.
- Seen: `@@ -1,9 +1,9 @@ peer ams-0 {`, and the same for a renamed class. Both names are in the
  hunk's lines, so it may be NOTES.md that should change.

**4. A save through a link into a missing folder gives two errors, and the wrong reason.**

    ln -s gone/policy.conf link
    communities --out link

- Right: one error, such as the `can't write the output: no such file or folder` that
  `--out gone/policy.conf` gives. README.md calls it proved that nothing but the program's errors is
  written to standard error, apart from a mistake in the options.
- Seen: first `A save was denied, because the path is a link that this program can't follow. …`,
  with no `communities:` before it, and then
  `communities: can't write the output: access is denied`. The exit code is 3, as it should be, and
  no path is shown.

### For the owner to decide
Each of these was seen. None clearly breaks a written rule, but each could hurt.

7. **An empty previous output is accepted, so the diff hides every removal.** Drop sin-1 from the
   peers file, and give `--diff <(false)`, which is what a failed `git show` looks like. It exits
   with 0, shows the whole policy as added, and never mentions sin-1. The same happens if one pipe
   is given as both `--peers /dev/stdin` and `--diff /dev/stdin`. Empty peers and customers are
   refused.
8. **A file that's cut short can also make an action reach further** (see case 1). A classes file
   that ends at `class standard all` gives its members the `discard` that `except` kept from them. A
   scheme that ends at `64500:110 no-announce` withdraws those routes in every region, not just
   Europe.
9. **A mistyped AS in a scope does nothing, with no warning.** With `64500:120 no-announce as 64151`
   for 64511, and a customer who has that tag, the policy is unchanged and the route is announced.
   NOTES.md allows this, though a mistyped region is refused.
10. **A diff prints a CR from the previous output as it is,** though the inputs refuse one. An old
    line that begins with a CR and spaces is printed with that CR after its `-`, so a terminal would
    overwrite the mark, and a removed rule would look unchanged. CR CR LF endings, which a second
    conversion leaves, make every line a change.
11. **An invisible character can spoil a password or hide a line.** With a no-break space pasted
    after `tulip-Example-41`, the real password is unguarded, as in case 3. A `customer` line that
    follows a comment and a U+2028 or U+0085, which some editors show as a line break, is dropped
    with no warning.
12. **One customer's name can stop every run.** With the password `cisco`, adding
    `customer san-francisco 64500:2` is refused, as NOTES.md says. The error gives only the
    password's line, so it doesn't say which name to change.
