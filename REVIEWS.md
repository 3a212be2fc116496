# Reviews

## 2027-01-07, at d9d49e0

Two small bugs, both in a diff against a previous output that was changed after it was written. No
wrong policy, panic or slow run was found, and no password of the peers file was ever shown whole.

### What was tried
- 3,000 random networks against a separate model, with classes, names that are keywords, leading
  zeros, tabs, CR LF and byte-order marks. Each policy matched, and `patch` applied each diff.
- About 2,250 of those with one wrong word. The line, the word's number and the word were right.
- Passwords in options, in `--store` and typed as tags, whole, in part and encoded.
- `--out` through links and onto each input, with a write that fails, and with four runs at once.
  Odd file names, files cut short, pipes that stall for two minutes, and piping it into itself.
- 2,000 peers with 100 customers (43 MB), reordered and renamed, then 100,000 peers, 100,000
  customers and 65,536 tags. No run took over 5 seconds.

### Bugs
Run these in example/, with README.md's alias.

**1. A hunk's header names the wrong peer when the old `peer` line is withheld.** Someone has put a
comment on sin-1's first line in the previous output, which also has a rule that sin-1 now loses:

    sed -e 's/^peer sin-1 {/& # Singapore/' \
        -e '24a\    from initech tag 64500:13 prepend 3' policy.conf > old.conf
    communities --diff old.conf

- Right: no header names ams-1, whose stanza hasn't changed. NOTES.md says that a header names the
  peer of its first change, and has `OLD -> NEW` if the removed lines are another peer's.
- Seen: the first hunk is under `peer ams-1 {`, and the second tells the reviewer that it's ams-1
  that had the removed rule:

      @@ -22,7 +22,6 @@ peer ams-1 { -> peer sin-1 {
      ...
      -    from initech tag 64500:13 prepend 3

  If sin-1 is dropped from the peers file, all its removed lines are under `peer ams-1 {`.

**2. `patch` can't apply a diff that withholds nothing, if the previous output has CR LF endings,**
as it may after a checkout on Windows.

    sed 's/hold-time 90/hold-time 30/; s/$/\r/' policy.conf > old.conf
    communities --diff old.conf > changes
    patch old.conf changes

- Right: it applies, since README.md says that "`patch` can apply a diff that withholds nothing".
  NOTES.md's rule 7 promises less, so the owner may have meant only the program's own output.
- Seen: nothing is withheld, and `patch` says `Hunk #1 FAILED at 2 (different line endings)`. It also
  fails if the file is cut short with no final LF, as by `head -n 20 policy.conf | head -c -1`.

### For the owner to decide
Each of these was seen. None breaks a written rule, but each could hurt.
1. **A file that's cut short is accepted, with exit code 0.** `head -5 peers.txt` gives ams-1 no
   `auth-ref`, and sin-1 no stanza. A customers line that's cut before `64500:666` loses its
   `discard`, even though it has no final LF. Only an empty list is taken for a failed export.
2. **`--out` may overwrite the file that `--store` names.** `--store secrets.txt --out secrets.txt`
   replaces the passwords with the policy, and exits with 0. With piped peers, that may be their
   only copy.
3. **A comment or quotes on a `password` line leave the real password unguarded,** since they count
   as part of it. With `password tulip-Example-41 # rotated in May`, the option
   `--store https://u:tulip-Example-41@vault` puts it in the policy. With that line, or with the
   password in quotes, it's shown if it's typed as a tag.
4. **A wrong word that's nearly a password is shown.** For `Tulip-Example-41`, an error shows
   `tulip-Example-41` or `Tulip-Example-4`. For `horse battery`, it shows `horse` if the line has a
   tab for the space. For `p@ss word`, it shows `p%40ss` from `p%40ss word`.
5. **A current password in the scheme is shown if the peers file doesn't give it,** as when that's
   an empty pipe from a decryption that failed, or has `pasword`. The scheme is refused first.
6. **The gaps that README.md names are real.** A diff shows `region old-Secret-9`, and a password in
   base64 in `--store` reaches the policy. Also, `--peers //dev/stdin < peers.txt` needs no
   `--store`, and writes references to `//dev/stdin`.
