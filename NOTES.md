# Notes

## Rules that must always hold
1. No password of the peers file appears in the output, in a diff or in an error. The output says
   where it's stored. No diff shows a password that was typed in place of a reference.
2. When a route's tags conflict, the strictest action wins, whatever order the tags come in.
3. A tag only acts for a customer who is allowed it, and towards the peers that the scheme names.
4. A tag is two numbers from 0 to 65535 joined by a colon. Anything else is refused with its line.
5. Each peer gets exactly one stanza.
6. A run that fails leaves no partial policy in the output file, and no run overwrites an input or
   the store.
7. If the program wrote the previous output with the same store, and it contains no current
   password, the diff withholds nothing, and applying it gives exactly the new policy.
8. Classes change only how the policy is written. At every peer, every route gets just the action
   that it would get if each customer's allowed tags were all on its own line.
9. When a customer with no tags of its own joins a class that already has a member, the policy
   gains one `member` line and nothing else changes.
10. The word's number in an error is that of the first wrong word on the line that it names. A word
    that's shown is that very word, and is shaped like a tag or a class.
11. No policy or diff comes from a file that stops in mid-line.

## Other rules that a user would notice

### Reading the inputs
- A run stops at its first refusal. The inputs go in this order: scheme, peers, classes, customers.
  All of them are read, and their line endings checked, before any other mistake is looked for. In
  each file, a CR inside a line comes before a last line with no ending. Then come the checks for no
  peers, for no customers and for a missing `--store`. The previous output is read last.
- These are refused: a tag that's defined twice, a peer, class or customer that's listed twice, two
  peers with one address, a setting that's given twice, and a region or a tag that the scheme
  doesn't list.
- A line is checked even if it has no effect, like a tag that no customer has, a class that has no
  member, or a tag after `except`.
- Any `@` word among a customer's tags that names no class is refused as a class that isn't defined,
  even a bare `@`, and even without `--classes`.
- A class may share a customer's name, which doesn't make that customer a member.
- The scheme may have no tags.
- A hold time is 0, or from 3 to 65535. An AS number or a prefix limit is from 1 to 4294967295.
- Leading zeros are dropped, so 064500:02 is 64500:2. Names are case-sensitive. Addresses are
  written in their standard form, and ::ffff:192.0.2.1 is 192.0.2.1.
- ASCII white space at either end of a password isn't part of it.

### Errors
- Errors name a file by its role, and never by its path. They give none of a line's text but a wrong
  tag or class, since any line may hold a misplaced password.
- A wrong word gives a password away if it contains one, if showing it would spell one that the
  error otherwise lacks, such as `99)`, or if it contains one word of a password that's on its line.
  A password that's only elsewhere on the line doesn't hide it. The passwords are the values of all
  the peers file's `password` lines, and not those in a comment or after a misspelled `password`.

### The policy
- Of two prepends the longer one wins, and they aren't added up.
- Stanzas are in the order of the peers file. Among equally strict rules, classes come before
  customers, and then they go by name and by tag. Blocks and members go by name, in byte order.
- Two classes with the same tag each get their rule. A customer's own tag gets none if one of its
  classes has that tag.
- A reference has the peers file's path as it was typed, or else `--store`, and then the peer's
  name. Anything but letters, digits and `-._~/:@` in that place is percent-encoded, byte by byte.
- Peers with passwords need `--store` if their path isn't a regular file, or is typed as /dev/stdin,
  or begins with /dev/fd/ or /proc/.
- A password stops the run even if only a diff's own marks would spell it, as with `+peer`, since
  rule 1 outranks rule 7. It also does if it's percent-encoded in `--store` or in the peers file's
  path, even with `+` for a space.
- `--out` is compared with the store last, after the inputs, and only if it's a regular file. The
  store is never read, and an address such as `file:secrets.txt` is just taken as a path.

### Diffs
- A diff exits with 0 even if there are changes. It needs the previous output to exist.
- In the previous output, CR LF is taken for LF, and a CR inside a line isn't refused. It counts as
  empty if it has only ASCII white space, after any byte-order mark, and that's checked before its
  last line's ending.
- The forms that a diff shows include `class NAME {`, `member NAME` and rules `from @NAME`, with or
  without `--classes`, and numbers that an input couldn't have, as in `prepend 64500`.
- A `peer` line says whose reference may follow even if it's withheld for a password, but not if it
  lacks a valid name or its brace. A `class` line has no bearing on that.
- A hunk's header gives the heading of the peer or class that has its first change. If the removed
  lines there are one's and the added lines another's, as after a rename or a reordering, it says
  `OLD -> NEW`. Blank lines are passed over, unless the hunk changes nothing else.
- Any old line whose first word is `peer` or `class` is a heading, even if it's withheld, indented
  or after the file's byte-order mark. A header gives it as the diff shows it, without white space
  at either end, as in `(line 16 withheld) -> peer sin-1 {`.
