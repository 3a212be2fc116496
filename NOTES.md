# Notes

## Open questions about the spec
- **What is the team's configuration syntax?** SPEC.md gives none, for the inputs or the output, so
  README.md defines them. A stanza's rules are read from the top, and the first match decides. If
  the routers read them another way, the order no longer makes the strictest action win.
- **Where is a password stored?** The only place that SPEC.md names is the list of peers, so a
  reference names that file and the peer. `--store` names another place.
- **Does "refused with its line" mean the line's number or its text?** We give the number alone,
  since any line of any file may hold a password that was put in the wrong place.
- **What if a password is also ordinary text of the output,** such as a peer's name or AS number?
  We refuse the run until one of them is changed. A very short password can be refused by chance.
- **May a diff show a name or a number that's no longer in the inputs?** It can't be told from a
  retired password, so we withhold it. The price is that a diff hides the name of a removed peer or
  customer, and an old AS number or prefix limit. It does show old addresses, tags and numbers of up
  to three digits, so a retired password that has one of those forms could still appear.
- **Does a password that's one of an error's fixed words,** such as `password`, count as appearing
  in that error? We take it not to, since the words don't depend on it. The alternative is to print
  no message then.
- **Should the search know more encodings?** It finds a password as it is or percent-encoded. One
  that's typed into `--store` in base64 is printed. No list of encodings can be complete.
- **May the customers file be empty?** We accept it, and write stanzas with no rules. But a pipe
  from a command that failed looks the same, and its policy would announce every route.
- **How many prepends can a router take?** SPEC.md gives no limit, so `prepend 2000` is accepted.
- **Which of two prepends is stricter?** We take the longer one, and don't add them up.

## Rules that must always hold
1. No password appears in the output, in a diff or in an error. The output says where it's stored.
2. When a route's tags conflict, the strictest action wins, whatever order the tags come in.
3. A tag only acts for a customer who is allowed it, and towards the peers that the scheme names.
4. A tag is two numbers from 0 to 65535 joined by a colon. Anything else is refused with its line.
5. Each peer gets exactly one stanza.
6. A run that fails leaves no partial policy in the output file, and no run overwrites an input.

## Other rules that a user would notice
- A run stops at its first refusal. Errors name a file by its role, and never by its path.
- These are refused: a tag that's defined twice, a peer or customer that's listed twice, two peers
  with one address, a setting that's given twice, a region that the scheme doesn't list, a
  customer's tag that isn't in the scheme, and a peers file with no peers.
- A scope may name an AS that no peer has. The scheme may have no tags.
- Leading zeros are dropped, so 064500:02 is 64500:2. Names are case-sensitive.
- Addresses are written in their standard form, and ::ffff:192.0.2.1 is 192.0.2.1.
- A hold time is 0, or from 3 to 65535. An AS number or a prefix limit is from 1 to 4294967295.
- White space at either end of a password isn't part of it.
- Stanzas are in the order of the peers file. Equally strict rules go by customer, and then by tag.
- A reference has the peers file's path as it was typed, unless there's a `--store`. Anything but
  letters, digits and `-._~/:@` in it is percent-encoded, byte by byte.
- Peers with passwords need `--store` if their path isn't a regular file, or is typed as /dev/stdin,
  or begins with /dev/fd/ or /proc/. A link to a regular file is taken to last.
- A password that's percent-encoded, once or several times, still counts as appearing, even with
  `+` for a space. So a `--store` or a peers file's path that has one in it stops the run.
- Changing a password doesn't change the output, so a diff doesn't show it.
- A diff ignores line endings, exits with 0 even if there are changes, and withholds a reference to
  another store. It needs the previous output to exist, and can't be combined with `--out`.
- A hunk's header names the peer of its first change. If the removed lines there are one peer's and
  the added lines another's, as after a rename or a reordering, it says `OLD -> NEW`.
