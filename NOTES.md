# Notes

## Open questions about the spec
- **What is the team's configuration syntax?** SPEC.md gives none, for the inputs or the output, so
  README.md defines them. A stanza's rules are read from the top, and the first match decides. If
  the routers read them another way, the order no longer makes the strictest action win.
- **Where is a password stored?** The only place that SPEC.md names is the list of peers, so a
  reference names that file and the peer. `--store` names another place.
- **Does "refused with its line" mean the line's number or its text?** We give the number alone,
  since any line of any file may hold a password that was put in the wrong place.
- **What if a password is also ordinary text of the output,** such as a peer's name or AS number?
  We refuse the run until one of them is changed. A very short password can be refused by chance.
- **Which of two prepends is stricter?** We take the longer one, and don't add them up.

## Rules that must always hold
1. No password appears in the output, in a diff or in an error. The output says where it's stored.
2. When a route's tags conflict, the strictest action wins, whatever order the tags come in.
3. A tag only acts for a customer who is allowed it, and towards the peers that the scheme names.
4. A tag is two numbers from 0 to 65535 joined by a colon. Anything else is refused with its line.
5. Each peer gets exactly one stanza.
6. A run that fails leaves no partial policy in the output file, and no run overwrites an input.
