# Community Action Compiler

`communities` compiles a provider's published community scheme into one policy stanza for each
peer. When a route's tags conflict, the strictest action wins. A session password is only ever
written as a reference to where it's stored.

## Running it

Build it with `stet build`, which writes tmp/main. Then:

    cd example
    alias communities='../tmp/main --scheme scheme.txt --peers peers.txt --customers customers.txt'
    communities                       # prints the policy
    communities --diff policy.conf    # prints what has changed since that output, here nothing
    communities --out policy.conf     # saves the policy, whole or not at all
    communities --store vault:bgp     # writes references such as vault:bgp#ams-1

It exits with 0 on success, 1 if an input is refused, 2 for a wrong option or a file that can't be
read, and 3 if the output can't be written. A refusal gives the file and the line's number.

## The inputs

example/ has one of each. Blank lines, indentation and lines that begin with `#` are ignored. A tag
is two numbers from 0 to 65535 joined by a colon. A name has letters, digits, `-`, `_` and `.`.

**The scheme** lists its regions, and gives each tag an action. From the strictest down, the actions
are `discard`, `no-announce` and `prepend TIMES`, where more times is stricter. The last two apply
towards all peers, unless they end with `region NAME` or `as NUMBER`.

    regions europe asia
    64500:666 discard
    64500:110 no-announce region europe
    64500:2   prepend 2

**Each peer** needs an `address`, an `as` and a `region`. It may have a `hold-time` in seconds,
`max-prefixes` and a `password`, which is the whole rest of its line, including any `#`.

    peer ams-1
      address 192.0.2.1
      as 64510
      region europe
      password tulip-Example-41

**Each customer** has one line, with the tags that it's allowed.

    customer acme 64500:2 64500:110 64500:666

## The output

Those three give this stanza. The first rule that matches a route decides what's done with it.

    peer ams-1 {
      address 192.0.2.1
      as 64510
      region europe
      auth-ref peers.txt#ams-1
      export first-match {
        from acme tag 64500:666 discard
        from acme tag 64500:110 no-announce
        from acme tag 64500:2 prepend 2
        otherwise announce
      }
    }

A diff shows `(line N withheld)` for a line of the previous output that contains a current password,
or that doesn't have a form that this program writes, since it may hold a retired one. For the same
reason, it shows `(withheld)` for a name or a number that's no longer in the inputs. It does show
old addresses and tags, and numbers of up to three digits, so a removed peer is known by its address.

## How sure it is

**Proved**
- Text is read as a tag exactly when it's two numbers in range joined by a colon, and those are the
  tag's numbers.
- Each peer that was read gets exactly one stanza, and no two have the same name or address.
- Under a stanza's rules, a route gets the strictest action that its customer's allowed tags ask for
  towards that peer, whatever their order. If they ask for none, nothing is done to it.

**Checked on every run.** The policy or the diff is searched for every password that was read, and
the run is refused if one is there. It's proved that the search misses none, and that neither can be
printed or saved without passing it.

**Only tested**
- Reading the three files, including their passwords and the line that a refusal names.
- Writing the rules as text. The tests read it as a router would, and compare that with a model.
- The diff, and withholding retired passwords from it.
- That errors hold no password. They're made of fixed words and line numbers.
- That `--out` saves all or nothing, and never overwrites an input.
