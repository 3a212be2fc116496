# Community Action Compiler

`communities` compiles a provider's published community scheme into one policy stanza for each
peer. When a route's tags conflict, the strictest action wins. A session password is only ever
written as a reference to where it's stored.

## Running it

Build it with `stet build`, which writes tmp/main. Then:

    cd example
    alias communities='../tmp/main --scheme scheme.txt --peers peers.txt --customers customers.txt'
    communities                        # prints the policy
    communities --diff policy.conf     # prints what has changed since that output, here nothing
    communities --out policy.conf      # saves the policy, whole or not at all
    communities --store vault:bgp      # writes references such as vault:bgp#ams-1
    communities --classes classes.txt  # lets customers join the classes in that file

Without `--store`, a reference names the peers file. So `--store` is needed if peers with passwords
come from a pipe or from standard input. A link to a regular file is taken to last, even one that
goes through /dev/stdin, so give `--store` with such a link yourself.

`--out` is refused as a wrong option if it's the same file as an input, or as `--store` taken as a
path, however either is spelled or linked. A store that names no file or can't be looked up, such as
`vault:bgp`, doesn't stop a save.

It exits with 0 on success, 1 if an input is refused, 2 for a wrong option or a file that can't be
read, and 3 if the output can't be written. A refusal gives the file and the line's number. If
a tag is malformed or isn't in the scheme, or a class isn't defined, it ends with the first such
word's number, counting all the line's words from 1, and the word as it was typed:

    communities: line 42 of the customers file: a tag on this line isn't in the scheme (word 98: 64500:9998)

The word is only shown if it's shaped like a class or a tag: it begins with `@`, or it has a colon
and no letters. Otherwise the error ends with the number alone, as in `(word 98)`. It also does if
the word has more than 40 bytes, has anything but printable ASCII, or would give away a password of
the peers file. **A password of that shape can still be shown if the peers file doesn't give it
exactly,** as when it's retired, is pasted short, or has a comment on its `password` line. Any
password has that shape if it's typed after an `@`.

## The inputs

example/ has one of each. Blank lines, indentation and lines that begin with `#` are ignored. A line
ends with LF or CR LF, and one that has a CR inside it is refused. A tag is two numbers from 0 to
65535 joined by a colon. A name has letters, digits, `-`, `_` and `.`.

An input or a previous output is refused if its last line has no line ending, even if that line is
blank or a comment, since the file may be cut short. A file that's empty, or is a byte-order mark
alone, has no last line. **A cut exactly at a line's end can't be noticed.**

**The scheme** lists its regions, and gives each tag an action. From the strictest down, the actions
are `discard`, `no-announce` and `prepend TIMES`, where TIMES is from 1 to 16 and more is stricter.
The last two apply towards all peers, unless they end with `region NAME` or `as NUMBER`.

    regions europe asia
    64500:666 discard
    64500:110 no-announce region europe
    64500:2   prepend 2

**Each peer** needs an `address`, an `as` and a `region`. It may have a `hold-time` in seconds,
`max-prefixes` and a `password`, which is the whole rest of its line, including any `#`.

    peer ams-1
      address 192.0.2.1
      as 64510
      region europe
      password tulip-Example-41

**Each class** names a set of tags that customers can share. Its line lists the tags, which may be
none, or says `all` for every tag of the scheme, or `all except` and at least one tag. The file is
optional, and may have no classes.

    class basic    64500:2
    class standard all except 64500:666
    class full     all

**Each customer** has one line, with its own tags and an `@NAME` for each of its classes, in any
order. It may have none of either. It's allowed its own tags and those of all its classes, so
`except` takes nothing away that another class or its own line gives. A file with no customers is
refused, like one with no peers, since that's what a failed export looks like.

    customer acme    @standard 64500:666
    customer globex  @standard
    customer initech 64500:2

## The output

Those four give this policy. Each class that has a member gets a block, and the others leave no
trace. The first rule that matches a route decides what's done with it, and one that's `from @NAME`
matches a route from any member of that class.

    class standard {
      member acme
      member globex
    }

    peer ams-1 {
      address 192.0.2.1
      as 64510
      region europe
      auth-ref peers.txt#ams-1
      export first-match {
        from acme tag 64500:666 discard
        from @standard tag 64500:110 no-announce
        from @standard tag 64500:2 prepend 2
        from initech tag 64500:2 prepend 2
        otherwise announce
      }
    }

A previous output that's empty or only white space is refused, since that's what a failed fetch
looks like, and a diff from it would show no removal.

A diff shows each line of the previous output whole, or else as `(line N withheld)`. It withholds a
line just when:
- it contains a current password,
- it doesn't have a form that this program writes, since it may hold a retired password, or
- it's an `auth-ref` line, and its value isn't exactly this run's reference for the name in the
  nearest `peer NAME {` line above it, or there's no such line.

So old names and numbers are shown, and `patch` can apply a diff that withholds nothing, if the
previous output's lines end with LF alone. **A retired password that someone typed over a name or a
number, and that passes for one, is shown too,** since it can't be told from one. The same goes for
an address or a tag.

## How sure it is

The proofs are about runs that don't panic, and take Stet's libraries as correct.

**Proved: reading**
- Text is read as a tag exactly when it's two numbers in range joined by a colon, and those are the
  tag's numbers.
- The check of line endings refuses a file exactly when a line has a CR inside it, with the first
  such line, or else when its last line has no ending, with that line. That each input is checked
  for a CR is only tested.
- No policy or diff is printed or saved if an input or the previous output stops in mid-line.
- The scheme, the classes file and the customers file pass their other checks exactly when no line
  has a mistake, such as a bad tag or a class that isn't defined. The error gives the number of the
  first such line, or of a `regions` line that has a bad name.
- In those three files, an error about a malformed tag, a tag that isn't in the scheme or a class
  that isn't defined has the number of the line's first wrong tag or class, and says what's wrong
  with that word. Their other errors have no word's number.
- If a file can't be read, or a line has one of those mistakes, no policy or diff is printed or
  saved. A refusal exits with 1.
- Each tag has the meaning that's on its line, each class has just the tags that its line gives,
  each customer has just the tags and classes on its line, and there are no other tags, classes or
  customers.
- If the peers file is accepted, there's one peer for each `peer` line, with every setting and
  password that's under that line. No two have the same name or address, and each is in a region
  that the scheme lists.

**Proved: the text that's printed or saved**
- The policy is for the files that the command line names, which list at least one peer and one
  customer. It has one block for each class that has a member, in byte order, with just that class's
  members. Then it has exactly one stanza for each peer, in order, with that peer's settings and
  rules. It has no other words.
- A stanza has rules for just the tags that apply towards its peer: those of each class that has a
  member, and each customer's own that none of its classes has.
- A router that reads this text gives a route the strictest action that its customer's allowed tags
  ask for towards that peer, whatever their order. If they ask for none, it announces the route.
  So it makes no difference whether a tag is allowed by a class or by the customer's own line. That
  router is the one in src/router.stet, which reads the blocks, and takes the first matching rule.
- No rule asks for more than 16 prepends.
- Each peer that has a password gets a reference, which ends with that peer's name. Without
  `--store`, references are only written if the system has said that the peers file is a regular
  file. That a reference begins with `--store` or that file's name is only tested.
- A run that succeeds has printed or saved its output once, and one that can't print exits with 3.
  That goes for `--help` too, which reads no file.
- A save goes to `--out`, and only after the system has said that it isn't one of the inputs. The
  same goes for the store, unless that can't be looked up, or there's no regular file at `--out`.
- No diff is made from a previous output that's empty or only white space.
- Just the lines that "The output" lists are withheld from the previous output, and the others are
  kept whole. The diff is made only by comparing what's left with the policy, and from a yes or no
  for each old line, which says whether it's a heading. That its hunks are under the right peers'
  and classes' names is only tested.
- If this program wrote the previous output with the same store, a line is only withheld if it
  contains a current password.

**Proved: errors.** Each is fixed words, with at most the number of a line, the number of a word and
that word, and the program's own code writes nothing else to standard error. The exception is a
mistake in the options, which the cli library words before any file has been read. A word that's
shown is the one with that number, on that line of that file, and it begins with `@` or has a colon
and no letters. The fixed words and the numbers aren't searched for passwords. The proof doesn't
cover the line that Stet's runtime adds when it won't follow a link, which may have a path in it.

**Checked on every run.** The policy or the diff is searched for passwords, and the run is refused
if one is there. It's proved that the search covers every `password` line of the peers file, that it
finds a password as it is or percent-encoded any number of times, and that nothing but the help is
printed or saved without passing it. It doesn't know other encodings, such as base64 in `--store`.

A wrong word is searched in the same way, and left out if a password is found. It's proved that
this covers every `password` line, even in a peers file that has mistakes. A word that's shown
contains no password, and doesn't complete one in the error. If a password with spaces is on the
line in full, spaced as in the peers file, the word contains none of its words either.

**Both searches look for the whole value of a `password` line,** with any quotes or `# comment`
that it has. So a part of that value, or a mistyped copy, can get past them.

**Only tested**
- That a valid peers file is accepted, which of its lines a refusal names, and that a setting which
  isn't given stays unset.
- Which words are valid names, and the ranges of AS numbers, hold times and prefix limits. That
  each count of prepends from 1 to 16 is accepted.
- Which problem an error reports, such as that a line with a wrong tag gets an error about that tag.
- That a run exits with 2 for a wrong option or a file that can't be read, and with 3 if it can't
  save.
- That a wrong word is shown whenever the rules above allow it, and that the library which prints
  it escapes nothing in it.
- That valid files lead to an output.
- That a regular file needs `--store` too if it's given as /dev/stdin or /dev/fd/N, and doesn't if
  it's given by a link.
- The order in which the files are read and checked.
- That `--out` is refused as the store only when it's that very file.
- The order of a class's members and of equally strict rules, and that none is written twice.
- That a customer with no tags of its own who joins a class that has a member adds just one line.
- That a diff shows every change, so that applying it gives the new policy.
- That the cli library's messages repeat no password.
- That `--out` saves all or nothing, even if the disk or the power fails, or two runs overlap.
- That a damaged file causes no panic.
