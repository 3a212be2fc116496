# Community Action Compiler

`communities` is for the network engineers of a transit provider. It turns the community scheme that
the provider publishes into router policy, which they can review before it's loaded.

- A **tag** is a BGP community, such as `64500:666`. A customer attaches it to a route to ask for an
  action, such as "discard" or "don't announce in Europe". The **scheme** says what each tag means.
- A **peer** is another network's router, to which the provider announces its customers' routes.
- A **stanza** is the part of the policy for one peer. It has that peer's session settings, and the
  rules for what to do with each customer's tagged routes.

The program reads the scheme, the peers and the tags that each customer is allowed, and writes one
stanza for each peer. When a route's tags conflict, the strictest action wins. A session password is
only ever written as a reference to where it's stored.

## A first run

Build the program, and make a copy of example/ to work in. The function names its four inputs.

```sh
stet build
cp -r example tmp/try
cd tmp/try
communities() {
  ../main --scheme scheme.txt --peers peers.txt --classes classes.txt --customers customers.txt "$@"
}
```

**Compile the policy.** This prints the same text that's saved in policy.conf.

```console
$ communities
peer ams-1 {
  address 192.0.2.1
  as 64510
  region europe
  hold-time 90
  auth-ref peers.txt#ams-1
  export first-match {
    from acme tag 64500:666 discard
    from acme tag 64500:110 no-announce
    from acme tag 64500:2 prepend 2
    from globex tag 64500:2 prepend 2
    otherwise announce
  }
}

peer sin-1 {
  address 2001:db8::1
  as 64511
  region asia
  max-prefixes 5000
  export first-match {
    from acme tag 64500:666 discard
    from globex tag 64500:13 prepend 3
    from acme tag 64500:2 prepend 2
    from globex tag 64500:2 prepend 2
    otherwise announce
  }
}
```

A router takes the first rule that matches a route, so the strictest rules come first. The
`auth-ref` line says where the password of ams-1 is kept.

**Change a customer.** Replace globex's own tags with the class `standard`, which classes.txt
defines as every tag but the one for `discard`.

```sh
sed -i.old 's/^customer globex .*/customer globex @standard/' customers.txt
```

**Read the diff** from the saved policy. The class now gets a block that lists its members, and a
rule that's `from @standard` matches a route from any of them. Each `@@` line names the peer or the
class of the first change below it.

```console
$ communities --diff policy.conf
--- previous
+++ new
@@ -1,3 +1,7 @@ class standard {
+class standard {
+  member globex
+}
+
 peer ams-1 {
   address 192.0.2.1
   as 64510
@@ -6,9 +10,10 @@ peer ams-1 {
   auth-ref peers.txt#ams-1
   export first-match {
     from acme tag 64500:666 discard
+    from @standard tag 64500:110 no-announce
     from acme tag 64500:110 no-announce
+    from @standard tag 64500:2 prepend 2
     from acme tag 64500:2 prepend 2
-    from globex tag 64500:2 prepend 2
     otherwise announce
   }
 }
@@ -20,9 +25,9 @@ peer sin-1 {
   max-prefixes 5000
   export first-match {
     from acme tag 64500:666 discard
-    from globex tag 64500:13 prepend 3
+    from @standard tag 64500:13 prepend 3
+    from @standard tag 64500:2 prepend 2
     from acme tag 64500:2 prepend 2
-    from globex tag 64500:2 prepend 2
     otherwise announce
   }
 }
```

**Save the new policy.** The file is replaced whole or not at all. After that, the diff is empty.

```console
$ communities --out policy.conf
$ communities --diff policy.conf
```

## Options

| Option | What it gives |
|-|-|
| `--scheme`, `--peers`, `--customers` | These name the three inputs that every run needs. |
| `--classes` | This names a file of classes that customers can join. It's optional. |
| `--diff` | This names a previous output, and prints only what has changed since. |
| `--out` | This saves the policy in a file, and prints nothing. It can't go with `--diff`. |
| `--store` | This says where the passwords are. `--store vault:bgp` gives `vault:bgp#ams-1`. |

Without `--store`, a reference names the peers file. So `--store` is needed if peers with passwords
come from a pipe or from standard input.

`--out` is refused as a wrong option if it's the same file as an input, or as `--store` taken as a
path, however either is spelled or linked. A store that names no file or can't be looked up, such as
`vault:bgp`, doesn't stop a save.

## The inputs

The samples below are from example/. Blank lines, indentation and lines that begin with `#` are
ignored. A tag is two numbers from 0 to 65535 joined by a colon. A name has letters, digits, `-`,
`_` and `.`.

**The scheme** lists its regions, and gives each tag an action. From the strictest down, the actions
are `discard`, `no-announce` and `prepend TIMES`, where TIMES is from 1 to 16 and more is stricter.
The last two apply towards all peers, unless they end with a scope, which is `region NAME` or
`as NUMBER`.

    regions europe asia

    64500:666 discard
    64500:110 no-announce region europe
    64500:2   prepend 2
    64500:13  prepend 3 as 64511

**Each peer** needs an `address`, an `as` and a `region`. It may have a `hold-time` in seconds,
`max-prefixes` and a `password`, which is the whole rest of its line, including any `#`.

    peer ams-1
      address 192.0.2.1
      as 64510
      region europe
      hold-time 90
      password tulip-Example-41

**Each class** names a set of tags that customers can share. Its line lists the tags, which may be
none, or says `all` for every tag of the scheme, or `all except` and at least one tag. The file may
have no classes, and a class that has no member leaves no trace in the policy.

    class standard all except 64500:666
    class full     all

**Each customer** has one line, with its own tags and an `@NAME` for each of its classes, in any
order. It may have none of either. It's allowed its own tags and those of all its classes, so
`except` takes nothing away that another class or its own line gives.

    customer acme   64500:2 64500:110 64500:666
    customer globex 64500:2 64500:13

**A file that looks damaged is refused.** A failed export looks like a file with no peers or no
customers, or like a previous output that's empty or only white space, so all of those are refused.
Each line has to end with LF or CR LF, even a last one that's blank or a comment, since the file may
otherwise be cut short. A file that's empty, or is a byte-order mark alone, has no last line. An
input can't have a CR inside a line.

## What a diff withholds

Someone may have edited a password into the previous output. So a diff shows each of its lines
whole, or else as `(line N withheld)`. It withholds a line just when:
- it contains a current password,
- it doesn't have a form that this program writes, since it may hold a retired password, or
- it's an `auth-ref` line, and its value isn't exactly this run's reference for the name in the
  nearest `peer NAME {` line above it, or there's no such line.

## Errors

The program exits with 0 on success, 1 if an input is refused, 2 for a wrong option or a file that
can't be read, and 3 if the output can't be written. A refusal gives the file and the line's number.
If a tag is malformed or isn't in the scheme, or a class isn't defined, it ends with the first such
word's number, counting all the line's words from 1, and the word as it was typed:

```console
$ echo 'customer initech 64500:2 64500:99' >> customers.txt
$ communities
communities: line 3 of the customers file: a tag on this line isn't in the scheme (word 4: 64500:99)
```

The word is only shown if it's shaped like a class or a tag: it begins with `@`, or it has a colon
and no letters. Otherwise the error ends with the number alone, as in `(word 4)`. It also does if
the word has more than 40 bytes, has anything but printable ASCII, or would give away a password of
the peers file.

## Limits

**Some mistakes aren't noticed.**
- A scope with a mistyped AS does nothing, since a scope may name an AS that no peer has.
- A file that's cut exactly at a line's end can't be told from a whole one.
- If the peers come through a link to a regular file, references name that link, even if it goes
  through /dev/stdin and won't lead to the passwords later. Give `--store` with such a link.

**A password can stop a run, or get past the searches for it.**
- A password that's part of a name, as `cisco` is of `san-francisco`, stops the run until one of
  them is changed. So does one that's part of any other text of the output, which a very short one
  can be by chance.
- The searches look for the whole value of a `password` line, with any quotes or `# comment` that it
  has. A part of that value, or a mistyped copy, can get past them. So can any encoding other than
  percent-encoding, such as base64 in `--store`.
- An error can show a password that's shaped like a tag or a class, if the peers file doesn't give
  it exactly, as when it's retired, is pasted short, or has a comment on its line. Any password has
  that shape if it's typed after an `@`. An error's fixed words and numbers aren't searched.
- A diff shows a retired password that someone typed over a name, a number, an address or a tag, if
  it passes for one.
- When Stet's runtime won't follow a link, it adds a line of its own to the error, and that line may
  have a path in it.

**A diff can show less or more than you expect.**
- A changed password doesn't show in a diff, since its reference stays the same.
- Without `--store`, typing the peers file's path another way, such as `./peers.txt`, changes every
  reference. The diff then withholds each of the old ones.
- `patch` can only apply a diff that withholds nothing, and only if the previous output's lines end
  with LF alone.

## What's proved and what's only tested

The proofs are about runs that don't panic, and take Stet's libraries as correct. It's only tested
that valid files lead to an output, and that damaged ones cause no panic.

**Each route gets the right action.** It's proved that a router which reads the policy gives a route
the strictest action that its customer's allowed tags ask for towards that peer, or announces it if
they ask for none. The tags' order makes no difference, and nor does whether they're allowed by a
class. That router is the model in src/router.stet. It's also proved that the policy has exactly one
stanza for each peer, in order, one block for each class that has a member, and no rule that asks
for more than 16 prepends. The order of members and of equally strict rules is only tested, and so
is that none is written twice, and that a new member of a class adds just one line.

**The policy says what your files say.** It's proved that it's made from the files that you named,
that each tag, peer, class and customer has what its lines give, and that there are no others. It's
only tested that a setting which isn't given stays unset.

**A mistake is refused.** It's proved that a tag is accepted exactly when it's two numbers in range
joined by a colon, and that no policy or diff is printed or saved if a file can't be read or stops
in mid-line, if there are no peers or no customers, or if the previous output is blank. The same is
proved for a mistake in the scheme, the classes or the customers. The error then has the first such
line, or else a `regions` line that has a bad name, and the number of any first wrong tag or class
on it. Of the peers file, it's proved that no two accepted peers share a name or an address, and
that each is in a listed region. Its other checks are only tested. So are which names and numbers
are valid, that each input is checked for a CR, the order of the checks, and which problem an error
reports.

**Passwords stay out of the output.** This is checked on every run: the policy or the diff is
searched, and the run is refused if a password is there. It's proved that nothing but the help is
printed or saved without passing that search, and that it finds the value of every `password` line,
as it is or percent-encoded any number of times. It's also proved that each peer with a password
gets a reference that ends with its name. That the reference begins with the right place is only
tested, and so is that /dev/stdin needs `--store`.

**Passwords stay out of errors.** It's proved that the program's own errors are fixed words, with at
most the number of a line, the number of a word, and that very word if it's shaped like a tag or a
class. The word is checked on every run, by a search that's proved to cover every `password` line,
even in a peers file that has mistakes. It's only tested that a word is shown whenever it may be,
without escapes, and that the cli library's errors about options repeat no password.

**A diff can be trusted for a review.** It's proved that just the lines that "What a diff withholds"
lists are withheld, and that none of their text reaches the diff. If this program wrote the previous
output with the same store, those are only the lines that have a current password. It's only tested
that a diff shows every change, so that applying it gives the new policy, and that its `@@` lines
name the right peers and classes.

**A save does no harm.** It's proved that a save goes to `--out`, and only after the system has said
that it isn't one of the inputs. The same goes for the store, unless that can't be looked up, or
there's no regular file at `--out`. It's only tested that a save is all or nothing, even if the disk
or the power fails or two runs overlap, and that a store which is another file doesn't stop one.

**The exit code tells the truth.** It's proved that a run which exits with 0 has printed or saved
its output once, that a refusal exits with 1, and that a run which can't print exits with 3. The
other cases of 2 and 3 are only tested.

To check all of this, run `stet prove --thorough`, and then `stet test --thorough --scripts`. Each
module's tests are beside it, those of the whole command are in src/main.tests and src/end_to_end/,
and the scripts in test/ run the built program.
