// What a diff shows, and which previous outputs are refused.
import server/scenarios { CommandResult, read_file, run_command, write_file }
import ./example {
  ams_peer, ams_stanza, append, diff_against, example_customers, example_password, example_peers,
  example_policy, example_scheme, failed, inputs, sin_peer, sin_stanza, with_classes, with_example,
}

test "the diff is empty if only a password or the line endings have changed" with scenarios {
  previous = each(copy example_policy, example_policy.replace("\n", "\r\n"))
  with_example(() => {
    write_file("peers.txt", example_peers.replace(example_password, "another-Example"))
    expect diff_against(previous) == CommandResult {}
  })
}

test "the diff shows each change under its peer" with scenarios {
  with_example(() => {
    write_file("customers.txt", example_customers.replace("globex 64500:2 ", "globex "))
    expect diff_against(example_policy).stdout == """
      --- previous
      +++ new
      @@ -8,7 +8,6 @@ peer ams-1 \{
           from acme tag 64500:666 discard
           from acme tag 64500:110 no-announce
           from acme tag 64500:2 prepend 2
      -    from globex tag 64500:2 prepend 2
           otherwise announce
         }
       }
      @@ -22,7 +21,6 @@ peer sin-1 \{
           from acme tag 64500:666 discard
           from globex tag 64500:13 prepend 3
           from acme tag 64500:2 prepend 2
      -    from globex tag 64500:2 prepend 2
           otherwise announce
         }
       }

      """
    expect read_file("policy.conf") == example_policy
  })
}

test "the diff shows all of a removed peer" with scenarios {
  removed = "{ams_stanza}\n".lines().map(line => "-{line}\n").join("")
  with_example(() => {
    write_file("peers.txt", sin_peer)
    expect diff_against(example_policy) == CommandResult {
      stdout: "--- previous\n+++ new\n@@ -1,18 +1,3 @@ peer ams-1 \{\n{removed}"
        + " peer sin-1 \{\n   address 2001:db8::1\n   as 64511\n",
    }
  })
}

test "the diff shows an old AS number and prefix limit, and a removed customer" with scenarios {
  with_example(() => {
    write_file("peers.txt", sin_peer.replace("64511", "64512").replace("5000", "8000"))
    write_file("customers.txt", example_customers.lines()[0] + "\n")
    expect diff_against(sin_stanza).stdout == """
      --- previous
      +++ new
      @@ -1,13 +1,11 @@ peer sin-1 \{
       peer sin-1 \{
         address 2001:db8::1
      -  as 64511
      +  as 64512
         region asia
      -  max-prefixes 5000
      +  max-prefixes 8000
         export first-match \{
           from acme tag 64500:666 discard
      -    from globex tag 64500:13 prepend 3
           from acme tag 64500:2 prepend 2
      -    from globex tag 64500:2 prepend 2
           otherwise announce
         }
       }

      """
  })
}

test "the diff shows an old count of prepends that's now refused" with scenarios {
  previous = sin_stanza.replace("prepend 3", "prepend 64500")
  with_example(() => {
    write_file("scheme.txt", example_scheme.replace("prepend 3", "prepend 16"))
    write_file("peers.txt", sin_peer)
    expect diff_against(previous).stdout == """
      --- previous
      +++ new
      @@ -5,7 +5,7 @@ peer sin-1 \{
         max-prefixes 5000
         export first-match \{
           from acme tag 64500:666 discard
      -    from globex tag 64500:13 prepend 64500
      +    from globex tag 64500:13 prepend 16
           from acme tag 64500:2 prepend 2
           from globex tag 64500:2 prepend 2
           otherwise announce

      """
  })
}

test "the diff shows a new member as one line, under its class" with scenarios {
  with_example(() => {
    write_file("customers.txt", "customer acme @full\n")
    for name in ["globex", "hooli", "initech", "stark"] {
      append("customers.txt", "customer {name} @standard")
    }

    write_file("policy.conf", run_command(with_classes).stdout)
    append("customers.txt", "customer umbrella @standard")
    expect run_command("{with_classes} --diff policy.conf").stdout == """
      --- previous
      +++ new
      @@ -7,6 +7,7 @@ class standard \{
         member hooli
         member initech
         member stark
      +  member umbrella
       }
      {" "}
       peer ams-1 \{

      """
  })
}

test "the diff shows a removed peer's address, and an old hold time" with scenarios {
  with_example(() => {
    write_file("peers.txt", ams_peer.replace("90", "180"))
    shown = diff_against(example_policy).stdout
    expect shown.contains("\n-  hold-time 90\n+  hold-time 180\n")
    expect shown.contains("""
      -peer sin-1 \{
      -  address 2001:db8::1
      -  as 64511
      -  region asia
      -  max-prefixes 5000
      -  export first-match \{
      -    from acme tag 64500:666 discard
      -    from globex tag 64500:13 prepend 3
      """)
  })
}

test "the diff is empty when nothing has changed, however large the numbers are" with scenarios {
  with_example(() => {
    write_file("scheme.txt", example_scheme.replace("prepend 3", "prepend 16"))
    append("peers.txt", "hold-time 65535")
    expect diff_against(run_command(inputs).stdout) == CommandResult {}
  })
}

const no_previous = "the previous output is empty"

test "an empty previous output is refused, since it would hide a removed peer" with scenarios {
  with_example(() => {
    write_file("peers.txt", ams_peer)
    expect diff_against("") == failed(1, no_previous)
  })
}

table Space | text: Str {
  space     | " "
  tab       | "\t"
  cr        | "\r"
  lf        | "\n"
}

test "a previous output of white space is empty, whether or not its last line ends" (
  has_mark: Bool,
  spaces: List<Space>,
) with scenarios {
  mark = if has_mark { "\u{feff}" } else { "" }
  previous = mark + spaces.map(space => space.text).join("")
  with_example(() => {
    expect diff_against(previous) == failed(1, no_previous)
    expect diff_against("{previous}#\n").exit_code == 0
  })
}

test "--diff needs a previous output, and can't go with --out" with scenarios {
  with_example(() => {
    expect run_command("{inputs} --diff policy.conf")
      == failed(2, "can't read the previous output: no such file or folder")
    expect run_command("{inputs} --diff a --out b")
      == failed(2, "--out and --diff can't be used together (see --help)")
  })
}
