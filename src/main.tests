// The whole command on the example, and its options. end_to_end/ has the other subjects.
import server/scenarios { CommandResult, read_file, run_command, start_command, write_file }
import ./end_to_end/example {
  ams_peer, ams_stanza, append, bad_tag, diff_against, example_customers, example_password,
  example_peers, example_policy, example_scheme, failed, inputs, sin_peer, sin_stanza, unknown_tag,
  with_classes, with_example,
}

test "the example compiles to its policy" with scenarios {
  with_example(() => {
    expect run_command(inputs) == CommandResult { stdout: example_policy }
  })
}

test "--store says where the passwords are, and can't add syntax" with scenarios {
  with_example(() => {
    expect run_command("{inputs} --store vault:bgp/edge").stdout
      == example_policy.replace("peers.txt#", "vault:bgp/edge#")
    expect run_command("{inputs} --store a}#%").stdout
      == example_policy.replace("peers.txt#", "a%7D%23%25#")
  })
}

test "numbers, addresses and references are written in one form, however they're typed"
    with scenarios {
  with_example(() => {
    write_file(
      "scheme.txt",
      "\u{feff}064500:01 prepend 01\r\n64500:10 prepend 10 region europe\r\n"
        + "64500:0 no-announce as 65000\r\nregions europe asia\r\n",
    )
    write_file(
      "peers.txt",
      "peer fra-1\r\n\tregion europe\r\n\tpassword two words # and more\r\n\thold-time 0\r\n"
        + "\tas 064512\r\n\taddress ::ffff:192.0.2.7\r\n"
        + "peer hkg-1\r\n\taddress 2001:DB8:0:0:0:0:0:7\r\n\tas 4294967295\r\n\tregion asia\r\n",
    )
    write_file(
      "customers.txt",
      "customer acme 64500:1 64500:010 64500:0 64500:1\r\ncustomer Zeta 64500:1\r\n",
    )
    expect run_command("{inputs} --store 'vault:bgp/edge keys'") == CommandResult {
      stdout: """
        peer fra-1 \{
          address 192.0.2.7
          as 64512
          region europe
          hold-time 0
          auth-ref vault:bgp/edge%20keys#fra-1
          export first-match \{
            from acme tag 64500:10 prepend 10
            from Zeta tag 64500:1 prepend 1
            from acme tag 64500:1 prepend 1
            otherwise announce
          }
        }

        peer hkg-1 \{
          address 2001:db8::7
          as 4294967295
          region asia
          export first-match \{
            from Zeta tag 64500:1 prepend 1
            from acme tag 64500:1 prepend 1
            otherwise announce
          }
        }

        """,
    }
  })
}

test "a refusal names the file and the line, and nothing is printed" with scenarios {
  (path, line, message) = each(
    ("scheme.txt", "64500:65536 discard", "line 8 of the scheme: {bad_tag} (word 1: 64500:65536)"),
    ("customers.txt", "customer initech 64500", "line 3 of the customers file: {bad_tag} (word 3)"),
    ("peers.txt", "as 64512", "line 13 of the peers file: the peer already has this setting"),
  )
  with_example(() => {
    append(path, line)
    expect run_command(inputs) == failed(1, message)
  })
}

test "the classes are checked after the peers and before the customers" with scenarios {
  with_example(() => {
    write_file("classes.txt", "class standard 64500:2\n\nclass unused all except 64500:667\n")
    write_file("customers.txt", "customer acme @gold\n")
    expect run_command(with_classes)
      == failed(1, "line 3 of the classes file: {unknown_tag} (word 5: 64500:667)")

    append("peers.txt", "as 64512")
    expect run_command(with_classes)
      == failed(1, "line 13 of the peers file: the peer already has this setting")
  })
}

test "the classes are read after the peers and before the customers" with scenarios {
  with_example(() => {
    expect run_command("--scheme scheme.txt --peers peers.txt --classes no --customers no")
      == failed(2, "can't read the classes file: no such file or folder")
    expect run_command("--scheme scheme.txt --peers no --classes no --customers no")
      == failed(2, "can't read the peers file: no such file or folder")
  })
}

test "more than 16 prepends are refused, though no customer has the tag" with scenarios {
  count = each("17", "64500", "9".repeat(24))
  with_example(() => {
    append("scheme.txt", "64500:17 prepend {count} region asia")
    expect run_command(inputs)
      == failed(1, "line 8 of the scheme: the number of times to prepend must be from 1 to 16")
  })
}

test "an empty list of peers is refused" with scenarios {
  with_example(() => {
    write_file("peers.txt", "")
    expect run_command(inputs) == failed(1, "the peers file lists no peers")

    // This refusal comes before the one for no customers.
    write_file("customers.txt", "")
    expect run_command(inputs) == failed(1, "the peers file lists no peers")
  })
}

const no_customers = "the customers file lists no customers"

test "an empty list of customers is refused, and the saved policy keeps its rules" with scenarios {
  contents = each("", "# exported from the order system\n\n", "\u{feff} \r\n")
  mode = each("", "--out policy.conf", "--diff policy.conf")
  with_example(() => {
    write_file("policy.conf", example_policy)
    write_file("customers.txt", contents)
    expect run_command("{inputs} {mode}") == failed(1, no_customers)
    expect read_file("policy.conf") == example_policy
  })
}

test "one customer with no tags is enough" with scenarios {
  with_example(() => {
    write_file("customers.txt", "customer acme\n")
    kept = example_policy.lines().filter(line => not line.starts_with("    from "))
    expect run_command(inputs) == CommandResult { stdout: "{kept.join("\n")}\n" }
  })
}

test "a missing file or option exits with 2" with scenarios {
  with_example(() => {
    expect run_command(inputs.replace("customers.txt", "other.txt"))
      == failed(2, "can't read the customers file: no such file or folder")
    expect run_command("--scheme scheme.txt").exit_code == 2
  })
}

test "--help prints the usage, and a line for each option" with scenarios {
  with_example(() => {
    ran = run_command("--help")
    expect ran.exit_code == 0 and ran.stderr == ""
    expect ran.stdout.starts_with("usage: communities [options]\n")
    expect ran.stdout.contains("\n  --out PATH        save the policy here, and print nothing\n")
    expect ran.stdout.ends_with("\n  -h, --help\n")
  })
}

test "output that nobody reads exits with 3" with scenarios {
  arguments = each(copy inputs, "{inputs} --diff peers.txt", "--help", "{inputs} -h")
  with_example(() => {
    process = start_command(arguments)
    process.close_output()
    expect process.wait_for_exit(1m) == 3
  })
}

test "the diff is empty if only a password or the line endings have changed" with scenarios {
  previous = each(copy example_policy, example_policy.replace("\n", "\r\n"))
  with_example(() => {
    write_file("peers.txt", example_peers.replace(example_password, "another-Example"))
    expect diff_against(previous) == CommandResult {}
  })
}

test "the diff shows each change under its peer" with scenarios {
  with_example(() => {
    write_file("customers.txt", example_customers.replace("globex 64500:2 ", "globex "))
    expect diff_against(example_policy).stdout == """
      --- previous
      +++ new
      @@ -8,7 +8,6 @@ peer ams-1 \{
           from acme tag 64500:666 discard
           from acme tag 64500:110 no-announce
           from acme tag 64500:2 prepend 2
      -    from globex tag 64500:2 prepend 2
           otherwise announce
         }
       }
      @@ -22,7 +21,6 @@ peer sin-1 \{
           from acme tag 64500:666 discard
           from globex tag 64500:13 prepend 3
           from acme tag 64500:2 prepend 2
      -    from globex tag 64500:2 prepend 2
           otherwise announce
         }
       }

      """
    expect read_file("policy.conf") == example_policy
  })
}

test "the diff shows all of a removed peer" with scenarios {
  removed = "{ams_stanza}\n".lines().map(line => "-{line}\n").join("")
  with_example(() => {
    write_file("peers.txt", sin_peer)
    expect diff_against(example_policy) == CommandResult {
      stdout: "--- previous\n+++ new\n@@ -1,18 +1,3 @@ peer ams-1 \{\n{removed}"
        + " peer sin-1 \{\n   address 2001:db8::1\n   as 64511\n",
    }
  })
}

test "the diff shows an old AS number and prefix limit, and a removed customer" with scenarios {
  with_example(() => {
    write_file("peers.txt", sin_peer.replace("64511", "64512").replace("5000", "8000"))
    write_file("customers.txt", example_customers.lines()[0] + "\n")
    expect diff_against(sin_stanza).stdout == """
      --- previous
      +++ new
      @@ -1,13 +1,11 @@ peer sin-1 \{
       peer sin-1 \{
         address 2001:db8::1
      -  as 64511
      +  as 64512
         region asia
      -  max-prefixes 5000
      +  max-prefixes 8000
         export first-match \{
           from acme tag 64500:666 discard
      -    from globex tag 64500:13 prepend 3
           from acme tag 64500:2 prepend 2
      -    from globex tag 64500:2 prepend 2
           otherwise announce
         }
       }

      """
  })
}

test "the diff shows an old count of prepends that's now refused" with scenarios {
  previous = sin_stanza.replace("prepend 3", "prepend 64500")
  with_example(() => {
    write_file("scheme.txt", example_scheme.replace("prepend 3", "prepend 16"))
    write_file("peers.txt", sin_peer)
    expect diff_against(previous).stdout == """
      --- previous
      +++ new
      @@ -5,7 +5,7 @@ peer sin-1 \{
         max-prefixes 5000
         export first-match \{
           from acme tag 64500:666 discard
      -    from globex tag 64500:13 prepend 64500
      +    from globex tag 64500:13 prepend 16
           from acme tag 64500:2 prepend 2
           from globex tag 64500:2 prepend 2
           otherwise announce

      """
  })
}

test "the diff shows a new member as one line, under its class" with scenarios {
  with_example(() => {
    write_file("customers.txt", "customer acme @full\n")
    for name in ["globex", "hooli", "initech", "stark"] {
      append("customers.txt", "customer {name} @standard")
    }

    write_file("policy.conf", run_command(with_classes).stdout)
    append("customers.txt", "customer umbrella @standard")
    expect run_command("{with_classes} --diff policy.conf").stdout == """
      --- previous
      +++ new
      @@ -7,6 +7,7 @@ class standard \{
         member hooli
         member initech
         member stark
      +  member umbrella
       }
      {" "}
       peer ams-1 \{

      """
  })
}

test "the diff shows a removed peer's address, and an old hold time" with scenarios {
  with_example(() => {
    write_file("peers.txt", ams_peer.replace("90", "180"))
    shown = diff_against(example_policy).stdout
    expect shown.contains("\n-  hold-time 90\n+  hold-time 180\n")
    expect shown.contains("""
      -peer sin-1 \{
      -  address 2001:db8::1
      -  as 64511
      -  region asia
      -  max-prefixes 5000
      -  export first-match \{
      -    from acme tag 64500:666 discard
      -    from globex tag 64500:13 prepend 3
      """)
  })
}

test "the diff is empty when nothing has changed, however large the numbers are" with scenarios {
  with_example(() => {
    write_file("scheme.txt", example_scheme.replace("prepend 3", "prepend 16"))
    append("peers.txt", "hold-time 65535")
    expect diff_against(run_command(inputs).stdout) == CommandResult {}
  })
}

const no_previous = "the previous output is empty"

test "an empty previous output is refused, since it would hide a removed peer" with scenarios {
  with_example(() => {
    write_file("peers.txt", ams_peer)
    expect diff_against("") == failed(1, no_previous)
  })
}

table Space | text: Str {
  space     | " "
  tab       | "\t"
  cr        | "\r"
  lf        | "\n"
}

test "a previous output of white space is empty, whether or not its last line ends" (
  has_mark: Bool,
  spaces: List<Space>,
) with scenarios {
  mark = if has_mark { "\u{feff}" } else { "" }
  previous = mark + spaces.map(space => space.text).join("")
  with_example(() => {
    expect diff_against(previous) == failed(1, no_previous)
    expect diff_against("{previous}#\n").exit_code == 0
  })
}

test "--diff needs a previous output, and can't go with --out" with scenarios {
  with_example(() => {
    expect run_command("{inputs} --diff policy.conf")
      == failed(2, "can't read the previous output: no such file or folder")
    expect run_command("{inputs} --diff a --out b")
      == failed(2, "--out and --diff can't be used together (see --help)")
  })
}
