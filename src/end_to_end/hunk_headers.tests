// The peer or class that a hunk's header names.
import server/scenarios { CommandResult, run_command, write_file }
import ./example {
  ams_peer, ams_stanza, append, diff_against, example_password, example_policy, inputs,
  with_classes, with_example,
}

fn headers_against(previous: Str) -> Text {
  diff_against(previous).stdout.lines().filter(line => line.starts_with("@@ ")).join("\n")
}

// The shortest diff lines up the old stanza of one peer with the new stanza of the other.
test "the diff doesn't put one peer's lost rule under another's name" with scenarios {
  ams = "peer ams\naddress ::1\nas 1\nregion europe\n"
  sin = "peer sin\naddress ::2\nas 64511\nregion asia\n"
  with_example(() => {
    for name in ["a", "b", "c", "d", "e", "f", "g"] {
      append("customers.txt", "customer {name} 64500:666 64500:2")
    }

    write_file("peers.txt", sin + ams)
    previous = run_command(inputs).stdout
    write_file("peers.txt", ams + sin)
    hunks = diff_against(previous).stdout.split_text("\n@@ ")
    hunk = hunks.first_where(hunk => hunk.contains("\n-    from globex tag 64500:13 prepend 3\n"))
    expect hunk is some(text) and text.lines()[0].contains("peer sin \{")
  })
}

test "a last peer that's removed or added is under its own name" with scenarios {
  with_example(() => {
    expect headers_against(ams_stanza) == "@@ -12,3 +12,17 @@ peer sin-1 \{"

    write_file("peers.txt", ams_peer)
    expect headers_against(example_policy) == "@@ -12,17 +12,3 @@ peer sin-1 \{"
  })
}

test "a blank line only decides a header if its hunk changes nothing else" with scenarios {
  previous = example_policy.replace("\n\n", "\n")
  with_example(() => {
    expect headers_against(previous) == "@@ -12,6 +12,7 @@ peer ams-1 \{"
    expect headers_against(previous.replace("as 64511", "as 1"))
      == "@@ -12,9 +12,10 @@ peer sin-1 \{"
  })
}

test "a blank line that's missing from a previous output with CR LF is the only change"
    with scenarios {
  with_example(() => {
    previous = example_policy.replace("\n\n", "\n").replace("\n", "\r\n")
    expect diff_against(previous) == CommandResult {
      stdout: """
        --- previous
        +++ new
        @@ -12,6 +12,7 @@ peer ams-1 \{
             otherwise announce
           }
         }
        +
         peer sin-1 \{
           address 2001:db8::1
           as 64511

        """,
    }
  })
}

test "a heading after a byte-order mark is withheld with its reference, but heads its stanza"
    with scenarios {
  with_example(() => {
    expect diff_against("\u{feff}{example_policy}") == CommandResult {
      stdout: """
        --- previous
        +++ new
        @@ -1,9 +1,9 @@ (line 1 withheld) -> peer ams-1 \{
        -(line 1 withheld)
        +peer ams-1 \{
           address 192.0.2.1
           as 64510
           region europe
           hold-time 90
        -(line 6 withheld)
        +  auth-ref peers.txt#ams-1
           export first-match \{
             from acme tag 64500:666 discard
             from acme tag 64500:110 no-announce

        """,
    }
  })
}

test "an old heading that's withheld or indented still heads its stanza" with scenarios {
  (typed, header) = each(
    ("peer sin-1 \{ # Singapore", "(line 16 withheld) -> peer sin-1 \{"),
    ("peer {example_password} \{", "(line 16 withheld) -> peer sin-1 \{"),
    ("class", "(line 16 withheld) -> peer sin-1 \{"),
    ("\tpeer  sin-1 \{ ", "peer  sin-1 \{ -> peer sin-1 \{"),
    ("  peer sin-1 \{ ", "peer sin-1 \{"),
  )
  last_rules = "prepend 3\n    from acme tag 64500:2 prepend 2\n"
  previous = example_policy
    .replace("peer sin-1 \{", typed)
    .replace(last_rules, "{last_rules}    from initech tag 64500:13 prepend 3\n")
  with_example(() => {
    expect headers_against(previous) == "@@ -13,7 +13,7 @@ {header}\n@@ -22,7 +22,6 @@ {header}"
  })
}

test "a renamed peer or class is under both its names" with scenarios {
  with_example(() => {
    expect headers_against(example_policy.replace("ams-1", "ams-0"))
      == "@@ -1,9 +1,9 @@ peer ams-0 \{ -> peer ams-1 \{"

    write_file("customers.txt", "customer acme @full\n")
    write_file("policy.conf", run_command(with_classes).stdout.replace("full", "gold"))
    expect run_command("{with_classes} --diff policy.conf").stdout.lines()[2]
      == "@@ -1,4 +1,4 @@ class gold \{ -> class full \{"
  })
}
