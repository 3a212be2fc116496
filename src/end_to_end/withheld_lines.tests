// Which lines of the previous output a diff withholds, since they may have a password.
import server/scenarios { run_command, write_file }
import ../input
import ./example { ams_peer, diff_against, example_password, example_policy, inputs, with_example }

test "the diff withholds a current or retired password in the previous output" with scenarios {
  edited = each(
    "password retired-secret",
    "auth-ref retired-secret",
    "auth-ref peers.txt#retired-secret",
    "retired-secret",
    "auth-ref peers.txt#ams-1 # retired-secret",
    "from acme tag 64500:2 discard retired-secret",
    "hold-time retired-secret",
    "auth-ref peers.txt#{example_password}",
    "region {example_password}",
    "peer {example_password} \{",
  )
  with_example(() => {
    ran = diff_against(example_policy.replace("auth-ref peers.txt#ams-1", edited))
    expect ran.exit_code == 0 and ran.stderr == ""
    expect ran.stdout.contains("\n-(line 6 withheld)\n+  auth-ref peers.txt#ams-1\n")
    expect not ran.stdout.contains("retired-secret") and not ran.stdout.contains(example_password)
  })
}

test "the diff withholds each edited line whole, and shows the rest" with scenarios {
  references =
    "auth-ref peers.txt#OldSecret-77\n  auth-ref peers.txt#sin-1\n  password OldSecret-77"
  previous = example_policy
    .replace("auth-ref peers.txt#ams-1", references)
    .replace("no-announce\n", "no-announce\n    from {example_password} tag 64500:2 prepend 2\n")
  with_example(() => {
    expect diff_against(previous).stdout == """
      --- previous
      +++ new
      @@ -3,13 +3,10 @@ peer ams-1 \{
         as 64510
         region europe
         hold-time 90
      -(line 6 withheld)
      -(line 7 withheld)
      -(line 8 withheld)
      +  auth-ref peers.txt#ams-1
         export first-match \{
           from acme tag 64500:666 discard
           from acme tag 64500:110 no-announce
      -(line 12 withheld)
           from acme tag 64500:2 prepend 2
           from globex tag 64500:2 prepend 2
           otherwise announce

      """
  })
}

test "the diff shows an old class, though there's no --classes" with scenarios {
  block = "class legacy \{\n  member globex\n  member {example_password}\n  member old pass!\n}\n\n"
  with_example(() => {
    write_file("peers.txt", ams_peer)
    write_file("customers.txt", "customer acme 64500:2\n")
    stanza = run_command(inputs).stdout
      .replace("    from", "    from @legacy tag 64500:666 discard\n    from")
    expect diff_against(block + stanza).stdout == """
      --- previous
      +++ new
      @@ -1,9 +1,3 @@ class legacy \{
      -class legacy \{
      -  member globex
      -(line 3 withheld)
      -(line 4 withheld)
      -}
      -
       peer ams-1 \{
         address 192.0.2.1
         as 64510
      @@ -11,7 +5,6 @@ peer ams-1 \{
         hold-time 90
         auth-ref peers.txt#ams-1
         export first-match \{
      -    from @legacy tag 64500:666 discard
           from acme tag 64500:2 prepend 2
           otherwise announce
         }

      """
  })
}

test "the diff shows a retired password that passes for a name or a number" with scenarios {
  (original, edited, shown) = each(
    ("peer ams-1", "peer OldSecret-77", "peer OldSecret-77 \{"),
    ("region europe", "region OldSecret-77", "  region OldSecret-77"),
    ("from acme", "from OldSecret-77", "    from OldSecret-77 tag 64500:666 discard"),
    ("as 64510", "as 7777", "  as 7777"),
    ("hold-time 90", "hold-time 7777", "  hold-time 7777"),
    ("max-prefixes 5000", "max-prefixes 7777", "  max-prefixes 7777"),
    ("prepend 3", "prepend 7777", "    from globex tag 64500:13 prepend 7777"),
  )
  with_example(() => {
    ran = diff_against(example_policy.replace(original, edited))
    expect ran.exit_code == 0 and ran.stdout.contains("\n-{shown}\n")
  })
}

const example_names: List<Text> = ["ams-1", "sin-1", "europe", "asia", "acme", "globex"]

test "a retired password is withheld wherever else it's typed in the previous output"
    with scenarios {
  secret = each("OldSecret-77", "80417733", "Old$ecret!")
  with_example(() => {
    for word in Set.of(example_policy.words().list()) {
      for typed in [copy secret, "{word}{secret}", "{secret}{word}", "{word} {secret}"] {
        is_name = example_names.has(word) and input.is_name(typed)
        is_number = word.to_u64() is not none and typed.to_u64() is not none
        previous = example_policy.lines().map(line => {
          line.split(' ').map(old_word => if old_word == word { typed } else { old_word }).join(" ")
        })

        ran = diff_against(previous.join("\n") + "\n")
        expect ran.exit_code == 0 and ran.stdout != ""
        expect ran.stdout.contains(secret) == (is_name or is_number)
      }
    }
  })
}

test "the diff against the peers file shows no password" with scenarios {
  with_example(() => {
    ran = run_command("{inputs} --diff peers.txt")
    expect ran.exit_code == 0 and ran.stdout.contains("-(line 6 withheld)")
    expect not ran.stdout.contains(example_password)
  })
}
