// The policy and the diff for generated networks.
import server/scenarios { CommandResult, read_file, run_command, write_file }
import ./example { append, inputs, with_classes, with_example }
import ./network { Network, Small }

// Reads a printed stanza from the top, as a router would.
fn routed(blocks: [Str], stanza: Str, customer: Small, route: [Small]) -> Str? {
  var holders: List<Text> = ["c{customer}"]
  for block in blocks {
    if block.lines().has("  member c{customer}") { holders.push("@{block.words().list()[1]}") }
  }

  for line in stanza.lines() {
    for tag in route {
      for holder in holders {
        if line.strip_prefix("    from {holder} tag 1:{tag} ") is some(action) { return action }
      }
    }

    if line.strip_prefix("    otherwise ") is some(action) { return action }
  }

  none
}

test "a router that reads the printed policy does what the model does, with classes or without" (
  network: Network,
  route: List<Small>,
) with scenarios {
  (written, arguments) =
    each((copy network, copy with_classes), (network.spelled_out(), copy inputs))
  with_example(() => {
    written.write_inputs()
    ran = run_command(arguments)
    expect ran.exit_code == 0 and not ran.stdout.contains("Secret")

    parts = ran.stdout.split_text("\n\n")
    blocks = parts.filter(part => part.starts_with("class "))
    stanzas = parts[blocks.size..]
    expect stanzas.size == network.sessions.size
    for index, session in network.sessions {
      expect stanzas[index].starts_with("peer p{index} \{\n")
      expect stanzas[index].contains("\n  auth-ref peers.txt#p{index}\n")
      for customer in 0..4 {
        expect routed(blocks, stanzas[index], customer, route)
          == network.strictest_wish(session, customer, route).words
      }
    }

    // No line of the program's own is withheld from a diff.
    write_file("policy.conf", ran.stdout)
    expect run_command("{arguments} --diff policy.conf") == CommandResult {}
  })
}

test "the blocks and the rules are the model's, in its order" (network: Network) with scenarios {
  with_example(() => {
    network.write_inputs()
    parts = run_command(with_classes).stdout.split_text("  export first-match \{\n")
    expect parts[0].cut_text("peer p0").0 == network.blocks()
    for index, session in network.sessions {
      expect parts[index + 1].cut_text("    otherwise").0 == network.rules(session)
    }
  })
}

// The customer is either new, or was listed with no tags. Its name may sort anywhere.
test "joining a class that has a member adds one line, and changes nothing else" (
  network: Network,
  class: Small,
  member: Small,
  position: Small,
  was_listed: Bool,
) with scenarios {
  name = ["0", "c1a", "c2.", "z"][position]
  with_example(() => {
    Network { ..network, memberships: network.memberships + [(member, class)] }.write_inputs()
    others = read_file("customers.txt") else panic("it was just written")
    if was_listed { append("customers.txt", "customer {name}") }
    before = run_command(with_classes).stdout

    write_file("customers.txt", "{others}customer {name} @c{class}\n")
    after = run_command(with_classes).stdout
    expect after != before and after.replace_first("  member {name}\n", "") == before
  })
}

// Applies a unified diff, and expects each of its old lines to be just where its hunk says.
fn patched(previous: Str, patch: Str) -> Text {
  old_lines = previous.lines()
  var text = "", next = 0
  for line in patch.trim_prefix("--- previous\n+++ new\n").lines() {
    if line.strip_prefix("@@ -") is some(ranges) {
      first = ranges.cut(',').0.to_int() else panic("a range begins with a number")
      for kept in old_lines[next..first - 1] { text.add("{kept}\n") }
      next = first - 1
      continue
    }

    if line[0] is ' ' | '+' { text.add("{line[1..]}\n") }
    if line[0] is ' ' | '-' {
      expect line[1..] == old_lines[next]
      next += 1
    }
  }

  for kept in old_lines[next..] { text.add("{kept}\n") }
  text
}

test "the diff between any two networks withholds nothing, and leads to the new policy" (
  before: Network,
  after: Network,
  renames_customers: Bool,
  has_store: Bool,
) with scenarios {
  arguments = if has_store { "{with_classes} --store vault:a}#%" } else { copy with_classes }
  with_example(() => {
    before.write_inputs()
    previous = run_command(arguments).stdout
    write_file("policy.conf", previous)

    after.write_inputs()
    if renames_customers {
      customers_file = read_file("customers.txt") else panic("it was just written")
      write_file("customers.txt", customers_file.replace(" c", " new"))
    }

    ran = run_command("{arguments} --diff policy.conf")
    expect ran.exit_code == 0
    expect patched(previous, ran.stdout) == run_command(arguments).stdout
  })
}
