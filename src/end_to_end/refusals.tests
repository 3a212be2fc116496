// Mistakes in the inputs, and the order in which they're found.
import server/scenarios { CommandResult, read_file, run_command, write_file }
import ./example {
  append, bad_tag, example_policy, failed, inputs, unknown_tag, with_classes, with_example,
}

test "a refusal names the file and the line, and nothing is printed" with scenarios {
  (path, line, message) = each(
    ("scheme.txt", "64500:65536 discard", "line 8 of the scheme: {bad_tag} (word 1: 64500:65536)"),
    ("customers.txt", "customer initech 64500", "line 3 of the customers file: {bad_tag} (word 3)"),
    ("peers.txt", "as 64512", "line 13 of the peers file: the peer already has this setting"),
  )
  with_example(() => {
    append(path, line)
    expect run_command(inputs) == failed(1, message)
  })
}

test "the classes are checked after the peers and before the customers" with scenarios {
  with_example(() => {
    write_file("classes.txt", "class standard 64500:2\n\nclass unused all except 64500:667\n")
    write_file("customers.txt", "customer acme @gold\n")
    expect run_command(with_classes)
      == failed(1, "line 3 of the classes file: {unknown_tag} (word 5: 64500:667)")

    append("peers.txt", "as 64512")
    expect run_command(with_classes)
      == failed(1, "line 13 of the peers file: the peer already has this setting")
  })
}

test "the classes are read after the peers and before the customers" with scenarios {
  with_example(() => {
    expect run_command("--scheme scheme.txt --peers peers.txt --classes no --customers no")
      == failed(2, "can't read the classes file: no such file or folder")
    expect run_command("--scheme scheme.txt --peers no --classes no --customers no")
      == failed(2, "can't read the peers file: no such file or folder")
  })
}

test "more than 16 prepends are refused, though no customer has the tag" with scenarios {
  count = each("17", "64500", "9".repeat(24))
  with_example(() => {
    append("scheme.txt", "64500:17 prepend {count} region asia")
    expect run_command(inputs)
      == failed(1, "line 8 of the scheme: the number of times to prepend must be from 1 to 16")
  })
}

test "an empty list of peers is refused" with scenarios {
  with_example(() => {
    write_file("peers.txt", "")
    expect run_command(inputs) == failed(1, "the peers file lists no peers")

    // This refusal comes before the one for no customers.
    write_file("customers.txt", "")
    expect run_command(inputs) == failed(1, "the peers file lists no peers")
  })
}

const no_customers = "the customers file lists no customers"

test "an empty list of customers is refused, and the saved policy keeps its rules" with scenarios {
  contents = each("", "# exported from the order system\n\n", "\u{feff} \r\n")
  mode = each("", "--out policy.conf", "--diff policy.conf")
  with_example(() => {
    write_file("policy.conf", example_policy)
    write_file("customers.txt", contents)
    expect run_command("{inputs} {mode}") == failed(1, no_customers)
    expect read_file("policy.conf") == example_policy
  })
}

test "one customer with no tags is enough" with scenarios {
  with_example(() => {
    write_file("customers.txt", "customer acme\n")
    kept = example_policy.lines().filter(line => not line.starts_with("    from "))
    expect run_command(inputs) == CommandResult { stdout: "{kept.join("\n")}\n" }
  })
}
