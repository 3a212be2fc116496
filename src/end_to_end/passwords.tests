// A password that would be printed stops the run, and no error repeats one.
import system
import server/scenarios { CommandResult, read_file, run_command, write_file }
import ./example {
  Setup, append, diff_against, example_password, example_peers, example_policy, exposed, failed,
  input_files, inputs, shows_password, with_classes, with_example,
}

test "a password that would show as other text stops the run" with scenarios {
  secret = each("ams-1", "64510", "globex", "peers.txt", "2001:db8", "from acme")
  with_example(() => {
    append("peers.txt", "password {secret}")
    expect run_command(inputs) == failed(1, "line 13 of the peers file: {exposed}")
  })
}

test "a password that would show as a class or a member stops the run" with scenarios {
  (class, member) = each((example_password, "acme"), ("gold", example_password))
  with_example(() => {
    write_file("classes.txt", "class {class} all\n")
    write_file("customers.txt", "customer {member} @{class}\n")
    expect run_command(with_classes) == failed(1, "line 6 of the peers file: {exposed}")
  })
}

test "a password in --store stops the run, though a reference would encode it" with scenarios {
  (secret, place) = each(
    ("tu!ip$Example", "https://u:tu!ip$Example@vault/x"),
    ("tu!ip$Example", "https://u:[REDACTED]@vault/x"),
    (example_password, "https://noc:[REDACTED]@vault.example/bgp"),
    ("two words", "https://vault/x?key=two+words"),
    ("two+2 words", "https://vault/x?key=two%2B2+words"),
    ("tülip", "vault:t%c3%bclip"),
    ("tu!ip#ams", "tu!ip"),
  )
  mode = each("", "--out saved.conf", "--diff policy.conf")
  with_example(() => {
    write_file("peers.txt", example_peers.replace(example_password, secret))
    write_file("policy.conf", example_policy)
    expect run_command("{inputs} --store {place} {mode}")
      == failed(1, "line 6 of the peers file: {exposed}")
    expect read_file("saved.conf") is none
  })
}

test "a password that isn't UTF-8 stops the run if it's in --store" with scenarios {
  secret = concat(["t", [0xfc], "lip-Example"])
  with_example(() => {
    write_file("peers.txt", example_peers.bytes.replace(example_password, secret))
    expect run_command("{inputs} --store https://u:{system.decode_file_name(secret)}@vault")
      == failed(1, "line 6 of the peers file: {exposed}")
  })
}

test "a password in the peers file's name stops the run" with scenarios {
  with_example(() => {
    write_file("tu!ip.txt", example_peers.replace(example_password, "tu!ip"))
    expect run_command(inputs.replace("peers.txt", "tu!ip.txt"))
      == failed(1, "line 6 of the peers file: {exposed}")
  })
}

test "a password is searched for whichever peer has it, and however it's spaced" with scenarios {
  typed = each("password globex\n", "\tpassword\t globex \r\n")
  (next_line, number) = each(("  address 192", 2), ("peer sin-1", 8), ("  region asia", 11))
  peers_file = example_peers.replace("password {example_password}", "")
  with_example(() => {
    write_file("peers.txt", peers_file.replace(next_line, "{typed}{next_line}"))
    expect run_command(inputs) == failed(1, "line {number} of the peers file: {exposed}")
  })
}

test "a password is the whole rest of its line" with scenarios {
  with_example(() => {
    write_file("peers.txt", example_peers.replace(example_password, "ams-1 #64510"))
    expect run_command(inputs) == CommandResult { stdout: example_policy }
  })
}

// Types the password over one word of one input, either alone or after an `@`, or after that word.
test "a password in the wrong place is never repeated" with scenarios {
  (file, setup) = (each(input_files), each(Setup.all))
  with_example(() => {
    write_file("customers.txt", setup.customers)
    contents = read_file(file.path) else panic("the file exists")
    for word in Set.of(contents.words().list()) {
      if word == "password" or word == example_password { continue }
      for typed in [copy example_password, "@{example_password}", "{word} {example_password}"] {
        write_file(file.path, contents.replace_first(word, typed))
        ran = run_command(setup.arguments)
        expect ran.exit_code <= 1 and not shows_password(ran)
      }
    }
  })
}

test "a password is never repeated from the wrong file or the command line" with scenarios {
  arguments = each(
    "--scheme peers.txt --peers peers.txt --customers customers.txt",
    "--scheme scheme.txt --peers peers.txt --customers peers.txt",
    "--scheme {example_password} --peers peers.txt --customers customers.txt",
    "{inputs} --classes peers.txt",
    "{inputs} --classes {example_password}",
    "{inputs} --store {example_password}",
    "{inputs} --password={example_password}",
    "{inputs} {example_password}",
    "{inputs} --{example_password}",
    "{inputs} -{example_password}",
    "{inputs} -store{example_password}",
    "{inputs} -store={example_password}",
    "{inputs} --help={example_password}",
    "{inputs} --scheme={example_password}",
    "{inputs} --out -{example_password}",
    "{inputs} --out {example_password}/policy.conf",
    "{inputs} --diff {example_password}",
  )
  with_example(() => {
    ran = run_command(arguments)
    expect ran.exit_code != 0 and ran.stdout == "" and not ran.stderr.contains(example_password)
  })
}

test "a password in the diff's own marks stops the run" with scenarios {
  with_example(() => {
    append("peers.txt", "password +peer")
    expect diff_against("}\n") == failed(1, "line 13 of the peers file: {exposed}")
  })
}
