// The whole command on the example, and its options. end_to_end/ has the other subjects.
import server/scenarios { CommandResult, run_command, start_command, write_file }
import ./end_to_end/example { example_policy, failed, inputs, with_example }

test "the example compiles to its policy" with scenarios {
  with_example(() => {
    expect run_command(inputs) == CommandResult { stdout: example_policy }
  })
}

test "--store says where the passwords are, and can't add syntax" with scenarios {
  with_example(() => {
    expect run_command("{inputs} --store vault:bgp/edge").stdout
      == example_policy.replace("peers.txt#", "vault:bgp/edge#")
    expect run_command("{inputs} --store a}#%").stdout
      == example_policy.replace("peers.txt#", "a%7D%23%25#")
  })
}

test "numbers, addresses and references are written in one form, however they're typed"
    with scenarios {
  with_example(() => {
    write_file(
      "scheme.txt",
      "\u{feff}064500:01 prepend 01\r\n64500:10 prepend 10 region europe\r\n"
        + "64500:0 no-announce as 65000\r\nregions europe asia\r\n",
    )
    write_file(
      "peers.txt",
      "peer fra-1\r\n\tregion europe\r\n\tpassword two words # and more\r\n\thold-time 0\r\n"
        + "\tas 064512\r\n\taddress ::ffff:192.0.2.7\r\n"
        + "peer hkg-1\r\n\taddress 2001:DB8:0:0:0:0:0:7\r\n\tas 4294967295\r\n\tregion asia\r\n",
    )
    write_file(
      "customers.txt",
      "customer acme 64500:1 64500:010 64500:0 64500:1\r\ncustomer Zeta 64500:1\r\n",
    )
    expect run_command("{inputs} --store 'vault:bgp/edge keys'") == CommandResult {
      stdout: """
        peer fra-1 \{
          address 192.0.2.7
          as 64512
          region europe
          hold-time 0
          auth-ref vault:bgp/edge%20keys#fra-1
          export first-match \{
            from acme tag 64500:10 prepend 10
            from Zeta tag 64500:1 prepend 1
            from acme tag 64500:1 prepend 1
            otherwise announce
          }
        }

        peer hkg-1 \{
          address 2001:db8::7
          as 4294967295
          region asia
          export first-match \{
            from Zeta tag 64500:1 prepend 1
            from acme tag 64500:1 prepend 1
            otherwise announce
          }
        }

        """,
    }
  })
}

test "a missing file or option exits with 2" with scenarios {
  with_example(() => {
    expect run_command(inputs.replace("customers.txt", "other.txt"))
      == failed(2, "can't read the customers file: no such file or folder")
    expect run_command("--scheme scheme.txt").exit_code == 2
  })
}

test "--help prints the usage, and a line for each option" with scenarios {
  with_example(() => {
    ran = run_command("--help")
    expect ran.exit_code == 0 and ran.stderr == ""
    expect ran.stdout.starts_with("usage: communities [options]\n")
    expect ran.stdout.contains("\n  --out PATH        save the policy here, and print nothing\n")
    expect ran.stdout.ends_with("\n  -h, --help\n")
  })
}

test "output that nobody reads exits with 3" with scenarios {
  arguments = each(copy inputs, "{inputs} --diff peers.txt", "--help", "{inputs} -h")
  with_example(() => {
    process = start_command(arguments)
    process.close_output()
    expect process.wait_for_exit(1m) == 3
  })
}
