// Classes, and how the policy is written with them.
import server/scenarios { CommandResult, run_command, write_file }
import ./example {
  ams_peer, example_classes, example_password, example_policy, failed, inputs, unknown_class,
  with_classes, with_example,
}

test "classes that nobody is in leave no trace" with scenarios {
  contents =
    each("", "\u{feff}", example_classes, "class acme all\r\n", "class {example_password} all\n")
  with_example(() => {
    write_file("classes.txt", contents)
    expect run_command(with_classes) == CommandResult { stdout: example_policy }
  })
}

test "a class gets one block, and one rule in a stanza for each of its tags" with scenarios {
  with_example(() => {
    write_file(
      "customers.txt",
      """
        customer globex @standard
        customer acme 64500:666 @standard 64500:2
        customer initech 64500:2

        """,
    )
    expect run_command(with_classes).stdout == """
      class standard \{
        member acme
        member globex
      }

      peer ams-1 \{
        address 192.0.2.1
        as 64510
        region europe
        hold-time 90
        auth-ref peers.txt#ams-1
        export first-match \{
          from acme tag 64500:666 discard
          from @standard tag 64500:110 no-announce
          from @standard tag 64500:2 prepend 2
          from initech tag 64500:2 prepend 2
          otherwise announce
        }
      }

      peer sin-1 \{
        address 2001:db8::1
        as 64511
        region asia
        max-prefixes 5000
        export first-match \{
          from acme tag 64500:666 discard
          from @standard tag 64500:13 prepend 3
          from @standard tag 64500:2 prepend 2
          from initech tag 64500:2 prepend 2
          otherwise announce
        }
      }

      """
  })
}

test "classes may be empty, overlap, or have a customer's name" with scenarios {
  with_example(() => {
    write_file("peers.txt", ams_peer)
    write_file(
      "classes.txt",
      """
        class safe all except 64500:666 64500:110
        class acme 064500:02 64500:666
        class Trial

        """,
    )
    write_file(
      "customers.txt",
      """
        customer acme 64500:110 64500:2
        customer globex @safe @acme @safe
        customer 9net 64500:2 @Trial

        """,
    )
    expect run_command(with_classes).stdout == """
      class Trial \{
        member 9net
      }

      class acme \{
        member globex
      }

      class safe \{
        member globex
      }

      peer ams-1 \{
        address 192.0.2.1
        as 64510
        region europe
        hold-time 90
        auth-ref peers.txt#ams-1
        export first-match \{
          from @acme tag 64500:666 discard
          from acme tag 64500:110 no-announce
          from @acme tag 64500:2 prepend 2
          from @safe tag 64500:2 prepend 2
          from 9net tag 64500:2 prepend 2
          from acme tag 64500:2 prepend 2
          otherwise announce
        }
      }

      """
  })
}

test "a class that isn't defined is refused, with or without --classes" with scenarios {
  (arguments, class) = each((copy inputs, "standard"), (copy with_classes, "gold"))
  with_example(() => {
    write_file("customers.txt", "customer acme 64500:2\ncustomer globex @{class}\n")
    expect run_command(arguments)
      == failed(1, "line 2 of the customers file: {unknown_class} (word 3: @{class})")
  })
}
