// Files that have a lone CR, are cut short or have a wrong byte.
import server/scenarios { CommandResult, read_file, run_command, write_file }
import ./example {
  ExampleFile, Setup, append, bad_tag, example_policy, failed, input_files, inputs, reading,
  shows_password, with_classes, with_example,
}

const lone_return = "a line must end with LF or CR LF, and not with CR alone"

test "what follows a lone CR isn't lost in a comment or a password" with scenarios {
  (file, lines) = each(
    (ExampleFile.scheme, "# new\r64500:65536 discard"),
    (ExampleFile.peers, "password x9\rpeer fra\raddress ::2\ras 1\rregion asia"),
    (ExampleFile.classes, "# new\rclass trial"),
    (ExampleFile.customers, "# new\rcustomer initech 64500:666"),
  )
  number = file.contents.lines().size + 1
  with_example(() => {
    append(file.path, lines)
    expect run_command(reading(file)) == failed(1, "line {number} of {file.title}: {lone_return}")
  })
}

const cut_short = "this line has no line ending, so the file may be cut short"

test "a class that breaks off before its `except` gives nobody `discard`" with scenarios {
  mode = each("", "--out policy.conf", "--diff policy.conf")
  with_example(() => {
    write_file("policy.conf", example_policy)
    write_file("customers.txt", "customer acme @standard\n")
    write_file("classes.txt", "# What we sell.\nclass standard all")
    expect run_command("{with_classes} {mode}")
      == failed(1, "line 2 of the classes file: {cut_short}")
    expect read_file("policy.conf") == example_policy
  })
}

test "any file that's cut in mid-line is refused, with the number of that line" with scenarios {
  file = each(ExampleFile.all)
  ending = each("\n", "\r\n")
  whole = "{file.contents}  # a comment\n  \n".replace("\n", ending)
  with_example(() => {
    write_file("policy.conf", example_policy)
    for size in 1..=whole.size {
      kept = whole[..size]
      write_file(file.path, kept)
      ran = run_command("{with_classes} --diff policy.conf")
      if kept.ends_with("\n") {
        expect not ran.stderr.contains(cut_short)
      } else {
        expect ran == failed(1, "line {kept.count("\n") + 1} of {file.title}: {cut_short}")
      }
    }
  })
}

test "a missing line ending is found after that file's lone CR, and before other mistakes"
    with scenarios {
  with_example(() => {
    write_file("policy.conf", "peer ams-1")
    append("scheme.txt", "64500:65536 discard")
    expect run_command("{inputs} --diff policy.conf")
      == failed(1, "line 8 of the scheme: {bad_tag} (word 1: 64500:65536)")

    write_file("customers.txt", "# new\rcustomer a\ncustomer b")
    expect run_command(inputs) == failed(1, "line 1 of the customers file: {lone_return}")

    write_file("customers.txt", "customer acme 64500:2\n# new\rcustomer globex\ncustomer initech")
    expect run_command(inputs) == failed(1, "line 2 of the customers file: {lone_return}")

    write_file("peers.txt", "\u{feff}peer")
    expect run_command(inputs) == failed(1, "line 1 of the peers file: {cut_short}")
  })
}

table Ending | text: Str {
  lf         | "\n"
  cr_lf      | "\r\n"
  cr         | "\r"
}

// Puts a comment above each line, and gives those two lines any of the endings.
test "line endings never change the policy, though a lone CR may be refused" (
  endings: [(Ending, Ending); 12],
) with scenarios {
  file = each(input_files)
  var typed = ""
  for index, line in file.contents.lines() {
    (after_comment, after_line) = endings[index]
    typed.add("# a comment{after_comment.text}{line}{after_line.text}")
  }

  with_example(() => {
    write_file(file.path, typed)
    ran = run_command(reading(file))
    has_lone_return = typed.replace("\r\n", "\n").has('\r')
    expect ran == CommandResult { stdout: example_policy }
      or (has_lone_return and ran.exit_code == 1 and ran.stdout == "")
  })
}

// A cut that's followed by a line ending gets past the check of line endings.
type Damage = new_byte(u8) | cut | cut_and_ended

fn damaged(contents: Str, position: u16, damage: Damage) -> List<u8> {
  index = Int(position) % contents.size
  rest = match damage {
    :new_byte(byte) => concat([[byte], contents.bytes[index + 1..]])
    :cut => []
    :cut_and_ended => ['\n']
  }

  contents.bytes[..index] + rest
}

test "a damaged file is compiled or refused, and shows no password" (position: u16, damage: Damage)
    with scenarios {
  (file, setup) = (each(ExampleFile.all), each(Setup.all))
  with_example(() => {
    write_file("customers.txt", setup.customers)
    write_file("policy.conf", if file is :previous { example_policy } else { "}\n" })
    contents = read_file(file.path) else panic("the file exists")
    write_file(file.path, damaged(contents, position, damage))
    for mode in ["", "--diff policy.conf"] {
      ran = run_command("{setup.arguments} {mode}")
      expect (ran.exit_code == 0 and ran.stderr == "") or (ran.exit_code == 1 and ran.stdout == "")
      expect not shows_password(ran)
    }
  })
}
