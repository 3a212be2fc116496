// Saving the policy with --out.
import server/scenarios {
  CommandResult, check_all_or_nothing, check_concurrent, read_file, run_command, write_file,
}
import ./example {
  append, example_password, example_policy, failed, input_files, inputs, reading, with_example,
}

test "--out saves the policy, and a refused run leaves it alone" with scenarios {
  mistake = each("as 1", "password globex")
  with_example(() => {
    expect run_command("{inputs} --out policy.conf") == CommandResult {}
    expect read_file("policy.conf") == example_policy

    append("peers.txt", mistake)
    expect run_command("{inputs} --out policy.conf").exit_code == 1
    expect read_file("policy.conf") == example_policy
  })
}

test "--out can't overwrite an input" with scenarios {
  file = each(input_files)
  with_example(() => {
    expect run_command("{reading(file)} --out ./{file.path}")
      == failed(2, "--out would overwrite {file.title}")
    expect read_file(file.path) == file.contents
  })
}

const secrets = "ams-1 {example_password}\n"

test "--out can't overwrite the store" with scenarios {
  with_example(() => {
    write_file("secrets.txt", secrets)
    expect run_command("{inputs} --store secrets.txt --out ./secrets.txt")
      == failed(2, "--out would overwrite the store")
    expect read_file("secrets.txt") == secrets
  })
}

test "an --out that's both an input and the store is refused as the input" with scenarios {
  with_example(() => {
    expect run_command("{inputs} --store customers.txt --out ./customers.txt")
      == failed(2, "--out would overwrite the customers file")
  })
}

test "a policy that can't be saved exits with 3" with scenarios {
  with_example(() => {
    expect run_command("{inputs} --out missing/policy.conf")
      == failed(3, "can't write the output: no such file or folder")
  })
}

test "whatever fails, the saved policy is the old one or the new one" with scenarios {
  with_example(() => {
    write_file("policy.conf", "the old policy\n")
    check_all_or_nothing("{inputs} --out policy.conf")
  })
}

test "two runs at once act as if one ran after the other" with scenarios {
  with_example(
    () => check_concurrent("{inputs} --out policy.conf", "{inputs} --out policy.conf --store vault")
  )
}
