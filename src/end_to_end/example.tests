// What the tests of the whole command share. They run the real main on a simulated machine, which
// starts with the example's inputs.
import server/scenarios { CommandResult, read_file, run_command, write_file }
import ../main

pub const example_scheme: Str = embed "../../example/scheme.txt"
pub const example_peers: Str = embed "../../example/peers.txt"
pub const example_classes: Str = embed "../../example/classes.txt"
pub const example_customers: Str = embed "../../example/customers.txt"
pub const example_policy: Str = embed "../../example/policy.conf"
pub const example_password = "tulip-Example-41"

// The example's two peers, each as the peers file and the policy have it.
pub const ams_peer = paragraph(example_peers, 0)
pub const sin_peer = paragraph(example_peers, 1)
pub const ams_stanza = paragraph(example_policy, 0)
pub const sin_stanza = paragraph(example_policy, 1)

fn paragraph(text: Str, index: Int) -> Text { "{text.split_text("\n\n")[index].trim_end()}\n" }

pub table ExampleFile | path: Str       | title: Str            | contents: Str {
  scheme              | "scheme.txt"    | "the scheme"          | example_scheme
  peers               | "peers.txt"     | "the peers file"      | example_peers
  classes             | "classes.txt"   | "the classes file"    | example_classes
  customers           | "customers.txt" | "the customers file"  | example_customers
  previous            | "policy.conf"   | "the previous output" | example_policy
}

pub const input_files = ExampleFile.all.filter(file => file is not :previous)

pub const inputs = "--scheme scheme.txt --peers peers.txt --customers customers.txt"
pub const with_classes = "{inputs} --classes classes.txt"

// The shortest command line that reads this input.
pub fn reading(file: ExampleFile) -> Str {
  if file is :classes { with_classes } else { inputs }
}

const members_of_classes = "customer acme 64500:666 @standard\ncustomer globex @full @standard\n"

// The example's own customers are in no class, so some tests also try a file whose customers are.
pub table Setup | customers: Str     | arguments: Str {
  plain         | example_customers  | inputs
  members       | members_of_classes | with_classes
}

pub fn with_example(scene: fn()) {
  files = input_files.map(file => (file.path, file.contents.bytes))
  scenarios.run(main.main, autostart: false, files: files, scene)
}

pub fn append(path: Str, line: Str) {
  before = read_file(path) else panic("the file exists")
  write_file(path, "{before}{line}\n")
}

pub fn failed(exit_code: Int, message: Str) -> CommandResult {
  CommandResult { exit_code, stderr: "communities: {message}\n" }
}

pub fn shows_password(ran: CommandResult) -> Bool {
  ran.stdout.contains(example_password) or ran.stderr.contains(example_password)
}

pub fn diff_against(previous: Str) -> CommandResult {
  write_file("policy.conf", previous)
  run_command("{inputs} --diff policy.conf")
}

// The errors that tests of more than one subject expect.
pub const bad_tag = "a tag must be two numbers from 0 to 65535, joined by a colon"
pub const unknown_tag = "a tag on this line isn't in the scheme"
pub const unknown_class = "a class on this line isn't defined"
pub const exposed = "this password is also part of a name, a number or a word of the output"
