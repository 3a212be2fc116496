// The command: it reads the input files, and prints or saves the policy, or prints a diff.
import cli
import io
import system
import ./changes
import ./classes
import ./customers { Customers }
import ./input { Refusal }
import ./password { Scanner }
import ./peers { Roster }
import ./policy
import ./quote
import ./scheme { Scheme }
import ./syntax

part command_terms

// Apart from the help, what's printed or saved is the policy for the files that were named, or a
// diff that leads to it.
claim before io.write_stdout(output) { is_the_help(output) or is_what_was_asked_for(output) }
claim before io.save(_, output, _) { is_the_policy(output) }

// Nothing is printed or saved that contains the password of any peer that was read.
claim before io.write_stdout(output) {
  is_the_help(output)
    or any peers.parse(_, _) returned roster { is_free_of_passwords(output, roster) }
}

claim before io.save(_, output, _) {
  any peers.parse(_, _) returned roster { is_free_of_passwords(output, roster) }
}

// The same goes for each `password` line of the file that --peers names, so none is overlooked.
claim before io.write_stdout(output) { is_the_help(output) or hides_peers_file(output) }
claim before io.save(_, output, _) { hides_peers_file(output) }

// Nothing is printed or saved once a file has been read that stops in mid-line.
claim before io.write_stdout(_) {
  every io.read(_, _) returned file { input.is_whole(file) }
}

claim before io.save(_, _, _) {
  every io.read(_, _) returned file { input.is_whole(file) }
}

// The regions that a peer may be in are the scheme's.
claim before peers.parse(_, regions) {
  any scheme.parse(_) returned published { regions == published.regions }
}

// A pipe from a command that failed looks like an empty file, so no policy is made from one.
claim before policy.compile(_, roster, customers) {
  roster.peers.size > 0 and customers.allowed.size > 0
}

// Nor is a diff, which would then show no removal.
claim before changes.unified_diff(previous, _, _, _) { input.has_a_word(previous) }

// References name a place where the passwords can be looked up.
claim before syntax.Store.new(place) { is_lasting_store(place) }

// A diff judges the previous output by the policy's own store, and by every peer's password.
claim before changes.unified_diff(_, _, store, _) {
  syntax.Store.new.calls.size == 1 and any syntax.Store.new(_) returned made { made == store }
}

claim before changes.unified_diff(_, _, _, scanner) {
  any peers.parse(_, _) returned roster { looks_for_all_passwords(scanner, roster) }
}

// A save goes to the file that --out names, and only once that's known not to be an input or
// the store.
claim before io.save(path, _, _) { is_safe_destination(path) }

// An error is made of fixed words, and at most the refused line's number and its wrong word.
claim before io.report(_, message) { is_plain_error(message) }

// The cli library words other mistakes in the options. It's never given an unknown option, which it
// would repeat, and by then no file has been read.
claim before cli.report(error) { error.reason is not :unknown_option and io.read never called }

// The cli library prints nothing to standard output, since it wouldn't tell us of a failed write.
claim before cli.read<Options>(_, _, _, _, prints_help) { not prints_help }
claim before cli.report(error) { error.reason is not :help }

claim never uses Log except [io.report, cli.report]
claim never uses files except [files.read, io.save]
claim never uses Stdout except [io.write_stdout, cli.read, cli.report]

// Compiles a community scheme into one policy stanza for each peer.
data Options {
  scheme: cli.File,     // the published tags, and what each one asks for
  peers: cli.File,      // the peers, with their session settings and passwords
  classes: cli.File?,   // named sets of tags that customers can share
  customers: cli.File,  // the tags that each customer is allowed
  store: Place?,        // where references say that the passwords are, if not in the peers file
  out: cli.File?,       // save the policy here, and print nothing
  diff: cli.File?,      // print only what has changed since this previous output
} where out is none or diff is none, "--out and --diff can't be used together"

Options is cli.Cli { store as "--store PLACE" }

// A store needn't be a file, so this isn't a cli.File, which refuses some names, such as `-`. But
// it may be one, which --out mustn't overwrite. So it's a Setting, which unlike a Text can become a
// whole path.
type Place = cli.Setting where not it.text().is_empty(), "can't be empty"

fn path_of(place: Place) -> Path { "{place.setting()}" }

// Errors call a file by its role, since even its path could contain a password.
table Role  | title: LogLine {
  scheme    | "the scheme"
  peers     | "the peers file"
  classes   | "the classes file"
  customers | "the customers file"
  previous  | "the previous output"
}

// The only text that a case holds is a wrong word, which `refuse` has searched for passwords.
type Failure =
  | refused(Role, Refusal, quote.Word?)
  | no_peers
  | no_customers
  | no_previous
  | no_store
  | unreadable(Role, system.FsError)
  | would_overwrite(Role)
  | would_overwrite_store
  | unwritten(system.FsError)

fn run(options: Options) fails Failure {
  // A refusal is passed on with its own file and line, and none is lost or made up.
  claim every scheme.parse(_) failed refusal {
    fails :refused(:scheme, passed, _) and passed == refusal
  }

  claim every peers.parse(_, _) failed refusal {
    fails :refused(:peers, passed, _) and passed == refusal
  }

  claim every classes.parse(_, _) failed refusal {
    fails :refused(:classes, passed, _) and passed == refusal
  }

  claim every customers.parse(_, _, _) failed refusal {
    fails :refused(:customers, passed, _) and passed == refusal
  }

  claim if fails :refused(role, refusal, _) {
    was_given(role, refusal) or is_about_line_endings(refusal)
  }

  // A word that's shown is the one that the refusal points to, and gives no password away.
  claim if fails :refused(role, refusal, some(word)) {
    is_safe_quote_of_input(options, role, refusal, word)
  }

  // The peers file may not give a password exactly, so no other kind of word is shown at all.
  claim if fails :refused(_, _, some(word)) { is_shaped_like_tag_or_class(word) }

  files = read_files(options)
  inputs = parse_files(files)
  store = choose_store(options, inputs.roster)
  scanner = Scanner(inputs.roster.passwords())
  var output = policy_text(inputs, store)
  if options.diff is some(file) {
    output = changes.unified_diff(read_previous(file.path()), output, store, scanner)
  }

  check_for_passwords(output, scanner)
  proof no_password_is_overlooked(output, inputs.roster, input.lines(files.peers))
  deliver(output, options) catch io.Error(e) { fail Failure.unwritten(e.reason) }
}

// The text of each input. Without --classes, it's as if that file were empty.
data Files { scheme: List<u8>, peers: List<u8>, classes: List<u8>, customers: List<u8> }

fn read_files(options: Options) -> Files {
  claim if succeeds { are_the_named_files(result, options) }
  claim if succeeds {
    every io.read(_, _) returned file { input.is_whole(file) }
  }

  Files {
    scheme: read_input(:scheme, options.scheme.path()),
    peers: read_input(:peers, options.peers.path()),
    classes: if options.classes is some(file) { read_input(:classes, file.path()) } else { [] },
    customers: read_input(:customers, options.customers.path()),
  }
}

fn read(role: Role, path: Path) -> List<u8> {
  io.read(path) catch e { fail Failure.unreadable(role, e.reason) }
}

fn read_input(role: Role, path: Path) -> List<u8> {
  file = read(role, path)
  input.check_line_endings(file) catch e { fail Failure.refused(role, e, none) }
  file
}

fn read_previous(path: Path) -> List<u8> {
  file = read(:previous, path)
  if input.is_blank(file) { fail Failure.no_previous }
  input.check_last_line(file) catch e { fail Failure.refused(:previous, e, none) }
  file
}

data Inputs { published: Scheme, roster: Roster, customers: Customers }

fn parse_files(files: Files) -> Inputs {
  claim if succeeds { are_parsed_from(result, files) }
  claim if fails :refused(role, refusal, _) { was_given(role, refusal) }

  published = scheme.parse(files.scheme) catch e {
    fail refuse(:scheme, e, files.scheme, files.peers)
  }

  roster = peers.parse(files.peers, published.regions) catch e {
    fail Failure.refused(:peers, e, none)
  }

  defined = classes.parse(files.classes, published) catch e {
    fail refuse(:classes, e, files.classes, files.peers)
  }

  listed = customers.parse(files.customers, published, defined) catch e {
    fail refuse(:customers, e, files.customers, files.peers)
  }

  // This is what a pipe looks like when the command that decrypts or exports the list has failed.
  if roster.peers.is_empty() { fail Failure.no_peers }
  if listed.allowed.is_empty() { fail Failure.no_customers }
  Inputs { published, roster, customers: listed }
}

// Adds the wrong word to a refusal of this file, if it can be shown. The passwords don't come from
// the roster, since the scheme is refused before there is one.
fn refuse(role: Role, refusal: Refusal, file: [u8], peers_file: [u8]) -> Failure {
  claim result is :refused(passed_role, passed, _) and passed_role == role and passed == refusal
  claim if result is :refused(_, _, some(word)) {
    is_safe_quote_of_file(role, refusal, word, file, peers_file)
  }

  found = quote.find(file, refusal) else return :refused(role, refusal, none)
  quoting = error_line(refusal_message(role, refusal, found.word))
  plain = error_line(refusal_message(role, refusal, none))
  is_secret = found.exposes_any(peers.passwords_in(peers_file), quoting, plain)
  :refused(role, refusal, if is_secret { none } else { found.word })
}

fn choose_store(options: Options, roster: Roster) -> syntax.Store {
  claim if fails failure { failure is :no_store | :unreadable(_, _) }

  if options.store is none and roster.has_passwords() and not can_be_read_later(options.peers) {
    fail Failure.no_store
  }

  syntax.Store(options.store?.text() else options.peers.text())
}

// A pipe is gone after this run, and a name such as /dev/stdin means another file to each process.
fn can_be_read_later(peers_file: cli.File) -> Bool {
  name = peers_file.text()
  if name == "/dev/stdin" or name.starts_with("/dev/fd/") or name.starts_with("/proc/") {
    return false
  }

  found = io.stat(peers_file.path()) catch e { fail Failure.unreadable(:peers, e.reason) }
  found is some(stat) and stat.kind is :file
}

fn policy_text(inputs: Inputs, store: syntax.Store) -> List<u8> {
  claim is_policy_for(result, inputs, store)

  compiled = policy.compile(inputs.published, inputs.roster, inputs.customers)
  text = syntax.write(compiled, store).into_bytes()
  proof syntax.text_keeps_promises(
    text, compiled, store, inputs.published, inputs.roster, inputs.customers,
  )
  text
}

// The policy is made without looking at a password, but one may have been used as a name too.
fn check_for_passwords(output: [u8], scanner: Scanner) {
  if scanner.find_in_output(output) is some(line) {
    fail Failure.refused(:peers, Refusal { line, problem: :exposed_password }, none)
  }
}

fn deliver(output: [u8], options: Options) {
  claim if fails Failure(failure) { failure is :would_overwrite(_) | :would_overwrite_store }

  out = options.out else return io.write_stdout(output)
  check_destination(out.path(), options)
  io.save(out.path(), output)
}

// The peers file or the store may be the only copy of the passwords.
fn check_destination(out: Path, options: Options) {
  claim if succeeds { spares_named_files(out, options) }

  // So the claims about the files that were read still hold at the save.
  claim io.read never called

  inputs: List<(Role, cli.File?)> = [
    (:peers, options.peers),
    (:scheme, options.scheme),
    (:customers, options.customers),
    (:classes, options.classes),
  ]
  for index, (role, named) in inputs {
    invariant every i in 0..index {
      if inputs[i].1 is some(file) { io.is_same_file(out, file.path()) returned false }
    }

    if named is some(file) and io.is_same_file(out, file.path()) {
      fail Failure.would_overwrite(role)
    }
  }

  if options.store is some(place) and is_store(out, path_of(place)) {
    fail Failure.would_overwrite_store
  }
}

// Unlike an input, the store hasn't been read, so it needn't be anything that can be looked up.
fn is_store(out: Path, store: Path) -> Bool {
  // A save can only replace a regular file. This has to come first: if --out is a folder that has a
  // linked store in it, the runtime would deny the store's lookup, and print its path.
  found = io.stat(out) else return false
  if found.kind is not :file { return false }

  _ = io.stat(store) catch _ { return false }
  io.is_same_file(out, store)
}

fn print_help(request: cli.Error) -> u8 {
  io.write_stdout(help_text(request)) catch e { return report(:unwritten(e.reason)) }
  0
}

fn help_text(request: cli.Error) -> Text {
  request.help.map(line => "{line.unquoted()}\n").join("")
}

fn report(failure: Failure) -> u8 {
  claim before io.report(_, message) { message == wording_of(failure) }
  claim any io.report(_, message) returned _ { message == wording_of(failure) }

  match failure {
    :refused(role, refusal, word) => stop(1, refusal_message(role, refusal, word))
    :no_peers => stop(1, "the peers file lists no peers")
    :no_customers => stop(1, "the customers file lists no customers")
    :no_previous => stop(1, "the previous output is empty")
    :no_store => stop(2, "--store is needed, since the peers don't come from a named file")
    :unreadable(role, reason) => stop(2, "can't read {role.title}: {reason}")
    :would_overwrite(role) => stop(2, "--out would overwrite {role.title}")
    :would_overwrite_store => stop(2, "--out would overwrite the store")
    :unwritten(reason) => stop(3, "can't write the output: {reason}")
  }
}

fn refusal_message(role: Role, refusal: Refusal, word: quote.Word?) -> LogLine {
  claim "communities: " + result == wording_of(:refused(role, refusal, word))

  mistake: LogLine = "line {refusal.line} of {role.title}: {refusal.problem.message}"
  number = refusal.word_number else return mistake
  shown = word else return "{mistake} (word {number})"

  // The word can't be passed alone, since unquoted_line escapes a `{"` at the start of its text.
  "{mistake} (word {number}{system.unquoted_line(": {shown}")})"
}

fn stop(exit_code: u8, message: LogLine) -> u8 { io.report(exit_code, error_line(message)) }

fn error_line(message: LogLine) -> LogLine { "communities: {message}" }

fn main() -> u8 {
  // The options are read, and success means that the output was delivered.
  claim cli.read<Options> called
  claim if result == 0 { io.write_stdout returned _ or io.save returned _ }

  // Whatever was being printed, a failed write exits with 3.
  claim after io.write_stdout(_) failed _ { result == 3 }

  claim io.write_stdout.calls.size + io.save.calls.size <= 1

  // Every failure is reported, and a refusal exits with 1.
  claim after run(_) failed failure {
    (result == 1) == (failure is :refused(_, _, _) | :no_peers | :no_customers | :no_previous)
  }

  claim after run(_) failed failure {
    any io.report(_, message) returned _ { message == wording_of(failure) }
  }

  options = cli.read<Options>("communities", reject_repeats: true, prints_help: false) catch e {
    if e.reason is :help { return print_help(e) }

    // The library's message would repeat an unknown option, which could be a pasted password.
    if e.reason is :unknown_option { return stop(2, "there's an unknown option (see --help)") }
    return cli.report(e)
  }

  run(options) catch failure { return report(failure) }
  0
}
