// The terms of the claims about the whole command. None of this is run.
part of main

spec fn is_free_of_passwords(output: [u8], roster: Roster) -> Bool {
  every peer in roster.peers {
    if peer.password is some(secret) { not secret.is_in(output) }
  }
}

spec fn hides_peers_file(output: [u8]) -> Bool {
  any cli.read<Options>(_, _, _, _, _) returned options {
    any input.lines(file) returned lines {
      was_read(options.peers, file) and hides_password_lines(output, lines)
    }
  }
}

spec fn was_read(file: cli.File, contents: [u8]) -> Bool {
  any io.read(path, _) returned bytes { path == file.path() and bytes == contents }
}

spec fn hides_password_lines(output: [u8], lines: [input.Line]) -> Bool {
  opaque
  every line in lines {
    if line.keyword() == "password" { not password.gives_away(output, peers.value_of(line)) }
  }
}

proof fn no_password_is_overlooked(output: [u8], roster: Roster, lines: [input.Line]) {
  require peers.is_read_from(roster.peers, lines), is_free_of_passwords(output, roster)
  claim hides_password_lines(output, lines)
}

// The text is the policy for the three files that the command line names.
spec fn is_the_policy(text: [u8]) -> Bool {
  any cli.read<Options>(_, _, _, _, _) returned options {
    any scheme.parse(scheme_file) returned published {
      any peers.parse(peers_file, _) returned roster {
        any customers.parse(customers_file, _) returned allowed {
          was_read(options.scheme, scheme_file)
            and was_read(options.peers, peers_file)
            and was_read(options.customers, customers_file)
            and syntax.has_stanza_for_each(text, roster)
            and syntax.routes_strictly(text, published, roster, allowed)
            and any policy.compile(_, _, _) returned stanzas {
              any syntax.Store.new(_) returned store { syntax.spells(text, stanzas, store) }
            }
        }
      }
    }
  }
}

// What's printed is the policy if there's no --out, or with --diff, the changes from that file to
// the policy.
spec fn is_what_was_asked_for(output: [u8]) -> Bool {
  any cli.read<Options>(_, _, _, _, _) returned options {
    if options.diff is some(file) {
      any changes.describe(previous, current, _, _, _) returned changed {
        output == changed and was_read(file, previous) and is_the_policy(current)
      }
    } else {
      options.out is none and is_the_policy(output)
    }
  }
}

spec fn is_safe_destination(path: Path) -> Bool {
  any cli.read<Options>(_, _, _, _, _) returned options {
    options.out is some(out)
      and path == out.path()
      and io.is_same_file(path, options.scheme.path()) returned false
      and io.is_same_file(path, options.peers.path()) returned false
      and io.is_same_file(path, options.customers.path()) returned false
  }
}

spec fn is_fixed_error(message: [u8]) -> Bool {
  is_error(message, "there's an unknown option (see --help)")
    or is_error(message, "the peers file lists no peers")
    or (any role: Role { is_error(message, "--out would overwrite {role.title}") })
    or any reason: system.FsError {
      is_error(message, "can't write the output: {reason}")
        or any role: Role { is_error(message, "can't read {role.title}: {reason}") }
    }
}

spec fn names_refused_line(message: [u8]) -> Bool {
  (any scheme.parse(_) failed refusal { is_refusal(message, :scheme, refusal) })
    or (any peers.parse(_, _) failed refusal { is_refusal(message, :peers, refusal) })
    or (any customers.parse(_, _) failed refusal { is_refusal(message, :customers, refusal) })
    or any Scanner.find(_, _) returned some(line) {
      is_refusal(message, :peers, Refusal { line, problem: :exposed_password })
    }
}

spec fn is_refusal(message: [u8], role: Role, refusal: Refusal) -> Bool {
  is_error(message, "line {refusal.line} of {role.title}: {refusal.problem.message}")
}

spec fn is_error(message: [u8], words: [u8]) -> Bool { message == "communities: " + words }

// The refusal has been reported with its line, and the exit code is 1.
spec fn was_reported(exit_code: u8, role: Role, refusal: Refusal) -> Bool {
  exit_code == 1 and any io.report(_, message) returned _ { is_refusal(message, role, refusal) }
}
