// The terms of the claims about the whole command. None of this is run.
part of main

spec fn is_free_of_passwords(output: [u8], roster: Roster) -> Bool {
  every peer in roster.peers {
    if peer.password is some(secret) { not secret.leaks_in_output(output) }
  }
}

spec fn looks_for_all_passwords(scanner: Scanner, roster: Roster) -> Bool {
  every peer in roster.peers {
    if peer.password is some(secret) {
      any listed in scanner.passwords { identical(listed, secret) }
    }
  }
}

spec fn hides_peers_file(output: [u8]) -> Bool {
  any cli.read<Options>(_, _, _, _, _) returned options {
    any io.read(path, _) returned file {
      path == options.peers.path() and hides_password_lines(output, input.lines(file))
    }
  }
}

spec fn was_read(file: cli.File, contents: [u8]) -> Bool {
  any io.read(path, _) returned bytes { path == file.path() and bytes == contents }
}

spec fn hides_password_lines(output: [u8], lines: [input.Line]) -> Bool {
  opaque
  every line in lines {
    if line.keyword() == "password" { not password.output_leaks(output, peers.value_of(line)) }
  }
}

proof fn no_password_is_overlooked(output: [u8], roster: Roster, lines: [input.Line]) {
  require peers.is_read_from(roster.peers, lines), is_free_of_passwords(output, roster)
  claim hides_password_lines(output, lines)
}

// The text is the policy for the files that the command line names. The claims on `parse_files` and
// `policy_text` say what those two make of them, in the terms below.
spec fn is_the_policy(text: [u8]) -> Bool {
  any cli.read<Options>(_, _, _, _, _) returned options {
    any parse_files(files) returned inputs {
      any policy_text(given, store) returned written {
        are_the_named_files(files, options)
          and identical(given, inputs)
          and (any syntax.Store.new(_) returned made { made == store })
          and text == written
      }
    }
  }
}

// These are the files that the options name. Without --classes, there are no classes.
spec fn are_the_named_files(files: Files, options: Options) -> Bool {
  was_read(options.scheme, files.scheme)
    and was_read(options.peers, files.peers)
    and was_read(options.customers, files.customers)
    and if options.classes is some(file) {
      was_read(file, files.classes)
    } else {
      files.classes.size == 0
    }
}

// Each input is what its file's reader gave, and the customers' classes are the classes file's.
spec fn are_parsed_from(inputs: Inputs, files: Files) -> Bool {
  (any scheme.parse(file) returned published {
    file == files.scheme and identical(published, inputs.published)
  })
    and (any peers.parse(file, _) returned roster {
      file == files.peers and identical(roster, inputs.roster)
    })
    and any customers.parse(file, _, defined) returned listed {
      file == files.customers
        and identical(listed, inputs.customers)
        and any classes.parse(contents, given) returned parsed {
          contents == files.classes
            and identical(given, inputs.published)
            and identical(parsed, defined)
        }
    }
}

// The text spells what these inputs compile to, and keeps the promises that a router relies on.
spec fn is_policy_for(text: [u8], inputs: Inputs, store: syntax.Store) -> Bool {
  syntax.has_stanza_for_each(text, inputs.roster)
    and syntax.routes_strictly(text, inputs.published, inputs.roster, inputs.customers)
    and any policy.compile(published, roster, listed) returned compiled {
      identical(published, inputs.published)
        and identical(roster, inputs.roster)
        and identical(listed, inputs.customers)
        and syntax.spells(text, compiled, store)
    }
}

// A password can be looked up at this place later. It's the one that --store names, or else the
// peers file, which then has to be a file on a disk.
spec fn is_lasting_store(place: Str) -> Bool {
  any cli.read<Options>(_, _, _, _, _) returned options {
    if options.store is some(named) {
      place == named.text()
    } else {
      place == options.peers.text() and (is_on_disk(options.peers) or no_password_was_read())
    }
  }
}

spec fn no_password_was_read() -> Bool {
  peers.parse returned _ and every peers.parse(_, _) returned roster {
    every peer in roster.peers { peer.password is none }
  }
}

spec fn is_on_disk(file: cli.File) -> Bool {
  any io.stat(path) returned some(stat) { path == file.path() and stat.kind is :file }
}

// What's printed is the policy if there's no --out, or with --diff, the changes from that file to
// the policy.
spec fn is_what_was_asked_for(output: [u8]) -> Bool {
  any cli.read<Options>(_, _, _, _, _) returned options {
    if options.diff is some(file) {
      any changes.unified_diff(previous, current, _, _) returned changed {
        output == changed and was_read(file, previous) and is_the_policy(current)
      }
    } else {
      options.out is none and is_the_policy(output)
    }
  }
}

// The help was asked for, and no file has been read, so it can't hold anything from one.
spec fn is_the_help(output: [u8]) -> Bool {
  io.read never called and any cli.read<Options>(_, _, _, _, _) failed request {
    request.reason is :help and output == help_text(request)
  }
}

spec fn is_safe_destination(path: Path) -> Bool {
  any cli.read<Options>(_, _, _, _, _) returned options {
    options.out is some(out) and path == out.path() and spares_named_files(path, options)
  }
}

spec fn spares_named_files(out: Path, options: Options) -> Bool {
  io.is_same_file(out, options.scheme.path()) returned false
    and io.is_same_file(out, options.peers.path()) returned false
    and io.is_same_file(out, options.customers.path()) returned false
    and if options.classes is some(file) { io.is_same_file(out, file.path()) returned false }
    and if options.store is some(place) { spares_store(out, path_of(place)) }
}

// The system has said that the store is another file, or couldn't look it up, or has said that
// there's no file to replace.
spec fn spares_store(out: Path, store: Path) -> Bool {
  io.is_same_file(out, store) returned false
    or io.stat(store) failed _
    or io.stat(out) returned none
    or any io.stat(path) returned some(stat) { path == out and stat.kind is not :file }
}

// The message is about an unknown option, or puts the failure of the run or of a write in fixed
// words.
spec fn is_plain_error(message: [u8]) -> Bool {
  message == "communities: there's an unknown option (see --help)"
    or any run(_) failed failure { message == wording_of(failure) }
    or any io.write_stdout(_) failed error { message == wording_of(:unwritten(error.reason)) }
}

spec fn wording_of(failure: Failure) -> List<u8> {
  opaque
  words = match failure {
    :refused(role, refusal, word) =>
      "line {refusal.line} of {role.title}: {refusal.problem.message}"
        + ending_of(refusal.word_number, word)
    :no_peers => "the peers file lists no peers"
    :no_customers => "the customers file lists no customers"
    :no_previous => "the previous output is empty"
    :no_store => "--store is needed, since the peers don't come from a named file"
    :unreadable(role, reason) => "can't read {role.title}: {reason}"
    :would_overwrite(role) => "--out would overwrite {role.title}"
    :would_overwrite_store => "--out would overwrite the store"
    :unwritten(reason) => "can't write the output: {reason}"
  }

  "communities: " + words
}

spec fn ending_of(word_number: Int?, word: quote.Word?) -> List<u8> {
  number = word_number else return []
  shown = word else return " (word {number})"
  " (word {number}" + system.unquoted_line(": {shown}") + ")"
}

spec fn is_shaped_like_tag_or_class(word: [u8]) -> Bool {
  word is ['@', ..] or (word.has(':') and every byte in word { byte is not 'a'..='z' | 'A'..='Z' })
}

// The word is safe to quote, going by the files that the options name for this role and the peers.
spec fn is_safe_quote_of_input(
  options: Options,
  role: Role,
  refusal: Refusal,
  word: quote.Word,
) -> Bool {
  any io.read(path, _) returned file {
    any io.read(peers_path, _) returned peers_file {
      is_path_for(role, options, path)
        and is_path_for(:peers, options, peers_path)
        and is_safe_quote_of_file(role, refusal, word, file, peers_file)
    }
  }
}

spec fn is_path_for(role: Role, options: Options, path: Path) -> Bool {
  match role {
    :scheme => path == options.scheme.path()
    :peers => path == options.peers.path()
    :classes => options.classes is some(file) and path == file.path()
    :customers => path == options.customers.path()
    :previous => options.diff is some(file) and path == file.path()
  }
}

// The refusal points to this word of the file, and its error leaks no `password` line's value,
// whatever else the peers file has.
spec fn is_safe_quote_of_file(
  role: Role,
  refusal: Refusal,
  word: quote.Word,
  file: [u8],
  peers_file: [u8],
) -> Bool {
  opaque
  quoting = wording_of(:refused(role, refusal, word))
  plain = wording_of(:refused(role, refusal, none))
  any text: List<u8> {
    quote.is_from(file, refusal, text, word) and every line in input.lines(peers_file) {
      if peers.gives_password(line) {
        password.quote_hides(peers.value_of(line), text, word, quoting, plain)
      }
    }
  }
}

// The refusal is the one that this file's reader gave, or has the line of a password that was
// found.
spec fn was_given(role: Role, refusal: Refusal) -> Bool {
  match role {
    :scheme => (any scheme.parse(_) failed given { given == refusal })
    :peers => (any peers.parse(_, _) failed given { given == refusal })
      or any Scanner.find_in_output(_, _) returned some(line) { line == refusal.line }
    :classes => (any classes.parse(_, _) failed given { given == refusal })
    :customers => (any customers.parse(_, _, _) failed given { given == refusal })
    :previous => (any input.check_last_line(_) failed given { given == refusal })
  }
}

spec fn is_about_line_endings(refusal: Refusal) -> Bool {
  any input.check_line_endings(_) failed given { given == refusal }
}
