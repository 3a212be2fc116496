// The team's configuration syntax.
import ./policy { Stanza }
import ./scheme { Action }

const kept_in_reference =
  ascii_set_where(byte => byte.is_letter() or byte.is_digit() or "-._~/:@".has(byte))

// `store` is where the passwords are kept, each under its peer's name.
pub fn write(stanzas: [Stanza], store: Str) -> Text {
  escaped_store = store.percent_encode(kept_in_reference)
  var output = ""
  for index, stanza in stanzas {
    if index > 0 { output.add("\n") }
    write_stanza(edit output, stanza, escaped_store)
  }

  output
}

fn write_stanza(edit output: Text, stanza: Stanza, store: Str) {
  peer = stanza.peer
  output.add("peer {peer.name} \{\n")
  output.add("  address {peer.address}\n")
  output.add("  as {peer.as_number}\n")
  output.add("  region {peer.region}\n")
  if peer.hold_time is some(seconds) { output.add("  hold-time {seconds}\n") }
  if peer.max_prefixes is some(limit) { output.add("  max-prefixes {limit}\n") }
  if peer.password is not none { output.add("  auth-ref {store}#{peer.name}\n") }

  output.add("  export first-match \{\n")
  for rule in stanza.rules {
    output.add("    from {rule.customer} tag {rule.tag} {action_words(rule.meaning.action)}\n")
  }

  output.add("    otherwise announce\n  }\n}\n")
}

fn action_words(action: Action) -> Text {
  match action {
    :discard => "discard"
    :no_announce => "no-announce"
    :prepend(times) => "prepend {times}"
  }
}
