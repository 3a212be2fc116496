// The team's configuration syntax.
import addr
import system
import ./customers { Customers }
import ./input { Name }
import ./peers { Peer, Roster }
import ./policy { Block, Policy, Rule, Stanza }
import ./scheme { Action, Scheme }
import ./tag { Tag }
import ./word_lists { indent_is_skipped, is_word, one_word, words_join }

part line_forms, router, proofs/line_forms, proofs/router, proofs/syntax

const kept_in_reference =
  ascii_set_where(byte => byte.is_letter() or byte.is_digit() or "-._~/:@".has(byte))

// Where the passwords are kept, each under its peer's name. A reference is `prefix` and that name.
pub type Store { prefix: Text }
  claim every byte in @prefix.bytes { not byte.is_space() }

// `place` is an argument of the command, in which bytes that aren't UTF-8 have been escaped.
pub fn Store.new(place: Str) -> Store {
  Store { prefix: "{system.raw_name_bytes(place).percent_encode(kept_in_reference)}#" }
}

pub fn Store.reference(self, peer_name: Str) -> Text { "{@prefix}{peer_name}" }

pub fn write(compiled: Policy, store: Store) -> Text {
  claim spells(result, compiled, store)

  Policy { blocks, stanzas } = compiled
  var output = ""
  for index, block in blocks {
    proof one_more_block(output, class_rows(blocks[..index]), block)
    write_block(edit output, block)
  }

  for index, stanza in stanzas {
    // What has been written so far reads back as the blocks, and the stanzas that are done.
    invariant has_rows(output, policy_rows(blocks, stanzas[..index], store))

    proof one_more_stanza(output, blocks, stanzas[..index + 1], store)
    if index > 0 { output.add("\n") }
    write_stanza(edit output, stanza, store)
  }

  output
}

fn write_block(edit output: Text, block: Block) {
  claim output == old output + block_text(block)

  output.add("class {block.class} \{\n")
  spec opened = output
  for index, member in block.members {
    invariant output == opened + indented("  ", member_rows(block.members[..index]))

    output.add("  member {member}\n")
  }

  output.add("}\n\n")
}

fn write_stanza(edit output: Text, stanza: Stanza, store: Store) {
  claim output == old output + stanza_text(stanza, store)

  output.add("peer {stanza.peer.name} \{\n")
  write_settings(edit output, stanza.peer, store)
  output.add("  export first-match \{\n")
  write_rules(edit output, stanza.rules)
  output.add("    otherwise announce\n  }\n}\n")
}

fn write_settings(edit output: Text, peer: Peer, store: Store) {
  claim output == old output + settings_text(peer, store)

  output.add("  address {peer.address}\n")
  output.add("  as {peer.as_number}\n")
  output.add("  region {peer.region}\n")
  if peer.hold_time is some(seconds) { output.add("  hold-time {seconds}\n") }
  if peer.max_prefixes is some(limit) { output.add("  max-prefixes {limit}\n") }
  if peer.password is not none { output.add("  auth-ref {store.reference(peer.name)}\n") }
}

fn write_rules(edit output: Text, rules: [Rule]) {
  claim output == old output + indented("    ", rules.map(rule => rule_row(rule)))

  for index, rule in rules {
    invariant output
      == old output + indented("    ", rules[..index].map(earlier => rule_row(earlier)))

    mark = if rule.holder is :class { "@" } else { "" }
    output.add("    from {mark}{rule.name} tag {rule.tag} {action_words(rule.meaning.action)}\n")
  }
}

fn action_words(action: Action) -> Text {
  claim result == words_for(action).join(" ")

  match action {
    :discard => "discard"
    :no_announce => "no-announce"
    :prepend(times) => "prepend {times}"
  }
}

// Returns the name in a `peer NAME {` line, or none for any other line.
pub fn peer_opened_by(words: [[u8]]) -> Name? {
  claim (result is not none) == opens_stanza(words)
  claim if result is some(name) { name == words[1] }

  ["peer", word, "\{"] = words else return none
  input.parse_name(word)
}

// Says whether these words have one of the forms that `write` gives a line under this peer's name.
// Any reference but the peer's own can't be told from a password, so it doesn't count.
pub fn is_output_line(words: [[u8]], store: Store, peer_name: Name?) -> Bool {
  claim result
    == (has_output_form(words) and match words {
      ["auth-ref", value] => peer_name is some(name) and is_reference(value, store, name)
      else => true
    })

  match words {
    [] | ["}"] | ["export", "first-match", "\{"] | ["otherwise", "announce"] => true
    ["peer" | "class", name, "\{"] | ["region" | "member", name] => input.is_name(name)
    ["address", address] => addr.parse(address) is not none
    ["as" | "hold-time" | "max-prefixes", number] => is_number(number)
    ["auth-ref", reference] => peer_name is some(name) and reference == store.reference(name)
    ["from", holder, "tag", text, ..] => input.is_name(holder.strip_prefix("@") else holder)
      and tag.parse(text) is not none
      and is_action(words[4..])
    else => false
  }
}

fn is_action(words: [[u8]]) -> Bool {
  match words {
    ["discard" | "no-announce"] => true
    ["prepend", times] => is_number(times)
    else => false
  }
}

fn is_number(word: [u8]) -> Bool { word.parse_digits(10) is not none }
