// The proof that every line of a policy passes for the program's own.
part of syntax

pub proof fn policy_passes(text: [u8], compiled: Policy, store: Store) {
  require spells(text, compiled, store)

  spec lines = text.line_list()
  claim every i in 0..lines.size { passes(lines[i].word_list(), rows_in(lines[..i]), store) }

  lines_have_the_rows(text)
  stanzas_pass(compiled.blocks, compiled.stanzas, store)
}

spec fn all_pass(rows: [Row], store: Store) -> Bool {
  every i in 0..rows.size { passes(rows[i], rows[..i], store) }
}

proof fn lines_have_the_rows(text: [u8]) {
  claim rows_in(text.line_list()).is_prefix_of(rows_of(text))
  decreases text.size

  end = text.find_or_end('\n')
  if end < text.size {
    lines_have_the_rows(text[end + 1..])
    if end > 0 and text[end - 1] == '\r' { words_join(text[..end - 1], '\r', []) }
  }
}

proof fn stanzas_pass(blocks: [Block], stanzas: [Stanza], store: Store) {
  claim all_pass(policy_rows(blocks, stanzas, store), store)

  if stanzas.last() is some(last) {
    earlier = stanzas[..stanzas.size - 1]
    stanzas_pass(blocks, earlier, store)
    stanza_passes(policy_rows(blocks, earlier, store) + gap(earlier.size), last, store)
  }
}

proof fn stanza_passes(above: [Row], stanza: Stanza, store: Store) {
  require all_pass(above, store)
  claim all_pass(above + stanza_rows(stanza, store), store)

  rows = stanza_rows(stanza, store)
  one_peer_row(stanza, store)
  rows_have_forms(stanza, store)

  // A stanza has no other `peer` row, so its own is the nearest one to each of its lines.
  prove every i in 1..rows.size { nearest_peer(above + rows[..i]) == stanza.peer.name.bytes }
}

proof fn rows_have_forms(stanza: Stanza, store: Store) {
  claim every row in stanza_rows(stanza, store) { belongs(row, store, stanza.peer.name) }

  settings_have_forms(stanza.peer, store)
  prove every rule in stanza.rules { has_output_form(rule_row(rule)) } by { rule_has_form(rule) }
}

spec fn belongs(row: Row, store: Store, peer_name: [u8]) -> Bool {
  has_output_form(row) and if row is ["auth-ref", value] { is_reference(value, store, peer_name) }
}

proof fn settings_have_forms(peer: Peer, store: Store) {
  claim every row in setting_rows(peer, store) { belongs(row, store, peer.name) }

  addr.text_round_trip(peer.address)
}

proof fn rule_has_form(rule: Rule) { claim has_output_form(rule_row(rule)) }
