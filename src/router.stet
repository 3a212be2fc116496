// How a router reads the printed policy, and what it's promised. None of this is run.
part of syntax

// The words of one line.
pub type Row = List<List<u8>>

spec fn rows_of(text: [u8]) -> List<Row> { text.parts('\n').map(line => line.word_list()) }

// The text has these stanzas, word for word and line for line, and nothing else.
pub spec fn spells(text: [u8], stanzas: [Stanza], store: Store) -> Bool {
  opaque
  rows_of(text) == policy_rows(stanzas, store) + [[]]
}

// A blank line comes between two stanzas.
spec fn policy_rows(stanzas: [Stanza], store: Store) -> List<Row> {
  last = stanzas.last() else return []
  policy_rows(stanzas[..stanzas.size - 1], store) + gap(stanzas.size - 1) + stanza_rows(last, store)
}

spec fn gap(index: Int) -> List<Row> {
  if index > 0 { [[]] } else { [] }
}

spec fn stanza_rows(stanza: Stanza, store: Store) -> List<Row> {
  opaque
  [heading_row(stanza.peer.name)]
    + setting_rows(stanza.peer, store)
    + [["export", "first-match", "\{"]]
    + stanza.rules.map(rule => rule_row(rule))
    + [["otherwise", "announce"], ["}"], ["}"]]
}

spec fn heading_row(name: [u8]) -> Row { ["peer", name, "\{"] }

spec fn setting_rows(peer: Peer, store: Store) -> List<Row> {
  opaque
  required_rows(peer)
    + number_rows("hold-time", peer.hold_time)
    + number_rows("max-prefixes", peer.max_prefixes)
    + reference_rows(peer, store)
}

spec fn required_rows(peer: Peer) -> List<Row> {
  [
    ["address", addr.text_of(peer.address)],
    ["as", signed_decimal(peer.as_number)],
    ["region", peer.region],
  ]
}

spec fn number_rows(keyword: [u8], setting: Int?) -> List<Row> {
  if setting is some(number) { [[keyword, signed_decimal(number)]] } else { [] }
}

spec fn reference_rows(peer: Peer, store: Store) -> List<Row> {
  if peer.password is none { [] } else { [["auth-ref", store.prefix.bytes + peer.name.bytes]] }
}

spec fn rule_row(rule: Rule) -> Row {
  ["from", rule.customer, "tag", tag_word(rule.tag)] + words_for(rule.meaning.action)
}

spec fn tag_word(tag: Tag) -> List<u8> { signed_decimal(tag.high) + ":" + signed_decimal(tag.low) }

spec fn words_for(action: Action) -> Row {
  match action {
    :discard => ["discard"]
    :no_announce => ["no-announce"]
    :prepend(times) => ["prepend", signed_decimal(times)]
  }
}
