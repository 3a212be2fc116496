// Steps in the proof that the printed text spells the stanzas.
part of syntax

// The text is whole lines, which have these words.
spec fn has_rows(text: [u8], rows: [Row]) -> Bool {
  opaque
  (text.size == 0 or text[text.size - 1] == '\n') and rows_of(text) == rows + [[]]
}

spec fn line_of(indent: [u8], row: Row) -> List<u8> { indent + row.join(" ") + "\n" }

spec fn indented(indent: [u8], rows: [Row]) -> List<u8> {
  last = rows.last() else return []
  indented(indent, rows[..rows.size - 1]) + line_of(indent, last)
}

spec fn settings_text(peer: Peer, store: Store) -> List<u8> {
  line_of("  ", ["address", addr.text_of(peer.address)])
    + line_of("  ", ["as", signed_decimal(peer.as_number)])
    + line_of("  ", ["region", peer.region])
    + indented("  ", number_rows("hold-time", peer.hold_time))
    + indented("  ", number_rows("max-prefixes", peer.max_prefixes))
    + indented("  ", reference_rows(peer, store))
}

proof fn settings_are_lines(peer: Peer, store: Store) {
  claim settings_text(peer, store) == indented("  ", setting_rows(peer, store))

  required = required_rows(peer)
  hold = number_rows("hold-time", peer.hold_time)
  limit = number_rows("max-prefixes", peer.max_prefixes)
  reference = reference_rows(peer, store)
  indented_join("  ", required, hold)
  indented_join("  ", required + hold, limit)
  indented_join("  ", required + hold + limit, reference)
  unfold indented("  ", required) 4
}

proof fn indented_join(indent: [u8], rows: [Row], more: [Row]) {
  claim indented(indent, rows + more) == indented(indent, rows) + indented(indent, more)
}

spec fn block_text(block: Block) -> List<u8> {
  line_of("", class_row(block.class))
    + indented("  ", member_rows(block.members))
    + line_of("", ["}"])
    + line_of("", [])
}

proof fn one_more_block(text: [u8], rows: [Row], block: Block) {
  require has_rows(text, rows)
  claim has_rows(text + block_text(block), rows + block_rows(block))

  first_row = class_row(block.class)
  members = member_rows(block.members)

  // The `class` row comes first, and then the members.
  one_more_line(text, rows, "", first_row)
  opened = text + line_of("", first_row)
  more_lines(opened, rows + [first_row], "  ", members)
  filled = opened + indented("  ", members)

  // These close the block, and add the blank line after it.
  one_more_line(filled, rows + [first_row] + members, "", ["}"])
  one_more_line(filled + line_of("", ["}"]), rows + [first_row] + members + [["}"]], "", [])
}

spec fn stanza_text(stanza: Stanza, store: Store) -> List<u8> {
  line_of("", peer_row(stanza.peer.name))
    + settings_text(stanza.peer, store)
    + line_of("  ", ["export", "first-match", "\{"])
    + indented("    ", stanza.rules.map(rule => rule_row(rule)))
    + line_of("    ", ["otherwise", "announce"])
    + line_of("  ", ["}"])
    + line_of("", ["}"])
}

proof fn one_more_stanza(text: [u8], blocks: [Block], stanzas: [Stanza], store: Store) {
  require stanzas.size > 0
  require has_rows(text, policy_rows(blocks, stanzas[..stanzas.size - 1], store))
  claim has_rows(
    text
      + (if stanzas.size > 1 { "\n" } else { "" })
      + stanza_text(stanzas[stanzas.size - 1], store),
    policy_rows(blocks, stanzas, store),
  )

  last = stanzas[stanzas.size - 1]
  rows = policy_rows(blocks, stanzas[..stanzas.size - 1], store)
  stanza_has_rows(last, store)
  if stanzas.size > 1 {
    one_more_line(text, rows, "", [])  // the blank line between two stanzas
    rows_join(text + "\n", rows + [[]], stanza_text(last, store), stanza_rows(last, store))
  } else {
    rows_join(text, rows, stanza_text(last, store), stanza_rows(last, store))
  }
}

proof fn stanza_has_rows(stanza: Stanza, store: Store) {
  claim has_rows(stanza_text(stanza, store), stanza_rows(stanza, store))

  first_row = peer_row(stanza.peer.name)
  settings = setting_rows(stanza.peer, store)
  export: Row = ["export", "first-match", "\{"]
  rules = stanza.rules.map(rule => rule_row(rule))
  settings_are_words(stanza.peer, store)
  settings_are_lines(stanza.peer, store)
  prove every rule in stanza.rules { is_row(rule_row(rule)) } by { rule_is_words(rule) }

  one_line("", first_row)
  text1 = line_of("", first_row)
  more_lines(text1, [first_row], "  ", settings)  // the settings
  text2 = text1 + indented("  ", settings)

  // Each line is added in turn, so the steps follow the stanza from the top.
  one_more_line(text2, [first_row] + settings, "  ", export)
  text3 = text2 + line_of("  ", export)
  more_lines(text3, [first_row] + settings + [export], "    ", rules)
  text4 = text3 + indented("    ", rules)
  rows4 = [first_row] + settings + [export] + rules
  one_more_line(text4, rows4, "    ", ["otherwise", "announce"])  // the last rule
  text5 = text4 + line_of("    ", ["otherwise", "announce"])
  rows5 = rows4 + [["otherwise", "announce"]]

  // These close the rules, and then the stanza.
  one_more_line(text5, rows5, "  ", ["}"])
  one_more_line(text5 + line_of("  ", ["}"]), rows5 + [["}"]], "", ["}"])
}

spec fn is_row(row: Row) -> Bool {
  every word in row { is_word(word) }
}

proof fn settings_are_words(peer: Peer, store: Store) {
  claim every row in setting_rows(peer, store) { is_row(row) }

  address_is_word(peer.address)
}

proof fn rule_is_words(rule: Rule) { claim is_row(rule_row(rule)) }

proof fn address_is_word(address: addr.Addr) { claim is_word(addr.text_of(address)) }

proof fn more_lines(text: [u8], rows: [Row], indent: [u8], more: [Row]) {
  require has_rows(text, rows),
    every byte in indent { byte == ' ' },
    every row in more { is_row(row) }
  claim has_rows(text + indented(indent, more), rows + more)

  if more.last() is some(last) {
    rest = more[..more.size - 1]
    more_lines(text, rows, indent, rest)
    one_more_line(text + indented(indent, rest), rows + rest, indent, last)
  }
}

proof fn one_more_line(text: [u8], rows: [Row], indent: [u8], row: Row) {
  require has_rows(text, rows), every byte in indent { byte == ' ' }, is_row(row)
  claim has_rows(text + line_of(indent, row), rows + [row])

  one_line(indent, row)
  rows_join(text, rows, line_of(indent, row), [row])
}

proof fn rows_join(text: [u8], rows: [Row], more_text: [u8], more: [Row]) {
  require has_rows(text, rows), has_rows(more_text, more)
  claim has_rows(text + more_text, rows + more)

  if text.size > 0 {
    body = text[..text.size - 1]
    parts_join(body, '\n', [])
  }
}

proof fn one_line(indent: [u8], row: Row) {
  require every byte in indent { byte == ' ' }, is_row(row)
  claim has_rows(line_of(indent, row), [row])

  joined_words(row)
  indent_is_skipped(indent, row.join(" "))
  parts_join(indent + row.join(" "), '\n', [])
}

proof fn joined_words(row: Row) {
  require is_row(row)
  claim row.join(" ").word_list() == row and not row.join(" ").has('\n')

  if row.last() is some(last) {
    one_word(last)
    joined_words(row[..row.size - 1])
  }
}
