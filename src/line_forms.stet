// Which lines of a previous output pass for the program's own. None of this is run.
part of syntax

// A name or a number needn't be one that the inputs have, or that they'd be allowed today.
pub spec fn has_output_form(row: Row) -> Bool {
  match row {
    [] | ["}"] | ["export", "first-match", "\{"] | ["otherwise", "announce"] => true
    ["peer", ..] => opens_stanza(row)
    ["class", name, "\{"] | ["member", name] => passes_for_name(name)
    ["address", address] => addr.parse_spec(address) is not none
    ["region", name] => passes_for_name(name)
    ["as" | "hold-time" | "max-prefixes", number] => passes_for_number(number)
    ["auth-ref", _] => true
    ["from", holder, "tag", word, "discard" | "no-announce"] =>
      passes_for_holder(holder) and passes_for_tag(word)
    ["from", holder, "tag", word, "prepend", times] =>
      passes_for_holder(holder) and passes_for_tag(word) and passes_for_number(times)
    else => false
  }
}

pub spec fn opens_stanza(row: Row) -> Bool { row is ["peer", name, "\{"] and passes_for_name(name) }

spec fn passes_for_name(word: [u8]) -> Bool {
  word.size > 0
    and every byte in word { byte is 'a'..='z' | 'A'..='Z' | '0'..='9' | '-' | '_' | '.' }
}

// A rule is for a customer's NAME or a class's @NAME.
spec fn passes_for_holder(word: [u8]) -> Bool {
  passes_for_name(word) or (word is ['@', ..] and passes_for_name(word[1..]))
}

spec fn passes_for_number(word: [u8]) -> Bool { word.parse_digits(10) is not none }

spec fn passes_for_tag(word: [u8]) -> Bool {
  any colon in 0..word.size { tag.is_tag_joined_at(word, colon) }
}

spec fn is_reference(value: [u8], store: Store, peer_name: [u8]) -> Bool {
  value == store.prefix.bytes + peer_name
}

// The line has one of the forms, and a reference is the one for the nearest peer above it.
pub spec fn passes(row: Row, above: [Row], store: Store) -> Bool {
  has_output_form(row)
    and if row is ["auth-ref", value] {
      nearest_peer(above) is some(name) and is_reference(value, store, name)
    }
}

// The name in the last `peer NAME {` line of these.
pub spec fn nearest_peer(rows: [Row]) -> List<u8>? {
  row = try rows.last()
  if opens_stanza(row) { row[1] } else { nearest_peer(rows[..rows.size - 1]) }
}

pub spec fn rows_in(lines: [List<u8>]) -> List<Row> { lines.map(line => line.word_list()) }
