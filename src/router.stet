// How a router reads the printed policy, and what it's promised. None of this is run.
part of syntax

// The words of one line.
pub type Row = List<List<u8>>

spec fn rows_of(text: [u8]) -> List<Row> { text.parts('\n').map(line => line.word_list()) }

// The text opens one stanza for each peer, in order, and no other.
pub spec fn has_stanza_for_each(text: [u8], roster: Roster) -> Bool {
  opaque
  rows_of(text).filter(row => is_peer_row(row)) == roster.peers.map(peer => peer_row(peer.name))
}

// A router that has loaded the text gives every route the strictest action that its tags ask for.
pub spec fn routes_strictly(
  text: [u8],
  published: Scheme,
  roster: Roster,
  customers: Customers,
) -> Bool {
  opaque
  every peer in roster.peers {
    every customer: Text {
      every route: List<Tag> {
        is_strictest(
          routed(text, peer.name, customer, route),
          published,
          customers,
          peer,
          customer,
          route,
        )
      }
    }
  }
}

// These words are the strictest action that the route's tags ask for, or `announce` if there's
// none.
spec fn is_strictest(
  done: Row?,
  published: Scheme,
  customers: Customers,
  peer: Peer,
  customer: Str,
  route: [Tag],
) -> Bool {
  opaque
  if every tag in route {
    policy.request(published, customers, peer, customer, tag) is none
  } {
    return done is some(["announce"])
  }

  any tag in route {
    policy.request(published, customers, peer, customer, tag) is some(action)
      and done == words_for(action)
      and every other in route {
        if policy.request(published, customers, peer, customer, other) is some(asked) {
          policy.is_at_least_as_strict(action, asked)
        }
      }
  }
}

// A router finds the peer's stanza, and reads down to the first line that decides about the route.
spec fn routed(text: [u8], peer_name: [u8], customer: [u8], route: [Tag]) -> Row? {
  rows = rows_of(text)
  start = try rows.find_where(row => row == peer_row(peer_name))
  decision(rows[start..], rows, customer, route)
}

spec fn decision(rows: [Row], loaded: [Row], customer: [u8], route: [Tag]) -> Row? {
  row = try rows.first()
  match row {
    ["from", holder, "tag", word, ..]
      if stands_for(holder, customer, loaded) and route.any(tag => tag_word(tag) == word) =>
        row[4..]
    ["otherwise", ..] => row[1..]
    ["}"] => none
    else => decision(rows[1..], loaded, customer, route)
  }
}

// A rule's NAME stands for that customer, and its @NAME for each member of that class's block.
spec fn stands_for(holder: [u8], customer: [u8], loaded: [Row]) -> Bool {
  if holder is ['@', ..] {
    has_member_line(loaded, holder[1..], customer)
  } else {
    holder == customer
  }
}

spec fn has_member_line(rows: [Row], class: [u8], customer: [u8]) -> Bool {
  row = rows.last() else return false
  above = rows[..rows.size - 1]
  (row is ["member", name] and name == customer and open_class(above) == class)
    or has_member_line(above, class, customer)
}

// The class whose block is still open after these lines.
spec fn open_class(rows: [Row]) -> List<u8>? {
  match try rows.last() {
    ["class", name, "\{"] => name
    ["member", _] => open_class(rows[..rows.size - 1])
    else => none
  }
}

spec fn is_peer_row(row: Row) -> Bool { row is ["peer", ..] }

// The text has these blocks and stanzas, word for word and line for line, and nothing else.
pub spec fn spells(text: [u8], compiled: Policy, store: Store) -> Bool {
  opaque
  rows_of(text) == policy_rows(compiled.blocks, compiled.stanzas, store) + [[]]
}

// The blocks come first, and a blank line comes between two stanzas.
spec fn policy_rows(blocks: [Block], stanzas: [Stanza], store: Store) -> List<Row> {
  last = stanzas.last() else return class_rows(blocks)
  policy_rows(blocks, stanzas[..stanzas.size - 1], store)
    + gap(stanzas.size - 1)
    + stanza_rows(last, store)
}

spec fn class_rows(blocks: [Block]) -> List<Row> {
  last = blocks.last() else return []
  class_rows(blocks[..blocks.size - 1]) + block_rows(last)
}

spec fn block_rows(block: Block) -> List<Row> {
  opaque
  [class_row(block.class)] + member_rows(block.members) + [["}"], []]
}

spec fn class_row(name: [u8]) -> Row { ["class", name, "\{"] }

spec fn member_rows(members: [Name]) -> List<Row> { members.map(member => member_row(member)) }

spec fn member_row(name: [u8]) -> Row { ["member", name] }

spec fn gap(index: Int) -> List<Row> {
  if index > 0 { [[]] } else { [] }
}

spec fn stanza_rows(stanza: Stanza, store: Store) -> List<Row> {
  opaque
  [peer_row(stanza.peer.name)]
    + setting_rows(stanza.peer, store)
    + [["export", "first-match", "\{"]]
    + stanza.rules.map(rule => rule_row(rule))
    + [["otherwise", "announce"], ["}"], ["}"]]
}

spec fn peer_row(name: [u8]) -> Row { ["peer", name, "\{"] }

spec fn setting_rows(peer: Peer, store: Store) -> List<Row> {
  opaque
  required_rows(peer)
    + number_rows("hold-time", peer.hold_time)
    + number_rows("max-prefixes", peer.max_prefixes)
    + reference_rows(peer, store)
}

spec fn required_rows(peer: Peer) -> List<Row> {
  [
    ["address", addr.text_of(peer.address)],
    ["as", signed_decimal(peer.as_number)],
    ["region", peer.region],
  ]
}

spec fn number_rows(keyword: [u8], setting: Int?) -> List<Row> {
  if setting is some(number) { [[keyword, signed_decimal(number)]] } else { [] }
}

spec fn reference_rows(peer: Peer, store: Store) -> List<Row> {
  if peer.password is none { [] } else { [["auth-ref", store.prefix.bytes + peer.name.bytes]] }
}

spec fn rule_row(rule: Rule) -> Row {
  ["from", holder_word(rule), "tag", tag_word(rule.tag)] + words_for(rule.meaning.action)
}

spec fn holder_word(rule: Rule) -> List<u8> {
  match rule.holder {
    :class => "@" + rule.name.bytes
    :customer => rule.name.bytes
  }
}

spec fn tag_word(tag: Tag) -> List<u8> { signed_decimal(tag.high) + ":" + signed_decimal(tag.low) }

spec fn words_for(action: Action) -> Row {
  match action {
    :discard => ["discard"]
    :no_announce => ["no-announce"]
    :prepend(times) => ["prepend", signed_decimal(times)]
  }
}
