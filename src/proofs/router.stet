// The proof that a router which reads the text does what the rules say.
part of syntax

pub proof fn text_keeps_promises(
  text: [u8],
  compiled: Policy,
  store: Store,
  published: Scheme,
  roster: Roster,
  customers: Customers,
) {
  spec blocks = compiled.blocks
  spec stanzas = compiled.stanzas

  require policy.lists_members(blocks, customers)
  require spells(text, compiled, store), stanzas.size == roster.peers.size
  require every i in 0..stanzas.size { identical(stanzas[i].peer, roster.peers[i]) }
  require every stanza in stanzas {
    policy.is_faithful(stanza.rules, stanza.peer, published, customers)
  }

  claim has_stanza_for_each(text, roster)
  claim routes_strictly(text, published, roster, customers)

  one_row_for_each_peer(blocks, stanzas, store)
  prove every i in 0..stanzas.size {
    every customer: Text {
      every route: List<Tag> {
        is_strictest(
          routed(text, stanzas[i].peer.name, customer, route),
          published,
          customers,
          stanzas[i].peer,
          customer,
          route,
        )
      }
    }
  } by {
    router_follows_rules(text, compiled, store, i, customers, customer, route)
    verdict_is_strictest(stanzas[i], published, customers, customer, route)
  }
}

// The words that should decide about a route under these rules.
spec fn verdict(rules: [Rule], customers: Customers, customer: Str, route: [Tag]) -> Row {
  if policy.outcome(rules, customers, customer, route) is some(action) {
    words_for(action)
  } else {
    ["announce"]
  }
}

proof fn verdict_is_strictest(
  stanza: Stanza,
  published: Scheme,
  customers: Customers,
  customer: Str,
  route: [Tag],
) {
  require policy.is_faithful(stanza.rules, stanza.peer, published, customers)
  claim is_strictest(
    verdict(stanza.rules, customers, customer, route),
    published,
    customers,
    stanza.peer,
    customer,
    route,
  )

  policy.strictest_wins(stanza, published, customers, customer, route)
}

proof fn one_row_for_each_peer(blocks: [Block], stanzas: [Stanza], store: Store) {
  claim policy_rows(blocks, stanzas, store).filter(row => is_peer_row(row))
    == stanzas.map(stanza => peer_row(stanza.peer.name))

  if stanzas.last() is some(last) {
    one_row_for_each_peer(blocks, stanzas[..stanzas.size - 1], store)
    one_peer_row(last, store)
  } else {
    blocks_have_no_peer_row(blocks)
  }
}

proof fn blocks_have_no_peer_row(blocks: [Block]) {
  claim every row in class_rows(blocks) { not is_peer_row(row) }
  claim class_rows(blocks).filter(row => is_peer_row(row)).size == 0

  if blocks.size > 0 { blocks_have_no_peer_row(blocks[..blocks.size - 1]) }
}

proof fn one_peer_row(stanza: Stanza, store: Store) {
  spec rows = stanza_rows(stanza, store)
  claim rows.size > 0 and rows[0] == peer_row(stanza.peer.name)
  claim every row in rows[1..] { not is_peer_row(row) }
  claim rows.filter(row => is_peer_row(row)) == [peer_row(stanza.peer.name)]
}

proof fn router_follows_rules(
  text: [u8],
  compiled: Policy,
  store: Store,
  index: Int,
  customers: Customers,
  customer: Str,
  route: [Tag],
) {
  spec blocks = compiled.blocks
  spec stanzas = compiled.stanzas

  require policy.lists_members(blocks, customers)
  require spells(text, compiled, store), 0 <= index < stanzas.size
  require every earlier in 0..index { stanzas[earlier].peer.name != stanzas[index].peer.name }

  claim routed(text, stanzas[index].peer.name, customer, route)
    == verdict(stanzas[index].rules, customers, customer, route)

  stanza = stanzas[index]
  rows = rows_of(text)
  above = policy_rows(blocks, stanzas[..index], store) + gap(index)
  through = policy_rows(blocks, stanzas[..index + 1], store)
  earlier_rows_come_first(blocks, stanzas, store, index + 1)
  below = rows[through.size..]
  prove rows == above + stanza_rows(stanza, store) + below
  no_other_peer_row(blocks, stanzas[..index], store, stanza.peer.name)
  prove every rule in stanza.rules { is_understood(rule, rows, customers, customer) } by {
    members_are_read(blocks, stanzas, store, rule.name, customer)
  }

  stanza_decides(stanza, store, below, rows, customers, customer, route)
}

// The router takes the rule to be for this customer just when it's meant to be.
spec fn is_understood(rule: Rule, loaded: [Row], customers: Customers, customer: Str) -> Bool {
  stands_for(holder_word(rule), customer, loaded) == policy.is_for(rule, customers, customer)
}

proof fn members_are_read(
  blocks: [Block],
  stanzas: [Stanza],
  store: Store,
  class: Str,
  customer: Str,
) {
  claim has_member_line(policy_rows(blocks, stanzas, store), class, customer)
    == policy.is_listed(blocks, class, customer)
  claim has_member_line(policy_rows(blocks, stanzas, store) + [[]], class, customer)
    == policy.is_listed(blocks, class, customer)

  if stanzas.last() is some(last) {
    earlier = stanzas[..stanzas.size - 1]
    members_are_read(blocks, earlier, store, class, customer)
    no_more_members(
      policy_rows(blocks, earlier, store),
      gap(earlier.size) + stanza_rows(last, store),
      class,
      customer,
    )
  } else {
    blocks_are_read(blocks, class, customer)
  }
}

proof fn no_more_members(rows: [Row], more: [Row], class: [u8], customer: [u8]) {
  require every row in more { row is not ["member", _] }
  claim has_member_line(rows + more, class, customer) == has_member_line(rows, class, customer)

  if more.size > 0 {
    no_more_members(rows, more[..more.size - 1], class, customer)
  }
}

proof fn blocks_are_read(blocks: [Block], class: Str, customer: Str) {
  claim has_member_line(class_rows(blocks), class, customer)
    == policy.is_listed(blocks, class, customer)

  if blocks.last() is some(last) {
    earlier = blocks[..blocks.size - 1]
    blocks_are_read(earlier, class, customer)
    block_is_read(class_rows(earlier), last.class, last.members, class, customer)
  }
}

proof fn block_is_read(above: [Row], name: [u8], members: [Name], class: [u8], customer: [u8]) {
  spec rows = above + [class_row(name)] + member_rows(members)
  claim open_class(rows) == name
  claim has_member_line(rows, class, customer)
    == (has_member_line(above, class, customer)
      or (name == class and any member in members { member == customer }))

  if members.size > 0 {
    earlier = members[..members.size - 1]
    block_is_read(above, name, earlier, class, customer)
  }
}

proof fn earlier_rows_come_first(blocks: [Block], stanzas: [Stanza], store: Store, count: Int) {
  require 0 <= count <= stanzas.size
  claim policy_rows(blocks, stanzas[..count], store)
    .is_prefix_of(policy_rows(blocks, stanzas, store))

  if count < stanzas.size {
    earlier_rows_come_first(blocks, stanzas[..stanzas.size - 1], store, count)
  }
}

proof fn no_other_peer_row(blocks: [Block], stanzas: [Stanza], store: Store, name: [u8]) {
  require every stanza in stanzas { stanza.peer.name != name }
  claim every row in policy_rows(blocks, stanzas, store) { row != peer_row(name) }

  if stanzas.last() is some(last) {
    no_other_peer_row(blocks, stanzas[..stanzas.size - 1], store, name)
  }
}

proof fn stanza_decides(
  stanza: Stanza,
  store: Store,
  below: [Row],
  loaded: [Row],
  customers: Customers,
  customer: Str,
  route: [Tag],
) {
  require every rule in stanza.rules { is_understood(rule, loaded, customers, customer) }
  claim decision(stanza_rows(stanza, store) + below, loaded, customer, route)
    == verdict(stanza.rules, customers, customer, route)

  opening = [peer_row(stanza.peer.name)]
    + setting_rows(stanza.peer, store)
    + [["export", "first-match", "\{"]]
  closing: List<Row> = [["otherwise", "announce"], ["}"], ["}"]]
  rest = stanza.rules.map(rule => rule_row(rule)) + (closing + below)
  opening_is_passed_over(opening, rest, loaded, customer, route)
  rules_decide(stanza.rules, closing + below, loaded, customers, customer, route)
}

spec fn is_passed_over(row: Row) -> Bool { row is not ["from" | "otherwise" | "}", ..] }

proof fn opening_is_passed_over(
  opening: [Row],
  rest: [Row],
  loaded: [Row],
  customer: [u8],
  route: [Tag],
) {
  require every row in opening { is_passed_over(row) }
  claim decision(opening + rest, loaded, customer, route) == decision(rest, loaded, customer, route)

  if opening.size > 0 {
    opening_is_passed_over(opening[1..], rest, loaded, customer, route)
  }
}

proof fn rules_decide(
  rules: [Rule],
  rest: [Row],
  loaded: [Row],
  customers: Customers,
  customer: Str,
  route: [Tag],
) {
  require every rule in rules { is_understood(rule, loaded, customers, customer) }
  require rest.size > 0 and rest[0] == ["otherwise", "announce"]
  claim decision(rules.map(rule => rule_row(rule)) + rest, loaded, customer, route)
    == verdict(rules, customers, customer, route)

  if rules.first() is some(first) {
    rules_decide(rules[1..], rest, loaded, customers, customer, route)
    prove every tag in route { (tag_word(tag) == tag_word(first.tag)) == (tag == first.tag) } by {
      tags_differ_in_print(tag, first.tag)
    }

    rows = rules.map(rule => rule_row(rule)) + rest
    prove rows[1..] == rules[1..].map(rule => rule_row(rule)) + rest
  }
}

proof fn tags_differ_in_print(a: Tag, b: Tag) { claim (tag_word(a) == tag_word(b)) == (a == b) }
