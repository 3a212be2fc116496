// The proof that a router which reads the text does what the rules say.
part of syntax

pub proof fn text_keeps_promises(
  text: [u8],
  compiled: Policy,
  store: Store,
  published: Scheme,
  roster: Roster,
  customers: Customers,
) {
  spec blocks = compiled.blocks
  spec stanzas = compiled.stanzas

  require policy.lists_members(blocks, customers)
  require spells(text, compiled, store), stanzas.size == roster.peers.size
  require every i in 0..stanzas.size { identical(stanzas[i].peer, roster.peers[i]) }
  require every stanza in stanzas {
    policy.is_faithful(stanza.rules, stanza.peer, published, customers)
  }

  claim has_stanza_for_each(text, roster)
  claim routes_strictly(text, published, roster, customers)

  headings_are_peers(blocks, stanzas, store)
  prove every i in 0..stanzas.size {
    every customer: Text {
      every route: List<Tag> {
        is_strictest(
          routed(text, stanzas[i].peer.name, customer, route),
          published,
          customers,
          stanzas[i].peer,
          customer,
          route,
        )
      }
    }
  } by {
    router_follows_rules(text, compiled, store, i, customers, customer, route)
    verdict_is_strictest(stanzas[i], published, customers, customer, route)
  }
}

// The words that should decide about a route under these rules.
spec fn verdict(rules: [Rule], customers: Customers, customer: Str, route: [Tag]) -> Row {
  if policy.outcome(rules, customers, customer, route) is some(action) {
    words_for(action)
  } else {
    ["announce"]
  }
}

proof fn verdict_is_strictest(
  stanza: Stanza,
  published: Scheme,
  customers: Customers,
  customer: Str,
  route: [Tag],
) {
  require policy.is_faithful(stanza.rules, stanza.peer, published, customers)
  claim is_strictest(
    verdict(stanza.rules, customers, customer, route),
    published,
    customers,
    stanza.peer,
    customer,
    route,
  )

  policy.strictest_wins(stanza, published, customers, customer, route)
}

proof fn headings_are_peers(blocks: [Block], stanzas: [Stanza], store: Store) {
  claim policy_rows(blocks, stanzas, store).filter(row => is_heading(row))
    == stanzas.map(stanza => heading_row(stanza.peer.name))

  if stanzas.last() is some(last) {
    headings_are_peers(blocks, stanzas[..stanzas.size - 1], store)
    one_heading(last, store)
  }
}

proof fn one_heading(stanza: Stanza, store: Store) {
  spec rows = stanza_rows(stanza, store)
  claim rows.size > 0 and rows[0] == heading_row(stanza.peer.name)
  claim every row in rows[1..] { not is_heading(row) }
  claim rows.filter(row => is_heading(row)) == [heading_row(stanza.peer.name)]

  prove rows[1..].filter(row => is_heading(row)).size == 0
}

proof fn router_follows_rules(
  text: [u8],
  compiled: Policy,
  store: Store,
  index: Int,
  customers: Customers,
  customer: Str,
  route: [Tag],
) {
  spec blocks = compiled.blocks
  spec stanzas = compiled.stanzas

  require policy.lists_members(blocks, customers)
  require spells(text, compiled, store), 0 <= index < stanzas.size
  require every earlier in 0..index { stanzas[earlier].peer.name != stanzas[index].peer.name }

  claim routed(text, stanzas[index].peer.name, customer, route)
    == verdict(stanzas[index].rules, customers, customer, route)

  stanza = stanzas[index]
  rows = rows_of(text)
  above = policy_rows(blocks, stanzas[..index], store) + gap(index)
  through = policy_rows(blocks, stanzas[..index + 1], store)
  earlier_rows_come_first(blocks, stanzas, store, index + 1)
  below = rows[through.size..]
  prove rows == above + stanza_rows(stanza, store) + below
  no_other_heading(blocks, stanzas[..index], store, stanza.peer.name)
  stanza_decides(stanza, store, below, rows, customers, customer, route)
}

proof fn earlier_rows_come_first(blocks: [Block], stanzas: [Stanza], store: Store, count: Int) {
  require 0 <= count <= stanzas.size
  claim policy_rows(blocks, stanzas[..count], store)
    .is_prefix_of(policy_rows(blocks, stanzas, store))

  if count < stanzas.size {
    earlier_rows_come_first(blocks, stanzas[..stanzas.size - 1], store, count)
  }
}

proof fn no_other_heading(blocks: [Block], stanzas: [Stanza], store: Store, name: [u8]) {
  require every stanza in stanzas { stanza.peer.name != name }
  claim every row in policy_rows(blocks, stanzas, store) { row != heading_row(name) }

  if stanzas.last() is some(last) {
    no_other_heading(blocks, stanzas[..stanzas.size - 1], store, name)
  }
}

proof fn stanza_decides(
  stanza: Stanza,
  store: Store,
  below: [Row],
  loaded: [Row],
  customers: Customers,
  customer: Str,
  route: [Tag],
) {
  claim decision(stanza_rows(stanza, store) + below, loaded, customer, route)
    == verdict(stanza.rules, customers, customer, route)

  opening = [heading_row(stanza.peer.name)]
    + setting_rows(stanza.peer, store)
    + [["export", "first-match", "\{"]]
  closing: List<Row> = [["otherwise", "announce"], ["}"], ["}"]]
  rest = stanza.rules.map(rule => rule_row(rule)) + (closing + below)
  opening_is_passed_over(opening, rest, loaded, customer, route)
  rules_decide(stanza.rules, closing + below, loaded, customers, customer, route)
}

spec fn is_passed_over(row: Row) -> Bool { row is not ["from" | "otherwise" | "}", ..] }

proof fn opening_is_passed_over(
  opening: [Row],
  rest: [Row],
  loaded: [Row],
  customer: [u8],
  route: [Tag],
) {
  require every row in opening { is_passed_over(row) }
  claim decision(opening + rest, loaded, customer, route) == decision(rest, loaded, customer, route)

  if opening.size > 0 {
    opening_is_passed_over(opening[1..], rest, loaded, customer, route)
  }
}

proof fn rules_decide(
  rules: [Rule],
  rest: [Row],
  loaded: [Row],
  customers: Customers,
  customer: Str,
  route: [Tag],
) {
  require rest.size > 0 and rest[0] == ["otherwise", "announce"]
  claim decision(rules.map(rule => rule_row(rule)) + rest, loaded, customer, route)
    == verdict(rules, customers, customer, route)

  if rules.first() is some(first) {
    rules_decide(rules[1..], rest, loaded, customers, customer, route)
    prove every tag in route { (tag_word(tag) == tag_word(first.tag)) == (tag == first.tag) } by {
      tags_differ_in_print(tag, first.tag)
    }

    rows = rules.map(rule => rule_row(rule)) + rest
    prove rows[1..] == rules[1..].map(rule => rule_row(rule)) + rest
  }
}

proof fn tags_differ_in_print(a: Tag, b: Tag) { claim (tag_word(a) == tag_word(b)) == (a == b) }
