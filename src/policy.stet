// Works out each peer's rules. A router takes the first rule that matches a route, so their order
// is what makes the strictest action win.
import ./customers { Customers }
import ./input { Name }
import ./peers { Peer, Roster }
import ./scheme { Action, Meaning, Scheme, Scope }
import ./tag { Tag }

part promises, proofs/policy

// Among equally strict rules, these go in this order.
pub type Holder = class | customer

// A route that carries this tag gets the meaning's action, if it's from the customer of this name,
// or from any member of the class.
pub data Rule { holder: Holder, name: read Name, tag: Tag, meaning: read Meaning }

pub data Stanza { peer: read Peer, rules: List<Rule> }

pub data Block { class: Name, members: List<Name> }

pub data Policy { blocks: List<Block>, stanzas: List<Stanza> }

pub fn compile(published: Scheme, roster: Roster, customers: Customers) -> Policy {
  // Each peer gets exactly one stanza, and there are no others.
  claim result.stanzas.size == roster.peers.size
  claim every i, stanza in result.stanzas { identical(stanza.peer, roster.peers[i]) }
  claim every i, stanza in result.stanzas {
    every j in 0..i { stanza.peer.name != result.stanzas[j].peer.name }
  }

  claim every stanza in result.stanzas {
    is_faithful(stanza.rules, stanza.peer, published, customers)
  }

  // Each class that has a member gets one block, in byte order.
  claim lists_members(result.blocks, customers)
  claim every i, block in result.blocks {
    every j in 0..i { result.blocks[j].class < block.class }
  }

  // No router is asked for more prepends than it can do.
  claim every stanza in result.stanzas {
    every rule in stanza.rules {
      if rule.meaning.action is :prepend(times) { 1 <= times <= 16 }
    }
  }

  members = members_by_class(customers)
  var rules = all_rules(published, customers, members)
  sort_strictest_first(edit rules)
  prove are_the_needed_rules(rules, published, customers)
  prove every peer in roster.peers {
    is_faithful(rules.filter(rule => covers(rule.meaning.scope, peer)), peer, published, customers)
  } by {
    covering_rules_are_faithful(rules, peer, published, customers)
  }

  stanzas = roster.peers.map(peer => Stanza {
    peer,
    rules: rules.filter(rule => covers(rule.meaning.scope, peer)),
  })

  Policy { blocks: blocks_for(members), stanzas }
}

// A class that has no members is left out.
fn members_by_class(customers: Customers) -> Map<Name, List<Name>> {
  claim groups_members(result, customers)

  var members = Map<Name, List<Name>>()
  for customer, allowance in customers.allowed {
    for class in allowance.classes { members.get_or_insert(class, []).push(customer) }
  }

  members
}

fn blocks_for(members: Map<Name, List<Name>>) -> List<Block> {
  claim every block in result {
    members.get(block.class) is some(names) and is_permutation(block.members, names)
  }

  claim every class, _ in members {
    any block in result { block.class == class }
  }

  claim every i in 0..result.size {
    every j in 0..i { result[j].class < result[i].class }
  }

  var blocks = members.map((class, names) => Block { class, members: names.sorted() })
  blocks.sort_by(block => block.class[..])
  blocks
}

fn all_rules(
  published: Scheme,
  customers: Customers,
  members: Map<Name, List<Name>>,
) -> List<Rule> {
  from published, customers
  proved require groups_members(members, customers)
  claim are_the_needed_rules(result, published, customers)

  class_rules(published, customers, members) + customer_rules(published, customers)
}

fn class_rules(
  published: Scheme,
  customers: Customers,
  members: Map<Name, List<Name>>,
) -> List<Rule> {
  from published, customers
  claim every rule in result {
    rule.holder is :class
      and members.has(rule.name)
      and is_in_class(customers, rule.name, rule.tag)
      and published.meanings.get(rule.tag) == rule.meaning
  }

  claim every name, tags in customers.classes.tags {
    every tag in tags {
      if members.has(name) { has_rule(result, :class, name, tag) }
    }
  }

  var rules = List<Rule>()
  for name, tags in customers.classes.tags {
    if not members.has(name) { continue }
    for tag in tags {
      meaning = published.meanings.get(tag) else panic("a class's tags are in the scheme")
      rules.push(Rule { holder: :class, name, tag, meaning })
    }
  }

  rules
}

fn customer_rules(published: Scheme, customers: Customers) -> List<Rule> {
  claim every rule in result {
    rule.holder is :customer
      and needs_rule(customers, :customer, rule.name, rule.tag)
      and published.meanings.get(rule.tag) == rule.meaning
  }

  claim every name, allowance in customers.allowed {
    every tag in allowance.tags {
      is_inherited(customers, name, tag) or has_rule(result, :customer, name, tag)
    }
  }

  var rules = List<Rule>()
  for name, allowance in customers.allowed {
    for tag in allowance.tags {
      if allowance.classes.any(class => customers.classes.tags[class].has(tag)) { continue }
      meaning = published.meanings.get(tag) else panic("a customer's tags are in the scheme")
      rules.push(Rule { holder: :customer, name, tag, meaning })
    }
  }

  rules
}

// Ties go by holder, name and tag, so that reordering an input file doesn't change the rules.
fn sort_strictest_first(edit rules: List<Rule>) {
  claim is_permutation(rules, old rules)
  claim is_strictest_first(rules)

  rules.sort_by(rule => (Int(rule.holder), rule.name, rule.tag.high, rule.tag.low))
  rules.sort_with((a, b) => is_stricter(a.meaning.action, b.meaning.action))
}

table is_stricter(action: Action, other: Action) -> Bool {
  _               | :discard              => false
  :discard        | _                     => true
  _               | :no_announce          => false
  :no_announce    | _                     => true
  :prepend(times) | :prepend(other_times) => times > other_times
}

fn covers(scope: Scope, peer: Peer) -> Bool {
  match scope {
    :everywhere => true
    :region(name) => peer.region == name
    :as_number(number) => peer.as_number == number
  }
}
