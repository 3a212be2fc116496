// Works out each peer's rules. A router takes the first rule that matches a route, so their order
// is what makes the strictest action win.
import ./customers { Customers }
import ./input { Name }
import ./peers { Peer, Roster }
import ./scheme { Action, Meaning, Scheme, Scope }
import ./tag { Tag }

part promises

// A route from this customer that carries this tag gets the meaning's action.
pub data Rule { customer: read Name, tag: Tag, meaning: read Meaning }

pub data Stanza { peer: read Peer, rules: List<Rule> }

pub fn compile(published: Scheme, roster: Roster, customers: Customers) -> List<Stanza> {
  // Each peer gets exactly one stanza, and there are no others.
  claim result.size == roster.peers.size
  claim every i in 0..result.size { identical(result[i].peer, roster.peers[i]) }
  claim every i in 0..result.size {
    every j in 0..i { result[i].peer.name != result[j].peer.name }
  }

  claim every stanza in result { is_faithful(stanza.rules, stanza.peer, published, customers) }

  // No router is asked for more prepends than it can do.
  claim every stanza in result {
    every rule in stanza.rules {
      if rule.meaning.action is :prepend(times) { 1 <= times <= 16 }
    }
  }

  var rules = all_rules(published, customers)
  sort_strictest_first(edit rules)
  roster.peers.map(peer => Stanza {
    peer,
    rules: rules.filter(rule => covers(rule.meaning.scope, peer)),
  })
}

fn all_rules(published: Scheme, customers: Customers) -> List<Rule> {
  claim every rule in result {
    is_allowed(customers, rule.customer, rule.tag)
      and published.meanings.get(rule.tag) == rule.meaning
  }

  claim every customer, tags in customers.allowed {
    every tag in tags {
      any rule in result { rule.customer == customer and rule.tag == tag }
    }
  }

  var rules = List<Rule>()
  for customer, tags in customers.allowed {
    for tag in tags {
      meaning = published.meanings.get(tag) else panic("a customer's tags are in the scheme")
      rules.push(Rule { customer, tag, meaning })
    }
  }

  rules
}

// Ties go by customer and tag, so that reordering an input file doesn't change the rules.
fn sort_strictest_first(edit rules: List<Rule>) {
  claim is_permutation(rules, old rules)
  claim is_strictest_first(rules)

  rules.sort_by(rule => (rule.customer, rule.tag.high, rule.tag.low))
  rules.sort_with((a, b) => is_stricter(a.meaning.action, b.meaning.action))
}

table is_stricter(action: Action, other: Action) -> Bool {
  _               | :discard              => false
  :discard        | _                     => true
  _               | :no_announce          => false
  :no_announce    | _                     => true
  :prepend(times) | :prepend(other_times) => times > other_times
}

fn covers(scope: Scope, peer: Peer) -> Bool {
  match scope {
    :everywhere => true
    :region(name) => peer.region == name
    :as_number(number) => peer.as_number == number
  }
}
