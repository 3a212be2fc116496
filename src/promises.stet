// What the policy promises about a route, in the spec's terms. None of this is run, and it shares
// no function with the code that it judges.
part of policy

spec fn is_allowed(customers: Customers, customer: Str, tag: Tag) -> Bool {
  customers.allowed.get(customer) is some(tags) and tags.has(tag)
}

// What a customer's tag asks for towards a peer. It's none if the tag has no effect there.
pub spec fn request(
  published: Scheme,
  customers: Customers,
  peer: Peer,
  customer: Str,
  tag: Tag,
) -> Action? {
  meaning = try published.meanings.get(tag)
  is_in_scope = meaning.scope is :everywhere
    or (meaning.scope is :region(name) and name == peer.region)
    or (meaning.scope is :as_number(number) and number == peer.as_number)
  if is_in_scope and is_allowed(customers, customer, tag) { meaning.action } else { none }
}

pub spec fn is_at_least_as_strict(action: Action, other: Action) -> Bool {
  match other {
    :discard => action is :discard
    :no_announce => action is :discard | :no_announce
    :prepend(fewer) =>
      action is :discard | :no_announce or (action is :prepend(times) and times >= fewer)
  }
}

spec fn is_strictest_first(rules: [Rule]) -> Bool {
  every i in 0..rules.size {
    every j in 0..i {
      is_at_least_as_strict(rules[j].meaning.action, rules[i].meaning.action)
    }
  }
}

// The rules are exactly the requests that customers may make of this peer, with the strictest
// first.
pub spec fn is_faithful(
  rules: [Rule],
  peer: Peer,
  published: Scheme,
  customers: Customers,
) -> Bool {
  is_strictest_first(rules)
    and (every rule in rules {
      request(published, customers, peer, rule.customer, rule.tag) == rule.meaning.action
    })
    and every customer, tags in customers.allowed {
      every tag in tags {
        if request(published, customers, peer, customer, tag) is not none {
          any rule in rules { rule.customer == customer and rule.tag == tag }
        }
      }
    }
}

// What a router does with a customer's route. It's none if the route is announced as it is.
pub spec fn outcome(rules: [Rule], customer: Str, route: [Tag]) -> Action? {
  first = try rules.find_where(rule => rule.customer == customer and route.has(rule.tag))
  rules[first].meaning.action
}

pub proof fn strictest_wins(
  stanza: Stanza,
  published: Scheme,
  customers: Customers,
  customer: Str,
  route: [Tag],
) {
  require is_faithful(stanza.rules, stanza.peer, published, customers)

  // No other tag on the route can loosen what one tag asks for.
  claim every tag in route {
    if request(published, customers, stanza.peer, customer, tag) is some(asked) {
      outcome(stanza.rules, customer, route) is some(done) and is_at_least_as_strict(done, asked)
    }
  }

  // Nothing is done to a route unless its own customer asked for it, with a tag that it may use.
  claim if outcome(stanza.rules, customer, route) is some(done) {
    any tag in route {
      request(published, customers, stanza.peer, customer, tag) == done
    }
  }
}

pub proof fn order_of_tags_is_ignored(
  rules: [Rule],
  customer: Str,
  route: [Tag],
  reordered: [Tag],
) {
  require is_permutation(route, reordered)

  claim outcome(rules, customer, route) == outcome(rules, customer, reordered)
}
