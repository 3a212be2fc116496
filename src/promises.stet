// What the policy promises about a route, in the spec's terms. None of this is run, and it shares
// no function with the code that it judges.
part of policy

// A customer is allowed its own tags, and those of all its classes.
spec fn is_allowed(customers: Customers, customer: Str, tag: Tag) -> Bool {
  is_own(customers, customer, tag) or is_inherited(customers, customer, tag)
}

spec fn is_own(customers: Customers, customer: Str, tag: Tag) -> Bool {
  customers.allowed.get(customer) is some(allowance) and allowance.tags.has(tag)
}

spec fn is_inherited(customers: Customers, customer: Str, tag: Tag) -> Bool {
  customers.allowed.get(customer) is some(allowance)
    and any class in allowance.classes { is_in_class(customers, class, tag) }
}

spec fn is_in_class(customers: Customers, class: Str, tag: Tag) -> Bool {
  customers.classes.tags.get(class) is some(tags) and tags.has(tag)
}

pub spec fn is_member(customers: Customers, class: Str, customer: Str) -> Bool {
  customers.allowed.get(customer) is some(allowance) and allowance.classes.has(class)
}

spec fn has_member(customers: Customers, class: Str) -> Bool {
  any _, allowance in customers.allowed { allowance.classes.has(class) }
}

// What a tag means towards a peer. It's none if the tag has no effect there.
spec fn effect(published: Scheme, peer: Peer, tag: Tag) -> Action? {
  meaning = try published.meanings.get(tag)
  is_in_scope = meaning.scope is :everywhere
    or (meaning.scope is :region(name) and name == peer.region)
    or (meaning.scope is :as_number(number) and number == peer.as_number)
  if is_in_scope { meaning.action } else { none }
}

// What a customer's tag asks for towards a peer, which is nothing unless it's allowed that tag.
pub spec fn request(
  published: Scheme,
  customers: Customers,
  peer: Peer,
  customer: Str,
  tag: Tag,
) -> Action? {
  if is_allowed(customers, customer, tag) { effect(published, peer, tag) } else { none }
}

pub spec fn is_at_least_as_strict(action: Action, other: Action) -> Bool {
  match other {
    :discard => action is :discard
    :no_announce => action is :discard | :no_announce
    :prepend(fewer) =>
      action is :discard | :no_announce or (action is :prepend(times) and times >= fewer)
  }
}

spec fn is_strictest_first(rules: [Rule]) -> Bool {
  every i in 0..rules.size {
    every j in 0..i {
      is_at_least_as_strict(rules[j].meaning.action, rules[i].meaning.action)
    }
  }
}

// A class that has a member gets a rule for each of its tags. A customer gets one for each of its
// own that none of its classes has.
spec fn needs_rule(customers: Customers, holder: Holder, name: Str, tag: Tag) -> Bool {
  match holder {
    :class => has_member(customers, name) and is_in_class(customers, name, tag)
    :customer => is_own(customers, name, tag) and not is_inherited(customers, name, tag)
  }
}

spec fn has_rule(rules: [Rule], holder: Holder, name: Str, tag: Tag) -> Bool {
  any rule in rules {
    rule.holder == holder and rule.name == name and rule.tag == tag
  }
}

// The rules are exactly those that are needed and have an effect towards this peer, with the
// strictest first.
pub spec fn is_faithful(
  rules: [Rule],
  peer: Peer,
  published: Scheme,
  customers: Customers,
) -> Bool {
  is_strictest_first(rules)
    and (every rule in rules {
      needs_rule(customers, rule.holder, rule.name, rule.tag)
        and effect(published, peer, rule.tag) == rule.meaning.action
    })
    and every holder: Holder {
      every name: Name {
        every tag: Tag {
          if needs_rule(customers, holder, name, tag) and effect(published, peer, tag) is not none {
            has_rule(rules, holder, name, tag)
          }
        }
      }
    }
}

// The blocks are for just the classes that have a member, and list just their members.
pub spec fn lists_members(blocks: [Block], customers: Customers) -> Bool {
  (every block in blocks {
    block.members.size > 0
      and every member in block.members { is_member(customers, block.class, member) }
  })
    and every customer, allowance in customers.allowed {
      every class in allowance.classes { is_listed(blocks, class, customer) }
    }
}

pub spec fn is_listed(blocks: [Block], class: Str, customer: Str) -> Bool {
  any block in blocks {
    block.class == class and any member in block.members { member == customer }
  }
}

pub spec fn is_for(rule: Rule, customers: Customers, customer: Str) -> Bool {
  match rule.holder {
    :class => is_member(customers, rule.name, customer)
    :customer => rule.name == customer
  }
}

// What a router does with a customer's route. It's none if the route is announced as it is.
pub spec fn outcome(rules: [Rule], customers: Customers, customer: Str, route: [Tag]) -> Action? {
  first = try rules.find_where(rule => is_for(rule, customers, customer) and route.has(rule.tag))
  rules[first].meaning.action
}

pub proof fn strictest_wins(
  stanza: Stanza,
  published: Scheme,
  customers: Customers,
  customer: Str,
  route: [Tag],
) {
  require is_faithful(stanza.rules, stanza.peer, published, customers)

  // No other tag on the route can loosen what one tag asks for.
  claim every tag in route {
    if request(published, customers, stanza.peer, customer, tag) is some(asked) {
      outcome(stanza.rules, customers, customer, route) is some(done)
        and is_at_least_as_strict(done, asked)
    }
  }

  // Nothing is done to a route unless its own customer asked for it, with a tag that it may use.
  claim if outcome(stanza.rules, customers, customer, route) is some(done) {
    any tag in route {
      request(published, customers, stanza.peer, customer, tag) == done
    }
  }
}

pub proof fn order_of_tags_is_ignored(
  rules: [Rule],
  customers: Customers,
  customer: Str,
  route: [Tag],
  reordered: [Tag],
) {
  require is_permutation(route, reordered)

  claim outcome(rules, customers, customer, route) == outcome(rules, customers, customer, reordered)
}

// Two lists of customers that allow the same tags give a route the same action at a peer, however
// those tags are divided between classes and the customer's own line.
pub proof fn classes_change_no_action(
  stanza: Stanza,
  customers: Customers,
  other_stanza: Stanza,
  other_customers: Customers,
  published: Scheme,
  customer: Str,
  route: [Tag],
) {
  require identical(stanza.peer, other_stanza.peer)
  require is_faithful(stanza.rules, stanza.peer, published, customers)
  require is_faithful(other_stanza.rules, other_stanza.peer, published, other_customers)
  require every tag in route {
    is_allowed(customers, customer, tag) == is_allowed(other_customers, customer, tag)
  }

  claim outcome(stanza.rules, customers, customer, route)
    == outcome(other_stanza.rules, other_customers, customer, route)

  strictest_wins(stanza, published, customers, customer, route)
  strictest_wins(other_stanza, published, other_customers, customer, route)
}
