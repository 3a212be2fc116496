// Steps in the proof that the policy has just the blocks and rules that are needed.
part of policy

spec fn groups_members(members: Map<Name, List<Name>>, customers: Customers) -> Bool {
  (every class, names in members {
    names.size > 0 and every name in names { is_member(customers, class, name) }
  })
    and every customer, allowance in customers.allowed {
      every class in allowance.classes { members.get(class) is some(names) and names.has(customer) }
    }
}

spec fn are_the_needed_rules(rules: [Rule], published: Scheme, customers: Customers) -> Bool {
  opaque
  (every rule in rules {
    needs_rule(customers, rule.holder, rule.name, rule.tag)
      and published.meanings.get(rule.tag) == rule.meaning
  })
    and every holder: Holder {
      every name: Name {
        every tag: Tag {
          if needs_rule(customers, holder, name, tag) { has_rule(rules, holder, name, tag) }
        }
      }
    }
}

proof fn covering_rules_are_faithful(
  rules: [Rule],
  peer: Peer,
  published: Scheme,
  customers: Customers,
) {
  require are_the_needed_rules(rules, published, customers), is_strictest_first(rules)
  claim is_faithful(
    rules.filter(rule => covers(rule.meaning.scope, peer)),
    peer,
    published,
    customers,
  )
}
