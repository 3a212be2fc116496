import ./classes

const scheme_file = """
  regions europe asia
  1:1 prepend 1
  1:2 prepend 10 as 64511
  1:3 no-announce region europe
  1:4 discard
  1:5 prepend 2
  """

const peers_file = """
  peer ams
    address 192.0.2.1
    as 64510
    region europe
  peer sin
    address 192.0.2.2
    as 64511
    region asia
  """

const classes_file = """
  class gold all except 1:1 1:2
  class basic 1:1 1:5
  """

// Returns a line for each block, and for each stanza, with its peer and then its rules in order.
fn outline(customers_file: Str) -> List<Text> {
  published = scheme.parse(scheme_file)
  roster = peers.parse(peers_file, published.regions)
  defined = classes.parse(classes_file, published)
  allowed = customers.parse(customers_file, published, defined)
  Policy { blocks, stanzas } = compile(published, roster, allowed)
  blocks.map(block => "{block.class}: {block.members.join(" ")}")
    + stanzas.map(stanza => stanza.peer.name + stanza.rules.map(rule => brief(rule)).join(""))
}

fn brief(rule: Rule) -> Text {
  if rule.holder is :class { " @{rule.name}={rule.tag}" } else { " {rule.name}={rule.tag}" }
}

test "a peer has the rules that cover it, with the strictest first" {
  expect outline("customer a 1:1 1:2 1:3 1:4 1:5")
    == ["ams a=1:4 a=1:3 a=1:5 a=1:1", "sin a=1:4 a=1:2 a=1:5 a=1:1"]
}

test "a customer has only its own tags, and the file's order doesn't matter" {
  file = each("customer a 1:1 1:4\ncustomer b 1:1", "customer b 1:1\ncustomer a 1:4 1:1")
  expect outline(file) == ["ams a=1:4 a=1:1 b=1:1", "sin a=1:4 a=1:1 b=1:1"]
}

test "a peer with no rules still has a stanza" {
  expect outline("customer a 1:3") == ["ams a=1:3", "sin"]
  expect outline("") == ["ams", "sin"]
}

test "a class has one set of rules, and its members go in byte order" {
  expect outline("customer b @gold\ncustomer a @gold\ncustomer Z @gold\ncustomer 9 @gold")
    == ["gold: 9 Z a b", "ams @gold=1:4 @gold=1:3 @gold=1:5", "sin @gold=1:4 @gold=1:5"]
}

test "a customer's own tag keeps its rule, unless one of its own classes has it" {
  expect outline("customer a 1:1 1:4 @basic\ncustomer 9 1:1") == [
    "basic: a",
    "ams a=1:4 @basic=1:5 @basic=1:1 9=1:1",
    "sin a=1:4 @basic=1:5 @basic=1:1 9=1:1",
  ]
}

test "`except` takes nothing away that another class or the customer's own line gives" {
  expect outline("customer a @gold 1:2 @basic") == [
    "basic: a",
    "gold: a",
    "ams @gold=1:4 @gold=1:3 @basic=1:5 @gold=1:5 @basic=1:1",
    "sin @gold=1:4 a=1:2 @basic=1:5 @gold=1:5 @basic=1:1",
  ]
}
