const scheme_file = """
  regions europe asia
  1:1 prepend 1
  1:2 prepend 10 as 64511
  1:3 no-announce region europe
  1:4 discard
  1:5 prepend 2
  """

const peers_file = """
  peer ams
    address 192.0.2.1
    as 64510
    region europe
  peer sin
    address 192.0.2.2
    as 64511
    region asia
  """

// Returns a line for each stanza, with its peer and then its rules in order.
fn outline(customers_file: Str) -> List<Text> {
  published = scheme.parse(scheme_file)
  roster = peers.parse(peers_file, published.regions)
  allowed = customers.parse(customers_file, published)
  compile(published, roster, allowed).map(stanza => {
    stanza.peer.name + stanza.rules.map(rule => " {rule.customer}={rule.tag}").join("")
  })
}

test "a peer has the rules that cover it, with the strictest first" {
  expect outline("customer a 1:1 1:2 1:3 1:4 1:5")
    == ["ams a=1:4 a=1:3 a=1:5 a=1:1", "sin a=1:4 a=1:2 a=1:5 a=1:1"]
}

test "a customer has only its own tags, and the file's order doesn't matter" {
  file = each("customer a 1:1 1:4\ncustomer b 1:1", "customer b 1:1\ncustomer a 1:4 1:1")
  expect outline(file) == ["ams a=1:4 a=1:1 b=1:1", "sin a=1:4 a=1:1 b=1:1"]
}

test "a peer with no rules still has a stanza" {
  expect outline("customer a 1:3") == ["ams a=1:3", "sin"]
  expect outline("") == ["ams", "sin"]
}
