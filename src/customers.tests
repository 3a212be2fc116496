import ./input { Problem, Refusal }

fn parse_with_two_tags(file: Str) -> Customers {
  parse(file, scheme.parse("1:1 discard\n1:2 prepend 2"))
}

test "each customer has its own tags, which may be none" {
  (one, two) = (Tag { high: 1, low: 1 }, Tag { high: 1, low: 2 })
  allowed = parse_with_two_tags("customer a 1:1 1:2\ncustomer b 1:2 01:2\ncustomer c").allowed

  expect allowed.keys() == ["a", "b", "c"]
  expect allowed["a"] == Set.of([one, two]) and allowed["b"] == Set.of([two])
  expect allowed["c"].is_empty()
}

table Mistake | line: Str                | problem: Problem {
  no_keyword  | "b 1:1"                  | :expected_customer
  no_name     | "customer 1:1 1:2"       | :bad_name
  same_name   | "customer a 1:2"         | :repeated_customer
  large_tag   | "customer b 1:1 1:65536" | :bad_tag
  comma       | "customer b 1:1,1:2"     | :bad_tag
  unpublished | "customer b 1:1 1:3"     | :unknown_tag
}

test "a mistake is refused with its line" {
  mistake = each(Mistake.all)
  expect parse_with_two_tags("customer a 1:1\n{mistake.line}") fails Refusal { line: 2, problem }
    and problem == mistake.problem
}
