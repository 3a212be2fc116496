import ./input { Problem, Refusal }

// Returns what each customer is allowed, given two tags and two classes.
fn allowed_by(file: Str) -> Map<Name, Allowance> {
  published = scheme.parse("1:1 discard\n1:2 prepend 2")
  defined = classes.parse("class a all\nclass gold 1:1", published)
  parse(file, published, defined).allowed
}

test "each customer has its own tags, which may be none" {
  (one, two) = (Tag { high: 1, low: 1 }, Tag { high: 1, low: 2 })
  allowed = allowed_by("customer a 1:1 1:2\ncustomer b 1:2 01:2\ncustomer c")

  expect allowed.keys() == ["a", "b", "c"]
  expect allowed["a"].tags == Set.of([one, two]) and allowed["b"].tags == Set.of([two])
  expect allowed["c"].tags.is_empty()
}

test "a customer is in just the classes on its line, even if one has its name" {
  allowed = allowed_by("customer a 1:1\ncustomer b @gold 1:2 @a @gold")

  expect allowed["a"].classes.is_empty()
  expect allowed["b"].classes.keys() == ["gold", "a"]
  expect allowed["b"].tags.keys() == [Tag { high: 1, low: 2 }]
}

table Mistake | line: Str                | problem: Problem   | word_number: Int? {
  no_keyword  | "b 1:1"                  | :expected_customer | none
  no_name     | "customer 1:1 1:2"       | :bad_name          | none
  same_name   | "customer a 1:2"         | :repeated_customer | none
  large_tag   | "customer b 1:1 1:65536" | :bad_tag           | 4
  comma       | "customer b 1:1,1:2"     | :bad_tag           | 3
  unpublished | "customer b 1:1 1:3"     | :unknown_tag       | 4
  only_class  | "customer @gold"         | :bad_name          | none
  no_mark     | "customer b gold"        | :bad_tag           | 3
  undefined   | "customer b @gold @Gold" | :unknown_class     | 4
  bare_mark   | "customer b @ gold"      | :unknown_class     | 3
  two_marks   | "customer b @@gold"      | :unknown_class     | 3
  marked_tag  | "customer b @1:1"        | :unknown_class     | 3
  several     | "customer b @a 1:3 @x y" | :unknown_tag       | 4
  own_name    | "customer b 1:1 b"       | :bad_tag           | 4
  spaced      | " customer\tb  @a \t@x"  | :unknown_class     | 4
}

test "a mistake is refused with its line, and a wrong tag or class with its word's number" {
  mistake = each(Mistake.all)
  expect allowed_by("customer a 1:1\n{mistake.line}") fails refusal
    and refusal == Refusal { line: 2, problem: mistake.problem, word_number: mistake.word_number }
}
