import ./input { Problem, Refusal }

fn parse_with_three_tags(file: Str) -> Classes {
  parse(file, scheme.parse("1:1 discard\n1:2 prepend 2\n1:3 no-announce"))
}

table Definition | words: Str               | tags: Str {
  empty          | ""                       | ""
  listed         | "1:3 01:01 1:3"          | "1:1 1:3"
  everything     | "all"                    | "1:1 1:2 1:3"
  all_but_one    | "all\texcept  1:2 1:02"  | "1:1 1:3"
  all_but_all    | "all except 1:1 1:2 1:3" | ""
}

test "a class has the tags that its line gives, whatever its name" {
  definition = each(Definition.all)
  name = each("a", "all", "except", "class")
  classes = parse_with_three_tags("class other 1:2\nclass {name} {definition.words}")

  expect classes.tags.keys() == ["other", name]
  expect classes.tags[name].map(granted => "{granted}").sorted().join(" ") == definition.tags
}

test "there may be no classes, and `all` may be no tags" {
  expect parse_with_three_tags(each("", "# none yet\n")).tags.is_empty()
  expect parse("class a all", scheme.parse("")).tags["a"].is_empty()
}

table Mistake    | line: Str                    | problem: Problem | word_number: Int? {
  no_keyword     | "b 1:1"                      | :expected_class  | none
  only_keyword   | "class"                      | :expected_class  | none
  no_name        | "class 1:1 1:2"              | :bad_name        | none
  marked_name    | "class @b 1:1"               | :bad_name        | none
  same_name      | "class a 1:1"                | :repeated_class  | none
  large_tag      | "class b 1:1 1:65536"        | :bad_tag         | 4
  unpublished    | "class b 1:1 1:4"            | :unknown_tag     | 4
  other_class    | "class b @a"                 | :bad_tag         | 3
  all_and_tag    | "class b all 1:1"            | :expected_class  | none
  tag_and_all    | "class b 1:1 all"            | :bad_tag         | 4
  only_except    | "class b except 1:1"         | :bad_tag         | 3
  empty_except   | "class b all except"         | :expected_class  | none
  except_all     | "class b all except all"     | :bad_tag         | 5
  except_no_such | "class b all except 1:1 1:4" | :unknown_tag     | 6
}

test "a mistake is refused with its line, and a wrong tag with its word's number" {
  mistake = each(Mistake.all)
  expect parse_with_three_tags("class a 1:1\n{mistake.line}") fails refusal
    and refusal == Refusal { line: 2, problem: mistake.problem, word_number: mistake.word_number }
}
