import ./input { Problem, Refusal }

fn meaning_of(words: Str) -> Meaning {
  parse("1:2 {words}\nregions asia europe").meanings[Tag { high: 1, low: 2 }]
}

test "each action and scope is read" {
  expect meaning_of("discard") == Meaning { action: :discard, scope: :everywhere }
  expect meaning_of("no-announce") == Meaning { action: :no_announce, scope: :everywhere }
  expect meaning_of("no-announce region europe")
    == Meaning { action: :no_announce, scope: :region("europe") }
  expect meaning_of("prepend 2") == Meaning { action: :prepend(2), scope: :everywhere }
  expect meaning_of("prepend\t3  as 64510")
    == Meaning { action: :prepend(3), scope: :as_number(64510) }
}

test "every count of prepends from 1 to 16 is read" {
  times = each(1..=16)
  expect meaning_of("prepend {times}").action == :prepend(times)
}

table Mistake       | line: Str                            | problem: Problem | word_number: Int? {
  large_tag         | "65536:1 discard"                    | :bad_tag         | 1
  no_tag            | "discard"                            | :bad_tag         | 1
  same_tag          | "01:01 prepend 1"                    | :repeated_tag    | none
  no_action         | "1:2"                                | :bad_action      | none
  unknown_action    | "1:2 drop"                           | :bad_action      | none
  scoped_discard    | "1:2 discard region europe"          | :bad_action      | none
  no_times          | "1:2 prepend"                        | :bad_action      | none
  zero_times        | "1:2 prepend 0"                      | :bad_times       | none
  many_times        | "1:2 prepend 17"                     | :bad_times       | none
  bare_region       | "1:2 no-announce europe"             | :bad_scope       | none
  two_scopes        | "1:2 no-announce region europe as 1" | :bad_scope       | none
  misspelled_region | "1:2 no-announce region eurpoe"      | :unknown_region  | none
  zero_as           | "1:2 no-announce as 0"               | :bad_as_number   | none
  odd_region        | "regions asia, africa"               | :bad_name        | none
}

test "a mistake is refused with its line, and a wrong tag with its word's number" {
  mistake = each(Mistake.all)
  expect parse("regions europe\n1:1 discard\n\n{mistake.line}\n") fails refusal
    and refusal == Refusal { line: 4, problem: mistake.problem, word_number: mistake.word_number }
}
