// The tags that each customer is allowed to use.
import ./input
import ./scheme { Scheme }
import ./tag { Tag }

pub data Customers { allowed: Map<Text, Set<Tag>> }

pub fn parse(file: [u8], published: Scheme) -> Customers {
  var allowed = Map<Text, Set<Tag>>()
  for line in input.lines(file) {
    words = line.words()
    ["customer", word, ..] = words else fail line.refusal(:expected_customer)
    name = input.parse_name(word) else fail line.refusal(:bad_name)
    if allowed.has(name) { fail line.refusal(:repeated_customer) }

    var tags = Set<Tag>()
    for text in words[2..] {
      granted = tag.parse(text) else fail line.refusal(:bad_tag)
      if not published.meanings.has(granted) { fail line.refusal(:unknown_tag) }
      tags.add(granted)
    }

    allowed[name] = tags
  }

  Customers { allowed }
}
