// The tags that each customer is allowed to use.
import ./input { Line, Name }
import ./scheme { Scheme, is_published }
import ./tag { Tag }

pub data Customers { allowed: Map<Name, Set<Tag>> }

pub fn parse(file: [u8], published: Scheme) -> Customers {
  spec listed = input.lines(file)

  // A file is refused exactly when a line has a mistake, and then with the first such line.
  claim if succeeds {
    every i in 0..listed.size { not has_mistake(listed, i, published) }
  }

  claim if fails refusal {
    any i in 0..listed.size {
      refusal.line == listed[i].number
        and has_mistake(listed, i, published)
        and (every j in 0..i { not has_mistake(listed, j, published) })
        and (refusal.problem is not :bad_tag or has_bad_tag(listed[i]))
    }
  }

  claim if succeeds { is_read_from(result.allowed, listed) }

  var allowed = Map<Name, Set<Tag>>()
  for index, line in input.lines(file) {
    invariant every i in 0..index { not has_mistake(listed, i, published) }
    invariant is_read_from(allowed, listed[..index])

    words = line.words()
    ["customer", word, ..] = words else fail line.refusal(:expected_customer)
    name = input.parse_name(word) else fail line.refusal(:bad_name)
    if allowed.has(name) { fail line.refusal(:repeated_customer) }

    allowed[name] = parse_tags(line, words[2..], published)
  }

  Customers { allowed }
}

fn parse_tags(line: Line, words: [[u8]], published: Scheme) -> Set<Tag> {
  claim fails == any word in words { not is_published(word, published) }
  claim if fails refusal {
    refusal.line == line.number
      and (refusal.problem is not :bad_tag or any word in words { tag.parse(word) is none })
  }

  claim if succeeds {
    every granted: Tag {
      result.has(granted) == any word in words { tag.parse(word) == granted }
    }
  }

  var tags = Set<Tag>()
  for word in words { tags.add(published.parse_tag(line, word)) }
  tags
}

// The customers are those that the lines name, and each has just the tags on its own line.
pub spec fn is_read_from(allowed: Map<Name, Set<Tag>>, lines: [Line]) -> Bool {
  opaque
  (every line in lines {
    any name, _ in allowed { name == line.name() }
  })
    and every name, tags in allowed {
      any line in lines { name == line.name() and lists(line, tags) }
    }
}

spec fn lists(line: Line, tags: Set<Tag>) -> Bool {
  opaque
  every granted: Tag {
    tags.has(granted) == any word in line.after_name() { tag.parse(word) == granted }
  }
}

// The line doesn't name a new customer, or has a word after that which isn't a published tag.
spec fn has_mistake(lines: [Line], index: Int, published: Scheme) -> Bool {
  require 0 <= index < lines.size

  line = lines[index]
  line.keyword() != "customer"
    or input.parse_name(line.name()) is none
    or (any earlier in 0..index { lines[earlier].name() == line.name() })
    or any word in line.after_name() { not is_published(word, published) }
}

pub spec fn has_bad_tag(line: Line) -> Bool {
  any word in line.after_name() { tag.parse(word) is none }
}
