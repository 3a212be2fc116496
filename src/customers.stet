// The tags that each customer is allowed to use.
import ./input { Line, Name }
import ./scheme { Scheme }
import ./tag { Tag }

pub data Customers { allowed: Map<Name, Set<Tag>> }

pub fn parse(file: [u8], published: Scheme) -> Customers {
  spec listed = input.lines(file)

  // A file is refused exactly when a line has a mistake, and then with the first such line.
  claim if succeeds {
    every i in 0..listed.size { not has_mistake(listed, i, published) }
  }

  claim if fails refusal {
    any i in 0..listed.size {
      refusal.line == listed[i].number
        and has_mistake(listed, i, published)
        and (every j in 0..i { not has_mistake(listed, j, published) })
        and (refusal.problem is not :bad_tag or has_bad_tag(listed[i]))
    }
  }

  claim if succeeds { is_read_from(result.allowed, listed) }

  var allowed = Map<Name, Set<Tag>>()
  for index, line in input.lines(file) {
    invariant every i in 0..index { not has_mistake(listed, i, published) }
    invariant is_read_from(allowed, listed[..index])

    words = line.words()
    ["customer", word, ..] = words else fail line.refusal(:expected_customer)
    name = input.parse_name(word) else fail line.refusal(:bad_name)
    if allowed.has(name) { fail line.refusal(:repeated_customer) }

    allowed[name] = parse_tags(line, words[2..], published)
  }

  Customers { allowed }
}

fn parse_tags(line: Line, words: [[u8]], published: Scheme) -> Set<Tag> {
  claim fails == any word in words { not is_published(word, published) }
  claim if fails refusal {
    refusal.line == line.number
      and (refusal.problem is not :bad_tag or any word in words { tag.parse(word) is none })
  }

  claim if succeeds {
    every granted: Tag {
      result.has(granted) == any word in words { tag.parse(word) == granted }
    }
  }

  var tags = Set<Tag>()
  for word in words {
    granted = tag.parse(word) else fail line.refusal(:bad_tag)
    if not published.meanings.has(granted) { fail line.refusal(:unknown_tag) }
    tags.add(granted)
  }

  tags
}

// The customers are those that the lines name, and each has just the tags on its own line.
pub spec fn is_read_from(allowed: Map<Name, Set<Tag>>, lines: [Line]) -> Bool {
  opaque
  (every line in lines {
    any name, _ in allowed { name == name_on(line) }
  })
    and every name, tags in allowed {
      any line in lines { name == name_on(line) and lists(line, tags) }
    }
}

spec fn lists(line: Line, tags: Set<Tag>) -> Bool {
  opaque
  every granted: Tag {
    tags.has(granted) == any word in tags_on(line) { tag.parse(word) == granted }
  }
}

// The line doesn't name a new customer, or has a word after that which isn't a published tag.
spec fn has_mistake(lines: [Line], index: Int, published: Scheme) -> Bool {
  require 0 <= index < lines.size

  line = lines[index]
  line.keyword() != "customer"
    or input.parse_name(name_on(line)) is none
    or (any earlier in 0..index { name_on(lines[earlier]) == name_on(line) })
    or any word in tags_on(line) { not is_published(word, published) }
}

pub spec fn has_bad_tag(line: Line) -> Bool {
  any word in tags_on(line) { tag.parse(word) is none }
}

spec fn is_published(word: [u8], published: Scheme) -> Bool {
  tag.parse(word) is some(granted) and published.meanings.has(granted)
}

spec fn name_on(line: Line) -> [u8] { line.text.word_list().get(1) else [] }

spec fn tags_on(line: Line) -> [[u8]] {
  words = line.text.word_list()
  words[min(2, words.size)..]
}
