// The named sets of tags that customers can share.
import ./input { Line, Name, Refusal }
import ./scheme { Scheme, is_published }
import ./tag { Tag }

pub data Classes { tags: Map<Name, Set<Tag>> }

pub fn parse(file: [u8], published: Scheme) -> Classes {
  spec listed = input.lines(file)

  // A file is refused exactly when a line has a mistake, and then with the first such line,
  // and the first wrong tag on it if that's the mistake.
  claim if succeeds {
    every i in 0..listed.size { not has_mistake(listed, i, published) }
  }

  claim if fails refusal {
    any i in 0..listed.size {
      refusal.line == listed[i].number
        and has_mistake(listed, i, published)
        and (every j in 0..i { not has_mistake(listed, j, published) })
        and points_to_word(refusal, listed[i], listed[i].after_name(), published)
    }
  }

  claim if succeeds { is_read_from(result.tags, listed, published) }

  var tags = Map<Name, Set<Tag>>()
  for index, line in input.lines(file) {
    invariant every i in 0..index { not has_mistake(listed, i, published) }
    invariant is_read_from(tags, listed[..index], published)

    words = line.words()
    ["class", word, ..] = words else fail line.refusal(:expected_class)
    name = input.parse_name(word) else fail line.refusal(:bad_name)
    if tags.has(name) { fail line.refusal(:repeated_class) }

    tags[name] = parse_definition(line, words[2..], published)
  }

  Classes { tags }
}

// `words` are all those after the class's name.
fn parse_definition(line: Line, words: [[u8]], published: Scheme) -> Set<Tag> {
  claim succeeds == is_definition(words, published)
  claim if fails refusal {
    refusal.line == line.number and points_to_word(refusal, line, words, published)
  }

  claim if succeeds { defines(words, result, published) }

  match words {
    ["all"] => all_except(Set(), published)
    ["all", "except", _, ..] => all_except(parse_tags(line, words[2..], published), published)
    ["all", ..] => fail line.refusal(:expected_class)
    else => parse_tags(line, words, published)
  }
}

fn all_except(excepted: Set<Tag>, published: Scheme) -> Set<Tag> {
  claim every granted: Tag {
    result.has(granted) == (published.meanings.has(granted) and not excepted.has(granted))
  }

  Set.of(published.meanings.keys()).difference(excepted)
}

// `words` go on to the end of the line.
fn parse_tags(line: Line, words: [[u8]], published: Scheme) -> Set<Tag> {
  claim succeeds == are_published(words, published)
  claim if fails refusal {
    refusal.line == line.number and is_at_first_wrong(refusal, line, words, published)
  }

  claim if succeeds {
    every granted: Tag { result.has(granted) == mentions(words, granted) }
  }

  var tags = Set<Tag>()
  for index in 0..words.size { tags.add(published.parse_tag(line, words[index..])) }

  tags
}

// The classes are those that the lines name, and each has just the tags that its line gives.
pub spec fn is_read_from(classes: Map<Name, Set<Tag>>, lines: [Line], published: Scheme) -> Bool {
  opaque
  (every line in lines {
    any name, _ in classes { name == line.name() }
  })
    and every name, tags in classes {
      any line in lines {
        name == line.name() and defines(line.after_name(), tags, published)
      }
    }
}

spec fn defines(words: [[u8]], tags: Set<Tag>, published: Scheme) -> Bool {
  opaque
  every granted: Tag {
    tags.has(granted) == match words {
      ["all"] => published.meanings.has(granted)
      ["all", "except", ..] => published.meanings.has(granted) and not mentions(words[2..], granted)
      else => mentions(words, granted)
    }
  }
}

// The line doesn't name a new class, or what follows isn't a definition.
spec fn has_mistake(lines: [Line], index: Int, published: Scheme) -> Bool {
  require 0 <= index < lines.size

  line = lines[index]
  line.keyword() != "class"
    or input.parse_name(line.name()) is none
    or (any earlier in 0..index { lines[earlier].name() == line.name() })
    or not is_definition(line.after_name(), published)
}

// A refusal about a word is at the first wrong tag among these, which follow `class NAME`. No other
// refusal has a word.
spec fn points_to_word(refusal: Refusal, line: Line, words: [[u8]], published: Scheme) -> Bool {
  opaque
  if not input.is_about_word(refusal.problem) { return refusal.word_number is none }
  match words {
    ["all", "except", ..] => is_at_first_wrong(refusal, line, words[2..], published)
    ["all", ..] => false
    else => is_at_first_wrong(refusal, line, words, published)
  }
}

spec fn is_at_first_wrong(refusal: Refusal, line: Line, words: [[u8]], published: Scheme) -> Bool {
  index = line.index_among(words, refusal) else return false
  0 <= index < words.size
    and are_published(words[..index], published)
    and not is_published(words[index], published)
    and refusal.problem == scheme.problem_with_tag(words[index])
}

spec fn is_definition(words: [[u8]], published: Scheme) -> Bool {
  opaque
  are_published(words, published)
    or words is ["all"]
    or (words is ["all", "except", _, ..] and are_published(words[2..], published))
}

spec fn are_published(words: [[u8]], published: Scheme) -> Bool {
  every word in words { is_published(word, published) }
}

spec fn mentions(words: [[u8]], granted: Tag) -> Bool {
  any word in words { tag.parse(word) == granted }
}
