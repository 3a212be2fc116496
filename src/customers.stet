// The tags that each customer is allowed to use, by its own line or through its classes.
import ./classes { Classes }
import ./input { Line, Name, Refusal }
import ./scheme { Scheme, is_published }
import ./tag { Tag }

// What one customer's line has. `tags` doesn't include those of its classes.
pub data Allowance { tags: Set<Tag>, classes: Set<Name> }

pub data Customers { allowed: Map<Name, Allowance>, classes: Classes }

pub fn parse(file: [u8], published: Scheme, take defined: Classes) -> Customers {
  spec listed = input.lines(file)

  // A file is refused exactly when a line has a mistake, and then with the first such line,
  // and the first wrong tag or class on it if that's the mistake.
  claim if succeeds {
    every i in 0..listed.size { not has_mistake(listed, i, published, defined) }
  }

  claim if fails refusal {
    any i in 0..listed.size {
      refusal.line == listed[i].number
        and has_mistake(listed, i, published, defined)
        and (every j in 0..i { not has_mistake(listed, j, published, defined) })
        and if input.is_about_word(refusal.problem) {
          is_at_first_wrong(refusal, listed[i], listed[i].after_name(), published, defined)
        } else {
          refusal.word_number is none
        }
    }
  }

  claim if succeeds {
    is_read_from(result.allowed, listed) and identical(result.classes, defined)
  }

  var allowed = Map<Name, Allowance>()
  for index, line in input.lines(file) {
    invariant every i in 0..index { not has_mistake(listed, i, published, defined) }
    invariant is_read_from(allowed, listed[..index])

    words = line.words()
    ["customer", word, ..] = words else fail line.refusal(:expected_customer)
    name = input.parse_name(word) else fail line.refusal(:bad_name)
    if allowed.has(name) { fail line.refusal(:repeated_customer) }

    allowed[name] = parse_allowance(line, words[2..], published, defined)
  }

  Customers { allowed, classes: defined }
}

// `words` are all those after the customer's name.
fn parse_allowance(line: Line, words: [[u8]], published: Scheme, defined: Classes) -> Allowance {
  claim fails == any word in words { not is_known(word, published, defined) }
  claim if fails refusal {
    refusal.line == line.number
      and input.is_about_word(refusal.problem)
      and is_at_first_wrong(refusal, line, words, published, defined)
  }

  claim if succeeds { lists(words, result) }

  var tags = Set<Tag>(), joined = Set<Name>()
  for index, word in words {
    rest = words[index..]
    if word.strip_prefix("@") is some(name) {
      class = input.parse_name(name) else fail line.refusal_at(rest, :unknown_class)
      if not defined.tags.has(class) { fail line.refusal_at(rest, :unknown_class) }
      joined.add(class)
    } else {
      tags.add(published.parse_tag(line, rest))
    }
  }

  Allowance { tags, classes: joined }
}

// The customers are those that the lines name, and each has just the tags and classes on its line.
pub spec fn is_read_from(allowed: Map<Name, Allowance>, lines: [Line]) -> Bool {
  opaque
  (every line in lines {
    any name, _ in allowed { name == line.name() }
  })
    and every name, allowance in allowed {
      any line in lines { name == line.name() and lists(line.after_name(), allowance) }
    }
}

spec fn lists(words: [[u8]], allowance: Allowance) -> Bool {
  opaque
  (every granted: Tag {
    allowance.tags.has(granted) == any word in words { tag.parse(word) == granted }
  })
    and every class: Name {
      allowance.classes.has(class) == any word in words { names_class(word, class) }
    }
}

// The line doesn't name a new customer, or has a word after that which is neither a published tag
// nor a defined class.
spec fn has_mistake(lines: [Line], index: Int, published: Scheme, defined: Classes) -> Bool {
  require 0 <= index < lines.size

  line = lines[index]
  line.keyword() != "customer"
    or input.parse_name(line.name()) is none
    or (any earlier in 0..index { lines[earlier].name() == line.name() })
    or any word in line.after_name() { not is_known(word, published, defined) }
}

// The refusal has the number of the first wrong word among these, which follow `customer NAME`, and
// says what's wrong with it.
spec fn is_at_first_wrong(
  refusal: Refusal,
  line: Line,
  words: [[u8]],
  published: Scheme,
  defined: Classes,
) -> Bool {
  opaque
  index = line.index_among(words, refusal) else return false
  0 <= index < words.size
    and (every word in words[..index] { is_known(word, published, defined) })
    and not is_known(words[index], published, defined)
    and refusal.problem
      == if words[index] is ['@', ..] {
        :unknown_class
      } else {
        scheme.problem_with_tag(words[index])
      }
}

spec fn is_known(word: [u8], published: Scheme, defined: Classes) -> Bool {
  is_published(word, published) or any class, _ in defined.tags { names_class(word, class) }
}

spec fn names_class(word: [u8], class: [u8]) -> Bool { word is ['@', ..] and word[1..] == class }
