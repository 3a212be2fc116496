// The provider's published scheme: its regions, and what each tag asks for.
import ./input { AsNumber, Line, Name }
import ./tag { Tag }

pub type Times = Int where 1 <= it <= 16
pub type Action = prepend(Times) | no_announce | discard

// The peers that an action applies to.
pub type Scope = everywhere | region(Name) | as_number(AsNumber)

pub data Meaning { action: Action, scope: Scope }
pub data Scheme { regions: Set<Text>, meanings: Map<Tag, Meaning> }

pub fn parse(file: [u8]) -> Scheme {
  spec listed = input.lines(file)

  // A file is refused exactly when a line has a mistake, and then with such a line. That's the
  // first one, except that the lists of regions are read before the rest.
  claim if succeeds {
    every i in 0..listed.size { not has_mistake(listed, i) }
  }

  claim if fails refusal {
    any i in 0..listed.size {
      refusal.line == listed[i].number
        and has_mistake(listed, i)
        and (is_regions(listed[i]) or every j in 0..i { not has_mistake(listed, j) })
        and (refusal.problem is :bad_tag) == has_bad_tag(listed[i])
    }
  }

  // A bad tag is its line's first word, and no other refusal points to a word.
  claim if fails refusal {
    if input.is_about_word(refusal.problem) {
      refusal.problem is :bad_tag and refusal.word_number == 1
    } else {
      refusal.word_number is none
    }
  }

  claim if succeeds { is_read_from(result.meanings, listed) }
  claim if succeeds {
    every name: Text { result.regions.has(name) == lists_region(listed, name) }
  }

  lines = input.lines(file)
  regions = parse_regions(lines)

  var meanings = Map<Tag, Meaning>()
  for index, line in lines {
    invariant every i in 0..index { not has_mistake(lines, i) }
    invariant is_read_from(meanings, lines[..index])

    words = line.words()
    if words[0] == "regions" { continue }

    defined = tag.parse(words[0]) else fail line.refusal_at(words, :bad_tag)
    meaning = parse_meaning(line, words[1..])
    if meaning.scope is :region(name) and not regions.has(name) {
      fail line.refusal(:unknown_region)
    }

    if meanings.has(defined) { fail line.refusal(:repeated_tag) }
    meanings[defined] = meaning
  }

  Scheme { regions, meanings }
}

// Regions have to be listed, so that a misspelled one can't quietly match no peer.
fn parse_regions(lines: [Line]) -> Set<Text> {
  claim if succeeds {
    every line in lines { not has_bad_region(line) }
  }

  claim if succeeds {
    every name: Text { result.has(name) == lists_region(lines, name) }
  }

  claim if fails refusal {
    refusal.problem is :bad_name
      and refusal.word_number is none
      and any line in lines { refusal.line == line.number and has_bad_region(line) }
  }

  var regions = Set<Text>()
  for line in lines {
    words = line.words()
    if words[0] != "regions" { continue }
    for name in words[1..] {
      regions.add(input.parse_name(name) else fail line.refusal(:bad_name))
    }
  }

  regions
}

fn parse_meaning(line: Line, words: [[u8]]) -> Meaning {
  claim every meaning: Meaning { spells(words, meaning) == (succeeds and result == meaning) }
  claim if fails refusal {
    refusal.line == line.number
      and not input.is_about_word(refusal.problem)
      and refusal.word_number is none
  }

  match words {
    ["discard"] => Meaning { action: :discard, scope: :everywhere }
    ["no-announce", ..] => Meaning { action: :no_announce, scope: parse_scope(line, words[1..]) }
    ["prepend", count, ..] => {
      times = parse_times(count) else fail line.refusal(:bad_times)
      Meaning { action: :prepend(times), scope: parse_scope(line, words[2..]) }
    }
    else => fail line.refusal(:bad_action)
  }
}

fn parse_times(word: [u8]) -> Times? { Times.of(try word.parse_digits(10)) }

fn parse_scope(line: Line, words: [[u8]]) -> Scope {
  match words {
    [] => :everywhere
    ["region", name] => :region(input.parse_name(name) else fail line.refusal(:bad_name))
    ["as", number] =>
      :as_number(input.parse_as_number(number) else fail line.refusal(:bad_as_number))
    else => fail line.refusal(:bad_scope)
  }
}

// Reads a tag that a line of another file gives to a class or a customer. It's the first word of
// `rest`, which goes on to the end of the line.
pub fn Scheme.parse_tag(self, line: Line, rest: [[u8]]) -> Tag {
  granted = tag.parse(rest[0]) else fail line.refusal_at(rest, :bad_tag)
  if not @meanings.has(granted) { fail line.refusal_at(rest, :unknown_tag) }
  granted
}

pub spec fn is_published(word: [u8], published: Scheme) -> Bool {
  tag.parse(word) is some(granted) and published.meanings.has(granted)
}

// Says what's wrong with a word that isn't a published tag.
pub spec fn problem_with_tag(word: [u8]) -> input.Problem {
  if tag.parse(word) is none { :bad_tag } else { :unknown_tag }
}

// The tags are those that the lines define, and each has the meaning that's written after it.
pub spec fn is_read_from(meanings: Map<Tag, Meaning>, lines: [Line]) -> Bool {
  opaque
  (every line in lines {
    is_regions(line) or (tag_on(line) is some(defined) and meanings.has(defined))
  })
    and every defined, meaning in meanings {
      any line in lines {
        not is_regions(line) and tag_on(line) == defined and spells(line.arguments(), meaning)
      }
    }
}

// The line is neither a list of names, nor a new tag with a meaning whose region is listed.
spec fn has_mistake(lines: [Line], index: Int) -> Bool {
  require 0 <= index < lines.size

  line = lines[index]
  if is_regions(line) { return has_bad_region(line) }
  has_bad_tag(line)
    or (any earlier in 0..index {
      not is_regions(lines[earlier]) and tag_on(lines[earlier]) == tag_on(line)
    })
    or not any meaning: Meaning {
      spells(line.arguments(), meaning)
        and if meaning.scope is :region(name) { lists_region(lines, name) } else { true }
    }
}

pub spec fn has_bad_tag(line: Line) -> Bool { not is_regions(line) and tag_on(line) is none }

spec fn tag_on(line: Line) -> Tag? { tag.parse(line.keyword()) }

spec fn is_regions(line: Line) -> Bool { line.keyword() == "regions" }

spec fn has_bad_region(line: Line) -> Bool {
  is_regions(line) and any word in line.arguments() { input.parse_name(word) is none }
}

spec fn lists_region(lines: [Line], name: [u8]) -> Bool {
  any line in lines {
    is_regions(line) and any word in line.arguments() { word == name }
  }
}

spec fn spells(words: [[u8]], meaning: Meaning) -> Bool {
  opaque
  match meaning.action {
    :discard => words is ["discard"] and meaning.scope is :everywhere
    :no_announce => words is ["no-announce", ..] and spells_scope(words[1..], meaning.scope)
    :prepend(times) => words is ["prepend", count, ..]
      and count.parse_digits(10) == times
      and spells_scope(words[2..], meaning.scope)
  }
}

spec fn spells_scope(words: [[u8]], scope: Scope) -> Bool {
  match scope {
    :everywhere => words.size == 0
    :region(name) => words is ["region", word] and word == name
    :as_number(number) => words is ["as", word] and word.parse_digits(10) == number
  }
}
