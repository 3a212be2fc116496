// The provider's published scheme: its regions, and what each tag asks for.
import ./input { AsNumber, Line, Name }
import ./tag { Tag }

pub type Times = Int where it >= 1
pub type Action = prepend(Times) | no_announce | discard

// The peers that an action applies to.
pub type Scope = everywhere | region(Name) | as_number(AsNumber)

pub data Meaning { action: Action, scope: Scope }
pub data Scheme { regions: Set<Text>, meanings: Map<Tag, Meaning> }

pub fn parse(file: [u8]) -> Scheme {
  lines = input.lines(file)
  regions = parse_regions(lines)

  var meanings = Map<Tag, Meaning>()
  for line in lines {
    words = line.words()
    if words[0] == "regions" { continue }

    defined = tag.parse(words[0]) else fail line.refusal(:bad_tag)
    meaning = parse_meaning(line, words[1..])
    if meaning.scope is :region(name) and not regions.has(name) {
      fail line.refusal(:unknown_region)
    }

    if meanings.has(defined) { fail line.refusal(:repeated_tag) }
    meanings[defined] = meaning
  }

  Scheme { regions, meanings }
}

// Regions have to be listed, so that a misspelled one can't quietly match no peer.
fn parse_regions(lines: [Line]) -> Set<Text> {
  var regions = Set<Text>()
  for line in lines {
    words = line.words()
    if words[0] != "regions" { continue }
    for name in words[1..] {
      regions.add(input.parse_name(name) else fail line.refusal(:bad_name))
    }
  }

  regions
}

fn parse_meaning(line: Line, words: [[u8]]) -> Meaning {
  match words {
    ["discard"] => Meaning { action: :discard, scope: :everywhere }
    ["no-announce", ..] => Meaning { action: :no_announce, scope: parse_scope(line, words[1..]) }
    ["prepend", count, ..] => {
      times = parse_times(count) else fail line.refusal(:bad_times)
      Meaning { action: :prepend(times), scope: parse_scope(line, words[2..]) }
    }
    else => fail line.refusal(:bad_action)
  }
}

fn parse_times(word: [u8]) -> Times? { Times.of(try word.parse_digits(10)) }

fn parse_scope(line: Line, words: [[u8]]) -> Scope {
  match words {
    [] => :everywhere
    ["region", name] => :region(input.parse_name(name) else fail line.refusal(:bad_name))
    ["as", number] =>
      :as_number(input.parse_as_number(number) else fail line.refusal(:bad_as_number))
    else => fail line.refusal(:bad_scope)
  }
}
