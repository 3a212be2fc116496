table Sample | text: Str {
  peer       | "peer a \{"
  setting    | "  as 1"
  rule       | "    from b tag 1:2 prepend 3"
  end        | "}"
  blank      | ""
}

fn file_of(samples: [Sample]) -> Text { samples.map(sample => "{sample.text}\n").join("") }

test "apart from its headers, it's the library's unified diff" (
  before: List<Sample>,
  after: List<Sample>,
) {
  (previous, current) = (file_of(before), file_of(after))
  described = describe(previous, current, syntax.Store("vault"), Scanner([]))
  header = if before == after { "" } else { "--- previous\n+++ new\n" }
  expect described.replace("@@ peer a \{", "@@")
    == concat([header, diff.unified(previous, current, 3)])
}

// Each line says whether it's shown, whose stanza it opens, and whose reference it is.
table OldLine      | text: Str                          | shown: Bool | opens: Str? | owner: Str? {
  peer_a           | "peer a \{"                        | true        | "a"         | none
  peer_b           | "\tpeer  b \{ "                    | true        | "b"         | none
  secret_peer      | "peer tulip \{"                    | false       | "tulip"     | none
  no_brace         | "peer a"                           | false       | none        | none
  no_name          | "peer a! \{"                       | false       | none        | none
  reference_a      | "  auth-ref vault#a"               | true        | none        | "a"
  reference_b      | "auth-ref\tvault#b"                | true        | none        | "b"
  longer_reference | "  auth-ref vault#ab"              | false       | none        | none
  bare_reference   | "  auth-ref vault#"                | false       | none        | none
  other_store      | "  auth-ref safe#a"                | false       | none        | none
  with_comment     | "  auth-ref vault#a # rose"        | false       | none        | none
  rule             | "    from c tag 1:2 prepend 64500" | true        | none        | none
  secret_rule      | "    from tulips tag 1:2 discard"  | false       | none        | none
  class_a          | "class a \{"                       | true        | none        | none
  class_b          | " class\tb \{"                     | true        | none        | none
  secret_class     | "class tulip \{"                   | false       | none        | none
  bare_class       | "class a"                          | false       | none        | none
  marked_class     | "class @a \{"                      | false       | none        | none
  member           | "  member b"                       | true        | none        | none
  secret_member    | "  member tulip"                   | false       | none        | none
  two_members      | "  member b rose"                  | false       | none        | none
  marked_member    | "  member @b"                      | false       | none        | none
  class_rule       | "    from @c tag 1:2 discard"      | true        | none        | none
  secret_holder    | "    from @tulip tag 1:2 discard"  | false       | none        | none
  bare_mark        | "    from @ tag 1:2 discard"       | false       | none        | none
  two_marks        | "    from @@c tag 1:2 discard"     | false       | none        | none
  end              | "}"                                | true        | none        | none
}

test "a reference is only shown under its own peer, whatever else is above it" (
  lines: List<OldLine>,
) {
  var expected = List<Text>(), nearest: Str? = none
  for index, line in lines {
    nearest = line.opens else nearest
    is_shown = line.shown and (line.owner is none or line.owner == nearest)
    expected.push(if is_shown { "-{line.text}" } else { "-(line {index + 1} withheld)" })
  }

  previous = lines.map(line => "{line.text}\n").join("")
  secret = password.Password(1, "tulip")
  described = describe(previous, "", syntax.Store("vault"), Scanner([secret])).utf8_lossy()
  expect described.lines().last_items(lines.size).join("\n") == expected.join("\n")
  expect not described.contains("tulip")
}

type PeerName = a | b | c
data Outline { is_class: Bool, name: PeerName, has_first_entry: Bool, has_last_entry: Bool }

// An entry is a class's member or a peer's rule.
// Enough lines lie between the two entries and the heading for each to get a hunk of its own.
fn policy_of(outlines: [Outline]) -> Text {
  var text = ""
  for outline in outlines {
    keyword = if outline.is_class { "class" } else { "peer" }
    text.add("{keyword} {outline.name.name} \{\n")
    for entry in 0..18 {
      if (entry != 8 or outline.has_first_entry) and (entry != 17 or outline.has_last_entry) {
        text.add(
          if outline.is_class {
            "  member m{entry}\n"
          } else {
            "    from a tag 1:{entry} discard\n"
          }
        )
      }
    }

    text.add("}\n")
  }

  text
}

// The heading of the stanza or block that has the line at this index.
fn owner(lines: [Str], index: Int) -> Str {
  lines[..index + 1].last_where(line => line.ends_with("\{")) else panic("a heading is first")
}

fn first_index(range: Str) -> Int {
  (range[1..].cut(',').0.to_int() else panic("a range begins with a number")) - 1
}

test "a changed entry's peer or class is named in its hunk, by the header or by a line above it" (
  before: List<Outline>,
  after: List<Outline>,
) {
  (previous, current) = (policy_of(before), policy_of(after))
  described = describe(previous, current, syntax.Store("vault"), Scanner([])).utf8_lossy()

  (old_lines, new_lines) = (previous.lines(), current.lines())
  var old_index = 0, new_index = 0, named = ""
  for line in described.trim_prefix("--- previous\n+++ new\n").lines() {
    if line.words().list() is ["@@", old_range, new_range, ..] {
      old_index = first_index(old_range)
      new_index = first_index(new_range)
      named = ""
    }

    named.add(line)
    if line.starts_with("-  ") { expect named.contains(owner(old_lines, old_index)) }
    if line.starts_with("+  ") { expect named.contains(owner(new_lines, new_index)) }
    if line[0] is ' ' | '-' { old_index += 1 }
    if line[0] is ' ' | '+' { new_index += 1 }
  }
}
