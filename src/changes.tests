table Sample | text: Str {
  peer       | "peer a \{"
  setting    | "  as 1"
  rule       | "    from b tag 1:2 prepend 3"
  end        | "}"
  blank      | ""
}

fn file_of(samples: [Sample]) -> Text { samples.map(sample => "{sample.text}\n").join("") }

test "apart from its headers, it's the library's unified diff" (
  before: List<Sample>,
  after: List<Sample>,
) {
  (previous, current) = (file_of(before), file_of(after))
  printed = unified_diff(previous, current, syntax.Store("vault"), Scanner([]))
  header = if before == after { "" } else { "--- previous\n+++ new\n" }
  expect printed.replace("@@ peer a \{", "@@")
    == concat([header, diff.unified(previous, current, 3)])
}

// Each line says whether it's shown, whose stanza it opens, and whose reference it is.
table OldLine      | text: Str                          | shown: Bool | opens: Str? | owner: Str? {
  peer_a           | "peer a \{"                        | true        | "a"         | none
  peer_b           | "\tpeer  b \{ "                    | true        | "b"         | none
  secret_peer      | "peer tulip \{"                    | false       | "tulip"     | none
  no_brace         | "peer a"                           | false       | none        | none
  no_name          | "peer a! \{"                       | false       | none        | none
  reference_a      | "  auth-ref vault#a"               | true        | none        | "a"
  reference_b      | "auth-ref\tvault#b"                | true        | none        | "b"
  longer_reference | "  auth-ref vault#ab"              | false       | none        | none
  bare_reference   | "  auth-ref vault#"                | false       | none        | none
  other_store      | "  auth-ref safe#a"                | false       | none        | none
  with_comment     | "  auth-ref vault#a # rose"        | false       | none        | none
  rule             | "    from c tag 1:2 prepend 64500" | true        | none        | none
  secret_rule      | "    from tulips tag 1:2 discard"  | false       | none        | none
  class_a          | "class a \{"                       | true        | none        | none
  class_b          | " class\tb \{"                     | true        | none        | none
  secret_class     | "class tulip \{"                   | false       | none        | none
  bare_class       | "class a"                          | false       | none        | none
  marked_class     | "class @a \{"                      | false       | none        | none
  member           | "  member b"                       | true        | none        | none
  secret_member    | "  member tulip"                   | false       | none        | none
  two_members      | "  member b rose"                  | false       | none        | none
  marked_member    | "  member @b"                      | false       | none        | none
  class_rule       | "    from @c tag 1:2 discard"      | true        | none        | none
  secret_holder    | "    from @tulip tag 1:2 discard"  | false       | none        | none
  bare_mark        | "    from @ tag 1:2 discard"       | false       | none        | none
  two_marks        | "    from @@c tag 1:2 discard"     | false       | none        | none
  end              | "}"                                | true        | none        | none
}

test "a reference is only shown under its own peer, whatever else is above it" (
  lines: List<OldLine>,
) {
  var expected = List<Text>(), nearest: Str? = none
  for index, line in lines {
    nearest = line.opens else nearest
    is_shown = line.shown and (line.owner is none or line.owner == nearest)
    expected.push(if is_shown { "-{line.text}" } else { "-(line {index + 1} withheld)" })
  }

  previous = lines.map(line => "{line.text}\n").join("")
  secret = password.Password(1, "tulip")
  printed = unified_diff(previous, "", syntax.Store("vault"), Scanner([secret])).utf8_lossy()
  expect printed.lines().last_items(lines.size).join("\n") == expected.join("\n")
  expect not printed.contains("tulip")
}

type PeerName = a | b | c
data Outline { is_class: Bool, name: PeerName, has_first_entry: Bool, has_last_entry: Bool }

// An entry is a class's member or a peer's rule.
// Enough lines lie between the two entries and the heading for each to get a hunk of its own.
fn policy_of(outlines: [Outline]) -> Text {
  var text = ""
  for outline in outlines {
    keyword = if outline.is_class { "class" } else { "peer" }
    text.add("{keyword} {outline.name.name} \{\n")
    for entry in 0..18 {
      if (entry != 8 or outline.has_first_entry) and (entry != 17 or outline.has_last_entry) {
        text.add(
          if outline.is_class {
            "  member m{entry}\n"
          } else {
            "    from a tag 1:{entry} discard\n"
          }
        )
      }
    }

    text.add("}\n")
  }

  text
}

// The heading of the stanza or block that has the line at this index.
fn owner(lines: [Str], index: Int) -> Str {
  lines[..index + 1].last_where(line => line.ends_with("\{")) else panic("a heading is first")
}

fn first_index(range: Str) -> Int {
  (range[1..].cut(',').0.to_int() else panic("a range begins with a number")) - 1
}

test "a changed entry's peer or class is named in its hunk, by the header or by a line above it" (
  before: List<Outline>,
  after: List<Outline>,
) {
  (previous, current) = (policy_of(before), policy_of(after))
  printed = unified_diff(previous, current, syntax.Store("vault"), Scanner([])).utf8_lossy()

  (old_lines, new_lines) = (previous.lines(), current.lines())
  var old_index = 0, new_index = 0, named = ""
  for line in printed.trim_prefix("--- previous\n+++ new\n").lines() {
    if line.words().list() is ["@@", old_range, new_range, ..] {
      old_index = first_index(old_range)
      new_index = first_index(new_range)
      named = ""
    }

    named.add(line)
    if line.starts_with("-  ") { expect named.contains(owner(old_lines, old_index)) }
    if line.starts_with("+  ") { expect named.contains(owner(new_lines, new_index)) }
    if line[0] is ' ' | '-' { old_index += 1 }
    if line[0] is ' ' | '+' { new_index += 1 }
  }
}

// How someone may have left a heading in the previous output.
type Style = plain | indented | commented | bare

// `owner` is the heading of the line's stanza or block, as a header gives it.
data OwnedLine { text: Text, owner: Text, is_heading: Bool }

// Each outline follows a blank line, apart from the first.
fn owned_lines(outlines: [(Outline, Style)]) -> List<OwnedLine> {
  var lines = List<OwnedLine>()
  for (outline, style) in outlines {
    if lines.last()?.owner is some(above) {
      lines.push(OwnedLine { text: "", owner: above, is_heading: false })
    }

    written = policy_of([outline])
    heading = written.lines()[0]
    notice = "(line {lines.size + 1} withheld)"
    (text, shown) = match style {
      :plain => ("{heading}", "{heading}")
      :indented => ("\t{heading} ", "{heading}")
      :commented => ("{heading} # note", notice)
      :bare => ("{heading.cut(' ').0}", notice)
    }

    lines.push(OwnedLine { text, owner: shown, is_heading: true })
    for line in written.lines()[1..] {
      lines.push(OwnedLine { text: line, owner: shown, is_heading: false })
    }
  }

  lines
}

// Goes by the first removed line and the first added line of the hunk's first change. If it has
// only one of those, and that's no heading, the other text's owner is that of the line above.
fn right_header(hunk: Str, old_lines: [OwnedLine], new_lines: [OwnedLine]) -> Text {
  ranges = hunk.words().list()
  var old_index = first_index(ranges[0]), new_index = first_index(ranges[1])
  var removed: OwnedLine? = none, added: OwnedLine? = none
  for line in hunk.lines()[1..] {
    if line[0] == ' ' and (removed else added) is not none { break }
    if line[0] == '-' and line != "-" and removed is none { removed = old_lines[old_index] }
    if line[0] == '+' and line != "+" and added is none { added = new_lines[new_index] }
    if line[0] is ' ' | '-' { old_index += 1 }
    if line[0] is ' ' | '+' { new_index += 1 }
  }

  if added is none and removed is some(line) and line.is_heading { return line.owner }
  if removed is none and added is some(line) and line.is_heading { return line.owner }

  old_owner = removed?.owner else old_lines[old_index - 1].owner
  new_owner = added?.owner else new_lines[new_index - 1].owner
  if old_owner == new_owner { old_owner } else { "{old_owner} -> {new_owner}" }
}

test "a header names just the owners of its hunk's first change" (
  before: List<(Outline, Style)>,
  after: List<Outline>,
  has_mark: Bool,
) {
  old_lines = owned_lines(before)
  new_lines = owned_lines(after.map(outline => (outline, Style.plain)))
  previous = old_lines.map(line => "{line.text}\n").join("")
  current = new_lines.map(line => "{line.text}\n").join("")

  // A first line that has a byte-order mark is withheld, like one that has a comment.
  mark = if has_mark and before.first() is some((_, :commented)) { "\u{feff}" } else { "" }
  printed =
    unified_diff("{mark}{previous}", current, syntax.Store("vault"), Scanner([])).utf8_lossy()
  for hunk in printed.split_text("\n@@ ").list()[1..] {
    expect hunk.lines()[0].cut_text(" @@ ").1 == right_header(hunk, old_lines, new_lines)
  }
}
