// The diff between the previous output and the new one.
import diff { Row }
import ./input { Name }
import ./password { Scanner }
import ./policy { Policy }
import ./syntax

const context_lines = 3

// Returns a unified diff, which is empty if nothing has changed.
pub fn describe(previous: [u8], current: [u8], store: syntax.Store, scanner: Scanner) -> List<u8> {
  // What's compared with the policy is the previous output, with just the right lines withheld.
  claim before diff.lines(compared, wanted, _, _) {
    compared == redacted(previous.line_list(), store, scanner) and wanted == current
  }

  // The diff is made from that comparison, and from which old lines are headings. So no other text
  // of the previous output is in it.
  claim any diff.lines(_, _, _, _) returned rows {
    any hunks_of(given, _) returned hunks { given == rows and result == hunks }
  }

  shown = without_secrets(previous, store, scanner)
  is_old_heading = input.all_lines(previous).map(line => is_heading(line))
  hunks_of(diff.lines(shown, current, context_lines), is_old_heading)
}

// `is_old_heading` has an entry for each old line, since a withheld one doesn't show what it is.
fn hunks_of(rows: [Row], is_old_heading: [Bool]) -> List<u8> {
  var output = List<u8>()

  // A long stanza's or block's first line is seldom in the context, so each hunk's header has it.
  var old_heading: [u8] = [], new_heading: [u8] = [], hunk_heading: List<u8>? = none, hunk_start = 0
  var is_settled = false
  for index, row in rows {
    for offset, line in row.text.lines() {
      if row.kind is not :added and is_old_heading[row.old_line - 1 + offset] {
        old_heading = line.trim()
      }

      if row.kind is not :removed and is_heading(line) { new_heading = line }
    }

    // A blank line lies between two stanzas, so it only decides a header if nothing else does.
    if row.kind is :added | :removed and not is_settled {
      if not is_blank(row) {
        hunk_heading = heading_for(rows[index..], is_old_heading, old_heading, new_heading)
        is_settled = true
      } else if hunk_heading is none {
        hunk_heading = both_headings(old_heading, new_heading)
      }
    }

    if row.kind is :collapsed or index == rows.size - 1 {
      if hunk_heading.take() is some(heading) {
        write_hunk(edit output, rows[hunk_start..index + 1], heading)
      }

      hunk_start = index + 1
      is_settled = false
    }
  }

  output
}

fn is_heading(line: [u8]) -> Bool { line.words().first() is some("peer" | "class") }

fn is_blank(row: Row) -> Bool { row.text.trim().is_empty() }

// The rows begin with a hunk's first change, and the headings are those in force at that row.
fn heading_for(
  rows: [Row],
  is_old_heading: [Bool],
  old_heading: [u8],
  new_heading: [u8],
) -> List<u8> {
  first = rows[0]
  added = first_added(rows)
  if added is some(line) and is_heading(line) {
    return if first.kind is :removed { both_headings(old_heading, line) } else { line }
  }

  if added is none and is_old_heading[first.old_line - 1] { return old_heading }
  both_headings(old_heading, new_heading)
}

// The first line that isn't blank among those added by the change that the rows begin with.
fn first_added(rows: [Row]) -> [u8]? {
  for row in rows {
    if row.kind is :same | :collapsed { break }
    if row.kind is :added and not is_blank(row) { return row.text.trim() }
  }

  none
}

// A diff may line up an old stanza or block with another's new one, and then both are named.
fn both_headings(old_heading: [u8], new_heading: [u8]) -> List<u8> {
  if old_heading.is_empty() or old_heading == new_heading { return new_heading }
  if new_heading.is_empty() { return old_heading }
  concat([old_heading, " -> ", new_heading])
}

fn write_hunk(edit output: List<u8>, rows: [Row], heading: [u8]) {
  if output.is_empty() { output.extend("--- previous\n+++ new\n") }
  diff.write_hunk_with_heading(edit output, rows, heading)
}

// Somebody may have edited a password into the previous output, and it may be an old one that the
// scanner doesn't know. So a line is only kept if this program could have written it there.
fn without_secrets(previous: [u8], store: syntax.Store, scanner: Scanner) -> List<u8> {
  spec lines = previous.line_list()
  claim result == redacted(lines, store, scanner)

  var shown = List<u8>(), peer_name: Name? = none

  // Most lines are rules that every stanza repeats, so this saves checking them again. It holds
  // nothing else, since whether a reference is kept depends on the heading above it.
  var harmless_rules = Set<List<u8>>()
  for index, line in previous.lines() {
    invariant shown == redacted(lines[..index], store, scanner)
    invariant peer_name == syntax.nearest_peer(syntax.rows_in(lines[..index]))
    invariant every rule in harmless_rules {
      rule.word_list() is ["from", ..] and not is_withheld(rule, [], store, scanner)
    }

    if harmless_rules.has(line) {
      shown.extend(line)
    } else {
      words = line.words().list()
      if syntax.heading_name(words) is some(name) { peer_name = name }
      if syntax.is_output_line(words, store, peer_name) and scanner.find(line) is none {
        if words is ["from", ..] { harmless_rules.add(line) }
        shown.extend(line)
      } else {
        shown.extend("(line {index + 1} withheld)")
      }
    }

    shown.push('\n')
  }

  shown
}

// Each line is there whole, or is replaced by a notice that has only its number.
spec fn redacted(lines: [List<u8>], store: syntax.Store, scanner: Scanner) -> List<u8> {
  line = lines.last() else return []
  above = lines[..lines.size - 1]
  notice = "(line " + signed_decimal(lines.size) + " withheld)"
  redacted(above, store, scanner)
    + (if is_withheld(line, above, store, scanner) { notice } else { line })
    + "\n"
}

spec fn is_withheld(line: [u8], above: [List<u8>], store: syntax.Store, scanner: Scanner) -> Bool {
  (any password in scanner.passwords { password.is_in(line) })
    or not syntax.passes(line.word_list(), syntax.rows_in(above), store)
}

// A reviewer sees every line of a policy that this program wrote with the same store, whatever its
// inputs were, unless that line has a current password.
pub proof fn own_output_is_shown(
  previous: [u8],
  compiled: Policy,
  store: syntax.Store,
  scanner: Scanner,
) {
  require syntax.spells(previous, compiled, store)

  spec lines = previous.line_list()
  claim every i in 0..lines.size {
    if is_withheld(lines[i], lines[..i], store, scanner) {
      any password in scanner.passwords { password.is_in(lines[i]) }
    }
  }

  syntax.policy_passes(previous, compiled, store)
}
