// The diff between the previous output and the new one.
import diff { Row }
import ./input { Name }
import ./password { Scanner }
import ./policy { Policy }
import ./syntax

const context_lines = 3

// The result is empty if nothing has changed.
pub fn unified_diff(
  previous: [u8],
  current: [u8],
  store: syntax.Store,
  scanner: Scanner,
) -> List<u8> {
  // What's compared with the policy is the previous output, with just the right lines withheld.
  claim before diff.lines(compared, wanted, _, _) {
    compared == redacted(previous.line_list(), store, scanner) and wanted == current
  }

  // The diff is made from that comparison, and from which old lines are headings. So no other text
  // of the previous output is in it.
  claim any diff.lines(_, _, _, _) returned rows {
    any hunks_of(given, _) returned hunks { given == rows and result == hunks }
  }

  // These two treat a byte-order mark differently, but number the lines alike. `shown` leaves it on
  // the first line, which is then withheld, since this program writes none. `all_lines` drops it,
  // so that the line can still be a heading.
  shown = without_secrets(previous, store, scanner)
  is_old_heading = input.all_lines(previous).map(line => is_heading(line))
  hunks_of(diff.lines(shown, current, context_lines), is_old_heading)
}

// A heading is the first line of a stanza or a block, however someone may have edited it.
fn is_heading(line: [u8]) -> Bool { line.words().first() is some("peer" | "class") }

// `is_old_heading` has an entry for each old line, since a withheld one doesn't show what it is.
fn hunks_of(rows: [Row], is_old_heading: [Bool]) -> List<u8> {
  var output = List<u8>(), above = Headings {}

  // Hunks take turns with the collapsed rows that part them, which have no change.
  for run in rows.chunks_by(row => row.kind is :collapsed) {
    if find_first_change(run) is some(index) {
      headings = above.after(run[..index + 1], is_old_heading)
      write_hunk(edit output, run, header_for(run[index..], headings, is_old_heading))
    }

    above = above.after(run, is_old_heading)
  }

  output
}

// The latest heading of each text at some point in the diff. It's empty until that text has one.
type Headings { previous: [u8] = [], current: [u8] = [] }

fn Headings.after(self, rows: [Row], is_old_heading: [Bool]) -> Headings {
  var previous = @previous, current = @current
  for row in rows {
    for offset, line in row.text.lines() {
      if row.kind is not :added and is_old_heading[row.old_line - 1 + offset] {
        previous = line.trim()
      }

      if row.kind is not :removed and is_heading(line) { current = line }
    }
  }

  Headings { previous, current }
}

// A blank line lies between two stanzas, so it only counts if the hunk changes nothing else.
fn find_first_change(rows: [Row]) -> Int? {
  rows.find_where(row => is_change(row) and not is_blank(row))
    else rows.find_where(row => is_change(row))
}

fn is_change(row: Row) -> Bool { row.kind is :added | :removed }

fn is_blank(row: Row) -> Bool { row.text.trim().is_empty() }

// A long stanza's or block's heading is seldom in the context, so each hunk's header has it. The
// rows begin with the hunk's first change, and the headings are those at that row.
fn header_for(rows: [Row], headings: Headings, is_old_heading: [Bool]) -> List<u8> {
  first = rows[0]
  is_removal = first.kind is :removed
  added = first_added(rows)

  // The change adds a stanza or a block, either in place of some old lines or between two.
  if added is some(line) and is_heading(line) {
    return if is_removal { both_headings(headings.previous, line) } else { line }
  }

  // It removes one, and puts nothing in its place.
  if added is none and is_removal and is_old_heading[first.old_line - 1] {
    return headings.previous
  }

  both_headings(headings.previous, headings.current)
}

// The first line that isn't blank among those added by the change that the rows begin with.
fn first_added(rows: [Row]) -> [u8]? {
  for row in rows {
    if not is_change(row) { break }
    if row.kind is :added and not is_blank(row) { return row.text.trim() }
  }

  none
}

// A diff may line up an old stanza or block with another's new one, and then both are named.
fn both_headings(old_heading: [u8], new_heading: [u8]) -> List<u8> {
  if old_heading.is_empty() or old_heading == new_heading { return new_heading }
  if new_heading.is_empty() { return old_heading }
  concat([old_heading, " -> ", new_heading])
}

fn write_hunk(edit output: List<u8>, rows: [Row], header: [u8]) {
  if output.is_empty() { output.extend("--- previous\n+++ new\n") }
  diff.write_hunk_with_heading(edit output, rows, header)
}

// Somebody may have edited a password into the previous output, and it may be an old one that the
// scanner doesn't know. So a line is only kept if this program could have written it there.
fn without_secrets(previous: [u8], store: syntax.Store, scanner: Scanner) -> List<u8> {
  spec lines = previous.line_list()
  claim result == redacted(lines, store, scanner)

  var shown = List<u8>(), peer_name: Name? = none

  // Most lines are rules that every stanza repeats, so this saves checking them again. It holds
  // nothing else, since whether a reference is kept depends on the `peer` line above it.
  var harmless_rules = Set<List<u8>>()
  for index, line in previous.lines() {
    invariant shown == redacted(lines[..index], store, scanner)
    invariant peer_name == syntax.nearest_peer(syntax.rows_in(lines[..index]))
    invariant every rule in harmless_rules {
      rule.word_list() is ["from", ..] and not is_withheld(rule, [], store, scanner)
    }

    if harmless_rules.has(line) {
      shown.extend(line)
    } else {
      words = line.words().list()
      if syntax.peer_opened_by(words) is some(name) { peer_name = name }
      if syntax.is_output_line(words, store, peer_name) and scanner.find_in_output(line) is none {
        if words is ["from", ..] { harmless_rules.add(line) }
        shown.extend(line)
      } else {
        shown.extend("(line {index + 1} withheld)")
      }
    }

    shown.push('\n')
  }

  shown
}

// Each line is there whole, or is replaced by a notice that has only its number.
spec fn redacted(lines: [List<u8>], store: syntax.Store, scanner: Scanner) -> List<u8> {
  line = lines.last() else return []
  above = lines[..lines.size - 1]
  notice = "(line " + signed_decimal(lines.size) + " withheld)"
  redacted(above, store, scanner)
    + (if is_withheld(line, above, store, scanner) { notice } else { line })
    + "\n"
}

spec fn is_withheld(line: [u8], above: [List<u8>], store: syntax.Store, scanner: Scanner) -> Bool {
  (any password in scanner.passwords { password.leaks_in_output(line) })
    or not syntax.passes(line.word_list(), syntax.rows_in(above), store)
}

// A reviewer sees every line of a policy that this program wrote with the same store, whatever its
// inputs were, unless that line has a current password.
pub proof fn own_output_is_shown(
  previous: [u8],
  compiled: Policy,
  store: syntax.Store,
  scanner: Scanner,
) {
  require syntax.spells(previous, compiled, store)

  spec lines = previous.line_list()
  claim every i in 0..lines.size {
    if is_withheld(lines[i], lines[..i], store, scanner) {
      any password in scanner.passwords { password.leaks_in_output(lines[i]) }
    }
  }

  syntax.policy_passes(previous, compiled, store)
}
