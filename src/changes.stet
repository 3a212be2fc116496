// The diff between the previous output and the new one.
import diff { Row }
import ./password { Scanner }
import ./syntax
import ./vocabulary { Vocabulary }

part proofs/changes

const context_lines = 3

// Returns a unified diff, which is empty if nothing has changed.
pub fn describe(
  previous: [u8],
  current: [u8],
  store: syntax.Store,
  scanner: Scanner,
  vocabulary: Vocabulary,
) -> List<u8> {
  // What's compared with the policy has no word from the previous output but the vocabulary's.
  claim before diff.lines(compared, policy, _, _) {
    is_redacted(compared, vocabulary) and policy == current
  }

  // The diff is made from that comparison alone, so nothing else of the previous output is in it.
  claim any diff.lines(_, _, _, _) returned rows {
    any hunks_of(given) returned hunks { given == rows and result == hunks }
  }

  shown = without_secrets(previous, store, scanner, vocabulary)
  hunks_of(diff.lines(shown, current, context_lines))
}

fn hunks_of(rows: [Row]) -> List<u8> {
  var output = List<u8>()

  // A long stanza's first line is seldom in the context, so each hunk's header names its peer.
  var old_peer: [u8] = [], new_peer: [u8] = [], hunk_heading: List<u8>? = none, hunk_start = 0
  for index, row in rows {
    for line in row.text.lines() {
      if not line.starts_with("peer ") { continue }
      if row.kind is not :added { old_peer = line }
      if row.kind is not :removed { new_peer = line }
    }

    if row.kind is :added | :removed and hunk_heading is none {
      hunk_heading = heading_for(row, old_peer, new_peer)
    }

    if row.kind is :collapsed or index == rows.size - 1 {
      if hunk_heading.take() is some(peer) {
        write_hunk(edit output, rows[hunk_start..index + 1], peer)
      }

      hunk_start = index + 1
    }
  }

  output
}

// A diff may line up one peer's old stanza with another's new one, and then both are named.
fn heading_for(first_change: Row, old_peer: [u8], new_peer: [u8]) -> List<u8> {
  if first_change.text.starts_with("peer ") { return first_change.text.trim() }
  if old_peer.is_empty() or old_peer == new_peer { return new_peer }
  if new_peer.is_empty() { return old_peer }
  concat([old_peer, " -> ", new_peer])
}

fn write_hunk(edit output: List<u8>, rows: [Row], heading: [u8]) {
  if output.is_empty() { output.extend("--- previous\n+++ new\n") }
  diff.write_hunk_with_heading(edit output, rows, heading)
}

// Somebody may have edited a password into the previous output, and it may be an old one that the
// scanner doesn't know. So a line is only kept if it has a form that this program writes, and a
// word of it only if that's in the vocabulary.
fn without_secrets(
  previous: [u8],
  store: syntax.Store,
  scanner: Scanner,
  vocabulary: Vocabulary,
) -> List<u8> {
  claim is_redacted(result, vocabulary)

  var shown = List<u8>()

  // Most lines are rules that every stanza repeats, so this saves checking them again.
  var harmless = Set<List<u8>>()
  for index, line in previous.lines() {
    invariant is_redacted(shown, vocabulary) and has_whole_lines(shown, index)
    invariant every kept in harmless { has_only_known_words(kept, vocabulary) }

    spec above = shown
    proof lines_have_no_breaks(previous)
    if harmless.has(line) {
      shown.extend(line)
    } else if not syntax.is_output_line(line, store) or scanner.find(line) is not none {
      shown.extend("(line {index + 1} withheld)")
    } else if line.words().all(word => vocabulary.has(word)) {
      harmless.add(line)
      shown.extend(line)
    } else {
      shown.extend(without_unknown_words(line, vocabulary))
    }

    proof one_more_line(above, index, shown[above.size..], vocabulary)
    shown.push('\n')
  }

  shown
}

fn without_unknown_words(line: [u8], vocabulary: Vocabulary) -> List<u8> {
  claim has_only_known_words(result, vocabulary)

  var shown = List.filled(line.size - line.trim_start().size, u8(' '))
  for index, word in line.words().list() {
    invariant index > 0 or every byte in shown { byte == ' ' }

    if index > 0 { shown.push(' ') }
    shown.extend(if vocabulary.has(word) { word } else { "(withheld)".bytes })
  }

  shown
}

// Each line is a notice that it was withheld, or has only words of the vocabulary and "(withheld)".
spec fn is_redacted(text: [u8], vocabulary: Vocabulary) -> Bool {
  every index, line in text.parts('\n') {
    line == "(line {index + 1} withheld)" or has_only_known_words(line, vocabulary)
  }
}

spec fn has_only_known_words(line: [u8], vocabulary: Vocabulary) -> Bool {
  opaque
  not line.has('\n')
    and every word in line.word_list() { word == "(withheld)" or vocabulary.allows(word) }
}
