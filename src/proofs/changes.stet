// Steps in the proof that the previous output is redacted before it's compared.
part of changes

spec fn has_whole_lines(text: [u8], count: Int) -> Bool {
  text.parts('\n').size == count + 1 and (text.size == 0 or text[text.size - 1] == '\n')
}

proof fn one_more_line(text: [u8], count: Int, line: [u8], vocabulary: Vocabulary) {
  require is_redacted(text, vocabulary), has_whole_lines(text, count)
  require line == "(line {count + 1} withheld)" or has_only_known_words(line, vocabulary)
  claim is_redacted(text + line + "\n", vocabulary)
    and has_whole_lines(text + line + "\n", count + 1)

  if text.size > 0 {
    body = text[..text.size - 1]
    parts_join(body, '\n', [])
  }
}

proof fn lines_have_no_breaks(text: [u8]) {
  claim every line in text.line_list() { not line.has('\n') }
}
