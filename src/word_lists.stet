// Lemmas about how a text splits into words.

pub spec fn is_word(word: [u8]) -> Bool {
  word.size > 0 and every byte in word { not byte.is_space() }
}

pub proof fn one_word(word: [u8]) {
  require is_word(word)
  claim word.word_list() == [word]
}

pub proof fn words_join(before: [u8], space: u8, after: [u8]) {
  require space.is_space()
  claim (before + [space] + after).word_list() == before.word_list() + after.word_list()
  decreases before.size

  start = before.word_start(0)
  if start < before.size {
    end = before.word_end(start + 1)
    words_join(before[end..], space, after)
  }
}

pub proof fn indent_is_skipped(indent: [u8], text: [u8]) {
  require every byte in indent { byte == ' ' }
  claim (indent + text).word_list() == text.word_list()

  if indent.size > 0 { indent_is_skipped(indent[1..], text) }
}
