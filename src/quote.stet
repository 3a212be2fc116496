// The wrong word that an error may show.
import ./input { Refusal }
import ./password { Password, is_readable }

const max_word_bytes = 40  // This limit comes from the ticket.

// Anything but printable ASCII could garble a terminal.
pub type Word = Text where it.size <= max_word_bytes and it.bytes.all(byte => ' ' <= byte <= '~')

// `line` is the text that the word is from.
pub data Quote { word: Word, line: [u8] }

// Returns the word that the refusal of this file points to, if there is one and it's fit to print.
pub fn find(file: [u8], refusal: Refusal) -> Quote? {
  claim if result is some(found) { is_from(file, refusal, found.line, found.word) }

  number = try refusal.word
  lines = input.lines(file)
  line = lines.first_where(line => line.number == refusal.line) else panic("it's this file's line")
  word = line.words()[number - 1]
  Quote { word: try Word.of(try word.utf8()), line: line.text }
}

// `quoting` is the error with the word, and `plain` is the same error with its number alone.
pub fn Quote.exposes(self, password: Password, quoting: [u8], plain: [u8]) -> Bool {
  claim every secret: List<u8> {
    if password.equals(secret) {
      result == not keeps_secret(secret, @line, @word, quoting, plain)
    }
  }

  password.can_be_read_in(@word)
    // A password may run across the word's edge, as `99)` does.
    or (password.can_be_read_in(quoting) and not password.can_be_read_in(plain))
    // One that has spaces is split into several words when it's pasted into a line.
    or (password.has_part_in(@word) and password.can_be_read_in(@line))
}

// The text is that of the line that the refusal names, and the word has the refusal's number there.
pub spec fn is_from(file: [u8], refusal: Refusal, text: [u8], word: [u8]) -> Bool {
  opaque
  refusal.word is some(number)
    and (any line in input.lines(file) { line.number == refusal.line and line.text == text })
    and 1 <= number <= text.word_list().size
    and text.word_list()[number - 1] == word
}

// The secret isn't in the word, and is only in the error if it would be there without the word. If
// it's on the word's line, the word has none of its parts.
pub spec fn keeps_secret(secret: [u8], line: [u8], word: [u8], quoting: [u8], plain: [u8]) -> Bool {
  opaque
  not is_readable(word, secret)
    and (not is_readable(quoting, secret) or is_readable(plain, secret))
    and if is_readable(line, secret) {
      every part in secret.word_list() { not word.contains(part) }
    }
}
