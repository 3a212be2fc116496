// The wrong word that an error may show.
import ./input { Refusal }
import ./password { Password }

const max_word_bytes = 40  // This limit comes from the ticket.

// Anything but printable ASCII could garble a terminal.
pub type Word = Text where it.size <= max_word_bytes and it.bytes.all(byte => ' ' <= byte <= '~')

// `line` is the text that the word is from.
pub data Quote { word: Word, line: [u8] }

// Returns the word that the refusal of this file points to, if there is one and it's fit to print.
pub fn find(file: [u8], refusal: Refusal) -> Quote? {
  number = try refusal.word
  lines = input.lines(file)
  line = lines.first_where(line => line.number == refusal.line) else panic("it's this file's line")
  word = line.words()[number - 1]
  Quote { word: try Word.of(try word.utf8()), line: line.text }
}

// `quoting` is the error with the word, and `plain` is the same error with its number alone.
pub fn Quote.exposes(self, password: Password, quoting: [u8], plain: [u8]) -> Bool {
  password.can_be_read_in(@word)
    // A password may run across the word's edge, as `99)` does.
    or (password.can_be_read_in(quoting) and not password.can_be_read_in(plain))
    // One that has spaces is split into several words when it's pasted into a line.
    or (password.has_part_in(@word) and password.can_be_read_in(@line))
}
