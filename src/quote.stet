// The wrong word that an error may show.
import ./input { Refusal }
import ./password { Password, Scanner }

// README.md promises this limit. A longer word is left out and never cut short, so that whatever an
// error shows can be searched for in the file.
const max_word_bytes = 40

// Anything but printable ASCII could garble a terminal.
pub type Word = Text
  where it.size <= max_word_bytes
    and it.bytes.all(byte => ' ' <= byte <= '~')
    and looks_like_tag_or_class(it)

// A word that doesn't look meant for a class or a tag may be a password that no search would find.
fn looks_like_tag_or_class(word: [u8]) -> Bool {
  word.starts_with("@") or (word.has(':') and not word.any(byte => byte.is_letter()))
}

// `line` is the text that the word is from.
pub data Quote { word: Word, line: [u8] }

// Returns the word that the refusal of this file points to, if there is one and it's fit to print.
pub fn find(file: [u8], refusal: Refusal) -> Quote? {
  claim if result is some(found) { is_from(file, refusal, found.line, found.word) }

  number = try refusal.word_number
  lines = input.lines(file)
  line = lines.first_where(line => line.number == refusal.line) else panic("it's this file's line")
  word = line.words()[number - 1]
  Quote { word: try Word.of(try word.utf8()), line: line.text }
}

// `quoting` is the error with the word, and `plain` is the same error with its number alone.
pub fn Quote.exposes_any(self, passwords: [Password], quoting: [u8], plain: [u8]) -> Bool {
  claim result == any password in passwords {
    not password.is_safe_from_quote(@line, @word, quoting, plain)
  }

  var partly_shown = List<read Password>()
  for index, password in passwords {
    invariant every listed in partly_shown {
      listed.has_part_in(@word) and any given in passwords { identical(given, listed) }
    }

    invariant every earlier in passwords[..index] {
      earlier.is_safe_from_quote(@line, @word, quoting, plain)
        or (earlier.leaks_in_quote(@line)
          and any listed in partly_shown { identical(listed, earlier) })
    }

    if password.leaks_in_quote(@word) { return true }

    // A password may run across the word's edge, as `99)` does.
    if password.leaks_in_quote(quoting) and not password.leaks_in_quote(plain) { return true }
    if password.has_part_in(@word) { partly_shown.push(password) }
  }

  // One that has spaces is split into several words when it's pasted into a line. The line may be
  // long, so it's searched only once.
  Scanner(partly_shown).any_leaks_in_quote(@line)
}

// The text is that of the line that the refusal names, and the word has the refusal's number there.
pub spec fn is_from(file: [u8], refusal: Refusal, text: [u8], word: [u8]) -> Bool {
  opaque
  refusal.word_number is some(number)
    and (any line in input.lines(file) { line.number == refusal.line and line.text == text })
    and 1 <= number <= text.word_list().size
    and text.word_list()[number - 1] == word
}
