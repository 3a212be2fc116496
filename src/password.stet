// Session passwords. Only this module can look inside one, and nothing here gives one back.
//
// There are two checks. The names with `output` in them guard the policy and the diff, and those
// with `quote` guard the wrong word that an error may show.

sealed Hidden

// `line` is where the list of peers has it.
pub type Password { pub readonly line: Int, hidden: Hidden<List<u8>> }

pub fn Password.new(line: Int, bytes: [u8]) -> Password {
  claim result.line == line and result.bytes() == bytes

  Password { line, hidden: Hidden(copy bytes) }
}

fn Password.bytes(self) -> [u8] { reveal @hidden }

pub spec fn Password.equals(self, secret: [u8]) -> Bool { @bytes() == secret }

pub spec fn Password.leaks_in_output(self, text: [u8]) -> Bool { output_leaks(text, @bytes()) }

// The text has the secret as it is, or one of its lines has it percent-encoded.
pub spec fn output_leaks(text: [u8], secret: [u8]) -> Bool {
  text.contains(secret) or any line in text.parts('\n') { encodes(line, secret) }
}

// The line has the secret once it has been percent-decoded, one or more times. The last round
// may be a URL's query, in which a plus stands for a space.
spec fn encodes(line: [u8], secret: [u8]) -> Bool {
  decreases line.size

  decoded = line.percent_decoded_leniently(false)
  decoded.size < line.size
    and (decoded.contains(secret)
      or decoded.percent_decoded_leniently(true).contains(secret)
      or encodes(decoded, secret))
}

// This finds more than `output_leaks`, since unlike a reference, a typed word may have a plus for a
// space and no other encoding.
spec fn quote_leaks(text: [u8], secret: [u8]) -> Bool {
  opaque
  output_leaks(text, secret) or output_leaks(text.percent_decoded_leniently(true), secret)
}

// An error quotes this word of this line, and would otherwise be `plain`. The secret isn't in the
// word, and is only in that error if it's in both. If it's on the line, the word has no part of it.
pub spec fn quote_hides(secret: [u8], line: [u8], word: [u8], quoting: [u8], plain: [u8]) -> Bool {
  opaque
  not quote_leaks(word, secret)
    and (not quote_leaks(quoting, secret) or quote_leaks(plain, secret))
    and if quote_leaks(line, secret) {
      every part in secret.word_list() { not word.contains(part) }
    }
}

pub spec fn Password.is_safe_from_quote(
  self,
  line: [u8],
  word: [u8],
  quoting: [u8],
  plain: [u8],
) -> Bool {
  quote_hides(@bytes(), line, word, quoting, plain)
}

pub fn Password.leaks_in_quote(self, text: [u8]) -> Bool {
  claim result == quote_leaks(text, @bytes())

  Scanner([self]).any_leaks_in_quote(text)
}

// Says whether the text contains any of the words that the password is made of.
pub fn Password.has_part_in(self, text: [u8]) -> Bool {
  claim result == any part in @bytes().word_list() { text.contains(part) }

  @bytes().words().any(part => text.contains(part))
}

// Searches a text for many passwords in one pass.
pub type Scanner { pub readonly passwords: List<read Password>, width: Size, hidden: Hidden<Index> }
  claim every password in @passwords { is_indexed(password, @width, index_in(@hidden)) }
  claim lists_only(index_in(@hidden), @passwords)

// Any number of passwords may begin alike, so the search tries their sizes, and not each one.
data Index {
  sizes: Map<List<u8>, List<Size>>,  // of the passwords that begin with these `width` bytes
  lines: Map<List<u8>, Int>,         // the first line that has this password
}

fn index_in(hidden: Hidden<Index>) -> read Index { reveal hidden }

spec fn is_indexed(password: Password, width: Size, index: Index) -> Bool {
  width <= password.bytes().size
    and index.lines.has(password.bytes())
    and index.sizes.get(password.bytes()[..width]) is some(sizes)
    and any size in sizes { size == password.bytes().size }
}

spec fn lists_only(index: Index, passwords: [read Password]) -> Bool {
  every secret, line in index.lines {
    any password in passwords { password.line == line and password.bytes() == secret }
  }
}

pub fn Scanner.new(take passwords: List<read Password>) -> Scanner {
  claim identical(result.passwords, old passwords)

  width = passwords.map(password => password.bytes().size).min() else 0
  var index = Index { sizes: Map(), lines: Map() }
  for password in passwords {
    secret = password.bytes()
    index.sizes.get_or_insert(secret[..width], []).push_unique(secret.size)
    if not index.lines.has(secret) { index.lines[secret] = password.line }
  }

  Scanner { passwords, width, hidden: Hidden(index) }
}

// Returns the line of a password that this output would leak, or none if there's no such password.
pub fn Scanner.find_in_output(self, text: [u8]) -> Int? {
  claim if result is none {
    every password in @passwords { not password.leaks_in_output(text) }
  }

  claim if result is some(line) {
    any password in @passwords { password.line == line and password.leaks_in_output(text) }
  }

  if @find_exact(text) is some(line) { return line }
  if not text.has('%') { return none }
  for text_line in text.split('\n') {
    if @find_encoded(text_line) is some(line) { return line }
  }

  none
}

pub fn Scanner.any_leaks_in_quote(self, text: [u8]) -> Bool {
  claim result == any password in @passwords { quote_leaks(text, password.bytes()) }

  @find_in_output(text) is not none
    or @find_in_output(text.percent_decode_lenient(plus_is_space: true)) is not none
}

// One round isn't enough, since a URL has its password encoded already, and a reference to that
// URL encodes it again.
fn Scanner.find_encoded(self, text: [u8]) -> Int? {
  claim if result is none {
    every password in @passwords { not encodes(text, password.bytes()) }
  }

  claim if result is some(line) {
    any password in @passwords { password.line == line and encodes(text, password.bytes()) }
  }

  if not text.has('%') { return none }
  var rest = copy text
  loop {
    invariant every password in @passwords {
      encodes(text, password.bytes()) == encodes(rest, password.bytes())
    }

    decoded = rest.percent_decode_lenient()
    if decoded.size == rest.size { return none }
    if @find_exact(decoded) is some(line) { return line }
    if @find_exact(decoded.percent_decode_lenient(plus_is_space: true)) is some(line) {
      return line
    }

    rest = decoded
  }
}

fn Scanner.find_exact(self, text: [u8]) -> Int? {
  claim if result is none {
    every password in @passwords { not text.contains(password.bytes()) }
  }

  claim if result is some(line) {
    any password in @passwords { password.line == line and text.contains(password.bytes()) }
  }

  index = index_in(@hidden)
  for at in 0..text.size - @width + 1 {
    invariant every password in @passwords {
      every earlier in 0..at { not appears_at(text, password.bytes(), earlier) }
    }

    sizes = index.sizes.get(text[at..at + @width]) else continue
    for size in sizes {
      if size > text.size - at { continue }
      if index.lines.get(text[at..at + size]) is some(line) { return line }
    }
  }

  none
}
